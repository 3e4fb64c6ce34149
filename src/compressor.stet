// The whole job: renumber, pack, and check the archive before anyone relies on it.
import ./archive { Sizes }
import ./bisection
import ./graph { Graph }
import ./packing

// The sizes of the archives that the graph makes under its own numbers and under new ones.
pub data Comparison { plain: Sizes, renumbered: Sizes }

// It may not, if the articles are in a good order already or have too few links to pay for the
// table of original numbers.
pub fn Comparison.renumbering_pays(self) -> Bool { @renumbered.total() < @plain.total() }

// Returns the smaller of the two archives.
pub fn compress(graph: Graph) -> (List<u8>, Comparison) {
  renumbered = packing.plan(graph, bisection.renumber(graph))
  plain = packing.plan(graph, none)
  comparison = Comparison { plain: plain.sizes, renumbered: renumbered.sizes }
  sealed = if comparison.renumbering_pays() { renumbered.write(graph) } else { plain.write(graph) }

  is_exact = archive.open(sealed).holds(graph) catch _ { false }
  if not is_exact {
    panic("the archive doesn't unpack to the links that were packed")
  }

  (sealed, comparison)
}
