// The whole job: renumber, pack, and check the archive before anyone relies on it.
import parallel
import ./archive { Sizes }
import ./bisection
import ./graph { Graph }
import ./numbering { Numbering }
import ./packing

// The sizes of the archives that the graph makes under its own numbers and under new ones.
pub data Comparison { plain: Sizes, renumbered: Sizes }

// It may not, if the articles are in a good order already or have too few links to pay for the
// table of original numbers.
pub fn Comparison.renumbering_pays(self) -> Bool { @renumbered.total() < @plain.total() }

// Returns the smaller of the two archives.
pub fn compress(graph: Graph) -> (List<u8>, Comparison) {
  // Renumbering has steps that only one core can do, and the plan keeps the others busy.
  (renumbering, plain) =
    parallel.both_complete(() => bisection.renumber(graph), () => packing.plan(graph, none))

  (written, renumbered) = pack_renumbered(graph, renumbering)
  comparison = Comparison { plain: plain.sizes, renumbered }
  var sealed = written
  if not comparison.renumbering_pays() {
    sealed = []
    sealed = packing.write(graph, none, plain.encoder).0
  }

  is_exact = archive.open(sealed).holds(graph) catch _ { false }
  if not is_exact {
    panic("the archive doesn't unpack to the links that were packed")
  }

  (sealed, comparison)
}

// It takes the numbering, so that its memory is freed.
fn pack_renumbered(graph: Graph, take renumbering: Numbering?) -> (List<u8>, Sizes) {
  packing.write(graph, renumbering, packing.quick_codes(graph, renumbering))
}
