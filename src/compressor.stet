// The whole job: renumber, pack, and check the archive before anyone relies on it.
import parallel
import ./archive { Coded, Sizes }
import ./bisection
import ./graph { Graph }
import ./numbering { Numbering }
import ./packing

// The sizes of the archives that the graph makes under its own numbers and under new ones.
pub data Comparison { plain: Sizes, renumbered: Sizes }

// It may not, if the articles are in a good order already or have too few links to pay for the
// table of original numbers.
pub fn Comparison.renumbering_pays(self) -> Bool { @renumbered.total() < @plain.total() }

// Returns the smaller of the two archives.
pub fn compress(graph: Graph) -> (List<u8>, Comparison) {
  // This is checked on every call, and it's the check that's proved.
  claim archive.open(result.0).is_of(graph)

  var renumbering: Numbering? = bisection.renumber(graph)
  encoder = packing.quick_codes(graph, renumbering)
  var coded = packing.code_lists(graph, renumbering, encoder)
  renumbered = Sizes.new(u32(graph.article_count()), true, encoder, coded.lengths.total)

  // Only one core can put an archive together, so the others count the lists as they're numbered.
  // `assemble` reuses or frees the memory of what it's given. A closure would hand it copies,
  // unless it swaps the values out of their variables.
  (assembled, plain) = parallel.both_complete(
    () => archive.assemble(encoder, renumbering.take(), replace(edit coded, Coded {})),
    () => packing.plan(graph, none),
  )

  comparison = Comparison { plain: plain.sizes, renumbered }
  sealed = if comparison.renumbering_pays() {
    assembled
  } else {
    drop(assembled)  // so that the two archives are never in memory together
    archive.assemble(plain.encoder, none, packing.code_lists(graph, none, plain.encoder))
  }

  is_exact = archive.open(sealed).holds(graph) catch _ { false }
  if not is_exact {
    panic("the archive doesn't unpack to the links that were packed")
  }

  (sealed, comparison)
}
