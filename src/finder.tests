import ./samples { any_graph, packed, shuffled }

test "an article that's named again is given the row that it had" (
  rows: List<List<u8>>,
  seed: u64?,
  picks: List<u8>,
) {
  graph = any_graph(rows + [[]])
  sealed = packed(graph, seed.map(it => shuffled(graph.article_count(), it)))
  opened = archive.open(sealed)
  named = picks.map(pick => u32(Int(pick) % graph.article_count()))
  Answers { rows: found, row_numbers } = Finder.new(opened).answers(named)
  expect found.gather(row_numbers) == graph.lists.gather(named)
  expect found.count() == Set.of(named).size
}
