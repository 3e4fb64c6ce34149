import ./samples { any_graph, packed_any_way, rows_of }

test "an article that's named again is given the row that it had" (
  rows: List<List<u8>>,
  seed: u64?,
  picks: List<u8>,
) {
  graph = any_graph(rows + [[]])
  sealed = packed_any_way(graph, seed)
  opened = archive.open(sealed)
  named = picks.map(pick => u32(Int(pick) % graph.article_count()))
  Answers { rows: found, row_numbers } = Finder.new(opened).answers(named)
  expect found.gather(row_numbers) == graph.lists.gather(named)
  expect found.count() == Set.of(named).size
}

test "answers that have a limit give just as many rows as fit" (lists: List<List<u32>>, limit: u8) {
  (rows, max_links) = (rows_of(lists), limit % 32)
  fit = rows.starts.count(start => start <= max_links) - 1
  answers = Answers { rows, row_numbers: List.filled_by(lists.size, row => u32(row)) }
  expect answers.rows_within(0, lists.size, max_links) == rows_of(lists[..fit])
}
