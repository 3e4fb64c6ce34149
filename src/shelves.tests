import ./samples { all_rows, rows_of }

test "lists come off the shelves as they went on, whatever a link's size" (
  drawn: List<List<u32>>,
  picks: List<u8>,
  shift: u8,
) {
  article_count = u32.max_value() >> (shift % 32)
  lists = drawn.map(list => list.map(link => link % article_count)) + [[article_count - 1]]
  shelf = Shelf.of(rows_of(lists), article_count)
  chosen = picks.map(pick => Int(pick) % lists.size)
  places = List.filled_by(chosen.size, i => u32(i % 2 * lists_per_segment + chosen[i]))
  found = Shelves { shelves: [shelf, shelf], places }
  expect all_rows(found) == rows_of(chosen.map(i => lists[i]))
}
