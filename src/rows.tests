import ./samples { rows_of }

test "rows are copied by range, by choice and onto the end" (
  lists: List<List<u32>>,
  picks: List<u8>,
) {
  rows = rows_of(lists + [[7]])
  chosen = picks.map(pick => u32(Int(pick) % rows.count()))
  expect rows.gather(chosen) == rows_of(chosen.map(row => copy rows.row(row)))

  middle = rows.count() / 2
  var joined = rows.range(0, middle)
  joined.append(rows.range(middle, rows.count()))
  expect joined == rows
}

test "a copy that has a limit takes just as many rows as fit" (lists: List<List<u32>>, limit: u8) {
  (rows, max_links) = (rows_of(lists), limit % 32)
  fit = rows.starts.count(start => start <= max_links) - 1
  expect rows.rows_within(0, lists.size, max_links) == rows_of(lists[..fit])
}

test "translated rows are sorted" (lists: List<List<u8>>) {
  var rows = rows_of(lists.map(list => list.map(item => u32(item))))
  rows.translate(List.filled_by(256, item => u32(1000 - item)))
  expect rows == rows_of(lists.map(list => list.map(item => 1000 - u32(item)).sorted()))
}
