import ./samples { graph_of, rows_of }

test "each article's links are put in order" {
  graph = graph_of([[2, 0, 1], [], [1]])
  expect graph.article_count() == 3 and graph.link_count() == 4
  expect graph.lists.row(0) == [0, 1, 2] and graph.lists.row(1) == [] and graph.lists.row(2) == [1]
}

test "a repeated link, or one to a missing article, is refused" {
  expect graph_of([[], [1, 0, 1]]) fails BadLink.repeated(1, 1)
  expect graph_of([[2, 0], []]) fails BadLink.dangling(0, 2)
}

test "rows are in order just when each rises and stays in range" (drawn: List<List<u8>>) {
  lists = drawn.map(list => list.first_items(3).map(link => u32(link % 8)))
  rows = rows_of(lists)
  expect is_in_order(rows.items, rows.starts, 7)
    == lists.all(list => list.is_sorted() and Set.of(list).size == list.size and not list.has(7))
}

test "the first mistake is the one reported, whichever task finds it" {
  var lists = List.filled(2 * rows_per_task + 1, List<Article>())
  (lists[rows_per_task + 1], lists[2 * rows_per_task]) = ([5, 5], [4, 4])
  expect graph_of(lists) fails BadLink.repeated(rows_per_task + 1, 5)
}
