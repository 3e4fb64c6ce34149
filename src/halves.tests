import ./samples { any_graph, rows_of }

test "two topics that are mixed up are pulled apart" {
  topics = [0, 0, 1, 0, 0, 1, 0, 1, 1, 0, 1, 1]
  links = rows_of(topics.map(topic => if topic == 0 { [0, 1, 2] } else { [3, 4, 5] }))
  expect split(links, 6).sides == topics.map(topic => u8(topic))
}

test "the halves stay equal, and the counts stay right" (rows: List<List<u8>>) {
  graph = any_graph(rows)
  halves = split(graph.lists, rows.size)
  expect halves.sides.size == rows.size and halves.sides.count(side => side == 0) == rows.size / 2

  var counts = List.filled(rows.size, [u32(0); 2])
  for article, side in halves.sides {
    for target in graph.lists.row(article) { counts[target][side] += 1 }
  }

  expect halves.counts == counts
}

test "articles with the same links aren't swapped to no purpose" {
  expect split(rows_of(List.filled(4, [0, 1])), 2).sides == [0, 0, 1, 1]
}

test "the saving keeps growing past the end of its table, and still fits" {
  expect saving(1) == one_bit
  expect saving(4095) <= saving(4096) < saving(1 << 32) < 34 * one_bit
}
