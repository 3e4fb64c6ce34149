import ./samples { graph_of }

test "each article's links are put in order" {
  graph = graph_of([[2, 0, 1], [], [1]])
  expect graph.article_count() == 3 and graph.link_count() == 4
  expect graph.links(0) == [0, 1, 2] and graph.links(1) == [] and graph.links(2) == [1]
}

test "a repeated link, or one to a missing article, is refused" {
  expect graph_of([[], [1, 0, 1]]) fails BadLink.repeated(1, 1)
  expect graph_of([[2, 0], []]) fails BadLink.dangling(0, 2)
}
