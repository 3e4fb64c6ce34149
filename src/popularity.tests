import ./archive
import ./graph { Graph }
import ./plain_backlinks as plain
import ./samples { any_graph, packed_any_way }

fn popularity_of(graph: Graph, seed: u64?) -> Popularity {
  sealed = packed_any_way(graph, seed)
  sweep.whole(archive.open(sealed), Popularity.new(u32(graph.article_count())))
}

test "the orphans are those that a plain search finds" (rows: List<List<u8>>, seed: u64?) {
  graph = any_graph(rows)
  expect popularity_of(graph, seed).orphans() == plain.orphans(graph)
}

test "so are the popular articles, wherever the cut is" (rows: List<List<u8>>, seed: u64?) {
  graph = any_graph(rows)
  found = popularity_of(graph, seed)
  for top in [1, 2, rows.size / 2 + 1, rows.size + 1] {
    expect found.most_popular(top).map(score => (score.article, Int(score.count)))
      == plain.popular(graph, top)
  }
}

test "joining adds up the counts, which leave out an article's link to itself" {
  var first = Popularity.new(4), second = Popularity.new(4)
  first.add(0, [0, 1, 2])
  second.add(3, [0, 2, 3])
  first.join(second)
  expect first.counts == [1, 1, 2, 0]
}
