import ./archive
import ./plain_backlinks as plain
import ./samples { all_rows, any_graph, packed_any_way, rows_of }

test "any articles' backlinks are those that a plain search finds" (
  rows: List<List<u8>>,
  seed: u64?,
  picks: List<u8>,
) {
  graph = any_graph(rows + [[]])
  count = graph.article_count()
  sealed = packed_any_way(graph, seed)
  wanted = picks.map(pick => u32(Int(pick) % count))
  found = sweep.whole(archive.open(sealed), Sieve.new(wanted, u32(count))).finish()
  expect all_rows(BacklinkRows { found, articles: wanted })
    == rows_of(wanted.map(it => plain.backlinks(graph, it)))

  // It holds no other links, and none twice for an article that's named twice.
  expect found.buckets.sum(bucket => bucket.size)
    == Set.of(wanted).keys().sum(it => plain.backlinks(graph, it).size)
}

test "joined sieves keep apart the articles that share a bucket, and stop at a limit" {
  (low, high, last) = (u32(1), u32(1 + bucket_count), u32.max_value() - 1)
  var first = Sieve.new([low, high], 1000), second = Sieve.new([low, high], 1000)
  first.add(last, [0, low, high])
  second.add(7, [low, high + bucket_count])
  second.add(0, [high])
  first.join(second)
  found = first.finish()
  rows = BacklinkRows { found, articles: [high, low, high] }
  expect rows.rows_within(0, 3, 6) == rows_of([[0, last], [7, last], [0, last]])
  expect rows.rows_within(0, 3, 5) == rows_of([[0, last], [7, last]])
  expect rows.rows_within(0, 3, 1) == rows_of([])
}
