import ./graph { Graph }
import ./listing { parse }
import ./samples { graph_of, rows_of }

pub fn text_of(graph: Graph) -> List<u8> {
  var text = List<u8>()
  write(
    graph.article_count(),
    i => u32(i),
    (first, end, max_links) => graph.lists.range_within(first, end, max_links),
    chunk => text.extend(chunk),
  )

  text
}

test "no line is lost between chunks or batches" {
  graph =
    graph_of(List.filled_by((chunks_per_batch + 1) * max_lines_per_chunk + 1, i => [u32(i / 2)]))
  expect parse(text_of(graph)) == graph
}

test "no line is lost or out of order, wherever the chunks stop short" (
  size: u16,
  stops: List<u8>,
) {
  count = Int(size) % (3 * max_lines_per_chunk)
  graph = graph_of(List.filled_by(count, i => [u32(i / 2)]))
  extras = stops + [0]
  var text = List<u8>()
  write(
    count,
    i => u32(i),
    (first, end, max_links) => graph.lists.range_within(
      first,
      min(first + 1 + extras[first % extras.size], end),
      max_links,
    ),
    chunk => text.extend(chunk),
  )

  expect text == List.filled_by(count, i => "{i}: {i / 2}\n").join("").bytes
}

test "lines that are too long for a chunk come out whole, and in their places" {
  set_time_limit(120s)
  count = max_lines_per_chunk + 1
  long: List<Int> = each([0], [count - 1], [7, 8, 9, 10, 11, 12, 300, count - 2])
  size = links_per_chunk + each(0, 1)
  lists = List.filled_by(count, i => List.filled(if long.has(i) { size } else { 1 }, u32(i)))
  rows = rows_of(lists)
  var text = List<u8>()
  write(
    count,
    i => u32(i),
    (first, end, max_links) => rows.range_within(first, end, max_links),
    chunk => text.extend(chunk),
  )

  expect text == List.filled_by(count, i => "{i}:{" {i}".repeat(lists[i].size)}\n").join("").bytes
}
