import ./graph { Graph }
import ./listing { parse }
import ./rows { Rows }
import ./samples { graph_of, rows_of }

pub fn text_of(graph: Graph) -> List<u8> { written(graph.lists) }

fn written(supplier: any RowSupplier) -> List<u8> {
  var text = List<u8>()
  write_all(supplier, chunk => text.extend(chunk))
  text
}

test "no line is lost between chunks or batches" {
  graph =
    graph_of(List.filled_by((chunks_per_batch + 1) * max_lines_per_chunk + 1, i => [u32(i / 2)]))
  expect parse(text_of(graph)) == graph
}

// It stops short of any limit, after one row and a number of extra ones that depends on where it
// began.
data Hesitant { rows: Rows, extras: List<u8> }

Hesitant is RowSupplier {
  fn row_count(self) -> Size { @rows.count() }

  fn rows_within(self, first: Int, end: Int, max_links: Size) -> Rows {
    @rows.rows_within(first, min(first + 1 + @extras[first % @extras.size], end), max_links)
  }
}

test "no line is lost or out of order, wherever the chunks stop short" (
  size: u16,
  stops: List<u8>,
) {
  count = Int(size) % (3 * max_lines_per_chunk)
  rows = rows_of(List.filled_by(count, i => [u32(i / 2)]))
  expect written(Hesitant { rows, extras: stops + [0] })
    == List.filled_by(count, i => "{i}: {i / 2}\n").join("").bytes
}

test "lines that are too long for a chunk come out whole, and in their places" {
  set_time_limit(120s)
  count = max_lines_per_chunk + 1
  long: List<Int> = each([0], [count - 1], [7, 8, 9, 10, 11, 12, 300, count - 2])
  size = links_per_chunk + each(0, 1)
  lists = List.filled_by(count, i => List.filled(if long.has(i) { size } else { 1 }, u32(i)))
  expect written(rows_of(lists))
    == List.filled_by(count, i => "{i}:{" {i}".repeat(lists[i].size)}\n").join("").bytes
}
