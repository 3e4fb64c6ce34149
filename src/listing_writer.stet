// Writes the lines of a listing in order, though they're spelled on all cores.
//
// The lines are cut into *chunks*, and a *batch* of chunks is spelled at once. A chunk stops short
// if its lines have too many links. The rest of it is then cut into smaller chunks, which are
// written before the next one.
//
// That always gets further, since the chunks go from 512 lines to at most 8 and then to 1, and a
// chunk of one line never stops short. Each of those three sizes has only one batch at a time, so
// at most three batches are held.
import parallel
import ./graph { Article }
import ./printer { links_per_chunk }
import ./rows { RowSupplier }

const max_lines_per_chunk = 512
const chunks_per_batch = 64

// A line can't be divided, so a chunk of one line may have any number of links. To make up for
// that, a batch has only a few such chunks.
const single_lines_per_batch = 4

fn max_links_in_chunk(line_count: Int) -> Size {
  if line_count == 1 { Size.max_items() } else { links_per_chunk }
}

fn lines_per_batch(lines_per_chunk: Int) -> Int {
  if lines_per_chunk == 1 { single_lines_per_batch } else { chunks_per_batch * lines_per_chunk }
}

// `text` has a chunk's lines up to `reached`. Those from there up to `end` didn't fit.
data Chunk { text: List<u8>, reached: Int, end: Int }

// Writes a whole listing, in which row i is article i's.
pub fn write_all<S: RowSupplier, E>(supplier: S, output: fn([u8]) fails E) {
  write(supplier, i => u32(i), output)
}

// Writes a line for each row, and labels line i with `article_at(i)`.
pub fn write<S: RowSupplier, E>(
  supplier: S,
  article_at: pure fn(Int) -> Article,
  output: fn([u8]) fails E,
) {
  write_range(supplier, article_at, 0, supplier.row_count(), max_lines_per_chunk, output)
}

fn write_range<S: RowSupplier, E>(
  supplier: S,
  article_at: pure fn(Int) -> Article,
  first: Int,
  end: Int,
  lines_per_chunk: Int,
  output: fn([u8]) fails E,
) {
  batch_size = lines_per_batch(lines_per_chunk)
  for batch_start in first..end by batch_size {
    batch_end = min(batch_start + batch_size, end)
    batch = parallel.filled_by((batch_end - batch_start).ceil_div(lines_per_chunk), k => {
      start = batch_start + k * lines_per_chunk
      spell_chunk(supplier, article_at, start, min(start + lines_per_chunk, batch_end))
    })

    for chunk in take batch {
      output(chunk.text)
      if chunk.reached < chunk.end {
        fewer_lines = (chunk.end - chunk.reached).ceil_div(chunks_per_batch)
        write_range(supplier, article_at, chunk.reached, chunk.end, fewer_lines, output)
      }
    }
  }
}

fn spell_chunk<S: RowSupplier>(
  supplier: S,
  article_at: pure fn(Int) -> Article,
  first: Int,
  end: Int,
) -> Chunk {
  rows = supplier.rows_within(first, end, max_links_in_chunk(end - first))
  articles = List.filled_by(rows.count(), i => article_at(first + i))
  Chunk { text: printer.lines(articles, rows), reached: first + rows.count(), end }
}
