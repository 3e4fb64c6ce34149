// Writes the lines of a listing in order, though they're spelled on all cores.
//
// The lines are cut into *chunks*, and a *batch* of chunks is spelled at once. A chunk stops short
// if its lines have too many links. The rest of it is then cut into smaller chunks, which are
// written before the next one.
//
// That always gets further, since the chunks go from 512 lines to at most 8 and then to 1, and a
// chunk of one line never stops short. Each of those three sizes has only one batch at a time, so
// at most three batches are held.
import parallel
import ./graph { Article }
import ./printer { links_per_chunk }
import ./rows { Rows }

const max_lines_per_chunk = 512
const chunks_per_batch = 64

// A line can't be divided, so a chunk of one line may have any number of links. To make up for
// that, a batch has only a few such chunks.
const single_lines_per_batch = 4

fn max_links_in_chunk(line_count: Int) -> Size {
  if line_count == 1 { Size.max_items() } else { links_per_chunk }
}

fn lines_per_batch(lines_per_chunk: Int) -> Int {
  if lines_per_chunk == 1 { single_lines_per_batch } else { chunks_per_batch * lines_per_chunk }
}

// `text` has a chunk's lines up to `reached`. Those from there up to `end` didn't fit.
data Chunk { text: List<u8>, reached: Int, end: Int }

// Passes `count` lines to `output`, in order. Line i is that of `article_at(i)`, and `links_of` is
// given a range of lines and a limit on their links, and returns as many of their rows as fit,
// which may be none.
pub fn write<E>(
  count: Size,
  article_at: pure fn(Int) -> Article,
  links_of: pure fn(Int, Int, Size) -> Rows fails E,
  output: fn([u8]) fails E,
) fails E {
  write_range(0, count, max_lines_per_chunk, article_at, links_of, output)
}

fn write_range<E>(
  first: Int,
  end: Int,
  lines_per_chunk: Int,
  article_at: pure fn(Int) -> Article,
  links_of: pure fn(Int, Int, Size) -> Rows fails E,
  output: fn([u8]) fails E,
) fails E {
  batch_size = lines_per_batch(lines_per_chunk)
  for batch_start in first..end by batch_size {
    batch_end = min(batch_start + batch_size, end)
    batch = parallel.filled_by((batch_end - batch_start).ceil_div(lines_per_chunk), k => {
      start = batch_start + k * lines_per_chunk
      spell_chunk(start, min(start + lines_per_chunk, batch_end), article_at, links_of)
    })

    for chunk in take batch {
      output(chunk.text)
      if chunk.reached < chunk.end {
        fewer_lines = (chunk.end - chunk.reached).ceil_div(chunks_per_batch)
        write_range(chunk.reached, chunk.end, fewer_lines, article_at, links_of, output)
      }
    }
  }
}

fn spell_chunk<E>(
  first: Int,
  end: Int,
  article_at: pure fn(Int) -> Article,
  links_of: pure fn(Int, Int, Size) -> Rows fails E,
) -> Chunk fails E {
  rows = links_of(first, end, max_links_in_chunk(end - first))
  articles = List.filled_by(rows.count(), i => article_at(first + i))
  Chunk { text: printer.lines(articles, rows), reached: first + rows.count(), end }
}
