// Reads a listing from a file or a stream, and parses its chunks on all cores.
import cores
import file_details
import io
import tasks
import ./graph { Graph }
import ./line_reader { LineReader, byte_order_mark }
import ./listing { ParsedLines, Parser, allowed_bytes }

// A chunk and all that's made from it fit in a core's own cache.
const chunk_size = 256 * 1024

// Reads standard input if there's no path.
pub fn read(from: Path?) -> Graph {
  if from is some(path) and is_large_file(path) { return read_file(io.open(path)) }
  read_stream(io.reader_or_stdin(from))
}

// A link doesn't count, since it may be one such as /dev/stdin, which has to be read where it
// stands.
fn is_large_file(path: Path) -> Bool {
  found = (file_details.metadata(path, follow: false) catch _ { none }) else return false
  found.kind == :file and found.size > chunk_size
}

// Each core reads its own chunks.
fn read_file(file: io.File) -> Graph {
  size = file.size()
  (parser, _) = cores.fold_stream(
    Size(0),
    (edit next) => if next < size {
      replace(edit next, min(next + chunk_size, size))
    } else {
      none
    },
    :in_order,
    Parser.new(),
    at => parse_lines_from(file, size, at),
    (edit parser, take parsed) => if parsed is some(lines) { parser.add(lines) },
  )

  parser.finish()
}

// How far past a chunk is read at first, to find the end of its last line.
const overlap = 4096

// Parses the lines that start in the chunk at `at`, if there are any.
fn parse_lines_from(file: io.File, size: Size, at: Size) -> ParsedLines? {
  // A line starts after a newline, so the chunk's newlines are those from the byte before it.
  from = max(at - 1, 0)
  own_size = min(at + chunk_size, size) - 1 - from
  var text = read_part(file, from, min(own_size + overlap, size - from))
  start = if at > 0 {
    (try text[..own_size].find('\n')) + 1
  } else if text.starts_with(byte_order_mark) {
    byte_order_mark.size
  } else {
    0
  }

  // After a byte that isn't allowed, the chunk will be refused wherever its last line ends.
  var end = own_size + text[own_size..].find_or_end('\n'), checked = start
  while end == text.size and from + end < size and text.skip(checked, allowed_bytes) == end {
    // It's canceled if an earlier chunk is refused, and reading a file doesn't notice that.
    if not tasks.yield_now() { fail file.error(:canceled) }
    checked = end
    text.append(read_part(file, from + end, min(chunk_size, size - from - end)))
    end += text[end..].find_or_end('\n')
  }

  ParsedLines.parse(text[start..min(end + 1, text.size)])
}

// It fails as a reader does, if the file has become shorter.
fn read_part(file: io.File, at: Int, size: Int) -> List<u8> {
  file.read_exact(at, size) else fail file.error(:busy)
}

fn read_stream(take input: io.Reader) -> Graph {
  (parser, _) = cores.fold_stream(
    LineReader.new(input, allowed_bytes),
    (edit reader) => reader.next_lines(chunk_size),
    :in_order,
    Parser.new(),
    text => ParsedLines.parse(text),
    (edit parser, take lines) => parser.add(lines),
  )

  parser.finish()
}
