// Reads a listing from a file or a stream, and parses its chunks on all cores.
import cores
import file_details
import io
import tasks
import ./graph { Graph }
import ./line_reader { LineReader, byte_order_mark }
import ./listing { ParsedLines, Parser, allowed_bytes }

// A chunk and all that's made from it fit in a core's own cache.
const chunk_size = 256 * 1024

// Reads standard input if there's no path.
pub fn read(from: Path?) -> Graph {
  if from is some(path) and is_large_file(path) { return read_file(io.open(path)) }
  read_stream(io.reader_or_stdin(from))
}

// A link doesn't count, since it may be one such as /dev/stdin, which has to be read where it
// stands.
fn is_large_file(path: Path) -> Bool {
  found = (file_details.metadata(path, follow: false) catch _ { none }) else return false
  found.kind == :file and found.size > chunk_size
}

// Each core reads its own chunks.
fn read_file(file: io.File) -> Graph {
  size = file.size()
  (parser, _) = cores.fold_stream(
    Size(0),
    (edit next) => if next < size {
      replace(edit next, min(next + chunk_size, size))
    } else {
      none
    },
    :in_order,
    Parser.new(),
    at => parse_chunk(file, size, at),
    (edit parser, take parsed) => if parsed is some(lines) { parser.add(lines) },
  )

  parser.finish()
}

// How far past a chunk is read at first, to find the end of its last line.
const overlap = 4096

// Parses the lines that start in the chunk at `at`, if there are any.
fn parse_chunk(file: io.File, file_size: Size, at: Size) -> ParsedLines? {
  // A line starts after a newline. So the chunk's own part of the text begins a byte early, and
  // leaves the last byte to the next chunk.
  from = max(at - 1, 0)
  own_size = min(at + chunk_size, file_size) - 1 - from
  var text = read_part(file, from, min(own_size + overlap, file_size - from))

  start = if at == 0 { size_of_mark(text) } else { try after_newline(text[..own_size]) }
  if after_newline(text[own_size..]) is some(overhang) {
    text.truncate(own_size + overhang)
  } else if not has_wrong_byte(text[start..]) {
    finish_line(file, file_size, from + text.size, edit text)
  }

  ParsedLines.parse(text[start..])
}

// Adds the file's bytes to `text`, from `from` to the end of their line or soon after a wrong byte.
fn finish_line(file: io.File, file_size: Size, from: Int, edit text: List<u8>) {
  for at in from..file_size by chunk_size {
    // It's canceled if an earlier chunk is refused, and reading a file doesn't notice that.
    if not tasks.yield_now() { fail file.error(:canceled) }

    part = read_part(file, at, min(chunk_size, file_size - at))
    if after_newline(part) is some(end) { return text.extend(part[..end]) }
    text.extend(part)
    if has_wrong_byte(part) { return }
  }
}

fn size_of_mark(text: [u8]) -> Size {
  if text.starts_with(byte_order_mark) { byte_order_mark.size } else { 0 }
}

fn after_newline(text: [u8]) -> Int? { (try text.find('\n')) + 1 }

// A chunk that has one will be refused wherever its last line ends, so no more has to be read.
fn has_wrong_byte(text: [u8]) -> Bool { text.skip(0, allowed_bytes) < text.size }

// It fails as a reader does, if the file has become shorter.
fn read_part(file: io.File, at: Int, size: Int) -> List<u8> {
  file.read_exact(at, size) else fail file.error(:busy)
}

fn read_stream(take input: io.Reader) -> Graph {
  (parser, _) = cores.fold_stream(
    LineReader.new(input, allowed_bytes),
    (edit reader) => reader.next_lines(chunk_size),
    :in_order,
    Parser.new(),
    text => ParsedLines.parse(text),
    (edit parser, take lines) => parser.add(lines),
  )

  parser.finish()
}
