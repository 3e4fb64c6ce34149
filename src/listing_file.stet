// Reads a listing from a file or a stream, and parses its pieces on all cores.
import cores
import io
import ./graph { Graph }
import ./listing { Parser, Piece }

// A piece and all that's made from it fit in a core's own cache.
const piece_size = 256 * 1024

const byte_order_mark: List<u8> = [0xef, 0xbb, 0xbf]

// Reads standard input if there's no path.
pub fn read(from: Path?) -> Graph {
  var reader = io.reader_or_stdin(from)
  if reader.fill(4) >= 4 and reader.buffered().starts_with(byte_order_mark) { reader.skip(3) }
  (parser, _) = cores.fold_stream(
    reader,
    next_lines,
    :in_order,
    Parser.new(),
    text => Piece.parse(text),
    (edit parser, take piece) => parser.add(piece),
  )

  parser.finish()
}

// Returns some whole lines, or none at the end of the input.
fn next_lines(edit reader: io.Reader) -> List<u8>? {
  var wanted = piece_size
  loop {
    size = reader.fill(wanted)
    if size == 0 { return none }
    end = if size < wanted { size } else { (reader.buffered().find_last('\n') else -1) + 1 }
    if end > 0 {
      lines = copy reader.buffered()[..end]
      reader.skip(end)
      return lines
    }

    wanted = 2 * size
  }
}
