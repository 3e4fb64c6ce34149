// Reads a stream some whole lines at a time, without swallowing a wrong file that has no line ends.
//
// It stops soon after a byte that isn't `allowed`. So the caller has to refuse a line that has one,
// since that line or a later one may have been cut off.
import io

pub const byte_order_mark: List<u8> = [0xef, 0xbb, 0xbf]

// The spacing that a listing or a list may have around a number.
pub const space_or_tab = ascii_set(" \t")

pub type LineReader { input: io.Reader, allowed: AsciiSet, has_ended: Bool }

// It skips a byte-order mark.
pub fn LineReader.new(take input: io.Reader, allowed: AsciiSet) -> LineReader {
  var reader = input

  // A short line from a terminal mustn't have to wait for the next.
  if reader.fill(1) > 0 and reader.buffered()[0] == byte_order_mark[0] {
    _ = reader.fill(byte_order_mark.size)
    if reader.buffered().starts_with(byte_order_mark) { reader.skip(byte_order_mark.size) }
  }

  LineReader { input: reader, allowed, has_ended: false }
}

// Waits for `wanted` bytes and the end of a line, and returns the lines that have come, or none at
// the end of the input.
pub fn LineReader.next_lines(edit self, wanted: Size) -> List<u8>? {
  var lines = List<u8>()
  while not @has_ended and lines.last() != '\n' {
    size = @input.fill(wanted)
    text = @input.buffered()
    @has_ended = size < wanted or text.skip(0, @allowed) < size
    end = if not @has_ended and text.find_last('\n') is some(at) { at + 1 } else { size }
    lines.extend(text[..end])
    @input.skip(end)
  }

  if lines.is_empty() { none } else { lines }
}
