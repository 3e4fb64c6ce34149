// Reads a stream some whole lines at a time, without swallowing a wrong file that has no line ends.
import io

pub const byte_order_mark: List<u8> = [0xef, 0xbb, 0xbf]

pub fn skip_byte_order_mark(edit reader: io.Reader) {
  // A short line from a terminal mustn't have to wait for the next.
  if reader.fill(1) == 0 or reader.buffered()[0] != byte_order_mark[0] { return }
  _ = reader.fill(byte_order_mark.size)
  if reader.buffered().starts_with(byte_order_mark) { reader.skip(byte_order_mark.size) }
}

// Waits for `wanted` bytes, and returns the whole lines that have come, or none at the end of the
// input. A longer line is read on only while all its bytes are `allowed`. So the caller has to
// refuse a line that has any other, since it may have been cut off.
pub fn next_lines(edit reader: io.Reader, wanted: Size, allowed: AsciiSet) -> List<u8>? {
  var lines = List<u8>()
  loop {
    size = reader.fill(wanted)
    text = reader.buffered()
    newline = text.find_last('\n')
    end = if size >= wanted and newline is some(at) { at + 1 } else { size }
    is_done = size < wanted or newline is not none or text.skip(0, allowed) < size
    lines.extend(text[..end])
    reader.skip(end)
    if is_done {
      return if lines.is_empty() { none } else { lines }
    }
  }
}
