// Reads the whole of an archive's file, for when shortcut.stet gives up or doesn't suit.
import io
import ./envelope

// Returns the bytes for `archive.open`. A file whose header or size is wrong may be of any length,
// so it's refused before the rest is read.
pub fn read_whole(path: Path) -> List<u8> {
  claim never panics

  file = io.open(path)
  var input = file.reader()
  _ = input.fill(envelope.header_size)
  envelope.check_header(input.buffered(), input.size())

  // A pipe can't go back. A regular file can, and is then read again if it changes meanwhile.
  if input.size() is none { input.read_all() } else { file.read_all() }
}
