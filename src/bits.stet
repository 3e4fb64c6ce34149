// Strings of bits, stored in bytes with the lowest bit first.

pub type Width = Int where 0 <= it <= 32

// Returns the bits from `position` on, of which at least 57 are there. Those past the end are 0.
pub inline fn peek(bytes: [u8], position: Int) -> u64 {
  require position >= 0

  at = position >> 3
  word = if at + 8 <= bytes.size {
    bytes.load_le64(at)
  } else {
    bytes[min(at, bytes.size)..].load_le64_padded()
  }

  word >> (position & 7)
}

pub inline fn lowest(word: u64, width: Width) -> u32 { u32.wrap(word & ((u64(1) << width) - 1)) }

// Returns one of a row of numbers that all have the same width.
pub inline fn field(bytes: [u8], index: u32, width: Width) -> u32 {
  lowest(peek(bytes, Int(index) * width), width)
}

pub fn bytes_for(bit_count: Int) -> Int { bit_count.ceil_div(8) }

type PendingCount = Int where 0 <= it < 8

// The most bits that can be put at once.
pub type LongWidth = Int where 0 <= it <= 56

// The first `size` bytes are finished, and the rest are spare. Each `put` stores a whole word, and
// steps over the bytes that it filled, so that no branch depends on the widths.
pub type Writer { bytes: List<u8>, size: Size, pending: u64, pending_count: PendingCount }

pub fn Writer.new() -> Writer { Writer { bytes: [], size: 0, pending: 0, pending_count: 0 } }

pub inline fn Writer.bit_count(self) -> Int { @size * 8 + @pending_count }

pub inline fn Writer.put(edit self, value: u64, width: LongWidth) {
  require value >> width == 0

  while @size > @bytes.size - 8 { make_room(edit @bytes) }
  word = @pending | (value <<% @pending_count)
  count = @pending_count + width
  @bytes.store_le64(@size, word)
  (@size, @pending, @pending_count) = (@size + (count >> 3), word >> (count & 56), count & 7)
}

fn make_room(edit bytes: List<u8>) { bytes.grow_by(bytes.size.clamp(8, 16384), 0) }

pub fn Writer.append(edit self, other: Writer) {
  for at in 0..other.size by 7 {
    width = 8 * min(other.size - at, 7)
    @put(peek(other.bytes, 8 * at) & ((u64(1) << width) - 1), width)
  }

  @put(other.pending, other.pending_count)
}

// Pads the last byte with zeros.
pub fn Writer.finish(take self) -> List<u8> {
  size = bytes_for(@bit_count())
  var finished = take @bytes
  finished.truncate(size)
  finished
}
