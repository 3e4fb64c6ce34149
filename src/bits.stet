// Strings of bits, stored in bytes with the lowest bit first.

pub type Width = Int where 0 <= it <= 32

// Returns the bits from `position` on, of which at least 57 are there. Those past the end are 0.
pub inline fn peek(bytes: [u8], position: Int) -> u64 {
  require position >= 0

  at = position >> 3
  word = if at + 8 <= bytes.size {
    bytes.load_le64(at)
  } else {
    bytes[min(at, bytes.size)..].load_le64_padded()
  }

  word >> (position & 7)
}

pub inline fn lowest(word: u64, width: Width) -> u32 { u32.wrap(word & ((u64(1) << width) - 1)) }

// Returns one of a row of numbers that all have the same width.
pub inline fn field(bytes: [u8], index: u32, width: Width) -> u32 {
  lowest(peek(bytes, Int(index) * width), width)
}

pub fn bytes_for(bit_count: Int) -> Int { bit_count.ceil_div(8) }

type PendingCount = Int where 0 <= it < 32

// Collects bits in a word, and writes them out 32 at a time.
pub type Writer { bytes: List<u8>, pending: u64, pending_count: PendingCount }

pub fn Writer.new() -> Writer { Writer { bytes: [], pending: 0, pending_count: 0 } }

pub fn Writer.bit_count(self) -> Int { @bytes.size * 8 + @pending_count }

pub inline fn Writer.put(edit self, value: u32, width: Width) {
  require u64(value) >> width == 0

  @pending |= u64(value) << @pending_count
  count = @pending_count + width
  if count >= 32 {
    @bytes.put_le32(u32.wrap(@pending))
    @pending >>= 32
  }

  @pending_count = count % 32
}

pub fn Writer.append(edit self, other: Writer) {
  for at in 0..other.bytes.size by 4 { @put(other.bytes.load_le32(at), 32) }
  @put(u32(other.pending), other.pending_count)
}

// Pads the last byte with zeros.
pub fn Writer.finish(take self) -> List<u8> {
  Writer { bytes, pending, pending_count } = take self
  var finished = bytes
  finished.extend(pending.le_bytes()[..bytes_for(pending_count)])
  finished
}
