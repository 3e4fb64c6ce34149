// Strings of bits, stored in bytes with the lowest bit first.
import cursor/low_bits { bit_at, number_at, word_at, word_matches }

pub type Width = Int where 0 <= it <= 32

// The bits from `position` on, of which at least 57 are there. Those past the end are 0.
pub spec fn word_from(bytes: [u8], position: Int) -> u64 {
  opaque

  claim word_matches(result, bytes, position, 0, 57)

  low_bits.word_at_matches(bytes, position.floor_div(8) * 8)
  low_bits.right_shift_matches(
    word_at(bytes, position.floor_div(8) * 8),
    bytes,
    position.floor_div(8) * 8,
    64,
    position.floor_mod(8),
  )
  word_at(bytes, position.floor_div(8) * 8) >> position.floor_mod(8)
}

pub inline fn peek(bytes: [u8], position: Int) -> u64 {
  require position >= 0

  claim result == word_from(bytes, position)

  at = position >> 3
  word = if at + 8 <= bytes.size {
    bytes.load_le64(at)
  } else {
    bytes[min(at, bytes.size)..].load_le64_padded()
  }

  proof if at + 8 <= bytes.size {
    low_bits.load_matches(bytes, at)
  } else {
    low_bits.padded_load_matches(word, bytes, at)
  }

  word >> (position & 7)
}

// A piece of the bytes has the same word, unless it ends within that word and the bytes go on.
pub proof fn piece_has_same_word(bytes: [u8], from: Int, to: Int, position: Int) {
  require 0 <= from <= to <= bytes.size, position >= 8 * from
  require to >= min(position / 8 + 8, bytes.size)

  claim word_from(bytes[from..to], position - 8 * from) == word_from(bytes, position)

  at = position / 8 * 8
  low_bits.word_at_matches(bytes[from..to], at - 8 * from)
  low_bits.matching_word_is_unique(word_at(bytes[from..to], at - 8 * from), bytes, at)
}

pub inline fn lowest(word: u64, width: Width) -> u32 { u32.wrap(word & ((u64(1) << width) - 1)) }

// Returns one of a row of numbers that all have the same width.
pub inline fn field(bytes: [u8], index: u32, width: Width) -> u32 {
  claim result == number_at(bytes, index * width, width)

  proof low_bits.field_is_number(word_from(bytes, index * width), bytes, index * width, 0, width)
  lowest(peek(bytes, Int(index) * width), width)
}

// How many of a word's lowest bits are set.
pub spec fn ones_below(word: u64, end: Int) -> Int { (word & low_bits.low_mask(end)).count_ones() }

pub proof fn one_more_bit(word: u64, end: Int) {
  require 0 <= end < 64

  claim ones_below(word, end + 1) == ones_below(word, end) + Int(has_bit(word, end))
}

// Whether a number is in a set that has a bit for each.
pub spec fn is_marked(words: [u64], number: Int) -> Bool {
  0 <= number < 64 * words.size and has_bit(words[number / 64], number % 64)
}

// A number that the set has no bit for is ignored.
pub inline fn mark(edit words: [u64], number: u32) {
  claim every other in 0..64 * words.size {
    is_marked(words, other) == (other == number or is_marked(old words, other))
  }

  if edit words.get(number >> 6) is some(word) { word |= u64(1) << (number & 63) }
}

pub fn bytes_for(bit_count: Int) -> Int { bit_count.ceil_div(8) }

type PendingCount = Int where 0 <= it < 8

// The most bits that can be put at once.
pub type LongWidth = Int where 0 <= it <= 56

// The first `size` bytes are finished, and the rest are spare. Each `put` stores a whole word, and
// steps over the bytes that it filled, so that no branch depends on the widths.
pub type Writer { bytes: List<u8>, size: Size, pending: u64, pending_count: PendingCount }
  claim @size <= @bytes.size, @pending >> @pending_count == 0
  claim @pending_count == 0 or (@size < @bytes.size and @bytes[@size] == @pending)

pub fn Writer.new() -> Writer { Writer { bytes: [], size: 0, pending: 0, pending_count: 0 } }

// The number in `width` of the bits that have been put.
pub spec fn Writer.number(self, position: Int, width: Int) -> Int {
  number_at(@bytes, position, width)
}

pub inline fn Writer.bit_count(self) -> Int { @size * 8 + @pending_count }

pub inline fn Writer.put(edit self, value: u64, width: LongWidth) {
  require value >> width == 0

  // The value comes after the earlier bits, which stay as they were.
  spec start = old @bit_count()
  claim @bit_count() == start + width, @number(start, width) == value
  claim every position: Int {
    every count: Int {
      if position + count <= start {
        @number(position, count) == (old self).number(position, count)
      }
    }
  }

  while @size > @bytes.size - 8 { make_room(edit @bytes) }
  word = @pending | (value <<% @pending_count)
  count = @pending_count + width
  @bytes.store_le64(@size, word)
  proof storing_appends(old @bytes, @bytes, @size, @pending, @pending_count, value, width)
  (@size, @pending, @pending_count) = (@size + (count >> 3), word >> (count & 56), count & 7)
}

fn make_room(edit bytes: List<u8>) { bytes.grow_by(bytes.size.clamp(8, 16384), 0) }

proof fn storing_appends(
  before: [u8],
  after: [u8],
  at: Int,
  pending: u64,
  count: PendingCount,
  value: u64,
  width: LongWidth,
) {
  spec word = pending | (value <<% count)

  require 0 <= at <= before.size, at + 8 <= after.size, after[..at] == before[..at]
  require count == 0 or (at < before.size and before[at] == pending)
  require pending >> count == 0, value >> width == 0, after.load_le64(at) == word

  claim number_at(after, 8 * at + count, width) == value
  claim every position: Int {
    every n: Int {
      if position + n <= 8 * at + count {
        number_at(after, position, n) == number_at(before, position, n)
      }
    }
  }

  low_bits.load_matches(after, at)
  low_bits.field_is_number(word, after, 8 * at, count, width)
  prove (word >> count) & low_bits.low_mask(width) == value by bits
  prove every i in 0..count { bit_at(before, 8 * at + i) == Int(has_bit(pending, i)) }
  prove every i in 0..8 * at { bit_at(after, i) == bit_at(before, i) }
}

pub fn Writer.append(edit self, other: Writer) {
  for at in 0..other.size by 7 {
    width = 8 * min(other.size - at, 7)
    @put(peek(other.bytes, 8 * at) & ((u64(1) << width) - 1), width)
  }

  @put(other.pending, other.pending_count)
}

// Pads the last byte with zeros.
pub fn Writer.finish(take self) -> List<u8> {
  claim result.size == bytes_for(@bit_count())
  claim every position: Int {
    every count: Int {
      if 0 <= position and position + count <= @bit_count() {
        number_at(result, position, count) == @number(position, count)
      }
    }
  }

  size = bytes_for(@bit_count())
  var finished = take @bytes
  finished.truncate(size)
  finished
}
