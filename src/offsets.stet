// Where each list begins and ends, in about nine bits a list (Elias-Fano coding).
//
// The offsets never decrease. Their low bits are stored in a row. The rest of offset i is stored by
// setting bit `i + (offset >> low_width)` of a second row. Each row is padded to a whole byte.
import ./bits { Width }
import ./envelope { Damage }

// A search for an offset starts from the nearest of these before it.
const offsets_per_landmark = 64

// How many bits of a `peek` are looked at in each step of a search.
const window = 56

data Shape { low_width: Width, low_size: Int, high_size: Int }

// There's an offset for the start of each list, and one more for the end of the last.
fn Shape.new(list_count: u32, stream_bits: Size) -> Shape {
  count = Int(list_count) + 1
  low_width = min(u64(stream_bits / count / 2).bit_width(), 32)
  Shape {
    low_width,
    low_size: bits.bytes_for(count * low_width),
    high_size: bits.bytes_for(count + (stream_bits >> low_width)),
  }
}

pub fn stored_size(list_count: u32, stream_bits: Size) -> Int {
  shape = Shape.new(list_count, stream_bits)
  shape.low_size + shape.high_size
}

// The size in bits of each list so far, in two bytes. `huge` has those that don't fit, in order.
pub type Lengths { small: List<u16> = [], huge: List<Size> = [], pub readonly total: Size = 0 }

const is_huge = u16.max_value()

pub fn Lengths.new() -> Lengths { Lengths {} }

pub fn Lengths.count(self) -> Size { @small.size }

pub inline fn Lengths.push(edit self, length: Size) {
  @small.push(u16(min(length, Int(is_huge))))
  if length >= is_huge { @huge.push(length) }
  @total += length
}

pub fn Lengths.append(edit self, other: Lengths) {
  @small.extend(other.small)
  @huge.extend(other.huge)
  @total += other.total
}

pub simd fn Lengths.stored(self) -> List<u8> {
  shape = Shape.new(u32(@count()), @total)
  var low = bits.Writer.new(), high = List.filled(shape.high_size, u8(0))
  var offset = 0, huge_count = 0
  for i in 0..=@count() {
    low.put(bits.lowest(u64(offset), shape.low_width), shape.low_width)
    position = i + (offset >> shape.low_width)
    high[position >> 3] |= u8(1) << (position & 7)

    length = @small.get(i) else break
    offset += if length == is_huge {
      @huge[replace(edit huge_count, huge_count + 1)]
    } else {
      length
    }
  }

  low.finish() + high
}

// A landmark is the position of the window that has its bit, times 64, plus the number of set bits
// before it there.
pub type Index { low: [u8], high: [u8], low_width: Width, stream_bits: Size, landmarks: List<Int> }

pub simd fn Index.read(stored: [u8], list_count: u32, stream_bits: Size) -> Index fails Damage {
  require stored.size == stored_size(list_count, stream_bits)

  shape = Shape.new(list_count, stream_bits)
  high = stored[shape.low_size..]
  var landmarks = List<Int>(), count = 0
  for position in 0..high.size * 8 by window {
    // A window is too small to hold two landmarks.
    word = window_at(high, position)
    to_skip = landmarks.size * offsets_per_landmark - count
    if to_skip < word.count_ones() { landmarks.push(position * 64 + to_skip) }
    count += word.count_ones()
  }

  if count != Int(list_count) + 1 { fail :malformed }
  Index { low: stored[..shape.low_size], high, low_width: shape.low_width, stream_bits, landmarks }
}

// Returns the offsets of the start and the end of a list.
pub inline fn Index.span(self, list: u32) -> (Size, Size) fails Damage {
  first = @position_of(list)
  start = @offset(list, first)
  end = @offset(list + 1, @find_next(first + 1))
  if not (start <= end <= @stream_bits) { fail :malformed }
  (start, end)
}

// Returns the offsets of `count` lists from `first` on, and of the end of the last.
pub simd fn Index.offsets(self, first: u32, count: u32) -> List<Size> fails Damage {
  var found = List.filled(Int(count) + 1, Size(0)), previous = 0
  var position = @position_of(first), word = window_at(@high, position)
  for i in 0..=count {
    if word == 0 {
      position = @find_next(position + window)
      word = window_at(@high, position)
    }

    offset = @offset(first + u32(i), position + word.trailing_zeros())
    if not (previous <= offset <= @stream_bits) { fail :malformed }
    (found[i], previous) = (offset, offset)
    word &= word - 1
  }

  found
}

// Returns the position of an offset's bit in the high row.
inline fn Index.position_of(self, i: u32) -> Int {
  landmark = @landmarks[i / offsets_per_landmark]
  @find(landmark >> 6, (landmark & 63) + i % offsets_per_landmark)
}

// Returns the position of a set bit in the high row, after passing over `to_skip` others.
inline fn Index.find(self, from: Int, to_skip: Int) -> Int {
  var left = to_skip
  for position in from..@high.size * 8 by window {
    word = window_at(@high, position)
    if left < word.count_ones() { return position + find_one(word, left) }
    left -= word.count_ones()
  }

  panic("there's a set bit for each offset, since they were counted")
}

inline fn Index.find_next(self, from: Int) -> Int {
  word = window_at(@high, from)
  if word != 0 { from + word.trailing_zeros() } else { @find(from, 0) }
}

inline fn Index.offset(self, i: u32, position: Int) -> Int {
  ((position - i) << @low_width) + bits.field(@low, i, @low_width)
}

inline fn window_at(bytes: [u8], position: Int) -> u64 {
  bits.peek(bytes, position) & ((u64(1) << window) - 1)
}

// It halves the range six times, which takes no branch.
inline fn find_one(word: u64, to_skip: Int) -> Int {
  var position = 0, left = to_skip
  for width in [32, 16, 8, 4, 2, 1] {
    below = ((word >> position) & ((u64(1) << width) - 1)).count_ones()
    is_above = Int(left >= below)
    (position, left) = (position + is_above * width, left - is_above * below)
  }

  position
}
