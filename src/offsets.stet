// Where each list begins and ends, in about nine bits a list (Elias-Fano coding).
//
// The offsets never decrease. Their low bits are stored in a row. The rest of offset i is stored by
// setting bit `i + (offset >> low_width)` of a second row. Each row is padded to a whole byte.
part offsets_proofs

import cursor/low_bits { bit_at, number_at }
import ./bits { Width, one_more_bit, ones_below }
import ./envelope { Damage }

// A search for an offset starts from the nearest of these before it.
const offsets_per_landmark = 64

// How many bits of a `peek` are looked at in each step of a search.
const window = 56

data Shape { low_width: Width, low_size: Int, high_size: Int }

// There's an offset for the start of each list, and one more for the end of the last.
fn Shape.new(list_count: u32, stream_bits: Size) -> Shape {
  count = Int(list_count) + 1
  low_width = min(u64(stream_bits / count / 2).bit_width(), 32)
  Shape {
    low_width,
    low_size: bits.bytes_for(count * low_width),
    high_size: bits.bytes_for(count + (stream_bits >> low_width)),
  }
}

pub fn stored_size(list_count: u32, stream_bits: Size) -> Int {
  shape = Shape.new(list_count, stream_bits)
  shape.low_size + shape.high_size
}

// The size in bits of each list so far, in two bytes. `huge` has those that don't fit, in order.
pub type Lengths {
  small: List<u16> = [],
  huge: List<Size> = [],
  pub readonly total: Size = 0,
  pub readonly all: ProofOnly<List<Size>> = proof_only([]),
}
  claim @small == @all.map(length => u16(min(length, Int(is_huge))))
  claim @huge == @all.filter(length => length >= is_huge)
  claim @total == @all.sum()

const is_huge = u16.max_value()

pub fn Lengths.new() -> Lengths {
  claim result.all.is_empty()

  Lengths {}
}

pub fn Lengths.count(self) -> Size { @small.size }

pub inline fn Lengths.push(edit self, length: Size) {
  claim @all == old @all + [length]

  @small.push(u16(min(length, Int(is_huge))))
  if length >= is_huge { @huge.push(length) }
  @total += length
  @all = proof_only(@all + [length])
}

pub fn Lengths.append(edit self, other: Lengths) {
  claim @all == old @all + other.all

  @small.extend(other.small)
  @huge.extend(other.huge)
  @total += other.total
  @all = proof_only(@all + other.all)
}

// The size of all the lists before list i.
pub spec fn Lengths.start_of(self, i: Int) -> Int {
  opaque

  claim 0 <= result <= @total

  @all[..i.clamp(0, @all.size)].sum()
}

// The position of each offset's bit in the high row.
spec fn Lengths.positions(self, low_width: Width) -> [Int] {
  range_list(0, @count() + 1).map(i => i + (@start_of(i) >> low_width))
}

pub spec fn Lengths.is_stored_as(self, stored: [u8]) -> Bool {
  if @count() > u32.max_value() { return false }
  Shape { low_width, low_size, high_size } = Shape.new(u32(@count()), @total)
  stored.size == low_size + high_size
    and (every i in 0..@count() + 1 {
      number_at(stored[..low_size], i * low_width, low_width) == @start_of(i) % (1 << low_width)
    })
    and has_ones_at(stored[low_size..], @positions(low_width))
}

pub simd fn Lengths.stored(self) -> List<u8> {
  claim @is_stored_as(result)

  shape = Shape.new(u32(@count()), @total)
  width = shape.low_width
  var low = bits.Writer.new(), high = List.filled(shape.high_size, u8(0))
  var offset = 0, huge_count = 0
  spec positions = @positions(width)
  for i in 0..@count() + 1 {
    invariant offset == @start_of(i), low.bit_count() == i * width
    invariant huge_count == @all[..min(i, @count())].count(length => length >= is_huge)
    invariant every k in 0..i { low.number(k * width, width) == @start_of(k) % (1 << width) }
    invariant high.size == shape.high_size, has_ones_at(high, positions[..i])

    prove bits.lowest(u64(offset), width) == offset % (1 << width)
    low.put(bits.lowest(u64(offset), width), width)
    prove positions[..i + 1] == positions[..i] + [i + (offset >> width)]
    set_one(edit high, i + (offset >> width), proof_only(positions[..i]))

    length = @small.get(i) else continue
    proof if length == is_huge { @next_huge(i) }
    offset += if length == is_huge {
      @huge[replace(edit huge_count, huge_count + 1)]
    } else {
      length
    }
  }

  prove every k in 0..@count() + 1 { k * width + width <= low.bit_count() }
  prove positions[..@count() + 1] == positions
  low_row = low.finish()
  prove (low_row + high)[..shape.low_size] == low_row, (low_row + high)[shape.low_size..] == high
  low_row + high
}

inline fn set_one(edit row: [u8], position: Int, earlier: ProofOnly<List<Int>>) {
  proved require has_ones_at(row, earlier)
  claim has_ones_at(row, earlier + [position])

  row[position >> 3] |= u8(1) << (position & 7)
  prove every at in 0..8 * row.size {
    bit_at(row, at) == if at == position { 1 } else { bit_at(old row, at) }
  }
}

// A stored index reads back, and has each list's start and end.
pub proof fn index_reads_back(lengths: Lengths, stored: [u8]) {
  require lengths.is_stored_as(stored)

  spec count = u32(lengths.count())
  claim Index.read(stored, count, lengths.total) succeeds
  claim every list in 0..count {
    Index.read(stored, count, lengths.total).span(u32(list)) returns (start, end)
      and start == lengths.all[..list].sum()
      and end == start + lengths.all[list]
  }

  Shape { low_width, low_size, high_size } = Shape.new(count, lengths.total)
  (high, positions) = (stored[low_size..], lengths.positions(low_width))
  prove every i in 1..count + 1 { positions[i - 1] < positions[i] } by { lengths.next_start(i - 1) }
  all_ones_found(high, positions)
  index = Index.read(stored, count, lengths.total)
  prove every i in 0..count + 1 { index.start_of(i) == lengths.start_of(i) } by {
    only_one(high, i, positions[i])
    prove nth_one(high, i) - i == lengths.start_of(i) >> low_width
    parts_join(lengths.start_of(i), low_width)
  }

  prove every i in 0..count {
    lengths.start_of(i + 1) == lengths.start_of(i) + lengths.all[i]
  }
}

// A landmark is the position of the window that has its bit, times 64, plus the number of set bits
// before it there.
pub type Index {
  low: [u8],
  high: [u8],
  low_width: Width,
  pub readonly list_count: u32,
  pub readonly stream_bits: Size,
  landmarks: List<Int>,
}
  claim ones_before(@high, 8 * @high.size) == @list_count + 1
  claim 8 * @high.size <= @list_count + (@stream_bits >> @low_width) + 8
  claim @landmarks.size * offsets_per_landmark > @list_count
  claim every k, landmark in @landmarks { is_landmark(@high, k, landmark) }

spec fn is_landmark(high: [u8], k: Int, landmark: Int) -> Bool {
  0 <= landmark < 1 << 60
    and ones_before(high, landmark / 64) + landmark % 64 == k * offsets_per_landmark
}

// Where list i begins, and the one before it ends.
pub spec fn Index.start_of(self, i: Int) -> Int {
  opaque
  offset_in(@low, @high, @low_width, i)
}

spec fn offset_in(low: [u8], high: [u8], low_width: Width, i: Int) -> Int {
  ((nth_one(high, i) - i) << low_width) + number_at(low, i * low_width, low_width)
}

pub simd fn Index.read(stored: [u8], list_count: u32, stream_bits: Size) -> Index fails Damage {
  require stored.size == stored_size(list_count, stream_bits)

  spec expected = Shape.new(list_count, stream_bits)
  claim succeeds
    == (ones_before(stored[expected.low_size..], 8 * expected.high_size) == list_count + 1)
  claim if succeeds {
    result.list_count == list_count
      and result.stream_bits == stream_bits
      and result.low_width == expected.low_width
      and result.low == stored[..expected.low_size]
      and result.high == stored[expected.low_size..]
  }

  claim never panics

  shape = Shape.new(list_count, stream_bits)
  high = stored[shape.low_size..]
  var landmarks = List<Int>(), count = 0, position = 0
  while position < high.size * 8 {
    invariant 0 <= position <= high.size * 8 + window, count == ones_before(high, position)
    invariant count <= landmarks.size * offsets_per_landmark < count + offsets_per_landmark

    // A window is too small to hold two landmarks.
    word = window_at(high, position)
    to_skip = landmarks.size * offsets_per_landmark - count
    if to_skip < word.count_ones() { landmarks.push(position * 64 + to_skip) }
    (count, position) = (count + word.count_ones(), position + window)
  }

  if count != Int(list_count) + 1 { fail :malformed }
  low = stored[..shape.low_size]
  Index { low, high, low_width: shape.low_width, list_count, stream_bits, landmarks }
}

// Returns the offsets of the start and the end of a list.
pub inline fn Index.span(self, list: u32) -> (Size, Size) fails Damage {
  proved require list < @list_count
  claim succeeds == (@start_of(list) <= @start_of(list + 1) <= @stream_bits)
  claim if succeeds {
    result.0 == @start_of(list) and result.1 == @start_of(list + 1)
  }

  claim never panics

  first = @position_of(list)
  start = @offset(list, first)
  end = @offset(list + 1, @find_next(first + 1))
  if not (start <= end <= @stream_bits) { fail :malformed }
  (start, end)
}

// Returns the offsets of `count` lists from `first` on, and of the end of the last.
pub simd fn Index.offsets(self, first: u32, count: u32) -> List<Size> fails Damage {
  require Int(first) + count <= @list_count

  claim succeeds == every i in 0..count + 1 {
    @start_of(first + i) <= @stream_bits
      and (i == 0 or @start_of(first + i - 1) <= @start_of(first + i))
  }

  claim if succeeds {
    result.size == count + 1 and every i, offset in result { offset == @start_of(first + i) }
  }

  claim never panics

  var found = List.filled(Int(count) + 1, Size(0)), previous = 0
  var position = @position_of(first), word = window_at(@high, position)
  spec var passed = 0
  for i in 0..Int(count) + 1 {
    invariant found.size == count + 1, previous == if i == 0 { 0 } else { @start_of(first + i - 1) }
    invariant every k in 0..i {
      found[k] == @start_of(first + k)
        and found[k] <= @stream_bits
        and (k == 0 or @start_of(first + k - 1) <= @start_of(first + k))
    }

    invariant ones_before(@high, position + passed) == first + i

    if word == 0 {
      proof none_left_in_window(@high, position, passed)
      position = @find_next(position + window)
      word = window_at(@high, position)
      spec passed = 0
    }

    prove word != 0
    proof next_in_window(word, @high, position, passed)
    offset = @offset(first + u32(i), position + word.trailing_zeros())
    if not (previous <= offset <= @stream_bits) { fail :malformed }
    (found[i], previous) = (offset, offset)
    spec passed = word.trailing_zeros() + 1
    word &= word - 1
  }

  found
}

// Returns the position of an offset's bit in the high row.
inline fn Index.position_of(self, i: u32) -> Int {
  proved require i <= @list_count
  claim is_one(@high, i, result)
  claim never panics

  landmark = @landmarks[i / offsets_per_landmark]
  @find(landmark >> 6, (landmark & 63) + i % offsets_per_landmark)
}

// Returns the position of a set bit in the high row, after passing over `to_skip` others.
inline fn Index.find(self, from: Int, to_skip: Int) -> Int {
  spec wanted = ones_before(@high, from) + to_skip
  proved require from >= 0, to_skip >= 0, wanted <= @list_count
  claim is_one(@high, wanted, result)
  claim never panics

  var left = to_skip, position = from
  while position < @high.size * 8 {
    invariant position >= 0, left >= 0, ones_before(@high, position) + left == wanted

    word = window_at(@high, position)
    if left < word.count_ones() {
      found = find_one(word, left)
      proof ones_in_window(word, @high, position, found)
      return position + found
    }

    (left, position) = (left - word.count_ones(), position + window)
  }

  panic("there's a set bit for each offset, since they were counted")
}

inline fn Index.find_next(self, from: Int) -> Int {
  proved require 0 <= from < 1 << 60, ones_before(@high, from) <= @list_count
  claim is_one(@high, ones_before(@high, from), result)
  claim never panics

  word = window_at(@high, from)
  proof if word != 0 { next_in_window(word, @high, from, 0) }
  if word != 0 { from + word.trailing_zeros() } else { @find(from, 0) }
}

inline fn Index.offset(self, i: u32, position: Int) -> Int {
  proved require is_one(@high, i, position)
  claim result == @start_of(i), result >= 0
  claim never panics

  proof only_one(@high, i, position)
  proof ones_grow(@high, position, 8 * @high.size)
  prove 0 <= position - i <= (@stream_bits >> @low_width) + 8
  ((position - i) << @low_width) + bits.field(@low, i, @low_width)
}

inline fn window_at(bytes: [u8], position: Int) -> u64 {
  proved require position >= 0
  claim is_rest_of_window(result, bytes, position, 0)
  claim result.count_ones() == ones_before(bytes, position + window) - ones_before(bytes, position)

  word = bits.peek(bytes, position) & ((u64(1) << window) - 1)
  proof ones_in_window(word, bytes, position, window)
  word
}

// It halves the range six times, which takes no branch.
inline fn find_one(word: u64, to_skip: Int) -> Int {
  proved require 0 <= to_skip < word.count_ones()
  claim has_bit(word, result), ones_below(word, result) == to_skip

  var position = 0, left = to_skip
  for step, width in [32, 16, 8, 4, 2, 1] {
    invariant 0 <= position <= 64 - (64 >> step), left >= 0
    invariant ones_below(word, position) + left == to_skip
    invariant to_skip < ones_below(word, position + (64 >> step))

    proof ones_in_field(word, position, width)
    below = ((word >> position) & ((u64(1) << width) - 1)).count_ones()
    is_above = Int(left >= below)
    (position, left) = (position + is_above * width, left - is_above * below)
  }

  proof one_more_bit(word, position)
  position
}
