// Facts about counting the set bits in a row, for the proofs in offsets.stet.
part of offsets

spec fn ones_before(row: [u8], end: Int) -> Int {
  claim 0 <= result <= max(end, 0)

  if end <= 0 { 0 } else { ones_before(row, end - 1) + bit_at(row, end - 1) }
}

// Whether the bit at `position` is set, with n set bits before it.
spec fn is_one(row: [u8], n: Int, position: Int) -> Bool {
  0 <= position < 8 * row.size and bit_at(row, position) == 1 and ones_before(row, position) == n
}

spec fn nth_one(row: [u8], n: Int) -> Int {
  range_list(0, 8 * row.size).find_where(position => is_one(row, n, position)) else 0
}

proof fn ones_grow(row: [u8], from: Int, to: Int) {
  require 0 <= from <= to

  claim 0 <= ones_before(row, to) - ones_before(row, from) <= to - from
}

proof fn no_ones_between(row: [u8], from: Int, to: Int) {
  require 0 <= from <= to, every position in from..to { bit_at(row, position) == 0 }

  claim ones_before(row, to) == ones_before(row, from)
}

proof fn only_one(row: [u8], n: Int, position: Int) {
  require is_one(row, n, position)

  claim nth_one(row, n) == position

  prove range_list(0, 8 * row.size)[position] == position

  found = nth_one(row, n)

  // Of two set bits, the later has more before it.
  if found < position { ones_grow(row, found + 1, position) }
  if found > position { ones_grow(row, position + 1, found) }
}

proof fn ones_in_field(word: u64, start: Int, width: Int) {
  require 0 <= start < 64, 0 <= width <= 64 - start

  claim ones_below(word >> start, width)
    == ones_below(word, start + width) - ones_below(word, start)

  if width > 0 {
    ones_in_field(word, start, width - 1)
    one_more_bit(word, start + width - 1)
    one_more_bit(word >> start, width - 1)
    prove has_bit(word >> start, width - 1) == has_bit(word, start + width - 1)
  }
}

// Whether the word has the window of the row at `position`, without its first `passed` bits.
spec fn is_rest_of_window(word: u64, row: [u8], position: Int, passed: Int) -> Bool {
  0 <= passed <= window and every k in 0..64 {
    has_bit(word, k) == (passed <= k < window and bit_at(row, position + k) == 1)
  }
}

proof fn ones_in_window(word: u64, row: [u8], position: Int, end: Int) {
  require is_rest_of_window(word, row, position, 0), position >= 0, 0 <= end <= window

  claim ones_below(word, end) == ones_before(row, position + end) - ones_before(row, position)

  if end > 0 {
    ones_in_window(word, row, position, end - 1)
    one_more_bit(word, end - 1)
  }
}

proof fn none_left_in_window(row: [u8], position: Int, passed: Int) {
  require is_rest_of_window(0, row, position, passed), position >= 0

  claim ones_before(row, position + window) == ones_before(row, position + passed)
}

// The word's lowest set bit is the row's next one, and clearing it passes over that.
proof fn next_in_window(word: u64, row: [u8], position: Int, passed: Int) {
  require is_rest_of_window(word, row, position, passed), position >= 0, word != 0

  spec next = word.trailing_zeros()
  claim is_one(row, ones_before(row, position + passed), position + next)
  claim is_rest_of_window(word & (word -% 1), row, position, next + 1)

  prove has_bit(word, next), every k in 0..next { not has_bit(word, k) }
  prove every k in 0..64 {
    has_bit(word & (word -% 1), k) == (k != next and has_bit(word, k))
  }

  no_ones_between(row, position + passed, position + next)
}

// Whether these bits of the row are set, and no others.
spec fn has_ones_at(row: [u8], positions: [Int]) -> Bool {
  (every position in positions { 0 <= position < 8 * row.size })
    and every at in 0..8 * row.size { (bit_at(row, at) == 1) == positions.has(at) }
}

proof fn all_ones_found(row: [u8], positions: [Int]) {
  require has_ones_at(row, positions), positions.size > 0
  require every i in 1..positions.size { positions[i - 1] < positions[i] }

  claim every n, position in positions { is_one(row, n, position) }
  claim ones_before(row, 8 * row.size) == positions.size

  prove every j in 0..positions.size {
    every i in 0..j { positions[i] < positions[j] }
  }

  prove every n in 0..positions.size { is_one(row, n, positions[n]) } by {
    no_ones_between(row, if n == 0 { 0 } else { positions[n - 1] + 1 }, positions[n])
  }

  no_ones_between(row, positions[positions.size - 1] + 1, 8 * row.size)
}

proof fn Lengths.next_start(self, i: Int) {
  require i >= 0

  claim @start_of(i + 1) == @start_of(i) + (@all.get(i) else 0)
}

proof fn Lengths.next_huge(self, i: Int) {
  require 0 <= i < @all.size, @all[i] >= is_huge

  claim @huge.get(@all[..i].count(length => length >= is_huge)) == @all[i]

  prove @all == @all[..i] + [@all[i]] + @all[i + 1..]
}

proof fn parts_join(offset: Int, low_width: Width) {
  require offset >= 0

  claim ((offset >> low_width) << low_width) + offset % (1 << low_width) == offset
}
