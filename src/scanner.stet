// Reads lines that are spelled just as `unpack` writes them, several times faster than a parser
// that accepts any spacing. It gives up on anything else, and leaves the parser to say what's
// wrong.
//
// It finds every byte that isn't a digit, converts the digits before each one, and only then cuts
// the numbers into lines. So no branch depends on how long a number is.
import masks
import ./rows { Rows }

const block_size = 64
const max_digits = 8

// `text` has whole lines, the first of which is labeled `first`.
pub fn scan(text: [u8], first: Int) -> Rows? {
  if text.last() != '\n' or text.size > u32.max_value() - block_size { return none }
  var marks = try find_marks(text)
  edit numbers = marks.ends[..marks.count]
  if marks.colons.size != marks.newlines.size { return none }
  for colon in marks.colons {
    // A colon is followed at once by a space or the end of the line.
    if numbers[colon + 1] != numbers[colon] + 1 { return none }
  }

  empty_count = try convert(text, edit numbers)
  if empty_count != marks.colons.size { return none }

  var rows = Rows {}, start = 0
  rows.starts.reserve_exact(marks.newlines.size)
  rows.items.reserve_exact(numbers.size)
  for line, newline in marks.newlines {
    if marks.colons[line] != start or numbers[start] != first + line { return none }
    rows.items.extend(numbers[start + 2..newline + 1])
    rows.end_row()
    start = newline + 1
  }

  rows
}

// A mark is a space, a colon or a newline. The first `count` of `ends` say where they are, and the
// other lists say which of those are colons and newlines.
data Marks { ends: List<u32>, count: Size, colons: List<Int>, newlines: List<Int> }

// A block usually has no more marks than this.
const usual_marks = 12

// Returns none if there's any byte but a digit or a mark.
simd fn find_marks(text: [u8]) -> Marks? {
  var ends = List<u32>(), count = 0, colons = List<Int>(), newlines = List<Int>()
  var last_block = [u8('0'); block_size]
  whole = text.size.round_down(block_size)
  last_block[..text.size - whole].copy_from(text[whole..])
  for at in 0..text.size by block_size {
    block = if at < whole { text[at..at + block_size] } else { last_block[..] }
    var found = masks.bitmask_x64(k => block[k] -% '0' > 9)
    var rare = found & ~masks.bitmask_x64(k => block[k] == ' ')
    while rare != 0 {
      k = masks.first_set_bit(rare)
      number = count + (found & ((u64(1) << k) - 1)).count_ones()
      match block[k] {
        ':' => colons.push(number)
        '\n' => newlines.push(number)
        else => return none
      }

      rare = masks.clear_first_set_bit(rare)
    }

    if ends.size < count + block_size { ends.grow_by(text.size / 6 + block_size, 0) }
    edit spare = ends[count..count + block_size]
    found_count = found.count_ones()
    for i in 0..usual_marks {
      spare[i] = u32(at + found.trailing_zeros())
      found &= found -% 1
    }

    for i in usual_marks..found_count {
      spare[i] = u32(at + found.trailing_zeros())
      found &= found -% 1
    }

    count += found_count
  }

  Marks { ends, count, colons, newlines }
}

const batch_size = 256

// Replaces where each number ends with its value. Returns how many have no digits, or none if any
// has too many.
simd fn convert(text: [u8], edit numbers: [u32]) -> Int? {
  var words = [u64(0); batch_size], sizes = [u32(0); batch_size]
  var start = u32(0), longest = u32(0), empty_count = 0
  for at in 0..numbers.size by batch_size {
    edit batch = numbers[at..min(at + batch_size, numbers.size)]
    for i, end in batch {
      words[i] = if start + 8 <= text.size {
        text.load_le64(start)
      } else {
        text[start..].load_le64_padded()
      }

      sizes[i] = end - start
      start = end + 1
    }

    for i in 0..batch.size {
      longest = max(longest, sizes[i])
      empty_count += Int(sizes[i] == 0)
      batch[i] = value_of(words[i], min(sizes[i], max_digits))
    }
  }

  if longest > max_digits { none } else { empty_count }
}

// The number in the first `size` bytes of a word. Neighboring digits are joined, and then pairs,
// and then fours.
inline fn value_of(word: u64, size: u32) -> u32 {
  require size <= max_digits

  unused = 4 * (max_digits - size)
  digits = ((word & 0x0f0f_0f0f_0f0f_0f0f) <<% unused) <<% unused
  pairs = (digits *% 10 +% (digits >> 8)) & 0x00ff_00ff_00ff_00ff
  fours = (pairs *% 100 +% (pairs >> 16)) & 0x0000_ffff_0000_ffff
  u32.wrap(fours *% 10_000 +% (fours >> 32))
}
