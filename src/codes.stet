// Huffman codes for 32-bit numbers, fitted to the numbers that they'll be used for.
//
// A number below 16 is a token of its own. A larger one's token stands for its width and its top
// three bits, and its other bits follow the token's code as they are. Each context, which is a kind
// of number, has its own canonical code. Every number takes at least one bit.
//
// A code is stored as a byte that says how many tokens it covers, and then four bits for the length
// of each one's code, or 0 if it has none, padded to a whole byte.
import ./bits { Width }
import ./envelope { Damage }

pub const context_count = 64
const token_count = 128
const max_length = 10
pub const max_stored_size = context_count * (1 + token_count / 2)

pub type Context = Int where 0 <= it < context_count
type Token = Int where 0 <= it < token_count
type Length = u8 where it <= max_length

// By a number's width, how many of its bits are raw, and what its other bits are added to for its
// token. Looking these up saves a branch that would often be mispredicted.
const raw_widths = List.filled_by(33, width => Width(if width <= 4 { 0 } else { width - 3 }))
const first_tokens = List.filled_by(33, width => u8(if width <= 4 { 0 } else { 4 * width - 8 }))

inline fn token_of(number: u32) -> Token {
  width = u64(number).bit_width()
  Int(first_tokens[width]) + (number >> raw_widths[width])
}

inline fn raw_width(token: Token) -> Width {
  if token < 16 { 0 } else { token / 4 - 2 }
}

// The bits of a number that its token stands for.
inline fn top_of(token: Token) -> u32 {
  u32(if token < 16 { token } else { 4 + token % 4 })
}

inline fn raw_bits(number: u32) -> u32 {
  claim result == number % (1 << raw_width(token_of(number)))

  bits.lowest(number, raw_widths[u64(number).bit_width()])
}

// How often each token comes up in each context.
pub type Tally { counts: List<Int> } where counts.size == context_count * token_count

pub fn Tally.new() -> Tally {
  Tally { counts: List.filled(context_count * token_count, 0) }
}

pub inline fn Tally.add(edit self, context: Context, number: u32) {
  @counts[context * token_count + token_of(number)] += 1
}

// Makes sure that every number up to `most` will have a code, as if its token came up that often.
pub fn Tally.allow(edit self, context: Context, most: u32, times: Int = 1) {
  for token in 0..=token_of(most) {
    edit count = @counts[context * token_count + token]
    count = max(count, max(times, 1))
  }
}

// How often the number's token came up.
pub fn Tally.count(self, context: Context, number: u32) -> Int {
  @counts[context * token_count + token_of(number)]
}

pub fn Tally.merge(edit self, other: Tally) {
  for i, count in other.counts { @counts[i] += count }
}

// `width` counts the raw bits too.
data Code { bits: u16, length: Length, width: u8 } where width <= max_length + 32

// There's a code for each token of each context, which has a length of 0 if it's never used.
pub type Encoder { codes: List<Code> } where codes.size == context_count * token_count

pub fn Encoder.fitted_to(tally: Tally) -> Encoder {
  var codes = List<Code>()
  for counts in tally.counts.chunks(token_count) {
    lengths = fit_lengths(counts)
    patterns = canonical_codes(lengths) else panic("Huffman's lengths always leave room")
    for token, length in lengths {
      codes.push(Code { bits: patterns[token], length, width: u8(raw_width(token) + length) })
    }
  }

  Encoder { codes }
}

// The number has to be one that was in the tally.
pub inline fn Encoder.put(self, edit writer: bits.Writer, context: Context, number: u32) {
  code = @codes[context * token_count + token_of(number)]
  if code.length == 0 { panic("this number wasn't in the tally") }
  writer.put((u64(raw_bits(number)) << code.length) | code.bits, code.width)
}

// Returns how many bits `put` would write for all the numbers in a tally.
pub fn Encoder.bits_for(self, tally: Tally) -> Int {
  var total = 0
  for i, count in tally.counts { total += count * @codes[i].width }
  total
}

pub fn Encoder.stored(self) -> List<u8> {
  var stored = List<u8>()
  for codes in @codes.chunks(token_count) {
    lengths = codes.map(code => code.length)
    covered = if lengths.find_last_where(length => length > 0) is some(last) { last + 1 } else { 0 }
    stored.push(u8(covered))
    for token in 0..covered by 2 { stored.push(lengths[token] | (lengths[token + 1] << 4)) }
  }

  stored
}

// Returns the best code lengths that are within the limit, by the package-merge method.
//
// Each row has the tokens and the pairs of the row before, lightest first. A token's length is the
// number of rows in which it's among the items that the lightest of the last row are made from.
fn fit_lengths(counts: [Int]) -> List<Length> {
  var lengths = List.filled(counts.size, Length(0)), tokens = List<Item>()
  for token, weight in counts {
    if weight > 0 { tokens.push(Item { weight, token }) }
  }

  if tokens.is_empty() { return lengths }
  tokens.sort_by_int(item => item.weight)
  var rows = [copy tokens] + List<List<Item>>()
  for previous in 0..max_length - 1 {
    var row = copy tokens
    for i in 1..rows[previous].size by 2 {
      row.push(Item {
        weight: rows[previous][i - 1].weight + rows[previous][i].weight,
        token: none,
      })
    }

    row.sort_by(item => item.weight)
    rows.push(row)
  }

  var needed = max(2 * tokens.size - 2, 1)
  for row in reverse rows {
    chosen = row[..needed]
    for item in chosen {
      if item.token is some(token) { lengths[token] += 1 }
    }

    needed = 2 * chosen.count(item => item.token is none)
  }

  lengths
}

// A token, or else a pair of items from the row before.
data Item { weight: Int, token: Int? }

// Gives out codes in order of length and then of token, and reverses each, since it's read lowest
// bit first. Returns none if there are too many short codes for them all to be told apart.
fn canonical_codes(lengths: [Length]) -> [u16; token_count]? {
  require lengths.size == token_count

  var codes = [u16(0); token_count], used = 0
  for length in 1..=max_length {
    for token in 0..token_count {
      if lengths[token] != length { continue }
      if used >= 1 << max_length { return none }
      codes[token] = u16(used).reverse_bits() >> (16 - max_length)
      used += 1 << (max_length - length)
    }
  }

  codes
}

// What the next `max_length` bits begin with. From the bottom, it has four bits for the length of
// the code, which is 0 if it's no code at all, four for the top of the number and five for how many
// raw bits follow. That's small enough for most of the table to stay in the nearest cache.
type Entry = u16

fn entry_for(token: Token, length: Length) -> Entry {
  u16(length) | (u16(top_of(token)) << 4) | (u16(raw_width(token)) << 8)
}

inline fn length_in(entry: Entry) -> Int { Int(entry & 15) }

inline fn raw_width_in(entry: Entry) -> Width { Int((entry >> 8) & 31) }

// Returns the number that a word begins with, given the entry for its code.
inline fn number_of(entry: Entry, word: u64) -> u32 {
  width = raw_width_in(entry)
  (u32((entry >> 4) & 15) <<% width) | bits.lowest(word >> length_in(entry), width)
}

// Splitting a number into a token and raw bits loses nothing: its token's entry joins them again,
// and takes just the bits that they were written in.
pub proof fn tokens_are_exact(number: u32, length: Length, word: u64) {
  spec token = token_of(number)

  require bits.lowest(word >> length, raw_width(token)) == raw_bits(number)

  spec entry = entry_for(token, length)
  claim length_in(entry) == length, raw_width_in(entry) == raw_width(token)
  claim number_of(entry, word) == number

  prove length_in(entry) == length, raw_width_in(entry) == raw_width(token)
  prove u32((entry >> 4) & 15) == top_of(token)
  prove (top_of(token) <<% raw_width(token)) | raw_bits(number) == number
}

pub type Decoder { entries: List<Entry> } where entries.size == context_count << max_length

// Reads what `Encoder.stored` wrote, and returns the bytes after it too.
pub fn Decoder.read(stored: [u8]) -> (Decoder, [u8]) fails Damage {
  var entries = List.filled(context_count << max_length, Entry(0))
  var rest = stored
  for context in 0..context_count {
    covered = Int(rest.first() else fail :malformed)
    end = 1 + (covered + 1) / 2
    if covered > token_count or end > rest.size { fail :malformed }

    var lengths: [Length; token_count] = [0; token_count]
    for token in 0..covered {
      lengths[token] = Length.of(bits.field(rest[1..end], u32(token), 4)) else fail :malformed
    }

    rest = rest[end..]
    if covered == 0 { continue }
    codes = canonical_codes(lengths) else fail :malformed
    for token in 0..covered {
      if lengths[token] == 0 { continue }
      entry = entry_for(token, lengths[token])
      for pattern in Int(codes[token])..1 << max_length by 1 << Int(lengths[token]) {
        entries[(context << max_length) + pattern] = entry
      }
    }
  }

  (Decoder { entries }, rest)
}

// The bits of a string that are still to be read.
pub data Cursor { at: Size, end: Size }

pub inline fn Cursor.is_at_end(self) -> Bool { @at >= @end }

// What's left to read, as proofs see it: a word for each bit, of the bits from there on. So it says
// nothing of where in the stream those are.
pub spec fn Cursor.words(self, stream: [u8]) -> [u64] {
  opaque

  claim result.size == max(@end - @at, 0)

  range_list(@at, @end).map(position => bits.word_from(stream, position))
}

// The first number in these words, and the words after it.
pub spec fn Decoder.first_in(self, words: [u64], context: Context) -> (u32, [u64]) fails Damage {
  opaque

  claim if succeeds { result.1.size < words.size }

  word = words.first() else fail :malformed
  entry = @entries[(context << max_length) + bits.lowest(word, max_length)]
  size = length_in(entry) + raw_width_in(entry)
  if length_in(entry) == 0 or size > words.size { fail :malformed }
  (number_of(entry, word), words[size..])
}

pub inline fn Decoder.next(self, stream: [u8], edit cursor: Cursor, context: Context) -> u32
    fails Damage {
  spec words = (old cursor).words(stream)
  claim succeeds == (@first_in(words, context) succeeds)
  claim if succeeds {
    result == @first_in(words, context).0 and cursor.words(stream) == @first_in(words, context).1
  }

  claim cursor.end == old cursor.end, if succeeds { old cursor.at < cursor.at <= cursor.end }

  word = bits.peek(stream, cursor.at)
  entry = @entries[(context << max_length) + bits.lowest(word, max_length)]
  after = cursor.at + length_in(entry) + raw_width_in(entry)
  if length_in(entry) == 0 or after > cursor.end { fail :malformed }
  cursor.at = after
  number_of(entry, word)
}
