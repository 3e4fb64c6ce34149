// Huffman codes for 32-bit numbers, fitted to the numbers that they'll be used for.
//
// A number below 16 is a token of its own. A larger one's token stands for its width and its top
// three bits, and its other bits follow the token's code as they are. Each context, which is a kind
// of number, has its own canonical code. Every number takes at least one bit.
//
// A code is stored as a byte that says how many tokens it covers, and then four bits for the length
// of each one's code, or 0 if it has none, padded to a whole byte.
part codes_proofs

import cursor/low_bits
import ./bits { Width }
import ./envelope { Damage }

pub const context_count = 64
const token_count = 128
const max_length = 10
pub const max_stored_size = context_count * (1 + token_count / 2)

pub type Context = Int where 0 <= it < context_count
type Token = Int where 0 <= it < token_count
type Length = u8 where it <= max_length

// By a number's width, how many of its bits are raw, and what its other bits are added to for its
// token. Looking these up saves a branch that would often be mispredicted.
const raw_widths = List.filled_by(33, width => Width(if width <= 4 { 0 } else { width - 3 }))
const first_tokens = List.filled_by(33, width => u8(if width <= 4 { 0 } else { 4 * width - 8 }))

inline fn token_of(number: u32) -> Token {
  width = u64(number).bit_width()
  Int(first_tokens[width]) + (number >> raw_widths[width])
}

inline fn raw_width(token: Token) -> Width {
  if token < 16 { 0 } else { token / 4 - 2 }
}

// The bits of a number that its token stands for.
inline fn top_of(token: Token) -> u32 {
  u32(if token < 16 { token } else { 4 + token % 4 })
}

inline fn raw_bits(number: u32) -> u32 {
  claim result == number % (1 << raw_width(token_of(number)))

  bits.lowest(number, raw_widths[u64(number).bit_width()])
}

// How often each token comes up in each context.
pub type Tally { counts: List<Int> } where counts.size == context_count * token_count

pub fn Tally.new() -> Tally {
  Tally { counts: List.filled(context_count * token_count, 0) }
}

pub inline fn Tally.add(edit self, context: Context, number: u32) {
  @counts[context * token_count + token_of(number)] += 1
}

// Makes sure that every number up to `most` will have a code, as if its token came up that often.
pub fn Tally.allow(edit self, context: Context, most: u32, times: Int = 1) {
  for token in 0..=token_of(most) {
    edit count = @counts[context * token_count + token]
    count = max(count, max(times, 1))
  }
}

// How often the number's token came up.
pub fn Tally.count(self, context: Context, number: u32) -> Int {
  @counts[context * token_count + token_of(number)]
}

pub fn Tally.merge(edit self, other: Tally) {
  for i, count in other.counts { @counts[i] += count }
}

// `width` counts the raw bits too.
data Code { bits: u16, length: Length, width: u8 } where width <= max_length + 32

// There's a code for each token of each context, which has a length of 0 if it's never used.
pub type Encoder { codes: List<Code> } where codes.size == context_count * token_count
  claim every context in 0..context_count { is_canonical(codes_for(@codes, context)) }

pub fn Encoder.fitted_to(tally: Tally) -> Encoder {
  var codes = List<Code>()
  for context in 0..context_count {
    invariant codes.size == context * token_count

    spec before = codes
    codes.append(codes_with(fit_lengths(tally.counts.chunk(context, token_count))))
    prove every done in 0..context { codes_for(codes, done) == codes_for(before, done) }
    prove codes_for(codes, context) == codes[before.size..]
  }

  Encoder { codes }
}

fn codes_with(lengths: [Length]) -> List<Code> {
  claim is_canonical(result)

  patterns = canonical_codes(lengths) else panic("Huffman's lengths always leave room")
  codes = List.filled_by(token_count, token => {
    Code {
      bits: patterns[token],
      length: lengths[token],
      width: u8(raw_width(token) + lengths[token]),
    }
  })

  codes
}

// The number has to be one that was in the tally.
pub inline fn Encoder.put(self, edit writer: bits.Writer, context: Context, number: u32) {
  spec start = old writer.bit_count()
  claim writer.bit_count() == start + @code(context, number).width
  claim @has_code(context, number),
    writer.number(start, @code(context, number).width) == @coded(context, number)

  code = @codes[context * token_count + token_of(number)]
  if code.length == 0 { panic("this number wasn't in the tally") }
  writer.put((u64(raw_bits(number)) << code.length) | code.bits, code.width)
}

// Returns how many bits `put` would write for all the numbers in a tally.
pub fn Encoder.bits_for(self, tally: Tally) -> Int {
  var total = 0
  for i, count in tally.counts { total += count * @codes[i].width }
  total
}

pub fn Encoder.stored(self) -> List<u8> {
  claim result == @stored_from(0)

  var stored = List<u8>()
  for context in 0..context_count {
    invariant stored + @stored_from(context) == @stored_from(0)

    stored.append(stored_code(@codes.chunk(context, token_count).map(code => code.length)))
  }

  stored
}

fn stored_code(lengths: [Length]) -> List<u8> {
  require lengths.size == token_count

  claim result == code_bytes(lengths)

  covered = if lengths.find_last_where(length => length > 0) is some(last) { last + 1 } else { 0 }
  [u8(covered)] + List.filled_by((covered + 1) / 2, i => lengths[2 * i] | (lengths[2 * i + 1] << 4))
}

// Returns the best code lengths that are within the limit, by the package-merge method.
//
// Each row has the tokens and the pairs of the row before, lightest first. A token's length is the
// number of rows in which it's among the items that the lightest of the last row are made from.
fn fit_lengths(counts: [Int]) -> List<Length> {
  var lengths = List.filled(counts.size, Length(0)), tokens = List<Item>()
  for token, weight in counts {
    if weight > 0 { tokens.push(Item { weight, token }) }
  }

  if tokens.is_empty() { return lengths }
  tokens.sort_by_int(item => item.weight)
  var rows = [copy tokens] + List<List<Item>>()
  for previous in 0..max_length - 1 {
    var row = copy tokens
    for i in 1..rows[previous].size by 2 {
      row.push(Item {
        weight: rows[previous][i - 1].weight + rows[previous][i].weight,
        token: none,
      })
    }

    row.sort_by(item => item.weight)
    rows.push(row)
  }

  var needed = max(2 * tokens.size - 2, 1)
  for row in reverse rows {
    chosen = row[..needed]
    for item in chosen {
      if item.token is some(token) { lengths[token] += 1 }
    }

    needed = 2 * chosen.count(item => item.token is none)
  }

  lengths
}

// A token, or else a pair of items from the row before.
data Item { weight: Int, token: Int? }

// Gives out codes in order of length and then of token, and reverses each, since it's read lowest
// bit first. Returns none if there are too many short codes for them all to be told apart.
fn canonical_codes(lengths: [Length]) -> [u16; token_count]? {
  require lengths.size == token_count

  claim if result is some(found) { is_prefix_free(lengths, found) }
  claim never panics

  var codes = [u16(0); token_count], used = 0
  for length in 1..max_length + 1 {
    for token in 0..token_count {
      // Each code so far has a range of patterns to itself, so none begins with another.
      invariant are_given(lengths, codes, length, token, used)

      if lengths[token] != length { continue }
      if used >= 1 << max_length { return none }
      spec before = codes
      codes[token] = reversed(u16(used))
      proof giving_a_code(lengths, before, codes, u8(length), token, used)
      used += 1 << (max_length - length)
    }
  }

  codes
}

inline fn reversed(pattern: u16) -> u16 { pattern.reverse_bits() >> (16 - max_length) }

// What the next `max_length` bits begin with. From the bottom, it has four bits for the length of
// the code, which is 0 if it's no code at all, four for the top of the number and five for how many
// raw bits follow. That's small enough for most of the table to stay in the nearest cache.
type Entry = u16

fn entry_for(token: Token, length: Length) -> Entry {
  u16(length) | (u16(top_of(token)) << 4) | (u16(raw_width(token)) << 8)
}

inline fn length_in(entry: Entry) -> Int { Int(entry & 15) }

inline fn raw_width_in(entry: Entry) -> Width { Int((entry >> 8) & 31) }

// Returns the number that a word begins with, given the entry for its code.
inline fn number_of(entry: Entry, word: u64) -> u32 {
  width = raw_width_in(entry)
  (u32((entry >> 4) & 15) <<% width) | bits.lowest(word >> length_in(entry), width)
}

// Splitting a number into a token and raw bits loses nothing: its token's entry joins them again,
// and takes just the bits that they were written in.
pub proof fn tokens_are_exact(number: u32, length: Length, word: u64) {
  spec token = token_of(number)

  require bits.lowest(word >> length, raw_width(token)) == raw_bits(number)

  spec entry = entry_for(token, length)
  claim length_in(entry) == length, raw_width_in(entry) == raw_width(token)
  claim number_of(entry, word) == number

  prove u32((entry >> 4) & 15) == top_of(token)
  prove (top_of(token) <<% raw_width(token)) | raw_bits(number) == number
}

pub type Decoder { entries: List<Entry> } where entries.size == context_count << max_length
  // Whatever bytes it was read from, each entry is that of some token, or of no code at all.
  claim every entry in @entries { is_entry(entry) }

// Reads what `Encoder.stored` wrote, and returns the bytes after it too.
pub fn Decoder.read(stored: [u8]) -> (Decoder, [u8]) fails Damage {
  claim if succeeds { result.1.size <= stored.size }
  claim every encoder: Encoder {
    if encoder.stored_from(0).is_prefix_of(stored) {
      succeeds and result.0.is_for(encoder) and result.1 == stored[encoder.stored_from(0).size..]
    }
  }

  claim never panics

  var entries = List.filled(context_count << max_length, Entry(0))
  var at: Size = 0
  for context in 0..context_count {
    invariant every entry in entries { is_entry(entry) }
    invariant every encoder: Encoder {
      if encoder.stored_from(0).is_prefix_of(stored) {
        at + encoder.stored_from(context).size == encoder.stored_from(0).size
          and encoder.stored_from(context).is_prefix_of(stored[at..])
          and every done in 0..context {
            decodes(table_for(entries, done), codes_for(encoder.codes, done))
          }
      }
    }

    prove every encoder: Encoder {
      if encoder.stored_from(context).is_prefix_of(stored[at..]) {
        is_stored_at(codes_for(encoder.codes, context), stored[at..])
      }
    }

    at += read_code(stored[at..], edit entries[context << max_length..(context + 1) << max_length])
  }

  (Decoder { entries }, stored[at..])
}

// Fills in one context's table, and returns how many bytes its code took.
fn read_code(stored: [u8], edit table: [Entry]) -> Size fails Damage {
  require table.size == 1 << max_length
  proved require every entry in table { is_entry(entry) }

  claim every entry in table { is_entry(entry) }
  claim if succeeds { result <= stored.size }
  claim every codes: List<Code> {
    if is_stored_at(codes, stored) {
      succeeds and result == code_bytes(lengths_of(codes)).size and decodes(table, codes)
    }
  }

  claim never panics

  (lengths, size) = read_lengths(stored)
  if size == 1 { return size }
  patterns = canonical_codes(lengths) else fail :malformed
  fill(edit table, lengths, patterns)
  size
}

fn read_lengths(stored: [u8]) -> ([Length; token_count], Size) fails Damage {
  claim if succeeds { result.1 <= stored.size }
  claim if succeeds and result.1 == 1 {
    every length in result.0 { length == 0 }
  }

  claim every written: List<Length> {
    if written.size == token_count and code_bytes(written).is_prefix_of(stored) {
      succeeds and result.0 == written and result.1 == code_bytes(written).size
    }
  }

  claim never panics

  covered = Int(stored.first() else fail :malformed)
  size = 1 + (covered + 1) / 2
  if covered > token_count or size > stored.size { fail :malformed }

  var lengths: [Length; token_count] = [0; token_count]
  for token in 0..covered {
    lengths[token] = Length.of(length_at(stored, token)) else fail :malformed
  }

  (lengths, size)
}

inline fn length_at(stored: [u8], token: Token) -> u8 {
  byte = stored.get(1 + token / 2) else 0
  if token % 2 == 0 { byte & 15 } else { byte >> 4 }
}

// Gives a token's entry to every pattern that begins with its code.
fn fill(edit table: [Entry], lengths: [Length; token_count], codes: [u16; token_count]) {
  require table.size == 1 << max_length
  proved require is_prefix_free(lengths, codes), every entry in table { is_entry(entry) }

  claim every entry in table { is_entry(entry) }
  claim every token in 0..token_count { has_token(table, token, lengths[token], codes[token]) }
  claim never panics

  for token in 0..token_count {
    invariant every done in 0..token { has_token(table, done, lengths[done], codes[done]) }

    if lengths[token] == 0 { continue }
    fill_token(edit table, token, lengths[token], codes[token])
    prove every done in 0..token { has_token(table, done, lengths[done], codes[done]) } by {
      codes_are_apart(lengths, codes, done, token)
    }
  }
}

inline fn fill_token(edit table: [Entry], token: Token, length: Length, code: u16) {
  proved require table.size == 1 << max_length, code < 1 << length
  claim every pattern, entry in table {
    entry
      == if begins_with(pattern, code, length) {
        entry_for(token, length)
      } else {
        (old table)[pattern]
      }
  }

  claim never panics

  entry = entry_for(token, length)
  var pattern = Int(code)
  while pattern < table.size {
    invariant pattern >= 0, begins_with(pattern, code, length)

    table[pattern] = entry
    pattern += 1 << Int(length)
  }
}

// The bits of a string that are still to be read.
pub data Cursor { at: Size, end: Size }

pub inline fn Cursor.is_at_end(self) -> Bool { @at >= @end }

// What's left to read, as proofs see it: a word for each bit, of the bits from there on. So it says
// nothing of where in the stream those are.
pub spec fn Cursor.words(self, stream: [u8]) -> [u64] {
  opaque

  claim result.size == max(@end - @at, 0)

  range_list(@at, @end).map(position => bits.word_from(stream, position))
}

// The first number in these words, and the words after it.
pub spec fn Decoder.first_in(self, words: [u64], context: Context) -> (u32, [u64]) fails Damage {
  opaque

  claim if succeeds { result.1.size < words.size }

  word = words.first() else fail :malformed
  entry = @entries[(context << max_length) + bits.lowest(word, max_length)]
  size = length_in(entry) + raw_width_in(entry)
  if length_in(entry) == 0 or size > words.size { fail :malformed }
  (number_of(entry, word), words[size..])
}

pub inline fn Decoder.next(self, stream: [u8], edit cursor: Cursor, context: Context) -> u32
    fails Damage {
  spec words = (old cursor).words(stream)
  claim succeeds == (@first_in(words, context) succeeds)
  claim if succeeds {
    result == @first_in(words, context).0 and cursor.words(stream) == @first_in(words, context).1
  }

  claim cursor.end == old cursor.end, if succeeds { old cursor.at < cursor.at <= cursor.end }

  word = bits.peek(stream, cursor.at)
  entry = @entries[(context << max_length) + bits.lowest(word, max_length)]
  after = cursor.at + length_in(entry) + raw_width_in(entry)
  if length_in(entry) == 0 or after > cursor.end { fail :malformed }
  cursor.at = after
  number_of(entry, word)
}
