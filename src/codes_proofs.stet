// The proof that a number which is put with an Encoder is read back by the Decoder that's made from
// its stored codes.
part of codes

// The word has the bits that `put` wrote, and the cursor's words begin with it.
pub proof fn number_reads_back(
  encoder: Encoder,
  decoder: Decoder,
  context: Context,
  number: u32,
  stream: [u8],
  cursor: Cursor,
) {
  spec width = encoder.code(context, number).width

  require decoder.is_for(encoder),
    encoder.has_code(context, number),
    cursor.at + width <= cursor.end
  require low_bits.number_at(stream, cursor.at, width) == encoder.coded(context, number)

  claim decoder.first_in(cursor.words(stream), context) returns (found, rest)
    and found == number
    and rest == cursor.words(stream)[width..]

  (token, code) = (token_of(number), encoder.code(context, number))
  word = bits.word_from(stream, cursor.at)
  prove cursor.words(stream)[0] == word
  prove code == codes_for(encoder.codes, context)[token]
  prove code.bits < 1 << code.length, width == code.length + raw_width(token)
  low_bits.field_is_number(word, stream, cursor.at, 0, width)
  word_splits(word, code.bits, code.length, raw_bits(number), raw_width(token))
  pattern = bits.lowest(word, max_length)
  prove has_token(table_for(decoder.entries, context), token, code.length, code.bits)
  prove table_for(decoder.entries, context)[pattern] == entry_for(token, code.length)
  prove decoder.entries[(context << max_length) + pattern] == entry_for(token, code.length)
  tokens_are_exact(number, code.length, word)
}

proof fn word_splits(word: u64, code: u16, length: Length, raw: u32, width: Width) {
  require code < 1 << length, raw < 1 << width
  require word & low_bits.low_mask(length + width) == (u64(raw) <<% length) | u64(code)

  claim begins_with(bits.lowest(word, max_length), code, length)
  claim bits.lowest(word >> length, width) == raw
}

spec fn Encoder.code(self, context: Context, number: u32) -> Code {
  @codes[context * token_count + token_of(number)]
}

pub spec fn Encoder.has_code(self, context: Context, number: u32) -> Bool {
  @code(context, number).length > 0
}

// A number's code, and then its raw bits.
pub spec fn Encoder.coded(self, context: Context, number: u32) -> u64 {
  code = @code(context, number)
  (u64(raw_bits(number)) <<% code.length) | u64(code.bits)
}

pub spec fn Decoder.is_for(self, encoder: Encoder) -> Bool {
  every context in 0..context_count {
    decodes(table_for(@entries, context), codes_for(encoder.codes, context))
  }
}

spec fn codes_for(codes: [Code], context: Int) -> [Code] {
  if 0 <= context < codes.size / token_count {
    codes[context * token_count..(context + 1) * token_count]
  } else {
    []
  }
}

spec fn table_for(entries: [Entry], context: Int) -> [Entry] {
  if 0 <= context < entries.size >> max_length {
    entries[context << max_length..(context + 1) << max_length]
  } else {
    []
  }
}

spec fn lengths_of(codes: [Code]) -> [Length] { codes.map(code => code.length) }

spec fn is_canonical(codes: [Code]) -> Bool {
  codes.size == token_count
    and canonical_codes(lengths_of(codes)) is some(patterns)
    and every token, code in codes {
      code.bits == patterns[token] and code.width == code.length + raw_width(token)
    }
}

spec fn decodes(table: [Entry], codes: [Code]) -> Bool {
  codes.size == token_count
    and every token, code in codes { has_token(table, token, code.length, code.bits) }
}

spec fn has_token(table: [Entry], token: Token, length: Length, code: u16) -> Bool {
  length == 0 or every pattern, entry in table {
    if begins_with(pattern, code, length) { entry == entry_for(token, length) }
  }
}

spec fn is_entry(entry: Entry) -> Bool {
  any token in 0..token_count {
    any length in 0..max_length + 1 { entry == entry_for(token, u8(length)) }
  }
}

spec fn begins_with(pattern: Int, code: u16, length: Length) -> Bool {
  pattern % (1 << length) == code
}

// No code begins with another.
spec fn is_prefix_free(lengths: [Length], codes: [u16; token_count]) -> Bool {
  are_apart(lengths, codes, max_length + 1, 0)
}

// Whether a token gets its code before the one at `length` and `next` would.
spec fn is_given(lengths: [Length], token: Int, length: Int, next: Int) -> Bool {
  lengths.get(token) is some(own) and own > 0 and (own < length or (own == length and token < next))
}

spec fn are_apart(lengths: [Length], codes: [u16; token_count], length: Int, next: Int) -> Bool {
  every a in 0..token_count {
    if is_given(lengths, a, length, next) {
      codes[a] < 1 << lengths[a] and every b in 0..token_count {
        if b != a and is_given(lengths, b, length, next) and lengths[a] <= lengths[b] {
          not begins_with(codes[b], codes[a], lengths[a])
        }
      }
    }
  }
}

// Reversed, a code is the first of a range of patterns, and the ranges so far end by `used`.
spec fn are_given(
  lengths: [Length],
  codes: [u16; token_count],
  length: Int,
  next: Int,
  used: Int,
) -> Bool {
  are_apart(lengths, codes, length, next) and every a in 0..token_count {
    if is_given(lengths, a, length, next) { range_end(codes[a], lengths[a]) <= used }
  }
}

spec fn range_end(code: u16, length: Length) -> Int {
  opaque
  reversed(code) + (1 << (max_length - length))
}

proof fn giving_a_code(
  lengths: [Length],
  codes: [u16; token_count],
  after: [u16; token_count],
  length: Length,
  token: Token,
  used: Int,
) {
  require are_given(lengths, codes, length, token, used), length > 0, lengths.get(token) == length
  require 0 <= used < 1 << max_length, used % (1 << (max_length - length)) == 0
  require after == codes.with_item_at(token, reversed(u16(used)))

  spec step = 1 << (max_length - length)
  claim are_given(lengths, after, length, token + 1, used + step)
  claim (used + step) % step == 0 and used + step <= 1 << max_length

  prove (used + step) % step == 0 and used + step <= 1 << max_length by { cases length }
  code = reversed(u16(used))
  prove reversed(code) == used by bits
  prove code < 1 << length
  prove every a in 0..token_count {
    if is_given(lengths, a, length, token) { not begins_with(code, codes[a], lengths[a]) }
  } by {
    ranges_are_apart(u16(used), codes[a], lengths[a])
  }

  prove step > 0, range_end(code, length) == used + step
}

proof fn ranges_are_apart(used: u16, code: u16, length: Length) {
  require code < 1 << length, range_end(code, length) <= used < 1 << max_length

  claim not begins_with(reversed(used), code, length)
}

proof fn codes_are_apart(lengths: [Length], codes: [u16; token_count], a: Token, b: Token) {
  require is_prefix_free(lengths, codes), lengths.size == token_count, a != b

  claim every pattern in 0..1 << max_length {
    not (lengths[a] > 0
      and lengths[b] > 0
      and begins_with(pattern, codes[a], lengths[a])
      and begins_with(pattern, codes[b], lengths[b]))
  }
}

// How the codes from one context on are stored.
pub spec fn Encoder.stored_from(self, context: Int) -> [u8] {
  decreases context_count - context

  if not (0 <= context < context_count) { return [] }
  code_bytes(lengths_of(codes_for(@codes, context))) + @stored_from(context + 1)
}

spec fn code_bytes(lengths: [Length]) -> [u8] {
  opaque

  require lengths.size == token_count

  covered = if lengths.find_last_where(length => length > 0) is some(last) { last + 1 } else { 0 }
  [u8(covered)]
    + range_list(0, (covered + 1) / 2).map(i => u8(lengths[2 * i] + 16 * lengths[2 * i + 1]))
}

spec fn is_stored_at(codes: [Code], stored: [u8]) -> Bool {
  is_canonical(codes) and code_bytes(lengths_of(codes)).is_prefix_of(stored)
}
