fn expect_round_trip(numbers: [(Context, u32)], take tally: Tally) {
  for (context, number) in numbers { tally.add(context, number) }
  encoder = Encoder.fitted_to(tally)
  var writer = bits.Writer.new()
  for (context, number) in numbers { encoder.put(edit writer, context, number) }

  stored = encoder.stored() + [7]
  (decoder, rest) = Decoder.read(stored)
  expect rest == [7]
  var cursor = Cursor { at: 0, end: writer.bit_count() }
  stream = writer.finish()
  for (context, number) in numbers { expect decoder.next(stream, edit cursor, context) == number }
  expect cursor.is_at_end()
  expect decoder.next(stream, edit cursor, 0) fails :malformed
}

test "what's written reads back the same" (numbers: List<(Context, u32)>) {
  expect_round_trip(numbers, Tally.new())
}

test "every token has a code, however lopsided the counts are" {
  var tally = Tally.new(), numbers = List<(Context, u32)>()
  for token in 0..token_count {
    tally.counts[token] = 1 << (token / 3)
    lowest = top_of(token) << raw_width(token)
    numbers.push((0, lowest))
    numbers.push((0, lowest | bits.lowest(u64.max_value(), raw_width(token))))
  }

  expect numbers.last() == (0, u32.max_value())
  expect_round_trip(numbers, tally)
}

test "a common number gets a short code, and the size is known in advance" {
  numbers: List<u32> = [5, 5, 5, 5, 0, 100]
  var tally = Tally.new(), writer = bits.Writer.new()
  for number in numbers { tally.add(3, number) }
  encoder = Encoder.fitted_to(tally)
  for number in numbers { encoder.put(edit writer, 3, number) }

  // 5 is 0, 0 is 10, and 100 is 11 and then its lowest four bits.
  expect encoder.bits_for(tally) == 12
  expect writer.finish() == [0b11_01_0000, 0b0100]
}

test "an impossible code is refused" {
  others = List.filled(context_count - 1, u8(0))
  expect Decoder.read([2, 0x11] + others) succeeds
  expect Decoder.read([3, 0x11, 0x01] + others) fails :malformed         // three codes of one bit
  expect Decoder.read([1, 0x0b] + others) fails :malformed               // too long a code
  expect Decoder.read([129] + List.filled(200, u8(0))) fails :malformed  // too many tokens
  expect Decoder.read(others) fails :malformed                           // a context is missing
}

test "bits that are no code are refused" {
  stored = [1, 0x01] + List.filled(context_count - 1, u8(0))
  (decoder, _) = Decoder.read(stored)
  var cursor = Cursor { at: 0, end: 8 }
  expect decoder.next([0b10], edit cursor, 0) == 0
  expect decoder.next([0b10], edit cursor, 0) fails :malformed
}

// Huffman's own method, with no limit on length: each join of the two lightest adds a bit to both.
fn huffman_bits(counts: [Int]) -> Int {
  var weights = counts.filter(count => count > 0), total = 0
  if weights is [only] { return only }
  while weights.size > 1 {
    weights.sort()
    joined = weights.remove(0) + weights.remove(0)
    weights.push(joined)
    total += joined
  }

  total
}

test "the codes are as short as Huffman's, when those are within the limit" (drawn: [u16; 11]) {
  counts = drawn.map(count => Int(count))
  lengths = fit_lengths(counts)
  expect List.filled_by(11, token => counts[token] * lengths[token]).sum() == huffman_bits(counts)
}
