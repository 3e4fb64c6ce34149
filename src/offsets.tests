// The lengths are joined from two halves.
fn stored(offsets: [Int]) -> List<u8> {
  var halves = [Lengths.new(), Lengths.new()]
  for i in 1..offsets.size {
    halves[Int(2 * i > offsets.size)].push(offsets[i] - offsets[i - 1])
  }

  halves[0].append(copy halves[1])
  halves[0].stored()
}

fn expect_round_trip(sizes: [Int]) {
  var offsets: List<Int> = [0]
  for i, size in sizes { offsets.push(offsets[i] + size) }
  bytes = stored(offsets)
  expect bytes.size == stored_size(u32(sizes.size), sizes.sum())
  index = Index.read(bytes, u32(sizes.size), sizes.sum())
  for i in 0..sizes.size { expect index.span(u32(i)) == (offsets[i], offsets[i + 1]) }
  for first in [0, sizes.size / 3, sizes.size] {
    expect index.offsets(u32(first), u32(sizes.size - first)).map(it => Int(it)) == offsets[first..]
  }
}

test "the layout, worked by hand" {
  // With two low bits, 0, 5 and 14 are 0|00, 1|01 and 11|10.
  expect stored([0, 5, 14]) == [0b10_01_00, 0b100101]
}

test "each list's span is found" (sizes: List<u16>) {
  expect_round_trip(sizes.map(size => Int(size)))
}

test "spans are found past many landmarks, among empty lists and huge ones" {
  usual = each(0, 1, 150, 1 << 34)
  rare = each(0, 65_534, 65_535, 1 << 20, 1 << 40)
  expect_round_trip(List.filled_by(300, i => if i % 127 == 63 { rare } else { usual }))
}

test "offsets that are missing, backward or past the end are refused" {
  expect Index.read([0b10_01_00, each(u8(0b000101), 0b110101)], 2, 14) fails :malformed
  expect Index.read([0b01_10_00, 0b001101], 2, 14).span(1) fails :malformed
  expect Index.read([0b11_01_00, 0b100101], 2, 14).span(1) fails :malformed
  expect Index.read([0b01_10_00, 0b001101], 2, 14).offsets(0, 2) fails :malformed
  expect Index.read([0b11_01_00, 0b100101], 2, 14).offsets(0, 2) fails :malformed
}
