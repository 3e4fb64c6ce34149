const standard = crc.Crc64.of(polynomial)

test "it agrees with the standard library, for strings of any size" (
  first: u64,
  second: u64,
  second_size: Size,
) {
  expect joined(first, second, second_size) == standard.combine(first, second, second_size)
}
