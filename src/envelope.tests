import ./samples { with_bit_flipped }

test "opening undoes sealing" (front: List<u8>, rest: List<u8>) {
  sealed = seal(front, rest)
  expect open(sealed) == front + rest
}

test "it's refused if it's cut short anywhere, or has more at its end" {
  sealed = seal([1], [2, 3])
  for size in 0..sealed.size { expect open(sealed[..size]) fails :truncated }
  expect open(sealed + [0]) fails :too_long
}

test "it's refused if any bit is flipped" {
  sealed = seal([1], [2, 3])
  for bit in 0..sealed.size * 8 {
    damaged = with_bit_flipped(sealed, bit)
    match bit / 8 {
      0..=7 => expect open(damaged) fails :not_an_archive
      8..=15 => expect open(damaged) fails :truncated | :too_long
      else => expect open(damaged) fails :wrong_checksum
    }
  }
}

test "digests of the pieces make the digest of the whole" (first: List<u8>, second: List<u8>) {
  expect Digest.of(first, 3).then(Digest.of(second, 3 + first.size)) == Digest.of(first + second, 3)
  expect Digest.of(first, 3).then(Digest.of(second, each(2, 4) + first.size)) is none
}

test "a digest is accepted just when the whole would be" (rest: List<u8>, change: (u8, u8)?) {
  var sealed = seal([], rest)
  if change is some((at, byte)) { sealed[Int(at) % sealed.size] = byte }
  end = sealed.size - checksum_size
  expect accepts(sealed[..header_size], Digest.of(sealed[..end], 0), sealed[end..])
    == ((open(sealed).size >= 0) catch _ { false })
}
