// Works out the CRC-64 of two strings of bytes, joined end to end, from the CRC-64 of each.
//
// `crc.Crc64.combine` does this too, but has no claim for a proof to build on.
//
// A CRC's register is a polynomial, with its bits reversed. Each bit of input *shifts* it, which
// multiplies it by x. So the first checksum is multiplied by a power of x, and added to the second.
import crc { crc64_of, crc64_register, crc64_shift, crc64_shifts }

const polynomial: u64 = 0xc96c_5795_d787_0f42
const one: u64 = 0x8000_0000_0000_0000

pub fn joined(first: u64, second: u64, second_size: Size) -> u64 {
  claim result == crc64_shifts(first, 8 * second_size) ^ second
  claim never panics

  var shifted = first, power = one >> 8, left = second_size
  spec var step = Count { value: 8 }
  while left > 0 {
    invariant step.value > 0, power == crc64_shifts(one, step.value)
    invariant crc64_shifts(shifted, step.value * left) == crc64_shifts(first, 8 * second_size)

    proof multiplying_shifts(shifted, step.value)
    proof multiplying_shifts(power, step.value)
    proof shifts_add_up(one, step.value, step.value)
    proof shifts_add_up(shifted, step.value, step.value * (left - 1))
    if left % 2 == 1 { shifted = times(shifted, power) }
    (power, left) = (times(power, power), left / 2)
    spec step = Count { value: 2 * step.value }
  }

  shifted ^ second
}

spec data Count { value: Int }

fn times(a: u64, b: u64) -> u64 {
  claim result == product(a, b, 64)

  var sum = u64(0)
  for bit in 0..64 {
    invariant sum == product(a, b, bit)

    sum = (sum >> 1) ^ (polynomial *% (sum & 1)) ^ (b *% ((a >> bit) & 1))
  }

  sum
}

// The product of b and the lowest `count` bits of a, by Horner's rule.
spec fn product(a: u64, b: u64, count: Int) -> u64 {
  require count <= 64

  if count <= 0 { return 0 }
  crc64_shift(product(a, b, count - 1)) ^ (if has_bit(a, count - 1) { b } else { 0 })
}

// `joined` gives the checksum of the two strings together.
pub proof fn checksums_join(first: [u8], second: [u8]) {
  claim crc64_of(0, first + second)
    == crc64_shifts(crc64_of(0, first), 8 * second.size) ^ crc64_of(0, second)

  register_continues(~u64(0), first, second)
  register_is_linear(~u64(0), crc64_of(0, first), second)
}

proof fn register_continues(register: u64, first: [u8], second: [u8]) {
  claim crc64_register(register, first + second)
    == crc64_register(crc64_register(register, first), second)
}

proof fn register_is_linear(a: u64, b: u64, bytes: [u8]) {
  claim crc64_register(a ^ b, bytes) == crc64_register(a, bytes) ^ crc64_shifts(b, 8 * bytes.size)

  if bytes.size > 0 {
    (before, last) = (bytes[..bytes.size - 1], u64(bytes[bytes.size - 1]))
    (of_a, of_b) = (crc64_register(a, before), crc64_shifts(b, 8 * before.size))
    register_is_linear(a, b, before)
    prove (of_a ^ of_b) ^ last == (of_a ^ last) ^ of_b by bits
    prove crc64_register(a ^ b, bytes) == crc64_shifts((of_a ^ last) ^ of_b, 8)
    prove crc64_register(a, bytes) == crc64_shifts(of_a ^ last, 8)

    // The two parts of the register can be shifted apart, which is why checksums can be joined.
    shifts_are_linear(of_a ^ last, of_b, 8)
    shifts_add_up(b, 8 * before.size, 8)
  }
}

proof fn shift_is_linear(a: u64, b: u64) {
  claim crc64_shift(a ^ b) == crc64_shift(a) ^ crc64_shift(b) by bits
}

proof fn shifts_are_linear(a: u64, b: u64, count: Int) {
  claim crc64_shifts(a ^ b, count) == crc64_shifts(a, count) ^ crc64_shifts(b, count)

  if count > 0 {
    shifts_are_linear(a, b, count - 1)
    shift_is_linear(crc64_shifts(a, count - 1), crc64_shifts(b, count - 1))
  }
}

proof fn shifts_add_up(register: u64, first: Int, second: Int) {
  claim if first >= 0 and second >= 0 {
    crc64_shifts(crc64_shifts(register, first), second) == crc64_shifts(register, first + second)
  }
}

proof fn product_with_one(a: u64, count: Int) {
  require 0 < count <= 64

  claim product(a, one, count) == a <<% (64 - count)

  if count > 1 { product_with_one(a, count - 1) }
  prove crc64_shift((a <<% (64 - count)) <<% 1) ^ (if has_bit(a, count - 1) { one } else { 0 })
    == a <<% (64 - count) by bits
}

proof fn product_with_shifted(a: u64, b: u64, count: Int) {
  require count <= 64

  claim product(a, crc64_shift(b), count) == crc64_shift(product(a, b, count))

  if count > 0 { product_with_shifted(a, b, count - 1) }
}

proof fn multiplying_shifts(a: u64, count: Int) {
  claim product(a, crc64_shifts(one, count), 64) == crc64_shifts(a, count)

  if count > 0 {
    multiplying_shifts(a, count - 1)
    product_with_shifted(a, crc64_shifts(one, count - 1), 64)
  } else {
    product_with_one(a, 64)
  }
}
