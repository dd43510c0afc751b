// Joins CRC-32Cs, so that each core can sum its own block.
import crc { Crc }

// A CRC is a polynomial, with the term for 1 in its top bit.
const one = u32(1) << 31
const polynomial: u32 = 0x82f6_3b78

fn product(a: u32, b: u32) -> u32 {
  claim result == partial_product(a, b, 32)

  var sum = u32(0), shifted = b
  for bit in reverse 0..32 {
    invariant sum == partial_product(a, b, 32 - bit) and shifted == times_x(b, 32 - bit)

    if (a >> bit) & 1 == 1 { sum ^= shifted }
    shifted = (shifted >> 1) ^ (polynomial * (shifted & 1))
  }

  sum
}

// Returns the checksum of two runs of bytes together, given that of each.
pub fn join(first: u32, second: u32, second_size: Size) -> u32 {
  // Each byte that follows multiplies the first checksum by x^8.
  claim result == times_x(first, 8 * second_size) ^ second
  claim never panics
  claim terminates

  var moved = first, power = one >> 8, left = second_size
  spec var exponent = 8
  while left > 0 {
    invariant exponent >= 0 and power == times_x(one, exponent)
    invariant times_x(moved, exponent * left) == times_x(first, 8 * second_size)

    proof product_with_power(moved, exponent)
    proof product_with_power(power, exponent)
    proof crc.shift_bits_add(moved, polynomial, exponent, exponent * (left - 1))
    proof crc.shift_bits_add(one, polynomial, exponent, exponent)
    if left % 2 == 1 { moved = product(moved, power) }
    power = product(power, power)
    left /= 2
    spec exponent = 2 * exponent
  }

  moved ^ second
}

// The rest of this file is only for the proofs.

// What `pack` joins is what `unpack` gets by carrying on from the earlier checksum.
pub proof fn joining_carries_on(first: u32, bytes: [u8]) {
  require bytes.size <= 1 << 48

  claim join(first, crc.crc32c_of(0, bytes), bytes.size) == crc.crc32c_of(first, bytes)

  start_is_shifted(first, bytes, bytes.size)
}

// Multiplies by x^n.
spec fn times_x(a: u32, n: Int) -> u32 { Crc.shift_bits(a, polynomial, n) }

// The product of `b` and the lowest `count` terms of `a`.
spec fn partial_product(a: u32, b: u32, count: Int) -> u32 {
  if not 0 < count <= 32 { return 0 }
  term = if (a >> (32 - count)) & 1 == 1 { times_x(b, count - 1) } else { u32(0) }
  partial_product(a, b, count - 1) ^ term
}

proof fn product_with_power(a: u32, n: Int) {
  require n >= 0

  claim partial_product(a, times_x(one, n), 32) == times_x(a, n)

  product_is_shifted(a, one, n, 32)
  product_with_one(a, 32)
}

proof fn product_is_shifted(a: u32, b: u32, n: Int, count: Int) {
  require n >= 0, 0 <= count <= 32

  claim partial_product(a, times_x(b, n), count) == times_x(partial_product(a, b, count), n)

  crc.shift_bits_zero(polynomial, n)
  if count > 0 {
    product_is_shifted(a, b, n, count - 1)
    crc.shift_bits_add(b, polynomial, n, count - 1)
    crc.shift_bits_add(b, polynomial, count - 1, n)
    crc.shift_bits_xor(partial_product(a, b, count - 1), times_x(b, count - 1), polynomial, n)
  }
}

proof fn product_with_one(a: u32, count: Int) {
  require 1 <= count <= 32

  claim times_x(one, count - 1) == u32(1) << (32 - count)
  claim partial_product(a, one, count) == a & (~u32(0) <<% (32 - count))

  if count > 1 { product_with_one(a, count - 1) }
}

proof fn start_is_shifted(first: u32, bytes: [u8], size: Int) {
  require 0 <= size <= bytes.size

  claim Crc.register_after(~first, polynomial, bytes, size)
    == times_x(first, 8 * size) ^ Crc.register_after(~u32(0), polynomial, bytes, size)

  if size > 0 {
    start_is_shifted(first, bytes, size - 1)
    alone = Crc.register_after(~u32(0), polynomial, bytes, size - 1) ^ u32(bytes[size - 1])
    prove Crc.register_after(~first, polynomial, bytes, size - 1) ^ u32(bytes[size - 1])
      == times_x(first, 8 * (size - 1)) ^ alone
    crc.shift_bits_xor(times_x(first, 8 * (size - 1)), alone, polynomial, 8)
    crc.shift_bits_add(first, polynomial, 8 * (size - 1), 8)
  }
}
