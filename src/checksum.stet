// Joins CRC-32Cs, so that each core can sum its own block.

// A CRC is a polynomial, with the term for 1 in its top bit.
const one = u32(1) << 31
const polynomial: u32 = 0x82f6_3b78

fn product(a: u32, b: u32) -> u32 {
  var sum = u32(0), shifted = b
  for bit in reverse 0..32 {
    if (a >> bit) & 1 == 1 { sum ^= shifted }
    shifted = (shifted >> 1) ^ (polynomial * (shifted & 1))
  }

  sum
}

// Returns the checksum of two runs of bytes together, given that of each.
pub fn join(first: u32, second: u32, second_size: Size) -> u32 {
  // Each byte that follows multiplies the first checksum by x^8.
  var moved = first, power = one >> 8
  for bit in 0..u64(second_size).bit_width() {
    if (second_size >> bit) & 1 == 1 { moved = product(moved, power) }
    power = product(power, power)
  }

  moved ^ second
}
