import random

// Multiplies as on paper: the product of two polynomials, and then its remainder.
fn long_multiply(a: u8, b: u8) -> u8 {
  var product = 0
  for bit in 0..8 {
    if ((b >> bit) & 1) == 1 { product ^= Int(a) << bit }
  }

  for bit in reverse 8..15 {
    if ((product >> bit) & 1) == 1 { product ^= 0x11d << (bit - 8) }
  }

  u8(product)
}

test "the powers of two are those of RAID 6, and all differ" {
  expect [7, 8, 9, 12, 254].map(n => power_of_two(n)) == [0x80, 0x1d, 0x3a, 0xcd, 0x8e]
  expect Set.of(List.filled_by(255, n => power_of_two(n))).size == 255
}

test "every nonzero byte has an inverse" {
  for a in 1..256 { expect long_multiply(u8(a), inverse(u8(a))) == 1 }
}

test "every product agrees with long multiplication, singly and in bulk" {
  every_byte = List.filled_by(256, n => u8(n))
  for factor in every_byte {
    var sum = List.filled(256, u8(0))
    add_multiple(edit sum, factor, every_byte)
    expect sum == every_byte.map(byte => long_multiply(factor, byte))
    expect sum == every_byte.map(byte => multiply(factor, byte))
  }
}

test "a multiple is added to what's there, at every length around a vector's" {
  var rng = random.new(1)
  factor: u8 = each(0, 1, 2, 0xc7)
  for size in 0..=200 {
    before = rng.bytes(size)
    source = rng.bytes(size)
    var sum = copy before
    add_multiple(edit sum, factor, source)
    expect sum == List.filled_by(size, i => before[i] ^ long_multiply(factor, source[i]))
  }
}
