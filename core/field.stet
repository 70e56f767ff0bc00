// Arithmetic on bytes in the field GF(256), with the polynomial that RAID 6 uses. Adding and
// subtracting are both XOR, so adding a value a second time takes it out again.

// The powers of 2 run through all of the nonzero bytes before they repeat.
pub type Exponent = Int where 0 <= it < 255

// Multiplication distributes over XOR, so a byte's product is the XOR of those of its two halves.
// Tables of 16 bytes are what a vector shuffle can look up in.
type NibbleProducts { factor: u8, low: [u8; 16], high: [u8; 16] }
  claim every nibble in 0..16 { @low[nibble] == multiply(@factor, u8(nibble)) }
  claim every nibble in 0..16 { @high[nibble] == multiply(@factor, u8(nibble << 4)) }

const nibble_products: List<NibbleProducts> = List.filled_by(256, n => nibble_products_of(u8(n)))
const powers_of_two: List<u8> = list_powers_of_two()
const inverses: List<u8> = list_inverses()

pub fn multiply(a: u8, b: u8) -> u8 {
  var product: u8 = 0, doubled = a
  for bit in 0..8 {
    product ^= if ((b >> bit) & 1) == 1 { doubled } else { 0 }
    doubled = (doubled <<% 1) ^ if doubled >= 0x80 { 0x1d } else { 0 }
  }

  product
}

pub proof fn distributes(a: u8, b: u8, c: u8) {
  claim multiply(a, b ^ c) == (multiply(a, b) ^ multiply(a, c)) by bits
  claim multiply(a ^ b, c) == (multiply(a, c) ^ multiply(b, c)) by bits
}

pub proof fn associates(a: u8, b: u8, c: u8) {
  claim multiply(a, multiply(b, c)) == multiply(multiply(a, b), c) by bits
}

pub proof fn zero_and_one(byte: u8) {
  claim multiply(0, byte) == 0 and multiply(byte, 0) == 0 and multiply(1, byte) == byte by bits
}

pub fn power_of_two(exponent: Exponent) -> u8 { powers_of_two[exponent] }

pub fn inverse(a: u8) -> u8 {
  require a != 0
  claim multiply(result, a) == 1

  inverses[a]
}

// Adds factor times each byte of source to the matching byte of sum.
pub simd fn add_multiple(edit sum: [u8], factor: u8, source: [u8]) {
  require sum.size == source.size
  claim every i in 0..source.size { sum[i] == ((old sum)[i] ^ multiply(factor, source[i])) }

  proof {
    prove every byte: u8 { multiply(1, byte) == byte } by { zero_and_one(byte) }
    prove every byte: u8 {
      (nibble_products[factor].low[byte & 15] ^ nibble_products[factor].high[byte >> 4])
        == multiply(factor, byte)
    } by {
      tables_multiply(factor, byte)
    }
  }

  if factor == 1 {
    for i in 0..source.size { sum[i] ^= source[i] }
    return
  }

  low = nibble_products[factor].low
  high = nibble_products[factor].high
  for i in 0..source.size { sum[i] ^= low[source[i] & 15] ^ high[source[i] >> 4] }
}

proof fn tables_multiply(factor: u8, byte: u8) {
  claim (nibble_products[factor].low[byte & 15] ^ nibble_products[factor].high[byte >> 4])
    == multiply(factor, byte)

  prove nibble_products[factor].factor == factor
  prove nibble_products[factor].low[byte & 15] == multiply(factor, byte & 15)
  prove nibble_products[factor].high[byte >> 4] == multiply(factor, byte & 0xf0)
  prove ((byte & 15) ^ (byte & 0xf0)) == byte by bits

  distributes(factor, byte & 15, byte & 0xf0)
}

fn nibble_products_of(factor: u8) -> NibbleProducts {
  var low: [u8; 16] = [0; 16], high: [u8; 16] = [0; 16]
  for nibble in 0..16 {
    low[nibble] = multiply(factor, u8(nibble))
    high[nibble] = multiply(factor, u8(nibble << 4))
  }

  NibbleProducts { factor, low, high }
}

fn list_powers_of_two() -> List<u8> {
  var powers: List<u8> = [1]
  for exponent in 1..255 { powers.push(multiply(powers[exponent - 1], 2)) }
  powers
}

fn list_inverses() -> List<u8> {
  var found = List.filled(256, u8(0))
  for exponent, power in powers_of_two { found[power] = powers_of_two[(255 - exponent) % 255] }
  found
}
