// Arithmetic in the field of 256 elements, whose elements are bytes. Addition is XOR.

// The low bits of x^8 + x^4 + x^3 + x^2 + 1. Saved parity depends on this choice.
const polynomial: u8 = 0x1d

pub fn multiply(a: u8, b: u8) -> u8 {
  claim never panics
  claim if a == 0 or b == 0 { result == 0 } by bits

  var product: u8 = 0, power = a
  for bit in 0..8 {
    if ((b >> bit) & 1) == 1 { product ^= power }
    power = (power <<% 1) ^ (if power >= 0x80 { polynomial } else { 0 })
  }

  product
}

// Every nonzero element has a^255 = 1, so its inverse is a^254 = a^2 * a^4 * … * a^128.
pub fn inverse(a: u8) -> u8 {
  require a != 0
  claim never panics
  claim multiply(a, result) == 1 by bits

  var product: u8 = 1, square = a
  for _ in 0..7 {
    square = multiply(square, square)
    product = multiply(product, square)
  }

  product
}

pub spec fn reciprocal(a: u8) -> u8 {
  claim if a != 0 { multiply(a, result) == 1 and result != 0 }

  if a == 0 { 0 } else { inverse(a) }
}

// Adds `factor` times each byte of `source` to the same byte of `sum`. This is the inner loop of
// all encoding and decoding. It looks up each half of a byte, since a table of 16 fits in a vector.
pub simd fn add_scaled(edit sum: [u8], source: [u8], factor: u8) {
  require sum.size == source.size
  claim never panics
  claim every at in 0..sum.size { sum[at] == (old sum)[at] ^ multiply(factor, source[at]) }

  var low = [u8(0); 16], high = [u8(0); 16]
  for half in 0..16 {
    invariant every done in 0..half {
      low[done] == multiply(factor, u8(done)) and high[done] == multiply(factor, u8(done * 16))
    }

    low[half] = multiply(factor, u8(half))
    high[half] = multiply(factor, u8(half * 16))
  }

  for at in 0..sum.size {
    invariant every done in 0..at {
      sum[done] == (old sum)[done] ^ multiply(factor, source[done])
    }

    byte = source[at]
    proof multiplies_by_halves(factor, byte)
    sum[at] ^= low[Int(byte & 15)] ^ high[Int(byte >> 4)]
  }
}

proof fn multiplies_by_halves(a: u8, b: u8) {
  claim multiply(a, b) == multiply(a, b & 15) ^ multiply(a, u8(Int(b >> 4) * 16)) by bits
}

// With `inverse`'s claim, these laws say that the bytes are a field.

pub proof fn has_zero_and_one(a: u8) {
  claim multiply(a, 0) == 0 and multiply(0, a) == 0 by bits
  claim multiply(a, 1) == a and multiply(1, a) == a by bits
}

pub proof fn commutes(a: u8, b: u8) { claim multiply(a, b) == multiply(b, a) by bits }

pub proof fn associates(a: u8, b: u8, c: u8) {
  claim multiply(multiply(a, b), c) == multiply(a, multiply(b, c)) by bits
}

pub proof fn distributes(a: u8, b: u8, c: u8) {
  claim multiply(a, b ^ c) == multiply(a, b) ^ multiply(a, c) by bits
  claim multiply(b ^ c, a) == multiply(b, a) ^ multiply(c, a) by bits
}

// Every element is its own negative, so subtracting is the same as adding.
pub proof fn cancels(a: u8, b: u8) { claim ((a ^ b) == 0) == (a == b) by bits }

pub proof fn has_no_zero_divisors(a: u8, b: u8) {
  claim (multiply(a, b) == 0) == (a == 0 or b == 0) by bits
}

test multiply {
  0, 77   => 0
  1, 77   => 77
  2, 0x80 => 0x1d
  3, 7    => 9
  0x8e, 2 => 1
}

test "add_scaled agrees with multiply for every pair of bytes" {
  source = List.filled_by(256, byte => u8(byte))
  for factor in source {
    var sum = List.filled(256, u8(0x5a))
    add_scaled(edit sum, source, factor)
    expect sum == source.map(byte => multiply(factor, byte) ^ 0x5a)
  }
}
