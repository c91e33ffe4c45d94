// Why it doesn't matter which pieces are lost: the weights of any `data` pieces are independent.
//
// Suppose that some data bytes give 0 in each of those pieces. The bytes of the data pieces among
// them are then 0, and there's a parity piece for each of the rest. One parity piece's equation
// removes one such byte from the others, and what's left has the same form. So they're all 0.
part of reed_solomon

proof fn swaps_factors(a: u8, b: u8, c: u8) {
  claim multiply(a, multiply(b, c)) == multiply(b, multiply(a, c))

  gf256.associates(a, b, c)
  gf256.commutes(a, b)
}

proof fn undoes_division(a: u8, b: u8) {
  require a != 0
  claim multiply(a, multiply(gf256.reciprocal(a), b)) == b

  gf256.associates(a, gf256.reciprocal(a), b)
  gf256.has_zero_and_one(b)
}

// p and q are parity pieces, j is a column, and k is the column that's being removed. This is
// (p + q) (j + k) / ((p + j) (q + j)) = (q + k) / (q + j) + (p + k) / (p + j), times x.
proof fn splits_fraction(p: u8, q: u8, j: u8, k: u8, x: u8) {
  require p != j, q != j
  claim multiply(
    p ^ q,
    multiply(gf256.reciprocal(p ^ j), multiply(j ^ k, multiply(gf256.reciprocal(q ^ j), x))),
  )
    == multiply(q ^ k, multiply(gf256.reciprocal(q ^ j), x))
      ^ multiply(p ^ k, multiply(gf256.reciprocal(p ^ j), x))

  (over_p, over_q) = (gf256.reciprocal(p ^ j), gf256.reciprocal(q ^ j))
  over_both = multiply(over_p, multiply(over_q, x))
  swaps_factors(over_p, j ^ k, multiply(over_q, x))
  undoes_division(p ^ j, multiply(over_q, x))
  undoes_division(q ^ j, multiply(over_p, x))
  expands(p, q, j, k, over_both)
}

proof fn expands(p: u8, q: u8, j: u8, k: u8, x: u8) {
  claim multiply(p ^ q, multiply(j ^ k, x))
    == multiply(q ^ k, multiply(p ^ j, x)) ^ multiply(p ^ k, multiply(q ^ j, x))

  prove multiply(p ^ q, j ^ k) == multiply(q ^ k, p ^ j) ^ multiply(p ^ k, q ^ j) by bits

  gf256.associates(p ^ q, j ^ k, x)
  gf256.associates(q ^ k, p ^ j, x)
  gf256.associates(p ^ k, q ^ j, x)
  gf256.distributes(x, multiply(q ^ k, p ^ j), multiply(p ^ k, q ^ j))
}

// What a piece holds for these data bytes, counting just the first `count` of them.
spec fn held(code: Code, piece: Int, bytes: [u8], count: Int) -> u8 {
  dot(code.weights_of(piece), bytes, count)
}

// `rest` is what's left of `bytes` once the parity piece q has removed the column k.
spec fn is_reduced(rest: [u8], bytes: [u8], q: u8, k: u8) -> Bool {
  rest.size == bytes.size and bytes.size <= q and every j in 0..bytes.size {
    rest[j] == multiply(u8(j) ^ k, multiply(gf256.reciprocal(q ^ u8(j)), bytes[j]))
  }
}

proof fn reduces_sum(code: Code, rest: [u8], bytes: [u8], p: u8, q: u8, k: u8, count: Int) {
  require is_reduced(rest, bytes, q, k), 0 <= count <= code.data, bytes.size == code.data
  require p >= code.data
  claim multiply(p ^ q, held(code, p, rest, count))
    == multiply(q ^ k, held(code, q, bytes, count)) ^ multiply(p ^ k, held(code, p, bytes, count))

  if count > 0 {
    j = count - 1
    (over_p, over_q) = (gf256.reciprocal(p ^ u8(j)), gf256.reciprocal(q ^ u8(j)))
    prove code.weights_of(p)[j] == over_p and code.weights_of(q)[j] == over_q
    reduces_sum(code, rest, bytes, p, q, k, j)
    splits_fraction(p, q, u8(j), k, bytes[j])
    prove held(code, p, rest, count) == held(code, p, rest, j) ^ multiply(over_p, rest[j])
    prove held(code, q, bytes, count) == held(code, q, bytes, j) ^ multiply(over_q, bytes[j])
    prove held(code, p, bytes, count) == held(code, p, bytes, j) ^ multiply(over_p, bytes[j])
    adds_equations(
      [p ^ q, q ^ k, p ^ k],
      [held(code, p, rest, j), held(code, q, bytes, j), held(code, p, bytes, j)],
      [multiply(over_p, rest[j]), multiply(over_q, bytes[j]), multiply(over_p, bytes[j])],
    )
  }
}

proof fn adds_equations(factors: [u8; 3], x: [u8; 3], y: [u8; 3]) {
  require multiply(factors[0], x[0]) == multiply(factors[1], x[1]) ^ multiply(factors[2], x[2])
  require multiply(factors[0], y[0]) == multiply(factors[1], y[1]) ^ multiply(factors[2], y[2])
  claim multiply(factors[0], x[0] ^ y[0])
    == multiply(factors[1], x[1] ^ y[1]) ^ multiply(factors[2], x[2] ^ y[2])

  gf256.distributes(factors[0], x[0], y[0])
  gf256.distributes(factors[1], x[1], y[1])
  gf256.distributes(factors[2], x[2], y[2])
}

// If only the `lost` bytes may be other than 0, and as many parity pieces hold 0, all bytes are 0.
proof fn parity_finds_lost(code: Code, parities: [Int], lost: [Int], bytes: [u8]) {
  require bytes.size == code.data, lost.size <= parities.size, code.are_different_pieces(parities)
  require every p in parities { p >= code.data and held(code, p, bytes, code.data) == 0 }
  require every k in lost { 0 <= k < code.data }
  require every j, byte in bytes { byte == 0 or lost.has(j) }
  decreases lost.size
  claim every byte in bytes { byte == 0 }

  if lost.size > 0 {
    (q, k) = (u8(parities[0]), u8(lost[0]))
    rest = range_list(0, code.data)
      .map(j => multiply(u8(j) ^ k, multiply(gf256.reciprocal(q ^ u8(j)), bytes[j])))
    prove is_reduced(rest, bytes, q, k)
    prove every p in parities[1..] { held(code, p, rest, code.data) == 0 } by {
      reduces_sum(code, rest, bytes, u8(p), q, k, code.data)
      gf256.cancels(u8(p), q)
      gf256.has_no_zero_divisors(u8(p) ^ q, held(code, p, rest, code.data))
    }

    prove every j in 0..code.data { (rest[j] == 0) == (j == k or bytes[j] == 0) } by {
      gf256.cancels(u8(j), k)
      gf256.cancels(q, u8(j))
      gf256.has_no_zero_divisors(gf256.reciprocal(q ^ u8(j)), bytes[j])
      gf256.has_no_zero_divisors(u8(j) ^ k, multiply(gf256.reciprocal(q ^ u8(j)), bytes[j]))
    }

    parity_finds_lost(code, parities[1..], lost[1..], rest)

    // That leaves the byte k, which is all that q holds.
    dot_skips_zeros(code.weights_of(q), bytes, 0, k)
    dot_skips_zeros(code.weights_of(q), bytes, Int(k) + 1, code.data)
    gf256.cancels(q, k)
    prove multiply(gf256.reciprocal(q ^ k), bytes[k]) == 0
    gf256.has_no_zero_divisors(gf256.reciprocal(q ^ k), bytes[k])
  }
}

proof fn has_parity_for_each_lost(code: Code, pieces: [Int]) {
  require pieces.size == code.data, code.are_different_pieces(pieces)
  claim range_list(0, code.data).filter(k => not pieces.has(k)).size
    <= pieces.filter(piece => piece >= code.data).size

  lost = range_list(0, code.data).filter(k => not pieces.has(k))
  kept = pieces.filter(piece => piece < code.data)
  prove kept.size + pieces.filter(piece => piece >= code.data).size == pieces.size
  pigeonhole_in_range(lost + kept, k => k, 0, code.data)
}

proof fn only_zeros_give_zeros(code: Code, pieces: [Int], bytes: [u8]) {
  require pieces.size == code.data, code.are_different_pieces(pieces), bytes.size == code.data
  require every piece in pieces { held(code, piece, bytes, code.data) == 0 }
  claim every byte in bytes { byte == 0 }

  lost = range_list(0, code.data).filter(k => not pieces.has(k))
  prove every j in 0..code.data { bytes[j] == 0 or lost.has(j) } by {
    dot_of_unit(code.weights_of(j), j, bytes, code.data)
  }

  has_parity_for_each_lost(code, pieces)
  parity_finds_lost(code, pieces.filter(piece => piece >= code.data), lost, bytes)
}

proof fn weights_are_independent(code: Code, pieces: [Int], matrix: [Block]) {
  require pieces.size == code.data, code.are_different_pieces(pieces), matrix.size == code.data
  require every i, piece in pieces { matrix[i] == code.weights_of(piece) }
  claim is_independent(matrix)

  prove every bytes: List<u8> {
    if bytes.size == matrix.size and (every row in matrix { dot(row, bytes, matrix.size) == 0 }) {
      every byte in bytes { byte == 0 }
    }
  } by {
    only_zeros_give_zeros(code, pieces, bytes)
  }
}
