// Why Gauss-Jordan elimination decodes a row.
//
// Each row of the working matrix is an equation about a list of bytes: one from each data block,
// and then one from each surviving block. The equation says that their dot product is 0. No step
// changes which lists are solutions, and at the end each equation names just one data byte.
part of reed_solomon

spec fn is_solution(rows: [Block], bytes: [u8]) -> Bool {
  every row in rows { dot(row, bytes, 2 * rows.size) == 0 }
}

spec fn have_same_solutions(rows: [Block], others: [Block]) -> Bool {
  every bytes: List<u8> { is_solution(rows, bytes) == is_solution(others, bytes) }
}

// `product` is the matrix times `bytes`.
spec fn is_product(matrix: [Block], bytes: [u8], product: [u8]) -> Bool {
  bytes.size == matrix.size
    and product.size == matrix.size
    and every at, row in matrix { dot(row, bytes, matrix.size) == product[at] }
}

spec fn undoes(inverted: [Block], matrix: [Block]) -> Bool {
  every bytes: List<u8> {
    every product: List<u8> {
      if is_product(matrix, bytes, product) { is_product(inverted, product, bytes) }
    }
  }
}

// Only zeros are taken to zeros.
spec fn is_independent(matrix: [Block]) -> Bool {
  every bytes: List<u8> {
    if bytes.size == matrix.size and (every row in matrix { dot(row, bytes, matrix.size) == 0 }) {
      every byte in bytes { byte == 0 }
    }
  }
}

spec fn is_unit(row: [u8], one_at: Int, count: Int) -> Bool {
  count <= row.size and every at in 0..count {
    row[at] == if at == one_at { 1 } else { 0 }
  }
}

spec fn starts_as_identity(rows: [Block], columns: Int) -> Bool {
  every at, row in rows { is_unit(row, at, columns) }
}

// Each row is the matrix's, followed by the identity's.
spec fn is_augmented(rows: [Block], matrix: [Block]) -> Bool {
  size = matrix.size
  is_grid(rows, size, 2 * size)
    and every at, row in rows { row[..size] == matrix[at] and is_unit(row[size..], at, size) }
}

spec fn is_scaled(scaled: [u8], row: [u8], factor: u8) -> Bool {
  scaled.size == row.size and every at in 0..row.size { scaled[at] == multiply(factor, row[at]) }
}

spec fn is_sum(sum: [u8], row: [u8], added: [u8], factor: u8) -> Bool {
  sum.size == row.size
    and added.size == row.size
    and every at in 0..row.size { sum[at] == row[at] ^ multiply(factor, added[at]) }
}

spec fn has_pivot(rows: [Block], column: Int) -> Bool {
  is_grid(rows, rows.size, 2 * rows.size) and 0 <= column < rows.size and rows[column][column] != 0
}

spec fn is_cleared(was: [Block], now: [Block], column: Int) -> Bool {
  has_pivot(was, column)
    and is_grid(now, was.size, 2 * was.size)
    and is_scaled(now[column], was[column], gf256.reciprocal(was[column][column]))
    and every at, row in was {
      at == column or is_sum(now[at], row, now[column], row[column])
    }
}

proof fn dot_of_scaled(scaled: [u8], row: [u8], factor: u8, bytes: [u8], count: Int) {
  require is_scaled(scaled, row, factor), 0 <= count <= row.size
  claim dot(scaled, bytes, count) == multiply(factor, dot(row, bytes, count))

  if count > 0 {
    (item, byte) = (row[count - 1], bytes.get(count - 1) else 0)
    dot_of_scaled(scaled, row, factor, bytes, count - 1)
    gf256.associates(factor, item, byte)
    gf256.distributes(factor, dot(row, bytes, count - 1), multiply(item, byte))
  }
}

proof fn dot_of_sum(sum: [u8], row: [u8], added: [u8], factor: u8, bytes: [u8], count: Int) {
  require is_sum(sum, row, added, factor), 0 <= count <= row.size
  claim dot(sum, bytes, count)
    == dot(row, bytes, count) ^ multiply(factor, dot(added, bytes, count))

  if count > 0 {
    (item, byte) = (added[count - 1], bytes.get(count - 1) else 0)
    dot_of_sum(sum, row, added, factor, bytes, count - 1)
    gf256.distributes(byte, row[count - 1], multiply(factor, item))
    gf256.associates(factor, item, byte)
    gf256.distributes(factor, dot(added, bytes, count - 1), multiply(item, byte))
  }
}

proof fn dot_of_unit(row: [u8], one_at: Int, bytes: [u8], count: Int) {
  require is_unit(row, one_at, count), 0 <= one_at < bytes.size, count >= 0
  claim dot(row, bytes, count) == if one_at < count { bytes[one_at] } else { 0 }

  if count > 0 {
    dot_of_unit(row, one_at, bytes, count - 1)
    gf256.has_zero_and_one(bytes[one_at])
  }
}

proof fn dot_skips_zeros(row: [u8], bytes: [u8], from: Int, to: Int) {
  require 0 <= from <= to <= bytes.size, every at in from..to { bytes[at] == 0 }
  claim dot(row, bytes, to) == dot(row, bytes, from)

  if from < to { dot_skips_zeros(row, bytes, from, to - 1) }
}

proof fn dot_of_start(row: [u8], left: [u8], right: [u8], count: Int) {
  require 0 <= count <= left.size <= row.size
  claim dot(row, left + right, count) == dot(row[..left.size], left, count)

  if count > 0 { dot_of_start(row, left, right, count - 1) }
}

proof fn dot_of_halves(row: [u8], left: [u8], right: [u8], count: Int) {
  require 0 <= count <= right.size, row.size == left.size + right.size
  claim dot(row, left + right, left.size + count)
    == dot(row[..left.size], left, left.size) ^ dot(row[left.size..], right, count)

  if count > 0 {
    dot_of_halves(row, left, right, count - 1)
  } else {
    dot_of_start(row, left, right, left.size)
  }
}

proof fn swap_keeps_solutions(was: [Block], now: [Block], a: Int, b: Int) {
  require 0 <= a < was.size, 0 <= b < was.size, now.size == was.size
  require now[a] == was[b], now[b] == was[a]
  require every at, row in was { at == a or at == b or now[at] == row }
  claim have_same_solutions(now, was)
}

proof fn clearing_keeps_solution(was: [Block], now: [Block], column: Int, bytes: [u8]) {
  require is_cleared(was, now, column)
  claim is_solution(now, bytes) == is_solution(was, bytes)

  width = 2 * was.size
  scale = gf256.reciprocal(was[column][column])
  dot_of_scaled(now[column], was[column], scale, bytes, width)
  gf256.has_no_zero_divisors(scale, dot(was[column], bytes, width))
  prove (dot(now[column], bytes, width) == 0) == (dot(was[column], bytes, width) == 0)
  if dot(now[column], bytes, width) == 0 {
    prove every at in 0..was.size { dot(now[at], bytes, width) == dot(was[at], bytes, width) } by {
      if at != column {
        dot_of_sum(now[at], was[at], now[column], was[at][column], bytes, width)
      }
    }
  }
}

proof fn clearing_keeps_solutions(was: [Block], now: [Block], column: Int) {
  require is_cleared(was, now, column)
  claim have_same_solutions(now, was)

  prove every bytes: List<u8> { is_solution(now, bytes) == is_solution(was, bytes) } by {
    clearing_keeps_solution(was, now, column, bytes)
  }
}

proof fn clearing_extends_identity(was: [Block], now: [Block], column: Int) {
  require is_cleared(was, now, column), starts_as_identity(was, column)
  claim starts_as_identity(now, column + 1)

  gf256.commutes(was[column][column], gf256.reciprocal(was[column][column]))
  prove is_unit(now[column], column, column + 1)
  prove every at in 0..now.size { is_unit(now[at], at, column + 1) } by {
    gf256.has_zero_and_one(was[at][column])
  }
}

// The augmented matrix's solutions are the lists whose second half is the matrix times the first.
proof fn solves_augmented(start: [Block], matrix: [Block], bytes: [u8], product: [u8]) {
  require is_augmented(start, matrix), bytes.size == matrix.size, product.size == matrix.size
  claim is_solution(start, bytes + product) == is_product(matrix, bytes, product)

  size = matrix.size
  prove every at in 0..size {
    (dot(start[at], bytes + product, 2 * size) == 0)
      == (dot(matrix[at], bytes, size) == product[at])
  } by {
    dot_of_halves(start[at], bytes, product, size)
    dot_of_unit(start[at][size..], at, product, size)
    gf256.cancels(dot(matrix[at], bytes, size), product[at])
  }
}

// With no pivot, the column would be a sum of earlier ones, which gives a solution that isn't zero.
proof fn finds_pivot(matrix: [Block], start: [Block], rows: [Block], column: Int) {
  require 0 <= column < matrix.size < 256, is_independent(matrix), is_augmented(start, matrix)
  require is_grid(rows, matrix.size, 2 * matrix.size), starts_as_identity(rows, column)
  require have_same_solutions(rows, start)
  claim any at in column..rows.size { rows[at][column] != 0 }

  size = matrix.size
  if (every at in column..size { rows[at][column] == 0 }) {
    bytes = range_list(0, size).map(at => if at == column { u8(1) } else { rows[at][column] })
    zeros = repeated_byte(0, size)
    prove every at in 0..size { dot(rows[at], bytes + zeros, 2 * size) == 0 } by {
      dot_of_unit(rows[at], at, bytes + zeros, column)
      gf256.has_zero_and_one(rows[at][column])
      prove dot(rows[at], bytes + zeros, column + 1) == 0
      dot_skips_zeros(rows[at], bytes + zeros, column + 1, 2 * size)
    }

    prove is_solution(rows, bytes + zeros)
    solves_augmented(start, matrix, bytes, zeros)
    prove every row in matrix { dot(row, bytes, size) == 0 }
    prove bytes[column] == 0
  }
}

proof fn right_half_undoes(matrix: [Block], start: [Block], rows: [Block], inverted: [Block]) {
  require matrix.size < 256, is_augmented(start, matrix), have_same_solutions(rows, start)
  require is_grid(rows, matrix.size, 2 * matrix.size), starts_as_identity(rows, matrix.size)
  require inverted.size == rows.size, every at, row in rows { inverted[at] == row[matrix.size..] }
  claim undoes(inverted, matrix)

  size = matrix.size
  prove every bytes: List<u8> {
    every product: List<u8> {
      if is_product(matrix, bytes, product) { is_product(inverted, product, bytes) }
    }
  } by {
    if is_product(matrix, bytes, product) {
      solves_augmented(start, matrix, bytes, product)
      prove every at in 0..size { dot(inverted[at], product, size) == bytes[at] } by {
        dot_of_halves(rows[at], bytes, product, size)
        dot_of_unit(rows[at][..size], at, bytes, size)
        gf256.cancels(bytes[at], dot(inverted[at], product, size))
      }
    }
  }
}

proof fn inverse_decodes(
  code: Code,
  pieces: [Int],
  matrix: [Block],
  inverted: [Block],
  blocks: [Block],
  data_blocks: [Block],
  decoded: [Block],
) {
  require pieces.size == code.data, matrix.size == code.data, inverted.size == code.data
  require blocks.size == code.data, undoes(inverted, matrix)
  require is_grid(data_blocks, code.data, blocks[0].size),
    is_grid(decoded, code.data, blocks[0].size)
  require every i, piece in pieces {
    matrix[i] == code.weights_of(piece) and blocks[i] == code.block_of(piece, data_blocks)
  }

  require every i, block in decoded {
    every at, byte in block { byte == dot(inverted[i], bytes_at(blocks, at), code.data) }
  }

  claim decoded == data_blocks

  prove every at in 0..blocks[0].size {
    is_product(inverted, bytes_at(blocks, at), bytes_at(data_blocks, at))
  } by {
    prove is_product(matrix, bytes_at(data_blocks, at), bytes_at(blocks, at))
  }

  prove every i in 0..code.data { decoded[i] == data_blocks[i] }
}

// A data piece's block is the data block itself.
pub proof fn data_is_unchanged(code: Code, data_blocks: [Block], width: Int) {
  require is_grid(data_blocks, code.data, width)
  claim every piece in 0..code.data { code.block_of(piece, data_blocks) == data_blocks[piece] }

  prove every piece in 0..code.data {
    every at in 0..width {
      dot(code.weights_of(piece), bytes_at(data_blocks, at), code.data) == data_blocks[piece][at]
    }
  } by {
    dot_of_unit(code.weights_of(piece), piece, bytes_at(data_blocks, at), code.data)
  }
}
