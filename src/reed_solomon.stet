// A Reed-Solomon code. A row is one block from each piece: first the data blocks, unchanged, and
// then the parity blocks. Any `data` blocks of a row determine all the others.
//
// The parity comes from a Cauchy matrix. Every square part of one is invertible, which is why it
// doesn't matter which blocks are lost.
import bytes { Bytes }
import ./gf256 { multiply }

part proofs/cauchy, proofs/elimination

pub type Block = List<u8>
pub type Count = Int where 1 <= it <= 255

// Each piece needs an element of the field to itself.
pub data Code { data: Count, parity: Count }
  where data + parity <= 256, "a volume can have at most 256 pieces"

pub Code is Bytes

pub fn Code.pieces(self) -> Int { @data + @parity }

// The sum of the first `count` products of the two lists' items, in the field.
pub spec fn dot(a: [u8], b: [u8], count: Int) -> u8 {
  if count <= 0 { return 0 }
  dot(a, b, count - 1) ^ multiply(a.get(count - 1) else 0, b.get(count - 1) else 0)
}

pub spec fn is_grid(blocks: [Block], count: Int, width: Int) -> Bool {
  blocks.size == count and every block in blocks { block.size == width }
}

// One byte from each block.
pub spec fn bytes_at(blocks: [Block], at: Int) -> [u8] { blocks.map(block => block.get(at) else 0) }

// A data piece takes its own block, and a parity piece has a row of the Cauchy matrix.
pub spec fn Code.weight(self, piece: Int, column: Int) -> u8 {
  if not (0 <= piece < 256 and 0 <= column < @data) { return 0 }
  if piece >= @data { return gf256.reciprocal(u8(piece) ^ u8(column)) }
  if piece == column { 1 } else { 0 }
}

pub spec fn Code.weights_of(self, piece: Int) -> [u8] {
  range_list(0, @data).map(column => @weight(piece, column))
}

// The block that a piece has, in the row with these data blocks.
pub spec fn Code.block_of(self, piece: Int, data_blocks: [Block]) -> [u8] {
  opaque
  width = data_blocks.first()?.size else 0
  range_list(0, width).map(at => dot(@weights_of(piece), bytes_at(data_blocks, at), @data))
}

pub spec fn Code.are_different_pieces(self, pieces: [Int]) -> Bool {
  pieces.all_distinct(piece => piece) and every piece in pieces { 0 <= piece < @data + @parity }
}

// Returns how much of each data block goes into this piece's block.
fn Code.weights(self, piece: Int) -> List<u8> {
  require 0 <= piece < @pieces()
  claim result == @weights_of(piece)

  List.filled_by(@data, column => {
    if piece >= @data {
      gf256.inverse(u8(piece) ^ u8(column))
    } else if piece == column {
      1
    } else {
      0
    }
  })
}

fn weighted_sum(weights: [u8], blocks: [Block]) -> Block {
  proved require weights.size > 0
    and blocks.size > 0
    and is_grid(blocks, weights.size, blocks[0].size)
  claim never panics
  claim result.size == blocks[0].size
  claim every at, byte in result { byte == dot(weights, bytes_at(blocks, at), weights.size) }

  var sum = List.filled(blocks[0].size, u8(0))
  for number, weight in weights {
    invariant every at, byte in sum { byte == dot(weights, bytes_at(blocks, at), number) }

    if weight != 0 { gf256.add_scaled(edit sum, blocks[number], weight) }
  }

  sum
}

// Calculates a piece's block from the data blocks of its row.
pub fn Code.encode(self, piece: Int, data_blocks: [Block]) -> Block {
  require data_blocks.size == @data
  proved require is_grid(data_blocks, @data, data_blocks[0].size)
  claim result.size == data_blocks[0].size and result == @block_of(piece, data_blocks)

  weighted_sum(@weights(piece), data_blocks)
}

// Calculates the data blocks of a row. `blocks[i]` is the block of the piece `pieces[i]`.
pub fn Code.decode(self, pieces: [Int], take blocks: List<Block>) -> List<Block> {
  require pieces.size == @data and blocks.size == @data
  proved require is_grid(blocks, @data, blocks[0].size)
  proved require @are_different_pieces(pieces)
  claim never panics
  claim is_grid(result, @data, blocks[0].size)

  // Whichever pieces the blocks are from, they give back the data that they were made of.
  claim every data_blocks: List<Block> {
    if is_grid(data_blocks, @data, blocks[0].size)
        and (every i, piece in pieces { blocks[i] == @block_of(piece, data_blocks) }) {
      result == data_blocks
    }
  }

  if (every at in 0..@data { pieces[at] == at }) {
    prove every data_blocks: List<Block> {
      if is_grid(data_blocks, @data, blocks[0].size) {
        every piece in 0..@data { @block_of(piece, data_blocks) == data_blocks[piece] }
      }
    } by {
      data_is_unchanged(self, data_blocks, blocks[0].size)
    }

    return blocks
  }

  matrix = pieces.map(piece => @weights(piece))
  proof weights_are_independent(self, pieces, matrix)
  inverted = invert(matrix)
  decoded = inverted.map(weights => weighted_sum(weights, blocks))
  prove every data_blocks: List<Block> {
    if is_grid(data_blocks, @data, blocks[0].size)
        and (every i, piece in pieces { blocks[i] == @block_of(piece, data_blocks) }) {
      decoded == data_blocks
    }
  } by {
    inverse_decodes(self, pieces, matrix, inverted, blocks, data_blocks, decoded)
  }

  decoded
}

// Inverts a square matrix by Gauss-Jordan elimination.
fn invert(matrix: [List<u8>]) -> List<List<u8>> {
  proved require matrix.size < 256 and is_grid(matrix, matrix.size, matrix.size)
  proved require is_independent(matrix)
  claim never panics
  claim is_grid(result, matrix.size, matrix.size) and undoes(result, matrix)

  size = matrix.size
  var rows = List.filled_by(size, row => {
    matrix[row] + List.filled_by(size, column => if column == row { u8(1) } else { 0 })
  })

  spec start = rows
  prove is_augmented(start, matrix)
  for column in 0..size {
    invariant is_grid(rows, size, 2 * size) and starts_as_identity(rows, column)
    invariant have_same_solutions(rows, start)

    proof finds_pivot(matrix, start, rows, column)
    below = rows[column..].find_where(row => row[column] != 0)
      else panic("the weights of different pieces are independent")
    spec unswapped = rows
    rows.swap(column, column + below)
    proof swap_keeps_solutions(unswapped, rows, column, column + below)
    spec swapped = rows
    clear_column(edit rows, column)
    proof clearing_keeps_solutions(swapped, rows, column)
    proof clearing_extends_identity(swapped, rows, column)
  }

  inverted = rows.map(row => copy row[size..])
  proof right_half_undoes(matrix, start, rows, inverted)
  inverted
}

// Scales the row `column` to have 1 in that column, and adds it to the others so that they have 0.
fn clear_column(edit rows: List<List<u8>>, column: Size) {
  proved require has_pivot(rows, column)
  claim never panics
  claim is_cleared(old rows, rows, column)

  pivot = weighted_sum([gf256.inverse(rows[column][column])], rows[column..column + 1])
  prove is_scaled(pivot, rows[column], gf256.reciprocal(rows[column][column]))
  for number, edit row in rows {
    invariant every done in 0..number {
      is_sum(rows[done], (old rows)[done], pivot, (old rows)[done][column])
    }

    invariant every rest in number..rows.size { rows[rest] == (old rows)[rest] }

    factor = row[column]
    if factor != 0 { gf256.add_scaled(edit row, pivot, factor) }
  }

  rows[column] = pivot
}
