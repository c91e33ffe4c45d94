// A Reed-Solomon code. A row is one block from each piece: first the data blocks, unchanged, and
// then the parity blocks. Any `data` blocks of a row determine all the others.
//
// The parity comes from a Cauchy matrix. Every square part of one is invertible, which is why it
// doesn't matter which blocks are lost.
import bytes { Bytes }
import ./gf256

pub type Block = List<u8>
pub type Count = Int where 1 <= it <= 255

// Each piece needs an element of the field to itself.
pub data Code { data: Count, parity: Count }
  where data + parity <= 256, "a volume can have at most 256 pieces"

pub Code is Bytes

pub fn Code.pieces(self) -> Int { @data + @parity }

// Returns how much of each data block goes into this piece's block.
fn Code.weights(self, piece: Int) -> List<u8> {
  require 0 <= piece < @pieces()

  List.filled_by(@data, column => {
    if piece >= @data {
      gf256.inverse(u8(piece) ^ u8(column))
    } else if piece == column {
      1
    } else {
      0
    }
  })
}

fn weighted_sum(weights: [u8], blocks: [Block]) -> Block {
  var sum = List.filled(blocks[0].size, u8(0))
  for at, weight in weights {
    if weight != 0 { gf256.add_scaled(edit sum, blocks[at], weight) }
  }

  sum
}

// Calculates a piece's block from the data blocks of its row, which all have the same size.
pub fn Code.encode(self, piece: Int, data_blocks: [Block]) -> Block {
  require data_blocks.size == @data

  weighted_sum(@weights(piece), data_blocks)
}

// Calculates the data blocks of a row. `blocks[i]` is the block of the piece `pieces[i]`, and the
// pieces are all different.
pub fn Code.decode(self, pieces: [Int], take blocks: List<Block>) -> List<Block> {
  require pieces.size == @data and blocks.size == @data

  if (every at in 0..@data { pieces[at] == at }) { return blocks }
  invert(pieces.map(piece => @weights(piece))).map(weights => weighted_sum(weights, blocks))
}

// Inverts a square matrix by Gauss-Jordan elimination.
fn invert(matrix: [List<u8>]) -> List<List<u8>> {
  size = matrix.size
  var rows = List.filled_by(size, row => {
    matrix[row] + List.filled_by(size, column => if column == row { u8(1) } else { 0 })
  })

  for column in 0..size {
    below = rows[column..].find_where(row => row[column] != 0)
      else panic("the weights of different pieces are independent")
    rows.swap(column, column + below)
    pivot = weighted_sum([gf256.inverse(rows[column][column])], rows[column..column + 1])
    for edit row in rows {
      factor = row[column]
      if factor != 0 { gf256.add_scaled(edit row, pivot, factor) }
    }

    rows[column] = pivot
  }

  rows.map(row => copy row[size..])
}
