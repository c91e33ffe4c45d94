import random

fn random_blocks(edit rng: random.Rng, count: Int, size: Int) -> List<Block> {
  List.filled_by(count, _ => List.filled_by(size, _ => u8(rng.below(256))))
}

fn numbers_below(count: Int) -> List<Int> { List.filled_by(count, number => number) }

fn decodes_from(code: Code, data_blocks: [Block], pieces: [Int]) -> Bool {
  code.decode(pieces, pieces.map(piece => code.encode(piece, data_blocks))) == data_blocks
}

test "every choice of surviving pieces decodes, in every code of up to 9 pieces" {
  var rng = random.new(1)
  for total in 2..=9 {
    for survivors in 1..(1 << total) - 1 {
      pieces = numbers_below(total).filter(piece => ((survivors >> piece) & 1) == 1)
      code = Code { data: pieces.size, parity: total - pieces.size }
      expect decodes_from(code, random_blocks(edit rng, code.data, 5), pieces)
    }
  }
}

test "the widest codes decode from pieces in any order" {
  var rng = random.new(2)
  for data in [1, 20, 60, 255] {
    code = Code { data, parity: 256 - data }
    var pieces = numbers_below(256)
    rng.shuffle(edit pieces)
    expect decodes_from(code, random_blocks(edit rng, data, 3), pieces[..data])
  }
}

// Pieces on the drives were made with these weights. 1/2 is 0x8e, and 1/3 is 0xf4.
test "the parity of saved volumes keeps its meaning" {
  code = Code { data: 2, parity: 2 }
  data_blocks: List<Block> = [[1, 0, 2], [0, 1, 3]]
  expect numbers_below(4).map(piece => code.encode(piece, data_blocks))
    == [[1, 0, 2], [0, 1, 3], [0x8e, 0xf4, 0], [0xf4, 0x8e, 0x7a]]
}
