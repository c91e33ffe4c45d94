// Where a volume's bytes go in its pieces.
//
// A volume is its photos, end to end. It's cut into rows, and each row into one block for each data
// piece. The last row has narrower blocks, and is padded with zeros. A piece's file is its blocks
// in order, each followed by a checksum. So a photo can be read without the rest of its volume, and
// damage to one block costs only that block.
import xxh
import ./catalog { ByteCount, Catalog, Photo }
import ./reed_solomon { Code }

pub const checksum_size = 8

pub data Layout { code: Code, block_size: ByteCount, volume_size: Size, seed: u64 }

pub fn Layout.of(catalog: Catalog, number: Int, photos: [Photo]) -> Layout {
  var identity = xxh.Xxh64.new(catalog.pool_id)
  identity.add(u64(number).be_bytes())
  for photo in photos { identity.add(photo.digest) }
  Layout {
    code: catalog.settings.code,
    block_size: catalog.settings.block_size,
    volume_size: photos.sum(photo => photo.size),
    seed: identity.digest(),
  }
}

fn Layout.bytes_per_piece(self) -> Int { @volume_size.ceil_div(@code.data) }

pub fn Layout.padding(self) -> Int { @bytes_per_piece() * @code.data - @volume_size }

pub fn Layout.rows(self) -> Int { @bytes_per_piece().ceil_div(@block_size) }

// Returns the size of each of a row's blocks.
pub fn Layout.width(self, row: Int) -> Int {
  min(@block_size, @bytes_per_piece() - row * @block_size)
}

pub fn Layout.file_offset(self, row: Int) -> Int { row * (@block_size + checksum_size) }

pub fn Layout.file_size(self) -> Int { @bytes_per_piece() + @rows() * checksum_size }

pub data Position { row: Int, piece: Int, offset: Int }

// Finds a byte of the volume in the data pieces.
pub fn Layout.locate(self, at: Size) -> Position {
  require at < @volume_size

  row = at / @code.data / @block_size
  in_row = at - row * @block_size * @code.data
  Position { row, piece: in_row / @width(row), offset: in_row % @width(row) }
}

// The checksum covers where the block belongs, so a whole block in the wrong place fails it too.
pub fn Layout.checksum(self, piece: Int, row: Int, block: [u8]) -> [u8; 8] {
  place = concat([u64(piece).be_bytes(), u64(row).be_bytes()])
  xxh.xxh64(block, seed: xxh.xxh64(place, seed: @seed)).be_bytes()
}
