// Where a volume's bytes go in its pieces.
//
// A volume is its photos, end to end. It's cut into rows, and each row into one block for each data
// piece. The last row has narrower blocks, and is padded with zeros. A piece's file is its blocks
// in order, each followed by a checksum. So a photo can be read without the rest of its volume, and
// damage to one block costs only that block.
import xxh
import ./catalog { ByteCount, Catalog, Photo, Settings }
import ./reed_solomon { Block, Code, is_grid }

pub const checksum_size = 8

pub data Layout { code: Code, block_size: ByteCount, volume_size: Size, seed: u64 }

pub fn Layout.of(catalog: Catalog, number: Int, photos: [Photo]) -> Layout {
  var identity = xxh.Xxh64.new(catalog.pool_id)
  identity.add(u64(number).be_bytes())
  for photo in photos { identity.add(photo.digest) }
  Layout {
    code: catalog.settings.code,
    block_size: catalog.settings.block_size,
    volume_size: photos.sum(photo => photo.size),
    seed: identity.digest(),
  }
}

// The format, in the words that claims use.

pub spec fn Layout.row_start(self, row: Int) -> Int { row * @block_size * @code.data }

// A row has full blocks, or else the narrowest that hold the rest of the volume.
pub spec fn Layout.row_width(self, row: Int) -> Int {
  (@volume_size - @row_start(row)).ceil_div(@code.data).clamp(0, @block_size)
}

pub spec fn Layout.has_row(self, row: Int) -> Bool { row >= 0 and @row_start(row) < @volume_size }

// `volume` is the photos, end to end.
pub spec fn Layout.data_block(self, volume: [u8], piece: Int, row: Int) -> [u8] {
  start = @row_start(row) + piece * @row_width(row)
  range_list(0, @row_width(row)).map(offset => volume.get(start + offset) else 0)
}

pub spec fn Layout.data_blocks(self, volume: [u8], row: Int) -> [Block] {
  claim is_grid(result, @code.data, @row_width(row))

  range_list(0, @code.data).map(piece => @data_block(volume, piece, row))
}

// The block that any piece, of data or of parity, ought to have in this row.
pub spec fn Layout.block_of(self, volume: [u8], piece: Int, row: Int) -> [u8] {
  @code.block_of(piece, @data_blocks(volume, row))
}

fn Layout.bytes_per_piece(self) -> Int { @volume_size.ceil_div(@code.data) }

pub fn Layout.padding(self) -> Int { @bytes_per_piece() * @code.data - @volume_size }

pub fn Layout.rows(self) -> Int {
  claim never panics
  claim result >= 0 and every row: Int { @has_row(row) == (0 <= row < result) }

  @bytes_per_piece().ceil_div(@block_size)
}

// Returns the size of each of a row's blocks.
pub fn Layout.width(self, row: Int) -> Int {
  claim if @has_row(row) { result == @row_width(row) and result > 0 }

  min(@block_size, @bytes_per_piece() - row * @block_size)
}

pub fn Layout.file_offset(self, row: Int) -> Int { row * (@block_size + checksum_size) }

pub spec fn piece_file_size(settings: Settings, volume_size: Int) -> Int {
  bytes = volume_size.ceil_div(settings.code.data)
  bytes + bytes.ceil_div(settings.block_size) * checksum_size
}

pub fn Layout.file_size(self) -> Int { @bytes_per_piece() + @rows() * checksum_size }

// Returns the size of each piece's file, for a volume of exactly the volume size.
pub fn full_piece_size(settings: Settings) -> Int {
  claim result == piece_file_size(settings, settings.volume_size) and result > 0

  Settings { code, volume_size, block_size } = settings
  Layout { code, block_size, volume_size, seed: 0 }.file_size()
}

// A piece's blocks and checksums neither overlap nor leave a gap, and they fill its file.
pub proof fn blocks_fill_the_file(layout: Layout, row: Int) {
  require layout.has_row(row)
  claim layout.file_offset(0) == 0
  claim layout.file_offset(row) + layout.width(row) + checksum_size
    == if layout.has_row(row + 1) { layout.file_offset(row + 1) } else { layout.file_size() }
}

pub data Position { row: Int, piece: Int, offset: Int }

// Finds a byte of the volume in the data pieces.
pub fn Layout.locate(self, at: Size) -> Position {
  require at < @volume_size
  claim never panics
  claim @has_row(result.row) and 0 <= result.piece < @code.data
  claim 0 <= result.offset < @row_width(result.row)
  claim @row_start(result.row) + result.piece * @row_width(result.row) + result.offset == at

  row = at / @code.data / @block_size
  in_row = at - row * @block_size * @code.data
  Position { row, piece: in_row / @width(row), offset: in_row % @width(row) }
}

// The checksum covers where the block belongs, so a whole block in the wrong place fails it too.
pub fn Layout.checksum(self, piece: Int, row: Int, block: [u8]) -> [u8; 8] {
  place = concat([u64(piece).be_bytes(), u64(row).be_bytes()])
  xxh.xxh64(block, seed: xxh.xxh64(place, seed: @seed)).be_bytes()
}
