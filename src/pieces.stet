// Writing and reading the pieces of a sealed volume, a row at a time.
import io
import sha256 { Sha256 }
import ./catalog { Item }
import ./drive { Draft, WriteFailed }
import ./layout { Layout, checksum_size }
import ./reed_solomon { Block, is_grid }

pub type Writer { layout: Layout, drafts: List<Draft>, row: Int = 0, blocks: List<Block> = [[]] }
  claim every at in 0..@blocks.size - 1 { @blocks[at].size == @layout.width(@row) }

pub fn Writer.new(root: Path, layout: Layout, volume: Item) -> Writer {
  drafts = volume.spread.homes.map(home => Draft.new(root, home.drive, volume.file_name()))
  Writer { layout, drafts }
}

// Takes the volume's next bytes.
pub fn Writer.add(edit self, bytes: [u8]) {
  var at = 0
  while at < bytes.size {
    if @row == @layout.rows() { panic("more bytes than the volume has") }
    width = @layout.width(@row)
    edit block = @blocks[@blocks.size - 1]
    count = min(width - block.size, bytes.size - at)
    block.extend(bytes[at..at + count])
    at += count
    if block.size == width {
      if @blocks.size == @layout.code.data { @write_row() } else { @blocks.push([]) }
    }
  }
}

fn Writer.write_row(edit self) {
  proved require is_grid(@blocks, @layout.code.data, @layout.width(@row))

  for piece, draft in @drafts { add_block(draft, @layout, piece, @row, @blocks) }
  @row += 1
  @blocks = [[]]
}

fn add_block(draft: Draft, layout: Layout, piece: Int, row: Int, data_blocks: [Block]) {
  proved require is_grid(data_blocks, layout.code.data, layout.width(row))

  var block = layout.code.encode(piece, data_blocks)
  block.extend(layout.checksum(piece, row, block))
  draft.add(block)
}

pub fn Writer.finish(edit self) {
  @add(List.filled(@layout.padding(), u8(0)))
  if @row < @layout.rows() { panic("fewer bytes than the volume has") }
  for draft in @drafts { draft.finish() }
}

// Some row has lost more blocks than there are parity pieces.
pub data TooFewPieces {}

// Reads from every piece that opens, even one that's marked as damaged or is on a retired drive,
// since each block is checked. `damaged` has the pieces in which it has met a bad block.
pub type Reader {
  layout: Layout,
  files: List<io.File?>,
  pub readonly damaged: Set<Int> = Set(),
  loaded_row: Int? = none,
  loaded: List<Block> = [],
}
  claim if @loaded_row is some(row) { is_grid(@loaded, @layout.code.data, @layout.width(row)) }

pub fn Reader.new(root: Path, layout: Layout, volume: Item) -> Reader {
  files = volume.spread.homes.map(home => {
    some(io.open(drive.part_path(root, home.drive, volume.file_name()))) catch _ { none }
  })

  Reader { layout, files }
}

// Returns none if the piece is missing, or this block can't be read or fails its checksum.
fn Reader.block(edit self, piece: Int, row: Int) -> Block? {
  claim if result is some(block) { block.size == @layout.width(row) }

  if @files[piece] is none { return none }
  block = read_block(@files[piece] else panic("it's open"), @layout, piece, row)
  if block is none { @damaged.add(piece) }
  block
}

fn read_block(file: io.File, layout: Layout, piece: Int, row: Int) -> Block? {
  width = layout.width(row)
  var block = try (file.read_exact(layout.file_offset(row), width + checksum_size) catch _ { none })
  if block[width..] != layout.checksum(piece, row, block[..width]) { return none }
  block.truncate(width)
  block
}

// Puts a row's data blocks in `loaded`. Parity is only read in place of blocks that are lost.
fn Reader.load(edit self, row: Int) {
  claim if succeeds { @loaded_row == row }

  if @loaded_row == row { return }
  code = @layout.code
  var found = List<Int>(), blocks = List<Block>()
  for piece in 0..code.pieces() {
    invariant is_grid(blocks, found.size, @layout.width(row)) and found.size < code.data
    invariant code.are_different_pieces(found) and every each in found { each < piece }

    block = @block(piece, row) else continue
    found.push(piece)
    blocks.push(block)
    if found.size == code.data {
      @loaded = code.decode(found, blocks)
      @loaded_row = row
      return
    }
  }

  fail TooFewPieces {}
}

// Passes on `size` bytes of the volume, in chunks.
pub fn Reader.read<E>(edit self, from: Size, size: Size, emit: fn([u8]) fails E) {
  var at = from
  while at < from + size {
    position = @layout.locate(at)
    @load(position.row)
    chunk = @loaded[position.piece][position.offset..].first_items(from + size - at)
    emit(chunk)
    at += chunk.size
  }
}

// Calculates all of a piece's blocks into `draft`. Returns false if some row has lost too many.
pub fn Reader.rebuild(edit self, piece: Int, draft: Draft) -> Bool {
  for row in 0..@layout.rows() {
    @load(row) catch TooFewPieces(_) { return false }
    add_block(draft, @layout, piece, row, @loaded)
  }

  true
}

// Reads all of a new volume back. Returns true if its parity matches its data, and its data gives
// every photo exactly. A piece that doesn't read back as it was written is its drive's failure.
pub fn verify(root: Path, layout: Layout, volume: Item) -> Bool {
  var reader = Reader.new(root, layout, volume)
  code = layout.code
  for row in 0..layout.rows() {
    var blocks = List<Block>()
    for piece, home in volume.spread.homes {
      invariant is_grid(blocks, piece, layout.width(row)) and reader.layout == layout

      blocks.push(reader.block(piece, row) else fail bad_write(home.drive, volume, piece))
    }

    for piece in code.data..code.pieces() {
      if blocks[piece] != code.encode(piece, blocks[..code.data]) { return false }
    }
  }

  var at = 0
  for photo in volume.photos {
    var hash = Sha256.new()
    reader.read(at, photo.size, chunk => hash.add(chunk)) catch _ { return false }
    if hash.digest() != photo.digest { return false }
    at += photo.size
  }

  true
}

fn bad_write(drive: Str, volume: Item, piece: Int) -> WriteFailed {
  WriteFailed { drive, why: "{volume.part_title(piece)} didn't read back" }
}

// Returns true if a piece has its full size, and every block passes its checksum.
pub fn is_intact(root: Path, layout: Layout, volume: Item, piece: Size) -> Bool {
  path = drive.part_path(root, volume.spread.homes[piece].drive, volume.file_name())
  file = io.open(path) catch _ { return false }
  if (file.size() catch _ { return false }) != layout.file_size() { return false }
  for row in 0..layout.rows() {
    if read_block(file, layout, piece, row) is none { return false }
  }

  true
}
