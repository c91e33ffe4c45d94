// Writing and reading the pieces of a sealed volume, a row at a time.
import io
import sha256 { Sha256, sha256_of }
import ./catalog { Digest, Item, Photo }
import ./drive { Draft, Drives, WriteFailed }
import ./layout { Layout, checksum_size }
import ./reed_solomon { Block, Code, is_grid }

part verifying

pub type Writer { layout: Layout, drafts: List<Draft>, row: Int = 0, blocks: List<Block> = [[]] }
  claim @row >= 0 and (@row == 0 or @layout.has_row(@row - 1))
  claim every at in 0..@blocks.size - 1 { @blocks[at].size == @layout.row_width(@row) }

pub fn Writer.new(drives: Drives, layout: Layout, volume: Item) -> Writer {
  drafts = volume.spread.homes.map(home => Draft.new(drives, home.drive, volume.file_name()))
  Writer { layout, drafts }
}

// Takes the volume's next bytes.
pub fn Writer.add(edit self, bytes: [u8]) {
  var at = 0
  while at < bytes.size {
    if @row == @layout.rows() { panic("more bytes than the volume has") }
    width = @layout.width(@row)
    edit block = @blocks[@blocks.size - 1]
    count = min(width - block.size, bytes.size - at)
    block.extend(bytes[at..at + count])
    at += count
    if block.size == width {
      if @blocks.size == @layout.code.data { @write_row() } else { @blocks.push([]) }
    }
  }
}

fn Writer.write_row(edit self) {
  proved require @layout.has_row(@row)
    and is_grid(@blocks, @layout.code.data, @layout.row_width(@row))

  for piece, draft in @drafts { add_block(draft, @layout, piece, @row, @blocks) }
  @row += 1
  @blocks = [[]]
}

fn add_block(draft: Draft, layout: Layout, piece: Int, row: Int, data_blocks: [Block]) {
  proved require is_grid(data_blocks, layout.code.data, layout.row_width(row))
  claim Draft.add.calls.size == 1
  claim before Draft.add(_, bytes) {
    block = layout.code.block_of(piece, data_blocks)
    bytes == block + layout.checksum(piece, row, block)
  }

  var block = layout.code.encode(piece, data_blocks)
  block.extend(layout.checksum(piece, row, block))
  draft.add(block)
}

pub fn Writer.finish(edit self) {
  @add(List.filled(@layout.padding(), u8(0)))
  if @row < @layout.rows() { panic("fewer bytes than the volume has") }
  for draft in @drafts { draft.finish() }
}

// Some row has lost more blocks than there are parity pieces.
pub data TooFewPieces {}

// Reads from every piece that opens, even one that's marked as damaged or is on a retired drive,
// since each block is checked. `damaged` has the pieces in which it has met a bad block.
pub type Reader {
  layout: Layout,
  files: List<io.File?>,
  spares: List<io.File> = [],  // each may be any piece, and a block's checksum says which
  pub readonly damaged: Set<Int> = Set(),
  loaded_row: Int? = none,
  loaded: List<Block> = [],
  passed: ProofOnly<List<u8>> = proof_only([]),  // what the latest `read` passed on
}
  claim if @loaded_row is some(row) { is_grid(@loaded, @layout.code.data, @layout.row_width(row)) }
  claim every method { @layout == old @layout }

// Each block that has passed its checksum so far is the one that this volume ought to have there.
spec fn blocks_are_of(layout: Layout, volume: [u8]) -> Bool {
  every Reader.block(_, piece, row) returned got {
    if got is some(block) { block == layout.block_of(volume, piece, row) }
  }
}

// No more pieces are lost than there are parity pieces, and no other has failed to give a block.
spec fn losses_are_within_parity(layout: Layout, is_lost: [Bool]) -> Bool {
  is_lost.size == layout.code.data + layout.code.parity
    and is_lost.count(lost => lost) <= layout.code.parity
    and every Reader.block(_, piece, _) returned got {
      got is not none or is_lost.get(piece) == true
    }
}

// The row that the reader has kept from an earlier call, if any, is this volume's.
spec fn Reader.remembers(self, volume: [u8]) -> Bool {
  if @loaded_row is some(row) { @loaded == @layout.data_blocks(volume, row) } else { true }
}

// All that the reader has to go on is this volume's. Padding may follow the volume's bytes.
spec fn Reader.finds(self, volume: [u8]) -> Bool {
  volume.size >= @layout.volume_size and @remembers(volume) and blocks_are_of(@layout, volume)
}

pub fn Reader.new(drives: Drives, layout: Layout, volume: Item) -> Reader {
  claim result.layout == layout and result.loaded_row is none and result.spares.is_empty()
  claim result.files.size == volume.spread.homes.size
  claim every piece, home in volume.spread.homes {
    if result.files[piece] is some(file) {
      any Drives.open_part(_, from, named) returned opened {
        from == home.drive and named == volume.file_name() and opened.name == file.name
      }
    }
  }

  files = volume.spread.homes.map(home => {
    some(drives.open_part(home.drive, volume.file_name())) catch _ { none }
  })

  Reader { layout, files }
}

// This one falls back on any file of the volume's that the drives in `others` have.
pub fn Reader.with_spares(drives: Drives, layout: Layout, volume: Item, others: [Text]) -> Reader {
  claim result.layout == layout and result.loaded_row is none

  var reader = Reader.new(drives, layout, volume)
  for name in others {
    reader.spares.push(drives.open_part(name, volume.file_name()) catch _ { continue })
  }

  reader
}

pub fn Reader.is_open(self, piece: Size) -> Bool { @files[piece] is not none }

// Returns none if the piece is missing, or this block can't be read or fails its checksum.
fn Reader.block(edit self, piece: Int, row: Int) -> Block? {
  proved require @layout.has_row(row)
  claim @loaded_row == old @loaded_row and @loaded == old @loaded
  claim if result is some(block) { block.size == @layout.row_width(row) }

  // It gives what the piece's own file has, and failing that, only what a spare has.
  claim if (old @files).get(piece) is some(some(file)) {
    any read_block(from, layout, read_piece, read_row) returned got {
      (from.name, layout, read_piece, read_row) == (file.name, @layout, piece, row)
        and (got is none or result == got)
    }
  }

  claim if result is not none {
    last read_block(from, @layout, piece, row) returned got
      and result == got
      and (((old @files).get(piece) is some(some(file)) and from.name == file.name)
        or (old @spares).any(spare => from.name == spare.name))
  }

  if @files[piece] is some(file) {
    if read_block(file, @layout, piece, row) is some(block) { return block }
    @damaged.add(piece)
  }

  for spare in @spares {
    if read_block(spare, @layout, piece, row) is some(block) { return block }
  }

  none
}

// Returns which piece of the volume a file is, by the checksum of its first block.
pub fn identify(file: io.File, layout: Layout) -> Size? {
  if layout.rows() == 0 { return none }
  for piece in 0..layout.code.pieces() {
    if read_block(file, layout, piece, 0) is not none { return piece }
  }

  none
}

fn read_block(file: io.File, layout: Layout, piece: Int, row: Int) -> Block? {
  proved require layout.has_row(row)
  claim never uses files except [files.read]
  claim if result is some(block) { block.size == layout.row_width(row) }

  // It gives the block just if the file has it there with its checksum, and the disk answers.
  spec start = layout.file_offset(row)
  spec end = start + layout.row_width(row)
  claim every stored: List<u8> {
    if io.holds(file.name, stored) and io.File.read_exact never failed {
      result
        == if end + checksum_size <= stored.size
            and stored[end..end + checksum_size]
              == layout.checksum(piece, row, stored[start..end]) {
                some(stored[start..end])
              } else {
                none
              }
    }
  }

  width = layout.width(row)
  var block = try (file.read_exact(layout.file_offset(row), width + checksum_size) catch _ { none })
  if block[width..] != layout.checksum(piece, row, block[..width]) { return none }
  block.truncate(width)
  block
}

// Puts a row's data blocks in `loaded`. Parity is only read in place of blocks that are lost.
fn Reader.load(edit self, row: Int) {
  proved require @layout.has_row(row)
  claim if succeeds { @loaded_row == row }
  claim every volume: List<u8> {
    if (old self).finds(volume) { @remembers(volume) }
  }

  claim every is_lost: List<Bool> {
    if losses_are_within_parity(@layout, is_lost) { succeeds }
  }

  if @loaded_row == row { return }
  code = @layout.code
  var found = List<Int>(), blocks = List<Block>()
  for piece in 0..code.pieces() {
    invariant @layout == old @layout and @loaded_row == old @loaded_row and @loaded == old @loaded
    invariant is_grid(blocks, found.size, @layout.row_width(row)) and found.size < code.data
    invariant code.are_different_pieces(found) and every each in found { each < piece }
    invariant every volume: List<u8> {
      if blocks_are_of(@layout, volume) {
        every i, each in found { blocks[i] == @layout.block_of(volume, each, row) }
      }
    }

    invariant every is_lost: List<Bool> {
      if losses_are_within_parity(@layout, is_lost) {
        found.size + is_lost[..piece].count(lost => lost) >= piece
      }
    }

    block = @block(piece, row) else continue
    found.push(piece)
    blocks.push(block)
    if found.size == code.data {
      @loaded = code.decode(found, blocks)
      @loaded_row = row
      return
    }
  }

  fail TooFewPieces {}
}

// Returns the volume's bytes from `at`, up to `end` or the end of their block.
fn Reader.chunk(self, at: Size, end: Int) -> [u8] {
  proved require at < end <= @layout.volume_size and @loaded_row == @layout.locate(at).row
  claim 0 < result.size <= end - at
  claim every volume: List<u8> {
    if volume.size >= @layout.volume_size and @remembers(volume) {
      result == volume[at..at + result.size]
    }
  }

  position = @layout.locate(at)
  @loaded[position.piece][position.offset..].first_items(end - at)
}

// Passes on `size` bytes of the volume, in chunks.
pub fn Reader.read<E>(edit self, from: Size, size: Size, emit: fn([u8]) fails E) {
  require from + size <= @layout.volume_size

  // It passes on exactly those bytes, and only gives up if too many pieces are lost.
  claim every volume: List<u8> {
    if (old self).finds(volume) {
      @remembers(volume) and if succeeds { @passed == volume[from..from + size] }
    }
  }

  claim every is_lost: List<Bool> {
    if losses_are_within_parity(@layout, is_lost) { never fails TooFewPieces }
  }

  var at = from, passed: ProofOnly<List<u8>> = proof_only([])
  while at < from + size {
    // What has been passed on so far is the start of the range.
    invariant every volume: List<u8> {
      if (old self).finds(volume) { @remembers(volume) and passed == volume[from..at] }
    }

    @load(@layout.locate(at).row)
    chunk = @chunk(at, from + size)
    emit(chunk)
    passed = proof_only(passed + chunk)
    at += chunk.size
  }

  @passed = passed
}

// Calculates all of a piece's blocks into `draft`. Returns false if some row has lost too many.
pub fn Reader.rebuild(edit self, piece: Int, draft: Draft) -> Bool {
  claim every is_lost: List<Bool> {
    if succeeds and losses_are_within_parity(@layout, is_lost) { result }
  }

  // It writes each row once and in order, from the data that the volume has there.
  claim if succeeds and result { add_block.calls.size == @layout.rows() }
  claim before add_block(_, layout, written, row, data_blocks) {
    layout == old @layout
      and written == piece
      and row == add_block.calls.size
      and every volume: List<u8> {
        if (old self).finds(volume) { data_blocks == layout.data_blocks(volume, row) }
      }
  }

  for row in 0..@layout.rows() {
    @load(row) catch TooFewPieces(_) { return false }
    add_block(draft, @layout, piece, row, @loaded)
  }

  true
}

// Returns none unless the drive has a piece of the volume, at its full size.
fn open_whole(drives: Drives, layout: Layout, volume: Item, from: Str) -> io.File? {
  file = drives.open_part(from, volume.file_name()) catch _ { return none }
  if (file.size() catch _ { return none }) == layout.file_size() { file } else { none }
}

// Returns true if the drive has this piece at its full size, and every block passes its checksum.
pub fn is_intact(drives: Drives, layout: Layout, volume: Item, piece: Size, from: Str) -> Bool {
  claim if result {
    every row in 0..layout.rows() { read_block(_, layout, piece, row) returned some(_) }
  }

  file = open_whole(drives, layout, volume, from) else return false
  for row in 0..layout.rows() {
    if read_block(file, layout, piece, row) is none { return false }
  }

  true
}

// Copies a piece into `draft`. Returns false, having copied only some, if it isn't intact.
pub fn copy_to(drives: Drives, layout: Layout, volume: Item, piece: Size, draft: Draft) -> Bool {
  file = open_whole(drives, layout, volume, volume.spread.homes[piece].drive) else return false
  for row in 0..layout.rows() {
    var block = read_block(file, layout, piece, row) else return false
    block.extend(layout.checksum(piece, row, block))
    draft.add(block)
  }

  true
}
