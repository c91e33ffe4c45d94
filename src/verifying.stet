// The check that a new volume has to pass before its mirrors go. The Writer isn't trusted.
part of pieces

// Each block that has passed its checksum so far is `stored[row][piece]`.
spec fn blocks_are(stored: [List<Block>]) -> Bool {
  every Reader.block(_, piece, row) returned got {
    if got is some(block) { stored.get(row)?.get(piece) == block }
  }
}

// `stored` has a block for each row and piece, and those of the first `count` pieces are the ones
// that they ought to have for this volume.
spec fn pieces_match(layout: Layout, stored: [List<Block>], volume: [u8], count: Int) -> Bool {
  stored.size == layout.rows() and every row, blocks in stored {
    blocks.size == layout.code.data + layout.code.parity and every piece, block in blocks {
      piece >= count or block == layout.block_of(volume, piece, row)
    }
  }
}

spec fn has_photo(volume: [u8], photos: [Photo], number: Int) -> Bool {
  require 0 <= number < photos.size

  start = photos[..number].sum(photo => photo.size)
  end = start + photos[number].size
  end <= volume.size and sha256_of(volume[start..end]) == photos[number].digest
}

// Reads all of a new volume back. Returns true if its parity matches its data, and its data gives
// every photo exactly. A piece that doesn't read back as it was written is its drive's failure.
pub fn verify(drives: Drives, layout: Layout, volume: Item) -> Bool {
  spec pieces = layout.code.data + layout.code.parity
  claim never uses files except [files.read]
  claim never uses Reader.with_spares
  claim before Reader.new(from, with_layout, of) {
    identical(from, drives) and with_layout == layout and of == volume
  }

  // Every block of every piece has been read, and has passed its checksum.
  claim if succeeds and result {
    every row in 0..layout.rows() {
      every piece in 0..pieces { Reader.block(_, piece, row) returned some(_) }
    }
  }

  // Whatever `bytes` the data pieces hold, the parity is theirs, and they have each photo in its
  // place. So the pieces are what `Reader.read` needs. This supposes that they don't change
  // meanwhile.
  claim every stored: List<List<Block>> {
    every bytes: List<u8> {
      if succeeds
          and result
          and blocks_are(stored)
          and bytes.size >= layout.volume_size
          and pieces_match(layout, stored, bytes, layout.code.data) {
        pieces_match(layout, stored, bytes, pieces)
          and every number in 0..volume.photos.size { has_photo(bytes, volume.photos, number) }
      }
    }
  }

  var reader = Reader.new(drives, layout, volume)
  for row in 0..layout.rows() {
    // The rows so far have been read from every piece.
    invariant every done in 0..row {
      every piece in 0..pieces { Reader.block(_, piece, done) returned some(_) }
    }

    invariant every stored: List<List<Block>> {
      if blocks_are(stored) {
        every done in 0..row { done < stored.size and has_parity(layout.code, stored[done]) }
      }
    }

    if not reader.verify_row(volume, row) { return false }
  }

  prove every stored: List<List<Block>> {
    every bytes: List<u8> {
      if blocks_are(stored) and pieces_match(layout, stored, bytes, layout.code.data) {
        pieces_match(layout, stored, bytes, pieces)
      }
    }
  } by {
    parity_matches(layout, stored, bytes)
  }

  reader.gives_photos(volume.photos)
}

spec fn has_parity(code: Code, blocks: [Block]) -> Bool {
  blocks.size >= code.data + code.parity and every piece in code.data..code.data + code.parity {
    blocks[piece] == code.block_of(piece, blocks[..code.data])
  }
}

proof fn parity_matches(layout: Layout, stored: [List<Block>], volume: [u8]) {
  claim if pieces_match(layout, stored, volume, layout.code.data)
      and (every blocks in stored { has_parity(layout.code, blocks) }) {
    pieces_match(layout, stored, volume, layout.code.data + layout.code.parity)
  }

  if pieces_match(layout, stored, volume, layout.code.data) {
    prove every row in 0..stored.size {
      stored[row][..layout.code.data] == layout.data_blocks(volume, row)
    } by {
      reed_solomon.data_is_unchanged(
        layout.code,
        layout.data_blocks(volume, row),
        layout.row_width(row),
      )
    }
  }
}

fn Reader.verify_row(edit self, volume: Item, row: Int) -> Bool {
  proved require @layout.has_row(row)
  claim @loaded_row == old @loaded_row
  claim if succeeds and result {
    every piece in 0..@layout.code.pieces() { Reader.block(_, piece, row) returned some(_) }
  }

  claim every stored: List<List<Block>> {
    if succeeds and result and blocks_are(stored) {
      row < stored.size and has_parity(@layout.code, stored[row])
    }
  }

  code = @layout.code
  var blocks = List<Block>()
  for piece, home in volume.spread.homes {
    invariant is_grid(blocks, piece, @layout.row_width(row))
    invariant every stored: List<List<Block>> {
      if blocks_are(stored) and piece > 0 { row < stored.size and blocks.is_prefix_of(stored[row]) }
    }

    blocks.push(@block(piece, row) else fail bad_write(home.drive, volume, piece))
  }

  for piece in code.data..code.pieces() {
    invariant every done in code.data..piece {
      done < blocks.size and blocks[done] == code.block_of(done, blocks[..code.data])
    }

    if blocks[piece] != code.encode(piece, blocks[..code.data]) { return false }
  }

  true
}

fn Reader.gives_photos(edit self, photos: [Photo]) -> Bool {
  claim every volume: List<u8> {
    if result and (old self).finds(volume) {
      every number in 0..photos.size { has_photo(volume, photos, number) }
    }
  }

  var at = 0
  for number, photo in photos {
    invariant @layout == old @layout and at == photos[..number].sum(each => each.size)
    invariant every volume: List<u8> {
      if (old self).finds(volume) {
        @remembers(volume) and every done in 0..number { has_photo(volume, photos, done) }
      }
    }

    digest = @digest_of(at, photo.size) catch TooFewPieces(_) { return false }
    if digest != photo.digest { return false }
    at += photo.size
  }

  true
}

// This has a loop of its own, since a proof can't tell what `read` passes to a closure.
pub fn Reader.digest_of(edit self, from: Size, size: Size) -> Digest {
  require from + size <= @layout.volume_size
  claim every volume: List<u8> {
    if succeeds and (old self).finds(volume) {
      @remembers(volume) and result == sha256_of(volume[from..from + size])
    }
  }

  var at = from, hash = Sha256.new()
  spec var hashed = List<u8>()
  while at < from + size {
    invariant hashed.size == at - from and hash.has_input(hashed)
    invariant every volume: List<u8> {
      if (old self).finds(volume) { @remembers(volume) and hashed == volume[from..at] }
    }

    @load(@layout.locate(at).row)
    chunk = @chunk(at, from + size)
    hash.add(chunk)
    spec hashed += chunk
    at += chunk.size
  }

  hash.digest()
}

fn bad_write(drive: Str, volume: Item, piece: Int) -> WriteFailed {
  WriteFailed { drive, why: "{volume.part_title(piece)} didn't read back" }
}
