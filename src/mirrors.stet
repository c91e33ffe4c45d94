// A mirror is a plain copy of a photo.
import io
import sha256 { Sha256 }
import ./catalog { Digest, Item }
import ./drive { Draft, Drives }
import ./spread { Spread }

// Passes the file on in chunks, and returns the digest of what was passed.
pub fn read_hashing<E>(file: io.File, emit: fn([u8]) fails E) -> Digest {
  var hash = Sha256.new()
  file.read_with(chunk => {
    hash.add(chunk)
    emit(chunk)
  })

  hash.digest()
}

// Copies a photo of `size` bytes to each of its homes, and returns its digest.
pub fn write(
  drives: Drives,
  source: io.File,
  size: Size,
  spread: Spread,
  file_name: Str,
) -> Digest {
  drafts = spread.homes.map(home => Draft.new(drives, home.drive, file_name))
  var copied = 0
  digest = source.fail_if_changed(() => read_hashing(source, chunk => {
    copied += chunk.size
    for draft in drafts { draft.add(chunk) }
  }))

  if copied != size { fail source.error(:changed) }
  for draft in drafts { draft.finish() }
  digest
}

// This drive's mirror of the photo with this number is missing, unreadable or changed.
pub data BadMirror { number: Int, drive: Text }

const chunk_size = 1 << 18

// Passes a mirror on in chunks, for a caller that checks their digest itself.
pub fn read_unchecked<E>(drives: Drives, item: Item, from: Str, emit: fn([u8]) fails E) {
  size = item.photos[0].size
  bad = BadMirror { number: item.number, drive: from }
  file = drives.open_part(from, item.file_name()) catch _ { fail bad }
  if (file.size() catch _ { fail bad }) != size { fail bad }
  for at in 0..size by chunk_size {
    emit((file.read_exact(at, min(chunk_size, size - at)) catch _ { none }) else fail bad)
  }
}

// Passes a mirror on in chunks. They can't be trusted until this has succeeded.
pub fn read<E>(drives: Drives, item: Item, from: Str, emit: fn([u8]) fails E) {
  var hash = Sha256.new()
  read_unchecked(drives, item, from, chunk => {
    hash.add(chunk)
    emit(chunk)
  })

  if hash.digest() != item.photos[0].digest { fail BadMirror { number: item.number, drive: from } }
}
