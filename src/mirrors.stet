// A mirror is a plain copy of a photo.
import io
import sha256 { Sha256 }
import ./catalog { Digest }
import ./drive { Draft }
import ./spread { Spread }

// Passes the file on in chunks, and returns the digest of what was passed.
pub fn read_hashing<E>(file: io.File, emit: fn([u8]) fails E) -> Digest {
  var hash = Sha256.new()
  file.read_with(chunk => {
    hash.add(chunk)
    emit(chunk)
  })

  hash.digest()
}

// Copies a photo of `size` bytes to each of its homes, and returns its digest.
pub fn write(root: Path, source: io.File, size: Size, spread: Spread, file_name: Str) -> Digest {
  drafts = spread.homes.map(home => Draft.new(root, home.drive, file_name))
  var copied = 0
  digest = source.fail_if_changed(() => read_hashing(source, chunk => {
    copied += chunk.size
    for draft in drafts { draft.add(chunk) }
  }))

  if copied != size { fail source.error(:changed) }
  for draft in drafts { draft.finish() }
  digest
}
