// Files that are exactly a photo. Whatever its bytes come from, a file is checked here before it
// gets its name.
import file_changes
import file_details
import io
import sha256 { Sha256, sha256_of }
import ./catalog { Digest, Photo }
import ./mirrors

// No file is this long, and SHA-256's proof stops there.
const hash_limit = 1 << 60

// The bytes that have been written to a file.
unique type Written { hash: Sha256, bytes: ProofOnly<List<u8>> }
  claim @bytes.size >= hash_limit or @hash.has_input(@bytes)

fn Written.new() -> Written { Written { hash: Sha256.new(), bytes: proof_only([]) } }

fn Written.add(edit self, chunk: [u8], write: fn([u8]) fails io.Error) {
  claim if succeeds { @bytes == old @bytes + chunk }

  write(chunk)
  spec was = @hash
  @hash.add(chunk)
  proof if @bytes.size + chunk.size < hash_limit { @hash.add_appends_input(was, @bytes, chunk) }
  @bytes = proof_only(@bytes + chunk)
}

fn Written.finish(take self) -> Digest {
  claim @bytes.size >= hash_limit or result == sha256_of(@bytes)

  @hash.digest()
}

pub data WrongBytes {}

// Saves the bytes that `read` passes on, if they're the photo's. A save that fails leaves no file,
// and it replaces none: it fails with `exists`, or with `busy` if another save of it has begun.
pub fn save<E>(path: Path, photo: Photo, read: fn(fn([u8]) fails io.Error) fails E | io.Error) {
  claim never uses files except [files.read, save_new_with]
  claim save_new_with.calls.size <= 1
  claim if succeeds { save_new_with(path) returned _ }

  save_new_with(path, write => {
    // The file only gets its name if this succeeds, and then it has the photo's digest.
    claim if succeeds {
      last Written.finish(whole) returned _
        and (whole.bytes.size >= hash_limit or sha256_of(whole.bytes) == photo.digest)
    }

    var written = Written.new()
    read(chunk => written.add(chunk, write))
    if written.finish() != photo.digest { fail WrongBytes {} }
  })
}

// Like io.save_with, for a name that has to be free.
fn save_new_with<E>(path: Path, fill: fn(fn([u8]) fails io.Error) fails E | io.Error) {
  options = file_changes.SaveOptions { mode: 0o666, overwrite: :nothing }
  file_details.with_parent(path, (folder, name) => {
    file_changes.save_many(batch => batch.stage(folder, name, options, fill))
  })
}

// Returns true if the file that's at `path` is the photo.
pub fn is_at(path: Path, photo: Photo) -> Bool {
  claim if succeeds and result {
    last mirrors.read_hashing returned digest and digest == photo.digest
  }

  mirrors.read_hashing(file_details.open_regular_file(path), _ => {}) == photo.digest
}
