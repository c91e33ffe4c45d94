// The command that copies photos back out. It changes nothing in the pool.
import file_details
import io
import sha256 { Sha256 }
import ./catalog { Item, Photo }
import ./messages { Refusal, say, warn }
import ./mirrors { BadMirror }
import ./pieces { Reader, TooFewPieces }
import ./pool { Pool }

type Job { wedding: Text, names: Set<Text>, folder: Path, restored: Int = 0, failed: Int = 0 }

// With no names, it's the whole wedding.
fn Job.wants(self, photo: Photo) -> Bool {
  photo.wedding == @wedding
    and not photo.is_replaced
    and (@names.is_empty() or @names.has(photo.name))
}

// Returns true if every photo that was asked for is now in the folder.
pub fn restore(pool: Pool, wedding: Str, names: [Text], folder: Path) -> Bool {
  known =
    Set.of(pool.catalog.items.flat_map(item => item.photos_of(wedding)).map(photo => photo.name))
  if known.is_empty() {
    fail Refusal { message: "there's no wedding called {wedding}" }
  }

  if names.first_where(name => not known.has(name)) is some(name) {
    fail Refusal { message: "{wedding} has no photo called {name}" }
  }

  io.make_folders(folder)
  var job = Job { wedding, names: Set.of(names), folder }
  for item in pool.catalog.items {
    if not item.photos.any(photo => job.wants(photo)) { continue }
    match item.kind {
      :mirror => job.restore_photo(item.photos[0], path => save_from_mirrors(pool, item, path))
      :volume => job.restore_volume(pool, item)
    }
  }

  say("{wedding}: {job.restored} restored, {job.failed} not restored")
  job.failed == 0
}

fn Job.restore_volume(edit self, pool: Pool, volume: Item) {
  var reader = Reader.new(pool.root, pool.layout(volume), volume), at = 0
  for photo in volume.photos {
    if @wants(photo) {
      @restore_photo(photo, path => save_from_pieces(edit reader, at, photo, path))
    }

    at += photo.size
  }

  for piece in reader.damaged { warn_of_bad_part(volume, piece) }
}

// A file that's already there is never replaced. If it's the same photo, it counts as restored.
fn Job.restore_photo(edit self, photo: Photo, save: fn(Path) fails Refusal | io.Error) {
  {
    path = inside(@folder, photo.name)
    if photo.name.cut_last('/') is (parent, some(_)) { io.make_folders(inside(@folder, parent)) }
    if not io.exists(path) {
      save(path)
    } else if mirrors.read_hashing(file_details.open_regular_file(path), _ => {}) != photo.digest {
      fail Refusal { message: "a different file is in the way" }
    }
  } catch e {
    why = match e {
      Refusal(refusal) => refusal.message
      io.Error(cause) => cause.unquoted()
    }

    warn("not restored: {photo.name}: {why}")
    @failed += 1
    return
  }

  @restored += 1
}

fn inside(folder: Path, name: Str) -> Path {
  folder.inside(name) else fail Refusal { message: "its name would lead out of the folder" }
}

// A save that fails leaves no file, so a wrong photo never gets its name.
fn save_from_mirrors(pool: Pool, item: Item, path: Path) {
  for part, home in item.spread.homes {
    io.save_with(path, add => mirrors.read(pool.root, item, part, add)) catch BadMirror(_) {
      if pool.holders(item).has(home.drive) { warn_of_bad_part(item, part) }
      continue
    }

    return
  }

  fail Refusal { message: "all of its mirrors are missing or damaged" }
}

fn save_from_pieces(edit reader: Reader, at: Size, photo: Photo, path: Path) {
  io.save_with(path, add => {
    var hash = Sha256.new()
    reader.read(at, photo.size, chunk => {
      hash.add(chunk)
      add(chunk)
    })

    if hash.digest() != photo.digest { fail TooFewPieces {} }
  }) catch TooFewPieces(_) {
    fail Refusal { message: "too many of its pieces are missing or damaged" }
  }
}

fn warn_of_bad_part(item: Item, part: Size) {
  warn("{item.damage_text(part)}. Run scrub and repair")
}
