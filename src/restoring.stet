// The command that copies photos back out. It changes nothing in the pool.
import io
import ./catalog { Item, Photo }
import ./exact_file { WrongBytes }
import ./messages { Refusal, no_such_wedding, say, warn }
import ./mirrors { BadMirror }
import ./pieces { Reader, TooFewPieces }
import ./pool { Pool, warn_of_damage }

type Job { wedding: Text, names: Set<Text>, folder: Path, restored: Int = 0, failed: Int = 0 }

// With no names, it's the whole wedding.
fn Job.wants(self, photo: Photo) -> Bool {
  photo.wedding == @wedding
    and not photo.is_replaced
    and (@names.is_empty() or @names.has(photo.name))
}

// The photo has been saved in the folder under its own name, or was found there.
spec fn is_delivered(folder: Path, photo: Photo) -> Bool {
  folder.inside(photo.name) is some(path)
    and (exact_file.save(path, photo) returned _ or exact_file.is_at(path, photo) returned true)
}

spec fn Job.has_delivered(self, photos: [Photo]) -> Bool {
  every photo in photos { not @wants(photo) or is_delivered(@folder, photo) }
}

// Returns true if every photo that was asked for is in the folder.
pub fn restore(pool: Pool, wedding: Str, names: [Text], folder: Path) -> Bool {
  // No file is written but one that's checked, and that has the name of the photo that it is.
  claim never uses files except [files.read, io.make_folders, exact_file.save]
  claim before exact_file.save(path, photo, _) { folder.inside(photo.name) == path }

  // If any photo is left out, the result says so.
  claim if succeeds and result {
    every item in pool.catalog.items {
      every photo in item.photos {
        if photo.wedding == wedding
            and not photo.is_replaced
            and (names.is_empty() or names.has(photo.name)) {
          is_delivered(folder, photo)
        }
      }
    }
  }

  // That includes one that's on the drives, but isn't in this catalog.
  claim if succeeds and result {
    every photo in pool.stranded.keys() {
      photo.wedding != wedding or not (names.is_empty() or names.has(photo.name))
    }
  }

  listed = pool.catalog.items.flat_map(item => item.photos_of(wedding))
  stranded = pool.stranded.keys().filter(photo => photo.wedding == wedding)
  known = Set.of((listed + stranded).map(photo => photo.name))
  if known.is_empty() { fail no_such_wedding(wedding) }

  if names.first_where(name => not known.has(name)) is some(name) {
    fail Refusal { message: "{wedding} has no photo called {name}" }
  }

  io.make_folders(folder)
  var job = Job { wedding, names: Set.of(names), folder }
  spec order = job
  for position, item in pool.catalog.items {
    invariant job.is_later_than(order)

    // Until one fails, every photo that was asked for so far is in the folder.
    invariant job.failed > 0
      or every done in pool.catalog.items[..position] { order.has_delivered(done.photos) }

    if not item.photos.any(photo => job.wants(photo)) { continue }
    match item.kind {
      :mirror => job.restore_mirrored(pool, item)
      :volume => job.restore_volume(pool, item)
    }
  }

  left_out = stranded.filter(photo => names.is_empty() or job.names.has(photo.name))
  for photo in left_out {
    warn("not restored: {photo.name}: only an older catalog lists it")
  }

  failed = job.failed + left_out.size
  say("{wedding}: {job.restored} restored, {failed} not restored")
  failed == 0
}

spec fn Job.is_later_than(self, was: Job) -> Bool {
  identical(self, Job { ..was, restored: @restored, failed: @failed }) and @failed >= was.failed
}

fn Job.restore_mirrored(edit self, pool: Pool, item: Item) {
  claim @is_later_than(old self)
  claim @failed > old @failed or (old self).has_delivered(item.photos)

  for photo in item.photos {
    if @wants(photo) {
      @restore_photo(photo, path => save_from_mirrors(pool, item, photo, path))
    }
  }
}

fn Job.restore_volume(edit self, pool: Pool, volume: Item) {
  claim @is_later_than(old self)
  claim @failed > old @failed or (old self).has_delivered(volume.photos)

  // Each photo is read from where `pieces.verify` found it.
  claim before save_from_pieces(_, from, photo, _) {
    any number in 0..volume.photos.size {
      photo == volume.photos[number] and from == volume.photos[..number].sum(each => each.size)
    }
  }

  var reader = pool.reader_with_spares(volume), at = 0
  for number, photo in volume.photos {
    invariant @failed > old @failed or (old self).has_delivered(volume.photos[..number])

    if @wants(photo) {
      @restore_photo(photo, path => save_from_pieces(edit reader, at, photo, path))
    }

    at += photo.size
  }

  for piece in reader.damaged { warn_of_damage(volume, piece) }
}

// A file that's already there is never replaced. If it's the same photo, it counts as restored.
fn Job.restore_photo(edit self, photo: Photo, save: fn(Path) fails Refusal | io.Error) {
  {
    path = inside(@folder, photo.name)
    if photo.name.cut_last('/') is (parent, some(_)) { io.make_folders(inside(@folder, parent)) }
    var is_there = io.exists(path)
    if not is_there {
      save(path) catch io.Error { reason: :exists, .. } { is_there = true }
    }

    if is_there and not exact_file.is_at(path, photo) {
      fail Refusal { message: "a different file is in the way" }
    }
  } catch e {
    why = match e {
      Refusal(refusal) => refusal.message
      io.Error(cause) => cause.unquoted()
    }

    warn("not restored: {photo.name}: {why}")
    @failed += 1
    return
  }

  @restored += 1
}

fn inside(folder: Path, name: Str) -> Path {
  folder.inside(name) else fail Refusal { message: "its name would lead out of the folder" }
}

fn save_from_mirrors(pool: Pool, item: Item, photo: Photo, path: Path) {
  claim if succeeds { exact_file.save(path, photo) returned _ }

  for from in pool.mirror_sources(item) {
    exact_file.save(
      path,
      photo,
      add => mirrors.read_unchecked(pool.drives, item, from, add),
    ) catch e {
      match e {
        BadMirror(_) | WrongBytes(_) => if item.spread.part_on(from) is some(part)
            and pool.holders(item).has(from) {
          warn_of_damage(item, part)
        }
        io.Error(cause) => fail cause
      }

      continue
    }

    return
  }

  fail Refusal { message: "all of its mirrors are missing or damaged" }
}

fn save_from_pieces(edit reader: Reader, at: Size, photo: Photo, path: Path) {
  claim if succeeds { exact_file.save(path, photo) returned _ }

  exact_file.save(path, photo, add => reader.read(at, photo.size, add)) catch e {
    match e {
      TooFewPieces(_) | WrongBytes(_) => fail Refusal {
        message: "too many of its pieces are missing or damaged",
      }
      io.Error(cause) => fail cause
    }
  }
}
