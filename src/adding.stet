// The command that stores new photos.
import cli
import io
import ./catalog { Digest, Item, Photo }
import ./drive { WriteFailed }
import ./messages { Refusal, room_advice, say, warn }
import ./mirrors
import ./pool { Pool }
import ./scrubbing
import ./sealing
import ./sources { Source }
import ./spread

// The names that a wedding has used, for photos and for the folders that they're in. `lost` are the
// photos that the pool can't count on restoring.
pub type Album {
  pub readonly digests: Map<Text, Digest> = Map(),
  folders: Set<Text> = Set(),
  lost: Set<Text> = Set(),
}

pub fn Album.of(pool: Pool, wedding: Str) -> Album {
  var album = Album {}
  for item in pool.catalog.items {
    photos = item.photos_of(wedding)
    for photo in photos { album.add(photo) }
    if not photos.is_empty() and pool.margin(item) < 0 {
      album.lost.extend(photos.map(photo => photo.name))
    }
  }

  album
}

// Like `Album.of`, but any of `names` that isn't lost has just been read, and is exact.
fn read_album(edit pool: Pool, wedding: Str, names: Set<Text>) -> Album {
  unreadable = scrubbing.find_unreadable(edit pool, wedding, names)
  var album = Album.of(pool, wedding)
  album.lost.extend(unreadable)
  album
}

// For a/b/c, these are a and a/b.
fn folders_of(name: Str) -> List<Text> {
  var folders = List<Text>()
  for at, byte in name.bytes {
    if byte == '/' { folders.push(name[..at]) }
  }

  folders
}

fn Album.add(edit self, photo: Photo) {
  @digests[photo.name] = photo.digest
  @folders.extend(folders_of(photo.name))
}

// A file and a folder with one name couldn't both be restored.
pub fn Album.clashes_with(self, name: Str) -> Bool {
  @folders.has(name) or folders_of(name).any(folder => @digests.has(folder))
}

// Returns true if every photo is now stored.
pub fn add(take pool: Pool, wedding: Str, named: [cli.File]) -> Bool {
  var added = List<Text>(), already = List<Text>(), skipped = 0
  found = sources.gather(named, cause => {
    warn("not stored: {cause.unquoted()}")
    skipped += 1
  })

  var album = read_album(edit pool, wedding, Set.of(found.map(source => source.name)))
  var can_seal = true, waiting = sealing.waiting_bytes(pool)
  for source in found {
    new_bytes = add_photo(edit pool, edit album, wedding, source) catch e {
      match e {
        Refusal(refusal) => warn("not stored: {source.name}: {refusal.message}")
        io.Error(cause) => warn("not stored: {cause.unquoted()}")
      }

      skipped += 1
      continue
    }

    if new_bytes is none { already.push(source.name) } else { added.push(source.name) }
    waiting += new_bytes else 0
    if can_seal and waiting >= pool.catalog.settings.volume_size {
      can_seal = sealing.seal_volumes(edit pool, even_unfilled: false)
      waiting = sealing.waiting_bytes(pool)
    }
  }

  // A photo that was named twice is already stored by this run, so it has yet to be read.
  unreadable =
    scrubbing.find_unreadable(edit pool, wedding, Set.of(added).intersection(Set.of(already)))
  pool.commit()

  // A photo may have no sound mirror after all, if sealing found damage or its drives have left.
  pool.drop_departed()
  lost = Album.of(pool, wedding).lost.union(Set.of(unreadable))
  for name in (added + already).filter(name => lost.has(name)) {
    warn("not stored: {name}: its mirrors are missing or damaged. Add it again")
    skipped += 1
  }

  added.retain(name => not lost.has(name))
  already.retain(name => not lost.has(name))
  say("{wedding}: {added.size} added, {already.size} already stored, {skipped} not stored")
  skipped == 0
}

// Returns the photo's size, or none if the pool had it already. One that's lost is stored again.
fn add_photo(edit pool: Pool, edit album: Album, wedding: Str, source: Source) -> Size? {
  file = io.open(source.path)
  if album.clashes_with(source.name) {
    fail Refusal { message: "a photo and a folder can't have the same name" }
  }

  if album.digests.get(source.name) is some(digest) {
    if mirrors.read_hashing(file, _ => {}) != digest {
      fail Refusal { message: "the wedding has a different photo by that name" }
    }

    if not album.lost.has(source.name) { return none }
  }

  item = mirror(edit pool, file, wedding, source.name)
  if album.lost.has(source.name) {
    if album.digests[source.name] != item.photos[0].digest { fail file.error(:changed) }
    _ = album.lost.swap_remove(source.name)
    pool.catalog.add_again(item)
  } else {
    pool.catalog.add_mirrored(item)
  }

  album.add(item.photos[0])
  pool.note_all_written(item)
  item.size()
}

// Writes a photo's mirrors, and tries other drives for as long as one of them fails.
fn mirror(edit pool: Pool, file: io.File, wedding: Str, name: Str) -> Item {
  size = file.size()
  count = pool.catalog.settings.mirrors()
  number = pool.catalog.photos_added + 1
  loop {
    homes = spread.place(pool.rooms(), count, size)
      else fail Refusal { message: "fewer than {count} drives have room for it. {room_advice}" }
    digest = mirrors.write(
      pool.drives,
      file,
      size,
      homes,
      catalog.Kind.mirror.file_name(number),
    ) catch WriteFailed(failure) {
      pool.stop_writing_to(failure.drive, failure.why)
      continue
    }

    photo = Photo { wedding, name, size, digest }
    return Item { kind: :mirror, number, photos: [photo], spread: homes }
  }
}
