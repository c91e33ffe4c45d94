// The command that stores new photos.
import cli
import io
import ./album { Album }
import ./catalog { Item, Photo }
import ./drive { WriteFailed }
import ./losses
import ./messages { Refusal, room_advice, say, warn }
import ./mirrors
import ./pool { Pool }
import ./sealing
import ./sources { Source }
import ./spread

type Outcome = added(bytes: Size) | already_stored

// A photo that the pool has taken, or had already.
data Receipt { name: Text, outcome: Outcome }

// Returns true if every photo is now stored.
pub fn add(take pool: Pool, wedding: Str, named: [cli.File]) -> Bool {
  var skipped = 0
  found = sources.gather(named, cause => {
    warn("not stored: {cause.unquoted()}")
    skipped += 1
  })

  receipts = add_photos(edit pool, wedding, found)
  stored = commit_and_confirm(edit pool, wedding, receipts)

  added = stored.count(receipt => receipt.outcome is :added(_))
  not_stored = skipped + found.size - stored.size
  say("{wedding}: {added} added, {stored.size - added} already stored, {not_stored} not stored")
  not_stored == 0
}

// Seals each volume as it fills. It warns of each photo that it returns no receipt for.
fn add_photos(edit pool: Pool, wedding: Str, found: [Source]) -> List<Receipt> {
  unreadable = losses.find_unreadable(edit pool, wedding, Set.of(found.map(source => source.name)))
  var lost = losses.lost_photos(pool, wedding, unreadable)
  var album = Album.of(pool.catalog, wedding), receipts = List<Receipt>()
  var can_seal = true, waiting = sealing.waiting_bytes(pool)
  for source in found {
    outcome = add_photo(edit pool, edit album, edit lost, wedding, source) catch e {
      match e {
        Refusal(refusal) => warn("not stored: {source.name}: {refusal.message}")
        io.Error(cause) => warn("not stored: {cause.unquoted()}")
      }

      continue
    }

    receipts.push(Receipt { name: source.name, outcome })
    if outcome is :added(size) { waiting += size }
    if can_seal and waiting >= pool.catalog.settings.volume_size {
      can_seal = sealing.seal_volumes(edit pool, even_unfilled: false)
      waiting = sealing.waiting_bytes(pool)
    }
  }

  receipts
}

// Saves the catalog, and returns the receipts that still hold. A photo may have no sound mirror
// after all, if sealing found damage or its drives have left. It warns of each of those.
fn commit_and_confirm(edit pool: Pool, wedding: Str, receipts: [Receipt]) -> List<Receipt> {
  added = receipts.filter(receipt => receipt.outcome is :added(_))
  already = receipts.filter(receipt => receipt.outcome is :already_stored)

  // A photo that was named twice is already stored by this run, so it has yet to be read.
  named_twice = names_of(added).intersection(names_of(already))
  unreadable = losses.find_unreadable(edit pool, wedding, named_twice)
  pool.commit()
  pool.drop_departed()

  lost = losses.lost_photos(pool, wedding, unreadable)
  var confirmed = List<Receipt>()
  for receipt in added + already {
    if lost.has(receipt.name) {
      warn("not stored: {receipt.name}: its mirrors are missing or damaged. Add it again")
    } else {
      confirmed.push(receipt)
    }
  }

  confirmed
}

fn names_of(receipts: [Receipt]) -> Set<Text> { Set.of(receipts.map(receipt => receipt.name)) }

// A photo that's in `lost` is stored again, and taken out of it.
fn add_photo(
  edit pool: Pool,
  edit album: Album,
  edit lost: Set<Text>,
  wedding: Str,
  source: Source,
) -> Outcome {
  file = io.open(source.path)
  if album.clashes_with(source.name) {
    fail Refusal { message: "a photo and a folder can't have the same name" }
  }

  if album.digests.get(source.name) is some(digest) {
    if mirrors.read_hashing(file, _ => {}) != digest {
      fail Refusal { message: "the wedding has a different photo by that name" }
    }

    if not lost.has(source.name) { return :already_stored }
  }

  item = mirror(edit pool, file, wedding, source.name)
  if lost.has(source.name) {
    if album.digests[source.name] != item.photos[0].digest { fail file.error(:changed) }
    _ = lost.swap_remove(source.name)
    pool.catalog.add_again(item)
  } else {
    pool.catalog.add_mirrored(item)
  }

  album.add(item.photos[0])
  pool.note_all_written(item)
  :added(item.size())
}

// Writes a photo's mirrors, and tries other drives for as long as one of them fails.
fn mirror(edit pool: Pool, file: io.File, wedding: Str, name: Str) -> Item {
  size = file.size()
  count = pool.catalog.settings.mirrors()
  number = pool.catalog.photos_added + 1
  loop {
    homes = spread.place(pool.rooms(), count, size)
      else fail Refusal { message: "fewer than {count} drives have room for it. {room_advice}" }
    digest = mirrors.write(
      pool.drives,
      file,
      size,
      homes,
      catalog.Kind.mirror.file_name(number),
    ) catch WriteFailed(failure) {
      pool.stop_writing_to(failure.drive, failure.why)
      continue
    }

    photo = Photo { wedding, name, size, digest }
    return Item { kind: :mirror, number, photos: [photo], spread: homes }
  }
}
