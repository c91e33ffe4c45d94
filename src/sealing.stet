// Turning mirrored photos into a sealed volume.
import ./catalog { Item }
import ./drive { WriteFailed }
import ./layout { Layout }
import ./messages { Refusal, room_advice, say, size_text, warn }
import ./mirrors { BadMirror }
import ./pieces
import ./pool { Pool }
import ./spread

pub fn seal_all(take pool: Pool) -> Bool {
  is_sealed = seal_volumes(edit pool, even_unfilled: true)
  pool.commit()
  unreadable = pool.catalog.items.filter(item => item.kind is :mirror and pool.margin(item) < 0)
  for item in unreadable { warn("not sealed: {item.title()} has no sound mirror") }
  is_sealed and unreadable.is_empty()
}

// Seals every volume that's full, and with `even_unfilled` the rest of the photos too. Returns
// false if one has to stay in mirrors.
pub fn seal_volumes(edit pool: Pool, even_unfilled: Bool) -> Bool {
  var are_mirrors_checked = false
  loop {
    match seal_next(edit pool, even_unfilled, edit are_mirrors_checked) {
      :sealed | :try_again => {}
      :none_waiting => return true
      :not_verified => return false
      :no_room => {
        count = pool.catalog.settings.code.pieces()
        warn(
          "photos stay in mirrors for now: fewer than {count} drives have room for a piece. {room_advice}"
        )
        return false
      }
    }
  }
}

pub type Attempt = sealed | try_again | none_waiting | no_room | not_verified

data NoRoom {}

// Makes one attempt at the next volume. It's worth another after a bad mirror or a failed write.
pub fn seal_next(edit pool: Pool, even_unfilled: Bool, edit are_mirrors_checked: Bool) -> Attempt {
  claim catalog.Catalog.seal.calls.size <= 1
  claim if succeeds and result is :none_waiting | :no_room { identical(pool, old pool) }

  batch = next_batch(pool, even_unfilled) else return :none_waiting
  volume = write_volume(pool, batch) catch e {
    match e {
      WriteFailed(failure) => pool.stop_writing_to(failure.drive, failure.why)
      BadMirror(bad) => {
        position = pool.catalog.position_of(:mirror, bad.number)
        part =
          pool.catalog.items[position].spread.part_on(bad.drive) else panic("a seal reads no spare")
        _ = pool.mark_unless_departed(position, part)
        if not are_mirrors_checked { check_mirrors(edit pool) }
        are_mirrors_checked = true
      }
      NoRoom(_) => return :no_room
      Refusal(refusal) => {
        warn("photos stay in mirrors for now: {refusal.message}")
        return :not_verified
      }
    }

    return :try_again
  }

  pool.catalog.seal(volume)
  pool.note_all_written(volume)
  pool.commit()
  say(
    "sealed {volume.title()}: {volume.photos.size.with_noun("photo", "photos")}, {size_text(volume.size())}"
  )
  :sealed
}

// A drive with one bad mirror may have many, and the volume would be begun again for each.
fn check_mirrors(edit pool: Pool) {
  for position in 0..pool.catalog.items.size {
    if pool.catalog.items[position].kind is not :mirror { continue }
    for part in pool.counted_parts(pool.catalog.items[position]) {
      _ = pool.check_and_mark(position, part)
    }
  }
}

// A photo that has no sound mirror is passed over, so that it doesn't hold up the others.
fn can_be_sealed(pool: Pool, item: Item) -> Bool { item.kind is :mirror and pool.margin(item) >= 0 }

// Returns the size of the photos that are waiting for a volume.
pub fn waiting_bytes(pool: Pool) -> Int {
  pool.catalog.items.sum(item => if can_be_sealed(pool, item) { item.size() } else { 0 })
}

pub fn has_full_volume(pool: Pool) -> Bool {
  waiting_bytes(pool) >= pool.catalog.settings.volume_size
}

// Returns the oldest mirrored photos that fill a volume.
fn next_batch(pool: Pool, even_unfilled: Bool) -> List<Item>? {
  var batch = List<Item>(), size = 0
  for item in pool.catalog.items {
    if can_be_sealed(pool, item) {
      batch.push(item)
      size += item.size()
      if size >= pool.catalog.settings.volume_size { return batch }
    }
  }

  if even_unfilled and not batch.is_empty() { batch } else { none }
}

// Returns the volume only once its pieces have been read back and verified.
fn write_volume(pool: Pool, batch: [Item]) -> Item {
  // It's verified in the place and with the layout that later commands will read it by.
  claim if succeeds {
    last pieces.verify(pool.drives, pool.layout(result), result) returned true
  }

  number = pool.catalog.volumes_sealed + 1
  photos = batch.flat_map(item => item.photos)
  layout = Layout.of(pool.catalog, number, photos)
  homes = spread.place(pool.rooms(), layout.code.pieces(), layout.file_size()) else fail NoRoom {}
  volume = Item { kind: :volume, number, photos, spread: homes }

  var writer = pieces.Writer.new(pool.drives, layout, volume)
  for item in batch {
    holders = pool.holders(item)
    source = item.spread.homes.first_where(home => home.is_sound(holders))
      else panic("a photo in the batch has a sound mirror")
    mirrors.read(pool.drives, item, source.drive, chunk => writer.add(chunk))
  }

  writer.finish()
  if not pieces.verify(pool.drives, layout, volume) {
    fail Refusal { message: "the pieces of {volume.title()} don't give its photos back" }
  }

  volume
}
