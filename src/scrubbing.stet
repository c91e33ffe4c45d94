// Looking for silent damage, in the whole pool or in some photos.
import ./catalog { Item, Photo }
import ./messages { say, size_text, warn }
import ./pieces { Reader, TooFewPieces }
import ./pool { Pool }

// Checks every part on the attached drives, and records what it finds. A part that failed before
// and passes now, as after a loose cable, is sound again. Returns true if all were there and sound.
pub fn scrub(take pool: Pool) -> Bool {
  var checked = 0, bytes = 0, bad = 0
  for position in 0..pool.catalog.items.size {
    item = copy pool.catalog.items[position]
    for part, home in item.spread.homes {
      if not pool.is_attached(home.drive) { continue }
      match pool.check_and_mark(position, part) {
        :intact => pool.catalog.set_damaged(position, part, false)
        :damaged => bad += 1
        :departed => continue
      }

      checked += 1
      bytes += pool.part_size(item)
    }

    // A scrub takes hours, so one that's stopped keeps what it has found.
    if pool.catalog.items[position].spread != item.spread { pool.commit() }
  }

  pool.drop_departed()
  for name in pool.missing_drives() { warn("drive {name} is missing, and wasn't checked") }
  say("checked {checked} pieces and mirrors ({size_text(bytes)}): {bad} damaged")
  bad == 0 and pool.missing_drives().is_empty()
}

// Reads these photos of a wedding as a restore would, and marks the damage that it meets. Returns
// those that didn't give their exact bytes. It passes over any that already count as lost.
pub fn find_unreadable(edit pool: Pool, wedding: Str, names: Set<Text>) -> List<Text> {
  var unreadable = List<Text>()
  for position in 0..pool.catalog.items.size {
    wanted = pool.catalog.items[position].photos_of(wedding).filter(photo => names.has(photo.name))
    if wanted.is_empty() or pool.margin(pool.catalog.items[position]) < 0 { continue }
    exact = match pool.catalog.items[position].kind {
      :mirror => read_mirrored(edit pool, position)
      :volume => read_sealed(edit pool, position, Set.of(wanted))
    }

    unreadable.extend(wanted.filter(photo => not exact.has(photo)).map(photo => photo.name))
  }

  unreadable
}

// Returns the item's photo, if one of the mirrors that the pool counts on is exact.
fn read_mirrored(edit pool: Pool, position: Size) -> Set<Photo> {
  parts = pool.counted_parts(pool.catalog.items[position])
  is_exact = parts.any(part => pool.check_and_mark(position, part) is :intact)
  if is_exact { Set.of(pool.catalog.items[position].photos) } else { Set() }
}

// Returns those of `wanted` that the volume gives exactly.
fn read_sealed(edit pool: Pool, position: Size, wanted: Set<Photo>) -> Set<Photo> {
  volume = copy pool.catalog.items[position]
  var reader = Reader.new(pool.drives, pool.layout(volume), volume), exact = Set<Photo>(), at = 0
  for photo in volume.photos {
    if wanted.has(photo) {
      is_exact = (reader.digest_of(at, photo.size) == photo.digest) catch TooFewPieces(_) { false }
      if is_exact { exact.add(photo) }
    }

    at += photo.size
  }

  for piece in 0..volume.spread.homes.size {
    if reader.damaged.has(piece) or not reader.is_open(piece) {
      _ = pool.mark_unless_departed(position, piece)
    }
  }

  exact
}
