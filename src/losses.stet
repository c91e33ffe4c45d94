// Finding which of a wedding's photos the pool can't count on restoring.
import ./catalog { Photo }
import ./pieces { Reader, TooFewPieces }
import ./pool { Pool }

// Returns the names of the lost photos: those that have too few sound parts now, and those that
// `find_unreadable` has found.
pub fn lost_photos(pool: Pool, wedding: Str, unreadable: [Text]) -> Set<Text> {
  var lost = Set.of(unreadable)
  for item in pool.catalog.items {
    photos = item.photos_of(wedding)
    if not photos.is_empty() and pool.margin(item) < 0 {
      lost.extend(photos.map(photo => photo.name))
    }
  }

  lost
}

// Reads these photos of a wedding as a restore would, and marks the damage that it meets. Returns
// those that didn't give their exact bytes. It passes over any that already count as lost.
pub fn find_unreadable(edit pool: Pool, wedding: Str, names: Set<Text>) -> List<Text> {
  var unreadable = List<Text>()
  for position in 0..pool.catalog.items.size {
    wanted = pool.catalog.items[position].photos_of(wedding).filter(photo => names.has(photo.name))
    if wanted.is_empty() or pool.margin(pool.catalog.items[position]) < 0 { continue }
    exact = match pool.catalog.items[position].kind {
      :mirror => read_mirrored(edit pool, position)
      :volume => read_sealed(edit pool, position, Set.of(wanted))
    }

    unreadable.extend(wanted.filter(photo => not exact.has(photo)).map(photo => photo.name))
  }

  unreadable
}

// Returns the item's photo, if one of the mirrors that the pool counts on is exact.
fn read_mirrored(edit pool: Pool, position: Size) -> Set<Photo> {
  parts = pool.counted_parts(pool.catalog.items[position])
  is_exact = parts.any(part => pool.check_and_mark(position, part) is :intact)
  if is_exact { Set.of(pool.catalog.items[position].photos) } else { Set() }
}

// Returns those of `wanted` that the volume gives exactly.
fn read_sealed(edit pool: Pool, position: Size, wanted: Set<Photo>) -> Set<Photo> {
  volume = copy pool.catalog.items[position]
  var reader = Reader.new(pool.drives, pool.layout(volume), volume), exact = Set<Photo>(), at = 0
  for photo in volume.photos {
    if wanted.has(photo) {
      is_exact = (reader.digest_of(at, photo.size) == photo.digest) catch TooFewPieces(_) { false }
      if is_exact { exact.add(photo) }
    }

    at += photo.size
  }

  for piece in 0..volume.spread.homes.size {
    if reader.damaged.has(piece) or not reader.is_open(piece) {
      _ = pool.mark_unless_departed(position, piece)
    }
  }

  exact
}
