// The command that gives a wedding's photos to another, which may be new.
import ./album { Album }
import ./catalog { Photo }
import ./messages { Refusal, no_such_wedding, say }
import ./pool { Pool }

pub fn rename(take pool: Pool, from: Str, to: Str) {
  // The whole rename is made in memory, and then saved as one change. No part is written.
  claim catalog.Catalog.rename.calls.size <= 1 and Pool.commit_or_undo.calls.size <= 1
  claim before Pool.commit_or_undo(_, _) { catalog.Catalog.rename(_, from, to, _) called }
  claim if succeeds { Pool.commit_or_undo returned _ }
  claim never uses files except [files.read, Pool.commit_or_undo]

  photos = pool.catalog.items.flat_map(item => item.photos_of(from))
  if photos.is_empty() { fail no_such_wedding(from) }
  if from == to {
    fail Refusal { message: "the wedding is already called {to}" }
  }

  refuse_clashes(pool, photos, to)

  duplicates = choose_duplicates(pool, from, to)
  was = copy pool.catalog
  pool.catalog.rename(from, to, duplicates)
  pool.commit_or_undo(was)
  say("renamed {from} to {to}: {photos.size.with_noun("photo", "photos")}")
}

// A wedding is restored to one folder, so it only takes the photos that `add` would let in.
fn refuse_clashes(pool: Pool, photos: [Photo], wedding: Str) {
  album = Album.of(pool.catalog, wedding)
  for photo in photos {
    if album.clashes_with(photo.name) {
      fail Refusal {
        message: "nothing was renamed: {photo.name} clashes with {wedding}, since a photo and a folder can't have the same name",
      }
    }

    if album.digests.get(photo.name) is some(digest) and digest != photo.digest {
      fail Refusal {
        message: "nothing was renamed: {wedding} has a different photo called {photo.name}",
      }
    }
  }
}

// A photo, and the position of the item that has it.
data Kept { photo: Photo, position: Size }

fn find_photos(pool: Pool, wedding: Str) -> List<Kept> {
  claim every kept in result { kept.photo.wedding == wedding }

  var found = List<Kept>()
  for position, item in pool.catalog.items {
    for photo in item.photos_of(wedding) { found.push(Kept { photo, position }) }
  }

  found
}

// Of each photo that both weddings have, returns the copy to give up. The one that stays is read
// first, since silent damage to it would otherwise cost the photo.
fn choose_duplicates(pool: Pool, from: Str, to: Str) -> Set<Photo> {
  claim if succeeds {
    every duplicate in result { duplicate.wedding == from or duplicate.wedding == to }
  }

  residents = Map.of(find_photos(pool, to), kept => (kept.photo.name, kept))
  var duplicates = Set<Photo>(), margins = Map<Size, Int>()
  for arrival in find_photos(pool, from) {
    resident = residents.get(arrival.photo.name) else continue
    (first, second) = if is_sealed(pool, arrival) and not is_sealed(pool, resident) {
      (arrival, resident)
    } else {
      (resident, arrival)
    }

    margin = checked_margin(pool, edit margins, first)
    is_second_safer = margin < pool.catalog.settings.code.parity
      and checked_margin(pool, edit margins, second) > margin
    (keeper, duplicate) = if is_second_safer { (second, first) } else { (first, second) }
    if margins[keeper.position] < 0 {
      fail Refusal {
        message: "nothing was renamed: both weddings have {keeper.photo.name}, and both copies may be lost. Plug in any missing drives, or run scrub and add it again",
      }
    }

    duplicates.add(duplicate.photo)
  }

  duplicates
}

fn is_sealed(pool: Pool, kept: Kept) -> Bool { pool.catalog.items[kept.position].kind is :volume }

// Reads an item's parts to find its true margin. Marking the damage is left to a scrub, since other
// weddings may share the item. `margins` remembers the answers, so that a volume is only read once.
fn checked_margin(pool: Pool, edit margins: Map<Size, Int>, kept: Kept) -> Int {
  if margins.get(kept.position) is some(known) { return known }
  item = pool.catalog.items[kept.position]
  intact = pool.counted_parts(item).count(part => pool.check_and_warn(item, part))
  margin = intact - item.needed(pool.catalog.settings)
  margins[kept.position] = margin
  margin
}
