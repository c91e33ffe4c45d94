// The command that gives a wedding's photos to another, which may be new.
import ./adding { Album }
import ./catalog { Photo }
import ./messages { Refusal, say }
import ./pool { Pool }

pub fn rename(take pool: Pool, from: Str, to: Str) {
  photos = pool.catalog.items.flat_map(item => item.photos_of(from))
  if photos.is_empty() { fail Refusal { message: "there's no wedding called {from}" } }
  if from == to {
    fail Refusal { message: "the wedding is already called {to}" }
  }

  refuse_clashes(pool, photos, to)

  pool.catalog.rename(from, to)
  pool.commit()
  say("renamed {from} to {to}: {photos.size.with_noun("photo", "photos")}")
}

// A wedding is restored to one folder, so it only takes the photos that `add` would let in.
fn refuse_clashes(pool: Pool, photos: [Photo], wedding: Str) {
  album = Album.of(pool, wedding)
  for photo in photos {
    if album.clashes_with(photo.name) {
      fail Refusal {
        message: "nothing was renamed: {photo.name} clashes with {wedding}, since a photo and a folder can't have the same name",
      }
    }

    if album.digests.has(photo.name) {
      fail Refusal {
        message: "nothing was renamed: {wedding} has a different photo called {photo.name}",
      }
    }
  }
}
