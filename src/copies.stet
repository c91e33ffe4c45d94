// Finding the newest of the catalog's copies. The drives have the only ones, so a pool needs
// nothing from the computer that they were last plugged into.
import io
import ./catalog { Catalog, Photo }
import ./drive { Drives }
import ./messages { Refusal }
import ./spread { DriveName }

// One version of the catalog, and the drives that have a whole copy of it.
pub data Version { catalog: Catalog, drives: List<DriveName> }

// Returns the versions that can be read, newest first. A copy that's missing or damaged is left
// out, and the pool decides whether too many were. One that can't be read may be sound, and may
// list anything, so `on_unreadable` is given its folder's name.
pub fn read_versions<E>(drives: Drives, on_unreadable: fn(Str, io.Error) fails E) -> List<Version> {
  for name, cause in drives.unopened { on_unreadable(name, cause) }
  var by_bytes = Map<List<u8>, Version>()
  for name in drives.names() {
    saved = drives.read_catalog(name) catch cause {
      if cause.reason is not :missing { on_unreadable(name, cause) }
      continue
    }

    if edit by_bytes.get(saved) is some(version) {
      version.drives.push(name)
    } else if catalog.from_copy(saved) is some(found) {
      by_bytes[saved] = Version { catalog: found, drives: [name] }
    }
  }

  versions =
    by_bytes.values().sorted_by(version => (-version.catalog.version, -version.catalog.reserved))
  for version in versions {
    if version.catalog.pool_id != versions[0].catalog.pool_id {
      fail Refusal {
        message: "the drives {versions[0].drives[0]} and {version.drives[0]} are from different pools",
      }
    }
  }

  versions
}

// Returns the version that follows a catalog's. It doesn't depend on the clock, so a run that has
// read a catalog knows what a crash may have left of the next, on a drive that's now unplugged.
pub fn next_version(current: Catalog) -> Int {
  claim result > current.version

  max(current.version + 1, current.reserved)
}

// Chooses a run's first version. It follows the clock where it can, so that of two sets of drives
// that were used apart, the last to be used is the newest.
pub fn first_version(seen: [Version], now: Moment) -> Int {
  // Whatever the clock says, it outranks each copy that was read, and the version after that.
  claim every each in seen {
    result > each.catalog.version and result > next_version(each.catalog)
  }

  var first = now.micros()
  for each in seen { first = max(first, next_version(each.catalog) + 1) }
  first
}

// Returns what `newest` may call the wedding of a photo that this version lists. There's one
// answer, unless this version has a rename that `newest` lacks, as after a crash. Then the photo
// may have come from either of that rename's weddings.
pub fn Version.names_in(self, newest: Catalog, wedding: Str) -> List<Text> {
  var common = 0
  while @catalog.renames.get(common) is some(rename) and newest.renames.get(common) == rename {
    common += 1
  }

  var names: List<Text> = [wedding]
  for forgotten in reverse @catalog.renames[common..] {
    if names.has(forgotten.to) { names.push_unique(forgotten.from) }
  }

  for missed in newest.renames[common..] {
    for edit name in names {
      if name == missed.from { name = missed.to }
    }
  }

  names
}

// Returns the photos that this version lists and `newest` doesn't.
pub fn Version.photos_missing_from(self, newest: Catalog) -> List<Photo> {
  known = Set.of(newest.items.flat_map(item => item.photos.map(photo => photo.identity())))
  @catalog.items.flat_map(item => item.photos.filter(photo => {
    not @names_in(newest, photo.wedding)
      .any(wedding => known.has(Photo { ..photo, wedding }.identity()))
  }))
}

// Returns the drives whose copy isn't just an older version of `newest`: it has a photo that
// `newest` lacks, or the drive was retired by a run that hadn't seen it.
pub fn Version.diverged_drives(self, newest: Catalog) -> List<DriveName> {
  if not @photos_missing_from(newest).is_empty() { return @drives }

  @drives.filter(name => newest.drives.any(each => {
    each.name == name and each.retired_after is some(seen) and seen < @catalog.version
  }))
}

// Returns the pieces, as a position in `newest` and a number, whose drive has another piece in that
// file by its own copy. That's so of an earlier disk with the name of the one that replaced it.
pub fn Version.mistaken_pieces(self, newest: Catalog) -> List<(Size, Size)> {
  spreads = Map.of(
    @catalog.items.filter(item => item.kind is :volume),
    volume => (volume.file_name(), volume.spread),
  )

  var mistaken = List<(Size, Size)>()
  for position, item in newest.items {
    was = spreads.get(item.file_name()) else continue
    for piece, home in item.spread.homes {
      if @drives.has(home.drive) and not was.allows(piece, home.drive) {
        mistaken.push((position, piece))
      }
    }
  }

  mistaken
}
