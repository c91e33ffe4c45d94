// Opening a pool: choosing its catalog, and judging which drives to let in.
part of pool

// Readers share the pool, and any other run waits for its turn.
fn open(root: Path, is_read_only: Bool, taking_back: DriveName? = none) -> Pool {
  drives = Drives.hold(root, is_read_only)
  var unreadable = Map<DriveName, Text>()
  versions = copies.read_versions(drives, (name, cause) => unreadable[name] = cause.unquoted())
  newest = versions.first() else fail Refusal {
    message: "no drive here has a catalog. Plug one in, or start a pool with init",
  }

  var pool = Pool.new(drives, newest.catalog)
  pool.unreadable = unreadable
  pool.taking_back = taking_back
  pool.catalog_copies = newest.drives.size
  if not is_read_only {
    pool.catalog.reserved = copies.first_version(versions, Clock.now())
  }

  for version in versions[1..] {
    pool.diverged.extend(version.diverged_drives(newest.catalog))
    for (position, piece) in version.mistaken_pieces(newest.catalog) {
      pool.catalog.set_damaged(position, piece, true)
    }

    stranded = version.photos_missing_from(newest.catalog).filter(photo => not photo.is_replaced)
    if stranded.is_empty() { continue }
    for photo in stranded {
      names = version.names_in(newest.catalog, photo.wedding)
      pool.stranded.extend(names.map(wedding => Photo { ..photo, wedding }))
    }

    warn(
      "the catalog on {version.drives.join(", ")} has {stranded.size.with_noun("photo", "photos")} that the newest lacks. To get such photos, restore without the newer drives"
    )
  }

  for each in newest.catalog.drives {
    if each.is_retired() { continue }
    has_catalog = versions.any(version => version.drives.has(each.name))
    pool.attach(each.name, has_catalog) catch e {
      match e {
        Refusal(refusal) => warn(refusal.message)
        io.Error(cause) => if cause.reason is not :missing {
          warn("drive {each.name} can't be read: {cause.unquoted()}")
        }
      }

      continue
    }

    if not has_catalog { warn("drive {each.name} has no sound copy of the catalog") }
  }

  pool
}

pub fn open_to_read(root: Path) -> Pool { open(root, is_read_only: true) }

// The commit finishes whatever an earlier run left half done, so that nothing is built on a catalog
// that only one drive has. `retiring` are drives that are given up, and so aren't waited for.
// `taking_back` is a drive that may be tidied, even if it may be another pool's.
pub fn open_to_change(
  root: Path,
  retiring: [DriveName] = [],
  taking_back: DriveName? = none,
  needs_every_drive: Bool = false,
) -> Pool {
  // The run's first version is announced before it's used. Or a crash could leave it on one drive,
  // unknown to later runs, and it could outrank their work when that drive came back.
  claim before Pool.commit(_) { Pool.save_catalog returned _ }

  var pool = open(root, is_read_only: false, taking_back)
  version = pool.catalog.version
  for name in retiring {
    edit retired = pool.catalog.drives.first_where(each => each.name == name)
      else fail Refusal { message: "the pool has no drive called {name}" }
    retired.retired_after = retired.retired_after else version
    _ = pool.attached.swap_remove(name)
  }

  if pool.catalog.drives_in_service() == 0 { fail Refusal { message: "a pool needs a drive" } }
  if needs_every_drive and not pool.missing_drives().is_empty() {
    fail Refusal {
      message: "this needs every drive in service, and some are missing: {pool.missing_drives().join(", ")}. Plug them in, or retire the ones that are gone",
    }
  }

  if not pool.has_newest_catalog() or pool.attached.size < pool.copies_needed() {
    fail Refusal {
      message: "too many drives are missing to change the pool. Plug them in, or retire the ones that are gone",
    }
  }

  for name in pool.attached.keys() { pool.survey_spares(name) }
  pool.save_catalog()
  pool.commit()
  pool
}

// Every commit reaches one more drive than there are parity pieces. So unless that many copies are
// unseen, the last commit is among those that were read.
pub fn Pool.has_newest_catalog(self) -> Bool {
  seen = @attached.count((_, attached) => attached.has_catalog)
  @catalog.drives_in_service() - seen <= @catalog.settings.code.parity
}

// A drive that was used apart from the others is kept out, or a commit would sweep its photos away.
// So is one that may have been, or that may be another pool's.
pub fn Pool.attach(edit self, name: Str, has_catalog: Bool) {
  claim if fails { identical(self, old self) }
  claim if succeeds and not has_catalog and @taking_back != name {
    last Drives.list_part_names(_, name) returned files and every file in files {
      not catalog.is_part_name(file) or any item in @catalog.items {
        item.file_name() == file and item.spread.uses_drive(name) and @has_file(name, item)
      }
    }
  }

  if @diverged.has(name) {
    fail Refusal {
      message: "drive {name} has changes that the newest catalog lacks, so it's left alone",
    }
  }

  if @unreadable.get(name) is some(why) {
    fail Refusal { message: "drive {name} is left alone, since its catalog can't be read: {why}" }
  }

  files = @drives.list_parts(name)
  if not has_catalog and @taking_back != name and @holds_strange_parts(name, files) {
    fail Refusal {
      message: "drive {name} has no sound copy of the catalog, and holds mirrors or pieces that this pool doesn't list there, so it's left alone. `add-drive {name}` takes it back, and erases what isn't this pool's",
    }
  }

  @attached[name] = Attached { files, has_catalog }
}

// A part is strange unless the catalog lists it on this drive, at that size. This goes by the names
// that a sweep would see, since `sizes` lacks any that a damaged drive lists but can't find.
fn Pool.holds_strange_parts(self, name: Str, sizes: Map<Text, Int>) -> Bool {
  var listed = Set<Text>()
  for item in @catalog.items {
    invariant every file in listed {
      any each in @catalog.items {
        each.file_name() == file
          and each.spread.uses_drive(name)
          and sizes.get(file) == part_size_of(each, @catalog.settings)
      }
    }

    if item.spread.uses_drive(name) and sizes.get(item.file_name()) == @part_size(item) {
      listed.add(item.file_name())
    }
  }

  @drives.list_part_names(name).any(file => catalog.is_part_name(file) and not listed.has(file))
}
