// The commands that choose a pool's drives.
import ./catalog { ByteCount, Catalog, Drive, Settings }
import ./copies
import ./drive { Drives, Overtaken }
import ./messages { Refusal, say, size_text }
import ./pool { Pool }

pub fn init(root: Path, settings: Settings, drives: [Drive]) {
  held = Drives.hold(root, is_read_only: false)
  code = settings.code
  if Set.of(drives.map(each => each.name)).size < drives.size {
    fail Refusal { message: "a drive is named twice" }
  }

  if drives.size < code.pieces() {
    fail Refusal {
      message: "{code.data} data and {code.parity} parity pieces need {code.pieces()} drives",
    }
  }

  var first = Catalog.new(Random.bytes(8).load_le64(0), settings, drives)
  first.reserved = copies.first_version([], Clock.now())
  versions = copies.read_versions(held, (name, cause) => {
    if drives.any(each => each.name == name) { fail cause }
  })

  if versions.first()?.catalog is some(found) {
    // The same command may have been cut short, before every drive had its copy.
    if found.photos_added > 0 or found.settings != settings or found.drives != drives {
      fail Refusal { message: "there's a pool here already" }
    }

    first = found
  }

  var started = Pool.new(held, first)
  for each in drives {
    started.drives.prepare(each.name, is_new: true)
    started.attach(each.name, has_catalog: false)
  }

  started.commit()
  say(
    "started a pool of {drives.size} drives, with {code.data} data and {code.parity} parity pieces in a volume"
  )
}

// This also takes a blank drive in place of one with the same name, takes back one that's retired
// or was left alone for want of a catalog, or changes a capacity.
// With `keeps_capacity`, any that the pool has for that name stays.
pub fn add_drive(root: Path, added: Drive, keeps_capacity: Bool) {
  var opened = pool.open_to_change(root, taking_back: added.name)
  known = opened.catalog.drives.find_where(each => each.name == added.name)
  opened.drives.prepare(added.name, is_new: known is none) catch Overtaken { has_files: true } {
    fail Refusal {
      message: "drive {added.name} was swapped in or started during this run, so it's left alone",
    }
  }

  opened.attach(added.name, has_catalog: false)
  var kept: ByteCount? = none
  if known is some(at) {
    if keeps_capacity { kept = opened.catalog.drives[at].capacity }
    opened.catalog.drives[at] = Drive { ..added, capacity: kept else added.capacity }
  } else {
    opened.catalog.drives.push(added)
  }

  opened.survey_spares(added.name)
  opened.commit()
  ending = kept.map(bytes => ", with its capacity of {size_text(bytes)}") else ""
  say("drive {added.name} is in service{ending}")
}

// Nothing on a retired drive is removed, so a repair can still read it if it's plugged in.
pub fn retire(root: Path, names: [Text]) {
  _opened = pool.open_to_change(root, retiring: names)
  say("retired {names.join(", ")}. Run repair to restore the margin")
}
