// The commands that choose a pool's drives.
import io
import ./catalog { Catalog, Drive, Settings }
import ./copies
import ./drive
import ./messages { Refusal, say }
import ./pool { Pool }

pub fn init(root: Path, settings: Settings, drives: [Drive]) {
  lock = io.lock("{root}/")
  code = settings.code
  if Set.of(drives.map(each => each.name)).size < drives.size {
    fail Refusal { message: "a drive is named twice" }
  }

  if drives.size < code.pieces() {
    fail Refusal {
      message: "{code.data} data and {code.parity} parity pieces need {code.pieces()} drives",
    }
  }

  var first = Catalog { pool_id: Random.bytes(8).load_le64(0), settings, drives }
  if copies.read_versions(root).first()?.catalog is some(found) {
    // The same command may have been cut short, before every drive had its copy.
    if found != (Catalog { ..first, pool_id: found.pool_id, version: found.version }) {
      fail Refusal { message: "there's a pool here already" }
    }

    first = found
  }

  var started = Pool.new(root, lock, first)
  for each in drives {
    drive.prepare(root, each.name, is_new: true)
    started.attach(each.name, has_catalog: false)
  }

  started.commit()
  say(
    "started a pool of {drives.size} drives, with {code.data} data and {code.parity} parity pieces in a volume"
  )
}
