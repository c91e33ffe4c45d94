// The command that looks for silent damage.
import ./messages { say, size_text, warn }
import ./pool { Pool }

// Checks every part on the attached drives, and records what it finds. A part that failed before
// and passes now, as after a loose cable, is sound again. Returns true if all were there and sound.
pub fn scrub(take pool: Pool) -> Bool {
  var checked = 0, bytes = 0, bad = 0
  for position in 0..pool.catalog.items.size {
    item = copy pool.catalog.items[position]
    for part, home in item.spread.homes {
      if not pool.is_attached(home.drive) { continue }
      match pool.check_and_mark(position, part) {
        :intact => pool.catalog.set_damaged(position, part, false)
        :damaged => bad += 1
        :departed => continue
      }

      checked += 1
      bytes += pool.part_size(item)
    }

    // A scrub takes hours, so one that's stopped keeps what it has found.
    if pool.catalog.items[position].spread != item.spread { pool.commit() }
  }

  pool.drop_departed()
  for name in pool.missing_drives() { warn("drive {name} is missing, and wasn't checked") }
  say("checked {checked} pieces and mirrors ({size_text(bytes)}): {bad} damaged")
  bad == 0 and pool.missing_drives().is_empty()
}
