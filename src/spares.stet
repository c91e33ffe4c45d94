// A spare is a mirror or a piece on a drive where the catalog doesn't list it, as when the drive
// has come back after a repair. It adds no margin until a repair takes it back.
import ./catalog { Item }
import ./pieces
import ./pool { Pool }
import ./spread { DriveName }

// Finds the spares on a drive that's just been attached, so that tidying keeps those that are
// needed.
pub fn survey(edit pool: Pool, name: Str) {
  for position in pool.spare_positions(name) {
    item = copy pool.catalog.items[position]
    margin = pool.margin(item)
    if margin >= pool.catalog.settings.code.parity { continue }
    piece = which_piece(pool, item, name) else {
      pool.note_spare(name, item, List.filled_by(item.spread.homes.size, part => Size(part)))
      continue
    }

    pool.note_spare(name, item, [piece])

    // With no margin, silent damage to its replacement would leave the spare as the only hope.
    is_counted_on = pool.counted_parts(item).has(piece)
    if margin <= 0 and is_counted_on and not pool.is_intact(item, piece) {
      pool.mark_damaged(position, piece)
    }
  }
}

// Returns none if the spare could be any part, as a mirror can, or a piece that can't be read.
fn which_piece(pool: Pool, item: Item, name: Str) -> Size? {
  if item.kind is :mirror { return none }
  file = pool.drives.open_part(name, item.file_name()) catch _ { return none }
  pieces.identify(file, pool.layout(item))
}

// Returns a lost or damaged part that a drive has a sound spare for, and that drive.
pub fn find_sound(pool: Pool, item: Item) -> (Size, DriveName)? {
  for each in pool.catalog.drives {
    if not pool.is_writable(each.name) { continue }
    for part in pool.needed_from(each.name, item) {
      if pool.is_intact_on(item, part, each.name) { return (part, each.name) }
    }
  }

  none
}
