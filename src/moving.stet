// Moving a sound part to a drive that has more space.
import ./catalog { Item }
import ./drive { Draft, WriteFailed }
import ./messages { say }
import ./mirrors { BadMirror }
import ./pieces
import ./pool { Pool }
import ./scrubbing
import ./spread { DriveName, Room }

// A part, by its item's file name and its number. Unlike a position, that outlasts a seal.
pub type PartId = (Text, Size)

// `position` is that of the part's item in the catalog.
pub data Move { position: Size, part: Size, size: Int, target: DriveName }

// Chooses the next part to move, of those that aren't in `moved`.
pub fn next_move(pool: Pool, moved: Set<PartId>) -> Move? {
  rooms = pool.rooms(even_unwritable: true)
  targets = rooms.filter(room => pool.is_writable(room.drive))
  in_order =
    pool.catalog.drives.filter_map(each => rooms.first_where(room => room.drive == each.name))
  for source in in_order.sorted_by(room => room.free) {
    if largest_move(pool, source, targets, moved) is some(move) { return move }
  }

  none
}

// Finds the largest part on a drive that's worth moving. The catalog has the oldest items first.
fn largest_move(pool: Pool, source: Room, targets: [Room], moved: Set<PartId>) -> Move? {
  var best: Move? = none
  for position, item in pool.catalog.items {
    part = item.spread.homes.find_where(home => home.drive == source.drive) else continue
    size = pool.part_size(item)
    if size <= (best?.size else 0) { continue }
    target = item.spread.better_room(targets, size, source.free) else continue
    if pool.margin(item) >= pool.catalog.settings.code.parity
        and not moved.has((item.file_name(), part)) {
      best = Move { position, part, size, target: target.drive }
    }
  }

  best
}

// Returns false if the part has to stay, because it's damaged or its target has failed. The caller
// then has to commit, which saves the damage and clears the copy away.
pub fn move_part(edit pool: Pool, move: Move) -> Bool {
  Move { position, part, target, .. } = move
  item = copy pool.catalog.items[position]
  is_sound = copy_part(pool, item, part, target) catch WriteFailed(failure) {
    pool.stop_writing_to(failure.drive, failure.why)
    return false
  }

  if not is_sound {
    pool.note_damage(position, part)
    return false
  }

  var moved = copy item
  moved.spread.rehome(part, target)
  if not scrubbing.is_intact(pool, moved, part) {
    pool.stop_writing_to(target, "{item.part_title(part)} didn't read back")
    return false
  }

  pool.catalog.rehome(position, part, target)
  pool.note_written(moved, part)
  pool.commit()  // Its sweep is what removes the part from its old drive.
  say("moved {item.part_title(part)} from {item.spread.homes[part].drive} to {target}")
  true
}

// Checks the part as it's read, and returns false if it's damaged.
fn copy_part(pool: Pool, item: Item, part: Size, target: Str) -> Bool {
  draft = Draft.new(pool.root, target, item.file_name())
  match item.kind {
    :mirror => {
      mirrors.read(pool.root, item, part, chunk => draft.add(chunk)) catch BadMirror(_) {
        return false
      }
    }
    :volume => if not pieces.copy_to(pool.root, pool.layout(item), item, part, draft) {
      return false
    }
  }

  draft.finish()
  true
}
