// Moving a sound part to a drive that has more space.
import io
import ./catalog { Item }
import ./drive { Draft, WriteFailed }
import ./messages { say }
import ./mirrors { BadMirror }
import ./pieces
import ./pool { Pool }
import ./spread { DriveName, Room }

// A part, by its item's file name and its number. Unlike a position, that outlasts a seal.
pub type PartId = (Text, Size)

// `position` is that of the part's item in the catalog.
pub data Move { position: Size, part: Size, size: Int, target: DriveName }

// The part isn't empty and hasn't moved yet, its item has its full margin, and the target has no
// part of that.
spec fn may_move(pool: Pool, move: Move, moved: Set<PartId>) -> Bool {
  pool.catalog.items.get(move.position) is some(item)
    and move.part < item.spread.homes.size
    and move.size > 0
    and not moved.has((item.file_name(), move.part))
    and pool.margin_of(item) >= pool.catalog.settings.code.parity
    and not item.spread.uses_drive(move.target)
}

// Chooses the next part to move, of those that aren't in `moved`.
pub fn next_move(pool: Pool, moved: Set<PartId>) -> Move? {
  claim if result is some(move) { may_move(pool, move, moved) }

  rooms = pool.rooms(even_unwritable: true)
  targets = rooms.filter(room => pool.is_writable(room.drive))
  in_order =
    pool.catalog.drives.filter_map(each => rooms.first_where(room => room.drive == each.name))
  for source in in_order.sorted_by(room => room.free) {
    if largest_move(pool, source, targets, moved) is some(move) { return move }
  }

  none
}

// Finds the largest part on a drive that's worth moving. The catalog has the oldest items first.
fn largest_move(pool: Pool, source: Room, targets: [Room], moved: Set<PartId>) -> Move? {
  claim if result is some(move) { may_move(pool, move, moved) }

  var best: Move? = none
  for position, item in pool.catalog.items {
    part = item.spread.part_on(source.drive) else continue
    size = pool.part_size(item)
    if size <= (best?.size else 0) { continue }
    target = item.spread.better_room(targets, size, source.free) else continue
    if pool.margin(item) >= pool.catalog.settings.code.parity
        and not moved.has((item.file_name(), part)) {
      best = Move { position, part, size, target: target.drive }
    }
  }

  best
}

// Returns false if the part has to stay, because it's damaged or its target has failed. The caller
// then has to commit, which saves the damage and clears the copy away.
pub fn move_part(edit pool: Pool, move: Move) -> Bool {
  // A sweep leaves the part on its old drive for as long as the catalog has it there. That's until
  // its copy has been made durable, and has then been read back from the target.
  claim before catalog.Catalog.rehome(_, at, part, target) {
    (at, part, target) == (move.position, move.part, move.target)
      and last Pool.is_intact_on(_, checked, part, target) returned true
      and checked.file_name() == (old pool).catalog.items[at].file_name()
  }

  claim before Pool.is_intact_on(_, _, _, _) {
    io.File.sync returned _ and io.Folder.rename returned _
  }

  claim before Draft.new(_, drive, _) { drive == move.target }

  // A move is saved before it's printed.
  claim before Pool.commit(_) { catalog.Catalog.rehome returned _ }
  claim before say(_) { Pool.commit returned _ }

  Move { position, part, target, .. } = move
  item = copy pool.catalog.items[position]
  is_sound = copy_part(pool, item, part, target) catch WriteFailed(failure) {
    pool.stop_writing_to(failure.drive, failure.why)
    return false
  }

  if not is_sound {
    pool.mark_damaged(position, part)
    return false
  }

  if not pool.is_intact_on(item, part, target) {
    pool.stop_writing_to(target, "{item.part_title(part)} didn't read back")
    return false
  }

  pool.catalog.rehome(position, part, target)
  pool.note_written(item, target)
  pool.commit()  // Its sweep is what removes the part from its old drive.
  say("moved {item.part_title(part)} from {item.spread.homes[part].drive} to {target}")
  true
}

// Checks the part as it's read, and returns false if it's damaged.
fn copy_part(pool: Pool, item: Item, part: Size, target: Str) -> Bool {
  draft = Draft.new(pool.drives, target, item.file_name())
  match item.kind {
    :mirror => {
      from = item.spread.homes[part].drive
      mirrors.read(pool.drives, item, from, chunk => draft.add(chunk)) catch BadMirror(_) {
        return false
      }
    }
    :volume => if not pieces.copy_to(pool.drives, pool.layout(item), item, part, draft) {
      return false
    }
  }

  draft.finish()
  true
}
