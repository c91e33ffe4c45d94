// The command that rebuilds lost and damaged parts.
//
// It rebuilds one part at a time, always for the item that then has the least margin. So an item
// that has lost two is read twice, but no time or space goes to one while another is nearer to
// loss.
import ./catalog { Item }
import ./drive { Draft, WriteFailed }
import ./messages { say, warn }
import ./mirrors { BadMirror }
import ./pieces { Reader }
import ./pool { Pool }
import ./scrubbing
import ./spread { DriveName }

// An item that's short of its full margin, by its position in the catalog.
data Patient { position: Size, margin: Int }

type Outcome = rebuilt | try_again | no_room | beyond_repair

// Returns true if everything has its full margin again. `limit` is the most parts to rebuild.
pub fn repair(take pool: Pool, limit: Size?) -> Bool {
  // No item is worked on while one with less margin is waiting.
  claim before rebuild_one_part(_, chosen) {
    last most_endangered(queue) returned some(first)
      and queue[first].position == chosen
      and queue.all(other => queue[first].margin <= other.margin)
  }

  full_margin = pool.catalog.settings.code.parity
  var waiting = List<Patient>(), rebuilt = 0, without_room = 0, lost = 0
  for position, item in pool.catalog.items {
    margin = pool.margin(item)
    if margin < full_margin { waiting.push(Patient { position, margin }) }
  }

  while limit != rebuilt {
    next = most_endangered(waiting) else break
    position = waiting[next].position
    outcome = rebuild_one_part(edit pool, position)
    waiting[next].margin = pool.margin(pool.catalog.items[position])
    match outcome {
      :rebuilt => rebuilt += 1
      :try_again => {}
      :no_room => without_room += 1
      :beyond_repair => lost += 1
    }

    if outcome is :no_room | :beyond_repair or waiting[next].margin == full_margin {
      _ = waiting.remove(next)
    }
  }

  pool.commit()
  if without_room > 0 {
    warn("no drive has a place for what some volumes or photos lack. Add a drive")
  }

  remaining = waiting.size + without_room
  say("{rebuilt} rebuilt, {remaining} still short of full margin, {lost} beyond repair")
  remaining + lost == 0
}

// Of those with equal margins, the oldest goes first.
fn most_endangered(waiting: [Patient]) -> Size? {
  claim (result is none) == waiting.is_empty()
  claim if result is some(first) {
    first < waiting.size and waiting.all(other => waiting[first].margin <= other.margin)
  }

  waiting.find_min_by(patient => patient.margin)
}

fn rebuild_one_part(edit pool: Pool, position: Size) -> Outcome {
  item = copy pool.catalog.items[position]
  margin = pool.margin(item)
  (part, target) = choose_target(pool, item) else return :no_room

  var damaged = List<Int>()
  is_written = write_part(pool, item, part, target, edit damaged) catch WriteFailed(failure) {
    pool.stop_writing_to(failure.drive, failure.why)
    return :try_again
  }

  holders = pool.holders(item)
  for source in damaged {
    if item.spread.homes[source].is_sound(holders) { pool.note_damage(position, source) }
  }

  if not is_written {
    warn("{item.title()} can't be rebuilt from what's left of it")
    return :beyond_repair
  }

  var moved = copy item
  moved.spread.rehome(part, target)
  if not scrubbing.is_intact(pool, moved, part) {
    pool.stop_writing_to(target, "{item.part_title(part)} didn't read back")
    if item.spread.homes[part].drive == target { pool.note_damage(position, part) }
    return :try_again
  }

  pool.catalog.rehome(position, part, target)
  pool.note_written(moved, part)
  pool.commit()
  say("rebuilt {item.part_title(part)} on {target} (margin was {margin})")
  :rebuilt
}

// Returns the first lost or damaged part that some drive has a place for, and that drive.
fn choose_target(pool: Pool, item: Item) -> (Size, DriveName)? {
  holders = pool.holders(item)
  size = pool.part_size(item)
  for part, home in item.spread.homes {
    if home.is_sound(holders) { continue }
    rooms = pool.rooms(replacing: item.file_name())
    if item.spread.roomiest(rooms, part, size) is some(room) { return (part, room.drive) }
  }

  none
}

// Writes a part from what's left of its item, or returns false if that's too little. It adds the
// parts that it finds to be bad to `damaged`.
fn write_part(pool: Pool, item: Item, part: Size, target: Str, edit damaged: List<Int>) -> Bool {
  match item.kind {
    :mirror => {
      for source in 0..item.spread.homes.size {
        draft = Draft.new(pool.root, target, item.file_name())
        mirrors.read(pool.root, item, source, chunk => draft.add(chunk)) catch BadMirror(_) {
          damaged.push(source)
          continue
        }

        draft.finish()
        return true
      }

      false
    }
    :volume => {
      draft = Draft.new(pool.root, target, item.file_name())
      var reader = Reader.new(pool.root, pool.layout(item), item)
      is_whole = reader.rebuild(part, draft)
      damaged.extend(reader.damaged.keys())
      if is_whole { draft.finish() }
      is_whole
    }
  }
}
