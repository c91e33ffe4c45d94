// The command that rebuilds lost and damaged parts.
//
// It rebuilds one part at a time, always for the item that then has the least margin. So an item
// that has lost two is read twice, but no time or space goes to one while another is nearer to
// loss.
import ./catalog { Item }
import ./drive { Draft, WriteFailed }
import ./messages { room_advice, say, warn }
import ./mirrors { BadMirror }
import ./pool { Pool, margins_are_kept }
import ./spread { DriveName }

// An item that's short of its full margin, by its position in the catalog. `no_room_in` is the
// catalog's version when no drive had a place for it.
data Patient { position: Size, margin: Int, no_room_in: Int? = none }

type Outcome = rebuilt | try_again | no_room | beyond_repair

spec fn margin_at(pool: Pool, position: Int) -> Int {
  if pool.catalog.items.get(position) is some(item) { pool.margin_of(item) } else { 0 }
}

// This run has tried the item, and found too little to make a part from.
spec fn is_beyond_repair(position: Int) -> Bool {
  any rebuild_one_part(_, tried) returned outcome {
    tried == position and outcome is :beyond_repair
  }
}

// This run has tried the item with this version of the catalog, and found no place for a part.
spec fn found_no_room(position: Int, version: Int) -> Bool {
  any rebuild_one_part(then, tried) returned outcome {
    tried == position and outcome is :no_room and then.catalog.version == version
  }
}

// Any commit may free some room, so a lack of it only counts until the next.
spec fn needs_work(pool: Pool, position: Int) -> Bool {
  margin_at(pool, position) < pool.catalog.settings.code.parity
    and not is_beyond_repair(position)
    and not (last rebuild_one_part(now, _) returned _
      and found_no_room(position, now.catalog.version))
}

// Each item is in the queue at most once, with the margin that it has now.
spec fn is_current(waiting: [Patient], pool: Pool) -> Bool {
  waiting.all_distinct(patient => patient.position) and every patient in waiting {
    patient.position < pool.catalog.items.size
      and patient.margin == margin_at(pool, patient.position)
      and patient.margin < pool.catalog.settings.code.parity
  }
}

// What a round of rebuilding came to. `lost` has the file names of the items that it found to be
// beyond repair, and `waiting` counts the others that it left short of their full margin.
pub data Round { rebuilt: Int, waiting: Int, lost: List<Text>, lacks_room: Bool }

// Returns true if everything has its full margin again. `limit` is the most parts to rebuild.
pub fn repair(take pool: Pool, limit: Size?) -> Bool {
  // All of its work is one round, which passes nothing over.
  claim never uses rebuild_one_part except [rebuild_parts]
  claim rebuild_parts.calls.size <= 1
  claim before rebuild_parts(_, _, given_up) { given_up.is_empty() }

  // Only a limit leaves an item untried, and a success leaves none short of its full margin.
  claim if succeeds {
    last Pool.commit(done) returned _ and every position in 0..done.catalog.items.size {
      (limit is not none or not needs_work(done, position))
        and (not result or margin_at(done, position) >= done.catalog.settings.code.parity)
    }
  }

  round = rebuild_parts(edit pool, limit, given_up: Set())
  spec unsaved = pool
  pool.commit()
  proof margins_are_kept(pool, unsaved, none)
  if round.lacks_room {
    warn("no drive has a place for what some volumes or photos lack. {room_advice}")
  }

  say(
    "{round.rebuilt} rebuilt, {round.waiting} still short of full margin, {round.lost.size} beyond repair"
  )
  round.waiting + round.lost.size == 0
}

spec fn is_among(files: Set<Text>, pool: Pool, position: Int) -> Bool {
  pool.catalog.items.get(position) is some(item) and files.has(item.file_name())
}

// Rebuilds all that it can, up to `limit` parts. It passes over the items whose file names are in
// `given_up`. The caller has to commit, or the last damage that it met may go unsaved.
pub fn rebuild_parts(edit pool: Pool, limit: Size?, given_up: Set<Text>) -> Round {
  // No item is worked on while one with less margin is waiting, and may have room.
  claim before rebuild_one_part(_, chosen) {
    last most_endangered(queue, version) returned some(first)
      and queue[first].position == chosen
      and queue.all(other => other.no_room_in == version or queue[first].margin <= other.margin)
  }

  // That's so of the whole catalog, by the margins that its items have at that moment.
  claim before rebuild_one_part(now, chosen) {
    margin_at(now, chosen) < now.catalog.settings.code.parity
      and every other in 0..now.catalog.items.size {
        if needs_work(now, other) and not is_among(given_up, now, other) {
          margin_at(now, chosen) <= margin_at(now, other)
        }
      }
  }

  // Only a limit leaves an item untried, and the result tells of any that's still short.
  claim if succeeds {
    result.waiting >= 0 and every position in 0..pool.catalog.items.size {
      is_among(given_up, pool, position)
        or ((limit is not none or not needs_work(pool, position))
          and (result.waiting + result.lost.size > 0
            or margin_at(pool, position) >= pool.catalog.settings.code.parity))
    }
  }

  // It only calls an item lost after it has tried that one.
  claim if succeeds {
    every file in result.lost {
      any position, item in pool.catalog.items {
        item.file_name() == file and is_beyond_repair(position)
      }
    }
  }

  full_margin = pool.catalog.settings.code.parity
  var waiting = List<Patient>(), rebuilt = 0, lost = List<Text>()
  for position, item in pool.catalog.items {
    invariant is_current(waiting, pool)
      and every patient in waiting { patient.position < position and patient.no_room_in is none }
    invariant every done in 0..position {
      margin_at(pool, done) >= full_margin
        or is_among(given_up, pool, done)
        or any patient in waiting { patient.position == done }
    }

    margin = pool.margin(item)
    if margin < full_margin and not given_up.has(item.file_name()) {
      waiting.push(Patient { position, margin })
    }
  }

  while limit != rebuilt {
    invariant is_current(waiting, pool) and full_margin == pool.catalog.settings.code.parity
    invariant rebuild_one_part.calls.size == 0
      or (last rebuild_one_part(now, _) returned _ and now.catalog.version == pool.catalog.version)
    invariant every patient in waiting {
      if patient.no_room_in is some(version) { found_no_room(patient.position, version) }
    }

    invariant every each in 0..pool.catalog.items.size {
      margin_at(pool, each) >= full_margin
        or is_among(given_up, pool, each)
        or (any patient in waiting { patient.position == each })
        or (lost.size > 0 and is_beyond_repair(each))
    }

    version = pool.catalog.version
    next = most_endangered(waiting, version) else break
    position = waiting[next].position
    spec was = pool
    outcome = rebuild_one_part(edit pool, position)
    proof margins_are_kept(pool, was, position)
    waiting[next].margin = pool.margin(pool.catalog.items[position])
    match outcome {
      :rebuilt => rebuilt += 1
      :try_again => {}
      :no_room => waiting[next].no_room_in = version
      :beyond_repair => lost.push(pool.catalog.items[position].file_name())
    }

    if outcome is :beyond_repair or waiting[next].margin >= full_margin { _ = waiting.remove(next) }
  }

  lacks_room = waiting.any(patient => patient.no_room_in == pool.catalog.version)
  Round { rebuilt, waiting: waiting.size, lost, lacks_room }
}

// Passes over those that have no room in this version. Of equal margins, the oldest goes first.
fn most_endangered(waiting: [Patient], version: Int) -> Size? {
  claim (result is none) == waiting.all(patient => patient.no_room_in == version)
  claim if result is some(first) {
    first < waiting.size
      and waiting[first].no_room_in != version
      and waiting.all(other => other.no_room_in == version or waiting[first].margin <= other.margin)
  }

  first = try waiting.find_min_by(patient => (patient.no_room_in == version, patient.margin))
  if waiting[first].no_room_in == version { none } else { first }
}

// Takes a sound spare back if there is one, and otherwise writes a part afresh.
fn rebuild_one_part(edit pool: Pool, position: Size) -> Outcome {
  claim pool.keeps_items(old pool, position)
  claim if succeeds and result is :no_room { pool.catalog.version == (old pool).catalog.version }

  // The catalog only counts on a rebuilt part once it has been read back from its new drive.
  claim before catalog.Catalog.rehome(_, at, part, target) {
    at == position
      and last Pool.is_intact_on(_, checked, part, target) returned true
      and checked.file_name() == (old pool).catalog.items[position].file_name()
  }

  item = copy pool.catalog.items[position]
  margin = pool.margin(item)
  spare = pool.find_sound_spare(item)
  (part, target) = (spare else choose_target(pool, item)) else return :no_room

  {
    if spare is not none {
      pool.drives.sync_parts(target)  // It's in place already, and only has to be durable.
    } else if not write_and_mark(edit pool, position, part, target) {
      warn("{item.title()} can't be rebuilt from what's left of it")
      pool.commit()  // This clears the draft away, since another item may need its room.
      return :beyond_repair
    }
  } catch WriteFailed(failure) {
    pool.stop_writing_to(failure.drive, failure.why)
    return :try_again
  }

  if not pool.is_intact_on(item, part, target) {
    pool.stop_writing_to(target, "{item.part_title(part)} didn't read back")
    if item.spread.homes[part].drive == target { pool.mark_damaged(position, part) }
    return :try_again
  }

  pool.catalog.rehome(position, part, target)
  proof catalog.file_names_differ(pool.catalog, position)
  pool.note_written(item, target)
  pool.commit()
  say("rebuilt {item.part_title(part)} on {target} (margin was {margin})")
  :rebuilt
}

// Returns the first lost or damaged part that some drive has a place for, and that drive. A drive
// whose spare is needed for another part has none, since they'd have one name.
fn choose_target(pool: Pool, item: Item) -> (Size, DriveName)? {
  holders = pool.holders(item)
  size = pool.part_size(item)
  for part, home in item.spread.homes {
    if home.is_sound(holders) { continue }
    rooms = pool.rooms(replacing: item.file_name()).filter(room => {
      needed = pool.needed_from(room.drive, item)
      needed.is_empty() or needed.has(part)
    })

    if item.spread.roomiest(rooms, part, size) is some(room) { return (part, room.drive) }
  }

  none
}

// Like `write_part`, and marks the damage that it meets in the parts that the pool counted on.
fn write_and_mark(edit pool: Pool, position: Size, part: Size, target: Str) -> Bool {
  claim pool.keeps_items(old pool, position)

  var damaged = List<Size>()
  is_written = write_part(pool, pool.catalog.items[position], part, target, edit damaged)
  counted = pool.counted_parts(pool.catalog.items[position])
  for source in damaged {
    if counted.has(source) { pool.mark_damaged(position, source) }
  }

  is_written
}

// Writes a part from what's left of its item, or returns false if that's too little. It adds the
// parts that it finds to be bad to `damaged`.
fn write_part(pool: Pool, item: Item, part: Size, target: Str, edit damaged: List<Size>) -> Bool {
  match item.kind {
    :mirror => {
      for source in pool.mirror_sources(item) {
        draft = Draft.new(pool.drives, target, item.file_name())
        mirrors.read(pool.drives, item, source, chunk => draft.add(chunk)) catch BadMirror(_) {
          if item.spread.part_on(source) is some(bad) { damaged.push(bad) }
          continue
        }

        draft.finish()
        return true
      }

      false
    }
    :volume => {
      draft = Draft.new(pool.drives, target, item.file_name())
      var reader = pool.reader_with_spares(item)
      is_whole = reader.rebuild(part, draft)
      damaged.extend(reader.damaged.map(piece => Size(piece)))
      if is_whole { draft.finish() }
      is_whole
    }
  }
}
