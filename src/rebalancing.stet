// The command that makes room. It only seals when it can't rebuild, and only moves a part when it
// can do neither.
import ./catalog
import ./messages { say, size_text, warn }
import ./moving { PartId }
import ./pool { Pool }
import ./repairing
import ./sealing
import ./space

// The pool is just as the latest round of rebuilding left it. That round had no limit, and only
// passed over what an earlier one had found to be beyond repair.
spec fn is_rebuilt(pool: Pool) -> Bool {
  last repairing.rebuild_parts(left, limit, given_up) returned _
    and identical(pool, left)
    and limit is none
    and every file in given_up { was_lost(file) }
}

spec fn was_lost(file: Text) -> Bool {
  any repairing.rebuild_parts(_, _, _) returned round { round.lost.has(file) }
}

// Returns true if it has left nothing that needs attention. `limit` is the most parts to move.
pub fn rebalance(take pool: Pool, limit: Size?) -> Bool {
  // Nothing is sealed or moved while a part could be rebuilt.
  claim before sealing.seal_next(now, even_unfilled, _) { is_rebuilt(now) and not even_unfilled }
  claim before moving.move_part(now, _) { is_rebuilt(now) }
  claim never uses catalog.Catalog.seal except [sealing.seal_next]

  // It only makes the move that was just chosen.
  claim before moving.move_part(now, move) {
    last moving.next_move(then, _) returned some(chosen) and chosen == move and identical(now, then)
  }

  var rebuilt = 0, sealed = 0, moved = Set<PartId>(), moved_bytes = 0, is_move_left = false
  var given_up = Set<Text>(), can_seal = true, are_mirrors_checked = false

  // Any step may find damage, or free the room that a rebuild needs, so each starts from the top.
  loop {
    invariant every file in given_up { was_lost(file) }

    round = repairing.rebuild_parts(edit pool, limit: none, given_up)
    rebuilt += round.rebuilt
    given_up.extend(round.lost)

    if can_seal {
      attempt = sealing.seal_next(edit pool, even_unfilled: false, edit are_mirrors_checked)
      match attempt {
        :sealed => sealed += 1
        :try_again => pool.commit()  // This saves any damage, and clears the drafts away.
        :not_verified => {
          can_seal = false
          pool.commit()
        }
        :none_waiting | :no_room => {}
      }

      if attempt is not :none_waiting | :no_room { continue }
    }

    move = moving.next_move(pool, moved) else break
    is_move_left = limit == moved.size
    if is_move_left { break }
    if moving.move_part(edit pool, move) {
      moved.add((pool.catalog.items[move.position].file_name(), move.part))
      moved_bytes += move.size
    } else {
      pool.commit()
    }
  }

  pool.commit()
  var problems = problems_of(pool, lost: given_up.size, can_seal)
  if is_move_left { problems.push("the limit left a move undone") }
  for problem in problems { warn(problem) }
  say("{rebuilt} rebuilt, {sealed} sealed, {moved.size} moved ({size_text(moved_bytes)})")
  say(space.room_line(pool.rooms(even_unwritable: true), pool.catalog.settings))
  problems.is_empty()
}

// `lost` counts the items that are beyond repair. Without `can_seal`, a volume has failed to
// verify.
fn problems_of(pool: Pool, lost: Int, can_seal: Bool) -> List<Text> {
  claim if result.is_empty() {
    every item in pool.catalog.items { pool.margin_of(item) >= pool.catalog.settings.code.parity }
  }

  var problems = List<Text>()
  short = pool.catalog.items.count(item => pool.margin(item) < pool.catalog.settings.code.parity)
  if short > 0 {
    subject = short.with_noun("volume or photo is", "volumes or photos are")
    problems.push(
      "{subject} still short of full margin: {short - lost} for lack of room, and {lost} beyond repair"
    )
  }

  if sealing.has_full_volume(pool) {
    why = if can_seal { "for lack of room" } else { "since its pieces didn't verify" }
    problems.push("a full volume still waits in mirrors, {why}")
  }

  for each in pool.catalog.drives {
    if pool.used_bytes(each.name) is some(used) and each.capacity is some(most) and used > most {
      problems.push("drive {each.name} is still over its capacity, by {size_text(used - most)}")
    }
  }

  problems
}
