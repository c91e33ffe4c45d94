// Drives are swapped for another pool's while a command is running.
import random
import sim
import server/scenarios { CommandResult, remove_file }
import ../../main { scene }
import ../helpers {
  default_settings, expect_restores, holders, make_folder, move, ok, out_of_date, outlook, parts_on,
  refused, shoot, start_pool, stripes, unplug,
}
import ../models/swapped { run_with_swap, swap_warning }

// Leaves a pool with a sealed photo in the folder `second`, and an empty one in p.
fn start_two_pools() {
  start_pool("a b c d e f", default_settings)
  shoot("kim", [9])
  for command in ["add kim kim", "seal"] { _ = ok(command) }
  move("p", "second")
  start_pool("a=9K b=9K c=9K d=9K e=9K f=9K", default_settings)
}

test "a scrub leaves another pool's drives alone, and goes on without those that left"
    with scenarios {
  scene(() => {
    start_two_pools()
    shoot("lee", List.filled(100, 9))
    _ = ok("add lee lee")

    // At this file operation, the scrub has read about a fifth of the mirrors, so it still has some
    // to read on each drive that leaves.
    while_reading = 700
    result = run_with_swap("scrub", while_reading, ["a", "b", "c"]) else panic("it's still running")
    expect result.exit_code == 1 and result.stdout.ends_with(": 0 damaged\n")
    for drive in ["a", "b", "c"] { expect result.stderr.count(swap_warning(drive)) == 1 }
    expect outlook("lee") == "2 more failures"
    expect_restores("lee", List.filled(100, 9))
  })
}

test "an add puts no photo on another pool's drives, and doesn't count on those that left"
    with scenarios {
  scene(() => {
    start_two_pools()
    shoot("lee", List.filled(20, 9))

    // At this file operation, the add has mirrored six photos, which no saved catalog lists yet.
    while_mirroring = 600
    result = run_with_swap("add lee lee", while_mirroring, ["a", "b", "c"])
      else panic("it's still running")
    expect_restores("lee", List.filled(20, 9))

    // The first photo has all its mirrors on those three.
    expect result.exit_code == 1 and result.stderr.contains("not stored: 0.jpg")
    for drive in ["a", "b", "c"] { expect result.stderr.count(swap_warning(drive)) == 1 }
  })
}

test "whenever drives are swapped under a command, it warns, and neither pool loses anything" (
  first: swapped.Drive,
  others: List<swapped.Drive>,
  seed: u64,
) with scenarios {
  set_time_limit(300s)
  var rng = random.new(seed)
  command = swapped.Command.all[rng.below(swapped.Command.all.size)]

  // The swap is at any early file operation. Readers save no catalog, so they make fewer.
  operation = 1 + rng.below(if command is :restore | :report { 100 } else { 400 })
  scene(() => {
    _ = swapped.expect_swap_is_harmless(command, operation, [first] + others)
  })
}

test "a swap between a move and its read-back isn't taken for a bad write" with scenarios {
  scene(() => {
    // At this file operation, the mirror that's moving from a to c has just got its name on c.
    before_read_back = 365
    expect swapped.expect_swap_is_harmless(:rebalance, before_read_back, [:a, :b, :c])
    expect holders("mirror-000002", "a c") == "a c"  // So the swap came during that move.
  })
}

test "a drive is safe from an add that seals, at whichever point it's swapped in" with scenarios {
  set_time_limit(300s)
  operation = each(1..=500)
  scene(() => {
    was_running = swapped.expect_swap_is_harmless(:add, operation, [:b])
    if operation == 500 { expect not was_running }  // So no operation was left out.
  })
}

test "a restore that loses too many drives on its way doesn't succeed" with scenarios {
  scene(() => {
    start_two_pools()
    for drive in ["a", "b", "c"] { _ = ok("add-drive {drive}=1") }
    shoot("lee", List.filled(20, 9))
    _ = ok("add lee lee")

    // At this file operation, the restore has judged the catalog to be the newest, and has written
    // six photos.
    while_restoring = 300
    result = run_with_swap("restore lee --to out", while_restoring, ["a", "b", "c"])
      else panic("it's still running")
    expect result == CommandResult {
      exit_code: 1,
      stdout: "lee: 20 restored, 0 not restored\n",
      stderr: ["a", "b", "c"].map(drive => swap_warning(drive)).join("")
        + refused(out_of_date).stderr,
    }
  })
}

test "add-drive doesn't take a drive that's swapped for the blank one that it was given"
    with scenarios {
  scene(() => {
    start_two_pools()
    remove_file("second/a/a.stripes/catalog")
    unplug("a")
    make_folder("p/a")

    // At this file operation, the run has found a to be blank, and is first saving the catalog on
    // the others. It has yet to make a's folders.
    before_preparing = 100
    (result, _) = sim.pause_at_file_operation(
      before_preparing,
      1m,
      () => stripes("add-drive a"),
      _ => { move("second/a/a.stripes", "p/a/a.stripes") },
    )

    expect result
      == refused("drive a was swapped in or started during this run, so it's left alone")
    expect parts_on("a") == ["volume-000001"]
  })
}
