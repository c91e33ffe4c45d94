// The tests that run the real main on a simulated machine are here and in tests/:
//
//     commands/init         init
//     commands/drives       drives, add-drive and retire
//     commands/add          add and list, and storing a lost photo again
//     commands/seal         seal, and the sealing that add does
//     commands/restore      restore
//     commands/report       report
//     commands/scrub        scrub
//     commands/repair       repair
//     commands/rebalance    rebalance
//     commands/rename       rename
//     rules/spares          what a returning drive brings back
//     rules/newest_catalog  which catalog wins, and when it's doubted
//     rules/left_alone      drives that were used apart, or may be another pool's
//     models/               the slow models and generated stories that those tests follow
//     helpers               what several files share, such as starting a pool
//
// A file's own helpers come before its tests. Tests of crashes and failing disks have titles that
// begin with "whatever fails". Tests of a single module are beside it, as pieces.tests is.
import random
import sim
import tasks
import server/scenarios { CommandResult, check_concurrent, remove_file, run_command, start_command }
import ./tests/helpers {
  add_drives, default_settings, expect_restores, holders, link, make_folder, make_read_only, move,
  ok, one_and_one, out_of_date, outlook, parts_on, refused, shoot, start_pool, stripes, unplug,
}
import ./tests/models/history { History, Shape, Steps }
import ./tests/models/swapped { run_with_swap, swap_warning }

pub fn scene(body: fn()) { scenarios.run(main, autostart: false, body) }

test "two commands at once act as if one ran after the other" with scenarios {
  set_time_limit(300s)
  scene(() => {
    start_pool("a=900 b=900", one_and_one)
    shoot("lee", [70])
    shoot("kim", [20])
    _ = ok("add lee lee")
    first = each("p seal", "p restore lee --to out")
    check_concurrent(first, each("p add kim kim", "p seal"), reads: ["p report", "p list lee"])
  })
}

test "a rebalance takes turns with an add or a restore" with scenarios {
  set_time_limit(300s)
  scene(() => {
    start_pool("a=900 b=900", one_and_one)
    shoot("lee", [70])
    shoot("kim", [20])
    _ = ok("add lee lee")
    add_drives("a=1 c=900")
    other = each("p add kim kim", "p restore lee --to out")
    check_concurrent("p rebalance", other, reads: ["p drives"])
  })
}

test "a rename takes turns with an add, a restore or another rename" with scenarios {
  set_time_limit(300s)
  scene(() => {
    start_pool("a=900 b=900", one_and_one)
    shoot("lee", [20, 9])
    _ = ok("add lee lee/0.jpg")
    other = each("p add lee lee/1.jpg", "p restore lee --to out", "p rename lee ada")
    check_concurrent("p rename lee kim", other, reads: ["p report"])
  })
}

test "two restores to one folder act as if one ran after the other" with scenarios {
  set_time_limit(300s)
  scene(() => {
    start_pool("a b", one_and_one)
    for wedding in ["lee", "kim"] {
      shoot(wedding, [9])
      _ = ok("add {wedding} {wedding}")
    }

    second = "p restore {each("kim", "lee")} --to out"
    check_concurrent("p restore lee --to out", second, busy: ["it's busy"])
  })
}

// Mounts the drives in p/media, and gives p a link to each. Either folder then works as the pool.
fn mount_with_links(drives: Str) {
  for drive in drives.words() {
    make_folder("p/media/{drive}")
    link("p/{drive}", to: "media/{drive}")
  }
}

test "a seal through one folder waits for a scrub through another" with scenarios {
  scene(() => {
    mount_with_links("a b c d e f")
    start_pool("a b c d e f", default_settings)
    sizes = List.filled(100, 9)
    shoot("lee", sizes)
    _ = ok("add lee lee")

    // At this file operation, the scrub has read about a third of the mirrors. A seal that didn't
    // wait would remove the rest from under it.
    while_reading = 900
    (scrub, seal) = sim.pause_at_file_operation(
      while_reading,
      9s,
      () => stripes("scrub"),
      _ => run_command("p/media seal"),
    )

    expect_restores("lee", sizes)
    expect scrub == CommandResult { stdout: "checked 300 pieces and mirrors (2.7 kB): 0 damaged\n" }
    expect seal == CommandResult { stdout: "sealed volume 1: 100 photos, 900 B\n" }
  })
}

// Starts a pool with one photo on a and b, and a blank folder for c.
fn start_linked_pool() {
  mount_with_links("a b c")
  start_pool("a=900 b=900", one_and_one)
  shoot("lee", [70])
  shoot("kim", [20])
  _ = ok("add lee lee")
}

test "commands that reach the same drives act in turn, whichever folder each is given"
    with scenarios {
  set_time_limit(300s)
  (first, second) = each(
    ("add kim kim", "rename lee ada"),
    ("restore lee --to out", "seal"),
    ("add-drive c=950", "add kim kim"),
    ("add kim kim", "add-drive c=950"),
  )
  scene(() => {
    start_linked_pool()
    check_concurrent("p {first}", "p/media {second}", reads: ["p report", "p drives"])
  })
}

test "an init takes turns too, though its drives are blank" with scenarios {
  set_time_limit(300s)
  second = each("init --data 1 --parity 1 b=800 a=800", "add kim kim")
  scene(() => {
    mount_with_links("a b")
    shoot("kim", [20])
    check_concurrent("p init --data 1 --parity 1 a=900 b=900", "p/media {second}", reads: [
      "p report", "p drives",
    ])
  })
}

test "commands whose folders share only some drives all finish, and keep each other's photos"
    with scenarios {
  set_time_limit(300s)
  scene(() => {
    // Each of p, p/x and p/x/y has two of the three drives, which is enough for a change.
    for drive in ["a", "b", "c"] { make_folder("p/x/y/media/{drive}") }
    expect run_command("p/x/y/media init --data 1 --parity 1 a b c").exit_code == 0
    folders: List<(Str, Str, Str)> = [
      ("p", "x/y/media", "a b"),
      ("p/x", "y/media", "b c"),
      ("p/x/y", "media", "c a"),
    ]
    for (folder, media, drives) in folders {
      for drive in drives.words() { link("{folder}/{drive}", to: "{media}/{drive}") }
    }

    weddings: List<Str> = ["lee", "kim", "ada"]
    for wedding in weddings { shoot(wedding, [9]) }
    results = simulate(only: [], () => tasks.map([0, 1, 2], at => {
      run_command("{folders[at].0} add {weddings[at]} {weddings[at]}")
    }))

    expect results.all(result => (result.exit_code, result.stderr) == (0, ""))
    link("p/c", to: "x/y/media/c")
    for wedding in weddings { expect_restores(wedding, [9]) }
  })
}

test "a reader waits for no other, and works on drives that can't be written to" with scenarios {
  set_time_limit(300s)
  operation = each(1..=80)
  scene(() => {
    start_linked_pool()
    for drive in ["a", "b"] {
      own = "p/media/{drive}/{drive}.stripes"
      for folder in ["{own}/parts", own, "p/media/{drive}"] { make_read_only(folder) }
    }

    (first, second) = sim.pause_at_file_operation(
      operation,
      1h,
      () => stripes("list lee"),
      _ => start_command("p/media restore lee --to out").wait_for_exit(1m),
    )

    expect first.exit_code == 0 and second is none | some(some(0))
    if operation == 80 { expect second is none }  // So no operation was left out.
  })
}

// Leaves a pool with a sealed photo in the folder `second`, and an empty one in p.
fn start_two_pools() {
  start_pool("a b c d e f", default_settings)
  shoot("kim", [9])
  for command in ["add kim kim", "seal"] { _ = ok(command) }
  move("p", "second")
  start_pool("a=9K b=9K c=9K d=9K e=9K f=9K", default_settings)
}

test "a scrub leaves another pool's drives alone, and goes on without those that left"
    with scenarios {
  scene(() => {
    start_two_pools()
    shoot("lee", List.filled(100, 9))
    _ = ok("add lee lee")

    // At this file operation, the scrub has read about a fifth of the mirrors, so it still has some
    // to read on each drive that leaves.
    while_reading = 700
    result = run_with_swap("scrub", while_reading, ["a", "b", "c"]) else panic("it's still running")
    expect result.exit_code == 1 and result.stdout.ends_with(": 0 damaged\n")
    for drive in ["a", "b", "c"] { expect result.stderr.count(swap_warning(drive)) == 1 }
    expect outlook("lee") == "2 more failures"
    expect_restores("lee", List.filled(100, 9))
  })
}

test "an add puts no photo on another pool's drives, and doesn't count on those that left"
    with scenarios {
  scene(() => {
    start_two_pools()
    shoot("lee", List.filled(20, 9))

    // At this file operation, the add has mirrored six photos, which no saved catalog lists yet.
    while_mirroring = 600
    result = run_with_swap("add lee lee", while_mirroring, ["a", "b", "c"])
      else panic("it's still running")
    expect_restores("lee", List.filled(20, 9))

    // The first photo has all its mirrors on those three.
    expect result.exit_code == 1 and result.stderr.contains("not stored: 0.jpg")
    for drive in ["a", "b", "c"] { expect result.stderr.count(swap_warning(drive)) == 1 }
  })
}

test "whenever drives are swapped under a command, it warns, and neither pool loses anything" (
  first: swapped.Drive,
  others: List<swapped.Drive>,
  seed: u64,
) with scenarios {
  set_time_limit(300s)
  var rng = random.new(seed)
  command = swapped.Command.all[rng.below(swapped.Command.all.size)]

  // The swap is at any early file operation. Readers save no catalog, so they make fewer.
  operation = 1 + rng.below(if command is :restore | :report { 100 } else { 400 })
  scene(() => {
    _ = swapped.expect_swap_is_harmless(command, operation, [first] + others)
  })
}

test "a swap between a move and its read-back isn't taken for a bad write" with scenarios {
  scene(() => {
    // At this file operation, the mirror that's moving from a to c has just got its name on c.
    before_read_back = 365
    expect swapped.expect_swap_is_harmless(:rebalance, before_read_back, [:a, :b, :c])
    expect holders("mirror-000002", "a c") == "a c"  // So the swap came during that move.
  })
}

test "a drive is safe from an add that seals, at whichever point it's swapped in" with scenarios {
  set_time_limit(300s)
  operation = each(1..=500)
  scene(() => {
    was_running = swapped.expect_swap_is_harmless(:add, operation, [:b])
    if operation == 500 { expect not was_running }  // So no operation was left out.
  })
}

test "a restore that loses too many drives on its way doesn't succeed" with scenarios {
  scene(() => {
    start_two_pools()
    for drive in ["a", "b", "c"] { _ = ok("add-drive {drive}=1") }
    shoot("lee", List.filled(20, 9))
    _ = ok("add lee lee")

    // At this file operation, the restore has judged the catalog to be the newest, and has written
    // six photos.
    while_restoring = 300
    result = run_with_swap("restore lee --to out", while_restoring, ["a", "b", "c"])
      else panic("it's still running")
    expect result == CommandResult {
      exit_code: 1,
      stdout: "lee: 20 restored, 0 not restored\n",
      stderr: ["a", "b", "c"].map(drive => swap_warning(drive)).join("")
        + refused(out_of_date).stderr,
    }
  })
}

test "add-drive doesn't take a drive that's swapped for the blank one that it was given"
    with scenarios {
  scene(() => {
    start_two_pools()
    remove_file("second/a/a.stripes/catalog")
    unplug("a")
    make_folder("p/a")

    // At this file operation, the run has found a to be blank, and is first saving the catalog on
    // the others. It has yet to make a's folders.
    before_preparing = 100
    (result, _) = sim.pause_at_file_operation(
      before_preparing,
      1m,
      () => stripes("add-drive a"),
      _ => { move("second/a/a.stripes", "p/a/a.stripes") },
    )

    expect result
      == refused("drive a was swapped in or started during this run, so it's left alone")
    expect parts_on("a") == ["volume-000001"]
  })
}

fn follow_history(shape: Shape, steps: Steps, doomed: [u8]) {
  scene(() => {
    var model = History.start(shape)
    for step in steps { model.follow(step) }
    for wedding in history.Wedding.all { model.expect_true_report(wedding, doomed) }
  })
}

test "through any history, every photo restores, and the report's promise is kept" (
  shape: Shape,
  steps: Steps,
  doomed: List<u8>,
) with scenarios {
  set_time_limit(300s)
  follow_history(shape, steps, doomed)
}

test "with a spare drive and room to spare, every repair in a history succeeds" (
  steps: Steps,
  doomed: List<u8>,
) with scenarios {
  set_time_limit(300s)
  shape = Shape { data: each(2, 3), parity: 2, has_spare: true, capacities: [none; 7] }
  follow_history(shape, steps, doomed)
}

test "a spare adds no margin until a repair has taken it back" with scenarios {
  shape = Shape { data: 2, parity: 2, has_spare: true, capacities: [none; 7] }
  (first, second) = (each(u8(0), 1, 2, 3, 4), each(u8(0), 1, 2, 3, 4))
  follow_history(shape, [:retire(first), :mend, :wipe(second), :put_in_service(first)], [])
}

test "a volume of empty photos loses margin like any other" with scenarios {
  shape = Shape { data: 2, parity: 2, has_spare: true, capacities: [none; 7] }
  follow_history(shape, [:seal, :add(:kim, 0), :seal, :retire(1)], [])
}
