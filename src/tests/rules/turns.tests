// Commands that run at once take turns, whichever folder each is given.
import sim
import tasks
import server/scenarios { CommandResult, check_concurrent, run_command, start_command }
import ../../main { scene }
import ../helpers {
  add_drives, default_settings, expect_restores, link, make_folder, make_read_only, ok, one_and_one,
  shoot, start_pool, stripes,
}

// Mounts the drives in p/media, and gives p a link to each. Either folder then works as the pool.
fn mount_with_links(drives: Str) {
  for drive in drives.words() {
    make_folder("p/media/{drive}")
    link("p/{drive}", to: "media/{drive}")
  }
}

// Starts a pool with one photo on a and b, and a blank folder for c.
fn start_linked_pool() {
  mount_with_links("a b c")
  start_pool("a=900 b=900", one_and_one)
  shoot("lee", [70])
  shoot("kim", [20])
  _ = ok("add lee lee")
}

test "two commands at once act as if one ran after the other" with scenarios {
  set_time_limit(300s)
  scene(() => {
    start_pool("a=900 b=900", one_and_one)
    shoot("lee", [70])
    shoot("kim", [20])
    _ = ok("add lee lee")
    first = each("p seal", "p restore lee --to out")
    check_concurrent(first, each("p add kim kim", "p seal"), reads: ["p report", "p list lee"])
  })
}

test "a rebalance takes turns with an add or a restore" with scenarios {
  set_time_limit(300s)
  scene(() => {
    start_pool("a=900 b=900", one_and_one)
    shoot("lee", [70])
    shoot("kim", [20])
    _ = ok("add lee lee")
    add_drives("a=1 c=900")
    other = each("p add kim kim", "p restore lee --to out")
    check_concurrent("p rebalance", other, reads: ["p drives"])
  })
}

test "a rename takes turns with an add, a restore or another rename" with scenarios {
  set_time_limit(300s)
  scene(() => {
    start_pool("a=900 b=900", one_and_one)
    shoot("lee", [20, 9])
    _ = ok("add lee lee/0.jpg")
    other = each("p add lee lee/1.jpg", "p restore lee --to out", "p rename lee ada")
    check_concurrent("p rename lee kim", other, reads: ["p report"])
  })
}

test "two restores to one folder act as if one ran after the other" with scenarios {
  set_time_limit(300s)
  scene(() => {
    start_pool("a b", one_and_one)
    for wedding in ["lee", "kim"] {
      shoot(wedding, [9])
      _ = ok("add {wedding} {wedding}")
    }

    second = "p restore {each("kim", "lee")} --to out"
    check_concurrent("p restore lee --to out", second, busy: ["it's busy"])
  })
}

test "a seal through one folder waits for a scrub through another" with scenarios {
  scene(() => {
    mount_with_links("a b c d e f")
    start_pool("a b c d e f", default_settings)
    sizes = List.filled(100, 9)
    shoot("lee", sizes)
    _ = ok("add lee lee")

    // At this file operation, the scrub has read about a third of the mirrors. A seal that didn't
    // wait would remove the rest from under it.
    while_reading = 900
    (scrub, seal) = sim.pause_at_file_operation(
      while_reading,
      9s,
      () => stripes("scrub"),
      _ => run_command("p/media seal"),
    )

    expect_restores("lee", sizes)
    expect scrub == CommandResult { stdout: "checked 300 pieces and mirrors (2.7 kB): 0 damaged\n" }
    expect seal == CommandResult { stdout: "sealed volume 1: 100 photos, 900 B\n" }
  })
}

test "commands that reach the same drives act in turn, whichever folder each is given"
    with scenarios {
  set_time_limit(300s)
  (first, second) = each(
    ("add kim kim", "rename lee ada"),
    ("restore lee --to out", "seal"),
    ("add-drive c=950", "add kim kim"),
    ("add kim kim", "add-drive c=950"),
  )
  scene(() => {
    start_linked_pool()
    check_concurrent("p {first}", "p/media {second}", reads: ["p report", "p drives"])
  })
}

test "an init takes turns too, though its drives are blank" with scenarios {
  set_time_limit(300s)
  second = each("init --data 1 --parity 1 b=800 a=800", "add kim kim")
  scene(() => {
    mount_with_links("a b")
    shoot("kim", [20])
    check_concurrent("p init --data 1 --parity 1 a=900 b=900", "p/media {second}", reads: [
      "p report", "p drives",
    ])
  })
}

test "commands whose folders share only some drives all finish, and keep each other's photos"
    with scenarios {
  set_time_limit(300s)
  scene(() => {
    // Each of p, p/x and p/x/y has two of the three drives, which is enough for a change.
    for drive in ["a", "b", "c"] { make_folder("p/x/y/media/{drive}") }
    expect run_command("p/x/y/media init --data 1 --parity 1 a b c").exit_code == 0
    folders: List<(Str, Str, Str)> = [
      ("p", "x/y/media", "a b"),
      ("p/x", "y/media", "b c"),
      ("p/x/y", "media", "c a"),
    ]
    for (folder, media, drives) in folders {
      for drive in drives.words() { link("{folder}/{drive}", to: "{media}/{drive}") }
    }

    weddings: List<Str> = ["lee", "kim", "ada"]
    for wedding in weddings { shoot(wedding, [9]) }
    results = simulate(only: [], () => tasks.map([0, 1, 2], at => {
      run_command("{folders[at].0} add {weddings[at]} {weddings[at]}")
    }))

    expect results.all(result => (result.exit_code, result.stderr) == (0, ""))
    link("p/c", to: "x/y/media/c")
    for wedding in weddings { expect_restores(wedding, [9]) }
  })
}

test "a reader waits for no other, and works on drives that can't be written to" with scenarios {
  set_time_limit(300s)
  operation = each(1..=80)
  scene(() => {
    start_linked_pool()
    for drive in ["a", "b"] {
      own = "p/media/{drive}/{drive}.stripes"
      for folder in ["{own}/parts", own, "p/media/{drive}"] { make_read_only(folder) }
    }

    (first, second) = sim.pause_at_file_operation(
      operation,
      1h,
      () => stripes("list lee"),
      _ => start_command("p/media restore lee --to out").wait_for_exit(1m),
    )

    expect first.exit_code == 0 and second is none | some(some(0))
    if operation == 80 { expect second is none }  // So no operation was left out.
  })
}
