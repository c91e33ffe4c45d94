// Making room, by rebuilding, sealing and moving parts.
import server/scenarios { CommandResult, power_loss, remove_file, write_file }
import ../../main { scene }
import ../helpers {
  add_drives, catalog_path, damage, drive_contents, expect_restores, expect_survives_two_failures,
  holders, make_read_only, ok, outlook, part_path, parts_on, photo, plug_in, refused, shoot,
  start_pool, strange_warning, stripes, two_and_one, unplug,
}
import ../models/balance

fn some_missing(drives: Str) -> CommandResult {
  refused(
    "this needs every drive in service, and some are missing: {drives}. Plug them in, or retire the ones that are gone"
  )
}

test "rebalance is refused, and changes nothing, while a drive in service is missing"
    with scenarios {
  scene(() => {
    start_pool("a=900 b=900 c=900 d=900 e=900")
    unplug("e")
    was = drive_contents("a")
    expect stripes("rebalance") == some_missing("e")
    expect drive_contents("a") == was
    _ = ok("retire e")
    expect ok("rebalance")
      == "0 rebuilt, 0 sealed, 0 moved (0 B)\nroom for 10 more volumes (1.0 kB)\n"
  })
}

test "the room that a seal frees goes to a rebuild before the next seal" with scenarios {
  scene(() => {
    start_pool("a=48 b=900 c=900", two_and_one)
    shoot("lee", [80, 40, 40])
    _ = stripes("add lee lee")

    // That leaves c with room for a new volume's piece of 28, but not for the lost one of 48.
    remove_file(part_path("c", "volume-000001"))
    add_drives("a=104 c=120")
    expect stripes("rebalance") == CommandResult {
      ..refused("a full volume still waits in mirrors, for lack of room"),
      stdout: """
        sealed volume 2: 1 photo, 40 B
        rebuilt piece 2 of volume 1 on c (margin was 0)
        1 rebuilt, 1 sealed, 0 moved (0 B)
        room for 0 more volumes (0 B)

        """,
    }
  })
}

test "a bad mirror that a seal meets is rebuilt before the seal goes on" with scenarios {
  scene(() => {
    start_pool("a=1 b=900 c=900", two_and_one)
    shoot("lee", [40])
    _ = stripes("add lee lee")
    damage(part_path("b", "mirror-000001"), 0)
    add_drives("a=28")
    expect stripes("rebalance") == CommandResult {
      stderr: "stripes: mirror 1 of lee/0.jpg is damaged, on drive b\n",
      stdout: """
        rebuilt mirror 1 of lee/0.jpg on b (margin was 0)
        sealed volume 1: 1 photo, 40 B
        1 rebuilt, 1 sealed, 0 moved (0 B)
        room for 0 more volumes (0 B)

        """,
    }
  })
}

test "rebalance tries what's beyond repair once, and names all that's still wrong" with scenarios {
  scene(() => {
    start_pool("a=56 b=900 c=900", two_and_one)
    shoot("lee", [40, 40, 40])
    _ = stripes("add lee lee")
    for drive in ["b", "c"] { damage(part_path(drive, "volume-000001"), 0) }
    _ = stripes("scrub")
    add_drives("a=84")
    result = stripes("rebalance")
    lost = "stripes: volume 1 can't be rebuilt from what's left of it\n"
    expect result.stdout.starts_with("sealed volume 3") and result.stderr.count(lost) == 1

    remove_file(part_path("a", "volume-000002"))
    add_drives("a=50")
    expect stripes("rebalance") == CommandResult {
      exit_code: 1,
      stdout: "0 rebuilt, 0 sealed, 0 moved (0 B)\nroom for 0 more volumes (0 B)\n",
      stderr: lost + """
        stripes: 2 volumes or photos are still short of full margin: 1 for lack of room, and 1 beyond repair
        stripes: drive a is still over its capacity, by 6 B

        """,
    }
  })
}

test "a new drive takes parts from a full one, so that the waiting photos are sealed"
    with scenarios {
  scene(() => {
    start_pool("a=60 b=150 c=150", two_and_one)
    for number in 1..=8 { write_file("card/{number}.jpg", photo("{number}", 20)) }
    write_file("card/9.jpg", "the dress\n")
    added = stripes("add Lee card")
    expect added.exit_code == 0 and added.stderr.contains("run rebalance")
    expect added.stdout == """
      sealed volume 1: 2 photos, 40 B
      sealed volume 2: 2 photos, 40 B
      Lee: 9 added, 0 already stored, 0 not stored

      """

    add_drives("d=200")
    expect stripes("rebalance --limit 1") == CommandResult {
      exit_code: 1,
      stdout: """
        moved piece 3 of volume 1 from a to d
        0 rebuilt, 0 sealed, 1 moved (28 B)
        room for 0 more volumes (0 B)

        """,
      stderr: """
        stripes: a full volume still waits in mirrors, for lack of room
        stripes: the limit left a move undone

        """,
    }

    write_file(part_path("b", "volume-000002"), "rot........................\n")
    expect stripes("rebalance") == CommandResult {
      stdout: """
        rebuilt piece 1 of volume 2 on d (margin was 0)
        sealed volume 3: 2 photos, 40 B
        sealed volume 4: 2 photos, 40 B
        moved piece 3 of volume 2 from a to b
        moved mirror 1 of Lee/9.jpg from b to d
        1 rebuilt, 2 sealed, 2 moved (38 B)
        room for 2 more volumes (80 B)

        """,
      stderr: "stripes: piece 1 of volume 2 is damaged, on drive b\n",
    }

    expect ok("drives") == """
      DRIVE  STATE   USED  FREE
      a      ok      28 B  32 B
      b      ok     112 B  38 B
      c      ok      94 B  56 B
      d      ok     122 B  78 B
      room for 2 more volumes (80 B)

      """

    write_file(catalog_path("d"), "rot\n")
    write_file(part_path("d", "volume-000099"), "another pool's piece\n")
    expect stripes("rebalance")
      == CommandResult { exit_code: 1, stderr: strange_warning("d") + some_missing("d").stderr }
    restored = stripes("restore Lee --to out")
    expect (restored.exit_code, restored.stdout) == (0, "Lee: 9 restored, 0 not restored\n")
  })
}

test "a drive is emptied with no loss of margin, largest part first, but for empty ones"
    with scenarios {
  scene(() => {
    start_pool("a=9000 b=900 c=900 d=900 e=800")
    sizes = [100, 0, 9, 20]
    shoot("lee", sizes)
    _ = ok("add lee lee")
    expect holders("volume-000001", "a b c d e") == "a b d e"
    add_drives("a=1")
    expect stripes("rebalance --limit 0").stdout.starts_with("0 rebuilt, 0 sealed, 0 moved (0 B)")
    expect ok("rebalance --limit 3").starts_with("""
      moved piece 1 of volume 1 from a to c
      moved mirror 1 of lee/3.jpg from a to b
      moved mirror 1 of lee/2.jpg from a to d
      0 rebuilt, 0 sealed, 3 moved (111 B)
      """)

    expect parts_on("a") == ["mirror-000002"]
    expect_survives_two_failures("lee", sizes)
  })
}

test "a drive that fails a write gets no more, and the part goes to the next" with scenarios {
  scene(() => {
    start_pool("a=900 b=900 c=900", two_and_one)
    shoot("lee", [40, 40])
    _ = ok("add lee lee")
    add_drives("a=1 d=950 e=900")
    write_file(part_path("d", "volume-000001.draft/in the way"), "")
    result = stripes("rebalance")
    expect result.exit_code == 0 and result.stderr.count("drive d can't be written to") == 1
    expect parts_on("e") == ["volume-000001", "volume-000002"]
    expect result.stdout.lines().last() == stripes("drives").stdout.lines().last()
  })
}

test "parts still move off a drive that can't be written to" with scenarios {
  scene(() => {
    start_pool("a=900 b=900 c=900", two_and_one)
    shoot("lee", [40])
    _ = ok("add lee lee")
    add_drives("a=1 d=900")
    make_read_only("p/a/a.stripes")
    result = stripes("rebalance")
    expect result.exit_code == 0 and result.stderr.starts_with("stripes: drive a can't be written")
    expect holders("volume-000001", "a b c d") == "b c d"
  })
}

test "what's beyond repair stays put, and a drive that's just full isn't over its capacity"
    with scenarios {
  scene(() => {
    start_pool("a=900 b=900 c=900", two_and_one)
    shoot("lee", [40])
    _ = ok("add lee lee")
    add_drives("a=28")
    expect ok("rebalance").starts_with("0 rebuilt, 0 sealed, 0 moved")

    for drive in ["b", "c"] { remove_file(part_path(drive, "volume-000001")) }
    add_drives("d=900")
    expect stripes("rebalance").stdout.starts_with("0 rebuilt, 0 sealed, 0 moved")
    expect holders("volume-000001", "a b c d") == "a"
  })
}

test "however a pool is filled and harmed, rebalance does just what its model does" (
  shape: balance.Shape,
  steps: balance.Steps,
) with scenarios {
  set_time_limit(300s)
  scene(() => balance.expect_same_as_model(shape, steps))
}

test "whatever fails during a rebalance, no margin is lost, and the moves it printed are kept"
    with scenarios {
  set_time_limit(300s)
  scene(() => {
    start_pool("a=9000 b=900 c=900 d=900")
    shoot("lee", [100, 5])
    _ = ok("add lee lee")
    add_drives("a=1 e=950")
    result = simulate(() => stripes("rebalance"))
    power_loss()
    expect_survives_two_failures("lee", [100, 5])

    if result.stderr.contains("e can't be written to: piece 1 of volume 1 didn't read back") {
      expect parts_on("a").has("volume-000001") and not result.stdout.contains(" to e\n")
    }

    // A power cut may bring a removed file back, so what counts is where the catalog has each part.
    expect stripes("scrub").exit_code == 0  // A read that failed has marked its part as damaged.
    again = ok("rebalance")
    for part in ["piece 1 of volume 1", "mirror 1 of lee/1.jpg"] {
      if result.stdout.contains("moved {part} from a") {
        expect not again.contains("{part} from a")
      }
    }

    _ = ok("retire a")
    expect outlook("lee") == "2 more failures"
    expect_survives_two_failures("lee", [100, 5])
  })
}

test "whatever fails while a rebalance rebuilds and seals, nothing more is lost" with scenarios {
  set_time_limit(300s)
  scene(() => {
    start_pool("a=82 b=900 c=900 d=900")
    shoot("lee", [100, 100])
    _ = stripes("add lee lee")
    remove_file(part_path("b", "volume-000001"))
    add_drives("e=82")
    _ = simulate(() => stripes("rebalance"))
    power_loss()
    unplug("c")
    expect_restores("lee", [100, 100])

    plug_in("c")
    _ = stripes("scrub")
    expect stripes("rebalance").exit_code == 0
    expect not stripes("list lee").stdout.contains("mirrors")
    expect_survives_two_failures("lee", [100, 100])
  })
}
