// A drive is left alone if it was used apart from the rest, or may be another pool's. A strange
// drive has no sound catalog, and holds parts that the pool doesn't list there.
import server/scenarios { CommandResult, main_host, read_file_bytes, remove_file, write_file }
import ../../main { scene }
import ../helpers {
  catalog_path, damage, drive_contents, expect_restores, holders, move, ok, one_and_one,
  out_of_date, part_path, parts_on, plug_in, refused, shoot, start_pool, strange_warning, stripes,
  too_many_missing, unplug,
}
import ../models/apart
import ../models/strange

fn left_alone(drive: Str) -> Text {
  "drive {drive} has changes that the newest catalog lacks, so it's left alone"
}

// Leaves d plugged in, with a photo that the newest catalog lacks.
fn use_d_apart() {
  start_pool("a b c d e f")
  shoot("lee", [9])
  for drive in ["a", "b", "c"] { unplug(drive) }
  _ = ok("retire a b c")
  _ = ok("add lee lee")
  for drive in ["d", "e", "f"] { unplug(drive) }
  for drive in ["a", "b", "c"] { plug_in(drive) }
  _ = ok("retire e f")
  plug_in("d")
}

// Plugs in another pool's a, with a byte of its catalog rotted, in place of this pool's.
fn plug_in_strange_a() {
  start_pool("a b c d")
  shoot("kim", [120, 7])
  _ = ok("add kim kim")
  move("p", "second")
  start_pool("a b c d")
  unplug("a")
  move("second/a", "p/a")
  damage(catalog_path("a"), 30)
}

test "drives from two pools aren't mixed" with scenarios {
  scene(() => {
    start_pool("a b c d")
    move("p", "first")
    start_pool("e f g h")
    move("first/a", "p/a")
    expect stripes("drives") == refused("the drives e and a are from different pools")
  })
}

test "a strange drive, a kept capacity and a doubtful catalog meet in one pool" with scenarios {
  scene(() => {
    for drive in ["a", "b", "c", "d"] { write_file("p/{drive}/label", drive) }
    write_file("card/1.jpg", "the rings\n")
    write_file("card/2.jpg", "the first dance\n")
    start_pool("a=900 b=800 c=500 d=400", one_and_one)
    expect ok("add Lee card") == "Lee: 2 added, 0 already stored, 0 not stored\n"

    write_file(catalog_path("d"), "rot\n")
    write_file(part_path("d", "volume-000007"), "another pool's piece\n")
    expect stripes("add-drive c") == CommandResult {
      stdout: "drive c is in service, with its capacity of 500 B\n",
      stderr: strange_warning("d"),
    }

    expect stripes("drives") == CommandResult {
      stdout: """
        DRIVE  STATE    USED   FREE
        a      ok       26 B  874 B
        b      ok       26 B  774 B
        c      ok        0 B  500 B
        d      missing     -      -
        room for 0 more volumes (0 B)

        """,
      stderr: strange_warning("d"),
    }

    taken = stripes("add-drive d=none")
    expect (taken.exit_code, taken.stdout) == (0, "drive d is in service\n")

    for drive in ["c", "d"] { write_file(catalog_path(drive), "rot\n") }
    standings = "WEDDING  PHOTOS  MIRRORED  SIZE  CAN SURVIVE\nLee           2         2  26 B  1 more failure\n"
    for (command, exit_code, stdout) in [
      ("report", 1, standings),
      ("restore Lee --to all", 1, "Lee: 2 restored, 0 not restored\n"),
      ("restore Lee 2.jpg --to one", 1, "Lee: 1 restored, 0 not restored\n"),
    ] {
      result = stripes(command)
      expect (result.exit_code, result.stdout) == (exit_code, stdout)
      expect result.stderr.contains(out_of_date)
    }
  })
}

test "retiring the wrong drives by mistake erases nothing, and can be undone" with scenarios {
  scene(() => {
    start_pool("a b c d e f")
    shoot("lee", [9])
    for drive in ["e", "f"] { unplug(drive) }
    _ = ok("add lee lee")
    for drive in ["e", "f"] { plug_in(drive) }
    _ = ok("scrub")

    // e and f miss the sealing, and then are all that a run can see.
    for drive in ["e", "f"] { unplug(drive) }
    _ = ok("seal")
    for drive in ["a", "b", "c", "d"] { unplug(drive) }
    for drive in ["e", "f"] { plug_in(drive) }
    _ = ok("retire a b c d")
    for drive in ["a", "b", "c", "d"] { plug_in(drive) }
    expect stripes("add-drive a") == refused(left_alone("a"))

    for drive in ["e", "f"] { unplug(drive) }
    _ = stripes("scrub")
    for drive in ["e", "f"] { plug_in(drive) }
    _ = ok("scrub")
    expect_restores("lee", [9])
  })
}

test "a drive keeps the photos that were added while it was apart from the rest" with scenarios {
  scene(() => {
    use_d_apart()
    expect stripes("scrub").stderr.contains(left_alone("d"))
    expect parts_on("d") == ["mirror-000001"]
  })
}

test "a drive whose catalog can't be read is left alone, in case it has other photos"
    with scenarios {
  scene(() => {
    use_d_apart()
    main_host().edit_disk(disk => disk.denied = [catalog_path("d")])
    warnings = stripes("scrub").stderr
    expect parts_on("d") == ["mirror-000001"]
    expect warnings.contains("drive d is left alone, since its catalog can't be read")
    expect stripes("add-drive d").exit_code == 1
    expect parts_on("d") == ["mirror-000001"]
  })
}

test "whatever fails, a drive that was used apart keeps its catalog and its photos" with scenarios {
  set_time_limit(300s)
  scene(() => {
    use_d_apart()
    was = read_file_bytes(catalog_path("d"))
    _ = simulate(() => stripes("scrub"))
    expect read_file_bytes(catalog_path("d")) == was
    expect parts_on("d") == ["mirror-000001"]
  })
}

test "another pool's drive isn't cleared because its catalog has rotted" with scenarios {
  scene(() => {
    plug_in_strange_a()
    result = stripes("scrub")
    expect parts_on("a") == ["mirror-000002", "volume-000001"]
    expect result.exit_code == 1 and result.stderr.starts_with(strange_warning("a"))

    expect stripes("add-drive a") == CommandResult {
      stdout: "drive a is in service\n",
      stderr: "stripes: drive a has no sound copy of the catalog\n",
    }

    expect parts_on("a").is_empty()
    _ = ok("scrub")
  })
}

test "a drive that's left alone is still read, and can be taken back though it's needed"
    with scenarios {
  scene(() => {
    start_pool("a b", one_and_one)
    shoot("lee", [9])
    _ = ok("add lee lee")
    remove_file(catalog_path("a"))
    write_file(part_path("a", "volume-000007"), "another pool's piece")
    damage(part_path("b", "mirror-000001"), 0)
    expect_restores("lee", [9])

    expect stripes("scrub").stderr == strange_warning("a") + refused(too_many_missing).stderr
    expect stripes("add-drive a").exit_code == 0
    expect parts_on("a") == ["mirror-000001"]
  })
}

test "taking one drive back doesn't touch another, even if it can't do without it" with scenarios {
  scene(() => {
    start_pool("a b c", "--data 1 --parity 2")
    for drive in ["b", "c"] {
      remove_file(catalog_path(drive))
      write_file(part_path(drive, "mirror-000001"), "another pool's photo")
    }

    expect stripes("add-drive b").stderr.ends_with(refused(too_many_missing).stderr)
    expect stripes("retire b c").exit_code == 0
    expect holders("mirror-000001", "a b c") == "b c"
    _ = ok("add-drive b")
    expect holders("mirror-000001", "a b c") == "c"
  })
}

test "a drive that was used apart is taken back by deleting its catalog and naming it"
    with scenarios {
  scene(() => {
    use_d_apart()
    remove_file(catalog_path("d"))
    expect stripes("scrub").stderr.starts_with(strange_warning("d"))
    expect parts_on("d") == ["mirror-000001"]
    expect stripes("add-drive d").exit_code == 0
    expect parts_on("d").is_empty()
  })
}

test "whatever a drive without a catalog holds, it's only taken back unasked if that's listed" (
  drive: strange.DriveLetter,
  loss: strange.Loss,
  edits: strange.Edits,
  commands: strange.Commands,
  is_retired: Bool,
) with scenarios {
  set_time_limit(300s)
  scene(() => strange.expect_only_ours_is_taken(drive.name, loss, edits, commands, is_retired))
}

test "whatever fails, another pool's drive isn't changed" with scenarios {
  set_time_limit(300s)
  scene(() => {
    plug_in_strange_a()
    was = drive_contents("a")
    _ = simulate(() => stripes("scrub"))
    expect drive_contents("a") == was
  })
}

test "photos that only an older catalog lists aren't passed over in silence" with scenarios {
  scene(() => {
    start_pool("a=900 b=900 c=900 d=900 e=900 f=900")
    shoot("lee", [100, 9])
    _ = ok("add lee lee/0.jpg")
    for drive in ["e", "f"] { unplug(drive) }
    _ = ok("add lee lee/1.jpg")
    for drive in ["a", "b", "c", "d"] { unplug(drive) }
    for drive in ["e", "f"] { plug_in(drive) }
    _ = ok("retire a b c d")
    for drive in ["a", "b", "c", "d"] { plug_in(drive) }

    warning = """
      stripes: the catalog on a, b, c, d has 1 photo that the newest lacks. To get such photos, restore without the newer drives

      """
    expect stripes("restore lee --to out") == CommandResult {
      exit_code: 1,
      stdout: "lee: 1 restored, 1 not restored\n",
      stderr: warning + "stripes: not restored: 1.jpg: only an older catalog lists it\n",
    }

    expect stripes("restore lee 1.jpg --to out").stdout == "lee: 0 restored, 1 not restored\n"
    expect stripes("restore lee 0.jpg --to out").exit_code == 0
    for command in ["list lee", "report", "scrub"] { expect stripes(command).stderr == warning }

    for drive in ["e", "f"] { unplug(drive) }
    expect_restores("lee", [100, 9])
  })
}

test "however drives were used apart, no stored photo is erased or left out unsaid" (
  sessions: apart.Sessions,
) with scenarios {
  set_time_limit(300s)
  scene(() => apart.expect_nothing_hidden(sessions))
}

test "a photo that only an older catalog lists follows its wedding's new name" with scenarios {
  scene(() => {
    use_d_apart()
    write_file("card/1.jpg", "the rings")
    expect stripes("add lee card").exit_code == 0
    expect stripes("rename lee kim").stdout == "renamed lee to kim: 1 photo\n"
    result = stripes("restore kim --to out")
    expect (result.exit_code, result.stdout) == (1, "kim: 1 restored, 1 not restored\n")
    expect stripes("restore lee --to out").stderr.ends_with("there's no wedding called lee\n")
    expect parts_on("d") == ["mirror-000001"]
  })
}
