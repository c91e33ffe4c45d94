// Rebuilding lost and damaged parts, the most endangered first.
import server/scenarios { CommandResult, main_host, power_loss, read_file_bytes, remove_file }
import ../../main { scene }
import ../helpers {
  damage, expect_restores, expect_survives_two_failures, holders, ok, outlook, part_path, parts_on,
  plug_in, refused, shoot, start_pool, stripes, unplug,
}

test "repair always takes the item with the least margin next" with scenarios {
  scene(() => {
    start_pool("a=900 b=900 c=900 d=900")
    shoot("lee", [100, 100, 100, 9])
    _ = ok("add lee lee")
    was = read_file_bytes(part_path("a", "volume-000003"))
    remove_file(part_path("a", "volume-000001"))
    for drive in ["a", "b"] {
      remove_file(part_path(drive, "volume-000003"))
      damage(part_path(drive, "mirror-000004"), 0)
    }

    _ = stripes("scrub")
    expect stripes("repair --limit 2") == CommandResult {
      exit_code: 1,
      stdout: """
        rebuilt piece 2 of volume 3 on a (margin was 0)
        rebuilt mirror 1 of lee/3.jpg on a (margin was 0)
        2 rebuilt, 3 still short of full margin, 0 beyond repair

        """,
    }

    expect outlook("lee") == "1 more failure"
    expect ok("repair").ends_with("3 rebuilt, 0 still short of full margin, 0 beyond repair\n")
    expect read_file_bytes(part_path("a", "volume-000003")) == was
    expect ok("scrub").ends_with(" 0 damaged\n")
  })
}

test "a lost drive is rebuilt on the others, and is cleared if it comes back" with scenarios {
  scene(() => {
    start_pool("a=900 b=900 c=900 d=900 e=900")
    sizes = [100, 120, 150, 9]
    shoot("lee", sizes)
    _ = ok("add lee lee")
    unplug("b")
    _ = ok("repair")
    expect outlook("lee") == "2 more failures"
    for drive in ["c", "d"] { unplug(drive) }
    expect_restores("lee", sizes, is_doubtful: true)

    for drive in ["b", "c", "d"] { plug_in(drive) }
    expect not parts_on("b").is_empty()
    _ = ok("scrub")
    expect parts_on("b").is_empty()
  })
}

test "repair never doubles up pieces on a drive, however much room it has" with scenarios {
  scene(() => {
    start_pool("a b c d")
    shoot("lee", [100])
    _ = ok("add lee lee")
    unplug("a")
    expect stripes("repair") == CommandResult {
      ..refused(
        "no drive has a place for what some volumes or photos lack. Add a drive, and run rebalance"
      ),
      stdout: "0 rebuilt, 1 still short of full margin, 0 beyond repair\n",
    }
  })
}

test "a damaged piece is rebuilt in place on a drive that it fills" with scenarios {
  scene(() => {
    start_pool("a=82 b=900 c=900 d=900")
    shoot("lee", [100])
    _ = ok("add lee lee")
    damage(part_path("a", "volume-000001"), 0)
    _ = stripes("scrub")
    expect ok("repair").starts_with("rebuilt piece 4 of volume 1 on a (margin was 1)")
  })
}

test "three damaged pieces are repaired if no row has lost three, and else are kept"
    with scenarios {
  scene(() => {
    start_pool("a=900 b=900 c=900 d=900")
    for wedding in ["lee", "kim"] {
      shoot(wedding, [100])
      _ = ok("add {wedding} {wedding}")
    }

    for row, drive in ["a", "b", "c"] {
      damage(part_path(drive, "volume-000001"), 0)
      damage(part_path(drive, "volume-000002"), row * 24)
    }

    _ = stripes("scrub")
    result = stripes("repair")
    expect result.stderr == "stripes: volume 1 can't be rebuilt from what's left of it\n"
    expect result.stdout.ends_with("3 rebuilt, 0 still short of full margin, 1 beyond repair\n")
    expect (outlook("lee"), outlook("kim")) == ("1 photo may be lost", "2 more failures")
    expect holders("volume-000001", "a b c d") == "a b c d"
    expect_restores("kim", [100])
  })
}

test "repair mends the damage that it meets on its way" with scenarios {
  scene(() => {
    start_pool("a=900 b=900 c=900 d=900")
    shoot("lee", [100])
    _ = ok("add lee lee")
    remove_file(part_path("a", "volume-000001"))
    damage(part_path("b", "volume-000001"), 0)
    expect stripes("repair").stdout
      .ends_with("2 rebuilt, 0 still short of full margin, 0 beyond repair\n")
    expect ok("scrub").ends_with(" 0 damaged\n")
  })
}

test "the room that a repair frees goes to the volume with the least margin" with scenarios {
  scene(() => {
    start_pool("a b c d e")
    shoot("lee", [100, 100, 100])
    for number, left_out in ["a", "e", "a"] {
      _ = ok("add-drive {left_out}=1")
      _ = ok("add lee lee/{number}.jpg")
      _ = ok("add-drive {left_out}=none")
    }

    // Volumes 1 and 3 can only go to a, which is full until volume 2 has moved its piece to e.
    for drive in ["a=82", "b=1", "c=1"] { _ = ok("add-drive {drive}") }
    for drive in ["b", "c"] { remove_file(part_path(drive, "volume-000001")) }
    damage(part_path("a", "volume-000002"), 0)
    remove_file(part_path("b", "volume-000003"))
    _ = stripes("scrub")
    expect stripes("repair").stdout
      .ends_with("on a (margin was 0)\n2 rebuilt, 2 still short of full margin, 0 beyond repair\n")
    expect parts_on("a") == ["volume-000001"]
  })
}

test "a volume that's beyond repair doesn't keep the room that another needs" with scenarios {
  scene(() => {
    start_pool("a b", "--data 1 --parity 1 --volume-size 10K --block-size 1K")
    shoot("lee", [10_000, 10_000])
    _ = ok("add lee lee")
    for file in parts_on("a") { remove_file(part_path("a", file)) }
    damage(part_path("b", "volume-000001"), 9_999)

    // That's room for one piece, beside what's kept for the catalog.
    main_host().edit_disk(disk => disk.free_bytes = 1_015_000)
    expect stripes("repair").stdout
      .ends_with("1 rebuilt, 0 still short of full margin, 1 beyond repair\n")
  })
}

test "whatever fails during a repair, nothing more is lost, and the next one finishes"
    with scenarios {
  set_time_limit(300s)
  scene(() => {
    start_pool("a=900 b=900 c=900 d=900 e=800")
    shoot("lee", [100, 5])
    _ = ok("add lee lee")
    damage(part_path("a", "volume-000001"), 0)
    _ = stripes("scrub")
    unplug("b")
    result = simulate(() => stripes("repair"))
    power_loss()
    expect_restores("lee", [100, 5])
    if result.exit_code != 0 {
      _ = stripes("scrub")
      expect stripes("repair").exit_code == 0
    }

    plug_in("b")
    expect_survives_two_failures("lee", [100, 5])
  })
}
