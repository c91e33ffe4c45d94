// The newest catalog wins, and no wedding is vouched for from one that may be out of date.
import server/scenarios { CommandResult, move_clock, read_file_bytes, write_file }
import ../../main { scene }
import ../helpers {
  catalog_path, damage, expect_restores, expect_survives_two_failures, make_folder, ok, one_and_one,
  out_of_date, photo, plug_in, refused, shoot, start_pool, stripes, too_many_missing, unplug,
}
import ../models/apart

test "a pool is known from any one of its drives" with scenarios {
  scene(() => {
    start_pool("a=1K b=2K c=3K d=4M")
    for drive in ["a", "b", "c"] { unplug(drive) }
    make_folder("p/a")  // An empty mount point isn't the drive.
    result = stripes("drives")
    expect result.stderr
      == "stripes: so many drives are missing that the catalog may be out of date\n"
    expect result.stdout == """
      DRIVE  STATE    USED    FREE
      a      missing     -       -
      b      missing     -       -
      c      missing     -       -
      d      ok        0 B  4.0 MB
      room for 0 more volumes (0 B)

      """
  })
}

test "drives that were away catch up, and can't change the pool by themselves" with scenarios {
  scene(() => {
    start_pool("a b c d e f")
    shoot("lee", [9])
    for drive in ["a", "b"] { unplug(drive) }
    _ = ok("add lee lee")
    for drive in ["c", "d", "e"] { unplug(drive) }
    for drive in ["a", "b"] { plug_in(drive) }
    expect stripes("scrub") == refused(too_many_missing)

    for drive in ["c", "d", "e"] { plug_in(drive) }
    damage(catalog_path("f"), 20)
    expect stripes("scrub").stderr == "stripes: drive f has no sound copy of the catalog\n"
    for drive in ["a", "f"] {
      expect read_file_bytes(catalog_path(drive)) == read_file_bytes(catalog_path("c"))
    }

    expect_restores("lee", [9])
  })
}

test "half a wedding from a catalog that's out of date isn't called complete" with scenarios {
  scene(() => {
    start_pool("a=900 b=800 c=700", one_and_one)
    shoot("lee", [9, 9])
    _ = ok("add lee lee/0.jpg")
    unplug("a")
    _ = ok("add lee lee/1.jpg")
    plug_in("a")
    for drive in ["b", "c"] { unplug(drive) }

    doubted = refused(out_of_date)
    expect stripes("restore lee --to out")
      == CommandResult { ..doubted, stdout: "lee: 1 restored, 0 not restored\n" }
    expect read_file_bytes("out/0.jpg") == photo("lee/0", 9)
    expect stripes("list lee")
      == CommandResult { ..doubted, stdout: "PHOTO  SIZE  KEPT IN\n0.jpg   9 B  mirrors\n" }
    expect stripes("restore lee 0.jpg --to one")
      == CommandResult { ..doubted, stdout: "lee: 1 restored, 0 not restored\n" }
  })
}

test "a photo from a wedding that had the name before doesn't pass for the right one"
    with scenarios {
  scene(() => {
    start_pool("a=900 b=800 c=700", one_and_one)
    write_file("first/1.jpg", "Lee and Kim's")
    write_file("second/1.jpg", "the new Lee's")
    _ = ok("add Lee first")
    unplug("a")
    _ = ok("rename Lee 'Lee and Kim'")
    _ = ok("add Lee second")
    plug_in("a")
    for drive in ["b", "c"] { unplug(drive) }
    expect stripes("restore Lee 1.jpg --to out")
      == CommandResult { ..refused(out_of_date), stdout: "Lee: 1 restored, 0 not restored\n" }
  })
}

test "the report doesn't give the all-clear from a catalog that may be out of date" with scenarios {
  scene(() => {
    start_pool("a=900 b=800 c=700 d=600", one_and_one)
    shoot("lee", [9])
    _ = ok("add lee lee")
    for drive in ["c", "d"] { unplug(drive) }
    expect stripes("report") == CommandResult {
      ..refused(out_of_date),
      stdout: """
        WEDDING  PHOTOS  MIRRORED  SIZE  CAN SURVIVE
        lee           1         1   9 B  1 more failure
        missing drives: c, d

        """,
    }
  })
}

test "whichever drives missed which photos, a wedding is only vouched for if it's known" (
  parity: apart.Parity,
  adding: apart.Choices,
  reading: apart.Choice,
) with scenarios {
  set_time_limit(300s)
  scene(() => apart.expect_doubt_is_failure(parity, adding, reading))
}

// The first drive may be the only one with the catalog that was being saved. The others go on
// without it, on a computer whose clock is behind.
test "a catalog that a crash left on one drive doesn't outrank later ones" with scenarios {
  set_time_limit(300s)
  next = each("scrub", "seal")
  scene(() => {
    start_pool("a=900 b=900 c=900 d=900 e=900")
    shoot("lee", [30])
    _ = ok("add lee lee")
    _ = simulate(only: [:crash], () => stripes("seal"))
    unplug("a")
    move_clock(-24h)
    _ = stripes(next)
    plug_in("a")
    expect_restores("lee", [30])
    _ = ok("scrub")
    expect_survives_two_failures("lee", [30])
  })
}
