// A drive comes back with parts that have since been rebuilt elsewhere, or an earlier disk comes
// back in place of the one that took its name.
import server/scenarios { CommandResult, power_loss, read_file_bytes, write_file }
import ../../main { scene }
import ../helpers {
  add_drives, catalog_path, damage, default_settings, expect_restores, ok, outlook, part_path,
  parts_on, photo, plug_in, shoot, start_pool, stripes, unplug,
}
import ../models/returning

// Rebuilds a's piece on g while a is away. Then the `lost` drives die, and a comes back.
fn lose_and_regain_a(lost: Str) {
  start_pool("a=7M b=6M c=5M d=4M e=3M f=2M g=1M", default_settings)
  shoot("lee", [100])
  for command in ["add lee lee", "seal"] { _ = ok(command) }
  unplug("a")
  expect ok("repair").starts_with("rebuilt piece 1 of volume 1 on g")
  for drive in lost.words() { unplug(drive) }
  plug_in("a")
}

// Takes a volume of 2 + 1 pieces on a, b and c through the loss and repair of each of `lost`. Then
// the disk that had the name `returning` at first is mounted in place of the one that has it now.
fn bring_back_first_disk(lost: [Str], returning: Str) {
  start_pool("a=900 b=800 c=700 d=600", "--data 2 --parity 1 --volume-size 100")
  shoot("lee", [100])
  _ = ok("add lee lee")
  paths = [catalog_path(returning), part_path(returning, "volume-000001")]
  first_disk = paths.map(path => read_file_bytes(path) else panic("it has a piece"))
  for drive in lost {
    unplug(drive)
    _ = ok("repair")
    plug_in(drive)
    _ = ok("scrub")
  }

  for at, path in paths { write_file(path, first_disk[at]) }
}

test "a piece that was rebuilt elsewhere saves the photo when its drive comes back" with scenarios {
  scene(() => {
    lose_and_regain_a("b c g")
    expect_restores("lee", [100], is_doubtful: true)
    _ = ok("retire b c g")
    expect_restores("lee", [100])
    add_drives("h=1M i=1M j=1M")
    expect ok("repair") == """
      rebuilt piece 1 of volume 1 on a (margin was -1)
      rebuilt piece 2 of volume 1 on h (margin was 0)
      rebuilt piece 3 of volume 1 on i (margin was 1)
      3 rebuilt, 0 still short of full margin, 0 beyond repair

      """

    expect outlook("lee") == "2 more failures"
    for drive in ["d", "e"] { unplug(drive) }
    expect_restores("lee", [100])
  })
}

test "a spare mirror saves a photo, and repair takes it back before it rebuilds" with scenarios {
  scene(() => {
    for drive in ["a", "b", "c", "d"] { write_file("p/{drive}/label", "{drive}\n") }
    expect ok("init --data 2 --parity 1 --volume-size 40 a=900 b=800 c=700 d=600")
      == "started a pool of 4 drives, with 2 data and 1 parity pieces in a volume\n"
    write_file("card/1.jpg", "the rings..........\n")
    write_file("card/2.jpg", "the vows...........\n")
    write_file("card/3.jpg", "the cake.\n")
    expect ok("add Lee card")
      == "sealed volume 1: 2 photos, 40 B\nLee: 3 added, 0 already stored, 0 not stored\n"
    expect ok("list Lee") == """
      PHOTO  SIZE  KEPT IN
      1.jpg  20 B  volume 1
      2.jpg  20 B  volume 1
      3.jpg  10 B  mirrors

      """

    write_file(part_path("b", "volume-000001"), "rot........................\n")
    write_file(part_path("a", "mirror-000003"), "rot......\n")
    scrubbed = stripes("scrub")
    expect (scrubbed.exit_code, scrubbed.stderr.count("is damaged")) == (1, 2)
    expect scrubbed.stdout == "checked 5 pieces and mirrors (104 B): 2 damaged\n"

    write_file(part_path("d", "mirror-000003"), "the cake.\n")
    expect ok("retire b") == "retired b. Run repair to restore the margin\n"
    expect stripes("repair --limit 1") == CommandResult {
      exit_code: 1,
      stdout: """
        rebuilt mirror 1 of Lee/3.jpg on d (margin was -1)
        1 rebuilt, 2 still short of full margin, 0 beyond repair

        """,
    }

    expect ok("repair") == """
      rebuilt piece 2 of volume 1 on d (margin was 0)
      rebuilt mirror 2 of Lee/3.jpg on a (margin was 0)
      2 rebuilt, 0 still short of full margin, 0 beyond repair

      """

    expect ok("seal") == "sealed volume 2: 1 photo, 10 B\n"
  })
}

test "a spare goes once its replacement is sound, though another piece is missing" with scenarios {
  scene(() => {
    lose_and_regain_a(each("b", "b c"))
    _ = stripes("scrub")
    expect parts_on("a").is_empty()
  })
}

test "a spare stays if it's the last hope, though its replacement's damage is silent"
    with scenarios {
  scene(() => {
    lose_and_regain_a("b c")
    damage(part_path("g", "volume-000001"), 0)
    expect stripes("retire b c").stderr == "stripes: piece 1 of volume 1 is damaged, on drive g\n"
    expect stripes("repair").stdout
      .ends_with("2 rebuilt, 1 still short of full margin, 0 beyond repair\n")
    expect_restores("lee", [100])
  })
}

test "whatever fails while drives are retired and repaired, a spare that's needed stays"
    with scenarios {
  set_time_limit(300s)
  command = each("retire b c g", "repair --limit 2")
  scene(() => {
    lose_and_regain_a("b c g")
    if command != "retire b c g" {
      _ = ok("retire b c g")
      add_drives("h=1M")
    }

    spare = read_file_bytes(part_path("a", "volume-000001"))
    _ = simulate(() => stripes(command))
    power_loss()
    expect read_file_bytes(part_path("a", "volume-000001")) == spare
    _ = stripes("restore lee --to out")
    expect read_file_bytes("out/0.jpg") == photo("lee/0", 100)
  })
}

test "whatever was lost while drives were away, the sound parts that they bring back count" (
  story: returning.Story,
) with scenarios {
  set_time_limit(300s)
  scene(() => returning.expect_every_sound_part_counts(story))
}

test "an earlier disk of the same name isn't counted for a piece that it never had" with scenarios {
  scene(() => {
    bring_back_first_disk(["a", "b"], returning: "a")
    expect outlook("lee") == "no more failures"
    expect ok("repair").starts_with("rebuilt piece 3 of volume 1 on a")
    expect ok("scrub").ends_with(" 0 damaged\n")
  })
}

test "wherever pieces have moved, the report is true when an earlier disk comes back"
    with scenarios {
  set_time_limit(300s)
  drives: List<Str> = ["a", "b", "c", "d"]
  lost = [each(drives[..3]), each(drives), each(drives)]
  scene(() => {
    bring_back_first_disk(lost, returning: lost[0])
    survives_any = drives.all(drive => {
      unplug(drive)
      is_restored = stripes("restore lee --to without_{drive}").exit_code == 0
      plug_in(drive)
      is_restored
    })

    expect outlook("lee") == if survives_any { "1 more failure" } else { "no more failures" }
  })
}

test "an earlier disk of the same name gives the piece that it does have" with scenarios {
  scene(() => {
    bring_back_first_disk(["a", "b"], returning: "a")
    unplug("d")
    expect_restores("lee", [100])
  })
}
