// Adding photos: first new ones, then those that the pool has lost, and then under faults.
import sim
import server/scenarios { CommandResult, power_loss, read_file_bytes, remove_file, write_file }
import ../../main { scene }
import ../helpers {
  catalog_path, damage, expect_restores, expect_survives_two_failures, holders, ok, out_of_date,
  outlook, part_path, parts_on, photo, refused, shoot, start_pool, stripes, two_and_one,
}
import ../models/rotten

test "a new photo is mirrored on the three drives with the most space" with scenarios {
  scene(() => {
    start_pool("a=500 b=530 c=490 d=540")
    shoot("lee", [20, 30])
    expect ok("add lee lee") == "lee: 2 added, 0 already stored, 0 not stored\n"
    expect holders("mirror-000001", "a b c d") == "a b d"
    expect holders("mirror-000002", "a b c d") == "b c d"
    expect read_file_bytes(part_path("c", "mirror-000002")) == photo("lee/1", 30)
    expect ok("list lee") == "PHOTO  SIZE  KEPT IN\n0.jpg  20 B  mirrors\n1.jpg  30 B  mirrors\n"
    expect stripes("list kim") == refused("there's no wedding called kim")
  })
}

test "a stored photo is never replaced, and each one that's left out is named" with scenarios {
  scene(() => {
    start_pool("a=50 b=50 c=50 d=50")
    for name in ["same", "other", "x", "y/1"] { write_file("first/{name}", "old") }
    _ = ok("add lee first")
    write_file("second/same", "old")
    write_file("second/huge", photo("huge", 51))
    for name in ["other", "x/1", "y", "z"] { write_file("second/{name}", "new") }
    expect stripes("add lee second nowhere first/x") == CommandResult {
      exit_code: 1,
      stdout: "lee: 1 added, 2 already stored, 5 not stored\n",
      stderr: """
        stripes: not stored: nowhere: no such file or folder
        stripes: not stored: huge: fewer than 3 drives have room for it. Add a drive, and run rebalance
        stripes: not stored: other: the wedding has a different photo by that name
        stripes: not stored: x/1: a photo and a folder can't have the same name
        stripes: not stored: y: a photo and a folder can't have the same name

        """,
    }
  })
}

test "a mirror goes elsewhere if its drive won't take it" with scenarios {
  scene(() => {
    start_pool("a=900 b=800 c=700 d=600")
    shoot("lee", [20])
    write_file(part_path("b", "mirror-000001.draft/in the way"), "")
    result = stripes("add lee lee")
    expect result.exit_code == 0 and result.stderr.contains("drive b can't be written to")
    expect holders("mirror-000001", "a b c d") == "a c d"
  })
}

test "a photo that the pool has lost is stored again, and not called stored" with scenarios {
  scene(() => {
    start_pool("a=900 b=900 c=900 d=900")
    shoot("lee", [50, 50, 9])
    _ = ok("add lee lee")
    for drive in ["a", "b", "c"] {
      for file in parts_on(drive) { remove_file(part_path(drive, file)) }
    }

    expect ok("add lee lee/0.jpg lee/0.jpg") == "lee: 1 added, 1 already stored, 0 not stored\n"
    expect outlook("lee") == "2 photos may be lost"
    expect ok("add lee lee").ends_with("lee: 2 added, 1 already stored, 0 not stored\n")
    expect outlook("lee") == "2 more failures"
    expect not parts_on("d").has("volume-000001")
    expect_restores("lee", [50, 50, 9])
  })
}

test "a card that's added again replaces the photos that have rotted unseen" with scenarios {
  scene(() => {
    start_pool("a=900 b=800 c=700", two_and_one)
    photos = [
      ("1.jpg", "the rings..........\n"),
      ("2.jpg", "the vows...........\n"),
      ("3.jpg", "the cake.\n"),
    ]
    for (name, contents) in photos { write_file("card/{name}", contents) }
    expect ok("add Lee card")
      == "sealed volume 1: 2 photos, 40 B\nLee: 3 added, 0 already stored, 0 not stored\n"

    for drive in ["a", "b"] { write_file(part_path(drive, "mirror-000003"), "rot......\n") }
    expect stripes("add Lee card") == CommandResult {
      stdout: "Lee: 1 added, 2 already stored, 0 not stored\n",
      stderr: """
        stripes: mirror 1 of Lee/3.jpg is damaged, on drive a
        stripes: mirror 2 of Lee/3.jpg is damaged, on drive b

        """,
    }

    for drive in ["a", "b", "c"] {
      write_file(part_path(drive, "volume-000001"), "rot........................\n")
    }

    again = stripes("add Lee card")
    expect (again.exit_code, again.stderr.count("of volume 1 is damaged")) == (0, 3)
    expect again.stdout
      == "sealed volume 2: 3 photos, 50 B\nLee: 2 added, 1 already stored, 0 not stored\n"

    write_file(part_path("a", "volume-000002"), "rot.............................\n")
    last = stripes("add Lee card")
    expect (last.exit_code, last.stdout) == (0, "Lee: 0 added, 3 already stored, 0 not stored\n")
    whole = stripes("restore Lee --to out")
    expect (whole.exit_code, whole.stdout) == (0, "Lee: 3 restored, 0 not restored\n")
    for (name, contents) in photos { expect read_file_bytes("out/{name}") == contents.bytes }

    write_file(catalog_path("b"), "rot\n")
    one = stripes("restore Lee 1.jpg --to one")
    expect (one.exit_code, one.stdout) == (0, "Lee: 1 restored, 0 not restored\n")
    write_file(catalog_path("c"), "rot\n")
    two = stripes("restore Lee 1.jpg 3.jpg --to two")
    expect (two.exit_code, two.stdout) == (1, "Lee: 2 restored, 0 not restored\n")
    expect two.stderr.contains(out_of_date)
  })
}

test "whatever has become of the pool's copies, a photo that add vouches for restores" (
  harms: rotten.Harms,
  card: rotten.Card,
  is_scrubbed: Bool,
  is_full: Bool,
) with scenarios {
  set_time_limit(300s)
  scene(() => rotten.expect_stored_means_restorable(harms, card, is_scrubbed, is_full))
}

test "a photo that an add finds to be lost is stored again before its seal" with scenarios {
  scene(() => {
    start_pool("a=900 b=900 c=900 d=800")
    shoot("lee", [50, 50])
    _ = ok("add lee lee/0.jpg")
    for drive in ["a", "b", "c"] { damage(part_path(drive, "mirror-000001"), 0) }

    result = stripes("add lee lee")
    expect (result.exit_code, result.stdout)
      == (0, "sealed volume 1: 2 photos, 100 B\nlee: 2 added, 0 already stored, 0 not stored\n")
    expect_restores("lee", [50, 50])
  })
}

test "a photo that rots just after an add has stored it isn't called stored" with scenarios {
  // Either its seal reads it, or it's named twice.
  (card, counts) = each(
    ("lee", "20 added, 0 already stored, 1"),
    ("lee/0.jpg lee/0.jpg kim", "19 added, 0 already stored, 2"),
  )
  scene(() => {
    start_pool("a=9000 b=9000 c=9000 d=900")
    shoot("lee", [50] + List.filled(19, 1) + [50])
    for number in 1..=19 { write_file("kim/{number}.jpg", "x") }

    // At this file operation, the add is mirroring its eighth photo. So it has written the first,
    // and has yet to read it back.
    after_first_photo = 600
    (result, _) = sim.pause_at_file_operation(
      after_first_photo,
      1m,
      () => stripes("add lee {card}"),
      _ => {
        for drive in ["a", "b", "c"] { damage(part_path(drive, "mirror-000001"), 0) }
      },
    )

    expect (result.exit_code, result.stdout) == (1, "lee: {counts} not stored\n")
    expect result.stderr.ends_with(
      "not stored: 0.jpg: its mirrors are missing or damaged. Add it again\n"
    )
  })
}

test "whatever has rotted, one add of the whole card brings every photo back" (
  is_rotten: [[Bool; 3]; 2],
  is_scrubbed: Bool,
  order: [u8; 4],
) with scenarios {
  scene(() => {
    start_pool("a=900 b=900 c=900 d=700")
    shoot("lee", [30, 30, 50, 50])
    _ = ok("add lee lee/0.jpg lee/1.jpg")
    for number, mirrors in is_rotten {
      for at, drive in ["a", "b", "c"] {
        if mirrors[at] { damage(part_path(drive, "mirror-00000{number + 1}"), 0) }
      }
    }

    if is_scrubbed { _ = stripes("scrub") }
    card = [0, 1, 2, 3].sorted_by(number => order[number]).map(number => "lee/{number}.jpg")
    expect stripes("add lee {card.join(" ")}").exit_code == 0
    expect not outlook("lee").ends_with("may be lost")
    expect_restores("lee", [30, 30, 50, 50])
  })
}

test "whatever fails during an add, stored photos keep their margin" with scenarios {
  set_time_limit(300s)
  scene(() => {
    start_pool("a=900 b=900 c=900 d=900 e=900")
    shoot("lee", [70])
    shoot("kim", [40, 5])
    _ = ok("add lee lee")
    result = simulate(() => stripes("add kim kim"))
    power_loss()
    expect_survives_two_failures("lee", [70])
    if result.exit_code != 0 { expect stripes("add kim kim").exit_code == 0 }
    expect_survives_two_failures("kim", [40, 5])
  })
}

test "whatever fails while a lost photo is added again, what could be restored still can"
    with scenarios {
  set_time_limit(300s)
  scene(() => {
    start_pool("a=900 b=900 c=900 d=900 e=800")
    shoot("lee", [60, 40])
    _ = ok("add lee lee")

    // The volume counts as lost, though each of its rows can still be read.
    for row, drive in ["a", "c", "d"] { damage(part_path(drive, "volume-000001"), row * 24) }
    _ = stripes("scrub")
    expect outlook("lee") == "2 photos may be lost"
    result = simulate(() => stripes("add lee lee"))
    power_loss()
    expect_restores("lee", [60, 40])
    if result.exit_code != 0 { expect stripes("add lee lee").exit_code == 0 }
    expect_survives_two_failures("lee", [60, 40])
  })
}
