// Renaming a wedding, and joining it to another.
import server/scenarios {
  CommandResult, main_host, move_clock, power_loss, read_file_bytes, write_file,
}
import ../../main { scene }
import ../helpers {
  add_drives, damage, expect_restores, ok, outlook, part_path, parts_on, plug_in, refused, shoot,
  start_pool, stripes, too_many_missing, two_and_one, unplug,
}
import ../models/weddings

// Returns the name and bytes of each part on these drives.
fn all_parts(drives: Str) -> List<(Text, List<u8>?)> {
  paths = drives.words().list().flat_map(drive => parts_on(drive).map(f => part_path(drive, f)))
  paths.map(path => (path, read_file_bytes(path)))
}

// Gives lee the first copy of a photo and kim the second, each on a, b and c.
fn add_to_both(size: Int) {
  start_pool("a=9000 b=9000 c=9000 d=900")
  shoot("lee", [size])
  for wedding in ["lee", "kim"] { _ = ok("add {wedding} lee") }
}

// lee has two photos and kim has two, of which one is also lee's. ada shares a volume with lee.
fn start_three_weddings() {
  start_pool("a=900 b=900 c=900 d=900 e=900")
  shoot("lee", [60, 9, 5])
  shoot("ada", [40])
  for card in ["lee lee/0.jpg", "ada ada", "lee lee/1.jpg", "kim lee/1.jpg lee/2.jpg"] {
    _ = ok("add {card}")
  }
}

// Checks that lee has either joined kim or not, and returns which.
fn has_lee_joined_kim() -> Bool {
  has_joined = stripes("list lee").exit_code != 0
  if has_joined {
    expect_restores("lee", [60, 9, 5], renamed_to: "kim")
  } else {
    expect_restores("lee", [60, 9])
    expect stripes("list kim").stdout
      == "PHOTO  SIZE  KEPT IN\n1.jpg   9 B  mirrors\n2.jpg   5 B  mirrors\n"
  }

  expect_restores("ada", [40])
  has_joined
}

// Renames lee to kim on a failing disk, in a pool that needs every one of its drives for a change.
// Returns the result, and the name that the wedding has after a power cut.
fn rename_while_failing(failing_changes: [Int]) -> (CommandResult, Text) {
  start_pool("a b c", "--data 1 --parity 2")
  shoot("lee", [9])
  _ = ok("add lee lee")
  main_host().edit_disk(disk => disk.failing_changes = failing_changes)
  result = stripes("rename lee kim")
  main_host().edit_disk(disk => disk.failing_changes = [])
  power_loss()
  name = if stripes("list kim").exit_code == 0 { "kim" } else { "lee" }
  expect_restores("lee", [9], renamed_to: name)
  (result, name)
}

test "a mistyped wedding joins the right one, which then gets a longer name" with scenarios {
  scene(() => {
    start_pool("a=900 b=800 c=700", two_and_one)
    photos = [
      ("card1", "1.jpg", "the rings..........\n"),
      ("card1", "2.jpg", "the vows...........\n"),
      ("card1", "3.jpg", "the kiss...........\n"),
      ("card2", "4.jpg", "the toast..........\n"),
      ("card2", "5.jpg", "the cake.\n"),
    ]
    for (card, name, contents) in photos { write_file("{card}/{name}", contents) }
    expect ok("add Lee card1")
      == "sealed volume 1: 2 photos, 40 B\nLee: 3 added, 0 already stored, 0 not stored\n"
    expect ok("add Leee card2")
      == "sealed volume 2: 2 photos, 40 B\nLeee: 2 added, 0 already stored, 0 not stored\n"
    expect ok("rename Leee Lee") == "renamed Leee to Lee: 2 photos\n"
    expect ok("rename Lee 'Lee and Kim'") == "renamed Lee to Lee and Kim: 5 photos\n"
    expect stripes("rename Lee Kim") == refused("there's no wedding called Lee")
    expect ok("report") == """
      WEDDING      PHOTOS  MIRRORED  SIZE  CAN SURVIVE
      Lee and Kim       5         1  90 B  1 more failure

      """

    expect ok("restore 'Lee and Kim' --to out") == "Lee and Kim: 5 restored, 0 not restored\n"
    for (_, name, contents) in photos { expect read_file_bytes("out/{name}") == contents.bytes }
  })
}

test "a rename touches no part, works on a full pool, and frees the old name" with scenarios {
  scene(() => {
    start_pool("a=900 b=900 c=900", two_and_one)
    shoot("lee", [40, 9])
    _ = ok("add lee lee")
    add_drives("a=1 b=1 c=1")
    was = all_parts("a b c")
    expect ok("rename lee Lee") == "renamed lee to Lee: 2 photos\n"
    expect all_parts("a b c") == was
    expect ok("add Lee lee") == "Lee: 0 added, 2 already stored, 0 not stored\n"
    expect stripes("list lee") == refused("there's no wedding called lee")

    add_drives("a=900 b=900")
    write_file("other/0.jpg", "another")
    _ = ok("add lee other")
    expect ok("rename lee kim") == "renamed lee to kim: 1 photo\n"
    expect_restores("lee", [40, 9], renamed_to: "Lee")
  })
}

test "a rename needs two names, of which the first is a wedding's" with scenarios {
  scene(() => {
    start_pool("a b c d")
    shoot("lee", [9])
    _ = ok("add lee lee")
    expect stripes("rename lee lee") == refused("the wedding is already called lee")
    expect stripes("rename kim kim") == refused("there's no wedding called kim")
    expect stripes("rename Lee lee") == refused("there's no wedding called Lee")
    for bad in ["lee ''", "'' lee", "lee", "lee kim ada"] {
      expect stripes("rename {bad}").exit_code == 2
    }

    expect ok("--help").contains("rename OLD NEW")
    expect_restores("lee", [9])
  })
}

test "weddings aren't joined if their photos couldn't all be restored" with scenarios {
  (name, why) = each(
    ("x/1", "kim has a different photo called x/1"),
    ("x", "x clashes with kim, since a photo and a folder can't have the same name"),
    ("x/1/2", "x/1/2 clashes with kim, since a photo and a folder can't have the same name"),
  )
  scene(() => {
    start_pool("a b c d")
    write_file("kim/x/1", "hers")
    for each_name in ["first", name] { write_file("lee/{each_name}", "his!") }
    for wedding in ["lee", "kim"] { _ = ok("add {wedding} {wedding}") }
    was = ok("report")
    expect stripes("rename lee kim") == refused("nothing was renamed: {why}")
    expect ok("report") == was
  })
}

test "a photo that both weddings have becomes one, and its sealed copy stays" with scenarios {
  (from, to) = each(("lee", "kim"), ("kim", "lee"))
  scene(() => {
    start_pool("a=900 b=900 c=900 d=900")
    shoot("lee", [60, 40])
    _ = ok("add lee lee")
    _ = ok("add kim lee/1.jpg")
    count = if from == "lee" { "2 photos" } else { "1 photo" }
    expect ok("rename {from} {to}") == "renamed {from} to {to}: {count}\n"
    expect ok("list {to}") == "PHOTO  SIZE  KEPT IN\n0.jpg  60 B  volume 1\n1.jpg  40 B  volume 1\n"
    expect parts_on("a") == ["volume-000001"]
    expect_restores("lee", [60, 40], renamed_to: to)
  })
}

test "a volume may hold both copies of a photo, and another wedding's too" with scenarios {
  scene(() => {
    start_pool("a=900 b=900 c=900 d=900")
    shoot("lee", [40])
    for wedding in ["leee", "lee", "kim"] { _ = ok("add {wedding} lee") }
    was = all_parts("a b c d")
    _ = ok("rename leee lee")
    expect all_parts("a b c d") == was
    for wedding in ["lee", "kim"] { expect_restores("lee", [40], renamed_to: wedding) }
  })
}

test "of a photo's two copies, the sounder stays, though the damage is silent" with scenarios {
  set_time_limit(120s)
  (kind, size) = each(("mirror", 9), ("volume", 100))
  rotten = [each(0..=3), each(0..=3)]
  scene(() => {
    add_to_both(size)
    for at, count in rotten {
      for drive in ["a", "b", "c"][..count] { damage(part_path(drive, "{kind}-00000{at + 1}"), 0) }
    }

    result = stripes("rename lee kim")
    if rotten == [3, 3] {
      why = "nothing was renamed: both weddings have 0.jpg, and both copies may be lost. Plug in any missing drives, or run scrub and add it again"
      expect result.exit_code == 1 and result.stderr.ends_with(refused(why).stderr)
      expect parts_on("a").size == 2 and outlook("kim") == "2 more failures"
      _ = stripes("scrub")
      _ = ok("add lee lee")
      _ = ok("rename lee kim")
      expect_restores("lee", [size], renamed_to: "kim")
      return
    }

    expect result.exit_code == 0 and result.stderr.contains("Run scrub") == (rotten[1] > 0)
    _ = stripes("scrub")
    expect parts_on("a") == ["{kind}-00000{if rotten[0] < rotten[1] { 1 } else { 2 }}"]
    expect outlook("kim")
      == ["2 more failures", "1 more failure", "no more failures"][min(rotten[0], rotten[1])]
    expect_restores("lee", [size], renamed_to: "kim")
  })
}

test "a rename needs the drives that an add does, and the others catch up" with scenarios {
  scene(() => {
    start_pool("a=900 b=900 c=900 d=900 e=900")
    shoot("lee", [100, 9])
    _ = ok("add lee lee")
    for drive in ["a", "b", "c"] { unplug(drive) }
    expect stripes("rename lee kim") == refused(too_many_missing)
    plug_in("c")
    _ = ok("rename lee kim")
    plug_in("a")
    _ = ok("rename kim ada")
    plug_in("b")
    expect stripes("restore lee --to out") == refused("there's no wedding called lee")
    _ = ok("scrub")
    expect outlook("ada") == "2 more failures"
    for drive in ["c", "d"] { unplug(drive) }
    expect_restores("lee", [100, 9], renamed_to: "ada")
  })
}

test "however weddings are renamed and joined, each has just the photos that its model does" (
  first: [weddings.Shot; 3],
  steps: weddings.Steps,
) with scenarios {
  set_time_limit(300s)
  scene(() => weddings.expect_same_as_model(first, steps))
}

test "whatever fails during a rename, it's whole or not at all, and a refused one isn't"
    with scenarios {
  set_time_limit(300s)
  scene(() => {
    start_three_weddings()
    result = simulate(() => stripes("rename lee kim"))
    power_loss()
    has_joined = has_lee_joined_kim()
    if result.exit_code == 0 { expect has_joined }
    if result.exit_code == 1 and not result.stderr.contains("may have been made") {
      expect not has_joined
    }

    expect (stripes("rename lee kim").exit_code == 0) == not has_joined
    for drive in ["a", "b"] { unplug(drive) }
    expect has_lee_joined_kim()
  })
}

// The first drive may be the only one with the rename, or the only one without it.
test "a drive that was away after a crash in a rename catches up, either way" with scenarios {
  set_time_limit(300s)
  away = each("a", "e")
  scene(() => {
    start_three_weddings()
    _ = simulate(only: [:crash], () => stripes("rename lee kim"))
    unplug(away)
    move_clock(-24h)
    _ = ok("rename ada Ada")
    _ = ok("rename Ada ada")
    had_joined = has_lee_joined_kim()
    plug_in(away)
    _ = ok("scrub")
    expect has_lee_joined_kim() == had_joined
  })
}

// The rename's own saves are the last three of nine. Each makes six changes, of which the second
// only copies the old file's permissions, so it may fail.
test "a rename whose catalog reaches too few drives is taken back off them" with scenarios {
  set_time_limit(300s)
  failing = each(0..=54)
  scene(() => {
    (result, name) = rename_while_failing([failing])
    is_refused = failing < 54 and failing % 6 != 1
    expect (result.exit_code, name) == if is_refused { (1, "lee") } else { (0, "kim") }
    expect result.stderr.ends_with("so the change wasn't made\n") == (is_refused and failing >= 36)
  })
}

test "a rename that can't be taken back doesn't pass for a refused one" with scenarios {
  scene(() => {
    (result, name) = rename_while_failing([42] + List.filled(99, 0))
    why = "the catalog reached 1 of the 3 drives it needs, and couldn't be taken back off a, so the change may have been made"
    expect (result.exit_code, name) == (1, "kim") and result.stderr.ends_with(refused(why).stderr)
  })
}
