// Sealing a volume, whether add or seal does it.
import server/scenarios { CommandResult, count_writes_containing, power_loss, write_file }
import ../../main { scene }
import ../helpers {
  damage, expect_survives_two_failures, holders, ok, part_path, parts_on, refused, shoot,
  start_pool, stripes,
}

// Seals 24 photos, whose mirrors are on a, b and c. Returns how many times it began the volume.
fn attempts_to_seal(is_rotten: fn(Int, Str) -> Bool) -> Int {
  start_pool("a=9000 b=9000 c=9000 d=900")
  first = "the first photo."
  write_file("lee/0", "{first}It fills one row")
  for number in 1..24 { write_file("lee/{number.zero_pad(2)}", "xy") }
  _ = ok("add lee lee")
  for number in 1..24 {
    for drive in ["a", "b", "c"] {
      if is_rotten(number, drive) {
        damage(part_path(drive, "mirror-{(number + 1).zero_pad(6)}"), 0)
      }
    }
  }

  before = count_writes_containing(first)
  expect stripes("seal").stdout.starts_with("sealed volume 1")
  count_writes_containing(first) - before
}

test "a volume is sealed when it fills, and its mirrors go" with scenarios {
  scene(() => {
    start_pool("a=200 b=900 c=900 d=900 e=900")
    shoot("lee", [60, 0, 40, 7])
    expect ok("add lee lee")
      == "sealed volume 1: 3 photos, 100 B\nlee: 4 added, 0 already stored, 0 not stored\n"
    expect holders("volume-000001", "a b c d e") == "b c d e"
    expect ["a", "b", "c", "d", "e"].sum(drive => parts_on(drive).size) == 4 + 3
    expect ok("list lee").contains("2.jpg  40 B  volume 1\n3.jpg   7 B  mirrors\n")
    expect ok("seal") == "sealed volume 2: 1 photo, 7 B\n"
    expect parts_on("b") == ["volume-000001", "volume-000002"]
    expect ok("seal") == ""
  })
}

test "something that can't be removed from a drive doesn't keep old mirrors there" with scenarios {
  scene(() => {
    start_pool("a=900 b=900 c=900 d=500")
    write_file(part_path("a", "@eaDir/thumbnail"), "")
    shoot("lee", [50, 50])
    result = stripes("add lee lee")
    expect result.exit_code == 0 and result.stderr.contains("drive a can't be tidied")
    expect parts_on("a") == ["@eaDir", "volume-000001"]
  })
}

test "mirrors stay while too few drives have room for the pieces" with scenarios {
  scene(() => {
    start_pool("a=10 b=9000 c=9000 d=9000")
    shoot("lee", [100, 100])
    warning = "photos stay in mirrors for now: fewer than 4 drives have room for a piece. Add a drive, and run rebalance"
    expect stripes("add lee lee") == CommandResult {
      stdout: "lee: 2 added, 0 already stored, 0 not stored\n",
      stderr: "stripes: {warning}\n",
    }

    expect stripes("seal") == refused(warning)
    expect parts_on("b") == ["mirror-000001", "mirror-000002"]
  })
}

test "a damaged mirror isn't sealed in, and a lost photo doesn't hold up the rest" with scenarios {
  scene(() => {
    start_pool("a=900 b=900 c=900 d=200")
    shoot("lee", [20, 30])
    _ = ok("add lee lee")
    damage(part_path("a", "mirror-000001"), 19)
    for drive in ["a", "b", "c"] { damage(part_path(drive, "mirror-000002"), 0) }
    result = stripes("seal")
    expect (result.exit_code, result.stdout) == (1, "sealed volume 1: 1 photo, 20 B\n")
    expect result.stderr.starts_with("stripes: mirror 1 of lee/0.jpg is damaged, on drive a\n")
    expect result.stderr.ends_with("stripes: not sealed: lee/1.jpg has no sound mirror\n")
    expect parts_on("a") == ["mirror-000002", "volume-000001"]
  })
}

test "a drive whose mirrors have all rotted costs a seal one more attempt" with scenarios {
  scene(() => { expect attempts_to_seal((_, drive) => drive == "a") == 2 })
}

test "whichever mirrors have rotted, a seal begins its volume at most twice" (
  is_rotten: [[Bool; 3]; 24],
) with scenarios {
  scene(() => {
    expect attempts_to_seal((number, drive) => is_rotten[number][drive[0] - 'a']) <= 2
  })
}

test "whatever fails during a seal, its photos keep their margin" with scenarios {
  set_time_limit(300s)
  scene(() => {
    start_pool("a=900 b=900 c=900 d=900 e=900")
    shoot("lee", [30, 5])
    _ = ok("add lee lee")
    result = simulate(() => stripes("seal"))
    power_loss()
    expect_survives_two_failures("lee", [30, 5])
    if result.exit_code != 0 {
      _ = stripes("scrub")  // A read that failed has marked its mirror as damaged.
      expect stripes("seal").exit_code == 0
    }

    expect not stripes("list lee").stdout.contains("mirrors")
    expect_survives_two_failures("lee", [30, 5])
  })
}
