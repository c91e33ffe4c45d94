// Finding silent damage.
import server/scenarios { CommandResult, power_loss, remove_file }
import ../../main { scene }
import ../helpers {
  damage, expect_restores, expect_survives_two_failures, ok, outlook, part_path, plug_in, shoot,
  start_pool, stripes, unplug,
}

test "a scrub finds silent damage, and the report counts it until it's gone" with scenarios {
  scene(() => {
    start_pool("a=900 b=900 c=900 d=900")
    shoot("lee", [100])
    shoot("kim", [9])
    for wedding in ["lee", "kim"] { _ = ok("add {wedding} {wedding}") }
    expect ok("scrub") == "checked 7 pieces and mirrors (355 B): 0 damaged\n"

    damage(part_path("d", "volume-000001"), 81)
    damage(part_path("c", "mirror-000002"), 8)
    remove_file(part_path("a", "mirror-000002"))
    expect outlook("lee") == "2 more failures"
    expect stripes("scrub") == CommandResult {
      exit_code: 1,
      stdout: "checked 7 pieces and mirrors (355 B): 3 damaged\n",
      stderr: """
        stripes: piece 1 of volume 1 is damaged, on drive d
        stripes: mirror 1 of kim/0.jpg is damaged, on drive a
        stripes: mirror 3 of kim/0.jpg is damaged, on drive c

        """,
    }

    expect (outlook("lee"), outlook("kim")) == ("1 more failure", "no more failures")

    damage(part_path("d", "volume-000001"), 81)  // This flips the bit back.
    _ = stripes("scrub")
    expect outlook("lee") == "2 more failures"
  })
}

test "whatever fails during a scrub, nothing is lost, and what it reported is kept" with scenarios {
  set_time_limit(300s)
  scene(() => {
    start_pool("a=900 b=900 c=900 d=900 e=800")
    shoot("lee", [100, 5])
    _ = ok("add lee lee")
    damage(part_path("a", "volume-000001"), 0)
    result = simulate(() => stripes("scrub"))
    power_loss()
    is_finished = result.stdout.contains("checked")
    if is_finished and result.stderr.contains("of volume 1 is damaged, on drive a") {
      expect outlook("lee") != "2 more failures"
    }

    unplug("b")
    expect_restores("lee", [100, 5])

    plug_in("b")
    expect stripes("scrub").stdout.ends_with(" 1 damaged\n")
    _ = ok("repair")
    expect_survives_two_failures("lee", [100, 5])
  })
}
