// Listing, adding and retiring drives.
import server/scenarios { power_loss, read_file_bytes }
import ../../main { scene }
import ../helpers {
  add_drives, catalog_path, expect_restores, expect_survives_two_failures, make_folder, ok, outlook,
  plug_in, refused, shoot, start_pool, stripes, too_many_missing, unplug,
}
import ../models/capacities

type Newcomer = new | blank_replacement | retired

test "drives ends with the room on those that are in service and not missing" with scenarios {
  scene(() => {
    start_pool("a=164 b=164 c=164 d=164 e=163 f=82 g=82")  // A full volume's pieces have 82 bytes.
    expect ok("drives").ends_with("\nroom for 2 more volumes (200 B)\n")
    _ = ok("add-drive e=164")
    expect ok("drives").ends_with("\nroom for 3 more volumes (300 B)\n")
    _ = ok("retire a")
    expect ok("drives").ends_with("\nroom for 2 more volumes (200 B)\n")
    for drive in ["b", "f"] { unplug(drive) }
    expect ok("drives").ends_with("\nroom for 1 more volume (100 B)\n")
  })
}

test "after two drives die, new ones take their place" with scenarios {
  scene(() => {
    start_pool("a b c d")
    shoot("lee", [100, 9])
    _ = ok("add lee lee")
    for drive in ["a", "b"] { unplug(drive) }
    expect stripes("repair") == refused(too_many_missing)
    expect stripes("retire z") == refused("the pool has no drive called z")
    expect stripes("retire a b c d") == refused("a pool needs a drive")
    _ = ok("retire a b")
    add_drives("a=1K e=1K")
    _ = ok("repair")
    expect ok("drives").contains("b      retired")
    for drive in ["c", "d"] { unplug(drive) }
    expect_restores("lee", [100, 9])
  })
}

test "a drive that's taken back keeps its capacity, and says so" with scenarios {
  scene(() => {
    start_pool("a=900 b=800 c=500 d=4M")
    expect ok("add-drive c") == "drive c is in service, with its capacity of 500 B\n"
    expect ok("drives").contains("c      ok      0 B   500 B\n")
    expect ok("add-drive d") == "drive d is in service, with its capacity of 4.0 MB\n"
  })
}

test "whatever becomes of a drive, its capacity is the last that it was given" (
  first: capacities.Given,
  steps: capacities.Steps,
) with scenarios {
  set_time_limit(300s)
  scene(() => capacities.expect_only_given_changes(first, steps))
}

test "a retired drive adds no margin, but a repair still reads it" with scenarios {
  scene(() => {
    start_pool("a b c d")
    shoot("lee", [100])
    _ = ok("add lee lee")
    _ = ok("retire a b c")
    expect outlook("lee") == "1 photo may be lost"
    add_drives("e f g")
    _ = ok("repair")
    for drive in ["a", "b", "c", "d"] { unplug(drive) }
    expect_restores("lee", [100])
  })
}

test "whatever fails while a drive is retired, nothing is lost" with scenarios {
  set_time_limit(300s)
  scene(() => {
    start_pool("a=900 b=900 c=900 d=900 e=800")
    shoot("lee", [100, 5])
    _ = ok("add lee lee")
    result = simulate(() => stripes("retire a"))
    power_loss()
    expect_survives_two_failures("lee", [100, 5])
    if result.exit_code != 0 { expect stripes("retire a").exit_code == 0 }
    expect stripes("drives").stdout.contains("a      retired")
    expect stripes("repair").exit_code == 0
    expect outlook("lee") == "2 more failures"
    expect_survives_two_failures("lee", [100, 5])
  })
}

test "whatever fails while a drive is added, nothing is lost, and it can then be used"
    with scenarios {
  set_time_limit(300s)
  newcomer = each(Newcomer.all)
  scene(() => {
    start_pool("a=900 b=900 c=900 d=900")
    shoot("lee", [100])
    _ = ok("add lee lee")
    name = if newcomer is :new { "e" } else { "a" }
    if newcomer is :retired { _ = ok("retire a") } else { unplug("a") }
    make_folder("p/{name}")
    result = simulate(() => stripes("add-drive {name}"))
    power_loss()
    unplug("b")

    // With a and b away, e is one too many if it's in service and its catalog never reached it.
    is_e_listed = stripes("drives").stdout.contains("\ne ")
    expect_restores(
      "lee",
      [100],
      is_doubtful: is_e_listed and read_file_bytes(catalog_path("e")) is none,
    )

    plug_in("b")
    if result.exit_code != 0 { expect stripes("add-drive {name}").exit_code == 0 }
    expect stripes("repair").exit_code == 0
    for drive in ["b", "c"] { unplug(drive) }
    expect_restores("lee", [100], is_doubtful: newcomer is :new)
  })
}
