// Starting a pool.
import server/scenarios { power_loss, read_file_bytes, remove_file, write_file }
import ../../main { scene }
import ../helpers {
  catalog_path, make_drive_folders, refused, shoot, start_pool, stripes, two_and_two,
}

test "init refuses what it can't use" with scenarios {
  scene(() => {
    make_drive_folders("a b c")
    expect stripes("drives")
      == refused("no drive here has a catalog. Plug one in, or start a pool with init")
    expect stripes("init a b c") == refused("4 data and 2 parity pieces need 6 drives")
    expect stripes("init --data 1 a b a") == refused("a drive is named twice")
    expect stripes("init --data 1 a b ../c")
      == refused("there's no folder called ../c in the pool's folder")
    for bad in [
      "--data 0", "--parity 0", "--data 255", "--volume-size 0", "--volume-size none", "d=big",
      "d=",
    ] {
      expect stripes("init {bad} a b c").exit_code == 2
    }

    write_file("p/c/c.stripes/parts/volume-000001", "someone's photos")
    expect stripes("init --data 1 a b c") == refused("the folder c already holds photos")
    write_file("p/c/e.stripes/parts/volume-000001", "someone's photos")
    expect stripes("init --data 1 a b c") == refused("the folder c already holds the drive e")
  })
}

test "the same init finishes one that was cut short, and no other replaces it" with scenarios {
  scene(() => {
    start_pool("a b c d")
    for drive in ["b", "c", "d"] { remove_file(catalog_path(drive)) }
    expect stripes("init --data 1 a b c d") == refused("there's a pool here already")
    start_pool("a b c d")
    expect read_file_bytes(catalog_path("d")) == read_file_bytes(catalog_path("a"))
  })
}

test "whatever fails during an init, the next one finishes it" with scenarios {
  scene(() => {
    make_drive_folders("a b c d")
    result = simulate(() => stripes("init {two_and_two} a b c d"))
    power_loss()
    if result.exit_code != 0 { start_pool("a b c d") }
    shoot("lee", [5])
    expect stripes("add lee lee").exit_code == 0
  })
}
