// These tests run the real main on a simulated machine.
import server/scenarios { CommandResult, read_file_bytes, remove_file, write_file }
import ./helpers { catalog_path, make_folder, move, ok, refused, start_pool, stripes, unplug }

fn scene(body: fn()) { scenarios.run(main, autostart: false, body) }

test "a pool is known from any one of its drives" with scenarios {
  scene(() => {
    start_pool("a=1K b=2K c=3K d=4M")
    for drive in ["a", "b", "c"] { unplug(drive) }
    make_folder("p/a")  // An empty mount point isn't the drive.
    expect ok("drives") == """
      DRIVE  STATE    USED    FREE
      a      missing     -       -
      b      missing     -       -
      c      missing     -       -
      d      ok        0 B  4.0 MB

      """
  })
}

test "init refuses what it can't use" with scenarios {
  scene(() => {
    for drive in ["a", "b", "c"] { make_folder("p/{drive}") }
    expect stripes("drives")
      == refused("no drive here has a catalog. Plug one in, or start a pool with init")
    expect stripes("init a b c") == refused("4 data and 2 parity pieces need 6 drives")
    expect stripes("init --data 1 a b a") == refused("a drive is named twice")
    expect stripes("init --data 1 a b ../c")
      == refused("there's no folder called ../c in the pool's folder")
    for bad in ["--data 0", "--parity 0", "--data 255", "--volume-size 0", "d=big"] {
      expect stripes("init {bad} a b c").exit_code == 2
    }

    write_file("p/c/c.stripes/parts/volume-000001", "someone's photos")
    expect stripes("init --data 1 a b c") == refused("the folder c already holds photos")
    write_file("p/c/e.stripes/parts/volume-000001", "someone's photos")
    expect stripes("init --data 1 a b c") == refused("the folder c already holds the drive e")
  })
}

test "the same init finishes one that was cut short, and no other replaces it" with scenarios {
  scene(() => {
    start_pool("a b c d")
    for drive in ["b", "c", "d"] { remove_file(catalog_path(drive)) }
    expect stripes("init --data 1 a b c d") == refused("there's a pool here already")
    start_pool("a b c d")
    expect read_file_bytes(catalog_path("d")) == read_file_bytes(catalog_path("a"))
  })
}

test "drives from two pools aren't mixed" with scenarios {
  scene(() => {
    start_pool("a b c d")
    move("p", "first")
    start_pool("e f g h")
    move("first/a", "p/a")
    expect stripes("drives") == refused("the drives e and a are from different pools")
  })
}
