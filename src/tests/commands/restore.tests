// Restoring photos.
import codec
import server/scenarios { CommandResult, power_loss, read_file_bytes, write_file }
import ../../main { scene }
import ../helpers {
  catalog_path, damage, expect_restores, ok, out_of_date, part_path, photo, plug_in, refused, shoot,
  start_pool, stripes, unplug,
}

fn write_hex(path: Str, hex: Str) {
  write_file(path, codec.from_hex(hex.words().list().join("")) else panic("it's hex"))
}

test "every photo restores with any two drives gone" with scenarios {
  scene(() => {
    start_pool("a=900 b=900 c=900 d=900 e=900")
    sizes = [33, 0, 70, 250, 1, 20]
    shoot("lee", sizes)
    _ = ok("add lee lee")
    drives = ["a", "b", "c", "d", "e"]
    for first in 0..5 {
      for second in 0..first {
        for at in [first, second] { unplug(drives[at]) }
        expect_restores("lee", sizes)
        for at in [first, second] { plug_in(drives[at]) }
      }
    }
  })
}

test "a restore works around damage, and leaves no file for a photo it can't give" with scenarios {
  scene(() => {
    start_pool("a=900 b=900 c=900 d=900")
    shoot("lee", [32, 68, 9])
    _ = ok("add lee lee")
    for drive in ["a", "b"] {
      damage(part_path(drive, "volume-000001"), 3)
      damage(part_path(drive, "mirror-000003"), 3)
    }

    expect_restores("lee", [32, 68, 9])
    damage(part_path("c", "volume-000001"), 3)
    damage(part_path("c", "mirror-000003"), 3)
    result = stripes("restore lee --to again")
    expect (result.exit_code, result.stdout) == (1, "lee: 1 restored, 2 not restored\n")
    expect result.stderr.contains("0.jpg: too many of its pieces are missing or damaged")
    expect result.stderr.contains("2.jpg: all of its mirrors are missing or damaged")
    expect read_file_bytes("again/1.jpg") == photo("lee/1", 68)
    for name in ["0.jpg", "2.jpg"] { expect read_file_bytes("again/{name}") is none }
  })
}

test "a restore takes names, makes folders and replaces no file" with scenarios {
  scene(() => {
    start_pool("a b c d")
    for name in ["church/day/1", "2", "3"] { write_file("card/{name}", name) }
    _ = ok("add lee card")
    expect ok("restore lee church/day/1 --to out") == "lee: 1 restored, 0 not restored\n"
    expect read_file_bytes("out/church/day/1") == "church/day/1".bytes
    expect read_file_bytes("out/2") is none

    write_file("out/2", "retouched")
    expect stripes("restore lee --to out") == CommandResult {
      ..refused("not restored: 2: a different file is in the way"),
      stdout: "lee: 2 restored, 1 not restored\n",
    }

    expect read_file_bytes("out/2") == "retouched".bytes
    expect stripes("restore lee 4 --to out") == refused("lee has no photo called 4")
    expect stripes("restore kim --to out") == refused("there's no wedding called kim")
  })
}

test "whatever fails during a restore, a file with a photo's name is that photo" with scenarios {
  set_time_limit(300s)
  scene(() => {
    start_pool("a=900 b=900 c=900 d=900")
    sizes = [100, 5]
    shoot("lee", sizes)
    _ = ok("add lee lee")
    for file in ["volume-000001", "mirror-000002"] { damage(part_path("a", file), 0) }
    result = simulate(() => stripes("restore lee --to out"))
    power_loss()
    for number, size in sizes {
      restored = read_file_bytes("out/{number}.jpg")
      expect restored == photo("lee/{number}", size) or (restored is none and result.exit_code != 0)
    }
  })
}

// These files are from the first version, with 2 data pieces, 1 parity piece and blocks of 4 bytes.
test "drives that an earlier version wrote still restore" with scenarios {
  scene(() => {
    write_hex(catalog_path("a"), """
      737472697065733197eb322dc072630087f6090e135e554e613e79e6e818fca104503b84493864766bc06f47
      814d3ba302388bd9f9004163004161004162a105f52bdf30f9ac8cdcfcfa0041315820ca2f2069ea0c6e4658
      222e06f8dd639659cbb5e67cbbba6734bc334a3799bc68436c65650b01837a05c5951ea60482d73ae3860201
      1b00ca9a3b1fb27590e3d587c95901011ed5f9b93b776406a303df3091a582ca4161e0e04162e0e04163e0e0
      """)
    write_hex(part_path("a", "volume-000001"), "656667688c819fe053480bc36b0006f8b4b4582bc294")
    write_hex(part_path("b", "volume-000001"), "9d1369e10e186436304e30a568357afcbd0beec00b61")

    // Only a has a catalog, so it may be out of date.
    for command in ["restore lee 1 --to out", "restore lee --to all"] {
      result = stripes(command)
      expect (result.exit_code, result.stdout) == (1, "lee: 1 restored, 0 not restored\n")
      expect result.stderr.contains(out_of_date)
    }

    expect read_file_bytes("out/1") == "abcdefghijk".bytes
  })
}
