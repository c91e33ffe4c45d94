import ./catalog { Item, Settings }
import ./reed_solomon { Code }
import ./spread { Room }

// Builds a catalog from words such as lee/1, which adds a photo, and lee>kim, which is a rename.
fn after(changes: Str) -> Catalog {
  settings = Settings { code: Code { data: 1, parity: 1 }, volume_size: 10, block_size: 4 }
  var built = Catalog.new(1, settings, [])
  for change in changes.words() {
    if change.cut('>') is (from, some(to)) {
      built.rename(from, to, Set())
    } else if change.cut('/') is (wedding, some(name)) {
      built.add_mirrored(Item {
        kind: :mirror,
        number: built.photos_added + 1,
        photos: [Photo { wedding, name, size: 5, digest: [7; 32] }],
        spread: spread.place([Room { drive: "a", free: 9 }], 1, 5) else panic("there's room"),
      })
    }
  }

  built
}

fn missing(older: Str, newest: Str) -> List<Text> {
  version = Version { catalog: after(older), drives: ["a"] }
  version.photos_missing_from(after(newest)).map(photo => photo.title())
}

test "a copy that has only missed renames has no photo that the newest lacks" {
  expect missing("lee/1 kim/2", "lee/1 kim/2 lee>kim kim>ada") == []
  expect missing("lee/1 kim/2", "lee/1 kim/2 lee>x kim>lee x>kim") == []
  expect missing("lee/1 lee>kim lee/2", "lee/1 lee>kim lee/2 lee>ada") == []
}

test "nor has one with a rename that the newest lacks" {
  expect missing("lee/1 kim/2 lee>kim", "lee/1 kim/2") == []
  expect missing("lee/1 kim/2 lee>kim kim>ada", "lee/1 kim/2 lee>x kim>lee") == []
}

test "renames don't hide a photo that the newest lacks, though another wedding has its like" {
  expect missing("lee/1 ada/1", "lee/1 lee>kim") == ["ada/1"]
  expect missing("lee/1 lee>kim lee/1", "lee/1 lee>kim") == ["lee/1"]
  expect missing("lee/1 lee/2", "lee/1 lee>kim lee/2") == ["lee/2"]
  expect missing("lee/1 ada/2 lee/2 lee>kim", "lee/1 ada/2") == ["kim/2"]
}
