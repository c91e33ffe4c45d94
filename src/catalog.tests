import ./spread { Room }

fn sample() -> Catalog {
  rooms = [Room { drive: "a", free: 9 }, Room { drive: "b", free: 9 }]
  item = Item {
    kind: :mirror,
    number: 1,
    photos: [Photo { wedding: "lee", name: "1.jpg", size: 5, digest: [7; 32] }],
    spread: spread.place(rooms, 2, 5) else panic("there's room"),
  }

  Catalog {
    pool_id: 1,
    settings: Settings { code: Code { data: 1, parity: 1 }, volume_size: 10, block_size: 4 },
    drives: [Drive { name: "a", capacity: 9 }, Drive { name: "b", capacity: none }],
    items: [item],
    photos_added: 1,
  }
}

test "a copy reads back" { expect from_copy(sample().to_copy()) == sample() }

test "a copy that has any byte changed, or is cut short, is damaged" {
  whole = sample().to_copy()
  for at in 0..whole.size {
    var changed = copy whole
    changed[at] ^= 1
    expect from_copy(changed) is none
    expect from_copy(whole[..at]) is none
  }
}

test "a whole copy that can't be read isn't taken for a damaged one" {
  expect from_copy(concat([magic, xxh.xxh64("new").be_bytes(), "new"])) fails UnknownFormat {}
}
