fn rooms_of(free: [Int]) -> List<Room> {
  List.filled_by(free.size, at => Room { drive: "d{at}", free: free[at] })
}

fn placed(free: [Int], count: Size, size: Int) -> Text? {
  place(rooms_of(free), count, size).map(spread => spread.homes.map(home => home.drive).join(" "))
}

test placed {
  [10, 30, 20], 2, 5   => "d1 d2"
  [10, 10, 10], 2, 10  => "d0 d1"
  [1000, 9, 10], 3, 10 => none
  [], 1, 0             => none
}

test "parts go to the drives with the most space, whenever enough have room" (
  free: List<i8>,
  count: u8,
  size: u8,
) {
  rooms = rooms_of(free.map(bytes => Int(bytes)))
  wanted = Int(count) % 5
  best = rooms.filter(room => room.free >= size).sorted_by(room => -room.free)
  if place(rooms, wanted, size) is some(spread) {
    expect spread.homes == best[..wanted].map(room => Home { drive: room.drive })
  } else {
    expect best.size < wanted
  }
}

test "a lost part can stay on its drive, but can't join another part" {
  spread = place(rooms_of([9, 8]), 2, 1) else panic("there's room")
  expect spread.roomiest(rooms_of([9, 8, 7]), 1, 1)?.drive == "d1"
  expect spread.roomiest(rooms_of([9, 0, 7]), 1, 1)?.drive == "d2"
  expect spread.roomiest(rooms_of([9, 0]), 1, 1) is none
}

// The part has 10 bytes. It's on d0, and another is on d1.
fn moved_to(free: [Int]) -> Text? {
  spread = place(rooms_of([2, 1]), 2, 1) else panic("there's room")
  spread.better_room(rooms_of(free), 10, free[0]).map(room => room.drive)
}

test moved_to {
  [5, 99, 16, 17] => "d3"
  [5, 99, 16, 16] => "d2"
  [5, 99, 15]     => none
  [-50, 99, 10]   => "d2"
  [-50, 99, 9]    => none
}

test "a part that's missing or damaged costs one of the margin" {
  var spread = place(rooms_of([9, 9, 9, 9]), 4, 1) else panic("there's room")
  expect spread.margin(["d0", "d1", "d2", "d3"], 2) == 2
  spread.set_damaged(1, true)
  expect spread.margin(["d0", "d1", "d2", "d3"], 2) == 1
  expect spread.margin(["d1", "d2", "d9"], 2) == -1
  spread.rehome(1, "d9")
  expect spread.margin(["d1", "d2", "d9"], 2) == 0
}
