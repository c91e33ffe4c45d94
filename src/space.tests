import ./reed_solomon { Code }

type Few = Int where 1 <= it <= 3
type Frees = List<Free> where it.size <= 8
type Free = Int where -30 <= it <= 300

// A volume of 40 bytes has pieces of 28 with 2 data pieces: half of it, and a checksum.
fn settings_of(data: Few, parity: Few) -> Settings {
  Settings { code: Code { data, parity }, volume_size: 40, block_size: 100 }
}

fn rooms_of(free: [Int]) -> List<Room> {
  List.filled_by(free.size, at => Room { drive: "d{at}", free: free[at] })
}

fn line_for(free: [Int]) -> Text { room_line(rooms_of(free), settings_of(2, 1)) }

test line_for {
  []                                  => "room for 0 more volumes (0 B)"
  [27, 900, 900]                      => "room for 0 more volumes (0 B)"
  [28, 900, 900]                      => "room for 1 more volume (40 B)"
  [32, 38, 56, 78]                    => "room for 2 more volumes (80 B)"
  [28, 28, 28, 28, 9000]              => "room for 2 more volumes (80 B)"
  [-900, 28, 28, 28]                  => "room for 1 more volume (40 B)"
  [28_000, 28_000, 28_000]            => "room for 1,000 more volumes (40.0 kB)"
  [unknown_space, 900, 900]           => "room for 0 more volumes (0 B)"
  List.filled(300, unknown_space - 1) => "room for 230,584,300,921,369,395 more volumes (9.2 EB)"
}

test "the room line counts the volumes that can be placed one after another" (
  free: Frees,
  data: Few,
  parity: Few,
) {
  size = 40.ceil_div(data) + 8
  var rooms = rooms_of(free), placed = 0
  while spread.place(rooms, data + parity, size) is some(volume) {
    for edit room in rooms {
      if volume.uses_drive(room.drive) { room.free -= size }
    }

    placed += 1
  }

  expect volumes_that_fit(rooms_of(free), settings_of(data, parity)) == placed
}
