// How much more the drives can take.
import ./catalog { Settings }
import ./layout
import ./messages { size_text }
import ./spread { Room, unknown_space }

// Each drive takes as many pieces as it has space for, but at most one of each volume. That has to
// come to all the pieces of these volumes.
spec fn have_places(rooms: [Room], settings: Settings, volumes: Int) -> Bool {
  size = layout.piece_file_size(settings, settings.volume_size)
  places = rooms.sum(room => {
    if 0 < room.free < unknown_space and size > 0 { min(room.free / size, volumes) } else { 0 }
  })

  places >= volumes * (settings.code.data + settings.code.parity)
}

fn can_hold(rooms: [Room], settings: Settings, volumes: Int) -> Bool {
  require volumes >= 0
  claim result == have_places(rooms, settings, volumes)

  size = layout.full_piece_size(settings)
  var places = i128(0)
  for room in rooms {
    if 0 < room.free < unknown_space { places += min(room.free / size, volumes) }
  }

  places >= i128(volumes) * settings.code.pieces()
}

// Returns how many full volumes have places. It stops where their size wouldn't fit in an Int.
fn volumes_that_fit(rooms: [Room], settings: Settings) -> Int {
  claim result >= 0 and have_places(rooms, settings, result)
  claim not have_places(rooms, settings, result + 1)
    or (result + 1) * settings.volume_size > Int.max_value()

  var low = 0, high = Int.max_value() / settings.volume_size
  while low < high {
    middle = high - (high - low) / 2
    if can_hold(rooms, settings, middle) { low = middle } else { high = middle - 1 }
  }

  low
}

pub fn room_line(rooms: [Room], settings: Settings) -> Text {
  count = volumes_that_fit(rooms, settings)
  "room for {count.with_noun("more volume")} ({size_text(count * settings.volume_size)})"
}
