// The commands that only describe a pool.
import printf
import unicode
import ./messages { Refusal, say, size_text }
import ./pool { Pool }

fn print_table(rows: [List<Text>], alignments: [unicode.Align]) {
  safe = rows.map(row => row.map(cell => printf.replace_control_chars(cell)))
  for line in unicode.format_table(safe, alignments).lines() { say(line.trim_end()) }
}

pub fn print_drives(pool: Pool) {
  rooms = pool.rooms()
  var rows: List<List<Text>> = [["DRIVE", "STATE", "USED", "FREE"]]
  for each in pool.catalog.drives {
    state = if each.is_retired {
      "retired"
    } else if pool.is_attached(each.name) {
      "ok"
    } else {
      "missing"
    }

    used = pool.used_bytes(each.name).map(bytes => size_text(bytes))
    free =
      rooms.first_where(room => room.drive == each.name).map(room => size_text(max(room.free, 0)))
    rows.push([each.name, state, used else "-", free else "-"])
  }

  print_table(rows, [:left, :left, :right, :right])
}

pub fn print_photos(pool: Pool, wedding: Str) {
  var rows: List<List<Text>> = [["PHOTO", "SIZE", "KEPT IN"]]
  for item in pool.catalog.items {
    kept_in = if item.kind is :mirror { "mirrors" } else { item.title() }
    for photo in item.photos {
      if photo.wedding == wedding and not photo.is_replaced {
        rows.push([photo.name, size_text(photo.size), kept_in])
      }
    }
  }

  if rows.size == 1 {
    fail Refusal { message: "there's no wedding called {wedding}" }
  }

  rows[1..].sort()
  print_table(rows, [:left, :right, :left])
}
