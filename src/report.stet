// The commands that only describe a pool.
import printf
import unicode
import ./messages { Refusal, say, size_text }
import ./pool { Pool }

fn print_table(rows: [List<Text>], alignments: [unicode.Align]) {
  safe = rows.map(row => row.map(cell => printf.replace_control_chars(cell)))
  for line in unicode.format_table(safe, alignments).lines() { say(line.trim_end()) }
}

pub fn print_drives(pool: Pool) {
  rooms = pool.rooms()
  var rows: List<List<Text>> = [["DRIVE", "STATE", "USED", "FREE"]]
  for each in pool.catalog.drives {
    state = if each.is_retired() {
      "retired"
    } else if pool.is_attached(each.name) {
      "ok"
    } else {
      "missing"
    }

    used = pool.used_bytes(each.name).map(bytes => size_text(bytes))
    free =
      rooms.first_where(room => room.drive == each.name).map(room => size_text(max(room.free, 0)))
    rows.push([each.name, state, used else "-", free else "-"])
  }

  print_table(rows, [:left, :left, :right, :right])
}

pub fn print_photos(pool: Pool, wedding: Str) {
  var rows: List<List<Text>> = [["PHOTO", "SIZE", "KEPT IN"]]
  for item in pool.catalog.items {
    kept_in = if item.kind is :mirror { "mirrors" } else { item.title() }
    for photo in item.photos_of(wedding) { rows.push([photo.name, size_text(photo.size), kept_in]) }
  }

  if rows.size == 1 {
    fail Refusal { message: "there's no wedding called {wedding}" }
  }

  rows[1..].sort()
  print_table(rows, [:left, :right, :left])
}

// A wedding is as safe as the least safe of its photos, and no safer than the catalog that lists
// them.
data Standing { margin: Int, photos: Int = 0, size: Int = 0, mirrored: Int = 0, lost: Int = 0 }

fn standings(pool: Pool) -> Map<Text, Standing> {
  var weddings = Map<Text, Standing>()
  for item in pool.catalog.items {
    margin = min(pool.margin(item), pool.catalog_copies - 1)
    for photo in item.photos {
      if photo.is_replaced { continue }
      edit standing = weddings.get_or_insert(photo.wedding, Standing { margin })
      standing.margin = min(standing.margin, margin)
      standing.photos += 1
      standing.size += photo.size
      if item.kind is :mirror { standing.mirrored += 1 }
      if margin < 0 { standing.lost += 1 }
    }
  }

  weddings
}

// Damage may spare a photo in a volume that has too few sound pieces, so only a restore can tell.
fn Standing.outlook(self) -> Text {
  if @lost > 0 { return "{@lost.with_noun("photo", "photos")} may be lost" }
  if @margin == 0 { return "no more failures" }
  @margin.with_noun("more failure", "more failures")
}

// Lists the most endangered wedding first. Returns true if all have their full margin.
pub fn print_weddings(pool: Pool) -> Bool {
  weddings = standings(pool)
  var rows: List<List<Text>> = [["WEDDING", "PHOTOS", "MIRRORED", "SIZE", "CAN SURVIVE"]]
  for entry in weddings.entry_list().sorted_by(entry => (entry.value.margin, entry.key[..])) {
    standing = entry.value
    rows.push([
      entry.key,
      "{standing.photos}",
      "{standing.mirrored}",
      size_text(standing.size),
      standing.outlook(),
    ])
  }

  print_table(rows, [:left, :right, :right, :right, :left])
  if not pool.missing_drives().is_empty() {
    say("missing drives: {pool.missing_drives().join(", ")}")
  }

  if pool.catalog_copies < pool.catalog.settings.mirrors() {
    say(
      "the newest catalog is on only {pool.catalog_copies.with_noun("drive", "drives")}. Run repair"
    )
  }

  weddings.all((_, standing) => standing.margin == pool.catalog.settings.code.parity)
}
