// The commands that only describe a pool.
import printf
import unicode
import ./catalog { Item, Photo }
import ./messages { no_such_wedding, say, size_text }
import ./pool { Pool, failures_cost_one_each }
import ./space
import ./spread { DriveName }

fn print_table(rows: [List<Text>], alignments: [unicode.Align]) {
  safe = rows.map(row => row.map(cell => printf.replace_control_chars(cell)))
  for line in unicode.format_table(safe, alignments).lines() { say(line.trim_end()) }
}

pub fn print_drives(pool: Pool) {
  rooms = pool.rooms()
  var rows: List<List<Text>> = [["DRIVE", "STATE", "USED", "FREE"]]
  for each in pool.catalog.drives {
    state = if each.is_retired() {
      "retired"
    } else if pool.is_attached(each.name) {
      "ok"
    } else {
      "missing"
    }

    used = pool.used_bytes(each.name).map(bytes => size_text(bytes))
    free =
      rooms.first_where(room => room.drive == each.name).map(room => size_text(max(room.free, 0)))
    rows.push([each.name, state, used else "-", free else "-"])
  }

  print_table(rows, [:left, :left, :right, :right])
  say(space.room_line(rooms, pool.catalog.settings))
}

pub fn print_photos(pool: Pool, wedding: Str) {
  var rows: List<List<Text>> = [["PHOTO", "SIZE", "KEPT IN"]]
  for item in pool.catalog.items {
    kept_in = if item.kind is :mirror { "mirrors" } else { item.title() }
    for photo in item.photos_of(wedding) { rows.push([photo.name, size_text(photo.size), kept_in]) }
  }

  if rows.size == 1 { fail no_such_wedding(wedding) }

  rows[1..].sort()
  print_table(rows, [:left, :right, :left])
}

// A wedding is as safe as the least safe of its photos, and no safer than the catalog that lists
// them.
data Standing { margin: Int, photos: Int = 0, size: Int = 0, mirrored: Int = 0, lost: Int = 0 }

spec fn has_wedding(item: Item, wedding: Str) -> Bool {
  any photo in item.photos { photo.wedding == wedding and not photo.is_replaced }
}

spec fn margin_with_catalog(pool: Pool, item: Item) -> Int {
  min(pool.margin_of(item), pool.catalog_copies - 1)
}

// `margin` is that of one of the wedding's items, and none of them has less.
spec fn is_wedding_margin(pool: Pool, wedding: Str, margin: Int) -> Bool {
  (any item in pool.catalog.items {
    has_wedding(item, wedding) and margin == margin_with_catalog(pool, item)
  })
    and every item in pool.catalog.items {
      not has_wedding(item, wedding) or margin <= margin_with_catalog(pool, item)
    }
}

// Whichever drives fail, if they're no more than a wedding's figure, a copy of the catalog is left,
// and enough parts of every item that has one of its photos.
pub proof fn figure_is_safe(pool: Pool, wedding: Text, margin: Int, failed: [DriveName]) {
  require is_wedding_margin(pool, wedding, margin), failed.size <= margin
  claim pool.catalog_copies > failed.size
  claim every item in pool.catalog.items {
    if has_wedding(item, wedding) { pool.margin_without(item, failed) >= 0 }
  } by {
    failures_cost_one_each(pool, item, failed)
  }
}

// Each of these photos is counted in its wedding's standing, at this margin or less.
spec fn covers(weddings: Map<Text, Standing>, photos: [Photo], margin: Int) -> Bool {
  every photo in photos {
    photo.is_replaced
      or (weddings.get(photo.wedding) is some(standing) and standing.margin <= margin)
  }
}

spec fn has_only_real_margins(weddings: Map<Text, Standing>, pool: Pool) -> Bool {
  every wedding, standing in weddings {
    any item in pool.catalog.items {
      has_wedding(item, wedding) and standing.margin == margin_with_catalog(pool, item)
    }
  }
}

fn standings(pool: Pool) -> Map<Text, Standing> {
  claim every item in pool.catalog.items {
    covers(result, item.photos, margin_with_catalog(pool, item))
  }

  claim every wedding, standing in result { is_wedding_margin(pool, wedding, standing.margin) }

  var weddings = Map<Text, Standing>()
  for position, item in pool.catalog.items {
    margin = min(pool.margin(item), pool.catalog_copies - 1)
    for number, photo in item.photos {
      invariant has_only_real_margins(weddings, pool)
        and covers(weddings, item.photos[..number], margin)
      invariant every done in pool.catalog.items[..position] {
        covers(weddings, done.photos, margin_with_catalog(pool, done))
      }

      if photo.is_replaced { continue }
      edit standing = weddings.get_or_insert(photo.wedding, Standing { margin })
      standing.margin = min(standing.margin, margin)
      standing.photos += 1
      standing.size += photo.size
      if item.kind is :mirror { standing.mirrored += 1 }
      if margin < 0 { standing.lost += 1 }
    }
  }

  weddings
}

spec fn states_margin(text: [u8], margin: Int) -> Bool {
  if margin < 0 { return text.ends_with(" may be lost") }
  match margin {
    0 => text == "no more failures"
    1 => text == "1 more failure"
    else => text == decimal_with_commas(margin) + " more failures"
  }
}

// Damage may miss a photo in a volume that has too few sound pieces, so only a restore can tell.
fn Standing.outlook(self) -> Text {
  claim states_margin(result, @margin)

  if @margin < 0 { return "{@lost.with_noun("photo", "photos")} may be lost" }
  if @margin == 0 { return "no more failures" }
  @margin.with_noun("more failure", "more failures")
}

spec fn is_true_row(pool: Pool, row: [Text]) -> Bool {
  row.size == 5 and any margin: Int {
    is_wedding_margin(pool, row[0], margin) and states_margin(row[4], margin)
  }
}

// Lists the most endangered wedding first. Returns true if all have their full margin.
pub fn print_weddings(pool: Pool) -> Bool {
  // Every wedding has a row, and each row ends with the true figure of the wedding that it names.
  claim if succeeds { print_table.calls.size == 1 }
  claim before print_table(rows, _) {
    (every item in pool.catalog.items {
      every photo in item.photos {
        photo.is_replaced or any at in 1..rows.size { rows[at].first() == photo.wedding }
      }
    }) and every at in 1..rows.size { is_true_row(pool, rows[at]) }
  }

  weddings = standings(pool)
  var rows: List<List<Text>> = [["WEDDING", "PHOTOS", "MIRRORED", "SIZE", "CAN SURVIVE"]]
  entries = weddings.entry_list().sorted_by(entry => (entry.value.margin, entry.key[..]))
  for number, entry in entries {
    invariant rows.size == number + 1
    invariant every at in 1..rows.size {
      rows[at].first() == entries[at - 1].key and is_true_row(pool, rows[at])
    }

    standing = entry.value
    rows.push([
      entry.key,
      "{standing.photos}",
      "{standing.mirrored}",
      size_text(standing.size),
      standing.outlook(),
    ])
  }

  print_table(rows, [:left, :right, :right, :right, :left])
  if not pool.missing_drives().is_empty() {
    say("missing drives: {pool.missing_drives().join(", ")}")
  }

  if pool.catalog_copies < pool.catalog.settings.mirrors() {
    say(
      "the newest catalog is on only {pool.catalog_copies.with_noun("drive", "drives")}. Run repair"
    )
  }

  weddings.all((_, standing) => standing.margin == pool.catalog.settings.code.parity)
}
