// A card is added again to a pool whose copies may have come to any harm. Restores say which photos
// the pool really has.
import server/scenarios { read_file_bytes, remove_file }
import ../helpers {
  damage, make_unreadable, ok, outlook, part_path, parts_on, photo, shoot, start_pool, stripes,
}

// Three photos share a volume of four rows, and two are in mirrors.
const sizes: List<Int> = [30, 30, 50, 20, 9]

// `rot` is at a position in the file, counted round.
pub type Harm = rot(u8) | untouched | remove | deny

// What happens to each file on each drive.
pub type Harms = [[Harm; 3]; 4]

pub type Number = Int where 0 <= it < 5

// A photo may be named more than once.
pub type Card = List<Number> where 1 <= it.size <= 7

fn apply(harms: Harms) {
  for at, drive in ["a", "b", "c", "d"] {
    for number, file in parts_on(drive) {
      path = part_path(drive, file)
      match harms[at][number] {
        :rot(pick) => damage(path, Int(pick) % (read_file_bytes(path)?.size else 1))
        :untouched => {}
        :remove => remove_file(path)
        :deny => make_unreadable(path)
      }
    }
  }
}

fn restores(number: Int, folder: Str) -> Bool {
  _ = stripes("restore lee {number}.jpg --to {folder}")
  read_file_bytes("{folder}/{number}.jpg") == photo("lee/{number}", sizes[number])
}

// Returns the counts of those that were added, already stored and not stored.
fn counts(stdout: Str) -> List<Int> {
  (stdout.lines().last() else "").words().filter_map(word => word.to_int())
}

fn damage_warnings(stderr: Str) -> List<Text> {
  stderr.lines().filter(line => line.contains(" is damaged, on drive ")).map(line => "{line}")
}

pub fn expect_stored_means_restorable(harms: Harms, card: Card, is_scrubbed: Bool, is_full: Bool) {
  start_pool("a=900 b=900 c=900 d=900")
  shoot("lee", sizes)
  _ = ok("add lee lee")
  if is_full {
    for drive in ["a", "b"] { _ = ok("add-drive {drive}=1") }
  }

  apply(harms)
  if is_scrubbed { _ = stripes("scrub") }
  lost = card.filter(number => not restores(number, "before"))

  result = stripes("add lee {card.map(number => "lee/{number}.jpg").join(" ")}")
  [added, already, left_out] = counts(result.stdout) else panic("it ends with its counts")
  expect added + already + left_out == card.size and (result.exit_code == 0) == (left_out == 0)
  if is_full {
    expect added == 0 and left_out >= lost.size
  } else {
    expect left_out == 0 and added >= Set.of(lost).size
    expect card.all(number => restores(number, "after"))
  }

  // What it has warned of is marked, and nothing is lost without a sign.
  if is_full and not (damage_warnings(result.stderr).is_empty() and lost.is_empty()) {
    expect outlook("lee") != "2 more failures"
    expect lost.is_empty() or outlook("lee").ends_with("may be lost")
    real = damage_warnings(stripes("scrub").stderr)
    expect damage_warnings(result.stderr).all(line => real.has(line))
  }
}
