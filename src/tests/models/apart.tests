// Histories in which any of the drives may be used without the others, and the rest retired, as by
// someone who takes drives that are only elsewhere to be lost.
import server/scenarios { move_clock, read_file_bytes }
import ../helpers {
  make_drive_folders, ok, one_and_one, out_of_date, photo, plug_in, shoot, start_pool, stripes,
  unplug,
}

// The pool starts with the first four.
const drives: List<Text> = ["a", "b", "c", "d", "e"]

pub type Work = add | seal | repair | rename

// Which drives are plugged in, a bit for each.
pub type Choice = Int where 1 <= it < 32

pub data Session {
  plugged_in: Choice,
  retires_the_rest: Bool,
  puts_in_service: Bool,
  is_clock_behind: Bool,
  work: Work,
}

pub type Sessions = List<Session> where it.size <= 5

fn with_only(choice: Int, body: fn([Text], [Text])) {
  here = drives.filter(drive => (choice >> (drives.find(drive) else 0)) & 1 == 1)
  away = drives.filter(drive => not here.has(drive))
  for drive in away { unplug(drive) }
  body(here, away)
  for drive in away { plug_in(drive) }
}

// Returns what the drives that are plugged in call the wedding. Each rename gives it a new name.
fn current_name() -> Text {
  row = stripes("report").stdout.lines().first_where(line => line.starts_with("lee")) else "lee"
  row.cut(' ').0
}

// Returns the numbers of the photos that `add` said were stored.
fn follow(sessions: Sessions) -> List<Int> {
  var stored = List<Int>(), members = Set.of(drives[..4])
  for number, session in sessions {
    if session.is_clock_behind { move_clock(-1h) }
    with_only(session.plugged_in, (here, away) => {
      gone = away.filter(drive => members.has(drive))
      if session.retires_the_rest and not gone.is_empty() { _ = stripes("retire {gone.join(" ")}") }
      if session.puts_in_service {
        for drive in here {
          if stripes("add-drive {drive}").exit_code == 0 { members.add(drive) }
        }
      }

      match session.work {
        :add => if stripes("add {current_name()} lee/{number + 1}.jpg").exit_code == 0 {
          stored.push(number + 1)
        }
        :rename => _ = stripes("rename {current_name()} lee{number}")
        :seal | :repair => _ = stripes(session.work.name)
      }
    })
  }

  stored
}

fn is_restored(number: Int) -> Bool {
  read_file_bytes("out/{number}.jpg") == photo("lee/{number}", 9)
}

// With every drive back, a restore gives all the stored photos or fails, and none has been erased.
pub fn expect_nothing_hidden(sessions: Sessions) {
  start_pool("a b c d", one_and_one)
  make_drive_folders("e")
  shoot("lee", List.filled(sessions.size + 1, 9))
  _ = ok("add lee lee/0.jpg")
  stored = [0] + follow(sessions)

  _ = stripes("scrub")
  if stripes("restore {current_name()} --to out").exit_code == 0 { expect stored.all(is_restored) }
  for choice in 1..32 {
    if stored.all(is_restored) { break }
    with_only(choice, (_, _) => { _ = stripes("restore {current_name()} --to out") })
  }

  expect stored.all(is_restored)
}

pub type Parity = Int where 1 <= it <= 3

pub type Choices = List<Choice> where it.size <= 4

// Adds a photo with each choice of drives, and retires none. Then it reads with `reading` alone.
// An answer about a wedding succeeds just if too few are away to hide a photo.
pub fn expect_doubt_is_failure(parity: Parity, adding: Choices, reading: Choice) {
  start_pool(drives.join(" "), "--data 1 --parity {parity}")
  shoot("lee", List.filled(adding.size + 1, 9))
  _ = ok("add lee lee/0.jpg")
  var stored: List<Int> = [0]
  for at, choice in adding {
    with_only(choice, (_, _) => {
      if stripes("add lee lee/{at + 1}.jpg").exit_code == 0 { stored.push(at + 1) }
    })
  }

  with_only(reading, (_, away) => {
    is_doubtful = away.size > parity
    named = stripes("restore lee 0.jpg --to out")
    expect named.stdout.contains("1 restored") == is_restored(0)
    expect named.exit_code == if is_doubtful { 1 } else { 0 }
    expect named.stderr.contains(out_of_date) == is_doubtful
    for command in ["restore lee --to out", "list lee"] {
      result = stripes(command)
      expect result.exit_code == if is_doubtful { 1 } else { 0 }
      expect result.stderr.contains(out_of_date) == is_doubtful
    }

    expect is_doubtful or stored.all(is_restored)
    expect not is_doubtful or stripes("report").exit_code == 1
    expect stripes("drives").exit_code == 0
  })
}
