// Histories in which any of the drives may be used without the others, and the rest retired, as by
// someone who takes drives that are only elsewhere to be lost.
import server/scenarios { main_host, move_clock, read_file_bytes }
import ./helpers { make_folder, ok, photo, plug_in, shoot, stripes, unplug }

// The pool starts with the first four.
const drives: List<Text> = ["a", "b", "c", "d", "e"]

pub type Work = add | seal | repair

// Which drives are plugged in, a bit for each.
pub type Choice = Int where 1 <= it < 32

pub data Session {
  plugged_in: Choice,
  retires_the_rest: Bool,
  puts_in_service: Bool,
  is_clock_behind: Bool,
  work: Work,
}

pub type Sessions = List<Session> where it.size <= 5

fn with_only(choice: Int, body: fn([Text], [Text])) {
  here = drives.filter(drive => (choice >> (drives.find(drive) else 0)) & 1 == 1)
  away = drives.filter(drive => not here.has(drive))
  for drive in away { unplug(drive) }
  body(here, away)
  for drive in away { plug_in(drive) }
}

// Returns the numbers of the photos that `add` said were stored.
fn follow(sessions: Sessions) -> List<Int> {
  var stored = List<Int>(), members = Set.of(drives[..4])
  for number, session in sessions {
    if session.is_clock_behind { move_clock(-1h) }
    with_only(session.plugged_in, (here, away) => {
      gone = away.filter(drive => members.has(drive))
      if session.retires_the_rest and not gone.is_empty() { _ = stripes("retire {gone.join(" ")}") }
      if session.puts_in_service {
        for drive in here {
          if stripes("add-drive {drive}").exit_code == 0 { members.add(drive) }
        }
      }

      match session.work {
        :add => if stripes("add lee lee/{number + 1}.jpg").exit_code == 0 {
          stored.push(number + 1)
        }
        :seal | :repair => _ = stripes(session.work.name)
      }
    })
  }

  stored
}

fn is_restored(number: Int) -> Bool {
  read_file_bytes("out/{number}.jpg") == photo("lee/{number}", 9)
}

// With every drive back, a restore gives all the stored photos or fails, and none has been erased.
pub fn expect_nothing_hidden(sessions: Sessions) {
  for drive in drives { make_folder("p/{drive}") }
  _ = ok("init --data 1 --parity 1 a b c d")
  shoot("lee", List.filled(sessions.size + 1, 9))
  _ = ok("add lee lee/0.jpg")
  stored = [0] + follow(sessions)

  _ = stripes("scrub")
  if stripes("restore lee --to out").exit_code == 0 { expect stored.all(is_restored) }
  for choice in 1..32 {
    if stored.all(is_restored) { break }
    with_only(choice, (_, _) => { _ = stripes("restore lee --to out") })
  }

  expect stored.all(is_restored)
}
