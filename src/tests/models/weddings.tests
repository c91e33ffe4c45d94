// A model of which photos each wedding has, from the words of the ticket on renaming. It follows a
// pool through adds, seals and renames, while its drives take turns at being away.
import io
import server/scenarios { CommandResult, main_host, read_file_bytes, write_file }
import ../helpers { ok, photo, plug_in, refused, start_pool, stripes, unplug }

pub type Wedding = lee | leee | kim

pub table Name | text: Str {
  one          | "1"
  two          | "2"
  x            | "x"
  below_x      | "x/1"
}

// Two different photos go by each name.
pub data Shot { name: Name, is_retake: Bool }

pub type Drive = a | b | c | d | e

pub type Step = add(Wedding, Shot) | rename(from: Wedding, to: Wedding) | seal | swap_out(Drive)

pub type Steps = List<Step> where it.size <= 10

fn Shot.contents(self) -> List<u8> {
  photo(@name.text, if @is_retake { 31 } else { 30 })
}

// They couldn't both be restored to one folder.
fn Shot.clashes_with(self, other: Shot) -> Bool {
  (@name == other.name and self != other) or (@name, other.name) is (:x, :below_x) | (:below_x, :x)
}

type Model { weddings: Map<Wedding, List<Shot>> = Map(), away: Drive? = none }

fn Model.shots(self, wedding: Wedding) -> List<Shot> { @weddings.get(wedding) else [] }

fn Model.has_clash(self, wedding: Wedding, shot: Shot) -> Bool {
  @shots(wedding).any(other => other.clashes_with(shot))
}

fn Model.add(edit self, wedding: Wedding, shot: Shot) {
  main_host().run_function(() => io.remove_tree("card"))
  write_file("card/{shot.name.text}", shot.contents())
  result = stripes("add {wedding.name} card")
  expect (result.exit_code == 0) == not @has_clash(wedding, shot)
  expect result.stdout.contains("1 already stored") == @shots(wedding).has(shot)
  if result.exit_code == 0 { @weddings.get_or_insert(wedding, []).push_unique(shot) }
}

fn Model.rename(edit self, from: Wedding, to: Wedding) {
  shots = @shots(from)
  result = stripes("rename {from.name} {to.name}")
  if shots.is_empty() {
    expect result == refused("there's no wedding called {from.name}")
  } else if from == to or shots.any(shot => @has_clash(to, shot)) {
    expect (result.exit_code, result.stdout) == (1, "") and not result.stderr.is_empty()
  } else {
    count = if shots.size == 1 { "1 photo" } else { "{shots.size} photos" }
    expect result == CommandResult { stdout: "renamed {from.name} to {to.name}: {count}\n" }
    for shot in shots { @weddings.get_or_insert(to, []).push_unique(shot) }
    _ = @weddings.swap_remove(from)
  }
}

// No command may warn of anything, as it would if it took a drive for one that was used apart.
fn Model.expect_weddings(self) {
  rows = stripes("report").stdout.lines().map(line => line.words().map(word => "{word}"))
  for wedding in Wedding.all {
    shots = @shots(wedding)
    counted = rows.first_where(row => row[0] == wedding.name).map(row => row[1].to_int() else -1)
    expect counted == @weddings.get(wedding)?.size

    main_host().run_function(() => io.remove_tree("out"))
    result = stripes("restore {wedding.name} --to out")
    expect result
      == if shots.is_empty() {
        refused("there's no wedding called {wedding.name}")
      } else {
        CommandResult { stdout: "{wedding.name}: {shots.size} restored, 0 not restored\n" }
      }

    for shot in shots {
      expect read_file_bytes("out/{shot.name.text}") == shot.contents()
    }
  }
}

pub fn expect_same_as_model(first: [Shot; 3], steps: Steps) {
  start_pool("a=900 b=900 c=900 d=900 e=900")
  var model = Model {}
  for at, wedding in Wedding.all { model.add(wedding, first[at]) }
  for step in steps {
    match step {
      :add(wedding, shot) => model.add(wedding, shot)
      :rename(from, to) => model.rename(from, to)
      :seal => _ = ok("seal")
      :swap_out(drive) => {
        if model.away is some(back) { plug_in(back.name) }
        unplug(drive.name)
        model.away = drive
      }
    }

    model.expect_weddings()
  }
}
