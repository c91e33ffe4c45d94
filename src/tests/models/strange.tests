// A drive in service loses its catalog, and may hold anything. What the pool lists there is known
// from what the drive held before that.
import server/scenarios { read_file_bytes, remove_file, write_file }
import ../helpers {
  catalog_path, damage, drive_contents, expect_restores, make_folder, ok, part_path, parts_on,
  photo, shoot, start_pool, strange_warning, stripes,
}

pub type DriveLetter = a | b | c | d | e

pub type Loss = rotted | emptied | deleted

// `size` is that of the pool's file of this name, on whichever drives.
pub table File  | file: Str             | size: Int | is_part: Bool {
  piece         | "volume-000001"       | 82        | true
  future_piece  | "volume-000002"       | 15        | true
  sealed_mirror | "mirror-000001"       | 100       | true
  mirror        | "mirror-000002"       | 9         | true
  empty_mirror  | "mirror-000003"       | 0         | true
  draft         | "mirror-000004.draft" | 5         | false
  clutter       | ".DS_Store"           | 5         | false
}

pub type Difference = Int where -1 <= it <= 1

pub type Edit = write(file: File, extra_bytes: Difference) | remove(file: File) | remove_all

pub type Edits = List<Edit> where it.size <= 3

pub table Command | arguments: Str {
  add             | "add kim kim"
  seal            | "seal"
  scrub           | "scrub"
  repair          | "repair"
  rebalance       | "rebalance"
  report          | "report"
  list            | "list lee"
  restore         | "restore lee --to out"
  drives          | "drives"
  add_another     | "add-drive f"
}

pub type Commands = List<Command> where it.size <= 4

const sizes: List<Int> = [100, 9, 0]

fn part_sizes(drive: Str) -> List<(Text, Int?)> {
  parts_on(drive)
    .filter(name => File.all.any(each => each.is_part and each.file == name))
    .map(name => (name, read_file_bytes(part_path(drive, name))?.size))
}

fn lose_catalog(drive: Str, loss: Loss) {
  match loss {
    :rotted => damage(catalog_path(drive), 30)
    :emptied => write_file(catalog_path(drive), "")
    :deleted => remove_file(catalog_path(drive))
  }
}

fn apply(drive: Str, change: Edit) {
  match change {
    :write(each, extra_bytes) => {
      write_file(part_path(drive, each.file), photo("other", max(each.size + extra_bytes, 0)))
    }
    :remove(each) => if parts_on(drive).has(each.file) { remove_file(part_path(drive, each.file)) }
    :remove_all => for file in parts_on(drive) { remove_file(part_path(drive, file)) }
  }
}

fn expect_state(drive: Str, state: Str) {
  expect stripes("drives").stdout.contains("\n{drive}      {state} ")
}

fn expect_left_alone(drive: Str, commands: [Command], is_retired: Bool) {
  was = drive_contents(drive)
  expect_state(drive, "missing")
  lines = commands.map(command => "{command.arguments}")
  for line in lines + if is_retired { ["retire {drive}"] } else { [] } {
    expect stripes(line).stderr.starts_with(strange_warning(drive))
    expect drive_contents(drive) == was
  }

  _ = stripes("scrub")
  expect drive_contents(drive) == was
}

// The drive is left alone until it's named, just if it has a part that the pool didn't put there.
pub fn expect_only_ours_is_taken(
  drive: Str,
  loss: Loss,
  edits: Edits,
  commands: Commands,
  is_retired: Bool,
) {
  start_pool("a=900 b=900 c=900 d=900 e=800")
  make_folder("p/f")
  shoot("lee", sizes)
  shoot("kim", [5])
  _ = ok("add lee lee")
  listed = part_sizes(drive)
  lose_catalog(drive, loss)
  for change in edits { apply(drive, change) }

  if part_sizes(drive).all(part => listed.has(part)) {
    expect_state(drive, "ok")
    expect stripes("scrub").stderr
      .starts_with("stripes: drive {drive} has no sound copy of the catalog\n")
  } else {
    expect_left_alone(drive, commands, is_retired)
    expect stripes("add-drive {drive}").exit_code == 0
    expect_state(drive, "ok")
  }

  expect DriveLetter.all.all(other => {
    read_file_bytes(catalog_path(other.name)) == read_file_bytes(catalog_path(drive))
  })

  expect parts_on(drive).all(file => listed.any(((name, _)) => name == file))
  expect_restores("lee", sizes)
}
