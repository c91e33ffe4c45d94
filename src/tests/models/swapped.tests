// Two pools have drives of the same names. Some of the first one's are swapped for the second's
// while a command is running.
import sim
import server/scenarios { CommandResult, read_file_bytes, remove_file }
import ../helpers {
  catalog_path, drive_contents, expect_restores, move, ok, part_path, plug_in, shoot, start_pool,
  stripes, two_and_one, unplug,
}

// Runs a command, and swaps `drives` just before one of its file operations. They're swapped back
// afterwards, and those of the pool in `second` have to be unchanged. Returns none if the command
// ended first.
pub fn run_with_swap(command: Str, operation: Int, drives: [Str]) -> CommandResult? {
  swap_in(drives)
  was = drives.map(drive => drive_contents(drive))
  swap_back(drives)

  (result, swap) =
    sim.pause_at_file_operation(operation, 1m, () => stripes(command), _ => swap_in(drives))
  if swap is none { return none }
  expect drives.map(drive => drive_contents(drive)) == was
  swap_back(drives)
  result
}

fn swap_in(drives: [Str]) {
  for drive in drives {
    unplug(drive)
    move("second/{drive}", "p/{drive}")
  }
}

fn swap_back(drives: [Str]) {
  for drive in drives {
    move("p/{drive}", "second/{drive}")
    plug_in(drive)
  }
}

pub fn swap_warning(drive: Str) -> Text {
  "stripes: drive {drive} was unplugged or swapped during this run, so it counts as failed\n"
}

// The pool also has d, which stays.
pub type Drive = a | b | c

pub table Command | arguments: Str {
  add             | "add ada ada"
  add_again       | "add lee lee"
  rename          | "rename kim Kim"
  seal            | "seal"
  scrub           | "scrub"
  repair          | "repair"
  rebalance       | "rebalance"
  retire          | "retire c"
  add_drive       | "add-drive b"
  restore         | "restore lee --to out"
  report          | "report"
}

// The pool has a volume and a mirrored photo, a piece to rebuild, and parts to move off a.
fn start_pool_with_work() {
  start_pool("a=900 b=800 c=700 d=600", two_and_one)
  shoot("lee", [40])
  shoot("kim", [9])
  shoot("ada", [35])
  for command in ["add lee lee", "add kim kim", "add-drive a=1"] { _ = ok(command) }
  remove_file(part_path("c", "volume-000001"))
}

// The other pool's parts have the same names and sizes as this one's. Returns false if the command
// ended before that operation.
pub fn expect_swap_is_harmless(command: Command, operation: Int, drives: [Drive]) -> Bool {
  start_pool_with_work()
  move("p", "second")
  start_pool_with_work()
  names = Drive.all.filter(drive => drives.has(drive)).map(drive => drive.name)
  result = run_with_swap(command.arguments, operation, names) else return false

  // Unless it had no more use for the drives, the run says that something is wrong with each.
  // The piece that c has lost is no sign of the swap.
  news = result.stderr.replace("stripes: piece 3 of volume 1 is damaged, on drive c\n", "")
  is_refused = result.stderr.contains("are from different pools")
  for name in names {
    is_warned_of =
      result.stderr.lines().any(line => line.contains("drive {name} ") and line.contains("swapped"))
    expect is_refused or is_warned_of or not (news.contains("drive {name}") or is_behind(name))
  }

  expect_restores("lee", [40])
  is_renamed = stripes("list Kim").exit_code == 0
  expect_restores("kim", [9], renamed_to: if is_renamed { "Kim" } else { "kim" })
  if command is :add and result.exit_code == 0 { expect_restores("ada", [35]) }
  true
}

// A drive in service has missed a change.
fn is_behind(drive: Str) -> Bool {
  stripes("drives").stdout.contains("\n{drive}      ok ")
    and read_file_bytes(catalog_path(drive)) != read_file_bytes(catalog_path("d"))
}
