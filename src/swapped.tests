// Two pools have drives of the same names. Some of the first one's are swapped for the second's
// while a command is running.
import sim
import server/scenarios { CommandResult }
import ./helpers { move, plug_in, stripes, unplug }
import ./strange { contents }

// Runs a command, and swaps `drives` just before one of its file operations. They're swapped back
// afterwards, and those of the pool in `second` have to be unchanged. Returns none if the command
// ended first.
pub fn run_with_swap(command: Str, operation: Int, drives: [Str]) -> CommandResult? {
  swap_in(drives)
  was = drives.map(drive => contents(drive))
  swap_back(drives)

  (result, swap) =
    sim.pause_at_file_operation(operation, 1m, () => stripes(command), _ => swap_in(drives))
  if swap is none { return none }
  expect drives.map(drive => contents(drive)) == was
  swap_back(drives)
  result
}

fn swap_in(drives: [Str]) {
  for drive in drives {
    unplug(drive)
    move("second/{drive}", "p/{drive}")
  }
}

fn swap_back(drives: [Str]) {
  for drive in drives {
    move("p/{drive}", "second/{drive}")
    plug_in(drive)
  }
}

pub fn swap_warning(drive: Str) -> Text {
  "stripes: drive {drive} was unplugged or swapped during this run, so it counts as failed\n"
}
