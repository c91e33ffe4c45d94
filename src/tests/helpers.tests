// Helpers for the tests that run the whole program. The pool is the folder p, and a drive that's
// unplugged is moved to the folder away.
import file_details
import io
import random
import system
import server/scenarios { CommandResult, main_host, read_file_bytes, run_command, write_file }

pub fn stripes(arguments: Str) -> CommandResult { run_command("p {arguments}") }

// Runs a command that has to succeed, and returns what it printed.
pub fn ok(arguments: Str) -> Text {
  result = stripes(arguments)
  expect (result.exit_code, result.stderr) == (0, "")
  result.stdout
}

pub fn refused(message: Str) -> CommandResult {
  CommandResult { exit_code: 1, stderr: "stripes: {message}\n" }
}

pub const out_of_date = "so many drives are missing that the catalog may be out of date"

pub const too_many_missing =
  "too many drives are missing to change the pool. Plug them in, or retire the ones that are gone"

pub fn strange_warning(drive: Str) -> Text {
  "stripes: drive {drive} has no sound copy of the catalog, and holds mirrors or pieces that this pool doesn't list there, so it's left alone. `add-drive {drive}` takes it back, and erases what isn't this pool's\n"
}

pub fn make_folder(path: Str) {
  main_host().run_function(() => io.make_folders(inside(path)))
}

fn inside(path: Str) -> Path {
  Path.inside(".", path) else panic("it's a plain relative path")
}

pub fn move(from: Str, to: Str) {
  main_host().run_function(() => io.rename(inside(from), inside(to)))
}

pub fn link(path: Str, to: Str) {
  main_host().run_function(() => file_details.make_symlink(system.any_path(to), inside(path)))
}

pub fn make_read_only(folder: Str) {
  main_host().run_function(() => file_details.chmod(inside(folder), 0x16d))  // r-x for all
}

pub fn make_unreadable(path: Str) {
  main_host().run_function(() => file_details.chmod(inside(path), 0))
}

pub fn unplug(drive: Str) {
  make_folder("away")
  move("p/{drive}", "away/{drive}")
}

pub fn plug_in(drive: Str) { move("away/{drive}", "p/{drive}") }

pub fn catalog_path(drive: Str) -> Text { "p/{drive}/{drive}.stripes/catalog" }

// Settings for init, named by their data and parity pieces. A full volume's pieces have 82 bytes in
// four rows with the first, and 28 bytes in one row with the second. The others' never fill.
pub const two_and_two = "--data 2 --parity 2 --volume-size 100 --block-size 16"
pub const two_and_one = "--data 2 --parity 1 --volume-size 40"
pub const one_and_one = "--data 1 --parity 1"
pub const default_settings = ""  // 4 data and 2 parity pieces

// Here and below, `drives` are written as for init, such as "a=900 b".
pub fn make_drive_folders(drives: Str) {
  for drive in drives.words() { make_folder("p/{drive.cut('=').0}") }
}

pub fn start_pool(drives: Str, settings: Str = two_and_two) {
  make_drive_folders(drives)
  _ = ok("init {settings} {drives}")
}

// This also gives a drive that's in service a new capacity.
pub fn add_drives(drives: Str) {
  make_drive_folders(drives)
  for drive in drives.words() { _ = ok("add-drive {drive}") }
}

// A photo's bytes depend only on its name and size.
pub fn photo(name: Str, size: Int) -> List<u8> {
  var rng = random.new(name.bytes.sum(byte => Int(byte)))
  List.filled_by(size, _ => u8(rng.below(256)))
}

// Writes the photos 0.jpg, 1.jpg and so on, in a folder that's named after the wedding.
pub fn shoot(wedding: Str, sizes: [Int]) {
  for number, size in sizes {
    write_file("{wedding}/{number}.jpg", photo("{wedding}/{number}", size))
  }
}

// Returns the files of parts on a drive that's plugged in.
pub fn parts_on(drive: Str) -> List<Text> {
  main_host().run_function(() => io.list_names(inside("p/{drive}/{drive}.stripes/parts")))
}

pub fn part_path(drive: Str, file: Str) -> Text { "p/{drive}/{drive}.stripes/parts/{file}" }

// Returns the files on a drive, by their paths.
pub fn drive_contents(drive: Str) -> Map<Text, List<u8>?> {
  paths = [catalog_path(drive)] + parts_on(drive).map(file => part_path(drive, file))
  Map.of(paths, path => (path, read_file_bytes(path)))
}

// Returns those of `drives` that have this file.
pub fn holders(file: Str, drives: Str) -> Text {
  drives.words().filter(drive => parts_on(drive).has(file)).join(" ")
}

// Changes a byte of a file, as silent damage does.
pub fn damage(path: Str, at: Size) {
  var bytes = read_file_bytes(path) else panic("there's no file {path}")
  bytes[at] ^= 0x10
  write_file(path, bytes)
}

// Restores a wedding that `shoot` made to a new folder, and compares every photo. It's
// doubtful if more drives are missing or lack a catalog than there are parity pieces.
pub fn expect_restores(
  wedding: Str,
  sizes: [Int],
  is_doubtful: Bool = false,
  renamed_to: Str? = none,
) {
  main_host().run_function(() => io.remove_tree("out"))
  name = renamed_to else wedding
  result = stripes("restore {name} --to out")
  expect (result.exit_code, result.stdout)
    == (if is_doubtful { 1 } else { 0 }, "{name}: {sizes.size} restored, 0 not restored\n")
  expect result.stderr.contains(out_of_date) == is_doubtful
  for number, size in sizes {
    expect read_file_bytes("out/{number}.jpg") == photo("{wedding}/{number}", size)
  }
}

// Unplugs pairs of drives that together cover a to e.
pub fn expect_survives_two_failures(wedding: Str, sizes: [Int]) {
  for pair in [["a", "b"], ["c", "d"], ["e", "a"]] {
    for drive in pair { unplug(drive) }
    expect_restores(wedding, sizes)
    for drive in pair { plug_in(drive) }
  }
}

// Returns what the report says that a wedding can survive.
pub fn outlook(wedding: Str) -> Text {
  line = stripes("report").stdout.lines().first_where(line => line.starts_with("{wedding} "))
    else panic("the report has no {wedding}")
  line.words().list()[5..].join(" ")
}
