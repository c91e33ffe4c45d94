// Drives go away, their parts are rebuilt elsewhere, and they come back to a pool that has lost
// others. What can be saved is worked out from the bytes of the files that are plugged in.
import server/scenarios { read_file_bytes, remove_file }
import ../helpers {
  catalog_path, damage, make_drive_folders, ok, outlook, part_path, parts_on, photo, plug_in, shoot,
  start_pool, stripes, unplug,
}

// The photo starts on the first four drives if it's sealed, or else on the first three.
const drives: List<Text> = ["a", "b", "c", "d", "e", "f"]

pub type Fate = kept | unplugged | removed | rotted

pub table Command | arguments: Str {
  add             | "add kim kim"
  scrub           | "scrub"
  rebuild_one     | "repair --limit 1"
  repair          | "repair"
  rebalance       | "rebalance"
  take_back       | "add-drive a"
}

pub type Commands = List<Command> where it.size <= 3

// a leaves, and perhaps b too. `fates` are those of c to f, or of their files. d stays plugged in,
// since some drive has to have the newest catalog.
pub data Story {
  is_sealed: Bool,
  does_b_leave: Bool,
  are_retired: Bool,
  fates: [Fate; 4],
  commands: Commands,
}

fn Story.file(self) -> Str {
  if @is_sealed { "volume-000001" } else { "mirror-000001" }
}

fn Story.parts(self, on: [Text]) -> List<List<u8>> {
  on.filter_map(drive => read_file_bytes(part_path(drive, @file())))
}

// Has `leaving` go away until the pool is whole without them, and then harms the rest.
fn Story.harm(self, leaving: [Text]) {
  for drive in leaving { unplug(drive) }
  if @are_retired { _ = ok("retire {leaving.join(" ")}") }
  _ = ok("repair")
  for at, drive in drives[2..] {
    if not parts_on(drive).has(@file()) { continue }
    path = part_path(drive, @file())
    if @fates[at] is :removed { remove_file(path) }
    if @fates[at] is :rotted { damage(path, 0) }
  }

  _ = stripes("scrub")
  for at, drive in drives[2..] {
    if @fates[at] is :unplugged and drive != "d" { unplug(drive) }
  }

  for drive in leaving { plug_in(drive) }
}

fn restores(folder: Str) -> Bool {
  _ = stripes("restore lee --to {folder}")
  read_file_bytes("{folder}/0.jpg") == photo("lee/0", 50)
}

// No command costs the pool a sound part that it has no other copy of. If there are enough, the
// photo restores throughout, and new drives bring back its full margin.
pub fn expect_every_sound_part_counts(story: Story) {
  all_drives = drives + ["w", "x", "y", "z"]
  start_pool("a=9000 b=8000 c=7000 d=6000 e=5000 f=4000", "--data 2 --parity 2")
  make_drive_folders("w x y z")
  shoot("lee", [50])
  shoot("kim", [5])
  _ = ok("add lee lee")
  if story.is_sealed { _ = ok("seal") }
  exact = Set.of(story.parts(drives))
  story.harm(drives[..if story.does_b_leave { 2 } else { 1 }])

  sound = Set.of(story.parts(all_drives)).intersection(exact)
  is_savable = sound.size >= if story.is_sealed { 2 } else { 1 }
  expect restores("first") == is_savable

  gone = drives[2..].filter(drive => read_file_bytes(catalog_path(drive)) is none)
  var lines = story.commands.map(command => "{command.arguments}")
  if not gone.is_empty() { lines.insert(0, "retire {gone.join(" ")}") }
  lines += all_drives[6..].map(drive => "add-drive {drive}") + ["repair"]
  for at, line in lines {
    _ = stripes(line)
    expect Set.of(story.parts(all_drives)).has_all(sound)
    expect restores("out{at}") == is_savable
  }

  expect (outlook("lee") == "2 more failures") == is_savable
}
