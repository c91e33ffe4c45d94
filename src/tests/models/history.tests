// A model of the spec's promises, which follows a pool through a generated history. It knows what
// was done, and looks at the files on the drives. It only asks the program's catalog which of them
// are spares.
import io
import server/scenarios { main_host, read_file_bytes, remove_file }
import ../../catalog
import ../helpers {
  catalog_path, damage, expect_restores, make_folder, outlook, part_path, parts_on, photo, plug_in,
  shoot, start_pool, stripes, unplug,
}

type Few = Int where 1 <= it <= 3

// Enough for the first two photos, and soon full after that.
type Capacity = Int where 250 <= it <= 800

// A drive that has no capacity never fills.
pub data Shape { data: Few, parity: Few, has_extra_drive: Bool, capacities: [Capacity?; 7] }

pub type Wedding = lee | kim

// A `drive` is a position among the pool's drives, counted round.
pub type Step =
  | add(wedding: Wedding, size: u8)
  | rename(wedding: Wedding)
  | seal
  | mend
  | repair_one
  | rebalance
  | rot(drive: u8, pick: u8)
  | wipe(drive: u8)
  | unplug(drive: u8)
  | retire(drive: u8)
  | add_new_drive(capacity: Capacity?)
  | put_in_service(drive: u8)

pub type Steps = List<Step> where it.size <= 16

// `is_harmed` lasts until a repair has brought back the full margin.
data Drive {
  name: Text,
  capacity: Capacity?,
  is_away: Bool = false,
  is_retired: Bool = false,
  is_harmed: Bool = false,
}

fn Drive.is_usable(self) -> Bool { not @is_away and not @is_retired }

fn Drive.argument(self) -> Text {
  if @capacity is some(bytes) { "{@name}={bytes}" } else { @name }
}

fn Drive.part(self, file: Str) -> List<u8>? { read_file_bytes(part_path(@name, file)) }

fn Drive.used(self) -> Int {
  if @is_away { 0 } else { parts_on(@name).sum(file => @part(file)?.size else 0) }
}

fn Drive.has_room(self, size: Int) -> Bool {
  @is_usable() and (@capacity is none or @used() + size <= (@capacity else 0))
}

// The pool's photo number n is `photos[n - 1]`, which is the wedding's `{number}.jpg`.
data Shot { wedding: Wedding, number: Int, size: Int }

// `pieces` has each volume's pieces as they were when it was sealed, by its file's name.
// `renames` counts each wedding's, which give it the names lee0, lee1 and so on.
pub type History {
  data: Int,
  parity: Int,
  drives: List<Drive>,
  photos: List<Shot> = [],
  pieces: Map<Text, List<List<u8>>> = Map(),
  renames: Map<Wedding, Int> = Map(),
}

fn History.name(self, wedding: Wedding) -> Text { "{wedding.name}{@renames.get(wedding) else 0}" }

pub fn History.start(shape: Shape) -> History {
  count = shape.data + shape.parity + if shape.has_extra_drive { 1 } else { 0 }
  drives = List.filled_by(count, at => Drive { name: "d{at}", capacity: shape.capacities[at] })
  settings = "--data {shape.data} --parity {shape.parity} --volume-size 100 --block-size 16"
  start_pool(drives.map(drive => drive.argument()).join(" "), settings)

  var history = History { data: shape.data, parity: shape.parity, drives }
  for step in [Step.add(:lee, 130), :add(:kim, 40)] { history.follow(step) }
  history
}

// Takes a step, and checks that it overfilled no drive and that every photo still restores.
pub fn History.follow(edit self, step: Step) {
  used_before = @drives.map(drive => drive.used())
  was_away = @drives.map(drive => drive.is_away)
  @take_step(step)
  @note_new_volumes()
  for at, used in used_before {
    drive = @drives[at]
    if drive.capacity is some(most) and not was_away[at] { expect drive.used() <= max(most, used) }
  }

  for wedding in Wedding.all { @expect_photos(wedding) }
}

fn History.take_step(edit self, step: Step) {
  match step {
    :add(wedding, size) => @add_photo(wedding, size)
    :rename(wedding) => @rename(wedding)
    :seal => _ = stripes("seal")
    :mend => @mend()
    :repair_one => @repair_one()
    :rebalance => _ = stripes("rebalance")
    :rot(drive, pick) => if @harm(drive) is some(name) {
      for file in parts_on(name) {
        size = read_file_bytes(part_path(name, file))?.size else 0
        if size > 0 { damage(part_path(name, file), Int(pick) % size) }
      }
    }
    :wipe(drive) => if @harm(drive) is some(name) {
      for file in parts_on(name) { remove_file(part_path(name, file)) }
      if read_file_bytes(catalog_path(name)) is not none { remove_file(catalog_path(name)) }
    }
    :unplug(drive) => if @harm(drive) is some(name) {
      unplug(name)
      @drives[@position(drive)].is_away = true
    }
    :retire(drive) => @retire(drive)
    :add_new_drive(capacity) => {
      added = Drive { name: "d{@drives.size}", capacity }
      make_folder("p/{added.name}")
      if @change("add-drive {added.argument()}") { @drives.push(added) }
    }
    :put_in_service(drive) => @put_in_service(@position(drive))
  }
}

fn History.position(self, drive: u8) -> Size { Int(drive) % @drives.size }

fn History.harmed(self) -> Int { @drives.count(drive => drive.is_harmed) }

fn History.may_harm(self, drive: u8) -> Bool {
  @drives[@position(drive)].is_harmed or @harmed() < @parity
}

// Returns the drive's name, if it's plugged in and the spec says that the pool can do without it.
fn History.harm(edit self, drive: u8) -> Text? {
  if not @may_harm(drive) or @drives[@position(drive)].is_away { return none }
  @drives[@position(drive)].is_harmed = true
  @drives[@position(drive)].name
}

fn History.usable_drives(self) -> List<Drive> { @drives.filter(drive => drive.is_usable()) }

fn History.accepts_changes(self) -> Bool {
  @usable_drives().size >= min(@parity + 1, @drives.count(drive => not drive.is_retired))
}

// Runs a command that has to succeed just if enough drives are there. Returns true if it did.
fn History.change(self, command: Str) -> Bool {
  expect (stripes(command).exit_code == 0) == @accepts_changes()
  @accepts_changes()
}

fn History.sizes(self, wedding: Wedding) -> List<Int> {
  @photos.filter(shot => shot.wedding == wedding).map(shot => shot.size)
}

fn History.expect_photos(self, wedding: Wedding) {
  if @sizes(wedding).is_empty() { return }
  unseen = @drives.count(
    drive => not drive.is_retired and read_file_bytes(catalog_path(drive.name)) is none
  )
  expect_restores(
    wedding.name,
    @sizes(wedding),
    is_doubtful: unseen > @parity,
    renamed_to: @name(wedding),
  )
}

// A photo may only be refused for want of drives, or of room on them.
fn History.add_photo(edit self, wedding: Wedding, size: Int) {
  number = @sizes(wedding).size
  shoot(wedding.name, @sizes(wedding) + [size])
  if stripes("add {@name(wedding)} {wedding.name}/{number}.jpg").exit_code == 0 {
    expect @accepts_changes()
    @photos.push(Shot { wedding, number, size })
  } else {
    expect not @accepts_changes() or @drives.count(drive => drive.has_room(size)) <= @parity
  }
}

fn History.rename(edit self, wedding: Wedding) {
  var after = copy self
  after.renames.increment(wedding)
  if @change("rename {@name(wedding)} {after.name(wedding)}") { self = after }
}

fn History.retire(edit self, drive: u8) {
  if not @may_harm(drive) { return }
  var after = copy self
  edit retired = after.drives[@position(drive)]
  (retired.is_retired, retired.is_harmed) = (true, true)
  if after.change("retire {@drives[@position(drive)].name}") { self = after }
}

// This takes a retired drive back, or puts a blank one in place of one that's away.
fn History.put_in_service(edit self, at: Size) {
  if not @accepts_changes() { return }
  name = copy @drives[at].name
  if @drives[at].is_away {
    main_host().run_function(() => io.remove_tree("away/{name}"))
    make_folder("p/{name}")
  }

  expect stripes("add-drive {@drives[at].argument()}").exit_code == 0
  (@drives[at].is_away, @drives[at].is_retired) = (false, false)
}

// Returns true if the drives can take any part that a repair might write.
fn History.has_room_to_repair(self) -> Bool {
  @usable_drives().count(drive => drive.capacity is none) >= @data + @parity
}

fn History.mend(edit self) {
  for edit drive in @drives {
    if drive.is_away and not drive.is_retired {
      plug_in(drive.name)
      drive.is_away = false
    }
  }

  _ = stripes("scrub")
  is_mended = stripes("repair").exit_code == 0
  expect is_mended == (@least_margin() == @parity)
  if @has_room_to_repair() { expect is_mended }

  // A repair does all that it can, so there's nothing left for another.
  if @accepts_changes() { expect stripes("repair").stdout.starts_with("0 rebuilt") }
  if is_mended {
    for edit drive in @drives { drive.is_harmed = false }

    // No spare is needed any more, so none is left.
    for drive in @usable_drives() {
      for file in parts_on(drive.name) { expect @homes(file).has(drive) }
    }
  }
}

fn History.repair_one(self) {
  if not @accepts_changes() or not @has_room_to_repair() {
    _ = stripes("repair --limit 1")
    return
  }

  _ = stripes("scrub")
  least = @least_margin()
  first_line = stripes("repair --limit 1").stdout.lines()[0]
  if least < @parity { expect first_line.ends_with("(margin was {least})") }
}

// Each piece of a new volume has to be on a drive of its own.
fn History.note_new_volumes(edit self) {
  drives = @usable_drives()
  for file in drives.flat_map(drive => parts_on(drive.name)) {
    if file.starts_with("volume-") and not @pieces.has(file) {
      @pieces[file] = drives.filter_map(drive => drive.part(file))
      expect @pieces[file].size == @data + @parity
    }
  }
}

// Returns the drives in service that have this file, unless it's a spare there.
fn History.homes(self, file: Str) -> List<Drive> {
  copies = @drives.filter_map(
    drive => catalog.from_copy(try read_file_bytes(catalog_path(drive.name))) catch _ { none }
  )
  newest = copies.max_by(each => each.version) else panic("some drive has a catalog")
  @usable_drives()
    .filter(drive => drive.part(file) is not none and newest.files_on(drive.name).has(file))
}

// Counts the exact parts on the drives, to find how many more failures each photo can survive.
fn History.margins(self, wedding: Wedding) -> List<Int> {
  listing =
    stripes("list {@name(wedding)}").stdout.lines().map(line => line.words().map(w => "{w}"))
  var margins = List<Int>()
  for at, shot in @photos {
    if shot.wedding != wedding { continue }
    row = listing.first_where(words => words[0] == "{shot.number}.jpg") else panic("it's listed")
    if row[row.size - 1].to_int() is some(volume) {
      file = "volume-{volume.zero_pad(6)}"
      drives = @homes(file)
      found = @pieces[file].count(piece => drives.any(drive => drive.part(file) == piece))

      // An empty volume's pieces are all alike, so one drive mustn't pass for several.
      margins.push(min(found, drives.size) - @data)
    } else {
      exact = photo("{wedding.name}/{shot.number}", shot.size)
      file = "mirror-{(at + 1).zero_pad(6)}"
      margins.push(@homes(file).count(drive => drive.part(file) == exact) - 1)
    }
  }

  margins
}

fn History.least_margin(self) -> Int {
  Wedding.all.flat_map(wedding => @margins(wedding)).min() else panic("there's a photo")
}

// After a scrub, a wedding's figure has to be its true margin. Then that many drives fail, starting
// with the `doomed` ones.
pub fn History.expect_true_report(self, wedding: Wedding, doomed: [u8]) {
  // A scrub needs enough drives to save what it finds.
  if not @accepts_changes() { return }
  _ = stripes("scrub")
  promised = @margins(wedding).min() else panic("it has a photo")
  expect promised >= @parity - @harmed()
  expect outlook(@name(wedding)) == match promised {
    0 => "no more failures"
    1 => "1 more failure"
    else => "{promised} more failures"
  }

  var order = Set.of(doomed.map(drive => @position(drive)))
  for at in 0..@drives.size { order.add(at) }
  failing = order.keys().map(at => @drives[at]).filter(drive => drive.is_usable())[..promised]
  for drive in failing { unplug(drive.name) }
  @expect_photos(wedding)
  for drive in failing { plug_in(drive.name) }
}
