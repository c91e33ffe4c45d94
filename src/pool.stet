// An open pool: its catalog, and what's on the drives that are plugged in.
import io
import ./catalog { Catalog, Item, Photo, Settings }
import ./copies
import ./drive { Drives }
import ./layout { Layout }
import ./messages { Refusal, warn }
import ./spares
import ./spread { DriveName, Room, unknown_space }

// A drive that's in service and plugged in. After a failed write, it gets no more in this run.
// `spares` has the parts that each of its spares may stand in for, by the file's name.
data Attached {
  files: Map<Text, Int>,
  has_catalog: Bool,
  is_writable: Bool = true,
  spares: Map<Text, List<Size>> = Map(),
}

fn Attached.used_bytes(self) -> Int { @files.values().sum() }

pub type Pool {
  pub drives: Drives,
  pub catalog: Catalog,
  attached: Map<DriveName, Attached>,
  diverged: Set<DriveName> = Set(),
  unreadable: Map<DriveName, Text> = Map(),   // why a drive's catalog couldn't be read
  taking_back: DriveName? = none,             // the drive that was named to add-drive
  pub readonly stranded: Set<Photo> = Set(),  // the photos that only an older catalog lists
  pub readonly catalog_copies: Int = 0,       // how many drives have this version
  catalog_bytes: Int,
}

// Readers share the pool, and any other run waits for its turn.
fn open(root: Path, is_read_only: Bool, taking_back: DriveName? = none) -> Pool {
  drives = Drives.hold(root, is_read_only)
  var unreadable = Map<DriveName, Text>()
  versions = copies.read_versions(drives, (name, cause) => unreadable[name] = cause.unquoted())
  newest = versions.first() else fail Refusal {
    message: "no drive here has a catalog. Plug one in, or start a pool with init",
  }

  var pool = Pool.new(drives, newest.catalog)
  pool.unreadable = unreadable
  pool.taking_back = taking_back
  pool.catalog_copies = newest.drives.size
  if not is_read_only {
    pool.catalog.reserved = copies.first_version(versions, Clock.now())
  }

  for version in versions[1..] {
    pool.diverged.extend(version.diverged_drives(newest.catalog))
    for (position, piece) in version.mistaken_pieces(newest.catalog) {
      pool.catalog.set_damaged(position, piece, true)
    }

    stranded = version.photos_missing_from(newest.catalog).filter(photo => not photo.is_replaced)
    if stranded.is_empty() { continue }
    for photo in stranded {
      names = version.names_in(newest.catalog, photo.wedding)
      pool.stranded.extend(names.map(wedding => Photo { ..photo, wedding }))
    }

    warn(
      "the catalog on {version.drives.join(", ")} has {stranded.size.with_noun("photo", "photos")} that the newest lacks. To get such photos, restore without the newer drives"
    )
  }

  for each in newest.catalog.drives {
    if each.is_retired() { continue }
    has_catalog = versions.any(version => version.drives.has(each.name))
    pool.attach(each.name, has_catalog) catch e {
      match e {
        Refusal(refusal) => warn(refusal.message)
        io.Error(cause) => if cause.reason is not :missing {
          warn("drive {each.name} can't be read: {cause.unquoted()}")
        }
      }

      continue
    }

    if not has_catalog { warn("drive {each.name} has no sound copy of the catalog") }
  }

  pool
}

pub const out_of_date = "so many drives are missing that the catalog may be out of date"

pub fn open_to_read(root: Path) -> Pool {
  pool = open(root, is_read_only: true)
  if not pool.has_newest_catalog() { warn(out_of_date) }
  pool
}

// The commit finishes whatever an earlier run left half done, so that nothing is built on a catalog
// that only one drive has. `retiring` are drives that are given up, and so aren't waited for.
// `taking_back` is a drive that may be tidied, even if it may be another pool's.
pub fn open_to_change(
  root: Path,
  retiring: [DriveName] = [],
  taking_back: DriveName? = none,
  needs_every_drive: Bool = false,
) -> Pool {
  // The run's first version is announced before it's used. Or a crash could leave it on one drive,
  // unknown to later runs, and it could outrank their work when that drive came back.
  claim before Pool.commit(_) { Pool.save_catalog returned _ }

  var pool = open(root, is_read_only: false, taking_back)
  version = pool.catalog.version
  for name in retiring {
    edit retired = pool.catalog.drives.first_where(each => each.name == name)
      else fail Refusal { message: "the pool has no drive called {name}" }
    retired.retired_after = retired.retired_after else version
    _ = pool.attached.swap_remove(name)
  }

  if pool.catalog.drives_in_service() == 0 { fail Refusal { message: "a pool needs a drive" } }
  if needs_every_drive and not pool.missing_drives().is_empty() {
    fail Refusal {
      message: "this needs every drive in service, and some are missing: {pool.missing_drives().join(", ")}. Plug them in, or retire the ones that are gone",
    }
  }

  if not pool.has_newest_catalog() or pool.attached.size < pool.copies_needed() {
    fail Refusal {
      message: "too many drives are missing to change the pool. Plug them in, or retire the ones that are gone",
    }
  }

  for name in pool.attached.keys() { spares.survey(edit pool, name) }
  pool.save_catalog()
  pool.commit()
  pool
}

// Every commit reaches one more drive than there are parity pieces. So unless that many copies are
// unseen, the last commit is among those that were read.
pub fn Pool.has_newest_catalog(self) -> Bool {
  seen = @attached.count((_, attached) => attached.has_catalog)
  @catalog.drives_in_service() - seen <= @catalog.settings.code.parity
}

pub fn Pool.new(take drives: Drives, take catalog: Catalog) -> Pool {
  Pool { drives, catalog_bytes: catalog.to_copy().size, catalog, attached: Map() }
}

// A drive that was used apart from the others is kept out, or a commit would sweep its photos away.
// So is one that may have been, or that may be another pool's.
pub fn Pool.attach(edit self, name: Str, has_catalog: Bool) {
  claim if fails { identical(self, old self) }
  claim if succeeds and not has_catalog and @taking_back != name {
    last Drives.list_part_names(_, name) returned files and every file in files {
      not catalog.is_part_name(file) or any item in @catalog.items {
        item.file_name() == file and item.spread.uses_drive(name) and @has_file(name, item)
      }
    }
  }

  if @diverged.has(name) {
    fail Refusal {
      message: "drive {name} has changes that the newest catalog lacks, so it's left alone",
    }
  }

  if @unreadable.get(name) is some(why) {
    fail Refusal { message: "drive {name} is left alone, since its catalog can't be read: {why}" }
  }

  files = @drives.list_parts(name)
  if not has_catalog and @taking_back != name and @holds_strange_parts(name, files) {
    fail Refusal {
      message: "drive {name} has no sound copy of the catalog, and holds mirrors or pieces that this pool doesn't list there, so it's left alone. `add-drive {name}` takes it back, and erases what isn't this pool's",
    }
  }

  @attached[name] = Attached { files, has_catalog }
}

// A part is strange unless the catalog lists it on this drive, at that size. This goes by the names
// that a sweep would see, since `sizes` lacks any that a damaged drive lists but can't find.
fn Pool.holds_strange_parts(self, name: Str, sizes: Map<Text, Int>) -> Bool {
  var listed = Set<Text>()
  for item in @catalog.items {
    invariant every file in listed {
      any each in @catalog.items {
        each.file_name() == file
          and each.spread.uses_drive(name)
          and sizes.get(file) == part_size_of(each, @catalog.settings)
      }
    }

    if item.spread.uses_drive(name) and sizes.get(item.file_name()) == @part_size(item) {
      listed.add(item.file_name())
    }
  }

  @drives.list_part_names(name).any(file => catalog.is_part_name(file) and not listed.has(file))
}

pub fn Pool.is_attached(self, name: Str) -> Bool { @attached.has(name) }

pub fn Pool.is_writable(self, name: Str) -> Bool { @attached.get(name)?.is_writable else false }

pub fn Pool.missing_drives(self) -> List<DriveName> {
  @catalog.drives
    .filter(each => not each.is_retired() and not @is_attached(each.name))
    .map(each => each.name)
}

// Returns the bytes of mirrors and pieces on a drive, or none if it isn't attached.
pub fn Pool.used_bytes(self, name: Str) -> Int? { @attached.get(name)?.used_bytes() }

// Returns the drives that can take more. The emptiest come first, to break ties in free space.
// A file called `replacing` is about to be written over, so it doesn't count against a capacity.
// `even_unwritable` includes those that have failed a write.
pub fn Pool.rooms(self, replacing: Str? = none, even_unwritable: Bool = false) -> List<Room> {
  var rooms = List<(Int, Room)>()
  for each in @catalog.drives {
    attached = @attached.get(each.name) else continue
    if not attached.is_writable and not even_unwritable { continue }
    replaced = if replacing is some(file) { attached.files.get(file) else 0 } else { 0 }
    used = attached.used_bytes() - replaced
    available = @drives.available_bytes(each.name) catch e {
      warn("drive {each.name} can't say how much space it has: {e.unquoted()}")
      continue
    }

    // The next catalog has to fit beside this one, or a full drive could never be cleared.
    on_disk = available.map(bytes => bytes - 2 * @catalog_bytes - 1_000_000) else unknown_space
    in_capacity = each.capacity.map(bytes => bytes - used) else unknown_space
    rooms.push((used, Room { drive: each.name, free: min(on_disk, in_capacity) }))
  }

  rooms.sorted_by(((used, _)) => used).map(((_, room)) => room)
}

pub fn Pool.stop_writing_to(edit self, name: Str, why: Str) {
  claim @keeps_items(old self, none)

  has_left = @drives.has_left(name) catch _ { false }
  cause = if has_left { "it was unplugged or swapped during this run" } else { why }
  warn("drive {name} can't be written to: {cause}")
  edit attached = @attached.get(name) else panic("only attached drives are written to")
  attached.is_writable = false
}

// Gives up on the drives that have been unplugged or swapped since the run began. Until it's
// called, they just fail each read and write.
pub fn Pool.drop_departed(edit self) {
  for name in @drives.forget_departed() {
    warn("drive {name} was unplugged or swapped during this run, so it counts as failed")
    _ = @attached.swap_remove(name)
  }
}

pub fn Pool.layout(self, volume: Item) -> Layout {
  Layout.of(@catalog, volume.number, volume.photos)
}

spec fn part_size_of(item: Item, settings: Settings) -> Int {
  size = item.photos.sum(photo => photo.size)
  if item.kind is :mirror { size } else { layout.piece_file_size(settings, size) }
}

// The drive is in service and plugged in, and has a file of the right name and size for this item.
spec fn Pool.has_file(self, name: Str, item: Item) -> Bool {
  @attached.get(name) is some(attached)
    and attached.files.get(item.file_name()) == part_size_of(item, @catalog.settings)
}

// The margin that the item would have if these drives failed. A part counts if its file is there,
// and no check has found it damaged.
pub spec fn Pool.margin_without(self, item: Item, failed: [DriveName]) -> Int {
  left = item.spread.homes.count(home => {
    not home.is_damaged and @has_file(home.drive, item) and not failed.has(home.drive)
  })

  left - if item.kind is :mirror { 1 } else { @catalog.settings.code.data }
}

pub spec fn Pool.margin_of(self, item: Item) -> Int { @margin_without(item, []) }

// No item or file of one has changed, except perhaps for the item at `position`.
pub spec fn Pool.keeps_items(self, was: Pool, position: Int?) -> Bool {
  @catalog.settings == was.catalog.settings
    and @catalog.items.size == was.catalog.items.size
    and every at, item in was.catalog.items {
      at == position or (@catalog.items[at] == item and @has_same_files(was, item))
    }
}

spec fn Pool.has_same_files(self, was: Pool, item: Item) -> Bool {
  every home in item.spread.homes {
    @has_file(home.drive, item) == was.has_file(home.drive, item)
  }
}

pub proof fn margins_are_kept(pool: Pool, was: Pool, position: Int?) {
  require pool.keeps_items(was, position)
  claim every at, item in pool.catalog.items {
    at == position or pool.margin_of(item) == was.margin_of(was.catalog.items[at])
  }
}

// Whichever drives fail, each costs an item at most one of its margin.
pub proof fn failures_cost_one_each(pool: Pool, item: Item, failed: [DriveName]) {
  claim pool.margin_without(item, failed) >= pool.margin_of(item) - failed.size

  pigeonhole(item.spread.homes.filter(home => failed.has(home.drive)), home => home.drive, failed)
}

pub fn Pool.part_size(self, item: Item) -> Int {
  claim result == part_size_of(item, @catalog.settings)

  match item.kind {
    :mirror => item.size()
    :volume => @layout(item).file_size()
  }
}

// Returns the attached drives that have a file of the right name and size for this item.
pub fn Pool.holders(self, item: Item) -> List<DriveName> {
  claim every each: DriveName { result.has(each) == @has_file(each, item) }

  (name, size) = (item.file_name(), @part_size(item))
  @attached.keys().filter(each => @attached.get(each)?.files.get(name) == size)
}

// Returns how many more drives can fail before this item can't be read.
pub fn Pool.margin(self, item: Item) -> Int {
  claim result == @margin_of(item)

  item.spread.margin(@holders(item), item.needed(@catalog.settings))
}

// Returns the positions of the items that a drive has a file for, but isn't a home of.
pub fn Pool.spare_positions(self, name: Str) -> List<Size> {
  var positions = List<Size>()
  files = @attached[name].files
  for position, item in @catalog.items {
    if not item.spread.uses_drive(name)
        and files.get(item.file_name()) is some(size)
        and size == @part_size(item) {
      positions.push(position)
    }
  }

  positions
}

pub fn Pool.note_spare(edit self, name: Str, item: Item, take parts: List<Size>) {
  @attached[name].spares[item.file_name()] = parts
}

// The drive has a spare that may be this part, and the one that took its place is missing or marked
// as damaged.
spec fn Pool.needs_spare(self, name: Str, item: Item, part: Int) -> Bool {
  @attached.get(name) is some(attached)
    and attached.spares.get(item.file_name()) is some(parts)
    and parts.any(each => each == part)
    and not item.spread.uses_drive(name)
    and item.spread.homes.get(part) is some(home)
    and (home.is_damaged or not @has_file(home.drive, item))
}

// Returns the item's lost and damaged parts that a spare on this drive may stand in for.
pub fn Pool.needed_from(self, name: Str, item: Item) -> List<Size> {
  claim every part: Size { result.has(part) == @needs_spare(name, item, part) }
  claim result.is_empty()
    == every part in 0..item.spread.homes.size { not @needs_spare(name, item, part) }

  attached = @attached.get(name) else return []
  if item.spread.uses_drive(name) { return [] }
  parts = attached.spares.get(item.file_name()) else return []
  holders = @holders(item)
  parts.filter(part => not item.spread.homes[part].is_sound(holders))
}

// Returns the files that tidying leaves on a drive.
fn Pool.files_to_keep(self, name: Str) -> Set<Text> {
  claim every file: Text { result.has(file) == @keeps_file(name, file) }

  var files = @catalog.files_on(name)
  if @attached.get(name) is some(attached) and attached.spares.is_empty() { return files }
  for at, item in @catalog.items {
    invariant every file: Text {
      files.has(file)
        == (@catalog.lists(name, file) or @has_needed_spare(name, @catalog.items[..at], file))
    }

    if not @needed_from(name, item).is_empty() { files.add(item.file_name()) }
  }

  files
}

spec fn Pool.keeps_file(self, name: Str, file: Text) -> Bool {
  @catalog.lists(name, file) or @has_needed_spare(name, @catalog.items, file)
}

spec fn Pool.has_needed_spare(self, name: Str, items: [Item], file: Text) -> Bool {
  any item in items {
    item.file_name() == file
      and any part in 0..item.spread.homes.size { @needs_spare(name, item, part) }
  }
}

pub fn Pool.note_damage(edit self, position: Size, part: Size) {
  claim @keeps_items(old self, position)

  warn(@catalog.items[position].damage_text(part))
  @catalog.set_damaged(position, part, true)
}

// Marks a part that has failed a check, unless its drive has left. Returns true if it marked it.
pub fn Pool.note_bad_read(edit self, position: Size, part: Size) -> Bool {
  @drop_departed()
  if not @is_attached(@catalog.items[position].spread.homes[part].drive) { return false }
  @note_damage(position, part)
  true
}

// Records that a part is now on its drive.
pub fn Pool.note_written(edit self, item: Item, part: Size) {
  claim identical(@catalog, old @catalog)
  claim every other in @catalog.items {
    other.file_name() == item.file_name() or @has_same_files(old self, other)
  }

  size = @part_size(item)
  edit attached =
    @attached.get(item.spread.homes[part].drive) else panic("only attached drives are written to")
  attached.files[item.file_name()] = size
}

pub fn Pool.note_all_written(edit self, item: Item) {
  for part in 0..item.spread.homes.size { @note_written(item, part) }
}

// The catalog has to survive as many failures as the photos do.
fn Pool.copies_needed(self) -> Int {
  min(@catalog.settings.mirrors(), @catalog.drives_in_service())
}

// Saves the catalog on every drive that takes it, and fails if too few do.
fn Pool.save_catalog(edit self) {
  // It only succeeds once more drives have it than may fail, or all of those that are in service.
  claim if succeeds {
    io.Folder.save.calls.count(call => call.result is not none) >= min(
      @catalog.settings.code.parity + 1,
      @catalog.drives.count(each => each.retired_after is none),
    )
  }

  claim @keeps_items(old self, none)

  saved = @catalog.to_copy()
  @catalog_bytes = saved.size

  var written = 0
  for name in @attached.keys() {
    invariant written == io.Folder.save.calls.count(call => call.result is not none)

    if not @is_writable(name) { continue }
    @drives.save_catalog(name, saved) catch e {
      @stop_writing_to(name, e.unquoted())
      continue
    }

    written += 1
  }

  @catalog_copies = written
  if written < @copies_needed() {
    fail Refusal {
      message: "the catalog reached {written} of the {@copies_needed()} drives it needs",
    }
  }
}

// Saves the catalog, and only then removes the files that it no longer lists: the mirrors of sealed
// photos, parts that were rebuilt elsewhere, and what a failed run left behind. Spares stay for as
// long as they're needed.
pub fn Pool.commit(edit self) {
  claim if succeeds {
    Pool.save_catalog returned _ and @catalog.version > (old @catalog).version
  }

  claim before Pool.sweep(_, _) { Pool.save_catalog returned _ }
  claim @keeps_items(old self, none)

  @catalog.version = copies.next_version(@catalog)
  @save_catalog()
  for name in @attached.keys() {
    @sweep(name) catch e { warn("drive {name} can't be tidied: {e.unquoted()}") }
  }
}

// Commits a change that mustn't happen if it's refused. One drive with the new catalog would be
// enough to make it the newest, so each that took it gets back `was`, the last to be committed.
pub fn Pool.commit_or_undo(edit self, was: Catalog) {
  claim succeeds == (Pool.commit returned _)
  claim never uses files except [files.read, Pool.commit, Pool.save_catalog]

  tried = @attached.keys().filter(name => @is_writable(name))
  @commit() catch refusal {
    // Even a save that failed may have replaced the file.
    saved = was.to_copy()
    reached = tried.filter(name => (@drives.read_catalog(name) != saved) catch _ { true })
    for name in reached { @attached[name].is_writable = true }
    @catalog = was
    @save_catalog() catch _ {}  // It only has to reach the drives that took the change.
    stuck = reached.filter(name => not @is_writable(name))
    ending = if stuck.is_empty() {
      "so the change wasn't made"
    } else {
      "and couldn't be taken back off {stuck.join(", ")}, so the change may have been made"
    }

    fail Refusal { message: "{refusal.message}, {ending}" }
  }
}

fn Pool.sweep(edit self, name: Str) {
  // No file is removed from a drive that the catalog expects it on.
  claim before Drives.remove_part(_, from, file) {
    every item in (old @catalog).items {
      not (item.spread.uses_drive(from) and item.file_name() == file)
    }
  }

  // Nor is a spare whose replacement is missing or marked as damaged.
  claim before Drives.remove_part(_, from, file) { not (old self).keeps_file(from, file) }

  // It tries to remove every other, whichever of them it fails on.
  claim after Drives.list_part_names(_, _) returned files {
    every file in files {
      (old self).keeps_file(name, file) or Drives.remove_part(_, name, file) called
    }
  }

  claim @keeps_items(old self, none)

  wanted = @files_to_keep(name)
  edit attached = @attached.get(name) else panic("only attached drives are swept")
  var failure: io.Error? = none
  files = @drives.list_part_names(name)
  for at, file in files {
    invariant every done in files[..at] {
      wanted.has(done) or Drives.remove_part(_, name, done) called
    }

    if wanted.has(file) { continue }
    @drives.remove_part(name, file) catch cause {
      failure = failure else cause
      continue
    }

    _ = attached.files.swap_remove(file)
  }

  if failure is some(first) { fail first }
}
