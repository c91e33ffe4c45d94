// An open pool: its catalog, and what's on the drives that are plugged in.
import io
import ./catalog { Catalog, Item, Photo, Settings }
import ./copies
import ./drive { Drives }
import ./layout { Layout }
import ./messages { Refusal, warn }
import ./mirrors
import ./pieces
import ./spares
import ./spread { DriveName, Room, unknown_space }

part pool/opening, pool/room, pool/margins, pool/checking, pool/saving

// A drive that's in service and plugged in. After a failed write, it gets no more in this run.
// `spares` has the parts that each of its spares may stand in for, by the file's name.
data Attached {
  files: Map<Text, Int>,
  has_catalog: Bool,
  is_writable: Bool = true,
  spares: Map<Text, List<Size>> = Map(),
}

pub type Pool {
  pub drives: Drives,
  pub catalog: Catalog,
  attached: Map<DriveName, Attached>,
  diverged: Set<DriveName> = Set(),
  unreadable: Map<DriveName, Text> = Map(),   // why a drive's catalog couldn't be read
  taking_back: DriveName? = none,             // the drive that was named to add-drive
  pub readonly stranded: Set<Photo> = Set(),  // the photos that only an older catalog lists
  pub readonly catalog_copies: Int = 0,       // how many drives have this version
  catalog_bytes: Int,
}

pub fn Pool.new(take drives: Drives, take catalog: Catalog) -> Pool {
  Pool { drives, catalog_bytes: catalog.to_copy().size, catalog, attached: Map() }
}

pub fn Pool.is_attached(self, name: Str) -> Bool { @attached.has(name) }

pub fn Pool.is_writable(self, name: Str) -> Bool { @attached.get(name)?.is_writable else false }

pub fn Pool.missing_drives(self) -> List<DriveName> {
  @catalog.drives
    .filter(each => not each.is_retired() and not @is_attached(each.name))
    .map(each => each.name)
}

pub fn Pool.stop_writing_to(edit self, name: Str, why: Str) {
  claim @keeps_items(old self, none)

  has_left = @drives.has_left(name) catch _ { false }
  cause = if has_left { "it was unplugged or swapped during this run" } else { why }
  warn("drive {name} can't be written to: {cause}")
  edit attached = @attached.get(name) else panic("only attached drives are written to")
  attached.is_writable = false
}

// Gives up on the drives that have been unplugged or swapped since the run began. Until it's
// called, they just fail each read and write.
pub fn Pool.drop_departed(edit self) {
  for name in @drives.forget_departed() {
    warn("drive {name} was unplugged or swapped during this run, so it counts as failed")
    _ = @attached.swap_remove(name)
  }
}

pub fn Pool.layout(self, volume: Item) -> Layout {
  Layout.of(@catalog, volume.number, volume.photos)
}

// Returns the positions of the items that a drive has a file for, but isn't a home of.
pub fn Pool.spare_positions(self, name: Str) -> List<Size> {
  var positions = List<Size>()
  files = @attached[name].files
  for position, item in @catalog.items {
    if not item.spread.uses_drive(name)
        and files.get(item.file_name()) is some(size)
        and size == @part_size(item) {
      positions.push(position)
    }
  }

  positions
}

pub fn Pool.note_spare(edit self, name: Str, item: Item, take parts: List<Size>) {
  @attached[name].spares[item.file_name()] = parts
}

// The drive has a spare that may be this part, and the one that took its place is missing or marked
// as damaged.
spec fn Pool.needs_spare(self, name: Str, item: Item, part: Int) -> Bool {
  @attached.get(name) is some(attached)
    and attached.spares.get(item.file_name()) is some(parts)
    and parts.any(each => each == part)
    and not item.spread.uses_drive(name)
    and item.spread.homes.get(part) is some(home)
    and (home.is_damaged or not @has_file(home.drive, item))
}

// Returns the item's lost and damaged parts that a spare on this drive may stand in for.
pub fn Pool.needed_from(self, name: Str, item: Item) -> List<Size> {
  claim every part: Size { result.has(part) == @needs_spare(name, item, part) }
  claim result.is_empty()
    == every part in 0..item.spread.homes.size { not @needs_spare(name, item, part) }

  attached = @attached.get(name) else return []
  if item.spread.uses_drive(name) { return [] }
  parts = attached.spares.get(item.file_name()) else return []
  holders = @holders(item)
  parts.filter(part => not item.spread.homes[part].is_sound(holders))
}

// Returns the files that tidying leaves on a drive.
fn Pool.files_to_keep(self, name: Str) -> Set<Text> {
  claim every file: Text { result.has(file) == @keeps_file(name, file) }

  var files = @catalog.files_on(name)
  if @attached.get(name) is some(attached) and attached.spares.is_empty() { return files }
  for at, item in @catalog.items {
    invariant every file: Text {
      files.has(file)
        == (@catalog.lists(name, file) or @has_needed_spare(name, @catalog.items[..at], file))
    }

    if not @needed_from(name, item).is_empty() { files.add(item.file_name()) }
  }

  files
}

spec fn Pool.keeps_file(self, name: Str, file: Text) -> Bool {
  @catalog.lists(name, file) or @has_needed_spare(name, @catalog.items, file)
}

spec fn Pool.has_needed_spare(self, name: Str, items: [Item], file: Text) -> Bool {
  any item in items {
    item.file_name() == file
      and any part in 0..item.spread.homes.size { @needs_spare(name, item, part) }
  }
}

// Records that a drive now has a part of this item.
pub fn Pool.note_written(edit self, item: Item, name: Str) {
  claim identical(@catalog, old @catalog)
  claim every other in @catalog.items {
    other.file_name() == item.file_name() or @has_same_files(old self, other)
  }

  size = @part_size(item)
  edit attached = @attached.get(name) else panic("only attached drives are written to")
  attached.files[item.file_name()] = size
}

pub fn Pool.note_all_written(edit self, item: Item) {
  for home in item.spread.homes { @note_written(item, home.drive) }
}
