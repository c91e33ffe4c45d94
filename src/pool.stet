// An open pool: its catalog, and what's on the drives that are plugged in. This file has its
// state, and each file in pool/ has one job:
//
//     opening   chooses the catalog, and judges which drives to let in
//     room      measures the drives' space
//     margins   counts the parts that can be relied on
//     checking  reads a part, and deals with damage
//     spares    finds the parts that a drive has brought back
//     saving    saves the catalog, and tidies the drives
import io
import ./catalog { Catalog, Item, Photo, Settings }
import ./copies
import ./drive { Drives }
import ./layout { Layout }
import ./messages { Refusal, warn }
import ./mirrors
import ./pieces { Reader }
import ./spread { DriveName, Room, unknown_space }

part pool/opening, pool/room, pool/margins, pool/checking, pool/spares, pool/saving

// A drive that's in service and plugged in. After a failed write, it gets no more in this run.
// `spares` has the parts that each of its spares may stand in for, by the file's name.
data Attached {
  files: Map<Text, Int>,
  has_catalog: Bool,
  is_writable: Bool = true,
  spares: Map<Text, List<Size>> = Map(),
}

pub type Pool {
  pub drives: Drives,
  pub catalog: Catalog,
  attached: Map<DriveName, Attached>,
  diverged: Set<DriveName> = Set(),
  unreadable: Map<DriveName, Text> = Map(),   // why a drive's catalog couldn't be read
  taking_back: DriveName? = none,             // the drive that was named to add-drive
  pub readonly stranded: Set<Photo> = Set(),  // the photos that only an older catalog lists
  pub readonly catalog_copies: Int = 0,       // how many drives have this version
  catalog_bytes: Int,
}

pub fn Pool.new(take drives: Drives, take catalog: Catalog) -> Pool {
  Pool { drives, catalog_bytes: catalog.to_copy().size, catalog, attached: Map() }
}

pub fn Pool.is_attached(self, name: Str) -> Bool { @attached.has(name) }

pub fn Pool.is_writable(self, name: Str) -> Bool { @attached.get(name)?.is_writable else false }

pub fn Pool.missing_drives(self) -> List<DriveName> {
  @catalog.drives
    .filter(each => not each.is_retired() and not @is_attached(each.name))
    .map(each => each.name)
}

pub fn Pool.stop_writing_to(edit self, name: Str, why: Str) {
  claim @keeps_items(old self, none)

  has_left = @drives.has_left(name) catch _ { false }
  cause = if has_left { "it was unplugged or swapped during this run" } else { why }
  warn("drive {name} can't be written to: {cause}")
  edit attached = @attached.get(name) else panic("only attached drives are written to")
  attached.is_writable = false
}

// Gives up on the drives that have been unplugged or swapped since the run began. Until it's
// called, they just fail each read and write.
pub fn Pool.drop_departed(edit self) {
  for name in @drives.forget_departed() {
    warn("drive {name} was unplugged or swapped during this run, so it counts as failed")
    _ = @attached.swap_remove(name)
  }
}

pub fn Pool.layout(self, volume: Item) -> Layout {
  Layout.of(@catalog, volume.number, volume.photos)
}

// Records that a drive now has a part of this item.
pub fn Pool.note_written(edit self, item: Item, name: Str) {
  claim identical(@catalog, old @catalog)
  claim every other in @catalog.items {
    other.file_name() == item.file_name() or @has_same_files(old self, other)
  }

  size = @part_size(item)
  edit attached = @attached.get(name) else panic("only attached drives are written to")
  attached.files[item.file_name()] = size
}

pub fn Pool.note_all_written(edit self, item: Item) {
  for home in item.spread.homes { @note_written(item, home.drive) }
}
