// A spare is a mirror or a piece on a drive where the catalog doesn't list it, as when the drive
// has come back after a repair. It adds no margin until a repair takes it back.
//
// Three rules look for spares:
//
//     survey_spares       attached drives that aren't a home   a file of the right name and size
//     mirror_sources      any drive that isn't a home          a file of the right name
//     reader_with_spares  those, and homes that are marked     a file of the right name
//
// The survey finds those that tidying keeps and a repair may take back, which only happens on an
// attached drive. The other two only read, and all that's read is checked. So they try any drive
// that's plugged in, even one that's retired or left alone.
part of pool

// Finds the spares on a drive that's just been attached.
pub fn Pool.survey_spares(edit self, name: Str) {
  for position in @spare_positions(name) {
    item = copy @catalog.items[position]
    margin = @margin(item)
    if margin >= @catalog.settings.code.parity { continue }
    piece = @which_piece(item, name) else {
      every_part = List.filled_by(item.spread.homes.size, part => Size(part))
      @attached[name].spares[item.file_name()] = every_part
      continue
    }

    @attached[name].spares[item.file_name()] = [piece]

    // With no margin, silent damage to its replacement would leave the spare as the only hope.
    if margin <= 0 and @counted_parts(item).has(piece) and not @is_intact(item, piece) {
      @mark_damaged(position, piece)
    }
  }
}

// Returns the positions of the items that a drive has a file for, but isn't a home of.
fn Pool.spare_positions(self, name: Str) -> List<Size> {
  var positions = List<Size>()
  files = @attached[name].files
  for position, item in @catalog.items {
    if not item.spread.uses_drive(name)
        and files.get(item.file_name()) is some(size)
        and size == @part_size(item) {
      positions.push(position)
    }
  }

  positions
}

// Returns none if the spare could be any part, as a mirror can, or a piece that can't be read.
fn Pool.which_piece(self, item: Item, name: Str) -> Size? {
  if item.kind is :mirror { return none }
  file = @drives.open_part(name, item.file_name()) catch _ { return none }
  pieces.identify(file, @layout(item))
}

// Returns the drives to try for a mirror: its homes, and then any others that have a spare.
pub fn Pool.mirror_sources(self, item: Item) -> List<DriveName> {
  others = @drives.names().filter(name => not item.spread.uses_drive(name))
  item.spread.homes.map(home => home.drive)
    + others.filter(name => @drives.has_part(name, item.file_name()))
}

// A home that's marked as damaged may have a spare too, since an earlier disk of the same name may
// have another piece there.
pub fn Pool.reader_with_spares(self, volume: Item) -> Reader {
  others = @drives.names().filter(name => {
    not volume.spread.homes.any(home => home.drive == name and not home.is_damaged)
  })

  Reader.with_spares(@drives, @layout(volume), volume, others)
}

// The drive has a spare that may be this part, and the one that took its place is missing or marked
// as damaged.
spec fn Pool.needs_spare(self, name: Str, item: Item, part: Int) -> Bool {
  @attached.get(name) is some(attached)
    and attached.spares.get(item.file_name()) is some(parts)
    and parts.any(each => each == part)
    and not item.spread.uses_drive(name)
    and item.spread.homes.get(part) is some(home)
    and (home.is_damaged or not @has_file(home.drive, item))
}

spec fn Pool.has_needed_spare(self, name: Str, items: [Item], file: Text) -> Bool {
  any item in items {
    item.file_name() == file
      and any part in 0..item.spread.homes.size { @needs_spare(name, item, part) }
  }
}

// Returns the item's lost and damaged parts that a spare on this drive may stand in for.
pub fn Pool.needed_from(self, name: Str, item: Item) -> List<Size> {
  claim every part: Size { result.has(part) == @needs_spare(name, item, part) }
  claim result.is_empty()
    == every part in 0..item.spread.homes.size { not @needs_spare(name, item, part) }

  attached = @attached.get(name) else return []
  if item.spread.uses_drive(name) { return [] }
  parts = attached.spares.get(item.file_name()) else return []
  holders = @holders(item)
  parts.filter(part => not item.spread.homes[part].is_sound(holders))
}

// Returns a lost or damaged part that a drive has a sound spare for, and that drive.
pub fn Pool.find_sound_spare(self, item: Item) -> (Size, DriveName)? {
  for each in @catalog.drives {
    if not @is_writable(each.name) { continue }
    for part in @needed_from(each.name, item) {
      if @is_intact_on(item, part, each.name) { return (part, each.name) }
    }
  }

  none
}
