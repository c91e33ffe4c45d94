// Checking a part, and the three ways to deal with one that fails:
//
// - `mark_unless_departed` is the usual one, for scrub, seal and add. A drive that has left fails
//   every read, which says nothing of its parts.
// - `mark_damaged` doesn't ask whether the drive has left. It's for rebuilds and moves, since
//   giving up a drive would change the margins that their work was chosen by, and for the survey of
//   spares, where the mark is what keeps a spare.
// - `warn_of_damage` marks nothing. It's for restore, which can't save the catalog, and for rename,
//   which mustn't change another wedding that shares the volume.
part of pool

// Reads a mirror or a piece in full from a drive, which needn't be its home, and checks it.
pub fn Pool.is_intact_on(self, item: Item, part: Size, from: Str) -> Bool {
  match item.kind {
    :mirror => {
      mirrors.read(@drives, item, from, _ => {}) catch _ { return false }
      true
    }
    :volume => pieces.is_intact(@drives, @layout(item), item, part, from)
  }
}

fn Pool.is_intact(self, item: Item, part: Size) -> Bool {
  @is_intact_on(item, part, item.spread.homes[part].drive)
}

pub type Finding = intact | damaged | departed

pub fn Pool.check_and_mark(edit self, position: Size, part: Size) -> Finding {
  if @is_intact(@catalog.items[position], part) { return :intact }
  if @mark_unless_departed(position, part) { :damaged } else { :departed }
}

// Returns true if the part is intact.
pub fn Pool.check_and_warn(self, item: Item, part: Size) -> Bool {
  is_intact = @is_intact(item, part)
  if not is_intact { warn_of_damage(item, part) }
  is_intact
}

// Returns true if it marked the part.
pub fn Pool.mark_unless_departed(edit self, position: Size, part: Size) -> Bool {
  @drop_departed()
  if not @is_attached(@catalog.items[position].spread.homes[part].drive) { return false }
  @mark_damaged(position, part)
  true
}

pub fn Pool.mark_damaged(edit self, position: Size, part: Size) {
  claim @keeps_items(old self, position)

  warn(@catalog.items[position].damage_text(part))
  @catalog.set_damaged(position, part, true)
}

pub fn warn_of_damage(item: Item, part: Size) {
  warn("{item.damage_text(part)}. Run scrub and repair")
}
