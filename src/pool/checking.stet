// Checking a part.
part of pool

// Reads a mirror or a piece in full from a drive, which needn't be its home, and checks it.
pub fn Pool.is_intact_on(self, item: Item, part: Size, from: Str) -> Bool {
  match item.kind {
    :mirror => {
      mirrors.read(@drives, item, from, _ => {}) catch _ { return false }
      true
    }
    :volume => pieces.is_intact(@drives, @layout(item), item, part, from)
  }
}

pub fn Pool.is_intact(self, item: Item, part: Size) -> Bool {
  @is_intact_on(item, part, item.spread.homes[part].drive)
}
