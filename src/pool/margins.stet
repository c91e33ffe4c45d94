// Which parts the pool can count on, and so how many more drives may fail.
part of pool

spec fn part_size_of(item: Item, settings: Settings) -> Int {
  size = item.photos.sum(photo => photo.size)
  if item.kind is :mirror { size } else { layout.piece_file_size(settings, size) }
}

// The drive is in service and plugged in, and has a file of the right name and size for this item.
spec fn Pool.has_file(self, name: Str, item: Item) -> Bool {
  @attached.get(name) is some(attached)
    and attached.files.get(item.file_name()) == part_size_of(item, @catalog.settings)
}

// The margin that the item would have if these drives failed. A part counts if its file is there,
// and no check has found it damaged.
pub spec fn Pool.margin_without(self, item: Item, failed: [DriveName]) -> Int {
  left = item.spread.homes.count(home => {
    not home.is_damaged and @has_file(home.drive, item) and not failed.has(home.drive)
  })

  left - if item.kind is :mirror { 1 } else { @catalog.settings.code.data }
}

pub spec fn Pool.margin_of(self, item: Item) -> Int { @margin_without(item, []) }

// No item or file of one has changed, except perhaps for the item at `position`.
pub spec fn Pool.keeps_items(self, was: Pool, position: Int?) -> Bool {
  @catalog.settings == was.catalog.settings
    and @catalog.items.size == was.catalog.items.size
    and every at, item in was.catalog.items {
      at == position or (@catalog.items[at] == item and @has_same_files(was, item))
    }
}

spec fn Pool.has_same_files(self, was: Pool, item: Item) -> Bool {
  every home in item.spread.homes {
    @has_file(home.drive, item) == was.has_file(home.drive, item)
  }
}

pub proof fn margins_are_kept(pool: Pool, was: Pool, position: Int?) {
  require pool.keeps_items(was, position)
  claim every at, item in pool.catalog.items {
    at == position or pool.margin_of(item) == was.margin_of(was.catalog.items[at])
  }
}

// Whichever drives fail, each costs an item at most one of its margin.
pub proof fn failures_cost_one_each(pool: Pool, item: Item, failed: [DriveName]) {
  claim pool.margin_without(item, failed) >= pool.margin_of(item) - failed.size

  pigeonhole(item.spread.homes.filter(home => failed.has(home.drive)), home => home.drive, failed)
}

pub fn Pool.part_size(self, item: Item) -> Int {
  claim result == part_size_of(item, @catalog.settings)

  match item.kind {
    :mirror => item.size()
    :volume => @layout(item).file_size()
  }
}

// Returns the attached drives that have a file of the right name and size for this item.
pub fn Pool.holders(self, item: Item) -> List<DriveName> {
  claim every each: DriveName { result.has(each) == @has_file(each, item) }

  (name, size) = (item.file_name(), @part_size(item))
  @attached.keys().filter(each => @attached.get(each)?.files.get(name) == size)
}

// Returns the parts that the item's margin counts. They may still have silent damage.
pub fn Pool.counted_parts(self, item: Item) -> List<Size> {
  holders = @holders(item)
  var parts = List<Size>()
  for part, home in item.spread.homes {
    if home.is_sound(holders) { parts.push(part) }
  }

  parts
}

// Returns how many more drives can fail before this item can't be read.
pub fn Pool.margin(self, item: Item) -> Int {
  claim result == @margin_of(item)

  item.spread.margin(@holders(item), item.needed(@catalog.settings))
}
