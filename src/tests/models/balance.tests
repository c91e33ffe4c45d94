// A slow model of rebalance, from the rules in README.md and NOTES.md. It shares no code with the
// program, and predicts each line that's printed and where every part is. A volume fills at 40
// bytes, and each of its pieces is one block.
import printf
import server/scenarios { read_file_bytes, remove_file, write_file }
import ../helpers { add_drives, damage, part_path, parts_on, photo, start_pool, stripes }

// There are few sizes, so that ties are common. 28 is also the size of a piece.
pub table PhotoSize | bytes: Int {
  half              | 20
  full              | 40
  small             | 10
  odd               | 28
  empty             | 0
  big               | 64
}

pub table Capacity | bytes: Int {
  medium           | 120
  large            | 240
  small            | 60
  huge             | 480
  nothing          | 1
}

type Few = Int where 1 <= it <= 2
type Limit = Int where 0 <= it <= 3

pub data Shape { data: Few, parity: Few, capacities: [Capacity; 4], photos: [PhotoSize; 8] }

// Each u8 is a position, counted round.
pub type Step =
  | add_drive(Capacity)
  | set_capacity(drive: u8, capacity: Capacity)
  | add(PhotoSize)
  | rot(item: u8, part: u8)
  | remove(item: u8, part: u8)
  | rebalance(limit: Limit?)

pub type Steps = List<Step> where it.size <= 10

// `is_moved` and `is_given_up` last for one run.
data Part {
  drive: Size,
  is_gone: Bool = false,
  is_rotten: Bool = false,
  is_marked: Bool = false,
  is_moved: Bool = false,
}

fn Part.counts(self) -> Bool { not @is_gone and not @is_marked }

fn Part.is_good(self) -> Bool { not @is_gone and not @is_rotten }

// `size` is that of each part, and `needed` is how many it takes to read the photos.
data Item {
  title: Text,
  file: Text,
  photos: List<Text>,
  size: Int,
  needed: Int,
  parts: List<Part>,
  is_given_up: Bool = false,
}

fn Item.is_mirror(self) -> Bool { @file.starts_with("mirror") }

fn Item.margin(self) -> Int { @parts.count(part => part.counts()) - @needed }

fn Item.drives(self) -> List<Size> { @parts.map(part => part.drive) }

fn Item.part_title(self, number: Int) -> Text {
  "{if @is_mirror() { "mirror" } else { "piece" }} {number + 1} of {@title}"
}

// Reads the parts in order until it has enough, and marks the rotten ones that it meets.
fn Item.read(edit self) -> Bool {
  var found = 0
  for edit part in @parts {
    if part.is_good() { found += 1 } else { part.is_marked = true }
    if found == @needed { return true }
  }

  false
}

// Drive number n is called dn. The items are in the order that they were added or sealed.
type Model {
  data: Int,
  parity: Int,
  capacities: List<Int>,
  items: List<Item> = [],
  photos: Map<Text, Int> = Map(),
  volumes: Int = 0,
  printed: List<Text> = [],
}

fn Model.drives(self) -> List<Size> { List.filled_by(@capacities.size, at => Size(at)) }

fn Model.items_on(self, drive: Size) -> List<Item> {
  @items.filter(item => item.parts.any(part => part.drive == drive and not part.is_gone))
}

fn Model.used(self, drive: Size) -> Int { @items_on(drive).sum(item => item.size) }

fn Model.free(self, drive: Size) -> Int { @capacities[drive] - @used(drive) }

// Returns the drives that have room for a part, the best first.
fn Model.places(self, size: Int, except: [Size] = []) -> List<Size> {
  @drives()
    .filter(drive => @free(drive) >= size and not except.has(drive))
    .sorted_by(drive => (-@free(drive), @used(drive)))
}

fn Model.place(self, count: Int, size: Int) -> List<Part>? {
  places = @places(size)
  if places.size < count { none } else { places[..count].map(drive => Part { drive }) }
}

fn Model.piece_size(self, volume_size: Int) -> Int { volume_size.ceil_div(@data) + 8 }

fn Model.rebuild_one(edit self) -> Bool {
  for at in List.filled_by(@items.size, at => at).sorted_by(at => @items[at].margin()) {
    item = copy @items[at]
    for number, part in item.parts {
      if part.counts() or item.is_given_up { continue }

      // What's left of the part doesn't count against its own drive.
      var without = copy self
      without.items[at].parts[number].is_gone = true
      others = item.drives().filter(drive => drive != part.drive)
      target = without.places(item.size, others).first() else continue
      if @items[at].read() {
        @items[at].parts[number] = Part { drive: target, is_moved: part.is_moved }
        @printed.push("rebuilt {item.part_title(number)} on d{target} (margin was {item.margin()})")
      } else {
        @items[at].is_given_up = true
      }

      return true
    }
  }

  false
}

fn Model.full_batch(self) -> List<Item>? {
  var batch = List<Item>()
  for item in @items.filter(item => item.is_mirror() and item.margin() >= 0) {
    batch.push(item)
    if batch.sum(each => each.size) >= 40 { return batch }
  }

  none
}

// A seal that meets a rotten mirror finds all the others, and has to start again.
fn Model.seal_one(edit self) -> Bool {
  batch = @full_batch() else return false
  size = batch.sum(item => item.size)
  parts = @place(@data + @parity, @piece_size(size)) else return false
  if batch.any(item => item.parts.first_where(part => part.counts())?.is_rotten == true) {
    for edit item in @items {
      if not item.is_mirror() { continue }
      for edit part in item.parts { part.is_marked = not part.is_good() }
    }

    return true
  }

  @volumes += 1
  (title, file) = ("volume {@volumes}", "volume-{@volumes.zero_pad(6)}")
  photos = batch.flat_map(item => item.photos)
  @items.retain(item => not batch.has(item))
  @items.push(Item { title, file, photos, size: @piece_size(size), needed: @data, parts })
  @printed.push("sealed {title}: {photos.size.with_noun("photo")}, {size} B")
  true
}

data Move { at: Size, number: Size, from: Size, to: Size, size: Int }

fn Model.best_move(self) -> Move? {
  var moves = List<Move>()
  for at, item in @items {
    if item.size == 0 or item.margin() < @parity { continue }
    to = @places(item.size, item.drives()).first() else continue
    for number, part in item.parts {
      if not part.is_moved and @free(to) - item.size > @free(part.drive) {
        moves.push(Move { at, number, from: part.drive, to, size: item.size })
      }
    }
  }

  moves.min_by(move => (@free(move.from), move.from, -move.size, move.at))
}

fn size_text(bytes: Int) -> Text { printf.format_size(bytes, :decimal) }

fn Model.room_line(self) -> Text {
  var filled = copy self, count = 0
  while filled.place(@data + @parity, @piece_size(40)) is some(parts) {
    for part in parts { filled.capacities[part.drive] -= @piece_size(40) }
    count += 1
  }

  "room for {count.with_noun("more volume")} ({size_text(count * 40)})"
}

// Returns the exit code.
fn Model.rebalance(edit self, limit: Int?) -> u8 {
  @printed = []
  for edit item in @items {
    item.is_given_up = false
    for edit part in item.parts { part.is_moved = false }
  }

  var moves = List<Move>()
  loop {
    if @rebuild_one() or @seal_one() { continue }
    move = @best_move() else break
    if limit == moves.size { break }
    if @items[move.at].parts[move.number].is_rotten {
      @items[move.at].parts[move.number].is_marked = true
      continue
    }

    @items[move.at].parts[move.number] = Part { drive: move.to, is_moved: true }
    title = @items[move.at].part_title(move.number)
    @printed.push("moved {title} from d{move.from} to d{move.to}")
    moves.push(move)
  }

  rebuilt = @printed.count(line => line.starts_with("rebuilt"))
  sealed = @printed.count(line => line.starts_with("sealed"))
  bytes = size_text(moves.sum(move => move.size))
  @printed.push("{rebuilt} rebuilt, {sealed} sealed, {moves.size} moved ({bytes})")
  @printed.push(@room_line())

  is_well = @items.all(item => item.margin() == @parity)
    and @full_batch() is none
    and @drives().all(drive => @free(drive) >= 0)
    and @best_move() is none
  if is_well { 0 } else { 1 }
}

fn Model.add(edit self, size: Int) {
  name = "{@photos.size}.jpg"
  write_file(name, photo(name, size))
  _ = stripes("add lee {name}")
  parts = @place(@parity + 1, size) else return
  @photos[name] = size
  file = "mirror-{@photos.size.zero_pad(6)}"
  @items.push(Item { title: "lee/{name}", file, photos: [name], size, needed: 1, parts })
  while @seal_one() {}
}

fn Model.harm(edit self, at: u8, number: u8, is_removed: Bool) {
  if @items.is_empty() { return }
  edit item = @items[Int(at) % @items.size]
  edit part = item.parts[Int(number) % item.parts.size]
  path = part_path("d{part.drive}", item.file)
  if is_removed and not part.is_gone {
    remove_file(path)
    part.is_gone = true
  } else if part.is_good() and item.size > 0 {
    damage(path, 0)
    part.is_rotten = true
  }
}

fn Model.set_capacity(edit self, drive: Size, capacity: Capacity) {
  add_drives("d{drive}={capacity.bytes}")
  @capacities.grow_to(drive + 1, 0)
  @capacities[drive] = capacity.bytes
}

// Takes a step with both the program and the model, and compares them.
fn Model.follow(edit self, step: Step) {
  match step {
    :add_drive(capacity) => @set_capacity(@capacities.size, capacity)
    :set_capacity(drive, capacity) => @set_capacity(Int(drive) % @capacities.size, capacity)
    :add(size) => @add(size.bytes)
    :rot(item, part) => @harm(item, part, is_removed: false)
    :remove(item, part) => @harm(item, part, is_removed: true)
    :rebalance(limit) => {
      result = stripes("rebalance{limit.map(most => " --limit {most}") else ""}")
      exit_code = @rebalance(limit)
      expect (result.exit_code, result.stdout) == (exit_code, @printed.join("\n") + "\n")
      expect exit_code == 0 or result.stderr.contains("still") or result.stderr.contains("limit")
    }
  }

  for drive in @drives() {
    expect parts_on("d{drive}") == @items_on(drive).map(item => item.file).sorted()
  }
}

// Fills a pool, gives it another drive, takes the steps, and ends with a rebalance.
pub fn expect_same_as_model(shape: Shape, steps: Steps) {
  capacities = shape.capacities[..shape.data + shape.parity].map(capacity => capacity.bytes)
  var model = Model { data: shape.data, parity: shape.parity, capacities }
  drives = model.drives().map(drive => "d{drive}={capacities[drive]}").join(" ")
  start_pool(drives, "--data {shape.data} --parity {shape.parity} --volume-size 40")
  for size in shape.photos { model.follow(:add(size)) }
  model.follow(:add_drive(:large))
  for step in steps { model.follow(step) }
  model.follow(:rebalance(none))

  _ = stripes("restore lee --to out")
  for item in model.items {
    if item.parts.count(part => part.is_good()) < item.needed { continue }
    for name in item.photos {
      expect read_file_bytes("out/{name}") == photo(name, model.photos[name])
    }
  }
}
