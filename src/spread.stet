// Which drives hold the pieces of a volume, or the mirrors of a photo, and how safe that is.
// Either kind of file is called a part here.
import bytes { Bytes }

pub type DriveName = Text

// Where one part is kept. `is_damaged` is what the latest check of it found.
pub data Home { drive: DriveName, is_damaged: Bool = false }

// Part number i is at homes[i].
pub type Spread { pub readonly homes: List<Home> }
  // No drive holds two parts.
  // allow(slow-guard): a volume has at most 256 pieces.
  claim every i in 0..@homes.size {
    every j in 0..i { @homes[i].drive != @homes[j].drive }
  }

pub Spread is Bytes
Spread is Equal

// A drive that can be written to, and its free bytes.
pub data Room { drive: DriveName, free: Int }

// The free bytes of a drive that has no capacity, if its file system doesn't say.
pub const unknown_space = Int.max_value()

pub fn Spread.uses_drive(self, drive: Str) -> Bool { @homes.any(home => home.drive == drive) }

pub fn Spread.part_on(self, drive: Str) -> Size? { @homes.find_where(home => home.drive == drive) }

// Chooses a drive for each of `count` parts of `size` bytes, by free space.
pub fn place(rooms: [Room], count: Size, size: Int) -> Spread? {
  claim if result is some(spread) { spread.homes.size == count }
  claim if result is some(spread) {
    every home in spread.homes {
      rooms.any(room => room.drive == home.drive and room.free >= size)
    }
  }

  var spread = Spread { homes: [] }
  for number in 0..count {
    room = try spread.roomiest(rooms, number, size)
    spread = Spread { homes: spread.homes + [Home { drive: room.drive }] }
  }

  spread
}

// A part may stay on its own drive, or go to one that has none of the others.
pub fn Spread.allows(self, number: Int, drive: Str) -> Bool {
  every other in 0..@homes.size { other == number or @homes[other].drive != drive }
}

// Chooses the drive for one part. Of drives with equal space, the first in `rooms` wins.
pub fn Spread.roomiest(self, rooms: [Room], number: Int, size: Int) -> Room? {
  claim (result is none) == rooms.all(room => room.free < size or not @allows(number, room.drive))
  claim if result is some(chosen) {
    rooms.has(chosen) and chosen.free >= size and @allows(number, chosen.drive)
  }

  claim if result is some(chosen) {
    every room in rooms { room.free <= chosen.free or not @allows(number, room.drive) }
  }

  rooms.filter(room => room.free >= size and @allows(number, room.drive)).max_by(room => room.free)
}

// Returns the drive that a part is worth moving to, if its own has `own_free` bytes free. That's
// chosen as if for one more part, and has to be left with more free space than that.
pub fn Spread.better_room(self, rooms: [Room], size: Size, own_free: Int) -> Room? {
  claim (result is none) == rooms.all(room => {
    @uses_drive(room.drive) or room.free < size or room.free - size <= own_free
  })

  claim if result is some(chosen) {
    rooms.has(chosen)
      and every room in rooms { room.free <= chosen.free or @uses_drive(room.drive) }
  }

  // No move doubles up parts, overfills its target, or leaves that as full as the part's own drive.
  claim if result is some(chosen) {
    not @uses_drive(chosen.drive) and chosen.free - size >= 0 and chosen.free - size > own_free
  }

  target = try @roomiest(rooms, @homes.size, size)
  if target.free - size > own_free { target } else { none }
}

// Records that a part has been written afresh on this drive.
pub fn Spread.rehome(edit self, number: Size, drive: Str) {
  require number < @homes.size and @allows(number, drive)

  @homes[number] = Home { drive }
}

pub fn Spread.set_damaged(edit self, number: Size, is_damaged: Bool) {
  require number < @homes.size

  @homes[number].is_damaged = is_damaged
}

// `holders` are the drives on which the part's file can be found.
pub fn Home.is_sound(self, holders: [DriveName]) -> Bool { not @is_damaged and holders.has(@drive) }

// Returns how many more drives can fail with `needed` parts still left. It's negative if there are
// too few already.
pub fn Spread.margin(self, holders: [DriveName], needed: Size) -> Int {
  @homes.count(home => home.is_sound(holders)) - needed
}
