// How much each drive holds, and how much more it can take.
part of pool

fn Attached.used_bytes(self) -> Int { @files.values().sum() }

// Returns the bytes of mirrors and pieces on a drive, or none if it isn't attached.
pub fn Pool.used_bytes(self, name: Str) -> Int? { @attached.get(name)?.used_bytes() }

// Returns the drives that can take more. The emptiest come first, to break ties in free space.
// A file called `replacing` is about to be written over, so it doesn't count against a capacity.
// `even_unwritable` includes those that have failed a write.
pub fn Pool.rooms(self, replacing: Str? = none, even_unwritable: Bool = false) -> List<Room> {
  var rooms = List<(Int, Room)>()
  for each in @catalog.drives {
    attached = @attached.get(each.name) else continue
    if not attached.is_writable and not even_unwritable { continue }
    replaced = if replacing is some(file) { attached.files.get(file) else 0 } else { 0 }
    used = attached.used_bytes() - replaced
    available = @drives.available_bytes(each.name) catch e {
      warn("drive {each.name} can't say how much space it has: {e.unquoted()}")
      continue
    }

    // The next catalog has to fit beside this one, or a full drive could never be cleared.
    on_disk = available.map(bytes => bytes - 2 * @catalog_bytes - 1_000_000) else unknown_space
    in_capacity = each.capacity.map(bytes => bytes - used) else unknown_space
    rooms.push((used, Room { drive: each.name, free: min(on_disk, in_capacity) }))
  }

  rooms.sorted_by(((used, _)) => used).map(((_, room)) => room)
}
