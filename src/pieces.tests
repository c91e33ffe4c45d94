import random
import sha256
import system { FakeDisk }
import ./catalog { Photo }
import ./reed_solomon { Code }
import ./spread { Room }

with Fs, Disk, FileInfo, FileControl = FakeDisk.new()

type Small = Int where 1 <= it <= 4
type Length = Int where 0 <= it <= 70

fn held() -> Drives { Drives.hold("p", is_read_only: false) }

fn path_of(piece: Int) -> Text { "p/d{piece}/d{piece}.stripes/parts/volume-000001" }

// Writes a volume of one photo, in two calls that split it at `split`.
fn write_volume(layout: Layout, contents: [u8], split: Size) -> Item {
  rooms = List.filled_by(layout.code.pieces(), piece => Room { drive: "d{piece}", free: 0 })
  for room in rooms { io.make_folders("p/{room.drive}/{room.drive}.stripes/parts") }
  volume = Item {
    kind: :volume,
    number: 1,
    photos: [
      Photo { wedding: "lee", name: "1", size: contents.size, digest: sha256.sha256(contents) },
    ],
    spread: spread.place(rooms, rooms.size, 0) else panic("there's room"),
  }

  drives = held()
  var writer = Writer.new(drives, layout, volume)
  writer.add(contents[..split])
  writer.add(contents[split..])
  writer.finish()
  volume
}

fn read_range(edit reader: Reader, from: Size, size: Size) -> List<u8> {
  var bytes = List<u8>()
  reader.read(from, size, chunk => bytes.extend(chunk))
  bytes
}

test "any range reads back, with as many blocks of each row damaged as there's parity" (
  data: Small,
  parity: Small,
  block_size: Small,
  size: Length,
  seed: u64,
) {
  var rng = random.new(seed)
  contents = List.filled_by(size, _ => u8(rng.below(256)))
  layout = Layout { code: Code { data, parity }, block_size, volume_size: size, seed }
  volume = write_volume(layout, contents, rng.below(size + 1))
  var order = List.filled_by(data + parity, piece => piece)
  for piece in order { expect Fs.files[path_of(piece)].size == layout.file_size() }
  for row in 0..layout.rows() {
    rng.shuffle(edit order)
    for piece in order[..parity] {
      at = layout.file_offset(row) + rng.below(layout.width(row) + checksum_size)
      Fs.files[path_of(piece)][at] ^= u8(1 + rng.below(255))
    }
  }

  var reader = Reader.new(held(), layout, volume)
  from = rng.below(size + 1)
  count = rng.below(size - from + 1)
  expect read_range(edit reader, from, count) == contents[from..from + count]
  expect read_range(edit reader, 0, size) == contents
}

const two_and_one = Layout {
  code: Code { data: 2, parity: 1 },
  block_size: 4,
  volume_size: 11,
  seed: 7,
}

test "data pieces hold the bytes as they are, and the last row is padded" {
  _ = write_volume(two_and_one, "abcdefghijk", 0)
  expect Fs.files[path_of(0)][..4] == "abcd".bytes and Fs.files[path_of(0)][12..14] == "ij".bytes
  expect Fs.files[path_of(1)][..4] == "efgh".bytes and Fs.files[path_of(1)][12..14] == ['k', 0]
}

test "a piece in another's place is damaged, and one more loss is too many" {
  volume = write_volume(two_and_one, "abcdefghijk", 0)
  Fs.files[path_of(0)] = Fs.files[path_of(1)]
  var reader = Reader.new(held(), two_and_one, volume)
  expect read_range(edit reader, 0, 11) == "abcdefghijk".bytes
  expect reader.damaged == Set.of([0])

  Fs.files[path_of(2)].truncate(15)
  reader = Reader.new(held(), two_and_one, volume)
  expect read_range(edit reader, 0, 8) == "abcdefgh".bytes
  expect read_range(edit reader, 8, 1) fails TooFewPieces {}
}

test "a volume doesn't verify if any byte of any piece is wrong" {
  volume = write_volume(two_and_one, "abcdefghijk", 0)
  expect verify(held(), two_and_one, volume)
  for piece in 0..3 {
    for at in 0..two_and_one.file_size() {
      Fs.files[path_of(piece)][at] ^= 1
      expect verify(held(), two_and_one, volume) fails bad_write("d{piece}", volume, piece)
      Fs.files[path_of(piece)][at] ^= 1
    }
  }
}

test "a volume doesn't verify if wrong parity or wrong photos were given good checksums" {
  volume = write_volume(two_and_one, "abcdefghijk", 0)
  Fs.files[path_of(2)][..12].copy_from(concat(["oops", two_and_one.checksum(2, 0, "oops")]))
  expect not verify(held(), two_and_one, volume)
  _ = write_volume(two_and_one, "abcdefghijK", 0)
  expect not verify(held(), two_and_one, volume)
}
