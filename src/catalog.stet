// The record of what a pool holds and where. Every drive keeps a whole copy.
import bytes { Bytes }
import xxh
import ./reed_solomon { Code }
import ./spread { DriveName, Spread }

pub type ByteCount = Int where 1 <= it <= 1 << 56

// A volume is sealed once it has `volume_size` bytes. Each block of a piece has its own checksum.
pub data Settings { code: Code, volume_size: ByteCount, block_size: ByteCount }

// `retired_after` is the catalog's last version before the drive was retired.
pub data Drive { name: DriveName, capacity: ByteCount?, retired_after: Int? = none }

// A retired drive may still be read, but isn't counted on or written to.
pub fn Drive.is_retired(self) -> Bool { @retired_after is not none }

pub type Digest = [u8; 32]

// `is_replaced` marks a photo that another copy stands for: it was lost from this item and has been
// added again, or a rename joined it to a wedding that had it too.
pub data Photo { wedding: Text, name: Text, size: Size, digest: Digest, is_replaced: Bool = false }

pub type Kind = mirror | volume

// What's kept on several drives as a unit: one new photo in mirrors, or a sealed volume in pieces.
pub data Item { kind: Kind, number: Int, photos: List<Photo>, spread: Spread }

pub data Rename { from: Text, to: Text }

// The newest copy is the one with the highest `version`. `reserved` is the first version of the
// latest run that set out to change the pool. `renames` are all that there have been, in order, so
// that an older copy's photos can still be recognized.
pub type Catalog {
  pub readonly pool_id: u64,
  pub version: Int = 0,
  pub reserved: Int = 0,
  pub readonly settings: Settings,
  pub drives: List<Drive> = [],
  pub readonly items: List<Item> = [],
  pub readonly photos_added: Int = 0,
  pub readonly volumes_sealed: Int = 0,
  pub readonly renames: List<Rename> = [],
}
  // No number is used twice, so no item's files can overwrite another's.
  claim has_rising_numbers(@items, @photos_added, @volumes_sealed)
  // Only sealing a photo, adding it again or a rename changes an item's photos, or drops the item.
  claim every method except [seal, add_again, rename] {
    (old @items).size <= @items.size and every at, was in old @items {
      @items[at].kind == was.kind
        and @items[at].number == was.number
        and @items[at].photos == was.photos
    }
  }

pub Catalog is Bytes { is_saved = true }

spec fn are_numbered(items: [Item], mirrors: Int, volumes: Int) -> Bool {
  mirrors >= 0 and volumes >= 0 and every j, item in items {
    0 < item.number <= (if item.kind is :mirror { mirrors } else { volumes })
      and every i in 0..j { items[i].kind != item.kind or items[i].number < item.number }
  }
}

// This takes one pass, since it's run on each catalog that's read.
fn has_rising_numbers(items: [Item], mirrors: Int, volumes: Int) -> Bool {
  claim never panics
  claim result == are_numbered(items, mirrors, volumes)

  var last_mirror = 0, last_volume = 0
  for at, item in items {
    invariant are_numbered(items[..at], last_mirror, last_volume)
    invariant last_mirror == 0
      or any i in 0..at { items[i].kind is :mirror and items[i].number == last_mirror }
    invariant last_volume == 0
      or any i in 0..at { items[i].kind is :volume and items[i].number == last_volume }

    edit last = if item.kind is :mirror { last_mirror } else { last_volume }
    if item.number <= last { return false }
    last = item.number
  }

  last_mirror <= mirrors and last_volume <= volumes
}

pub proof fn file_names_differ(catalog: Catalog, position: Int) {
  require 0 <= position < catalog.items.size
  claim every other, item in catalog.items {
    other == position or item.file_name() != catalog.items[position].file_name()
  }
}

pub fn Catalog.new(pool_id: u64, settings: Settings, take drives: List<Drive>) -> Catalog {
  Catalog { pool_id, settings, drives }
}

// With this many mirrors, a new photo survives as many failures as a sealed one.
pub fn Settings.mirrors(self) -> Size { @code.parity + 1 }

pub fn Photo.title(self) -> Text { "{@wedding}/{@name}" }

pub fn Photo.identity(self) -> (Text, Text, Digest) { (@wedding, @name, @digest) }

// Returns how many of its parts it takes to read an item.
pub fn Item.needed(self, settings: Settings) -> Size {
  match @kind {
    :mirror => 1
    :volume => settings.code.data
  }
}

// All of an item's parts have one name, so a drive has no place for a second.
pub fn Kind.file_name(self, number: Int) -> Text { "{@name}-{number.zero_pad(6)}" }

// Whether it's the name of a mirror or a piece, in any pool. A draft's isn't.
pub fn is_part_name(file: Str) -> Bool {
  (file.starts_with("mirror-") or file.starts_with("volume-")) and not file.ends_with(".draft")
}

pub fn Item.file_name(self) -> Text { @kind.file_name(@number) }

pub fn Item.size(self) -> Size { @photos.sum(photo => photo.size) }

pub fn Item.title(self) -> Text {
  match @kind {
    :mirror => @photos[0].title()
    :volume => "volume {@number}"
  }
}

pub fn Item.part_title(self, part: Int) -> Text {
  word = match @kind {
    :mirror => "mirror"
    :volume => "piece"
  }

  "{word} {part + 1} of {@title()}"
}

pub fn Item.damage_text(self, part: Size) -> Text {
  "{@part_title(part)} is damaged, on drive {@spread.homes[part].drive}"
}

pub fn Catalog.drives_in_service(self) -> Int { @drives.count(drive => not drive.is_retired()) }

pub fn Item.photos_of(self, wedding: Str) -> List<Photo> {
  @photos.filter(photo => photo.wedding == wedding and not photo.is_replaced)
}

pub fn Catalog.add_mirrored(edit self, take item: Item) {
  proved require item.kind is :mirror and item.number == @photos_added + 1

  @items.push(item)
  @photos_added += 1
}

// Adds a photo in place of its lost self, and drops an item that no photo needs any more.
pub fn Catalog.add_again(edit self, take item: Item) {
  proved require item.kind is :mirror and item.number == @photos_added + 1
  claim @items.last() == old item

  // Every other photo stays in the item that had it.
  claim every was in old @items {
    every photo in was.photos {
      photo.is_replaced
        or photo == (old item).photos[0]
        or @items.any(
          now => now.kind == was.kind and now.number == was.number and now.photos.has(photo)
        )
    }
  }

  added = item.photos[0]
  for edit earlier in @items {
    for edit photo in earlier.photos {
      if photo == added { photo.is_replaced = true }
    }
  }

  @items.retain(earlier => earlier.photos.any(photo => not photo.is_replaced))
  @add_mirrored(item)
}

// The item has the same parts as `was`, and the same bytes in each place. Only the photos of these
// two weddings differ at all.
spec fn Item.differs_only_in(self, was: Item, from: Str, to: Str) -> Bool {
  @kind == was.kind
    and @number == was.number
    and @spread == was.spread
    and @photos.size == was.photos.size
    and every at, photo in was.photos {
      now = @photos[at]
      if photo.wedding == from or photo.wedding == to {
        now.wedding == to
          and (now.name, now.size, now.digest) == (photo.name, photo.size, photo.digest)
      } else {
        now == photo
      }
    }
}

fn Item.renamed(self, from: Str, to: Str, duplicates: Set<Photo>) -> Item {
  photos = @photos.map(photo => Photo {
    ..photo,
    wedding: if photo.wedding == from { to } else { photo.wedding },
    is_replaced: photo.is_replaced or duplicates.has(photo),
  })

  Item { ..self, photos }
}

// Gives all of one wedding's photos to another, which may be new. `duplicates` has one copy of each
// photo that both have. Those are given up, along with any item that no photo needs any more.
pub fn Catalog.rename(edit self, from: Str, to: Str, duplicates: Set<Photo>) {
  proved require every duplicate in duplicates {
    duplicate.wedding == from or duplicate.wedding == to
  }

  // No other wedding gains a photo, and no photo is left with the old name.
  claim every now in @items {
    any was in old @items { now.differs_only_in(was, from, to) }
  }

  // No wedding loses a photo, apart from the duplicates.
  claim every was in old @items {
    every at, photo in was.photos {
      photo.is_replaced or duplicates.has(photo) or any now in @items {
        now.differs_only_in(was, from, to) and not now.photos[at].is_replaced
      }
    }
  }

  renamed = @items.map(item => item.renamed(from, to, duplicates))
  prove every at, was in @items { renamed[at].differs_only_in(was, from, to) }
  @items = renamed.filter(item => item.photos.any(photo => not photo.is_replaced))
  @renames.push(Rename { from, to })
}

pub fn Catalog.position_of(self, kind: Kind, number: Int) -> Size {
  @items.find_where(item => item.kind == kind and item.number == number)
    else panic("the item came from this catalog")
}

// Puts a volume in place of the mirrors of its photos.
pub fn Catalog.seal(edit self, volume: Item) {
  proved require volume.kind is :volume and volume.number == @volumes_sealed + 1

  // Nothing goes but the mirrors of photos that the volume has.
  claim @items.has(volume)
  claim every item in old @items {
    @items.has(item)
      or (item.kind is :mirror and every photo in item.photos { volume.photos.has(photo) })
  }

  sealed = Set.of(volume.photos)
  @items.retain(item => item.kind is :volume or not item.photos.all(photo => sealed.has(photo)))
  @items.push(volume)
  @volumes_sealed += 1
}

pub fn Catalog.set_damaged(edit self, position: Size, part: Size, is_damaged: Bool) {
  @items[position].spread.set_damaged(part, is_damaged)
}

pub fn Catalog.rehome(edit self, position: Size, part: Size, drive: Str) {
  @items[position].spread.rehome(part, drive)
}

pub spec fn Catalog.lists(self, drive: Str, file: Str) -> Bool {
  any item in @items { item.spread.uses_drive(drive) and item.file_name() == file }
}

// Returns the names of the parts that belong on a drive.
pub fn Catalog.files_on(self, drive: Str) -> Set<Text> {
  claim every file: Text {
    if result.has(file) { @lists(drive, file) }
  }

  claim every item in @items {
    if item.spread.uses_drive(drive) { result.has(item.file_name()) }
  }

  var files = Set<Text>()
  for item in @items {
    if item.spread.uses_drive(drive) { files.add(item.file_name()) }
  }

  files
}

const magic = "stripes1"

// A copy is the magic word, a checksum of the rest, and the catalog.
pub fn Catalog.to_copy(self) -> List<u8> {
  body = bytes.encode(self)
  concat([magic, xxh.xxh64(body).be_bytes(), body])
}

// The copy is whole, but this build can't read it. An older one mustn't be used in its place.
pub data UnknownFormat {}

UnknownFormat is Shown {
  fn text(self) -> LogLine { "the catalog was written by a newer version of this program" }
}

// Returns none if the copy is damaged.
pub fn from_copy(saved: [u8]) -> Catalog? {
  rest = try saved.strip_prefix(magic)
  checksum = try rest.be64(0)
  if xxh.xxh64(rest[8..]) != checksum { return none }
  bytes.try_decode<Catalog>(rest[8..]) else fail UnknownFormat {}
}
