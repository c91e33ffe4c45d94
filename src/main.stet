// stripes POOL COMMAND
//
// Exits with 0 if all is well, 1 if something failed or needs attention, and 2 for a bad command
// line.
import cli
import io
import settings
import ./adding
import ./catalog { ByteCount, Drive, Settings }
import ./drive { Drives }
import ./pieces
import ./messages { Refusal, warn }
import ./moving
import ./pool { Pool }
import ./rebalancing
import ./reed_solomon { Code, Count }
import ./renaming
import ./repairing
import ./report
import ./restoring
import ./roster
import ./scrubbing
import ./sealing

// A volume only takes the place of its mirrors once it has been read back and verified.
claim before catalog.Catalog.seal(_, volume) {
  last pieces.verify(_, _, checked) returned true and checked == volume
}

// A part only changes drives by being rebuilt, or by a move, and only rebalance makes those.
claim never uses catalog.Catalog.rehome except [repairing.rebuild_one_part, moving.move_part]
claim never uses moving.move_part except [rebalancing.rebalance]

// A path may come to lead to another drive, so no file on a drive is changed by its path.
claim never uses io.save
claim never uses io.create_new
claim never uses io.rename
claim never uses io.remove

// Apart from drafts, only the sweep that follows a saved catalog removes anything.
claim never uses io.Folder.remove except [Drives.remove_part, drive.Draft.new]
claim never uses Drives.remove_part except [pool.Pool.commit]

// Nor is there another way to harm a part, such as removing a tree or renaming over it.
claim never uses files except [
  files.read,
  io.lock,
  io.Folder.lock,
  io.Folder.open_to_edit,
  io.Folder.sync,
  Drives.prepare,
  drive.Draft.new,
  drive.Draft.add,
  drive.Draft.finish,
  Drives.remove_part,
  pool.Pool.save_catalog,
  restoring.restore,
]

// Keeps photos on several drives, with parity. The drives are folders in the folder POOL.
data Options { pool: cli.File, command: Command }

type Command =
  | init(drives: Names, Init)  // start a pool. Each drive is NAME, or NAME=CAPACITY as in red=2T
  | add(wedding: Wedding, paths: Files)  // store photos, or the folders that they're in
  | rename(old: Wedding, new: Wedding)  // give a wedding a new name, or join it to another
  | seal  // seal the mirrored photos now, without waiting for a volume to fill
  | restore(wedding: Wedding, photos: List<Text>, Restore)  // copy out a wedding, or some photos
  | scrub  // read everything, and mark what is damaged
  | repair(Repair)  // rebuild what is missing or damaged, the most endangered first
  | rebalance(Rebalance)  // make room: rebuild, seal, and move parts to drives with more space
  | report  // show how many more failures each wedding can survive
  | list(wedding: Wedding)  // list a wedding's photos
  | add_drive(drive: Text)  // put a drive in service: NAME, NAME=CAPACITY or NAME=none
  | retire(drives: Names)  // stop counting on drives that are gone or failing
  | drives  // list the drives and their space

type Wedding = Text where not it.is_empty(), "can't be empty"
type Files = List<cli.File> where it.size > 0
type Names = List<Text> where it.size > 0

data Init {
  data: Count = 4,             // data pieces in a volume
  parity: Count = 2,           // parity pieces, which is how many drives may fail
  volume_size: Text = "1G",    // seal a volume once it's this large
  block_size: Text = "256Ki",  // how much of a piece each checksum covers
} where data + parity <= 256, "a volume can have at most 256 pieces"

data Restore {
  to: cli.File,  // where the photos go
}

data Repair {
  limit: Size?,  // stop after rebuilding this many pieces or mirrors
}

data Rebalance {
  limit: Size?,  // move at most this many pieces or mirrors
}

Options is cli.Cli { pool as "POOL", command as "COMMAND" }

Restore is cli.Cli { to as "--to FOLDER" }

Init is cli.Cli {
  volume_size as "--volume-size SIZE", block_size as "--block-size SIZE"
}

fn parse_size(text: Str) -> ByteCount {
  bytes = settings.SizeBase.decimal.parse_size(text) else 0
  ByteCount.of(bytes) else fail cli.invalid("stripes", "{text} isn't a size, such as 500M or 2T")
}

fn parse_drive(text: Str) -> Drive {
  (name, capacity) = text.cut('=')
  Drive {
    name,
    capacity: if capacity is some(size) and size != "none" { parse_size(size) } else { none },
  }
}

fn Init.settings(self) -> Settings {
  Settings {
    code: Code { data: @data, parity: @parity },
    volume_size: parse_size(@volume_size),
    block_size: parse_size(@block_size),
  }
}

// Its answer could be wrong if the catalog had missed a photo or a rename.
spec fn speaks_for_a_wedding(command: Command) -> Bool {
  match command {
    :report | :list(_) | :restore(_, _, _) => true
    :init(_, _) | :add(_, _) | :seal | :scrub | :repair(_) | :rebalance(_) => false
    :rename(_, _) | :add_drive(_) | :retire(_) | :drives => false
  }
}

const out_of_date = "so many drives are missing that the catalog may be out of date"

// Runs a command that only reads. An older catalog may lack photos, or have another wedding under a
// name. So a command that `needs_newest` still answers from a doubtful one, but doesn't succeed. A
// drive that leaves meanwhile counts as missing too.
fn read_pool<E>(root: Path, needs_newest: Bool, command: fn(Pool) -> Bool fails E) -> Bool {
  var opened = pool.open_to_read(root)
  was_newest = opened.has_newest_catalog()
  if not was_newest { warn(out_of_date) }
  is_well = command(opened)
  opened.drop_departed()
  if not needs_newest { return is_well }

  is_newest = opened.has_newest_catalog()
  if was_newest and not is_newest { warn(out_of_date) }
  is_well and was_newest and is_newest
}

// Returns false if the command has told the user of something that needs attention.
fn run(root: Path, command: Command) -> Bool {
  claim if succeeds and result and speaks_for_a_wedding(command) {
    any pool.open_to_read(_) returned opened { opened.has_newest_catalog() }
  }

  match command {
    :init(drives, init) => {
      roster.init(root, init.settings(), drives.map(text => parse_drive(text)))
      true
    }
    :add(wedding, paths) => adding.add(pool.open_to_change(root), wedding, paths)
    :rename(from, to) => {
      renaming.rename(pool.open_to_change(root), from, to)
      true
    }
    :seal => sealing.seal_all(pool.open_to_change(root))
    :restore(wedding, photos, restore) => read_pool(root, needs_newest: true, opened => {
      restoring.restore(opened, wedding, photos, restore.to.path())
    })
    :scrub => scrubbing.scrub(pool.open_to_change(root))
    :repair(repair) => repairing.repair(pool.open_to_change(root), repair.limit)
    :rebalance(rebalance) => {
      rebalancing.rebalance(pool.open_to_change(root, needs_every_drive: true), rebalance.limit)
    }
    :report => read_pool(root, needs_newest: true, opened => report.print_weddings(opened))
    :list(wedding) => read_pool(root, needs_newest: true, opened => {
      report.print_photos(opened, wedding)
      true
    })
    :add_drive(text) => {
      roster.add_drive(root, parse_drive(text), keeps_capacity: not text.has('='))
      true
    }
    :retire(drives) => {
      roster.retire(root, drives)
      true
    }
    :drives => read_pool(root, needs_newest: false, opened => {
      report.print_drives(opened)
      true
    })
  }
}

// init and add-drive may find that another command has reached a blank drive first. Waiting for it
// while holding other drives could deadlock, so the run lets go of them all and begins again.
fn run_in_turn(root: Path, command: Command) -> Bool {
  loop {
    return run(root, command) catch drive.Overtaken(_) { continue }
  }
}

fn main() -> u8 {
  options = cli.read<Options>("stripes") catch e { return cli.report(e) }
  is_well = run_in_turn(options.pool.path(), options.command) catch e {
    match e {
      cli.Error(usage) => return cli.report(usage)
      Refusal(refusal) => warn(refusal.message)
      io.Error(cause) => warn(cause.unquoted())
      catalog.UnknownFormat(unknown) => warn("{unknown}")
    }

    false
  }

  if is_well { 0 } else { 1 }
}
