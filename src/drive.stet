// The files on a drive. A drive is a folder in the pool's folder, and the one called NAME has:
//
//     NAME.stripes/catalog
//     NAME.stripes/parts/mirror-000012
//     NAME.stripes/parts/volume-000003
//
// The name is repeated so that neither an empty mount point nor some other drive that's mounted
// there can pass for this one.
import io
import unix { FileInfo }
import ./messages { Refusal }

fn own_folder(root: Path, name: Str) -> Path { "{root}/{name}/{name}.stripes" }

fn parts_folder(root: Path, name: Str) -> Path { "{own_folder(root, name)}/parts" }

pub fn catalog_path(root: Path, name: Str) -> Path { "{own_folder(root, name)}/catalog" }

pub fn part_path(root: Path, name: Str, file: Str) -> Path { "{parts_folder(root, name)}/{file}" }

// A drive's NAME.stripes folder, and what tells it from any other, by whichever path it's reached.
type Held { own: io.Folder, identity: (Int, Int) }

fn Held.of(take own: io.Folder) -> Held {
  stat = own.stat() else fail own.error("", :missing)
  Held { own, identity: (stat.device, stat.inode) }
}

// The drives that a run may use, which stay locked until this is dropped. `unopened` are the
// folders that may be drives, but couldn't be opened or locked.
pub type Drives {
  root: Path,
  held: Map<Text, Held> = Map(),
  pub readonly unopened: Map<Text, io.Error> = Map(),
  locks: List<io.Lock> = [],
  root_lock: io.Lock? = none,
}

// Waits for a turn at every drive in the pool's folder. Readers share them.
pub fn Drives.hold(root: Path, is_read_only: Bool) -> Drives {
  var drives = Drives { root }
  _ = drives.open_others(is_read_only)
  drives.root_lock = io.lock("{root}/", shared: is_read_only)  // Earlier releases lock only this.
  drives.lock_all(is_read_only)

  // A command that this one waited for may have added a drive.
  while drives.open_others(is_read_only) { drives.lock_all(is_read_only) }
  drives
}

// Opens the drives that it hasn't met yet, and returns true if there were any.
fn Drives.open_others(edit self, is_read_only: Bool) -> Bool {
  had = @held.size
  for name in io.list_names(@root) {
    if @held.has(name) or @unopened.has(name) { continue }
    @held[name] = Held.of(open_folder(own_folder(@root, name), is_read_only)) catch cause {
      if cause.reason is not :missing { @unopened[name] = cause }
      continue
    }
  }

  @held.size > had
}

fn open_folder(path: Path, is_read_only: Bool) -> io.Folder {
  if is_read_only { io.Folder.open_to_read(path) } else { io.Folder.open_to_edit(path) }
}

// Every run starts with no drive locked, and takes them in one order. So no two can each have a
// drive that the other is waiting for.
fn Drives.lock_all(edit self, is_read_only: Bool) {
  @locks.clear()
  var locked = Set<(Int, Int)>()
  for name in @held.keys().sorted_by(name => @held[name].identity) {
    if locked.has(@held[name].identity) { continue }
    lock = @held[name].own.lock(shared: is_read_only) catch cause {
      @unopened[name] = cause
      _ = @held.swap_remove(name)
      continue
    }

    @locks.push(lock)
    locked.add(@held[name].identity)
  }
}

pub fn Drives.names(self) -> List<Text> { @held.keys().sorted() }

// Returns the size of each mirror and piece, by its file's name.
pub fn list_parts(root: Path, name: Str) -> Map<Text, Int> {
  files = io.list(parts_folder(root, name)).filter(entry => entry.stat.kind is :file)
  Map.of(files, entry => (entry.name, entry.stat.size))
}

pub fn list_part_names(root: Path, name: Str) -> List<Text> {
  io.list_names(parts_folder(root, name))
}

// If a power cut brings the file back, it's just removed again.
pub fn remove_part(root: Path, name: Str, file: Str) {
  io.remove(part_path(root, name, file), durable: false)
}

// Returns the bytes that the file system has free, or none if it doesn't say.
pub fn available_bytes(root: Path, name: Str) -> Int? {
  folder = parts_folder(root, name)
  match FileInfo.disk_space(folder) {
    :ok(space) => if space.total == 0 { none } else { space.available }
    :failed(reason) => fail io.error(folder, reason)
  }
}

// Another command has reached a blank drive first. Waiting for it now would be out of turn, so the
// run has to let go of its drives, and begin again.
pub data Overtaken {}

// Makes an existing folder ready for use as a drive. Parts that the catalog doesn't list get
// removed, so a drive that's new to the pool mustn't have any.
pub fn Drives.prepare(edit self, name: Str, is_new: Bool) {
  if not io.list_names(@root).has(name) {
    fail Refusal { message: "there's no folder called {name} in the pool's folder" }
  }

  mount = io.Folder.open_to_edit("{@root}/{name}")
  for entry in mount.list_names() {
    if entry.strip_suffix(".stripes") is some(other) and other != name {
      fail Refusal { message: "the folder {name} already holds the drive {other}" }
    }
  }

  if @unopened.get(name) is some(cause) { fail cause }
  if @held.has(name) {
    mount.sync()  // The run that made its folder may have been killed.
  } else {
    mount.make_folders("{name}.stripes")
    own = mount.subfolder("{name}.stripes")
    @locks.push(own.lock(wait: 0s) catch io.Error { reason: :busy, .. } { fail Overtaken {} })
    if not own.list_names().is_empty() { fail Overtaken {} }
    @held[name] = Held.of(own)
  }

  io.make_folders(parts_folder(@root, name))
  if is_new and not list_parts(@root, name).is_empty() {
    fail Refusal { message: "the folder {name} already holds photos" }
  }
}

pub data WriteFailed { drive: Text, why: Text }

// A part that's being written. It only takes its name once it's whole, so the damaged part that it
// may replace can be read until then.
pub type Draft { drive: Text, file: io.File, draft_path: Path, final_path: Path }

pub fn Draft.new(root: Path, drive: Str, file_name: Str) -> Draft {
  draft_path = part_path(root, drive, "{file_name}.draft")
  file = {
    io.remove(draft_path, durable: false)
    io.create_new(draft_path, replacing: none)
  } catch cause {
    fail WriteFailed { drive, why: cause.unquoted() }
  }

  Draft { drive, file, draft_path, final_path: part_path(root, drive, file_name) }
}

pub fn Draft.add(self, bytes: [u8]) {
  @file.add(bytes) catch cause { fail WriteFailed { drive: @drive, why: cause.unquoted() } }
}

// The part is durable when this returns.
pub fn Draft.finish(self) {
  {
    @file.sync()
    io.rename(@draft_path, @final_path)
  } catch cause {
    fail WriteFailed { drive: @drive, why: cause.unquoted() }
  }
}
