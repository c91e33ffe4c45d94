// The files on the drives. A drive is a folder in the pool's folder, and the one called NAME has:
//
//     NAME.stripes/catalog
//     NAME.stripes/parts/mirror-000012
//     NAME.stripes/parts/volume-000003
//
// The name is repeated so that neither an empty mount point nor some other drive that's mounted
// there can pass for this one. A run opens those two folders once, and reaches every file through
// them, so it can't touch a drive that's swapped in later.
import io
import unix { FileInfo }
import ./messages { Refusal }

fn own_folder(root: Path, name: Str) -> Path { "{root}/{name}/{name}.stripes" }

fn parts_folder(root: Path, name: Str) -> Path { "{own_folder(root, name)}/parts" }

// An open folder, and the path that led to it. No other can get its `identity` while it's open.
type Held { folder: io.Folder, path: Path, identity: (Int, Int) }

fn Held.of(take folder: io.Folder, path: Path) -> Held {
  stat = folder.stat() else fail io.error(path, :missing)
  Held { folder, path, identity: (stat.device, stat.inode) }
}

fn Held.open(path: Path, is_read_only: Bool) -> Held {
  folder = if is_read_only { io.Folder.open_to_read(path) } else { io.Folder.open_to_edit(path) }
  Held.of(folder, path)
}

fn Held.is_in_place(self) -> Bool {
  io.stat(@path) is some(stat) and (stat.device, stat.inode) == @identity
}

// The drives that a run may use, which stay locked until this is dropped. `own` has their
// NAME.stripes folders, and `unopened` those that couldn't be opened or locked.
pub type Drives {
  root: Path,
  own: Map<Text, Held> = Map(),
  pub readonly unopened: Map<Text, io.Error> = Map(),
  parts: Map<Text, Held> = Map(),
  unopened_parts: Map<Text, io.Error> = Map(),
  locks: List<io.Lock> = [],
  root_lock: io.Lock? = none,
}

// Waits for a turn at every drive in the pool's folder. Readers share them.
pub fn Drives.hold(root: Path, is_read_only: Bool) -> Drives {
  var drives = Drives { root }
  _ = drives.open_others(is_read_only)
  drives.root_lock = io.lock("{root}/", shared: is_read_only)  // Earlier releases lock only this.
  drives.lock_all(is_read_only)

  // A command that this one waited for may have added a drive.
  while drives.open_others(is_read_only) { drives.lock_all(is_read_only) }
  for name in drives.names() {
    drives.parts[name] = Held.open(parts_folder(root, name), is_read_only) catch cause {
      drives.unopened_parts[name] = cause
      continue
    }
  }

  drives
}

// Opens the drives that it hasn't met yet, and returns true if there were any.
fn Drives.open_others(edit self, is_read_only: Bool) -> Bool {
  had = @own.size
  for name in io.list_names(@root) {
    if @own.has(name) or @unopened.has(name) { continue }
    @own[name] = Held.open(own_folder(@root, name), is_read_only) catch cause {
      if cause.reason is not :missing { @unopened[name] = cause }
      continue
    }
  }

  @own.size > had
}

// Every run starts with no drive locked, and takes them in one order. So no two can each have a
// drive that the other is waiting for.
fn Drives.lock_all(edit self, is_read_only: Bool) {
  @locks.clear()
  var locked = Set<(Int, Int)>()
  for name in @own.keys().sorted_by(name => @own[name].identity) {
    if locked.has(@own[name].identity) { continue }
    lock = @own[name].folder.lock(shared: is_read_only) catch cause {
      @unopened[name] = cause
      _ = @own.swap_remove(name)
      continue
    }

    @locks.push(lock)
    locked.add(@own[name].identity)
  }
}

pub fn Drives.names(self) -> List<Text> { @own.keys().sorted() }

// Whether a drive has been unplugged, or swapped for another, since the run opened it.
pub fn Drives.has_left(self, name: Str) -> Bool {
  (@own.get(name) is some(own) and not own.is_in_place())
    or (@parts.get(name) is some(parts) and not parts.is_in_place())
}

// Forgets the drives that have left, and returns their names. They stay locked.
pub fn Drives.forget_departed(edit self) -> List<Text> {
  departed = @names().filter(name => @has_left(name) catch _ { false })
  for name in departed {
    _ = @own.swap_remove(name)
    _ = @parts.swap_remove(name)
  }

  departed
}

// An open folder may still work once its drive has left, but nothing more should depend on that.
fn Drives.own_of(self, name: Str) -> read io.Folder {
  own = @own.get(name) else fail io.error(own_folder(@root, name), :missing)
  if @has_left(name) {
    fail io.Error { path: "{own.folder.name} (unplugged or swapped)", reason: :changed }
  }

  own.folder
}

fn Drives.parts_of(self, name: Str) -> read io.Folder {
  _ = @own_of(name)
  parts = @parts.get(name) else fail @unopened_parts[name]
  parts.folder
}

pub fn Drives.read_catalog(self, name: Str) -> List<u8> { @own_of(name).read("catalog") }

pub fn Drives.save_catalog(self, name: Str, saved: [u8]) { @own_of(name).save("catalog", saved) }

// Returns the size of each mirror and piece, by its file's name.
pub fn Drives.list_parts(self, name: Str) -> Map<Text, Int> {
  files = @parts_of(name).list().filter(entry => entry.stat.kind is :file)
  Map.of(files, entry => (entry.name, entry.stat.size))
}

pub fn Drives.list_part_names(self, name: Str) -> List<Text> { @parts_of(name).list_names() }

pub fn Drives.open_part(self, name: Str, file: Str) -> io.File { @parts_of(name).open(file) }

pub fn Drives.has_part(self, name: Str, file: Str) -> Bool {
  @parts_of(name).exists(file) catch _ { false }
}

// The run that gave a part its name may have been killed before that was durable.
pub fn Drives.sync_parts(self, name: Str) {
  @parts_of(name).sync() catch cause { fail WriteFailed { drive: name, why: cause.unquoted() } }
}

// If a power cut brings the file back, it's just removed again.
pub fn Drives.remove_part(self, name: Str, file: Str) {
  @parts_of(name).remove(file, durable: false)
}

// Returns the bytes that the file system has free, or none if it doesn't say.
pub fn Drives.available_bytes(self, name: Str) -> Int? {
  folder = parts_folder(@root, name)
  match FileInfo.disk_space(folder) {
    :ok(space) => if space.total == 0 { none } else { space.available }
    :failed(reason) => fail io.error(folder, reason)
  }
}

// Another command has reached a blank drive first. Waiting for it now would be out of turn, so the
// run has to let go of its drives, and begin again. If it `has_files`, it may have been swapped.
pub data Overtaken { has_files: Bool = false }

// Makes an existing folder ready for use as a drive. Parts that the catalog doesn't list get
// removed, so a drive that's new to the pool mustn't have any.
pub fn Drives.prepare(edit self, name: Str, is_new: Bool) {
  if not io.list_names(@root).has(name) {
    fail Refusal { message: "there's no folder called {name} in the pool's folder" }
  }

  mount = io.Folder.open_to_edit("{@root}/{name}")
  for entry in mount.list_names() {
    if entry.strip_suffix(".stripes") is some(other) and other != name {
      fail Refusal { message: "the folder {name} already holds the drive {other}" }
    }
  }

  if @unopened.get(name) is some(cause) { fail cause }
  if @own.has(name) {
    mount.sync()  // The run that made its folder may have been killed.
  } else {
    mount.make_folders("{name}.stripes")
    own = mount.subfolder("{name}.stripes")
    @locks.push(own.lock(wait: 0s) catch io.Error { reason: :busy, .. } { fail Overtaken {} })
    if not own.list_names().is_empty() { fail Overtaken { has_files: true } }
    @own[name] = Held.of(own, own_folder(@root, name))
  }

  if @parts.has(name) {
    @own_of(name).sync()
  } else {
    @own_of(name).make_folders("parts")
    @parts[name] = Held.of(@own_of(name).subfolder("parts"), parts_folder(@root, name))
  }

  if is_new and not @list_parts(name).is_empty() {
    fail Refusal { message: "the folder {name} already holds photos" }
  }
}

pub data WriteFailed { drive: Text, why: Text }

// A part that's being written. It only takes its name once it's whole, so the damaged part that it
// may replace can be read until then.
pub type Draft { drive: Text, folder: read io.Folder, file: io.File, final_name: Text }

pub fn Draft.new(drives: Drives, drive: Str, file_name: Str) -> Draft {
  {
    folder = drives.parts_of(drive)
    folder.remove("{file_name}.draft", durable: false)
    file = folder.create_new("{file_name}.draft", replacing: none)
    Draft { drive, folder, file, final_name: file_name }
  } catch cause {
    fail WriteFailed { drive, why: cause.unquoted() }
  }
}

pub fn Draft.add(self, bytes: [u8]) {
  @file.add(bytes) catch cause { fail WriteFailed { drive: @drive, why: cause.unquoted() } }
}

// The part is durable when this returns.
pub fn Draft.finish(self) {
  {
    @file.sync()
    @folder.rename("{@final_name}.draft", @final_name)
  } catch cause {
    fail WriteFailed { drive: @drive, why: cause.unquoted() }
  }
}
