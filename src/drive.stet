// The files on a drive. A drive is a folder in the pool's folder, and the one called NAME has:
//
//     NAME.stripes/catalog
//     NAME.stripes/parts/mirror-000012
//     NAME.stripes/parts/volume-000003
//
// The name is repeated so that neither an empty mount point nor some other drive that's mounted
// there can pass for this one.
import io
import unix { FileInfo }
import ./messages { Refusal }

fn own_folder(root: Path, name: Str) -> Path { "{root}/{name}/{name}.stripes" }

fn parts_folder(root: Path, name: Str) -> Path { "{own_folder(root, name)}/parts" }

pub fn catalog_path(root: Path, name: Str) -> Path { "{own_folder(root, name)}/catalog" }

pub fn part_path(root: Path, name: Str, file: Str) -> Path { "{parts_folder(root, name)}/{file}" }

// Returns the size of each mirror and piece, by its file's name.
pub fn list_parts(root: Path, name: Str) -> Map<Text, Int> {
  files = io.list(parts_folder(root, name)).filter(entry => entry.stat.kind is :file)
  Map.of(files, entry => (entry.name, entry.stat.size))
}

pub fn list_part_names(root: Path, name: Str) -> List<Text> {
  io.list_names(parts_folder(root, name))
}

// If a power cut brings the file back, it's just removed again.
pub fn remove_part(root: Path, name: Str, file: Str) {
  io.remove(part_path(root, name, file), durable: false)
}

// Returns the bytes that the file system has free, or none if it doesn't say.
pub fn available_bytes(root: Path, name: Str) -> Int? {
  folder = parts_folder(root, name)
  match FileInfo.disk_space(folder) {
    :ok(space) => if space.total == 0 { none } else { space.available }
    :failed(reason) => fail io.error(folder, reason)
  }
}

// Makes an existing folder ready for use as a drive. Parts that the catalog doesn't list get
// removed, so a drive that's new to the pool mustn't have any.
pub fn prepare(root: Path, name: Str, is_new: Bool) {
  if not io.list_names(root).has(name) {
    fail Refusal { message: "there's no folder called {name} in the pool's folder" }
  }

  for entry in io.list_names("{root}/{name}") {
    if entry.strip_suffix(".stripes") is some(other) and other != name {
      fail Refusal { message: "the folder {name} already holds the drive {other}" }
    }
  }

  io.make_folders(own_folder(root, name))
  io.make_folders(parts_folder(root, name))
  if is_new and not list_parts(root, name).is_empty() {
    fail Refusal { message: "the folder {name} already holds photos" }
  }
}

pub data WriteFailed { drive: Text, why: Text }

// A part that's being written. It only takes its name once it's whole, so the damaged part that it
// may replace can be read until then.
pub type Draft { drive: Text, file: io.File, draft_path: Path, final_path: Path }

pub fn Draft.new(root: Path, drive: Str, file_name: Str) -> Draft {
  draft_path = part_path(root, drive, "{file_name}.draft")
  file = {
    io.remove(draft_path, durable: false)
    io.create_new(draft_path, replacing: none)
  } catch cause {
    fail WriteFailed { drive, why: cause.unquoted() }
  }

  Draft { drive, file, draft_path, final_path: part_path(root, drive, file_name) }
}

pub fn Draft.add(self, bytes: [u8]) {
  @file.add(bytes) catch cause { fail WriteFailed { drive: @drive, why: cause.unquoted() } }
}

// The part is durable when this returns.
pub fn Draft.finish(self) {
  {
    @file.sync()
    io.rename(@draft_path, @final_path)
  } catch cause {
    fail WriteFailed { drive: @drive, why: cause.unquoted() }
  }
}
