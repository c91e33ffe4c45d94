// The names that a wedding has used, for photos and for the folders that they're in.
import ./catalog { Catalog, Digest, Photo }

pub type Album { pub readonly digests: Map<Text, Digest> = Map(), folders: Set<Text> = Set() }

pub fn Album.of(catalog: Catalog, wedding: Str) -> Album {
  var album = Album {}
  for item in catalog.items {
    for photo in item.photos_of(wedding) { album.add(photo) }
  }

  album
}

// For a/b/c, these are a and a/b.
fn folders_of(name: Str) -> List<Text> {
  var folders = List<Text>()
  for at, byte in name.bytes {
    if byte == '/' { folders.push(name[..at]) }
  }

  folders
}

pub fn Album.add(edit self, photo: Photo) {
  @digests[photo.name] = photo.digest
  @folders.extend(folders_of(photo.name))
}

// A file and a folder with one name couldn't both be restored.
pub fn Album.clashes_with(self, name: Str) -> Bool {
  @folders.has(name) or folders_of(name).any(folder => @digests.has(folder))
}
