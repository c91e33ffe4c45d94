// Finding the photos in the files and folders that the user names.
import cli
import io

// A photo's name is its file's, or its path below the folder that was named.
pub type Source { pub name: Text, pub path: Path }

// Calls `skip` for whatever is left out, so that nobody takes it to be stored.
pub fn gather(named: [cli.File], skip: fn(io.Error)) -> List<Source> {
  var sources = List<Source>()
  for each in named {
    path = each.path()
    {
      stat = io.stat(path) else fail io.error(path, :missing)
      if stat.kind is :file {
        (before, after) = each.text().cut_last('/')
        sources.push(Source { name: after else before, path })
        continue
      }

      for entry in io.walk(path, enter: _ => true, on_failure: (_, cause) => skip(cause)) {
        if entry.stat.kind is :file {
          sources.push(Source { name: entry.name, path: entry.path })
        } else if entry.stat.kind is not :folder {
          skip(io.error(entry.path, :not_file))
        }
      }
    } catch cause {
      skip(cause)
    }
  }

  sources
}
