// Finding the photos in the files and folders that the user names.
import cli
import io

// A photo's name is its file's, or its path below the folder that was named.
pub type Source { pub name: Text, pub path: Path }

// Calls `skip` for whatever is left out, so that nobody takes it to be stored.
pub fn gather(named: [cli.File], skip: fn(io.Error)) -> List<Source> {
  var sources = List<Source>()
  for each in named {
    path = each.path()
    {
      stat = io.stat(path) else fail io.error(path, :missing)
      if stat.kind is :file {
        (before, after) = each.text().cut_last('/')
        sources.push(Source { name: after else before, path })
        continue
      }

      sources.append(gather_below(path, "", skip).sorted_by(source => source.name[..]))
    } catch cause {
      skip(cause)
    }
  }

  sources
}

// This looks up each name itself, since io.walk drops one that a damaged card lists but can't find.
fn gather_below(folder: Path, prefix: Str, skip: fn(io.Error)) -> List<Source> {
  var sources = List<Source>()
  for name in io.list_names(folder) {
    path: Path = "{folder}/{name}"
    {
      stat = io.stat_no_follow(path) else fail io.error(path, :missing)
      match stat.kind {
        :file => sources.push(Source { name: "{prefix}{name}", path })
        :folder => sources.append(gather_below(path, "{prefix}{name}/", skip))
        else => fail io.error(path, :not_file)
      }
    } catch cause {
      skip(cause)
    }
  }

  sources
}
