import system { At, FakeDisk, FakeEnv, Fs }

with Fs, Disk, FileInfo, FileControl = FakeDisk.new()

// A damaged card, which lists this name but says that it's missing when it's looked up.
data DamagedCard { lost: Text }

DamagedCard is Fs {
  forward begin, read, write, list, prefetch, mkdir, mkdir_above, rename, remove

  fn list_with_stat(self, at: At) -> Fs.list_with_stat {
    answer = Fs.list_with_stat(at)
    if answer is :ok(entries) { :ok(entries.filter(entry => entry.name != @lost)) } else { answer }
  }

  fn stat_path(self, at: At) -> Fs.stat_path {
    if at is :path(path) and path.display().ends_with("/{@lost}") { return :failed(:missing) }
    Fs.stat_path(at)
  }
}

data Arguments { named: List<cli.File> }

Arguments is cli.Cli { named as "PATH" }

// Returns the names of the photos in the folder card, and the paths that were said to be left out.
fn gather_card() -> (List<Text>, List<Text>) {
  var skipped = List<Text>()
  with Env = FakeEnv { arguments: ["card"], trusts_arguments: true } {
    found = gather(cli.read<Arguments>("stripes").named, cause => skipped.push(cause.path))
    return (found.map(source => source.name), skipped)
  }
}

test "a photo that's listed but can't be found is said to be left out" {
  for name in ["1", "2", "3"] { Fs.files["card/{name}"] = [] }
  with Fs = DamagedCard { lost: "2" } { expect gather_card() == (["1", "3"], ["card/2"]) }
}

test "whichever file or folder can't be found, each photo is gathered or said to be left out" {
  photos: List<Text> = ["1", "a.b", "a/2", "a/b/3", "a/b/4", "c/5"]
  for name in photos { Fs.files["card/{name}"] = [] }
  lost = each(photos + ["a", "a/b", "c", "nothing"])
  with Fs = DamagedCard { lost: lost.cut_last('/').1 else lost } {
    (found, skipped) = gather_card()
    expect found == photos.filter(name => name != lost and not name.starts_with("{lost}/"))
    expect skipped == if found == photos { [] } else { ["card/{lost}"] }
  }
}
