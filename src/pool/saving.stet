// Saving the catalog, and then tidying away the files that it no longer lists.
part of pool

// The catalog has to survive as many failures as the photos do.
fn Pool.copies_needed(self) -> Int {
  min(@catalog.settings.mirrors(), @catalog.drives_in_service())
}

// Saves the catalog on every drive that takes it, and fails if too few do.
fn Pool.save_catalog(edit self) {
  // It only succeeds once more drives have it than may fail, or all of those that are in service.
  claim if succeeds {
    io.Folder.save.calls.count(call => call.result is not none) >= min(
      @catalog.settings.code.parity + 1,
      @catalog.drives.count(each => each.retired_after is none),
    )
  }

  claim @keeps_items(old self, none)

  saved = @catalog.to_copy()
  @catalog_bytes = saved.size

  var written = 0
  for name in @attached.keys() {
    invariant written == io.Folder.save.calls.count(call => call.result is not none)

    if not @is_writable(name) { continue }
    @drives.save_catalog(name, saved) catch e {
      @stop_writing_to(name, e.unquoted())
      continue
    }

    written += 1
  }

  @catalog_copies = written
  if written < @copies_needed() {
    fail Refusal {
      message: "the catalog reached {written} of the {@copies_needed()} drives it needs",
    }
  }
}

// Saves the catalog, and only then removes the files that it no longer lists: the mirrors of sealed
// photos, parts that were rebuilt elsewhere, and what a failed run left behind. Spares stay for as
// long as they're needed.
pub fn Pool.commit(edit self) {
  claim if succeeds {
    Pool.save_catalog returned _ and @catalog.version > (old @catalog).version
  }

  claim before Pool.sweep(_, _) { Pool.save_catalog returned _ }
  claim @keeps_items(old self, none)

  @catalog.version = copies.next_version(@catalog)
  @save_catalog()
  for name in @attached.keys() {
    @sweep(name) catch e { warn("drive {name} can't be tidied: {e.unquoted()}") }
  }
}

// Commits a change that mustn't happen if it's refused. One drive with the new catalog would be
// enough to make it the newest, so each that took it gets back `was`, the last to be committed.
pub fn Pool.commit_or_undo(edit self, was: Catalog) {
  claim succeeds == (Pool.commit returned _)
  claim never uses files except [files.read, Pool.commit, Pool.save_catalog]

  tried = @attached.keys().filter(name => @is_writable(name))
  @commit() catch refusal {
    // Even a save that failed may have replaced the file.
    saved = was.to_copy()
    reached = tried.filter(name => (@drives.read_catalog(name) != saved) catch _ { true })
    for name in reached { @attached[name].is_writable = true }
    @catalog = was
    @save_catalog() catch _ {}  // It only has to reach the drives that took the change.
    stuck = reached.filter(name => not @is_writable(name))
    ending = if stuck.is_empty() {
      "so the change wasn't made"
    } else {
      "and couldn't be taken back off {stuck.join(", ")}, so the change may have been made"
    }

    fail Refusal { message: "{refusal.message}, {ending}" }
  }
}

// Returns the files that tidying leaves on a drive.
fn Pool.files_to_keep(self, name: Str) -> Set<Text> {
  claim every file: Text { result.has(file) == @keeps_file(name, file) }

  var files = @catalog.files_on(name)
  if @attached.get(name) is some(attached) and attached.spares.is_empty() { return files }
  for at, item in @catalog.items {
    invariant every file: Text {
      files.has(file)
        == (@catalog.lists(name, file) or @has_needed_spare(name, @catalog.items[..at], file))
    }

    if not @needed_from(name, item).is_empty() { files.add(item.file_name()) }
  }

  files
}

spec fn Pool.keeps_file(self, name: Str, file: Text) -> Bool {
  @catalog.lists(name, file) or @has_needed_spare(name, @catalog.items, file)
}

fn Pool.sweep(edit self, name: Str) {
  // No file is removed from a drive that the catalog expects it on.
  claim before Drives.remove_part(_, from, file) {
    every item in (old @catalog).items {
      not (item.spread.uses_drive(from) and item.file_name() == file)
    }
  }

  // Nor is a spare whose replacement is missing or marked as damaged.
  claim before Drives.remove_part(_, from, file) { not (old self).keeps_file(from, file) }

  // It tries to remove every other, whichever of them it fails on.
  claim after Drives.list_part_names(_, _) returned files {
    every file in files {
      (old self).keeps_file(name, file) or Drives.remove_part(_, name, file) called
    }
  }

  claim @keeps_items(old self, none)

  wanted = @files_to_keep(name)
  edit attached = @attached.get(name) else panic("only attached drives are swept")
  var failure: io.Error? = none
  files = @drives.list_part_names(name)
  for at, file in files {
    invariant every done in files[..at] {
      wanted.has(done) or Drives.remove_part(_, name, done) called
    }

    if wanted.has(file) { continue }
    @drives.remove_part(name, file) catch cause {
      failure = failure else cause
      continue
    }

    _ = attached.files.swap_remove(file)
  }

  if failure is some(first) { fail first }
}
