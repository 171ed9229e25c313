import system { FakeDisk }

with Fs, Disk, FileInfo, FileControl = FakeDisk.new()

fn batch_of(version: Str) -> Batch {
  Batch { files: Map.of(["top", "a/one", "b/two"], path => (Text(path), "{version} {path}")) }
}

fn on_disk(folder: io.Folder) -> Batch {
  Batch { files: Map.of(batch_of("").files.keys(), path => (copy path, folder.read_text(path))) }
}

fn with_old_files() -> io.Folder {
  folder = io.Folder.open_or_create("vault")
  commit(folder, batch_of("old"))
  folder
}

test "a commit replaces its files, and leaves no journal" {
  folder = with_old_files()
  commit(folder, batch_of("new"))
  expect on_disk(folder) == batch_of("new")
  expect folder.list_names() == ["a", "b", "top"] and not recover(folder)
}

test "after a power cut at any point, recovery leaves all the old files or all the new" {
  _ = with_old_files()
  Disk.power_loss_after = each(0..32)
  is_committed = try_commit()
  Disk.restart(each(0..6))

  folder = io.Folder.open_to_edit("vault")
  _ = recover(folder)
  expect on_disk(folder) == batch_of("new")
    or (not is_committed and on_disk(folder) == batch_of("old"))
  expect folder.list_names() == ["a", "b", "top"]
}

test "a second power cut, during recovery, loses nothing either" {
  _ = with_old_files()
  Disk.power_loss_after = each(0..32)
  is_committed = try_commit()
  Disk.restart(each(0..3))
  Disk.power_loss_after = each(0..32)
  _ = recover(io.Folder.open_to_edit("vault")) catch _ { false }
  Disk.restart(each(0..3))

  folder = io.Folder.open_to_edit("vault")
  _ = recover(folder)
  expect on_disk(folder) == batch_of("new")
    or (not is_committed and on_disk(folder) == batch_of("old"))
  expect folder.list_names() == ["a", "b", "top"]
}

// Returns whether the caller was told that the batch is committed.
fn try_commit() -> Bool {
  commit(io.Folder.open_to_edit("vault"), batch_of("new")) catch e { return e is Unfinished(_) }
  true
}

test "a damaged journal is reported, and nothing is written from it" {
  folder = with_old_files()
  folder.save(journal_path, sealed.encode(batch_of("new")).replace("new top", "now top"))
  expect recover(folder) fails sealed.Damaged { path: "journal", .. }
  expect on_disk(folder) == batch_of("old")
}
