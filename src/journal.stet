// Writes several files in a folder, so that all of them are written or none is.
//
// Their whole contents first go into one file, the journal, and the rename that gives it its name
// is the moment of the commit. The files are then written from it and synced, and it's removed. So
// a journal that's found later is complete, and overrides whatever state its files were left in.
//
// Callers hold the folder's lock: exclusive to commit or recover, and shared for `pending`.
import io
import json { Json }
import ./sealed

pub const journal_path = "journal"
pub const draft_path = "journal.draft"
const read_only = 0o444

// The contents of each file, by its path in the folder.
pub data Batch { files: Map<Text, Text> = Map() }
pub Batch is Json { is_saved = true }

// The batch is committed, but its files aren't all in place until `recover` succeeds.
pub data Unfinished { cause: io.Error }

// Call `recover` first, since this replaces any journal that's there.
pub fn commit(folder: io.Folder, batch: Batch) fails io.Error | Unfinished {
  // No file is touched until the journal with that very batch is durable.
  claim before install(_, installed) { last record returned _ and identical(installed, batch) }
  claim before record(_, recorded) { identical(recorded, batch) }

  // The journal is only removed once the files are durable.
  claim before retire(_) { install returned _ }
  claim if succeeds { install returned _ }
  claim never uses files except [record, install, retire]

  record(folder, batch)
  {
    install(folder, batch)
    retire(folder)
  } catch cause {
    fail Unfinished { cause }
  }
}

// Returns a batch that's committed, but may not be in place.
pub fn pending(folder: io.Folder) -> Batch? {
  claim never uses files except [files.read]

  contents = folder.read(journal_path) catch io.Error { reason: :missing, .. } { return none }
  sealed.decode<Batch>(journal_path, contents)
}

// Finishes a commit that was interrupted, and returns whether there was one. Everything is written
// again, even the journal, because after a failed sync a file can read well and not be on the disk.
pub fn recover(folder: io.Folder) -> Bool {
  batch = pending(folder) else {
    if folder.exists(draft_path) { folder.remove(draft_path) }
    return false
  }

  commit(folder, batch) catch Unfinished(unfinished) { fail unfinished.cause }
  true
}

fn record(folder: io.Folder, batch: Batch) {
  claim if succeeds { io.Folder.rename(to: journal_path, durable: true) returned _ }

  write_unsynced(folder, draft_path, sealed.encode(batch))
  folder.rename(draft_path, journal_path, durable: true)
}

fn install(folder: io.Folder, batch: Batch) {
  claim after write_unsynced(_, _, _) returned _ { fails or io.Folder.sync_all returned _ }

  paths = batch.files.keys()
  subfolders = Set.of(paths.filter_map(path => subfolder_of(path))).keys()
  for subfolder in subfolders { folder.make_folders(subfolder, durable: false) }
  for path, contents in batch.files { write_unsynced(folder, path, contents) }
  folder.sync_all(paths + subfolders + [""])
}

fn retire(folder: io.Folder) { folder.remove(journal_path) }

fn subfolder_of(path: Str) -> Text? {
  (subfolder, some(_)) = path.cut('/') else return none
  subfolder
}

// The files are read-only, so that an editor won't change one by accident.
fn write_unsynced(folder: io.Folder, path: Str, contents: Str) {
  folder.remove(path, durable: false)
  file = folder.create_new(path, replacing: none, mode: read_only)
  file.add(contents)
  file.close()
}
