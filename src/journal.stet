// Writes several files in a folder, so that all of them are written or none is.
//
// Their whole contents first go into one file, the journal, and the rename that gives it its name
// is the moment of the commit. The files are then written from it and synced, and it's removed. So
// a journal that's found later is complete, and overrides whatever state its files were left in.
//
// Callers hold the folder's lock: exclusive to commit or recover, and shared for `pending`.
import io
import json { Json }
import ./access
import ./sealed

pub const journal_path = "journal"
pub const draft_path = "journal.draft"
const read_only = 0o444

// The contents of each file, by its path in the folder.
pub data Batch { files: Map<Text, Text> = Map() }
pub Batch is Json { is_saved = true }

// This user may not make one of the batch's writes, so none was made.
pub data Unwritable { cause: io.Error }

// Writing the journal failed. If it was only the last sync, the batch is committed all the same.
pub data Unconfirmed { cause: io.Error }

// The batch is committed, but its files aren't all in place until `recover` succeeds.
pub data Unfinished { cause: io.Error }

// Call `recover` first, since this replaces any journal that's there.
pub fn commit(folder: io.Folder, batch: Batch) fails Unwritable | Unconfirmed | Unfinished {
  // No file is touched until the journal with that very batch is durable.
  claim before install(_, installed) {
    last write_journal returned _ and identical(installed, batch)
  }

  claim before write_journal(_, written) { identical(written, batch) }

  // The journal is only removed once every file is written in full and durable.
  claim before retire(_) { install returned _ and is_in_place(batch) }
  claim if succeeds { install returned _ and is_in_place(batch) }
  claim never uses files except [check_access, write_journal, install, retire]

  check_access(folder, batch)
  write_journal(folder, batch) catch cause { fail Unconfirmed { cause } }
  {
    install(folder, batch)
    retire(folder)
  } catch cause {
    fail Unfinished { cause }
  }
}

// Each file has been written, and synced along with the folders that hold its name.
spec fn is_in_place(batch: Batch) -> Bool {
  (every path, contents in batch.files {
    write_unsynced(path: path, contents: contents) returned _
  }) and any io.Folder.sync_all(_, synced) returned _ { covers(synced, batch) }
}

spec fn covers(synced: [Text], batch: Batch) -> Bool {
  synced.has("") and every path, _ in batch.files {
    synced.has(path)
      and if path.cut('/') is (subfolder, some(_)) { synced.any(name => name == subfolder) }
  }
}

// Returns a batch that's committed, but may not be in place.
pub fn pending(folder: io.Folder) -> Batch? {
  claim never uses files except [files.read]
  claim if succeeds and result is none {
    any io.Folder.read(_, path) failed e { path == journal_path and e.reason is :missing }
  }

  contents = folder.read(journal_path) catch io.Error { reason: :missing, .. } { return none }
  sealed.decode<Batch>(journal_path, contents)
}

// Finishes a commit that was interrupted, and returns whether there was one. Everything is written
// again, even the journal, because after a failed sync a file can read well and not be on the disk.
pub fn recover(folder: io.Folder) -> Bool {
  // A journal that's found is committed again as it is, and is never just thrown away.
  claim before commit(_, again) {
    last pending returned some(found) and identical(found, again)
  }

  claim if succeeds { last pending returned none or commit returned _ }
  claim never uses files except [files.read, discard_draft, commit]

  batch = pending(folder) else {
    discard_draft(folder)
    return false
  }

  commit(folder, batch) catch Unconfirmed(e) { fail Unfinished { cause: e.cause } }
  true
}

fn discard_draft(folder: io.Folder) {
  claim before io.Folder.remove(_, removed) { removed == draft_path }
  claim never uses files except [files.read, io.Folder.remove]

  if folder.exists(draft_path) { folder.remove(draft_path) }
}

// Otherwise a journal could be committed that its writer can never finish.
fn check_access(folder: io.Folder, batch: Batch) fails Unwritable {
  claim never uses files except [access.denial_in, access.is_irreplaceable]

  for path in [""] + subfolders_of(batch) {
    if access.denial_in(folder, path) is some(reason) {
      fail Unwritable { cause: folder.error(path, reason) }
    }
  }

  for name in [journal_path] + batch.files.keys().filter(path => subfolder_of(path) is none) {
    if access.is_irreplaceable(folder.handle, name) {
      fail Unwritable { cause: folder.error(name, :denied) }
    }
  }
}

fn write_journal(folder: io.Folder, batch: Batch) {
  claim if succeeds { io.Folder.rename(to: journal_path, durable: true) returned _ }

  // What gets that name is the whole batch, and no other file is touched.
  claim before io.Folder.rename(_, from, to) {
    to == journal_path and write_unsynced(path: from, contents: sealed.encode(batch)) returned _
  }

  claim before write_unsynced(_, path, _) { path == draft_path and write_unsynced never called }
  claim never uses files except [write_unsynced, io.Folder.rename]

  write_unsynced(folder, draft_path, sealed.encode(batch))
  folder.rename(draft_path, journal_path, durable: true)
}

fn install(folder: io.Folder, batch: Batch) {
  claim after write_unsynced(_, _, _) returned _ { fails or io.Folder.sync_all returned _ }
  claim if succeeds { is_in_place(batch) }

  // It writes nothing but the batch, and nothing after the sync.
  claim before write_unsynced(_, path, contents) {
    batch.files.get(path) == contents and io.Folder.sync_all never called
  }

  claim never uses files except [io.Folder.make_folders, write_unsynced, io.Folder.sync_all]

  paths = batch.files.keys()
  subfolders = subfolders_of(batch)
  for subfolder in subfolders { folder.make_folders(subfolder, durable: false) }
  for path, contents in batch.files { write_unsynced(folder, path, contents) }
  folder.sync_all(paths + subfolders + [""])
}

fn retire(folder: io.Folder) {
  claim before io.Folder.remove(_, removed) { removed == journal_path }
  claim never uses files except [io.Folder.remove]

  folder.remove(journal_path)
}

fn subfolders_of(batch: Batch) -> List<Text> {
  claim every path, _ in batch.files {
    if path.cut('/') is (subfolder, some(_)) { result.any(name => name == subfolder) }
  }

  Set.of(batch.files.keys().filter_map(path => subfolder_of(path))).keys()
}

fn subfolder_of(path: Str) -> Text? {
  (subfolder, some(_)) = path.cut('/') else return none
  subfolder
}

// The files are read-only, so that an editor won't change one by accident.
fn write_unsynced(folder: io.Folder, path: Str, contents: Str) {
  // It touches only that file, and leaves just `contents` in it.
  claim before io.Folder.remove(_, removed) { removed == path }
  claim before io.Folder.create_new(_, created) { created == path }
  claim before io.File.add(_, added) { added == contents.bytes and io.File.add never called }
  claim if succeeds { io.File.add returned _ and io.File.close returned _ }
  claim never uses files except [io.Folder.remove, io.Folder.create_new, io.File.add, io.File.close]

  folder.remove(path, durable: false)
  file = folder.create_new(path, replacing: none, mode: read_only)
  file.add(contents)
  file.close()
}
