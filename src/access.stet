// Finds out whether writes would be denied, without changing any file, and which failures may pass.
import io
import system { FsError, OpenFile }
import unix { FileControl }

// Returns why this user can't make files in a subfolder, or for "", in the folder itself. Any other
// trouble, such as its being missing, is left to the write.
pub fn denial_in(folder: io.Folder, path: Str) -> FsError? {
  claim never uses files except [files.read, FileControl.check_write_access_in]

  if path.is_empty() { return denial_of(folder) }
  denial_of(folder.subfolder(path) catch _ { return none })
}

fn denial_of(folder: io.Folder) -> FsError? {
  // With no name, and no tests of the file that has it, this asks about the folder alone.
  answer = FileControl.check_write_access_in(folder.handle, name: [], tests: false)
  if answer is :failed(reason) and reason is :denied | :read_only { reason } else { none }
}

// Whether a file can't be replaced even in a folder that's writable, as when it's someone else's
// and the folder is sticky. Linux's rmdir checks that before it finds that this isn't a folder.
pub fn is_irreplaceable(folder: OpenFile, name: Str) -> Bool {
  claim never uses files except [FileControl.remove_folder_in]

  FileControl.remove_folder_in(folder, system.raw_name_bytes(name)) is :failed(:denied)
}

// A command failed before it got to the vault, for a reason that may pass. It has saved nothing,
// but it may be the repeat of a run that did save before it met the same trouble.
pub data Setback { cause: io.Error }

// Whether the disk is full or failing. Unlike a denial, that may pass.
pub fn is_disk_trouble(error: io.Error) -> Bool { error.reason is :full | :other }
