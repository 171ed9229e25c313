// Finds out whether writes would be denied, without changing any file.
import io
import system { FsError, OpenFile }
import unix { FileControl, FileInfo }

// Returns why this user can't make files in a subfolder, or for "", in the folder itself. Any other
// trouble, such as its being missing, is left to the write.
pub fn denial_in(folder: io.Folder, path: Str) -> FsError? {
  claim never uses files except [files.read, FileControl.check_write_access_in]

  answer = if path.is_empty() {
    FileControl.check_write_access_in(folder.handle, [], false)
  } else {
    subfolder = folder.subfolder(path) catch _ { return none }
    FileControl.check_write_access_in(subfolder.handle, [], false)
  }

  if answer is :failed(reason) and reason is :denied | :read_only { reason } else { none }
}

// Whether a file can't be replaced even in a folder that's writable, as when it's someone else's
// and the folder is sticky. Linux's rmdir checks that before it finds that this isn't a folder.
pub fn is_pinned(folder: OpenFile, name: Str) -> Bool {
  claim never uses files except [FileControl.remove_folder_in]

  FileControl.remove_folder_in(folder, system.raw_name_bytes(name)) is :failed(:denied)
}

data Abandoned {}

// Fails as saving this file would, as far as that shows before its new contents are written.
pub fn rehearse_save(file: Path) fails io.Error {
  claim io.save_with never returned _
  claim never uses files except [files.read, io.save_with, FileInfo.open_parent, is_pinned]

  io.save_with(file, _ => fail Abandoned {}) catch Abandoned(_) {}

  // A link stays where it is, so its own folder doesn't matter.
  if io.stat_no_follow(file)?.kind is some(:file)
      and FileInfo.open_parent(file, :manage) is :ok(folder) {
    text: Text = "{file}"
    if is_pinned(folder, text.cut_last('/').1 else text) { fail io.error(file, :denied) }
  }
}
