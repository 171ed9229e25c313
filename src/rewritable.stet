// Reads the work file for a save, and decides whether that save will be able to rewrite it.
import cli
import file_changes { Snapshot }
import io
import unix { FileInfo }
import ./access { Setback }

// A save couldn't rewrite this work file, however often it was run.
pub data NotRegularFile { name: Text }
pub data NotRewritable { cause: io.Error }

// Returns the file as it is now, and its text. A stream is refused first, since reading one may
// wait.
pub fn read(file: cli.File) -> (Snapshot, Text) {
  if is_stream(file) { fail NotRegularFile { name: file.text() } }

  path = file.path()
  snapshot = file_changes.snapshot(path)
  bytes = snapshot.bytes else fail io.error(path, :missing)
  text: Text = bytes.utf8() else fail io.error(path, :not_utf8)
  rehearse_save(path) catch cause {
    // Saving a file, unlike making a folder, is busy while another program updates it. That passes.
    if access.is_disk_trouble(cause) or cause.reason is :busy { fail Setback { cause } }
    fail NotRewritable { cause }
  }

  (snapshot, text)
}

// Whether it's a pipe, a socket or a device, or names a descriptor. One that the shell opened from
// a regular file looks just like a link to that file, so only its name gives it away.
fn is_stream(file: cli.File) -> Bool {
  name = file.text()
  name == "/dev/stdin"
    or name.starts_with("/dev/fd/")
    or name.starts_with("/proc/self/fd/")
    or (io.stat(file.path()) is some(stat) and stat.kind is not :file | :folder)
}

data Abandoned {}

// Fails as saving this file would, as far as that shows before its new contents are written.
fn rehearse_save(file: Path) fails io.Error {
  claim io.save_with never returned _
  claim never uses files except [
    files.read,
    io.save_with,
    FileInfo.open_parent,
    access.is_irreplaceable,
  ]

  io.save_with(file, _ => fail Abandoned {}) catch Abandoned(_) {}

  // A link stays where it is, so its own folder doesn't matter.
  if io.stat_no_follow(file)?.kind is some(:file)
      and FileInfo.open_parent(file, :manage) is :ok(folder) {
    text: Text = "{file}"
    if access.is_irreplaceable(folder, text.cut_last('/').1 else text) {
      fail io.error(file, :denied)
    }
  }
}
