// Reads a vault's files, and checks that they make up one whole history. It writes nothing.
import io
import json { Json }
import ./design { Id, Name }
import ./journal { Batch }
import ./layout { Head, Record, Save, SavedItem, head_path, item_path, record_path }
import ./sealed { Damaged }
import ./vault { Rejection, Revision, Vault, is_current }
import ./work_file

// `saves` is by the digest of each work file, and `last_checksum` is that of the last record.
pub data History { vault: Vault, saves: Map<Text, Save>, record_count: Size, last_checksum: Text }

pub fn is_vault(folder: io.Folder) -> Bool {
  [head_path, journal.journal_path, record_path(1)].any(path => folder.exists(path))
}

// Replays every record, so each revision is checked again. The journal overrides the other files.
pub fn replay(folder: io.Folder) -> History {
  claim if succeeds { is_current(result.vault) }

  pending = journal.pending(folder) else Batch {}
  (head, _) = read_file<Head>(folder, pending, head_path)
  record_count = head.record_count

  // With an old head, as from a partial restore, the next save would overwrite real revisions.
  if folder.exists(record_path(record_count + 1)) {
    fail Damaged { path: head_path, problem: "it's older than the changes" }
  }

  (records, last_checksum) = read_records(folder, pending, head)
  var vault = Vault(), saves = Map<Text, Save>(), removed = Set<Name>()
  for record in take records {
    path = record_path(record.number)
    match take record.event {
      :saved(save) => {
        for item in save.items {
          if item.outcome.is_reuse() { continue }
          load_revision(folder, pending, item, edit vault)
          if item.outcome is :split(from, _) { vault.add_origin(item.id.item, from) }
        }

        saves[save.work_digest] = save
      }
      :released(release) => if not vault.release(release.label, release.id) {
        fail Damaged { path, problem: "its label is taken, or its revision is missing" }
      }
      :removed(item) => if not vault.latest.has(item) or not removed.add(item) {
        fail Damaged { path, problem: "its item is missing, or was removed already" }
      }
    }
  }

  vault.remove(removed)
  if vault.find_lagging() is some(id) {
    fail Damaged { path: item_path(id), problem: "it doesn't use its members' latest revisions" }
  }

  check_nothing_is_lost(folder, vault, record_count)
  History { vault, saves, record_count, last_checksum }
}

// Returns the records in order, and the checksum of the last. They're read backward from the head,
// so that each is judged by a file that has passed, and the one that was swapped is named.
fn read_records(folder: io.Folder, pending: Batch, head: Head) -> (List<Record>, Text) {
  var records = List<Record>(), last_checksum = ""
  var witness: Text = head_path, vouched = copy head.last
  for number in reverse 1..=head.record_count {
    path = record_path(number)
    (record, checksum) = read_file<Record>(folder, pending, path)
    if record.number != number {
      fail Damaged { path, problem: "it holds change {record.number}" }
    }

    // An earlier build can't have carried on from a record that vouches for another.
    is_genuine = if vouched is none { record.previous is none } else { vouched == checksum }
    if not is_genuine { fail swapped(path, witness) }
    if records.is_empty() { last_checksum = checksum }
    (witness, vouched) = (path, copy record.previous)
    records.push(record)
  }

  records.reverse()
  (records, last_checksum)
}

fn swapped(path: Str, witness: Str) -> Damaged {
  Damaged { path, problem: "it isn't the file that {witness} vouches for" }
}

// A revision or a record that wasn't loaded shows that part of the history is missing, and that its
// numbers or labels could be given out again. Files with other names, such as link@1.bak, are fine.
fn check_nothing_is_lost(folder: io.Folder, vault: Vault, record_count: Size) {
  for name in names_in(folder, "items") {
    some((item, some(number))) = work_file.parse_title(name) else continue
    if not vault.revisions.has(Id { item, number }) {
      fail Damaged { path: "items/{name}", problem: "no change lists it" }
    }
  }

  for name in names_in(folder, "changes") {
    if name.parse_digits(10) is some(number) and number > record_count {
      fail Damaged { path: "changes/{name}", problem: "the head doesn't count it" }
    }
  }
}

fn names_in(folder: io.Folder, subfolder: Str) -> List<Text> {
  folder.list_names(subfolder) catch io.Error { reason: :missing, .. } { [] }
}

fn load_revision(folder: io.Folder, pending: Batch, item: SavedItem, edit vault: Vault) {
  path = item_path(item.id)
  (revision, checksum) = read_file<Revision>(folder, pending, path)
  if revision.id != item.id { fail Damaged { path, problem: "it holds {revision.id}" } }
  if item.checksum is some(vouched) and vouched != checksum { fail swapped(path, "its record") }
  vault.add(revision) catch Rejection(rejection) { fail Damaged { path, problem: "{rejection}" } }
}

// Returns what a file holds, and its checksum.
fn read_file<T: Json + Owned>(folder: io.Folder, pending: Batch, path: Str) -> (T, Text) {
  if pending.files.get(path) is some(contents) {
    if path != head_path and has_rival<T>(folder, path, contents) {
      fail swapped(path, "the journal")
    }

    return (sealed.decode<T>(path, contents), sealed.checksum(contents))
  }

  contents = folder.read(path) catch io.Error { reason: :missing, .. } {
    fail Damaged { path, problem: "it's missing" }
  }

  (sealed.decode<T>(path, contents), sealed.checksum(contents))
}

// Whether the folder has a whole file there that isn't `contents`. A crash can leave one of the
// journal's files missing, unreadable or in part, but only a restore can leave another.
fn has_rival<T: Json + Owned>(folder: io.Folder, path: Str, contents: [u8]) -> Bool {
  found = folder.read(path) catch _ { return false }
  if found == contents { return false }
  _ = sealed.decode<T>(path, found) catch _ { return false }
  true
}
