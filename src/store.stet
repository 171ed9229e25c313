// Applies saves, releases and removals to a vault, and commits their files through the journal.
import io
import ./access { Setback }
import ./audit { Saving, loses_no_work, makes_no_twin, spares_mates, spares_others }
import ./design { Id, Name }
import ./history { History, is_vault }
import ./journal { Batch }
import ./layout {
  Event, Head, Record, Release, Save, checksum_of, head_path, item_path, item_paths_differ,
  record_path,
}
import ./plan { Step }
import ./sealed { Damaged }
import ./vault { Revision, Revisions, Vault, is_current, is_unused }
import ./work_file { Drafts }

pub type Store {
  pub readonly vault: Vault = Vault(),
  // Whether its disk takes names that differ only in case for one file.
  pub readonly ignores_case: Bool = false,
  saves: Map<Text, Save> = Map(),
  record_count: Size = 0,
  last_checksum: Text = "",
  // The files for the changes that have been made since it was loaded.
  unwritten: Batch = Batch {},
  // What it had when it was loaded.
  loaded: ProofOnly<Revisions> = proof_only(Map()),
  loaded_count: ProofOnly<Size> = proof_only(0),
}
  // Each revision has reached every assembly that uses its item.
  claim is_current(@vault)
  // The batch has every revision that's been added, and names no file of one that was loaded.
  claim every id, _ in @loaded { @vault.revisions.has(id) }
  claim has_new_revisions(@unwritten, @vault.revisions, @loaded)
  // The same goes for records, and its head counts them all.
  claim @loaded_count <= @record_count
  claim every number in 1..=@record_count {
    @unwritten.files.has(record_path(number)) == (number > @loaded_count)
  }
  claim @record_count == @loaded_count
    or @unwritten.files.get(head_path)
      == sealed.encode(Head { record_count: @record_count, last: @last_checksum })

spec fn has_new_revisions(batch: Batch, revisions: Revisions, loaded: Revisions) -> Bool {
  every id, revision in revisions {
    if loaded.has(id) {
      not batch.files.has(item_path(id))
    } else {
      batch.files.get(item_path(id)) == sealed.encode(revision)
    }
  }
}

pub type WrongFolder = not_a_vault | not_empty

// Makes an empty vault, unless there's a vault there already.
pub fn create(path: Path) {
  // It only succeeds once it has found a sound vault, or has made one where there was none.
  claim if succeeds {
    load returned _ or (is_vault returned false and journal.commit returned _)
  }

  claim before journal.recover(_) { load returned _ }

  // In a vault, it commits nothing but the journal that's there.
  claim before journal.commit(_, batch) {
    is_vault returned false
      or (last journal.pending returned some(found) and identical(found, batch))
  }

  // This syncs, so a failing disk can stop it after an earlier run has made the vault.
  folder = io.Folder.open_or_create(path) catch cause {
    if access.is_disk_trouble(cause) { fail Setback { cause } }
    fail cause
  }

  _lock = folder.lock()
  if is_vault(folder) {
    _ = load(folder)
    _ = journal.recover(folder)
    return
  }

  if folder.list_names().any(name => name != journal.draft_path) { fail WrongFolder.not_empty }
  var batch = Batch {}
  batch.files[head_path] = sealed.encode(Head { record_count: 0 })
  journal.commit(folder, batch)
}

// Returns the vault as of its last commit. It works for someone who may only read the folder.
pub fn view(path: Path) -> Store {
  folder = io.Folder.open_to_read(path)
  _lock = folder.lock(shared: true)
  if not is_vault(folder) { fail WrongFolder.not_a_vault }
  load(folder)
}

// Recovers the vault, and commits whatever `change` does to it, while other runs wait.
pub fn update<T: Owned, E>(path: Path, change: fn(edit Store) -> T fails E) -> T {
  // It takes the lock, loads and recovers in that order, and only succeeds once it has written. So
  // nothing is written to a damaged vault, even from its own journal.
  claim before load(_) { io.Folder.lock(shared: false) returned _ }
  claim before journal.recover(_) { load returned _ }
  claim before write(_, _) { journal.recover returned _ }
  claim if succeeds { write returned _ }

  folder = io.Folder.open_to_edit(path)
  _lock = folder.lock()
  if not is_vault(folder) { fail WrongFolder.not_a_vault }
  var store = load(folder)
  _ = journal.recover(folder)

  outcome = change(edit store)
  write(folder, store)
  outcome
}

fn load(folder: io.Folder) -> Store {
  claim if succeeds {
    identical(result.loaded, result.vault.revisions) and result.loaded_count == result.record_count
  }

  History { vault, saves, record_count, last_checksum } = take history.replay(folder)
  spec revisions = vault.revisions
  Store {
    vault,
    ignores_case: folder.exists(head_path.upper_ascii()),
    saves,
    record_count,
    last_checksum,
    loaded: proof_only(revisions),
    loaded_count: proof_only(record_count),
  }
}

fn write(folder: io.Folder, store: Store) {
  claim before journal.commit(_, batch) { identical(batch, store.unwritten) }
  claim if succeeds {
    store.unwritten.files.is_empty() or journal.commit returned _
  }

  // Whatever was loaded, it replaces no file but the head.
  claim before journal.commit(_, batch) {
    every path, _ in batch.files {
      path == head_path or io.Folder.exists(path: path) returned false
    }
  }

  if store.unwritten.files.is_empty() { return }
  for path, _ in store.unwritten.files {
    if path != head_path and folder.exists(path) {
      fail Damaged { path, problem: "no change lists it, and this one would replace it" }
    }
  }

  journal.commit(folder, store.unwritten)
}

pub fn Store.new() -> Store { Store {} }

pub fn Store.find_save(self, work_digest: Str) -> read Save? { @saves.get(work_digest) }

// `steps` are what the planner made of `drafts`. If they break a rule, that's a bug, and it panics.
pub fn Store.add_save(edit self, work_digest: Str, drafts: Drafts, steps: [Step]) -> Save {
  claim {
    done = Saving {
      vault: @vault,
      before: old @vault.latest,
      drafts,
      new_names: result.new_names(),
    }

    spares_others(done) and spares_mates(done) and loses_no_work(done) and makes_no_twin(done)
  }

  // The next record lists every revision that was added, which is how a load finds them.
  claim has_logged(self, old self, :saved(result))
  claim every id, _ in @vault.revisions {
    (old @vault).revisions.has(id)
      or any item in result.items { item.id == id and not item.outcome.is_reuse() }
  }

  before = copy @vault.latest
  for at, step in steps {
    invariant every id, _ in @vault.revisions {
      (old @vault).revisions.has(id)
        or any done in steps[..at] { done.revision.id == id and not done.outcome.is_reuse() }
    }

    invariant every id, _ in @loaded { @vault.revisions.has(id) }
    invariant has_new_revisions(@unwritten, @vault.revisions, @loaded)
    invariant has_same_records(@unwritten, old @unwritten)

    if step.outcome.is_reuse() { continue }
    @vault.add(step.revision) catch e { panic("the planner proposed a bad revision: {e}") }
    if step.outcome is :split(from, _) { @vault.add_origin(step.revision.id.item, from) }
    put_revision(edit @unwritten, step.revision)
  }

  if @vault.find_lagging() is some(id) { panic("the planner left {id} behind its members") }
  save = Save(work_digest, steps)
  new_names = save.new_names()
  saving = Saving { vault: @vault, before, drafts, new_names }
  if not saving.leaves_others_alone() { panic("the planner changed someone else's assembly") }
  if not saving.keeps_shared_mates() { panic("the planner dropped or loosened a shared mate") }
  if not saving.keeps_all_work() { panic("the planner undid or dropped someone's edit") }
  if not saving.reuses_what_it_can() { panic("the planner made an item that its family has") }
  @saves[work_digest] = save
  @log(:saved(save))
  save
}

// Returns false if the label is taken or the revision is unknown.
pub fn Store.add_release(edit self, label: Name, id: Id) -> Bool {
  claim if result { has_logged(self, old self, :released(Release { label, id })) }

  if not @vault.release(label, id) { return false }
  @log(:released(Release { label, id }))
  true
}

// Returns false if it isn't one of the vault's items, or an assembly uses it.
pub fn Store.add_removal(edit self, item: Name) -> Bool {
  claim result == ((old @vault).latest.has(item) and is_unused(old @vault, item))
  claim if result {
    @vault.removed.has(item) and has_logged(self, old self, :removed(item))
  } else {
    identical(self, old self)
  }

  // No other item's design or revision number changes, and nor does any release or family.
  claim identical(@vault.revisions, (old @vault).revisions)
  claim identical(@vault.releases, (old @vault).releases)
  claim identical(@vault.origins, (old @vault).origins)
  claim every other: Name {
    other == item or @vault.latest.get(other) == (old @vault).latest.get(other)
  }

  if not @vault.latest.has(item) or not @vault.users(item).is_empty() { return false }
  @vault.remove(Set.of([item]))
  @log(:removed(item))
  true
}

spec fn has_logged(now: Store, was: Store, event: Event) -> Bool {
  record = Record { number: now.record_count, event, previous: was.last_checksum }
  now.record_count == was.record_count + 1
    and now.unwritten.files.get(record_path(now.record_count)) == sealed.encode(record)
    and now.last_checksum == checksum_of(record)
}

fn Store.log(edit self, take event: Event) {
  @record_count += 1
  record = Record { number: @record_count, event, previous: @last_checksum }
  @last_checksum = checksum_of(record)
  put_record(edit @unwritten, record, Head { record_count: @record_count, last: @last_checksum })
}

fn put_revision(edit batch: Batch, revision: Revision) {
  claim batch.files.get(item_path(revision.id)) == sealed.encode(revision)
  claim every id: Id {
    id == revision.id or batch.files.get(item_path(id)) == (old batch).files.get(item_path(id))
  }

  claim has_same_records(batch, old batch)

  prove every id: Id { id == revision.id or item_path(id) != item_path(revision.id) } by {
    item_paths_differ(id, revision.id)
  }

  batch.files[item_path(revision.id)] = sealed.encode(revision)
}

spec fn has_same_records(a: Batch, b: Batch) -> Bool {
  a.files.get(head_path) == b.files.get(head_path) and every number: Int {
    a.files.get(record_path(number)) == b.files.get(record_path(number))
  }
}

fn put_record(edit batch: Batch, record: Record, head: Head) {
  claim batch.files.get(record_path(record.number)) == sealed.encode(record)
  claim batch.files.get(head_path) == sealed.encode(head)
  claim every number: Int {
    number == record.number
      or batch.files.get(record_path(number)) == (old batch).files.get(record_path(number))
  }

  claim every id: Id {
    batch.files.get(item_path(id)) == (old batch).files.get(item_path(id))
  }

  batch.files[record_path(record.number)] = sealed.encode(record)
  batch.files[head_path] = sealed.encode(head)
}
