// What the commands do to a vault that's in memory. Nothing here touches a file.
import ./audit { Saving, loses_no_work }
import ./design { Id, Name }
import ./layout { Save }
import ./plan { Step }
import ./report
import ./rerun { has_every_edit }
import ./sealed
import ./store { Store }
import ./vault { Vault }
import ./work_file { Drafts }

// `work_text` is the work file as it should be afterward, with its new names and revisions.
pub data Saved { status: Status, report: Text, work_text: Text, new_names: Map<Name, Name> }
pub type Status = saved | saved_before | unchanged

pub type BadTarget = unknown(Text) | two_revisions(Id, Id)

// A command or a work file names an item that was removed.
pub data Removed { item: Name }

pub data StillUsed { item: Name, users: List<Name> }

pub data LabelTaken { label: Name, id: Id }

// A new item would have the same files as another, on a disk that ignores case.
pub data CaseCollision { item: Name, other: Name }

pub fn save(edit store: Store, work_text: Str) -> Saved {
  // The save is audited against the designer's own file.
  claim before Store.add_save(_, _, audited, _) {
    any work_file.parse(text) returned parsed { text == work_text and identical(parsed, audited) }
  }

  // The file is rewritten even if there's nothing to save, so then it has no edit to lose.
  claim if succeeds and result.status is :unchanged {
    any work_file.parse(text) returned drafts {
      text == work_text and loses_no_work(Saving {
        vault: store.vault,
        before: store.vault.latest,
        drafts,
        new_names: result.new_names,
      })
    }
  }

  // The same goes for a file that was saved before, whatever has happened since.
  claim if succeeds and result.status is :saved_before {
    any work_file.parse(text) returned drafts {
      text == work_text and has_every_edit(store.vault, drafts, result.new_names)
    }
  }

  drafts = work_file.parse(work_text)
  digest = sealed.digest(work_text)
  earlier = store.find_save(digest)
  refuse_removed_names(store.vault, drafts, earlier)

  if earlier is some(done) and rerun.is_rerun(store.vault, drafts, done) {
    rerun.refuse_if_undone(store.vault, drafts, done)
    return summarize(store.vault, drafts, done, :saved_before)
  }

  steps = plan.make(store.vault, drafts)
  if steps.all(step => step.outcome.is_reuse()) {
    unwritten = Save(digest, steps)
    new_names = unwritten.new_names()
    saving = Saving { vault: store.vault, before: store.vault.latest, drafts, new_names }
    if not saving.keeps_all_work() { panic("the planner dropped every edit") }
    return summarize(store.vault, drafts, unwritten, :unchanged)
  }

  if store.ignores_case { check_case(store.vault, steps) }
  added = store.add_save(digest, drafts, steps)
  summarize(store.vault, drafts, added, :saved)
}

// This holds even for a file that was saved before. If that save has been undone as well, one
// failure says both.
fn refuse_removed_names(vault: Vault, drafts: Drafts, earlier: read Save?) {
  removed = removed_names(vault, drafts)
  item = removed.first() else return
  if earlier is some(done) { rerun.refuse_if_undone(vault, drafts, done, removed) }
  fail Removed { item }
}

// Returns the removed items that are in the file's headings or its `use` lines.
fn removed_names(vault: Vault, drafts: Drafts) -> List<Name> {
  var names = List<Name>()
  for item, draft in drafts {
    names.push(item)
    if draft.asked is some(name) { names.push(name) }
    for _, member in draft.design.members { names.push(member.item) }
  }

  names.filter(name => vault.removed.has(name))
}

fn check_case(vault: Vault, steps: [Step]) {
  var items = Map.of(vault.taken_names(), item => (item.lower_ascii(), copy item))
  for step in steps {
    item = step.revision.id.item
    if items.put(item.lower_ascii(), item) is some(other) and other != item {
      fail CaseCollision { item, other }
    }
  }
}

fn summarize(vault: Vault, drafts: Drafts, done: Save, status: Status) -> Saved {
  new_names = done.new_names()
  items = drafts.map((item, _) => copy (new_names.get(item) else item))
  Saved {
    status,
    report: if done.items.is_empty() { "" } else { report.of_save(vault, done) },
    work_text: latest_text(vault, items),
    new_names,
  }
}

fn latest_text(vault: Vault, items: [Name]) -> Text {
  work_file.render(plan.check_out(vault, items.map(item => Id {
    item,
    number: vault.latest[item],
  })))
}

pub fn check_out(vault: Vault, targets: [Text]) -> Text {
  roots = targets.map(target => find(vault, target))
  var seen = Map<Name, Id>()
  for id in vault.inside(roots) {
    if seen.put(id.item, id) is some(other) { fail BadTarget.two_revisions(other, id) }
  }

  work_file.render(plan.check_out(vault, roots))
}

// Repeating a release does nothing, so that one that was interrupted can be run again.
pub fn release(edit store: Store, target: Str, label: Name) -> Id {
  id = find(store.vault, target)
  if not store.add_release(label, id) and store.vault.releases[label] != id {
    fail LabelTaken { label, id: store.vault.releases[label] }
  }

  id
}

// Repeating a removal does nothing, so that one that was interrupted can be run again.
pub fn remove(edit store: Store, item: Name) {
  claim if succeeds { store.vault.removed.has(item) }
  claim if fails or (old store).vault.removed.has(item) { identical(store, old store) }

  if store.vault.removed.has(item) or store.add_removal(item) { return }
  if not store.vault.latest.has(item) { fail BadTarget.unknown(item) }
  fail StillUsed { item, users: store.vault.users(item) }
}

// Finds `link@3`, `release:spring`, or for `link`, its latest revision. A label still finds a
// removed item, since a release is for good.
pub fn find(vault: Vault, target: Str) -> Id {
  if target.strip_prefix("release:") is some(text) {
    label = Name.of(text) else fail BadTarget.unknown(target)
    return vault.releases.get(label) else fail BadTarget.unknown(target)
  }

  (item, asked) = work_file.parse_title(target) else fail BadTarget.unknown(target)
  if vault.removed.has(item) { fail Removed { item } }
  id = Id { item, number: asked else vault.latest.get(item) else fail BadTarget.unknown(target) }
  if not vault.revisions.has(id) { fail BadTarget.unknown(target) }
  id
}
