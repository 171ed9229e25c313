// What the commands do to a vault that's in memory. Nothing here touches a file.
import ./audit { Saving, loses_no_work }
import ./design { Id, Name }
import ./layout { Save, SavedItem }
import ./plan { Step }
import ./report
import ./sealed
import ./store { Store }
import ./vault { Vault }
import ./work_file { Drafts }

// `work_text` is the work file as it should be afterward, with its new names and revisions.
pub data Saved { status: Status, report: Text, work_text: Text, new_names: Map<Name, Name> }
pub type Status = saved | saved_before | unchanged

pub type BadTarget = unknown(Text) | two_revisions(Id, Id)

// A command or a work file names an item that was removed.
pub data Removed { item: Name }

// A file was saved before, but these items have since been removed, or given another design.
pub data Undone { removed: List<Name>, redesigned: List<Name> }

pub data StillUsed { item: Name, users: List<Name> }

pub data LabelTaken { label: Name, id: Id }

// A new item would have the same files as another, on a disk that ignores case.
pub data CaseClash { item: Name, other: Name }

pub fn save(edit store: Store, work_text: Str) -> Saved {
  // The save is audited against the designer's own file.
  claim before Store.add_save(_, _, audited, _) {
    any work_file.parse(text) returned parsed { text == work_text and identical(parsed, audited) }
  }

  // The file is rewritten even if there's nothing to save, so then it has no edit to lose.
  claim if succeeds and result.status is :unchanged {
    any work_file.parse(text) returned drafts {
      text == work_text and loses_no_work(Saving {
        vault: store.vault,
        before: store.vault.latest,
        drafts,
        new_names: result.new_names,
      })
    }
  }

  // The same goes for a file that was saved before, whatever has happened since.
  claim if succeeds and result.status is :saved_before {
    any work_file.parse(text) returned drafts {
      text == work_text and has_every_edit(store.vault, drafts, result.new_names)
    }
  }

  drafts = work_file.parse(work_text)
  removed = removed_names(store.vault, drafts)
  digest = sealed.digest(work_text)

  // A run that was stopped after its commit has left the work file as it was.
  if store.find_save(digest) is some(earlier)
      and (not removed.is_empty() or is_rerun(store.vault, drafts, earlier)) {
    undone = undone_items(store.vault, drafts, earlier)
    if not undone.is_empty() { fail Undone(store.vault, undone + removed) }
    if removed.is_empty() {
      return summarize(store.vault, drafts, earlier, :saved_before)
    }
  }

  if removed.first() is some(item) { fail Removed { item } }
  steps = plan.make(store.vault, drafts)
  if steps.all(step => step.outcome.is_reuse()) {
    unwritten = Save(digest, steps)
    new_names = unwritten.new_names()
    saving = Saving { vault: store.vault, before: store.vault.latest, drafts, new_names }
    if not saving.keeps_all_work() { panic("the planner dropped every edit") }
    return summarize(store.vault, drafts, unwritten, :unchanged)
  }

  if store.ignores_case { check_case(store.vault, steps) }
  added = store.add_save(digest, drafts, steps)
  summarize(store.vault, drafts, added, :saved)
}

// Each draft is just as it was checked out, or is the latest design of its item under the new
// names.
spec fn has_every_edit(vault: Vault, drafts: Drafts, new_names: Map<Name, Name>) -> Bool {
  every item, draft in drafts {
    (draft.base is some(number)
        and vault.revisions.get(Id { item, number })?.design == draft.design)
      or vault.latest_revision(new_names.get(item) else item)?.design
        == draft.design.renamed(new_names)
  }
}

// Returns the items of an earlier save that no longer have the designs that it left them with.
fn undone_items(vault: Vault, drafts: Drafts, earlier: Save) -> List<Name> {
  claim if result.is_empty() { has_every_edit(vault, drafts, earlier.new_names()) }

  var undone = List<Name>()
  for SavedItem { id, outcome, .. } in earlier.items {
    design = vault.revisions[id].design
    only_follows_members =
      outcome is :updated and vault.revisions[Id { ..id, number: id.number - 1 }].design == design
    if not only_follows_members and vault.latest_revision(id.item)?.design != design {
      undone.push(id.item)
    }
  }

  // The save doesn't list an edit that the range had already, as when a colleague made it first.
  new_names = earlier.new_names()
  for item, draft in drafts {
    if draft.base is some(number)
        and vault.revisions.get(Id { item, number })?.design == draft.design {
      continue
    }

    name = new_names.get(item) else item
    if vault.latest_revision(name)?.design != draft.design.renamed(new_names) { undone.push(name) }
  }

  undone
}

fn Undone.new(vault: Vault, items: [Name]) -> Undone {
  names = Set.of(items).keys().sorted()
  Undone {
    removed: names.filter(item => vault.removed.has(item)),
    redesigned: names.filter(item => not vault.removed.has(item)),
  }
}

// Returns the removed items that are in the file's headings or its `use` lines.
fn removed_names(vault: Vault, drafts: Drafts) -> List<Name> {
  var names = List<Name>()
  for item, draft in drafts {
    names.push(item)
    if draft.asked is some(name) { names.push(name) }
    for _, member in draft.design.members { names.push(member.item) }
  }

  names.filter(name => vault.removed.has(name))
}

// Says whether a file that's the same as an earlier save's is only asking for that save again.
// Split items keep their revisions, so it may also come from a fresh checkout. Then the earlier
// save only stands in for this one if it split the same revisions, into items that haven't changed.
fn is_rerun(vault: Vault, drafts: Drafts, earlier: Save) -> Bool {
  if drafts.any((item, draft) => draft.base != vault.latest.get(item)) { return true }

  var split_before = Set<Id>()
  for item in earlier.items {
    from = item.outcome.split_from() else continue
    if vault.latest.get(item.id.item) != item.id.number { return false }
    split_before.add(from)
  }

  // It changed an assembly that the file leaves out, so the file no longer means what it did.
  if earlier.items.any(item => item.outcome is :updated) { return true }

  steps = plan.make(vault, drafts)
  steps.size == split_before.size
    and steps.all(step => step.outcome.split_from() is some(from) and split_before.has(from))
}

fn check_case(vault: Vault, steps: [Step]) {
  var items = Map.of(vault.taken_names(), item => (item.lower_ascii(), copy item))
  for step in steps {
    item = step.revision.id.item
    if items.put(item.lower_ascii(), item) is some(other) and other != item {
      fail CaseClash { item, other }
    }
  }
}

fn summarize(vault: Vault, drafts: Drafts, done: Save, status: Status) -> Saved {
  new_names = done.new_names()
  items = drafts.map((item, _) => copy (new_names.get(item) else item))
  Saved {
    status,
    report: if done.items.is_empty() { "" } else { report.of_save(vault, done) },
    work_text: latest_text(vault, items),
    new_names,
  }
}

fn latest_text(vault: Vault, items: [Name]) -> Text {
  work_file.render(plan.check_out(vault, items.map(item => Id {
    item,
    number: vault.latest[item],
  })))
}

pub fn check_out(vault: Vault, targets: [Text]) -> Text {
  roots = targets.map(target => find(vault, target))
  var seen = Map<Name, Id>()
  for id in vault.inside(roots) {
    if seen.put(id.item, id) is some(other) { fail BadTarget.two_revisions(other, id) }
  }

  work_file.render(plan.check_out(vault, roots))
}

// Repeating a release does nothing, so that one that was interrupted can be run again.
pub fn release(edit store: Store, target: Str, label: Name) -> Id {
  id = find(store.vault, target)
  if not store.add_release(label, id) and store.vault.releases[label] != id {
    fail LabelTaken { label, id: store.vault.releases[label] }
  }

  id
}

// Repeating a removal does nothing, so that one that was interrupted can be run again.
pub fn remove(edit store: Store, item: Name) {
  claim if succeeds { store.vault.removed.has(item) }
  claim if fails or (old store).vault.removed.has(item) { identical(store, old store) }

  if store.vault.removed.has(item) or store.add_removal(item) { return }
  if not store.vault.latest.has(item) { fail BadTarget.unknown(item) }
  fail StillUsed { item, users: store.vault.users(item) }
}

// Finds `link@3`, `release:spring`, or for `link`, its latest revision. A label still finds a
// removed item, since a release is for good.
pub fn find(vault: Vault, target: Str) -> Id {
  if target.strip_prefix("release:") is some(text) {
    label = Name.of(text) else fail BadTarget.unknown(target)
    return vault.releases.get(label) else fail BadTarget.unknown(target)
  }

  (item, asked) = work_file.parse_title(target) else fail BadTarget.unknown(target)
  if vault.removed.has(item) { fail Removed { item } }
  id = Id { item, number: asked else vault.latest.get(item) else fail BadTarget.unknown(target) }
  if not vault.revisions.has(id) { fail BadTarget.unknown(target) }
  id
}
