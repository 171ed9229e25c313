// Judges a work file that's byte for byte the same as one that was saved before. A run that was
// stopped after its commit leaves such a file, and so does keeping a copy.
import ./design { Id, Name }
import ./layout { Save }
import ./plan
import ./vault { Vault }
import ./work_file { Drafts }

// A file was saved before, but these items have since been removed, or given another design.
pub data Undone { removed: List<Name>, redesigned: List<Name> }

// Says whether a file that's the same as an earlier save's is only asking for that save again.
// Split items keep their revisions, so it may also come from a fresh checkout. Then the earlier
// save only stands in for this one if it split the same revisions, into items that haven't changed.
pub fn is_rerun(vault: Vault, drafts: Drafts, earlier: Save) -> Bool {
  if drafts.any((item, draft) => draft.base != vault.latest.get(item)) { return true }

  var split_before = Set<Id>()
  for item in earlier.items {
    from = item.outcome.split_from() else continue
    if vault.latest.get(item.id.item) != item.id.number { return false }
    split_before.add(from)
  }

  // It changed an assembly that the file leaves out, so the file no longer means what it did.
  if earlier.items.any(item => item.outcome is :updated) { return true }

  steps = plan.make(vault, drafts)
  steps.size == split_before.size
    and steps.all(step => step.outcome.split_from() is some(from) and split_before.has(from))
}

// Fails unless the earlier save still stands. The failure also names the items in `removed`.
pub fn refuse_if_undone(vault: Vault, drafts: Drafts, earlier: Save, removed: [Name] = []) {
  claim if succeeds { has_every_edit(vault, drafts, earlier.new_names()) }

  undone = undone_items(vault, drafts, earlier)
  if not undone.is_empty() { fail Undone(vault, undone + removed) }
}

// Each draft is just as it was checked out, or is the latest design of its item under the new
// names.
pub spec fn has_every_edit(vault: Vault, drafts: Drafts, new_names: Map<Name, Name>) -> Bool {
  every item, draft in drafts {
    (draft.base is some(number)
        and vault.revisions.get(Id { item, number })?.design == draft.design)
      or vault.latest_revision(new_names.get(item) else item)?.design
        == draft.design.renamed(new_names)
  }
}

// Returns the items of an earlier save that no longer have the designs that it left them with.
fn undone_items(vault: Vault, drafts: Drafts, earlier: Save) -> List<Name> {
  claim if result.is_empty() { has_every_edit(vault, drafts, earlier.new_names()) }

  var undone = List<Name>()
  for item in earlier.items {
    design = vault.revisions[item.id].design
    only_follows_members = item.outcome is :updated
      and item.previous() is some(id)
      and vault.revisions[id].design == design
    if not only_follows_members and vault.latest_revision(item.id.item)?.design != design {
      undone.push(item.id.item)
    }
  }

  // The save doesn't list an edit that the range had already, as when a colleague made it first.
  new_names = earlier.new_names()
  for item, draft in drafts {
    if draft.base is some(number)
        and vault.revisions.get(Id { item, number })?.design == draft.design {
      continue
    }

    name = new_names.get(item) else item
    if vault.latest_revision(name)?.design != draft.design.renamed(new_names) { undone.push(name) }
  }

  undone
}

fn Undone.new(vault: Vault, items: [Name]) -> Undone {
  names = Set.of(items).keys().sorted()
  Undone {
    removed: names.filter(item => vault.removed.has(item)),
    redesigned: names.filter(item => not vault.removed.has(item)),
  }
}
