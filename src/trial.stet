// Works out what would change, and what wouldn't fit, if some designs replaced the latest ones.
import graph
import ./design { Design, Holes, Misfit, Name }
import ./vault { Vault }

// Designs that take the place of the vault's latest, or are new.
pub type Edits = Map<Name, Design>

pub data Trial {
  // The items that are edited or have an edit inside them, each after those that it uses.
  changed: List<Name> = [],
  // The holes of every item that was tried, whether it changed or not, in the same order.
  offered: Map<Name, Holes> = Map(),
  misfits: List<PlacedMisfit> = [],
}

pub data PlacedMisfit { assembly: Name, misfit: Misfit }

pub type BadStructure = unknown_item(Name) | cycle(List<Name>)

pub fn design_of(vault: Vault, edits: Edits, item: Name) -> read Design fails BadStructure {
  if edits.get(item) is some(edited) { return edited }
  (vault.latest_revision(item) else fail BadStructure.unknown_item(item)).design
}

// Tries `roots` and everything inside them.
pub fn run(vault: Vault, edits: Edits, roots: [Name]) -> Trial fails BadStructure {
  var trial = Trial {}, changed = Set<Name>()
  for item in bottom_up(vault, edits, roots) {
    design = design_of(vault, edits, item)
    is_changed = edits.has(item) or design.members.any((_, member) => changed.has(member.item))
    if not is_changed and vault.latest_revision(item) is some(saved) {
      trial.offered[item] = saved.holes
      continue
    }

    changed.add(item)
    trial.offered[item] = design.offered_holes(trial.offered)
    for misfit in design.misfits(trial.offered) {
      trial.misfits.push(PlacedMisfit { assembly: item, misfit })
    }
  }

  Trial { ..trial, changed: changed.keys() }
}

// Returns `roots` and everything inside them, with each item after those that it uses.
pub fn bottom_up(vault: Vault, edits: Edits, roots: [Name]) -> List<Name> fails BadStructure {
  var items = Set.of(roots), waiting = items.keys(), edges = List<(Name, Name)>()
  while waiting.pop() is some(item) {
    for used in design_of(vault, edits, item).items() {
      if items.add(used) { waiting.push(used) }
      edges.push((item, used))
    }
  }

  match graph.dependency_order(items.keys().sorted(), edges) {
    :sorted(order) => order
    :cycle(loop_items) => fail BadStructure.cycle(loop_items)
  }
}
