// Checks a save against the rules before it's written. It shares no code with the planner, and only
// takes its word for which new item stands in for which old one.
import graph
import ./design { Design, Id, Name, RevisionNumber }
import ./vault { Vault }
import ./work_file { Draft, Drafts }

// `vault` has the save in it, and `before` is what its `latest` was until then.
pub data Saving {
  vault: read Vault,
  before: read Map<Name, RevisionNumber>,
  drafts: read Drafts,
  new_names: read Map<Name, Name>,
}

fn Saving.design_at(self, item: Name, number: RevisionNumber?) -> read Design? {
  @vault.revisions.get(Id { item, number: try number })?.design
}

fn Saving.was(self, item: Name) -> read Design? { @design_at(item, @before.get(item)) }
fn Saving.now(self, item: Name) -> read Design? { @design_at(item, @vault.latest.get(item)) }

fn Saving.new_name(self, item: Name) -> Name { @new_names.get(item) else item }

// An item that the save made up, since neither the vault nor the file had it.
fn Saving.is_split_off(self, item: Name) -> Bool { not @before.has(item) and not @drafts.has(item) }

// An assembly that isn't the designer's keeps its design, and has nothing that was split off inside
// it at any depth. That's said of every set that has all the designer's items, and so of the least.
pub spec fn spares_others(saving: Saving) -> Bool {
  every own: Set<Name> {
    if is_closed(saving, own)
        and every item, _ in saving.drafts { own.has(saving.new_name(item)) } {
      every item, _ in saving.vault.latest { own.has(item) or is_spared(saving, item) }
    }
  }
}

spec fn is_spared(saving: Saving, item: Name) -> Bool {
  saving.now(item) == saving.was(item) and every path: List<Name> {
    if descend(saving, item, path) is some(inner) { not saving.is_split_off(inner) }
  }
}

// The item that's reached by going down through the members that `path` names.
spec fn descend(saving: Saving, item: Name, path: [Name]) -> Name? {
  member = path.first() else return item
  descend(saving, (try saving.now(item)?.members.get(member)).item, path[1..])
}

// Whether `items` has everything that any of them uses.
spec fn is_closed(saving: Saving, items: Set<Name>) -> Bool {
  every item in items {
    every used in saving.used_by(item) { items.has(used) }
  }
}

pub fn Saving.leaves_others_alone(self) -> Bool {
  claim if result { spares_others(self) }

  own = @inside(@drafts.keys().map(item => @new_name(item)))
  others = @vault.latest.keys().filter(item => not own.has(item))
  in_others = @inside(others)
  if others.any(item => @now(item) != @was(item)) { return false }
  if in_others.any(item => @is_split_off(item)) { return false }

  prove every item in others {
    every path: List<Name> {
      if descend(self, item, path) is some(inner) { in_others.has(inner) }
    }
  } by {
    stays_inside(self, in_others, item, path)
  }

  true
}

// Returns `roots` and everything that's now inside them, and nothing else.
fn Saving.inside(self, roots: [Name]) -> Set<Name> {
  claim is_closed(self, result) and every root in roots { result.has(root) }
  claim every bound: Set<Name> {
    if is_closed(self, bound) and every root in roots { bound.has(root) } {
      every item in result { bound.has(item) }
    }
  }

  graph.reachable(roots, item => @used_by(item))
}

fn Saving.used_by(self, item: Name) -> List<Name> {
  design = @now(item) else return []
  design.members.values().map(member => copy member.item)
}

proof fn stays_inside(saving: Saving, items: Set<Name>, item: Name, path: [Name]) {
  require is_closed(saving, items), items.has(item)
  claim if descend(saving, item, path) is some(inner) { items.has(inner) }

  if path.first() is some(name) and saving.now(item)?.members.get(name) is some(member) {
    prove saving.used_by(item).has(member.item)
    stays_inside(saving, items, member.item, path[1..])
  }
}
