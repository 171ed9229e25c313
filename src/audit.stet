// Checks a save against the rules before it's written. It shares no unproved code with the planner,
// apart from the vault's families, and only takes its word for which item stands in for which.
import graph
import ./design { Design, Id, Member, Name, RevisionNumber, keeps_mates }
import ./vault { Vault }
import ./work_file { Draft, Drafts }

// `vault` has the save in it, and `before` is what its `latest` was until then.
pub data Saving {
  vault: read Vault,
  before: read Map<Name, RevisionNumber>,
  drafts: read Drafts,
  new_names: read Map<Name, Name>,
}

fn Saving.design_at(self, item: Name, number: RevisionNumber?) -> read Design? {
  @vault.revisions.get(Id { item, number: try number })?.design
}

fn Saving.was(self, item: Name) -> read Design? { @design_at(item, @before.get(item)) }
fn Saving.now(self, item: Name) -> read Design? { @design_at(item, @vault.latest.get(item)) }

// `drawn` is with the designer's edits, before anything is split.
type Time = before | drawn | after

fn Saving.design(self, time: Time, item: Name) -> read Design? {
  match time {
    :before => @was(item)
    :drawn => @intended(item)
    :after => @now(item)
  }
}

fn Saving.new_name(self, item: Name) -> Name { @new_names.get(item) else item }

// An item that the save made, since neither the vault nor the file had it.
fn Saving.is_split_off(self, item: Name) -> Bool { not @before.has(item) and not @drafts.has(item) }

// Whether it was split, and gave way to an item that the vault had already.
fn Saving.reuses(self, item: Name) -> Bool {
  @new_names.get(item) is some(name) and @before.has(name)
}

spec fn is_reused(saving: Saving, name: Name) -> Bool {
  any item, new_name in saving.new_names { new_name == name and saving.reuses(item) }
}

// An assembly that isn't the designer's keeps its design, and has nothing that was split off inside
// it at any depth. It only has a reused item where it had that item before. That's said of every
// set that has all the designer's items, and so of the least.
pub spec fn spares_others(saving: Saving) -> Bool {
  every own: Set<Name> {
    if has_own_items(saving, own) {
      every item, _ in saving.vault.latest { own.has(item) or is_spared(saving, item) }
    }
  }
}

// The designer's items are those in the file and all that's inside them, under their new names.
// Reusing an item doesn't make it theirs.
spec fn has_own_items(saving: Saving, items: Set<Name>) -> Bool {
  any drawn: Set<Name> {
    has_drawn_items(saving, drawn)
      and every item in drawn { saving.reuses(item) or items.has(saving.new_name(item)) }
  }
}

spec fn has_drawn_items(saving: Saving, items: Set<Name>) -> Bool {
  is_closed(saving, :drawn, items) and every item, _ in saving.drafts { items.has(item) }
}

spec fn is_spared(saving: Saving, item: Name) -> Bool {
  saving.now(item) == saving.was(item)
    and gains_nothing_reused(saving, item)
    and every path: List<Name> {
      if descend(saving, :after, item, path) is some(inner) { not saving.is_split_off(inner) }
    }
}

spec fn gains_nothing_reused(saving: Saving, item: Name) -> Bool {
  every path: List<Name> {
    if descend(saving, :after, item, path) is some(inner) and is_reused(saving, inner) {
      descend(saving, :before, item, path) == inner
    }
  }
}

// An assembly that others used before the save, and still use after it, keeps all of its mates.
pub spec fn spares_mates(saving: Saving) -> Bool {
  every own: Set<Name> {
    if has_own_items(saving, own) {
      every item: Name {
        if is_in_others(saving, :before, own, item) and is_in_others(saving, :after, own, item) {
          has_its_mates(saving, item)
        }
      }
    }
  }
}

spec fn has_its_mates(saving: Saving, item: Name) -> Bool {
  saved = saving.was(item) else return true
  saving.now(item) is some(now) and keeps_mates(now, saved)
}

spec fn is_in_others(saving: Saving, time: Time, own: Set<Name>, item: Name) -> Bool {
  any other, _ in saving.vault.latest {
    not own.has(other) and any path: List<Name> { descend(saving, time, other, path) == item }
  }
}

// The item that's reached by going down through the members that `path` names.
spec fn descend(saving: Saving, time: Time, item: Name, path: [Name]) -> Name? {
  member = path.first() else return item
  descend(saving, time, (try saving.design(time, item)?.members.get(member)).item, path[1..])
}

// Whether `items` has everything that any of them uses.
spec fn is_closed(saving: Saving, time: Time, items: Set<Name>) -> Bool {
  every item in items {
    every used in saving.used_by(time, item) { items.has(used) }
  }
}

pub fn Saving.leaves_others_alone(self) -> Bool {
  claim if result { spares_others(self) }

  others = @others()
  in_others = @inside(:after, others)
  if others.any(item => @now(item) != @was(item)) { return false }
  if in_others.any(item => @is_split_off(item)) { return false }
  if not @brings_nothing_reused(in_others) { return false }

  prove every item in others {
    every path: List<Name> {
      if descend(self, :after, item, path) is some(inner) { in_others.has(inner) }
    }
  } by {
    stays_inside(self, :after, in_others, item, path)
  }

  true
}

fn Saving.brings_nothing_reused(self, items: Set<Name>) -> Bool {
  proved require is_closed(self, :after, items)
  claim if result {
    every item in items { gains_nothing_reused(self, item) }
  }

  arrivals = @inside(:after, items.keys().flat_map(item => @newly_used_by(item)))
  if @new_names.any((item, name) => @reuses(item) and arrivals.has(name)) { return false }

  prove every item in items {
    every path: List<Name> { has_arrived_or_was_there(self, arrivals, item, path) }
  } by {
    arrives_or_was_there(self, items, arrivals, item, path)
  }

  true
}

// Returns the items of the members that are new, or had another item before.
fn Saving.newly_used_by(self, item: Name) -> List<Name> {
  design = @now(item) else return []
  design.members.filter_map((name, member) => {
    if @was(item)?.members.get(name)?.item == member.item { none } else { copy member.item }
  })
}

spec fn has_arrived_or_was_there(
  saving: Saving,
  arrivals: Set<Name>,
  item: Name,
  path: [Name],
) -> Bool {
  inner = descend(saving, :after, item, path) else return true
  arrivals.has(inner) or descend(saving, :before, item, path) == inner
}

proof fn arrives_or_was_there(
  saving: Saving,
  items: Set<Name>,
  arrivals: Set<Name>,
  item: Name,
  path: [Name],
) {
  require is_closed(saving, :after, items), is_closed(saving, :after, arrivals), items.has(item)
  require every user in items {
    every used in saving.newly_used_by(user) { arrivals.has(used) }
  }

  claim has_arrived_or_was_there(saving, arrivals, item, path)

  if path.first() is some(name) and saving.now(item)?.members.get(name) is some(member) {
    arrives_or_was_there(saving, items, arrivals, member.item, path[1..])
    if arrivals.has(member.item) {
      stays_inside(saving, :after, arrivals, member.item, path[1..])
    }
  }
}

pub fn Saving.keeps_shared_mates(self) -> Bool {
  claim if result { spares_mates(self) }

  (had, have) = (@in_others(:before), @in_others(:after))
  had.all(item => not have.has(item) or @keeps_mates_of(item))
}

fn Saving.keeps_mates_of(self, item: Name) -> Bool {
  claim result == has_its_mates(self, item)

  saved = @was(item) else return true
  @now(item) is some(now) and now.lost_mate(saved) is none
}

// Returns the items that aren't the designer's, and everything that's inside them at that time.
fn Saving.in_others(self, time: Time) -> Set<Name> {
  claim every own: Set<Name> {
    if has_own_items(self, own) {
      every item: Name {
        if is_in_others(self, time, own, item) { result.has(item) }
      }
    }
  }

  others = @others()
  found = @inside(time, others)
  prove every item in others {
    every path: List<Name> {
      if descend(self, time, item, path) is some(inner) { found.has(inner) }
    }
  } by {
    stays_inside(self, time, found, item, path)
  }

  found
}

// Returns the items that aren't the designer's.
fn Saving.others(self) -> List<Name> {
  claim every own: Set<Name> {
    if has_own_items(self, own) {
      every item, _ in @vault.latest { own.has(item) or result.has(item) }
    }
  }

  mine = @own()
  @vault.latest.keys().filter(item => not mine.has(item))
}

fn Saving.own(self) -> Set<Name> {
  claim every own: Set<Name> {
    if has_own_items(self, own) {
      every item in result { own.has(item) }
    }
  }

  drawn = @inside(:drawn, @drafts.keys())
  prove every bound: Set<Name> {
    if has_drawn_items(self, bound) {
      every item in drawn { bound.has(item) }
    }
  }

  Set.of(drawn.keys().filter(item => not @reuses(item)).map(item => @new_name(item)))
}

// Returns `roots` and everything that's inside them at that time, and nothing else.
fn Saving.inside(self, time: Time, roots: [Name]) -> Set<Name> {
  claim is_closed(self, time, result) and every root in roots { result.has(root) }
  claim every bound: Set<Name> {
    if is_closed(self, time, bound) and every root in roots { bound.has(root) } {
      every item in result { bound.has(item) }
    }
  }

  graph.reachable(roots, item => @used_by(time, item))
}

fn Saving.used_by(self, time: Time, item: Name) -> List<Name> {
  design = @design(time, item) else return []
  design.members.values().map(member => copy member.item)
}

proof fn stays_inside(saving: Saving, time: Time, items: Set<Name>, item: Name, path: [Name]) {
  require is_closed(saving, time, items), items.has(item)
  claim if descend(saving, time, item, path) is some(inner) { items.has(inner) }

  if path.first() is some(name) and saving.design(time, item)?.members.get(name) is some(member) {
    stays_inside(saving, time, items, member.item, path[1..])
  }
}

// A split item's new name has to be unused, or be that of an item in its family.
fn Saving.may_become(self, item: Name, name: Name) -> Bool {
  (@is_split_off(name) or @before.has(name)) and @vault.founder(name) == @vault.founder(item)
}

// No design is replaced except by a draft that started from it, and no edit is dropped, apart from
// members taking their new names. So a reused item has just the design that was drawn. A heading
// that asks for a name gets it.
pub spec fn loses_no_work(saving: Saving) -> Bool {
  (every item, _ in saving.before {
    saving.now(item) == saving.was(item) or is_saved_as(saving, item, item)
  })
    and (every item, name in saving.new_names {
      saving.may_become(item, name) and is_saved_as(saving, item, name)
    })
    and (every item, draft in saving.drafts {
      is_saved_as(saving, item, saving.new_name(item)) and not saving.conflicts(item, draft)
    })
    and (every item, draft in saving.drafts {
      if draft.asked is some(name) { name != item and saving.new_name(item) == name }
    })
}

spec fn is_saved_as(saving: Saving, item: Name, name: Name) -> Bool {
  saving.intended(item) is some(source)
    and saving.now(name) is some(saved)
    and saved.notes == source.notes
    and saved.mates == source.mates
    and saved.holes == source.holes
    and (every member, _ in saved.members { source.members.has(member) })
    and (every member, used in source.members {
      saved.members.get(member) is some(now)
        and now.placement == used.placement
        and now.item == saving.new_name(used.item)
    })
}

pub fn Saving.keeps_all_work(self) -> Bool {
  claim result == loses_no_work(self)

  @before.all((item, _) => @now(item) == @was(item) or @saves_as(item, item))
    and @new_names.all((item, name) => @may_become(item, name) and @saves_as(item, name))
    and @drafts.all(
      (item, draft) => @saves_as(item, @new_name(item)) and not @conflicts(item, draft)
    )
    and @drafts.all((item, draft) => {
      name = draft.asked else return true
      name != item and @new_name(item) == name
    })
}

fn Saving.saves_as(self, item: Name, name: Name) -> Bool {
  claim result == is_saved_as(self, item, name)

  source = @intended(item) else return false
  saved = @now(name) else return false
  saved.notes == source.notes
    and saved.mates == source.mates
    and saved.holes == source.holes
    and saved.members.all((member, _) => source.members.has(member))
    and source.members.all((member, used) => {
      saved.members.get(member) == Member { item: @new_name(used.item), placement: used.placement }
    })
}

// No name is made up for a design that another item of its family has, once the save is done.
pub spec fn makes_no_twin(saving: Saving) -> Bool {
  every name, _ in saving.vault.latest {
    if saving.is_made_up(name) { has_no_twin(saving, name) }
  }
}

spec fn has_no_twin(saving: Saving, name: Name) -> Bool {
  every other, _ in saving.vault.latest {
    if other != name and saving.vault.founder(other) == saving.vault.founder(name) {
      saving.now(other) != saving.now(name)
    }
  }
}

// Whether the save made this item, without the heading of its origin asking for that name.
fn Saving.is_made_up(self, name: Name) -> Bool {
  if not @is_split_off(name) { return false }
  origin = @vault.origins.get(name) else return true
  @drafts.get(origin.from.item)?.asked != name
}

pub fn Saving.reuses_what_it_can(self) -> Bool {
  claim result == makes_no_twin(self)

  items = @vault.latest.keys()
  families = items.group_by(item => @vault.founder(item))
  items.all(name => not @is_made_up(name) or @stands_out(name, families[@vault.founder(name)]))
}

fn Saving.stands_out(self, name: Name, family: [Name]) -> Bool {
  proved require every other in family {
    @vault.latest.has(other) and @vault.founder(other) == @vault.founder(name)
  }

  proved require every other, _ in @vault.latest {
    if @vault.founder(other) == @vault.founder(name) { family.has(other) }
  }

  claim result == has_no_twin(self, name)

  family.all(other => other == name or @now(other) != @now(name))
}

// The draft, if it started from the latest design or its item is new, and otherwise that design.
fn Saving.intended(self, item: Name) -> read Design? {
  if @drafts.get(item) is some(draft) and @base_of(item, draft) == @was(item) {
    return draft.design
  }

  @was(item)
}

// The designer and a colleague have both changed this item, and not in the same way. Asking for a
// new name counts as a change.
fn Saving.conflicts(self, item: Name, draft: Draft) -> Bool {
  base = @base_of(item, draft)
  base != @was(item)
    and (base != draft.design or draft.asked is not none)
    and @was(item) != draft.design
}

// A heading can't name a revision that this very save has added.
fn Saving.base_of(self, item: Name, draft: Draft) -> read Design? {
  number = try draft.base
  if number <= (try @before.get(item)) { @design_at(item, number) } else { none }
}
