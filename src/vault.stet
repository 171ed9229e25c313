// Every revision that has been saved, in memory. The planner proposes revisions and the disk
// supplies them, and both have to get past `add`, so the claims here don't depend on either.
import graph
import json { Json }
import ./design { Design, End, HoleSource, Holes, Id, Mate, Name, RevisionNumber }
import ./geometry { Hole, is_within }

// `pins` has the exact revision of each item that the design uses, and `holes` is what it offers.
pub data Revision is Json { id: Id, design: Design, pins: Map<Name, RevisionNumber>, holes: Holes }

pub type Revisions = Map<Id, Revision>

// An item was split off `from`. Going back through every such split leads to `founder`.
pub data Origin { from: Id, founder: Name }

pub type Vault {
  pub readonly revisions: Revisions = Map(),
  pub readonly latest: Map<Name, RevisionNumber> = Map(),
  // These items are no longer in `latest`. Their revisions stay, since a release may have them.
  pub readonly removed: Set<Name> = Set(),
  // The revision that each label names.
  pub readonly releases: Map<Name, Id> = Map(),
  pub readonly origins: Map<Name, Origin> = Map(),
}
  // No assembly refers to a missing revision, or has a mate that's out of tolerance.
  claim every _, revision in @revisions { is_sound(@revisions, revision) }
  // Each revision is kept under its own id, and `latest` has each item's highest number, unless
  // that item was removed.
  claim every id, revision in @revisions {
    revision.id == id
      and (@removed.has(id.item)
        or (@latest.get(id.item) is some(highest) and id.number <= highest))
  }
  claim every item, number in @latest { @revisions.has(Id { item, number }) }
  // No release refers to a missing revision.
  claim every _, id in @releases { @revisions.has(id) }
  // A revision or a release is never changed or removed.
  claim every method {
    keeps_revisions(old self, self) and keeps_releases(old self, self)
  }
  // A removed item never comes back.
  claim every item in @removed { not @latest.has(item) }
  claim every method {
    every item in old @removed { @removed.has(item) }
  }

pub type Rejection = out_of_sequence(Id) | unsound(Id) | removed(Id)

pub Rejection is Shown {
  fn text(self) -> Text {
    match self {
      :out_of_sequence(id) => "{id} isn't its item's next revision"
      :unsound(id) => "{id} doesn't fit together"
      :removed(id) => "{id} is of an item that was removed"
    }
  }
}

pub fn Vault.new() -> Vault { Vault {} }

pub fn Vault.latest_revision(self, item: Name) -> read Revision? {
  claim (result is not none) == @latest.has(item)
  claim if result is some(revision) {
    revision.id.item == item and revision.id.number == @latest.get(item)
  }

  @revisions.get(Id { item, number: try @latest.get(item) })
}

// Returns every name that an item has ever had.
pub fn Vault.taken_names(self) -> List<Name> { @latest.keys() + @removed.keys() }

pub fn Vault.next_id(self, item: Name) -> Id {
  claim result.item == item and (@removed.has(item) or not @revisions.has(result))

  Id { item, number: (@latest.get(item) else 0) + 1 }
}

// Whether the latest revision of every assembly pins the latest revisions of its members. That
// can't be a claim of the type, since a save adds a part before the assemblies above it.
pub spec fn is_current(vault: Vault) -> Bool {
  every item, _ in vault.latest { pins_latest(vault, item) }
}

spec fn pins_latest(vault: Vault, item: Name) -> Bool {
  vault.latest_revision(item) is some(revision) and every _, member in revision.design.members {
    revision.pins.get(member.item) == vault.latest.get(member.item)
  }
}

// Returns an assembly whose latest revision has an old revision of a member.
pub fn Vault.find_lagging(self) -> Id? {
  claim (result is none) == is_current(self)

  for item, number in @latest {
    revision = @revisions[Id { item, number }]
    if revision.design.members.any(
      (_, used) => revision.pins.get(used.item) != @latest.get(used.item)
    ) {
      return revision.id
    }
  }

  none
}

pub fn Vault.add(edit self, take revision: Revision) fails Rejection {
  claim succeeds
    == ((old revision).id == (old self).next_id((old revision).id.item)
      and not (old @revisions).has((old revision).id)
      and not (old @removed).has((old revision).id.item)
      and is_sound(old @revisions, old revision))
  claim if succeeds {
    identical(@revisions.get((old revision).id), some(old revision))
  }

  claim if fails { identical(self, old self) }

  id = copy revision.id
  if @removed.has(id.item) { fail Rejection.removed(id) }
  if id != @next_id(id.item) or @revisions.has(id) { fail Rejection.out_of_sequence(id) }
  if not fits_together(@revisions, revision) { fail Rejection.unsound(id) }
  @latest[id.item] = id.number
  @revisions[id] = revision
}

// No item's latest revision has this one as a member.
pub spec fn is_unused(vault: Vault, item: Name) -> Bool {
  every user, number in vault.latest {
    every _, member in vault.revisions[Id { item: user, number }].design.members {
      member.item != item
    }
  }
}

// So a removed item isn't inside any of the vault's items, at any depth.
pub proof fn a_removed_item_is_unused(vault: Vault, item: Name) {
  require is_current(vault), vault.removed.has(item)
  claim is_unused(vault, item)
}

// Returns the assemblies whose latest revisions use an item directly, in order of their names.
pub fn Vault.users(self, item: Name) -> List<Name> {
  claim result.is_empty() == is_unused(self, item)

  @latest.keys().filter(user => @is_used_by(item, user)).sorted()
}

fn Vault.is_used_by(self, item: Name, user: Name) -> Bool {
  @latest_revision(user) is some(revision)
    and revision.design.members.any((_, member) => member.item == item)
}

// The other items keep their order, which a report's rows depend on. That takes a pass over all of
// them, so this removes many at once.
pub fn Vault.remove(edit self, items: Set<Name>) {
  claim identical(self, Vault { ..old self, latest: @latest, removed: @removed })
  claim every item: Name {
    @removed.has(item) == (items.has(item) or (old @removed).has(item))
      and (items.has(item) or @latest.get(item) == (old @latest).get(item))
  }

  @latest.retain((item, _) => not items.has(item))
  @removed.add_all(items)
}

// Records that an item, which has just been added, was split off `from`.
pub fn Vault.add_origin(edit self, item: Name, from: Id) {
  @origins[item] = Origin { from, founder: @founder(from.item) }
}

// A *family* is all the items that are joined by splits. They're the ones with the same founder.
pub fn Vault.founder(self, item: Name) -> Name { @origins.get(item)?.founder else item }

// Gives a revision a label for good. Returns false if the label is taken or the revision is
// unknown.
pub fn Vault.release(edit self, label: Name, id: Id) -> Bool {
  claim result == (not (old @releases).has(label) and (old @revisions).has(id))
  claim if result { @releases.get(label) == id } else { identical(self, old self) }

  if @releases.has(label) or not @revisions.has(id) { return false }
  @releases[label] = id
  true
}

spec fn keeps_releases(was: Vault, now: Vault) -> Bool {
  every label, id in was.releases { now.releases.get(label) == id }
}

// The revision that's reached from `id` by going down through the members that `path` names.
spec fn follow(revisions: Revisions, id: Id, path: [Name]) -> Id? {
  member = path.first() else return id
  revision = try revisions.get(id)
  follow(revisions, try revision.member_id(member), path[1..])
}

// However the vault has grown, every path down from a release ends at the same revision as before,
// and that revision is there, with the same contents.
pub proof fn a_release_resolves_alike(was: Vault, now: Vault, label: Name, path: [Name]) {
  require keeps_revisions(was, now), keeps_releases(was, now), was.releases.has(label)
  claim follow(now.revisions, now.releases[label], path)
    == follow(was.revisions, was.releases[label], path)
  claim if follow(was.revisions, was.releases[label], path) is some(id) {
    was.revisions.has(id) and identical(now.revisions[id], was.revisions[id])
  }

  follows_alike(was, now, was.releases[label], path)
}

proof fn follows_alike(was: Vault, now: Vault, id: Id, path: [Name]) {
  require keeps_revisions(was, now), was.revisions.has(id)
  claim follow(now.revisions, id, path) == follow(was.revisions, id, path)
  claim if follow(was.revisions, id, path) is some(end) { was.revisions.has(end) }

  if path.first() is some(member) and was.revisions[id].member_id(member) is some(next) {
    follows_alike(was, now, next, path[1..])
  }
}

spec fn keeps_revisions(was: Vault, now: Vault) -> Bool {
  every id, revision in was.revisions {
    now.revisions.has(id) and identical(now.revisions[id], revision)
  }
}

spec fn is_sound(revisions: Revisions, revision: Revision) -> Bool {
  (every member, _ in revision.design.members {
    revision.member_id(member) is some(id) and revisions.has(id)
  })
    and (every mate in revision.design.mates {
      locate(revisions, revision, mate.first) is some(first)
        and locate(revisions, revision, mate.second) is some(second)
        and is_within(mate.tolerance, first, second)
    })
    // It offers just the holes that it really has, since its users' mates are judged by those.
    and (every name, _ in revision.holes { revision.design.holes.has(name) })
    and (every name, source in revision.design.holes {
      revision.holes.has(name) and revision.holes.get(name) == resolve(revisions, revision, source)
    })
}

fn fits_together(revisions: Revisions, revision: Revision) -> Bool {
  claim result == is_sound(revisions, revision)

  design = revision.design
  design.members.all((member, _) => revision.member_id(member) is some(id) and revisions.has(id))
    and design.mates.all(mate => mate_fits(revisions, revision, mate))
    and revision.holes.all((name, _) => design.holes.has(name))
    and design.holes.all((name, source) => {
      revision.holes.has(name) and revision.holes.get(name) == resolve(revisions, revision, source)
    })
}

fn mate_fits(revisions: Revisions, revision: Revision, mate: Mate) -> Bool {
  locate(revisions, revision, mate.first) is some(first)
    and locate(revisions, revision, mate.second) is some(second)
    and mate.tolerance.accepts(first, second)
}

// Returns the revision that a member is pinned to.
pub fn Revision.member_id(self, member: Name) -> Id? {
  item = (try @design.members.get(member)).item
  Id { item, number: try @pins.get(item) }
}

// Unlike the planner's `Design.locate`, this goes by the pins, so a wrong pin can't slip through.
fn locate(revisions: Revisions, revision: Revision, end: End) -> Hole? {
  member = try revision.design.members.get(end.member)
  used = try revisions.get(try revision.member_id(end.member))
  member.placement.place(try used.holes.get(end.hole))
}

fn resolve(revisions: Revisions, revision: Revision, source: HoleSource) -> Hole? {
  match source {
    :drilled(hole) => hole
    :exposed(end) => locate(revisions, revision, end)
  }
}

// Returns the revisions that it uses directly, in order of their names.
pub fn Revision.used_ids(self) -> List<Id> {
  @design.items().map(item => Id { item, number: @pins[item] })
}

// Returns how many members there are of each revision that it uses directly.
pub fn Revision.quantities(self) -> Map<Id, Int> {
  var counts = Map<Id, Int>()
  for _, member in @design.members {
    counts.increment(Id { item: member.item, number: @pins[member.item] })
  }

  counts
}

// Returns `roots` and every revision inside them.
pub fn Vault.inside(self, roots: [Id]) -> List<Id> {
  graph.reachable(roots, id => @revisions[id].used_ids()).keys()
}
