// Finds the edits to withdraw when someone else's assembly doesn't fit.
//
// A mated hole comes up through the assemblies that expose it, and any of them may have an edit
// that moves it. Withdrawing an inner edit splits the assemblies around it too, so the only choice
// at each end of a mate is how many to withdraw, starting from the outside.
import ./clash { Clash }
import ./design { Design, End, HoleSource, Mate, Name }
import ./geometry { Hole, Placement }
import ./trial { Edits, PlacedMisfit }
import ./vault { Vault }

// `clear` has the edits that have to go whatever else is withdrawn. Where small changes have added
// up, both ends of the mate are to blame, and their edits are in `together`.
pub data Culprits { clear: List<(Name, PlacedMisfit)>, together: List<Clash> }

pub fn find(vault: Vault, edits: Edits, misfits: [PlacedMisfit]) -> Culprits {
  var clear = List<(Name, PlacedMisfit)>(), together = List<Clash>()
  for placed in misfits {
    design =
      (vault.latest_revision(placed.assembly) else panic("only saved assemblies can break")).design
    scene = Scene { vault, edits, design }
    match placed.misfit {
      :no_hole(end) => {
        item = scene.follow(end, Set()).first_edit else panic("only an edit removes a hole")
        clear.push((item, placed))
      }
      :out_of_tolerance(mate, _, _) => match scene.blame_for(mate) {
        :clear(items) => for item in items { clear.push((item, placed)) }
        :together(items) => together.push(Clash { items, placed })
      }
    }
  }

  Culprits { clear, together }
}

// A saved assembly, whose members may have edits.
data Scene { vault: read Vault, edits: read Edits, design: read Design }

type Blame = clear(List<Name>) | together(List<Name>)

fn Scene.blame_for(self, mate: Mate) -> Blame {
  (first, second) = (@retreat(mate.first), @retreat(mate.second))

  // How many have to go at each end, however much the other end gives way.
  first_needs = fewest(i => any j in 0..second.holes.size { @mends(mate, first, i, second, j) })
  second_needs = fewest(j => any i in 0..first.holes.size { @mends(mate, first, i, second, j) })
  if first_needs + second_needs > 0 {
    return :clear(first.edits[..first_needs] + second.edits[..second_needs])
  }

  first_alone = fewest(i => @mends(mate, first, i, second, 0))
  second_alone = fewest(j => @mends(mate, first, 0, second, j))
  :together(first.edits[..first_alone] + second.edits[..second_alone])
}

// Withdrawing every edit brings back the saved holes, which fit, so there's always an answer.
fn fewest(is_enough: fn(Int) -> Bool) -> Int {
  var count = 0
  while not is_enough(count) { count += 1 }
  count
}

// The edits behind one end, outermost first. With n of them withdrawn, its hole is `holes[n]`.
data Retreat { edits: List<Name> = [], holes: List<Hole?> = [] }

fn Scene.retreat(self, end: End) -> Retreat {
  var withdrawn = Set<Name>(), holes = List<Hole?>()
  loop {
    route = @follow(end, withdrawn)
    holes.push(route.hole)
    withdrawn.add(route.first_edit else return Retreat { edits: withdrawn.keys(), holes })
  }
}

// Says whether the mate holds without i of the first end's edits and j of the second's.
fn Scene.mends(self, mate: Mate, first: Retreat, i: Int, second: Retreat, j: Int) -> Bool {
  (some(first_hole), some(second_hole)) = (first.holes[i], second.holes[j]) else return false
  if not mate.tolerance.accepts(first_hole, second_hole) { return false }

  // One edit may be behind both ends, and can't be withdrawn from just one of them.
  withdrawn = Set.of(first.edits[..i] + second.edits[..j])
  (j == 0 or @follow(mate.first, withdrawn).hole == first_hole)
    and (i == 0 or @follow(mate.second, withdrawn).hole == second_hole)
}

// `first_edit` is the outermost edit that has changed where the hole comes from, or the hole
// itself.
data Route { first_edit: Name? = none, hole: Hole? = none }

// Follows a hole down to the part that has it. There's no hole if an edit on the way relies on one
// that's withdrawn, since it can't stay then. That also rules out a cycle of old and new designs.
fn Scene.follow(self, end: End, withdrawn: Set<Name>) -> Route {
  var route = Route {}, placements = List<Placement>()
  var member = copy @design.members[end.member], name = copy end.hole
  loop {
    item = copy member.item
    placements.push(member.placement)
    if withdrawn.has(item) and route.first_edit is not none { return route }

    design = if withdrawn.has(item) { @saved(item) } else { @latest(item) }
    if route.first_edit is none and not design.has_same_source(@saved(item), name) {
      route.first_edit = item
    }

    match design.holes.get(name) else return route {
      :exposed(inner) => {
        member = copy design.members[inner.member]
        name = copy inner.hole
      }
      :drilled(drilled) => {
        var hole = drilled
        for _, placement in reverse placements { hole = placement.place(hole) }
        return Route { ..route, hole }
      }
    }
  }
}

fn Scene.saved(self, item: Name) -> read Design {
  (@vault.latest_revision(item)
    else panic("only an edit brings in an item that isn't saved")).design
}

fn Scene.latest(self, item: Name) -> read Design { @edits.get(item) else @saved(item) }
