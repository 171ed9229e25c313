// Finds the edits that aren't drop-in replacements. Each is tried alone, with the edits inside it,
// in the saved designs of the assemblies above it.
//
// A save may edit thousands of items, so a try isn't a whole trial. It only follows the holes that
// move, and checks the mates that they reach.
import graph
import ./design { Design, End, Holes, Mate, Misfit, Name }
import ./geometry { Hole }
import ./trial { Edits, PlacedMisfit, Trial }
import ./vault { Revision, Vault }

// `theirs` is the trial of other people's assemblies with `edits`. `used_before` is what those had
// in them until now, with each item after those that it uses.
pub fn find_unfit(
  vault: Vault,
  edits: Edits,
  theirs: Trial,
  used_before: [Name],
) -> List<(Name, PlacedMisfit)> {
  bench = Bench(vault, theirs.offered, used_before)
  var unfit = List<(Name, PlacedMisfit)>(), holds_unfit = Set<Name>()
  var movers = Movers {}, tried = Map<Name, List<PlacedMisfit>>()
  for item in theirs.changed {
    design = trial.design_of(vault, edits, item)
    is_mover = moves_a_hole(vault, edits, item)
    movers.add(item, is_mover, design.items())

    // An edit that moves no hole doesn't take the blame for one that's inside it.
    if design.items().any(used => holds_unfit.has(used)) {
      holds_unfit.add(item)
      if not is_mover { continue }
    }

    if not edits.has(item) or not bench.users.has(item) { continue }
    top = movers.tops.get(item) else continue
    misfits = tried.get_or_insert_by(top, () => bench.misfits_with(movers.from(top)))
    if misfits.is_empty() { continue }

    // The edits inside it may also reach assemblies that aren't above it.
    placed = if design.is_part() { misfits.first() } else { bench.first_above(item, misfits) }
    unfit.push((item, placed else continue))
    holds_unfit.add(item)
  }

  unfit
}

// Whether an item's own edit changes one of its holes, or where that comes from.
pub fn moves_a_hole(vault: Vault, edits: Edits, item: Name) -> Bool {
  design = edits.get(item) else return false
  latest = vault.latest_revision(item) else return false
  latest.holes.any((name, _) => not design.has_same_source(latest.design, name))
}

// A *mover* is an edit that moves a hole. No other edit makes a difference to a try. An item's
// *top* is the innermost item that still has all of its movers, so items with the same top need
// only one try between them.
data Movers {
  items: Set<Name> = Set(),
  tops: Map<Name, Name> = Map(),
  inner_tops: Map<Name, List<Name>> = Map(),
}

// An item is added after those that it uses.
fn Movers.add(edit self, item: Name, is_mover: Bool, used: [Name]) {
  inner = Set.of(used.filter_map(member => copy @tops.get(member))).keys()
  if is_mover { @items.add(item) }
  if is_mover or inner.size > 1 {
    @tops[item] = item
    @inner_tops[item] = inner
  } else if inner.first() is some(only) {
    @tops[item] = only
  }
}

fn Movers.from(self, top: Name) -> Set<Name> {
  graph.reachable([top], item => copy @inner_tops[item]).intersection(@items)
}

// Something that a saved assembly needs its members' holes for.
data Demand { assembly: Name, purpose: Purpose }
type Purpose = mated(Mate) | exposed(End, name: Name)

data ItemHole { item: Name, hole: Name }

// Where each hole that has moved now lies in its item, or none if it's gone.
type Moves = Map<ItemHole, Hole?>

// The saved designs that others used. `offered` has the new holes of all that they'd use now.
data Bench {
  vault: read Vault,
  offered: read Map<Name, Holes>,
  users: Map<Name, List<Name>> = Map(),
  // These are in the order in which a trial would report their misfits.
  demands: List<Demand> = [],
  demands_on: Map<ItemHole, List<Size>> = Map(),
}

fn Bench.new(vault: Vault, offered: Map<Name, Holes>, items: [Name]) -> Bench {
  var bench = Bench { vault, offered }
  for item in items {
    design = saved(vault, item).design
    for used in design.items() { bench.users.get_or_insert(used, []).push(item) }
    for mate in design.mates {
      bench.add_demand(item, :mated(mate), [mate.first, mate.second])
    }

    for name, source in design.holes {
      if source is :exposed(end) { bench.add_demand(item, :exposed(end, name), [end]) }
    }
  }

  bench
}

fn Bench.add_demand(edit self, assembly: Name, take purpose: Purpose, ends: [End]) {
  for end in ends {
    item = saved(@vault, assembly).design.members[end.member].item
    @demands_on.get_or_insert(ItemHole { item, hole: end.hole }, []).push(@demands.size)
  }

  @demands.push(Demand { assembly, purpose })
}

// Returns what these edits alone would break, in the assemblies that others would still use.
fn Bench.misfits_with(self, movers: Set<Name>) -> List<PlacedMisfit> {
  var moves = Moves()
  for item in movers {
    for hole, was in saved(@vault, item).holes {
      now = @offered[item].get(hole)
      if now != was { moves[ItemHole { item, hole }] = now }
    }
  }

  // An exposed hole has just one source, so these can be followed up in any order.
  var waiting = moves.keys(), reached = Set<Size>()
  while waiting.pop() is some(moved) {
    for at in @demands_on.get(moved) else continue {
      reached.add(at)
      Demand { assembly, purpose } = @demands[at]
      if purpose is :exposed(end, hole) and not movers.has(assembly) {
        moves[ItemHole { item: assembly, hole }] = @locate(assembly, end, moves)
        waiting.push(ItemHole { item: assembly, hole })
      }
    }
  }

  reached.keys().sorted().filter_map(at => @misfit(@demands[at], moves))
}

fn Bench.misfit(self, demand: Demand, moves: Moves) -> PlacedMisfit? {
  Demand { assembly, purpose } = demand
  if not @offered.has(assembly) { return none }
  misfit: Misfit? = match purpose {
    :mated(mate) =>
      mate.misfit(@locate(assembly, mate.first, moves), @locate(assembly, mate.second, moves))
    :exposed(end, _) => if @locate(assembly, end, moves) is none { :no_hole(end) } else { none }
  }

  PlacedMisfit { assembly, misfit: try misfit }
}

fn Bench.locate(self, assembly: Name, end: End, moves: Moves) -> Hole? {
  member = saved(@vault, assembly).design.members[end.member]
  member.placement.place(match moves.get(ItemHole { item: member.item, hole: end.hole }) {
    some(moved) => try moved
    none => saved(@vault, member.item).holes[end.hole]
  })
}

fn Bench.first_above(self, item: Name, misfits: [PlacedMisfit]) -> PlacedMisfit? {
  above = graph.reachable(@users[item], user => copy (@users.get(user) else []))
  misfits.first_where(placed => above.has(placed.assembly))
}

fn saved(vault: Vault, item: Name) -> read Revision {
  vault.latest_revision(item) else panic("only saved items are tried")
}
