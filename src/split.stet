// Decides which of a designer's items can't be revised in place, and have to be *split*: saved
// under a new name, while everyone else keeps the old item.
import ./blame
import ./cause { Cause, Splits }
import ./clash { Referee }
import ./design { Mate, Name }
import ./drop_in
import ./request { Request }
import ./reuse
import ./trial { Edits, PlacedMisfit, Trial }
import ./vault { Vault }

// The designer's own items have to fit with all of the edits.
//
// An assembly that a search split for a clash may turn out to have been new anyway. Then there's
// another search with that known, so that the other edits in the clash are spared.
pub fn find(request: Request) -> Splits {
  others = Others(request)
  var referee = Referee()
  loop {
    (splits, reused) = search(request, others, edit referee)
    if not referee.has_settled_any() { return splits }

    takers = others.taking_in(request.vault, request.edits, request.own, reused)
      .map(((item, _)) => copy item)
    if not referee.reconsider(request, splits, Set.of(takers)) { return splits }
  }
}

// Tries the edits in everyone else's assemblies, withdraws those that are to blame, and repeats.
// One round isn't enough: a split assembly leaves its old design behind, which is one more place
// for the remaining edits to fit, and an edit may have fitted only beside one that's now withdrawn.
//
// Returns the splits, and the items that they reuse.
fn search(request: Request, others: Others, edit referee: Referee) -> (Splits, Set<Name>) {
  var progress = Progress(request, others)
  loop {
    culprits = progress.next_to_withdraw(edit referee)
    if not culprits.is_empty() {
      progress.withdraw(culprits)
      continue
    }

    // Everything fits, so now it's known which items would be reused.
    splits = progress.needed_splits(referee)
    reused = reuse.name_splits(request, Set.of(splits.keys())).reused()
    takers = others.taking_in(request.vault, progress.kept, progress.theirs, reused)
    if takers.is_empty() { return (splits, reused) }
    progress.withdraw(takers)
  }
}

// Edits to withdraw. If one is here twice, its first cause stands.
type Blames = List<(Name, Cause)>

// `items` are those that the edits reach, and that aren't the designer's. That includes the old
// item of each heading with `as`. `used_before` is what they had in them until now, with each item
// after those that it uses.
data Others { items: List<Name>, used_before: List<Name> }

fn Others.new(request: Request) -> Others {
  Request { vault, edits, asked, own } = request
  affected = trial.run(vault, edits, vault.latest.keys()).changed
  items = affected.filter(item => asked.has(item) or not own.offered.has(item))
  Others { items, used_before: trial.bottom_up(vault, Edits(), items) }
}

// Returns what they used before, and is also in this trial.
fn Others.used_in(self, tried: Trial) -> List<Name> {
  @used_before.filter(item => tried.offered.has(item))
}

// A reused item has a name already, so an edit can bring it to the others without going through the
// item that was split. Returns their assemblies that would have one in a place where they didn't.
fn Others.taking_in(self, vault: Vault, edits: Edits, tried: Trial, reused: Set<Name>) -> Blames {
  if reused.is_empty() { return [] }

  nearest = Nearest(vault, edits, tried.offered.keys(), reused)
  @used_in(tried).filter_map(item => {
    saved = try vault.latest_revision(item)
    taken = (try edits.get(item)).members.filter_map((name, member) => {
      if saved.design.members.get(name)?.item == member.item { return none }
      nearest.at_or_inside(member.item)
    })

    (copy item, Cause.holds(try taken.first()))
  })
}

// How far a search has got. Nothing in `splits`, `blamed` or `held` is changed once it's there.
data Progress {
  request: read Request,
  others: read Others,
  splits: Set<Name>,
  // Why each edit that was to blame was withdrawn.
  blamed: Splits = Splits(),
  // For each split item that holds others, the nearest of them when that was first found.
  held: Map<Name, Name> = Map(),
  // The edits that haven't been withdrawn, and the trial of the others' items with just those.
  kept: Edits,
  theirs: Trial = Trial {},
}

fn Progress.new(request: Request, others: Others) -> Progress {
  var progress = Progress {
    request,
    others,
    splits: Set.of(request.asked.keys()),
    kept: request.edits,
  }

  progress.withdraw([])
  progress
}

// Splits these items, withdraws the edits of all that is or holds a split item, and tries the rest.
fn Progress.withdraw(edit self, culprits: Blames) {
  Request { vault, edits, own, .. } = @request
  for (item, cause) in culprits {
    if @splits.add(item) { @blamed[item] = cause }
  }

  withdrawn = @request.with_holders(@splits.keys())
  @kept.retain((item, _) => not withdrawn.has(item))
  @theirs = trial.run(vault, @kept, @others.items)

  // Revising an assembly to hold a split item would carry that item to all of the assembly's users.
  // So it's split too, if the others have it.
  for item in withdrawn {
    if @theirs.offered.has(item) { @splits.add(item) }
  }

  for item, inner in Nearest(vault, edits, own.changed, @splits).inside {
    if @splits.has(item) and not @held.has(item) { @held[item] = inner }
  }
}

// Edits that only add up to a misfit come late, because withdrawing the others may mend it. One
// that moves no hole comes last, since it's only unfit for the edits inside it, and those are
// judged as if it weren't there.
fn Progress.next_to_withdraw(self, edit referee: Referee) -> Blames {
  vault = @request.vault
  culprits = blame.find(vault, @kept, @theirs.misfits)
  if not culprits.clear.is_empty() { return breaking(culprits.clear) }

  unfit = breaking(drop_in.find_unfit(vault, @kept, @theirs, @others.used_before))
  loosening = @others.used_in(@theirs)
    .filter_map(item => (copy item, Cause.loosens(try lost_mate(vault, @kept, item))))
  at_fault = loosening + unfit.filter(((item, _)) => drop_in.moves_a_hole(vault, @kept, item))
  if not at_fault.is_empty() { return at_fault }
  if culprits.together.is_empty() { return unfit }

  due = referee.settle(vault, @kept, @theirs.changed, culprits.together)
  breaking(due.flat_map(clash => clash.items.map(item => (copy item, copy clash.placed))))
}

// An item may have been reaching the others only through an edit that's now withdrawn, and then it
// needn't be split after all.
fn Progress.needed_splits(self, referee: Referee) -> Splits {
  needed = @splits.keys().filter(item => @theirs.offered.has(item))
  Splits.of(needed, item => (copy item, @cause_of(item, referee)))
}

// An item may be split for several causes. The first here that applies is the one that's given.
fn Progress.cause_of(self, item: Name, referee: Referee) -> Cause {
  Request { vault, edits, asked, .. } = @request
  if asked.get(item) is some(name) { return :asked(name) }
  if lost_mate(vault, edits, item) is some(mate) { return :loosens(mate) }

  cause = @blamed.get(item) else return :holds(@held[item])

  // The split item inside it matters more than its misfit, if it's new anyway or moves no hole.
  if cause is :breaks(_, _)
      and @held.get(item) is some(inner)
      and (referee.is_new_anyway(item) or not drop_in.moves_a_hole(vault, edits, item)) {
    return :holds(inner)
  }

  cause
}

fn breaking(culprits: [(Name, PlacedMisfit)]) -> Blames {
  culprits.map(((item, placed)) => (copy item, Cause.breaks(placed.assembly, placed.misfit)))
}

fn lost_mate(vault: Vault, edits: Edits, item: Name) -> Mate? {
  (try edits.get(item)).lost_mate(try vault.latest_revision(item)?.design)
}

// For each item that has one of `targets` inside it, the first that its members lead to.
data Nearest { targets: read Set<Name>, inside: Map<Name, Name> = Map() }

// Each of `items` comes after those that it uses.
fn Nearest.new(vault: Vault, edits: Edits, items: [Name], targets: Set<Name>) -> Nearest {
  var nearest = Nearest { targets }
  if targets.is_empty() { return nearest }

  for item in items {
    for used in trial.design_of(vault, edits, item).items() {
      nearest.inside[item] = nearest.at_or_inside(used) else continue
      break
    }
  }

  nearest
}

fn Nearest.at_or_inside(self, item: Name) -> Name? {
  if @targets.has(item) { item } else { @inside.get(item) }
}
