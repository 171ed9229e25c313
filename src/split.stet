// Decides which of a designer's items can't be revised in place, and have to be *split*: saved
// under a new name, while everyone else keeps the old item.
import ./blame
import ./cause { Cause, Splits }
import ./clash { Referee }
import ./design { Holes, Name }
import ./drop_in
import ./request { Request }
import ./reuse
import ./trial { Edits, PlacedMisfit, Trial }
import ./vault { Vault }

// The designer's own items have to fit with all of the edits. The old items that they asked to
// split count as someone else's.
//
// It tries the edits in everyone else's assemblies, withdraws those that are to blame, and repeats.
// One round isn't enough: a split assembly leaves its old design behind, which is one more place
// for the remaining edits to fit, and an edit may have fitted only beside one that's now withdrawn.
//
// An assembly that was split for a clash may turn out to have been new anyway. Then it starts again
// with that known, so that the other edits in the clash are spared.
pub fn find(request: Request) -> Splits {
  Request { vault, edits, own, .. } = request
  asked = Splits.of_pairs(request.asked.map((item, name) => (copy item, Cause.asked(name))))
  affected = trial.run(vault, edits, vault.latest.keys()).changed
  others = affected.filter(item => asked.has(item) or not own.offered.has(item))
  used_before = trial.bottom_up(vault, Edits(), others)

  var splits = copy asked, kept = copy edits, referee = Referee()
  loop {
    withdrawn = request.with_holders(splits.keys())
    kept.retain((item, _) => not withdrawn.has(item))

    theirs = trial.run(vault, kept, others)
    split_shared_holders(vault, edits, own, theirs.offered, referee, edit splits)
    var blamed = next_to_withdraw(vault, kept, theirs, used_before, edit referee)
    if blamed.is_empty() {
      // An item may have been reaching the others only through an edit that's now withdrawn.
      var needed = copy splits
      needed.retain((item, _) => theirs.offered.has(item))

      // A lost mate is given in place of any cause but the designer's asking.
      for item, edit cause in needed {
        if not asked.has(item) { cause = loosening(vault, edits, item) else continue }
      }

      reused = reuse.name_splits(request, Set.of(needed.keys())).reused()
      blamed = taking_in(vault, kept, theirs, used_before, reused)
      if blamed.is_empty() {
        if not referee.has_settled_any() { return needed }
        takers = taking_in(vault, edits, own, used_before, reused).map(((item, _)) => copy item)
        if not referee.reconsider(request, needed, Set.of(takers)) { return needed }
        (splits, kept) = (copy asked, copy edits)
      }
    }

    for (item, cause) in blamed {
      if not splits.has(item) { splits[item] = cause }
    }
  }
}

// Edits that only add up to a misfit come late, because withdrawing the others may mend it. One
// that moves no hole comes last, since it's only unfit for the
// edits inside it, and those are judged as if it weren't there.
fn next_to_withdraw(
  vault: Vault,
  kept: Edits,
  theirs: Trial,
  used_before: [Name],
  edit referee: Referee,
) -> List<(Name, Cause)> {
  culprits = blame.find(vault, kept, theirs.misfits)
  if not culprits.clear.is_empty() { return breaking(culprits.clear) }

  still_used = used_before.filter(item => theirs.offered.has(item))
  unfit = breaking(drop_in.find_unfit(vault, kept, theirs, used_before))
  at_fault = still_used.filter_map(item => (copy item, try loosening(vault, kept, item)))
    + unfit.filter(((item, _)) => drop_in.moves_a_hole(vault, kept, item))
  if not at_fault.is_empty() { return at_fault }
  if culprits.together.is_empty() { return unfit }

  due = referee.settle(vault, kept, theirs.changed, culprits.together)
  breaking(due.flat_map(found => found.items.map(item => (copy item, copy found.placed))))
}

// A reused item has a name already, so an edit can bring it to the others without going through the
// item that was split. Returns their assemblies that would have one in a place where they didn't.
fn taking_in(
  vault: Vault,
  kept: Edits,
  theirs: Trial,
  used_before: [Name],
  reused: Set<Name>,
) -> List<(Name, Cause)> {
  if reused.is_empty() { return [] }

  // For each item that's reused or has a reused item inside it, the nearest such item.
  var nearest = Map.of(reused.keys(), item => (copy item, copy item))
  for item, _ in theirs.offered {
    held = trial.design_of(vault, kept, item).items().filter_map(used => copy nearest.get(used))
    if not reused.has(item) { nearest[item] = held.first() else continue }
  }

  used_before.filter(item => theirs.offered.has(item)).filter_map(item => {
    saved = try vault.head(item)
    taken = (try kept.get(item)).members.filter_map((name, member) => {
      if saved.design.members.get(name)?.item == member.item { return none }
      copy nearest.get(member.item)
    })

    (copy item, Cause.holds(try taken.first()))
  })
}

fn breaking(culprits: [(Name, PlacedMisfit)]) -> List<(Name, Cause)> {
  culprits.map(((item, placed)) => (copy item, Cause.breaks(placed.assembly, placed.misfit)))
}

fn loosening(vault: Vault, edits: Edits, item: Name) -> Cause? {
  :loosens(try (try edits.get(item)).lost_mate(try vault.head(item)?.design))
}

// Revising an assembly to hold a split item would carry that item to all of the assembly's users.
// So it's split too if it's one of `in_others`, which is what the others have with the edits that
// are kept. That takes the place of a misfit, if it's new anyway or moves no hole itself.
fn split_shared_holders(
  vault: Vault,
  edits: Edits,
  own: Trial,
  in_others: Map<Name, Holes>,
  referee: Referee,
  edit splits: Splits,
) {
  // For each item that's split or has a split item inside it, the nearest such item.
  var nearest = Map<Name, Name>()
  for item in own.changed {
    held = trial.design_of(vault, edits, item).items().filter_map(used => copy nearest.get(used))
    if held.first() is some(inner) {
      nearest[item] = inner
      lacks_cause = match splits.get(item) {
        none => in_others.has(item)
        some(:breaks(_, _)) =>
          referee.is_new_anyway(item) or not drop_in.moves_a_hole(vault, edits, item)
        else => false
      }

      if lacks_cause { splits[item] = :holds(inner) }
    }

    if splits.has(item) { nearest[item] = item }
  }
}
