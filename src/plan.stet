// Decides which revisions and new items a work file turns into.
import json { Json }
import ./cause { Cause, Splits }
import ./design { Id, Name, RevisionNumber }
import ./request { Request }
import ./reuse { Naming }
import ./split
import ./trial { BadStructure, Edits, PlacedMisfit }
import ./vault { Revision, Vault }
import ./work_file { Draft, Drafts }

// `updated` is for an assembly that wasn't edited, and only takes in what became of its members.
// `reused` is a split that takes a revision which is there without it.
pub type Outcome =
  | added
  | revised
  | updated
  | split(from: Id, cause: Cause)
  | reused(from: Id, cause: Cause)

pub Outcome is Json

pub fn Outcome.is_reuse(self) -> Bool { self is :reused(_, _) }

// Returns the revision that was split, whether that made an item or reused one.
pub fn Outcome.split_from(self) -> Id? {
  match self {
    :split(from, _) | :reused(from, _) => from
    :added | :revised | :updated => none
  }
}

// Each step comes after the steps for the items that it uses.
pub data Step { revision: Revision, outcome: Outcome }

pub type Refusal =
  | name_taken(latest: Id)
  | unknown_base(Id)
  | out_of_date(base: Id, latest: Id)
  | bad_name(item: Name, asked: Name, problem: NameProblem)
  | bad_structure(BadStructure)
  | misfits(List<PlacedMisfit>)

// Why a heading can't have the name that it asks for.
pub table NameProblem | message: Str {
  no_revision         | "its heading has no revision"
  own_name            | "that's its own name"
  asked_twice         | "that name is asked for twice"
  taken               | "that name is taken"
  other_design        | "that name is taken, by an item of its family with another design"
}

pub fn make(vault: Vault, drafts: Drafts) -> List<Step> fails Refusal {
  asked = asked_names(vault, drafts)
  var edits = Edits()
  for item, draft in drafts {
    if is_edit(vault, item, draft) or asked.has(item) { edits[item] = draft.design }
  }

  steps_for(Request(vault, edits, asked, drafts.keys())) catch BadStructure(problem) {
    fail Refusal.bad_structure(problem)
  }
}

// An item of the family may be asked for. Its design is compared once every member has its name.
fn asked_names(vault: Vault, drafts: Drafts) -> Map<Name, Name> fails Refusal {
  var asked = Map<Name, Name>(), names = Set<Name>()
  for item, draft in drafts {
    name = draft.asked else continue
    if draft.base is none { fail Refusal.bad_name(item, name, :no_revision) }
    if name == item { fail Refusal.bad_name(item, name, :own_name) }
    if not names.add(name) { fail Refusal.bad_name(item, name, :asked_twice) }
    if (vault.latest.has(name) or drafts.has(name)) and vault.founder(name) != vault.founder(item) {
      fail Refusal.bad_name(item, name, :taken)
    }

    asked[item] = name
  }

  asked
}

// Says whether a draft replaces the latest design. Designs are compared and not revision numbers,
// since a colleague's edit of a part gives a new number to every assembly above it.
fn is_edit(vault: Vault, item: Name, draft: Draft) -> Bool fails Refusal {
  // A design is only replaced by someone who started from it.
  claim if succeeds and result and vault.latest_revision(item) is some(latest) {
    draft.base is some(number) and vault.revisions.get(Id { item, number })?.design == latest.design
  }

  found = vault.latest_revision(item)
  number = draft.base else {
    taken = found else return true
    if taken.design == draft.design { return false }
    fail Refusal.name_taken(taken.id)
  }

  base_id = Id { item, number }
  base = vault.revisions.get(base_id) else fail Refusal.unknown_base(base_id)
  latest = found else panic("an item that has a revision has a latest one")
  if draft.design == latest.design { return false }
  if base.design == latest.design { return true }

  // An untouched draft may lag behind, unless its assembly now uses other items. Then an edit of
  // one of its old members would miss the very assembly that it was made for.
  is_untouched = draft.design == base.design and draft.asked is none
  if is_untouched and base.design.items() == latest.design.items() { return false }
  fail Refusal.out_of_date(base_id, latest.id)
}

fn steps_for(request: Request) -> List<Step> {
  if not request.own.misfits.is_empty() { fail Refusal.misfits(request.own.misfits) }

  splits = split.find(request)
  naming = reuse.name_splits(request, Set.of(splits.keys()))
  verdicts = Verdicts(request, splits, naming)
  check_asked_designs(request, naming, verdicts.designs)
  numbered(request.vault, verdicts)
}

// What becomes of the designer's items, by the names that they're saved under. An item that has a
// design here and no outcome is only updated. `reuses` has the splits that take each item.
data Verdicts {
  designs: Edits = Edits(),
  outcomes: Map<Name, Outcome> = Map(),
  reuses: Map<Name, List<Outcome>> = Map(),
}

fn Verdicts.new(request: Request, splits: Splits, naming: Naming) -> Verdicts {
  Request { vault, edits, own, .. } = request
  var verdicts = Verdicts {}
  for item in own.changed.sorted() {
    name = naming.new_names.get(item) else item
    design = request.design_of(item).renamed(naming.new_names)
    if splits.get(item) is some(cause) {
      from = Id { item, number: vault.latest[item] }
      if naming.reusing.has(item) {
        verdicts.reuses.get_or_insert(name, []).push(:reused(from, cause))
        continue
      }

      verdicts.outcomes[name] = :split(from, cause)
    } else if vault.latest_revision(item)?.design == design {
      continue  // Even an edit ends here, if reuse gives it back the members that it had.
    } else if edits.has(item) {
      verdicts.outcomes[name] = if vault.latest.has(item) { :revised } else { :added }
    }

    verdicts.designs[name] = design
  }

  verdicts
}

// The item that a heading asks for has to end up with the design that was drawn.
fn check_asked_designs(request: Request, naming: Naming, designs: Edits) {
  for item, name in request.asked {
    drawn = request.edits[item].renamed(naming.new_names)
    if trial.design_of(request.vault, designs, name) != drawn {
      fail Refusal.bad_name(item, name, :other_design)
    }
  }
}

// Gives a revision to each item that has a new design, and to every assembly above one.
fn numbered(vault: Vault, verdicts: Verdicts) -> List<Step> {
  Verdicts { designs, outcomes, reuses } = verdicts
  whole = trial.run(vault, designs, vault.latest.keys() + designs.keys())
  changed = Set.of(whole.changed)
  var steps = List<Step>(), numbers = copy vault.latest
  for item, holes in whole.offered {
    if not changed.has(item) and not reuses.has(item) { continue }
    id = if changed.has(item) { vault.next_id(item) } else { Id { item, number: numbers[item] } }
    numbers[item] = id.number
    design = trial.design_of(vault, designs, item)
    pins = Map<Name, RevisionNumber>.of(design.items(), used => (used, numbers[used]))
    revision = Revision { id, design, pins, holes }
    if changed.has(item) {
      steps.push(Step { revision, outcome: outcomes.get(item) else :updated })
    }

    for outcome in reuses.get(item) else continue { steps.push(Step { revision, outcome }) }
  }

  steps
}

// Returns these revisions and all that they use, as drafts to edit.
pub fn check_out(vault: Vault, roots: [Id]) -> Drafts {
  Map.of(vault.inside(roots), id => {
    (copy id.item, Draft { base: id.number, design: vault.revisions[id].design })
  })
}
