// Tries the planner on random product ranges, against a slow model that shares none of its code.
// The model is one-dimensional: every item has holes a and b on the x axis, in whole millimeters.
import random
import ./design { Id }
import ./plan { Refusal, Step }
import ./vault { Vault }
import ./work_file

// An assembly mates its left member's b with its right member's a, and exposes the other two holes.
type Shape = part(a: Int, b: Int) | assembly(left: Use, right: Use, tolerance: Int)
data Use { item: Text, at: Int }
type Range = Map<Text, Shape>

fn hole_a(range: Range, item: Str) -> Int {
  match range[item] {
    :part(a, _) => a
    :assembly(left, _, _) => left.at + hole_a(range, left.item)
  }
}

fn hole_b(range: Range, item: Str) -> Int {
  match range[item] {
    :part(_, b) => b
    :assembly(_, right, _) => right.at + hole_b(range, right.item)
  }
}

fn fits(range: Range, item: Str) -> Bool {
  :assembly(left, right, tolerance) = range[item] else return true
  gap = left.at + hole_b(range, left.item) - right.at - hole_a(range, right.item)
  gap.abs() <= tolerance and fits(range, left.item) and fits(range, right.item)
}

fn contents(range: Range, item: Str) -> List<Text> {
  :assembly(left, right, _) = range[item] else return [item]
  contents(range, left.item) + contents(range, right.item) + [item]
}

// Describes everything about an item except the names.
fn drawing(range: Range, item: Str) -> Text {
  match range[item] {
    :part(a, b) => "({a} {b})"
    :assembly(left, right, tolerance) =>
      "[{drawing(range, left.item)} {left.at} {drawing(range, right.item)} {right.at} {tolerance}]"
  }
}

fn text_of(title: Str, shape: Shape) -> Text {
  match shape {
    :part(a, b) => "part {title}\nhole a at {a} 0 diameter 8\nhole b at {b} 0 diameter 8\n"
    :assembly(left, right, tolerance) => """
      assembly {title}
      use left {left.item} at {left.at} 0
      use right {right.item} at {right.at} 0
      mate left.b right.a within {tolerance} diameter 8 to 8
      expose left.a as a
      expose right.b as b

      """
  }
}

// Reads the latest revisions back, and checks that each is pinned to the latest of its members.
fn range_in(vault: Vault) -> Range {
  var range = Range()
  for item, number in vault.latest {
    revision = vault.revisions[Id { item, number }]
    expect revision.pins.all((used, pin) => pin == vault.latest[used])
    uses = revision.design.members.map((_, member) => {
      Use { item: member.item, at: member.placement.x.units / 1000 }
    })

    range[item] = if uses is [left, right] {
      :assembly(left, right, revision.design.mates[0].tolerance.offset.units / 1000)
    } else {
      :part(revision.holes["a"].x.units / 1000, revision.holes["b"].x.units / 1000)
    }
  }

  range
}

fn pick(edit rng: random.Rng, items: [Text]) -> Text { items[rng.below(items.size)] }

fn random_range(edit rng: random.Rng) -> Range {
  var range = Range()
  for n in 0..3 { range["p{n}"] = :part(0, 10 + n) }
  for n in 0..5 {
    (left, right) = (pick(edit rng, range.keys()), pick(edit rng, range.keys()))
    at = hole_b(range, left)
    range["s{n}"] = :assembly(Use { item: left, at: 0 }, Use { item: right, at }, rng.below(4))
  }

  range
}

// Moves holes and members, and sometimes swaps a member for a part or loosens a tolerance.
fn random_edit(edit rng: random.Rng, shape: Shape) -> Shape {
  (first, second) = (rng.below(5) - 2, rng.below(5) - 2)
  match shape {
    :part(a, b) => :part(a + first, b + second)
    :assembly(left, right, tolerance) => {
      item = if rng.below(4) == 0 { "p{rng.below(3)}" } else { copy right.item }
      :assembly(
        Use { item: left.item, at: left.at + first },
        Use { item, at: right.at + second },
        tolerance + rng.below(4),
      )
    }
  }
}

type Ending = refused | revised | split

// A designer checks out a random item, edits some of what's in it, and saves.
fn check_one_save(edit rng: random.Rng, edit vault: Vault) -> Ending {
  was = range_in(vault)
  root = pick(edit rng, was.keys())
  listed = Set.of(contents(was, root)).keys()
  var drawn = copy was, text = ""
  for item in listed {
    if rng.below(2) == 0 { drawn[item] = random_edit(edit rng, was[item]) }
    text += text_of("{item}@{vault.latest[item]}", drawn[item])
  }

  steps = plan.make(vault, work_file.parse(text)) catch Refusal.misfits(_) {
    expect not listed.all(item => fits(drawn, item))
    return :refused
  }

  for step in steps { vault.add(step.revision) }
  now = range_in(vault)
  new_names = Map<Text, Text>.of_pairs(steps.filter_map(step => new_name_in(step)))

  // Everything fits, and the designer has got exactly what they drew.
  expect now.all((item, _) => fits(now, item))
  for item in listed {
    expect drawing(now, new_names.get(item) else item) == drawing(drawn, item)
  }

  // There's a new item if and only if revising in place would have broken something.
  expect new_names.is_empty() == drawn.all((item, _) => fits(drawn, item))

  // Other people's assemblies, and the items that were split, are as they were, and hold no new
  // item.
  own = listed.flat_map(item => contents(drawn, item))
  for item, shape in was {
    if own.has(item) and not new_names.has(item) { continue }
    expect now[item] == shape and contents(now, item).all(inner => was.has(inner))
  }

  if new_names.is_empty() { :revised } else { :split }
}

fn new_name_in(step: Step) -> (Text, Text)? {
  :split(from, _) = step.outcome else return none
  (from.item, step.revision.id.item)
}

fn check_history(seed: u64) -> List<Ending> {
  var rng = random.new(seed), vault = Vault()
  text = random_range(edit rng).map((item, shape) => text_of(item, shape)).join("")
  for step in plan.make(vault, work_file.parse(text)) { vault.add(step.revision) }
  List.filled_by(8, _ => check_one_save(edit rng, edit vault))
}

test "random saves keep the rules" (seed: u64) { _ = check_history(seed) }

test "random saves end in each way often" {
  endings = List.filled_by(300, seed => check_history(u64(seed))).flat_map(history => copy history)
  expect Ending.all.all(ending => endings.count(seen => seen == ending) >= 300)
}
