// Tries the planner on random product ranges, against the slow model in flat_range.tests.
import random { Rng }
import ./flat_range {
  Hole, Joint, Range, Shape, Use, contents, fits, hole_names, placed_hole, range_in, smallest,
}
import ./plan { Refusal, Step }
import ./vault { Vault }
import ./work_file

fn pick(edit rng: Rng, items: [Text]) -> Text { items[rng.below(items.size)] }

fn random_part(edit rng: Rng) -> Shape {
  var holes = Map<Text, Hole>()
  for name in hole_names {
    holes[name] = Hole { x: rng.between(-2, 2), y: rng.between(-1, 1) }
  }

  Shape { body: :part(holes) }
}

fn random_use(edit rng: Rng, items: [Text]) -> Use {
  Use { item: pick(edit rng, items), quarter_turns: rng.below(4), is_flipped: rng.chance(0.5) }
}

// Moves the right member to where the two holes meet exactly.
fn line_up(range: Range, edit joint: Joint) {
  left = placed_hole(range, joint.left, "b") else return
  right = placed_hole(range, joint.right, "a") else return
  joint.right.x += left.x - right.x
  joint.right.y += left.y - right.y
}

fn random_assembly(edit rng: Rng, range: Range, items: [Text]) -> Shape {
  var joint = Joint {
    left: random_use(edit rng, items),
    right: random_use(edit rng, items),
    tolerance: rng.below(4),
    largest: smallest + rng.below(2),
  }

  line_up(range, edit joint)
  Shape { body: :assembly(joint, Set.of(hole_names)) }
}

fn random_range(edit rng: Rng) -> Range {
  var range = Range()
  for n in 0..3 { range["p{n}"] = random_part(edit rng) }
  for n in 0..5 {
    range["s{n}"] = random_assembly(edit rng, range, range.keys())
  }

  range
}

fn edit_part(edit rng: Rng, edit holes: Map<Text, Hole>) {
  name = pick(edit rng, hole_names)
  edit hole = holes.get_or_insert(name, Hole { x: 0, y: 0 })
  match rng.below(10) {
    0 => _ = holes.swap_remove(name)
    1 | 2 => hole.size = smallest + rng.between(-1, 2)
    3 | 4 => hole.y += rng.between(-2, 2)
    else => hole.x += rng.between(-2, 2)
  }
}

fn edit_use(edit rng: Rng, usable: [Text], edit used: Use) {
  match rng.below(8) {
    0 => used.item = pick(edit rng, usable)
    1 => used.quarter_turns = rng.below(4)
    2 => used.is_flipped = not used.is_flipped
    3 | 4 => used.y += rng.between(-2, 2)
    else => used.x += rng.between(-2, 2)
  }
}

fn edit_assembly(
  edit rng: Rng,
  range: Range,
  usable: [Text],
  edit joint: Joint,
  edit exposed: Set<Text>,
) {
  match rng.below(12) {
    0 => _ = exposed.swap_remove(pick(edit rng, hole_names))
    1 => exposed.extend(hole_names)
    2 => joint.largest = smallest + rng.below(3)
    3 | 4 => joint.tolerance = rng.below(5)
    5..=8 => edit_use(edit rng, usable, edit joint.left)
    else => edit_use(edit rng, usable, edit joint.right)
  }

  if rng.chance(0.5) { line_up(range, edit joint) }
}

// Makes up to three changes to an item. With none, only its note is new.
fn random_edit(edit rng: Rng, range: Range, item: Str) -> Shape {
  usable = range.keys().filter(other => not contents(range, [other]).has(item))
  var shape = Shape { ..range[item], note: rng.below(3) }
  for _ in 0..rng.below(4) {
    match edit shape.body {
      :part(holes) => edit_part(edit rng, edit holes)
      :assembly(joint, exposed) => edit_assembly(edit rng, range, usable, edit joint, edit exposed)
    }
  }

  shape
}

// Adds a part or an assembly, and returns its name, which is the next that a split would take.
fn add_item(edit rng: Rng, edit range: Range) -> Text {
  var number = 1
  while range.has("p0-alt{number}") { number += 1 }
  range["p0-alt{number}"] = if rng.chance(0.5) {
    random_part(edit rng)
  } else {
    random_assembly(edit rng, range, range.keys())
  }

  "p0-alt{number}"
}

// `drawn` is the whole range as the designer sees it, and `listed` is what the file has of it.
data WorkFile { drawn: Range, listed: List<Text>, text: Text }

// A designer checks out up to three items, and edits some of what's in them. They may add an item,
// and may leave out one that they haven't touched.
fn random_work(edit rng: Rng, vault: Vault) -> WorkFile {
  base = range_in(vault)
  var work = WorkFile { drawn: base, listed: [], text: "" }
  items = contents(base, rng.sample(base.keys(), rng.between(1, 3)))
  if rng.chance(0.25) {
    item = add_item(edit rng, edit work.drawn)
    work.text += work.drawn[item].written(item)
    work.listed.push(item)
  }

  for item in items.reversed() {
    if rng.chance(0.4) {
      work.drawn[item] = random_edit(edit rng, work.drawn, item)
    } else if rng.chance(0.2) {
      continue
    }

    work.text += work.drawn[item].written("{item}@{vault.latest[item]}")
    work.listed.push(item)
  }

  work
}

type Ending = refused | revised | split

fn check_one_save(edit rng: Rng, edit vault: Vault) -> Ending {
  was = range_in(vault)
  WorkFile { drawn, listed, text } = random_work(edit rng, vault)
  steps = plan.make(vault, work_file.parse(text)) catch Refusal.misfits(_) {
    expect not listed.all(item => fits(drawn, item))
    return :refused
  }

  for step in steps { vault.add(step.revision) }
  now = range_in(vault)
  new_names = Map<Text, Text>.of_pairs(steps.filter_map(step => new_name_in(step)))

  // Everything fits, and the designer has got exactly what they drew.
  own = contents(drawn, listed)
  expect now.all((item, _) => fits(now, item))
  for item in own {
    expect now[new_names.get(item) else item] == drawn[item].renamed(new_names)
  }

  // Nothing else is added, and a split takes a name that's free.
  expect now.size == drawn.size + new_names.size

  // There's a new item if and only if revising in place would have broken something.
  expect new_names.is_empty() == drawn.all((item, _) => fits(drawn, item))

  // Other people's assemblies, and the items that were split, are as they were, and hold nothing
  // that was split off.
  for item, shape in was {
    if own.has(item) and not new_names.has(item) { continue }
    expect now[item] == shape and contents(now, [item]).all(inner => drawn.has(inner))
  }

  if new_names.is_empty() { :revised } else { :split }
}

fn new_name_in(step: Step) -> (Text, Text)? {
  :split(from, _) = step.outcome else return none
  (from.item, step.revision.id.item)
}

fn check_history(seed: u64) -> List<Ending> {
  var rng = random.new(seed), vault = Vault()
  text = random_range(edit rng).map((item, shape) => shape.written(item)).join("")
  for step in plan.make(vault, work_file.parse(text)) { vault.add(step.revision) }
  List.filled_by(8, _ => check_one_save(edit rng, edit vault))
}

test "random saves keep the rules" (seed: u64) { _ = check_history(seed) }

test "random saves end in each way often" {
  endings = List.filled_by(300, seed => check_history(u64(seed))).flat_map(history => copy history)
  expect Ending.all.all(ending => endings.count(seen => seen == ending) >= 300)
}
