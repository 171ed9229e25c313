// Makes random product ranges, and random work files that edit them.
import random { Rng }
import ../design { Name }
import ../vault { Vault }
import ./flat_range {
  Hole, Joint, Range, Shape, Use, contents, hole_names, placed_hole, range_in, smallest,
}
import ./work { WorkFile, family }

fn pick(edit rng: Rng, items: [Text]) -> Text { items[rng.below(items.size)] }

fn random_part(edit rng: Rng) -> Shape {
  var holes = Map<Text, Hole>()
  for name in hole_names {
    holes[name] = Hole { x: rng.between(-2, 2), y: rng.between(-1, 1) }
  }

  Shape { body: :part(holes) }
}

fn random_use(edit rng: Rng, items: [Text]) -> Use {
  Use { item: pick(edit rng, items), quarter_turns: rng.below(4), is_flipped: rng.chance(0.5) }
}

// Moves the right member to where the two holes meet exactly.
fn line_up(range: Range, edit joint: Joint) {
  left = placed_hole(range, joint.left, "b") else return
  right = placed_hole(range, joint.right, "a") else return
  joint.right.x += left.x - right.x
  joint.right.y += left.y - right.y
}

fn random_assembly(edit rng: Rng, range: Range, items: [Text]) -> Shape {
  var joint = Joint {
    left: random_use(edit rng, items),
    right: random_use(edit rng, items),
    tolerance: rng.below(4),
    largest: smallest + rng.below(2),
  }

  line_up(range, edit joint)
  Shape { body: :assembly(joint, Set.of(hole_names)) }
}

pub fn random_range(edit rng: Rng) -> Range {
  var range = Range()
  for n in 0..3 { range["p{n}"] = random_part(edit rng) }
  for n in 0..5 {
    range["s{n}"] = random_assembly(edit rng, range, range.keys())
  }

  range
}

fn edit_part(edit rng: Rng, edit holes: Map<Text, Hole>) {
  name = pick(edit rng, hole_names)
  edit hole = holes.get_or_insert(name, Hole { x: 0, y: 0 })
  match rng.below(10) {
    0 => _ = holes.swap_remove(name)
    1 | 2 => hole.size = smallest + rng.between(-1, 2)
    3 | 4 => hole.y += rng.between(-2, 2)
    else => hole.x += rng.between(-2, 2)
  }
}

fn edit_use(edit rng: Rng, usable: [Text], edit used: Use) {
  match rng.below(8) {
    0 => used.item = pick(edit rng, usable)
    1 => used.quarter_turns = rng.below(4)
    2 => used.is_flipped = not used.is_flipped
    3 | 4 => used.y += rng.between(-2, 2)
    else => used.x += rng.between(-2, 2)
  }
}

fn edit_assembly(
  edit rng: Rng,
  range: Range,
  usable: [Text],
  edit joint: Joint,
  edit exposed: Set<Text>,
) {
  match rng.below(12) {
    0 => _ = exposed.swap_remove(pick(edit rng, hole_names))
    1 => exposed.extend(hole_names)
    2 => joint.largest = smallest + rng.below(3)
    3 | 4 => joint.tolerance = rng.below(5)
    5..=8 => edit_use(edit rng, usable, edit joint.left)
    else => edit_use(edit rng, usable, edit joint.right)
  }

  if rng.chance(0.5) { line_up(range, edit joint) }
}

// Makes up to three changes to an item. With none, only its note is new.
fn random_edit(edit rng: Rng, range: Range, item: Str) -> Shape {
  usable = range.keys().filter(other => not contents(range, [other]).has(item))
  var shape = Shape { ..range[item], note: rng.below(3) }
  for _ in 0..rng.below(4) {
    match edit shape.body {
      :part(holes) => edit_part(edit rng, edit holes)
      :assembly(joint, exposed) => edit_assembly(edit rng, range, usable, edit joint, edit exposed)
    }
  }

  shape
}

// Adds a part or an assembly, and returns its name, which is the next that a split would take.
fn add_item(edit rng: Rng, edit range: Range) -> Text {
  var number = 1
  while range.has("p0-alt{number}") { number += 1 }
  range["p0-alt{number}"] = if rng.chance(0.5) {
    random_part(edit rng)
  } else {
    random_assembly(edit rng, range, range.keys())
  }

  "p0-alt{number}"
}

// A designer checks out up to three items, and edits some of what's in them. They may add an item,
// and may leave out one that they haven't touched.
pub fn random_work(edit rng: Rng, vault: Vault) -> WorkFile {
  base = range_in(vault)
  var work = WorkFile { base, drawn: base, listed: [], text: "" }
  items = contents(base, rng.sample(base.keys(), rng.between(1, 3)))
  if rng.chance(0.25) {
    item = add_item(edit rng, edit work.drawn)
    work.text += work.drawn[item].written(item)
    work.listed.push(item)
  }

  for item in items.reversed() {
    if rng.chance(0.4) {
      work.drawn[item] = random_edit(edit rng, work.drawn, item)
    } else if rng.chance(0.2) {
      continue
    }

    work.text += work.drawn[item].written("{item}@{vault.latest[item]}")
    work.listed.push(item)
  }

  work
}

// Random edits seldom come out alike. So this designer also copies designs from an item's family,
// with members from their families, and asks for names that are free, in the family or taken.
pub fn random_family_work(edit rng: Rng, vault: Vault) -> WorkFile {
  var work = WorkFile { ..random_work(edit rng, vault), text: "" }
  for item in work.listed {
    relatives = family(vault, item)
    relative = pick(edit rng, relatives)
    if relatives.size > 1 and rng.chance(0.6) {
      var swaps = Map<Text, Text>()
      for used in work.drawn[relative].members() {
        swaps[used] = pick(edit rng, family(vault, used))
      }

      work.drawn[item] = work.drawn[relative].renamed(swaps)
    }

    var title = copy item
    if work.base.has(item) {
      title += "@{vault.latest[Name.of(item) else panic("it's saved")]}"
    }

    if work.base.has(item) and rng.chance(0.12) {
      work.asked[item] = if relative != item and rng.chance(0.6) {
        relative
      } else {
        "{pick(edit rng, ["a", "p0", "z"])}-alt{rng.between(1, 9)}"
      }

      title += " as {work.asked[item]}"
    }

    work.text += work.drawn[item].written(title)
  }

  work
}
