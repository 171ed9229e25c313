// A slow model of a product range, which shares no code with the program. Lengths are whole
// millimeters and turns are quarter turns, so all of its arithmetic is exact.
import ../design { Id }
import ../vault { Revision, Vault }

pub type Range = Map<Text, Shape>
pub data Shape { note: Int = 0, body: Body }

// An item has holes a and b, unless they've been removed. An assembly mates its left member's b
// with its right member's a, and may expose the other two holes.
pub type Body = part(holes: Map<Text, Hole>) | assembly(joint: Joint, exposed: Set<Text>)
pub data Hole { x: Int, y: Int, size: Int = smallest }
pub data Joint { left: Use, right: Use, tolerance: Int, largest: Int }

pub data Use {
  item: Text,
  x: Int = 0,
  y: Int = 0,
  quarter_turns: Int = 0,
  is_flipped: Bool = false,
}

pub const hole_names: List<Text> = ["a", "b"]
pub const smallest = 8

fn hole_of(range: Range, item: Str, name: Str) -> Hole? {
  match range[item].body {
    :part(holes) => holes.get(name)
    :assembly(joint, exposed) => {
      if not exposed.has(name) { return none }
      placed_hole(range, if name == "a" { joint.left } else { joint.right }, name)
    }
  }
}

pub fn placed_hole(range: Range, used: Use, name: Str) -> Hole? {
  var hole = try hole_of(range, used.item, name)
  if used.is_flipped { hole.y = -hole.y }
  for _ in 0..used.quarter_turns { (hole.x, hole.y) = (-hole.y, hole.x) }
  Hole { ..hole, x: hole.x + used.x, y: hole.y + used.y }
}

// Whether an assembly's own mate holds, and it has the holes that it exposes.
pub fn joint_fits(range: Range, item: Str) -> Bool {
  :assembly(joint, exposed) = range[item].body else return true
  left = placed_hole(range, joint.left, "b") else return false
  right = placed_hole(range, joint.right, "a") else return false
  (left.x - right.x).pow(2) + (left.y - right.y).pow(2) <= joint.tolerance.pow(2)
    and [left.size, right.size].all(size => smallest <= size <= joint.largest)
    and exposed.all(name => hole_of(range, item, name) is not none)
}

pub fn fits(range: Range, item: Str) -> Bool {
  contents(range, [item]).all(inner => joint_fits(range, inner))
}

pub fn Shape.members(self) -> List<Text> {
  :assembly(joint, _) = @body else return []
  [joint.left.item, joint.right.item]
}

// Whether it holds its joint at least as tightly as `saved` did.
pub fn Shape.keeps_mate_of(self, saved: Shape) -> Bool {
  :assembly(was, _) = saved.body else return true
  @body is :assembly(now, _) and now.tolerance <= was.tolerance and now.largest <= was.largest
}

// Returns `roots` and everything inside them, once each.
pub fn contents(range: Range, roots: [Text]) -> List<Text> {
  var found = Set<Text>(), waiting = copy roots
  while waiting.pop() is some(item) {
    if found.add(item) { waiting.append(range[item].members()) }
  }

  found.keys()
}

pub fn has_cycle(range: Range) -> Bool {
  range.any((item, shape) => contents(range, shape.members()).has(item))
}

// Returns the shape with each member's item replaced by its new name, if it has one.
pub fn Shape.renamed(self, new_names: Map<Text, Text>) -> Shape {
  var shape = copy self
  if edit shape.body is :assembly(joint, _) {
    joint.left.item = copy (new_names.get(joint.left.item) else joint.left.item)
    joint.right.item = copy (new_names.get(joint.right.item) else joint.right.item)
  }

  shape
}

// Writes an item as a work file has it.
pub fn Shape.written(self, title: Str) -> Text {
  match @body {
    :part(holes) => "part {title}\nnote {@note}\n"
      + holes.map((name, h) => "hole {name} at {h.x} {h.y} diameter {h.size}\n").join("")
    :assembly(joint, exposed) => """
      assembly {title}
      note {@note}
      use left {joint.left.written()}
      use right {joint.right.written()}
      mate left.b right.a within {joint.tolerance} diameter {smallest} to {joint.largest}
      {if exposed.has("a") { "expose left.a as a" } else { "" }}
      {if exposed.has("b") { "expose right.b as b" } else { "" }}

      """
  }
}

fn Use.written(self) -> Text {
  "{@item} at {@x} {@y} turn {@quarter_turns * 90}{if @is_flipped { " flipped" } else { "" }}"
}

// Reads the latest revisions back. It checks that each is pinned to the latest of its members, and
// offers its holes where the model has them.
pub fn range_in(vault: Vault) -> Range {
  latest = vault.latest.map((item, number) => copy vault.revisions[Id { item, number }])
  range = Range.of(latest, revision => (Text(revision.id.item), shape_of(revision)))
  for revision in latest {
    expect revision.pins.all((used, pin) => pin == vault.latest[used])
    for name in hole_names {
      expect holes_of(revision).get(name) == hole_of(range, revision.id.item, name)
    }
  }

  range
}

fn shape_of(revision: Revision) -> Shape {
  design = revision.design
  note = design.notes[0].to_int() else panic("the model's notes are numbers")
  uses = design.members.map((_, member) => Use {
    item: member.item,
    x: whole(member.placement.x.units),
    y: whole(member.placement.y.units),
    quarter_turns: whole(member.placement.turn.units) / 90,
    is_flipped: member.placement.is_flipped,
  })

  [left, right] = uses else return Shape { note, body: :part(holes_of(revision)) }
  limits = design.mates[0].tolerance
  (tolerance, largest) = (whole(limits.offset.units), whole(limits.largest.units))
  exposed = Set.of(design.holes.map((name, _) => Text(name)))
  Shape { note, body: :assembly(Joint { left, right, tolerance, largest }, exposed) }
}

fn holes_of(revision: Revision) -> Map<Text, Hole> {
  Map.of_pairs(revision.holes.map((name, hole) => {
    size = whole(hole.diameter.units)
    (Text(name), Hole { x: whole(hole.x.units), y: whole(hole.y.units), size })
  }))
}

fn whole(thousandths: Int) -> Int {
  expect thousandths % 1000 == 0
  thousandths / 1000
}
