import ./geometry { Millimeters }
import ./work_file

fn id(item: Name, number: RevisionNumber) -> Id { Id { item, number } }

fn design_in(text: Str) -> Design { work_file.parse(text).value_at(0).design }

fn link(number: RevisionNumber, length: Millimeters) -> Revision {
  design = design_in("part link\nhole a at 0 0 diameter 8\nhole b at {length} 0 diameter 8")
  Revision { id: id("link", number), design, pins: Map(), holes: design.offered_holes(Map()) }
}

// Two links end to end.
fn pair(link_number: RevisionNumber) -> Revision {
  design = design_in("""
    assembly pair
      use left link at 0 0
      use right link at 100 0
      mate left.b right.a within 0.2 diameter 8 to 8
      expose right.a as middle
    """)
  var revision = Revision { id: id("pair", 1), design, pins: Map(), holes: Map() }
  revision.pins["link"] = link_number
  revision.holes["middle"] = Hole { x: 100, y: 0, diameter: 8 }
  revision
}

fn with_links() -> Vault {
  var vault = Vault()
  vault.add(link(1, 100))
  vault.add(link(2, 105))
  vault
}

test "an assembly is judged by the revision that it pins, and not by the latest" {
  var vault = with_links()
  expect vault.add(pair(2)) fails :unsound(_)
  expect vault.add(pair(3)) fails :unsound(_)
  vault.add(pair(1))
  expect vault.latest_revision("pair")?.member_id("left") == id("link", 1)
  expect vault.latest_revision("link")?.id == id("link", 2)
}

test "a revision can't be replaced or skipped" {
  var vault = with_links()
  expect vault.add(link(each(1, 2, 4), 100)) fails :out_of_sequence(_)
}

test "a revision can't offer a hole that it doesn't have" {
  var vault = with_links(), liar = pair(1)
  liar.holes[each("middle", "extra")] = Hole { x: 99, y: 0, diameter: 8 }
  expect vault.add(liar) fails :unsound(_)
}

test "an assembly lags behind until it pins its member's latest revision" {
  var vault = with_links()
  vault.add(pair(1))
  expect vault.find_lagging() == id("pair", 1)
  vault.add(link(3, 100.1))
  vault.add(Revision { ..pair(3), id: id("pair", 2) })
  expect vault.find_lagging() is none
}

test "a removed item keeps its revisions, and can't get another or start again" {
  var vault = with_links()
  vault.remove(Set.of(["link"]))
  expect vault.add(link(each(1, 3), 100)) fails :removed(_)
  expect vault.latest_revision("link") is none and vault.revisions == with_links().revisions
}
