import ./recliners { edited, recliners }
import ./work_file

fn Step.summary(self) -> Text {
  match @outcome {
    :added => "added {@revision.id}"
    :revised => "revised {@revision.id}"
    :updated => "updated {@revision.id}"
  }
}

// Saves a work file, and returns what happened in alphabetical order.
fn save(edit vault: Vault, text: Str) -> Text {
  steps = make(vault, work_file.parse(text))
  for step in steps { vault.add(step.revision) }
  steps.map(step => step.summary()).sorted().join(", ")
}

fn stocked() -> Vault {
  var vault = Vault()
  _ = save(edit vault, recliners)
  vault
}

fn work_on(vault: Vault, item: Name) -> Text {
  work_file.render(check_out(vault, [Id { item, number: vault.latest[item] }]))
}

test "new items get their first revisions, and saving them again does nothing" {
  var vault = Vault()
  expect save(edit vault, "assembly a\nuse x b at 0 0\npart b") == "added a@1, added b@1"
  expect save(edit vault, "assembly a\nuse x b at 0 0\npart b") == ""
  expect save(edit vault, work_on(vault, "a")) == ""
  expect save(edit vault, "") == ""
}

test "a compatible edit is a revision, and reaches every assembly above it" {
  var vault = stocked()
  expect save(edit vault, edited(work_on(vault, "rocker"), "b at 100 0", "b at 100.2 0"))
    == "revised link@2, updated arm@2, updated glider@2, updated lift@2, updated rocker@2"
  expect save(edit vault, edited(work_on(vault, "plate"), "@1", "@1\nnote zinc plated"))
    == "revised plate@2, updated lift@3"
}

test "an edit that doesn't fit the designer's own assembly is refused" {
  var vault = stocked()
  expect save(
    edit vault,
    edited(work_on(vault, "lift"), "b at 100 0", "b at 100.3 0"),
  ) fails Refusal.misfits([PlacedMisfit { assembly: "lift", .. }])
}

test "unknown items, unknown revisions, cycles and taken names are refused" {
  var vault = stocked()
  expect save(edit vault, "assembly a\nuse x b at 0 0") fails Refusal.bad_structure(
    :unknown_item("b")
  )
  expect save(edit vault, each("part link@2", "part nut@1")) fails Refusal.unknown_base(_)
  expect save(edit vault, "assembly link@1\nuse x rocker at 0 0") fails Refusal.bad_structure(
    :cycle(_)
  )
  expect save(edit vault, "assembly a\nuse x a at 0 0") fails Refusal.bad_structure(:cycle(_))
  expect save(edit vault, "part link") fails Refusal.name_taken(_)
}

test "of two edits of one part, the second is refused" {
  var vault = stocked()
  work = work_on(vault, "rocker")
  _ = save(edit vault, edited(work, "b at 100 0", "b at 100.1 0"))
  expect save(edit vault, edited(work, "b at 100 0", "b at 99.9 0")) fails Refusal.out_of_date(_, _)
}

test "edits of different items merge, even though one renumbered the other" {
  var vault = stocked()
  work = work_on(vault, "rocker")
  _ = save(edit vault, edited(work, "b at 100 0", "b at 100.1 0"))
  expect save(edit vault, edited(work, "rocker@1", "rocker@1\nnote oiled")) == "revised rocker@3"
  expect work_on(vault, "rocker").contains("b at 100.1 0")
}

test "a work file whose assembly has since changed its members is refused" {
  var vault = stocked()
  work = work_on(vault, "rocker")
  _ = save(edit vault, edited(work, "base rail at 0 0", "base bracket at 0 0"))
  expect save(edit vault, edited(work, "diameter 8.2", "diameter 8.3")) fails Refusal.out_of_date(
    _, _,
  )
}
