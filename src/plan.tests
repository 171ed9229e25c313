import ./helpers { Edit, edited, stocked, with_edits, work_on }
import ./recliners { with_plate }
import ./store { Store }
import ./work_file

fn Step.summary(self) -> Text {
  match @outcome {
    :added => "added {@revision.id}"
    :revised => "revised {@revision.id}"
    :updated => "updated {@revision.id}"
    :split(from, :breaks(assembly, _)) => "{from} breaks {assembly}: {@revision.id}"
    :split(from, :holds(item)) => "{from} holds {item}: {@revision.id}"
    :split(from, :loosens(_)) => "{from} loosens a mate: {@revision.id}"
    :split(from, :asked(_)) => "{from} as {@revision.id}"
    :reused(from, _) => "{from} reuses {@revision.id}"
  }
}

// Saves a work file, and returns what happened in alphabetical order.
fn save(edit store: Store, text: Str) -> Text {
  drafts = work_file.parse(text)
  steps = make(store.vault, drafts)
  _ = store.add_save(text, drafts, steps)
  steps.map(step => step.summary()).sorted().join(", ")
}

test "new items get their first revisions, and saving them again does nothing" {
  var store = Store()
  expect save(edit store, "assembly a\nuse x b at 0 0\npart b") == "added a@1, added b@1"
  expect save(edit store, "assembly a\nuse x b at 0 0\npart b") == ""
  expect save(edit store, work_on(store, ["a"])) == ""
  expect save(edit store, "") == ""
}

test "a compatible edit is a revision, and reaches every assembly above it" {
  var store = stocked(with_plate())
  expect save(edit store, work_on(store, ["rocker"], [("tip at 100 0", "tip at 100.2 0")]))
    == "revised link@2, updated arm@2, updated glider@2, updated lift@2, updated rocker@2"
  expect save(edit store, work_on(store, ["plate"], [("@1", "@1\nnote zinc plated")]))
    == "revised plate@2, updated lift@3"
}

test "an edit that doesn't fit the designer's own assembly is refused" {
  var store = stocked()
  expect save(
    edit store,
    work_on(store, ["lift"], [("tip at 100 0", "tip at 100.3 0")]),
  ) fails Refusal.misfits([PlacedMisfit { assembly: "lift", .. }])
}

test "unknown items, unknown revisions, cycles and taken names are refused" {
  var store = stocked()
  expect save(edit store, "assembly a\nuse x b at 0 0") fails Refusal.bad_structure(
    :unknown_item("b")
  )
  expect save(edit store, each("part link@2", "part nut@1")) fails Refusal.unknown_base(_)
  expect save(edit store, "assembly link@1\nuse x rocker at 0 0") fails Refusal.bad_structure(
    :cycle(_)
  )
  expect save(edit store, "assembly a\nuse x a at 0 0") fails Refusal.bad_structure(:cycle(_))
  expect save(edit store, "part link") fails Refusal.name_taken(_)
}

test "of two edits of one part, the second is refused" {
  var store = stocked()
  work = work_on(store, ["rocker"])
  _ = save(edit store, edited(work, "tip at 100 0", "tip at 100.1 0"))
  expect save(edit store, edited(work, "tip at 100 0", "tip at 99.9 0")) fails Refusal.out_of_date(
    _, _,
  )
}

test "edits of different items merge, even though one renumbered the other" {
  var store = stocked()
  work = work_on(store, ["rocker"])
  _ = save(edit store, edited(work, "tip at 100 0", "tip at 100.1 0"))
  expect save(edit store, edited(work, "rocker@1", "rocker@1\nnote oiled")) == "revised rocker@3"
  expect work_on(store, ["rocker"]).contains("tip at 100.1 0")
}

test "a work file whose assembly has since changed its members is refused" {
  var store = stocked()
  work = work_on(store, ["rocker"])
  _ = save(edit store, with_edits(work, [
    ("base rail at 0", "base bracket at 40"),
    ("base.front", "base.rivet"),
  ]))
  expect save(edit store, edited(work, "diameter 8.2", "diameter 8.3")) fails Refusal.out_of_date(
    _, _,
  )
}

test "an edit that breaks another mechanism is a new part, and its shared parent is new too" {
  var store = stocked()
  expect save(edit store, work_on(store, ["rocker"], [("tip at 100 0", "tip at 100.3 0")]))
    == "arm@1 holds link: arm-alt1@1, link@1 breaks lift: link-alt1@1, updated rocker@2"
  expect store.vault.latest_revision("rocker")?.member_id("arm")
    == Id { item: "arm-alt1", number: 1 }
}

test "a parent that nobody else uses keeps its number" {
  var store = stocked(with_plate())
  work = work_on(store, ["lift"], [("tip at 100 0", "tip at 110 0")])
  expect save(edit store, edited(work, "base plate at 0", "base plate at 10"))
    == "link@1 breaks arm: link-alt1@1, revised lift@2"
}

test "a hole's size counts, and so does a hole that's gone" {
  var store = stocked()
  work = work_on(store, ["link"])
  expect save(edit store, edited(work, "100 0 diameter 8", "100 0 diameter 8.3"))
    == "link@1 breaks lift: link-alt1@1"
  expect save(edit store, edited(work, "hole tip", "hole end")) == "link@1 breaks arm: link-alt2@1"
}

test "a hole is followed up through the assembly that exposes it" {
  var store = stocked()
  expect save(edit store, work_on(store, ["link"], [("pivot at 0 0", "pivot at 0 0.4")]))
    == "link@1 breaks glider: link-alt1@1"
}

test "an assembly that moves its exposed hole is new, while its parts stay shared" {
  var store = stocked()
  work = work_on(store, ["rocker"], [("link link at 0 0", "link link at 0 0.4")])
  expect save(edit store, edited(work, "tip at 100 0", "tip at 100.1 0"))
    == "arm@1 breaks glider: arm-alt1@1, revised link@2, updated arm@2, updated glider@2, "
      + "updated lift@2, updated rocker@2"
}

test "an edit has to fit the old assembly that a split leaves behind" {
  var store = stocked()
  work = work_on(store, ["rocker"], [("tip at 100 0", "tip at 110 0")])
  expect save(edit store, edited(work, "rivet at 0 0", "rivet at 0 -10"))
    == "arm@1 holds link: arm-alt1@1, bracket@1 breaks arm: bracket-alt1@1, "
      + "link@1 breaks lift: link-alt1@1, updated rocker@2"
}

// Edits the link and the plate, which meet in the lift, without checking the lift out.
fn move_both(edit store: Store, link_x: Str, plate_x: Str) -> Text {
  link = work_on(store, ["link"], [("tip at 100 0", "tip at {link_x} 0")])
  save(edit store, link + work_on(store, ["plate"], [("front at 100 0", "front at {plate_x} 0")]))
}

test "a harmless edit isn't blamed for its neighbor's" {
  var store = stocked(with_plate())
  expect move_both(edit store, "101", "100.1")
    == "link@1 breaks arm: link-alt1@1, revised plate@2, updated lift@2"
}

test "two small edits that add up to a misfit are both new parts" {
  var store = stocked(with_plate())
  expect move_both(edit store, "100.15", "99.85")
    == "link@1 breaks lift: link-alt1@1, plate@1 breaks lift: plate-alt1@1"
}

test "small revisions can't creep past a tolerance" {
  var store = stocked(with_plate())
  expect move_both(edit store, "100.15", "100").contains("revised link@2")
  expect save(edit store, work_on(store, ["link"], [("100.15", "100.3")]))
    == "link@2 breaks lift: link-alt1@1"
}

test "a new part doesn't take a name that the same save adds" {
  var store = stocked()
  expect save(edit store, "part link@1\npart link-alt1")
    == "added link-alt1@1, link@1 breaks arm: link-alt2@1"
}

// Saves a range, and then edits of all its items but `theirs`.
fn outcome_of(range: Str, edits: [Edit]) -> Text {
  var store = stocked(range)
  mine = store.vault.latest.keys().filter(item => item != "theirs").map(item => Text(item))
  save(edit store, work_on(store, mine, edits))
}

// Their assembly mates the link's tip, as the arm exposes it, with the plate's eye.
const nested = """
  assembly theirs
    use left arm at 0 0
    use right plate at 0 0
    mate left.tip right.eye within 2 diameter 8 to 8
  assembly arm
    use inner link at 0 0
    expose inner.tip as tip
  part link
    hole tip at 0 0 diameter 8
  part plate
    hole eye at 0 0 diameter 8
  """

test "an edited assembly doesn't take the blame for the part inside it" {
  (harmless, why): (Edit, Str) = each(
    (("arm@1", "arm@1\nnote painted"), "holds link"),
    (("link at 0", "link at 0.1"), "breaks theirs"),
  )
  expect outcome_of(nested, [harmless, ("tip at 0", "tip at 1.5"), ("eye at 0", "eye at -1.5")])
    == "arm@1 {why}: arm-alt1@1, link@1 breaks theirs: link-alt1@1, "
      + "plate@1 breaks theirs: plate-alt1@1"
}

test "two edits that suit each other aren't blamed for a third" {
  expect outcome_of(nested, [
    ("tip at 0", "tip at 2"),
    ("eye at 0", "eye at 2"),
    ("link at 0", "link at 9"),
  ])
    == "arm@1 breaks theirs: arm-alt1@1, revised link@2, revised plate@2, updated arm@2, "
      + "updated theirs@2"
}

test "a part that's at both ends of a mate isn't blamed for its holder" {
  both = edited(edited(nested, "right plate", "right link"), "right.eye", "right.tip")
  expect outcome_of(both, [("tip at 0", "tip at 5"), ("link at 0", "link at 9")])
    == "arm@1 breaks theirs: arm-alt1@1, revised link@2, updated arm@2, updated theirs@2"
}

test "of two nested edits that add up to a misfit, only the outer one is new" {
  expect outcome_of(nested, [("tip at 0", "tip at 1.5"), ("link at 0", "link at 1.5")])
    == "arm@1 breaks theirs: arm-alt1@1, revised link@2, updated arm@2, updated theirs@2"
}

test "an assembly and its member can change places, though the old one is left behind" {
  var store = stocked(nested)
  expect save(edit store, """
    assembly link@1
      use inner arm at 0 0
      expose inner.tip as tip
    part arm@1
      hole tip at 5 0 diameter 8
    """)
    == "arm@1 breaks theirs: arm-alt1@1, link@1 breaks theirs: link-alt1@1"
}

// The frame is the only way from their assembly to the arm, and the lift holds the link in place.
const framed = """
  assembly theirs
    use frame frame at 0 0
    use lift lift at 0 0
  assembly frame
    use inner arm at 0 0
  assembly arm
    use link link at 0 0
    use bracket bracket at 0 0
    mate link.tip bracket.eye within 0.5 diameter 8 to 8
  assembly lift
    use link link at 0 0
    use base plate at 0 0
    mate link.tip base.slot within 0.2 diameter 8 to 8
  part link
    hole tip at 0 0 diameter 8
  part bracket
    hole eye at 0 0 diameter 8
  part plate
    hole slot at 0 0 diameter 8
  """

test "an assembly isn't shared once the same save takes it out of other people's" {
  var store = stocked(framed)
  x = each("0.3", "5")
  var work = work_on(store, ["frame"], [("inner arm", "inner plate")])
  for hole in ["tip", "eye"] { work = edited(work, "{hole} at 0", "{hole} at {x}") }
  expect save(edit store, work)
    == "link@1 breaks lift: link-alt1@1, revised bracket@2, revised frame@2, updated arm@2, "
      + "updated theirs@2"
}

test "an edit isn't blamed for a misfit that a loosened assembly takes away with it" {
  mated = edited(nested, "expose", "mate inner.tip inner.tip within 1 diameter 8 to 8\nexpose")
  edits: List<Edit> = [
    ("within 1", "within 3"),
    ("link at 0", "link at 1.5"),
    ("eye at 0", "eye at -1.5"),
  ]
  expect outcome_of(mated, edits)
    == "arm@1 loosens a mate: arm-alt1@1, revised plate@2, updated theirs@2"
}

fn loosened_arm(store: Store) -> Text { work_on(store, ["arm"], [("within 0.", "within 1.")]) }

test "a mate may be loosened in an assembly that others are losing, or didn't have" {
  var store = stocked(framed)
  expect save(edit store, loosened_arm(store) + "assembly frame@1\nuse inner plate at 0 0")
    == "revised arm@2, revised frame@2, updated theirs@2"

  looser = work_on(store, ["arm"], [("within 1.", "within 2.")])
  expect save(edit store, looser + "assembly frame@2\nuse inner arm at 0 0")
    == "revised arm@3, revised frame@3, updated theirs@3"
}

test "a loosened assembly can't get back to the others inside a new one" {
  var store = stocked(framed)
  wrapped = "assembly frame@1\nuse inner wrap at 0 0\nassembly wrap\nuse x arm at 0 0"
  expect save(edit store, loosened_arm(store) + wrapped)
    == "added wrap@1, arm@1 loosens a mate: arm-alt1@1, frame@1 holds arm: frame-alt1@1"
}

test "a loosened assembly can't get back to the others through another of theirs" {
  var store = stocked(framed)
  lift = "assembly lift@1\nuse link link at 0 0\nuse base plate at 0 0\nuse x arm at 0 0\n"
    + "mate link.tip base.slot within 0.2 diameter 8 to 8\n"
  expect save(edit store, loosened_arm(store) + lift + "assembly frame@1\nuse inner plate at 0 0")
    == "lift@1 holds arm: lift-alt1@1, revised arm@2, revised frame@2, updated theirs@2"
}

test "two edits that only fit beside each other are both new parts" {
  expect outcome_of(nested, [("tip at 0", "tip at 5"), ("eye at 0", "eye at 5")])
    == "arm@1 holds link: arm-alt1@1, link@1 breaks theirs: link-alt1@1, "
      + "plate@1 breaks theirs: plate-alt1@1"
}

test "an assembly can't make up for a hole that has moved or been renamed inside it" {
  (inner, outer, user): (Edit, Edit, Str) = each(
    (("tip at 0", "tip at 5"), ("link at 0", "link at -5"), "theirs"),
    (("hole tip", "hole end"), ("inner.tip", "inner.end"), "arm"),
  )
  expect outcome_of(nested, [inner, outer])
    == "arm@1 holds link: arm-alt1@1, link@1 breaks {user}: link-alt1@1"
}

test "a subassembly is tried with the edits inside it, but not with those beside it" {
  expect outcome_of(nested, [("tip at 0", "tip at -2"), ("link at 0", "link at 4")])
    == "revised arm@2, revised link@2, updated theirs@2"
  expect outcome_of(nested, [
    ("tip at 0", "tip at 2"),
    ("link at 0", "link at 1"),
    ("eye at 0", "eye at 2"),
  ])
    == "arm@1 breaks theirs: arm-alt1@1, revised link@2, revised plate@2, updated arm@2, "
      + "updated theirs@2"
}

test "a subassembly whose edit moves no hole isn't blamed for a part that's no replacement" {
  edits: List<Edit> = [
    ("arm@1", "arm@1\nnote painted"),
    ("tip at 0", "tip at 3"),
    ("eye at 0", "eye at 2"),
  ]
  expect outcome_of(nested, edits)
    == "arm@1 holds link: arm-alt1@1, link@1 breaks theirs: link-alt1@1, revised plate@2, "
      + "updated theirs@2"
}

test "an edit isn't blamed for adding up with one that's no replacement" {
  held = edited(
    nested,
    "expose",
    "use pin pin at 0 0\nmate inner.tip pin.a within 1 diameter 8 to 8\nexpose",
  )
  range = held + "\npart pin\nhole a at 0 0 diameter 8"
  expect outcome_of(range, [
    ("tip at 0", "tip at 2"),
    ("pin at 0", "pin at 2"),
    ("eye at 0", "eye at -2"),
  ])
    == "arm@1 holds link: arm-alt1@1, link@1 breaks arm: link-alt1@1, revised plate@2, "
      + "updated theirs@2"
}

test "a subassembly isn't tried in its own old design" {
  var store = stocked(framed)
  var work = work_on(store, ["arm"], [("bracket at 0", "bracket at 0.8")])
  work = edited(edited(work, "tip at 0", "tip at 0.2"), "eye at 0", "eye at -0.5")
  expect save(edit store, work)
    == "revised arm@2, revised bracket@2, revised link@2, updated frame@2, updated lift@2, "
      + "updated theirs@2"
}

test "a part needn't be a replacement in an assembly that only I use" {
  var store = stocked(framed)
  _ = save(edit store, "assembly frame@1\nuse inner bracket at 0 0")
  work = work_on(store, ["arm"], [("bracket at 0", "bracket at -5")])
  expect save(edit store, edited(work, "eye at 0", "eye at 5"))
    == "revised arm@2, revised bracket@2, updated frame@3, updated theirs@3"
}

test "an item that's asked for is new, even if it's unedited or has no other user" {
  var store = stocked(with_plate())
  expect save(edit store, work_on(store, ["rocker"], [("link@1", "link@1 as LK-200")]))
    == "arm@1 holds link: arm-alt1@1, link@1 as LK-200@1, updated rocker@2"
  expect save(edit store, work_on(store, ["lift"], [("plate@1", "plate@1 as PL-2")]))
    == "plate@1 as PL-2@1, updated lift@2"
  expect save(edit store, work_on(store, ["glider"], [("glider@1", "glider@1 as glider-xl")]))
    == "glider@1 as glider-xl@1"
}

test "asking is the reason that's given, whatever else is wrong" {
  var store = stocked()
  (from, to) = each(("within 0.5", "within 5"), ("link at 0 0", "link at 0 0.4"))
  expect save(edit store, edited(work_on(store, ["arm"], [(from, to)]), "arm@1", "arm@1 as A-7"))
    == "arm@1 as A-7@1"
}

test "the old item counts as someone else's, and only gets the edits that fit it" {
  var store = stocked(with_plate())
  work = work_on(store, ["lift"], [("lift@1", "lift@1 as XL")])
  (from, to, result) = each(
    ("8.1", "8.2", "lift@1 as XL@1, revised plate@2, updated lift@2"),
    ("8.1", "8.3", "lift@1 as XL@1, plate@1 breaks lift: plate-alt1@1"),
  )
  expect save(edit store, edited(edited(work, "to 8.2", "to 9"), from, to)) == result
}

test "a name that's made up avoids those that are asked for" {
  var store = stocked()
  expect save(edit store, "part link@1\npart rail@1 as link-alt1")
    == "link@1 breaks arm: link-alt2@1, rail@1 as link-alt1@1"
}

test "asking counts as an edit when a colleague has changed that design" {
  var store = stocked()
  work = work_on(store, ["arm"])
  theirs = edited(work, "tip at 100 0", "tip at 100.1 0")
  _ = save(edit store, theirs)
  expect save(edit store, edited(work, "link@1", "link@1 as LK")) fails Refusal.out_of_date(_, _)
  expect save(edit store, edited(work, "arm@1", "arm@1 as A-7")) == "arm@2 as A-7@1"
  expect save(edit store, edited(theirs, "link@1", "link@1 as LK")).contains("link@2 as LK@1")
}
