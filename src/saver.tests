// Saves edits to the range in README.md's example, without its lift, and reads the reports.
import ./helpers { Edit, save_edits, stocked, work_on }
import ./recliners { without_lift }
import ./rerun { Undone }

const arm_mate = "mate link.tip bracket.rivet within 0.5 diameter 8 to 8.5"

fn report_of(items: [Text], edits: [Edit]) -> Text {
  var store = stocked(without_lift())
  save_edits(edit store, items, edits).report
}

test "a shared mate can't be deleted to let its hole move" {
  expect report_of(["rocker"], [(arm_mate, ""), ("rivet at 0 0", "rivet at 20 0")]) == """
    Spread
      new part      bracket@1 -> bracket-alt1@1
                    it would break arm: link.tip and bracket.rivet are 20 mm apart, and may be 0.5
                    bracket stays in arm
      new assembly  arm@1 -> arm-alt1@1
                    it's shared, and drops or loosens the mate of link.tip and bracket.rivet
                    arm stays in glider
      updated       rocker@1 -> rocker@2

    Parts list of arm-alt1@1
      -  1  bracket@1
      +  1  bracket-alt1@1
         1  link@1

    Parts list of rocker@2
      -  1  arm@1
      +  1  arm-alt1@1
         1  rail@1

    """
}

test "a shared mate can't be loosened in one save to let its hole move in the next" {
  var store = stocked(without_lift())
  glider = check_out(store.vault, ["glider"])
  _ = save_edits(edit store, ["rocker"], [("rivet within 0.5", "rivet within 25")])
  _ = save_edits(edit store, ["rocker"], [("rivet at 0 0", "rivet at 20 0")])
  expect check_out(store.vault, ["glider"]) == glider
}

test "an assembly is new if it has no mate as tight as a shared one" {
  mates = each(
    "",
    "mate link.tip bracket.rivet within 0.5 diameter 8 to 8.501",
    "mate link.tip bracket.rivet within 0.5 diameter 7.999 to 8.5",
    "mate bracket.rivet link.tip within 0.501 diameter 8 to 8.1",
    "mate link.tip link.tip within 0.5 diameter 8 to 8.5",
    "mate link.tip bracket.rivet within 0.5 diameter 8 to 9\n"
      + "mate link.tip bracket.rivet within 1 diameter 8 to 8.5",
  )
  expect report_of(["rocker"], [(arm_mate, mates)]) == """
    Spread
      new assembly  arm@1 -> arm-alt1@1
                    it's shared, and drops or loosens the mate of link.tip and bracket.rivet
                    arm stays in glider
      updated       rocker@1 -> rocker@2

    Parts list of rocker@2
      -  1  arm@1
      +  1  arm-alt1@1
         1  rail@1

    """
}

test "a shared mate may be tightened, turned around or joined by another" {
  mates = each(
    "mate bracket.rivet link.tip within 0.4 diameter 8 to 8.5",
    "mate bracket.rivet link.tip within 0.5 diameter 8 to 8.5",
    "mate link.tip bracket.rivet within 0.5 diameter 8 to 8.1",
    "mate link.tip bracket.rivet within 9 diameter 1 to 9\n{arm_mate}",
  )
  expect report_of(["rocker"], [(arm_mate, mates)]) == """
    Spread
      revised  arm@1 -> arm@2
      updated  glider@1 -> glider@2
      updated  rocker@1 -> rocker@2

    Parts list of glider@2
      -  2  arm@1
      +  2  arm@2
         1  rail@1

    Parts list of rocker@2
      -  1  arm@1
      +  1  arm@2
         1  rail@1

    """
}

test "a lost mate is the reason that's given, whatever else is wrong" {
  loosened: Edit = ("rivet within 0.5", "rivet within 5")
  edits: List<Edit> = each(
    [("use bracket", "use clip"), ("bracket.rivet", "clip.rivet")],
    [loosened, ("use link link at 0 0", "use link link at 0 0.4")],
    [loosened, ("pivot at 0 0", "pivot at 0 0.4")],
  )
  expect report_of(["rocker"], edits).contains(
    "arm@1 -> arm-alt1@1\n"
      + "                it's shared, and drops or loosens the mate of link.tip and bracket.rivet\n"
  )
}

test "the first mate that's lost is named, as it was saved" {
  var store = stocked(without_lift())
  _ = save(edit store, "assembly pair\nuse x glider at 0 0")
  right = ("right.pivot base.front within 0.3", "base.front right.pivot within 0.4")
  left = ("left.pivot base.front within 0.3", "base.front left.pivot within 0.4")
  expect save_edits(edit store, ["glider"], [right]).report
    .contains("of right.pivot and base.front\n")
  expect save_edits(edit store, ["glider"], [left, right]).report
    .contains("of left.pivot and base.front\n")
}

test "a mate that only my own mechanisms have may be loosened" {
  expect report_of(["rocker"], [("base.front within 0.5", "base.front within 5")])
    == "Spread\n  revised  rocker@1 -> rocker@2\n"
  expect report_of(["rocker", "glider"], [(arm_mate, "")])
    .starts_with("Spread\n  revised  arm@1 -> arm@2\n")
}

const longer_link: List<Edit> = [
  ("tip at 100 0", "tip at 120 0"),
  ("bracket at 100 0", "bracket at 120 0"),
]

test "a longer link is a new part, though the shared arm is edited to suit it" {
  expect report_of(["rocker"], longer_link) == """
    Spread
      new part      link@1 -> link-alt1@1
                    it would break arm: link.tip and bracket.rivet are 20 mm apart, and may be 0.5
                    link stays in arm
      new assembly  arm@1 -> arm-alt1@1
                    it's shared, and would carry the changed link to others
                    arm stays in glider
      updated       rocker@1 -> rocker@2

    Parts list of arm-alt1@1
         1  bracket@1
      -  1  link@1
      +  1  link-alt1@1

    Parts list of rocker@2
      -  1  arm@1
      +  1  arm-alt1@1
         1  rail@1

    """
}

test "a longer link and a looser mate are revisions if every mechanism is checked out" {
  expect report_of(["rocker", "glider"], longer_link + [("rivet within 0.5", "rivet within 0.8")])
    == """
      Spread
        revised  link@1 -> link@2
        revised  arm@1 -> arm@2
        updated  glider@1 -> glider@2
        updated  rocker@1 -> rocker@2

      Parts list of arm@2
           1  bracket@1
        -  1  link@1
        +  1  link@2

      Parts list of glider@2
        -  2  arm@1
        +  2  arm@2
           1  rail@1

      Parts list of rocker@2
        -  1  arm@1
        +  1  arm@2
           1  rail@1

      """
}

// The glider has been dropped from the range, along with a spare part.
fn without_glider() -> Store {
  var store = stocked(without_lift())
  _ = save(edit store, "part spare")
  _ = release(edit store, "glider", "spring")
  expect store.add_removal("glider") and store.add_removal("spare")
  store
}

test "a removed assembly holds back no edit, and isn't updated" {
  var store = without_glider()
  edits: List<Edit> = each([(arm_mate, "")], [("link at 0 0", "link at 0 0.4")])
  expect save_edits(edit store, ["rocker"], edits).report
    .starts_with("Spread\n  revised  arm@1 -> arm@2\n  updated  rocker@1 -> rocker@2\n\n")
}

test "a removed item's name is refused, with any revision, but its release is as it was" {
  var store = without_glider()
  target = each("glider", "glider@1", "glider@2")
  expect check_out(store.vault, ["rocker", target]) fails Removed { item: "glider" }
  expect release(edit store, target, each("spring", "fall")) fails Removed { item: "glider" }

  _ = save_edits(edit store, ["rocker"], longer_link)
  expect check_out(store.vault, ["release:spring"])
    == check_out(stocked(without_lift()).vault, ["glider"])
}

test "a file that names a removed item is refused" {
  var store = without_glider()
  expect save(
    edit store,
    each(
      "part spare\n",
      "part spare@1",
      "part spare@1 as other",
      "part link@1 as spare",
      "assembly kit\nuse x spare at 0 0",
      "part link@9\npart spare@9",
    ),
  ) fails Removed { item: "spare" }
}

test "a removed item's name may still be that of a member, a hole or a label" {
  var store = without_glider()
  work = "assembly kit\nnote spare\nuse spare link at 0 0\nexpose spare.tip as spare"
  expect save(edit store, work).status is :saved
  expect release(edit store, "kit", "spare").item == "kit"
}

test "an old revision still has a removed member, but can't be saved again" {
  var store = stocked(without_lift())
  _ = save(edit store, "part spare\nassembly kit\nuse x spare at 0 0")
  old_kit = check_out(store.vault, ["kit"])
  _ = save(edit store, "assembly kit@1\nuse x rail at 0 0")
  expect store.add_removal("spare") and check_out(store.vault, ["kit@1"]) == old_kit
  expect save(edit store, "assembly kit@2\nuse x spare at 0 0") fails Removed { item: "spare" }
}

test "a removal doesn't reorder the rows of later saves" {
  var with_spare = Store(), without = Store()
  _ = save(edit with_spare, "part spare")
  for text in ["part p", "c", "a", "d", "b"] {
    work: Text = if text.size > 1 { text } else { "assembly {text}\nuse x p at 0 0" }
    _ = save(edit with_spare, work)
    _ = save(edit without, work)
  }

  expect with_spare.add_removal("spare")
  work = "part p@1\nnote oiled"
  expect save(edit with_spare, work).report == save(edit without, work).report
}

test "a file that names a removed item is refused, even if it was saved before" {
  var store = without_glider()
  expect save(edit store, "part spare") fails Undone { removed: ["spare"], redesigned: [] }

  // This save only updated the rocker.
  work = work_on(store, ["rocker"], [("3 mm", "4 mm")])
  _ = save(edit store, work)
  expect store.add_removal("rocker")
  expect save(edit store, work) fails Removed { item: "rocker" }
}

test "an old copy is passed over while the designs that it saved are the latest" {
  var store = stocked(without_lift())
  work = work_on(store, ["arm"], [("the scissor arm", "the long arm")])
  _ = save(edit store, work)

  // A member is revised, a user that was only updated changes, and the edit is undone and redone.
  _ = save_edits(edit store, ["link"], [("3 mm", "4 mm")])
  _ = save_edits(edit store, ["rocker"], [("turn 30", "turn 35")])
  expect store.add_removal("glider")
  _ = save_edits(edit store, ["arm"], [("long", "short")])
  expect save(edit store, work) fails Undone { removed: [], redesigned: ["arm"] }
  _ = save_edits(edit store, ["arm"], [("short", "long")])

  again = save(edit store, work)
  expect again.status is :saved_before and again.work_text == check_out(store.vault, ["arm"])
}

test "an old copy keeps an edit that a colleague saved first, and that was reverted since" {
  var store = stocked(without_lift())
  work = work_on(store, ["link", "rail"], [("3 mm", "4 mm")]) + "note painted\n"
  _ = save_edits(edit store, ["link"], [("3 mm", "4 mm")])
  expect not save(edit store, work).report.contains("link@")
  _ = save_edits(edit store, ["link"], [("4 mm", "3 mm")])
  expect save(edit store, work) fails Undone { removed: [], redesigned: ["link"] }
}
