// Saves edits to the recliners, and reads the reports. A link of 100.3 breaks only the lift.
import ./helpers { Edit, save_edits, stocked, work_on }
import ./plan
import ./rerun { Undone }
import ./saver { Saved }
import ./store { Store }

// Returns the first line of each row in the spread.
fn rows(saved: Saved) -> Text {
  (spread, _) = saved.report.cut_text("\n\n")
  lines = spread.lines().filter(line => line.contains("@"))
  lines.map(line => line.words().list().join(" ")).join(", ")
}

const longer: Edit = ("tip at 100 0", "tip at 100.3 0")

// The rocker has link-alt1 in arm-alt1, and a spare mechanism keeps the arm shared.
fn with_longer_rocker() -> Store {
  var store = stocked()
  _ = saver.save(edit store, "assembly spare\nuse x arm at 0 0")
  _ = save_edits(edit store, ["rocker"], [longer])
  store
}

test "a reused link leads to a reused arm, and neither gets a revision or a parts list" {
  var store = with_longer_rocker()
  saved = save_edits(edit store, ["glider"], [longer])
  expect saved.report == """
    Spread
      reused   link@1 -> link-alt1@1
               it would break lift: link.tip and base.front are 0.3 mm apart, and may be 0.2
               link stays in arm, lift
      reused   arm@1 -> arm-alt1@1
               it's shared, and would carry the changed link to others
               arm stays in spare
      updated  glider@1 -> glider@2

    Parts list of glider@2
      -  2  arm@1
      +  2  arm-alt1@1
         1  rail@1

    """
  expect saved.work_text == saver.check_out(store.vault, ["glider"])
}

test "notes count, but the order of holes and the spelling of numbers don't" {
  var store = with_longer_rocker()
  (lines, row) = each(
    (
      "note 3 mm steel\nhole tip at 100.300 0 diameter 8.0\nhole pivot at 0 0 diameter 8",
      "reused link@1 -> link-alt1@1",
    ),
    (
      "note steel\nhole pivot at 0 0 diameter 8\nhole tip at 100.3 0 diameter 8",
      "new part link@1 -> link-alt2@1",
    ),
  )
  expect rows(saver.save(edit store, "part link@1\n{lines}")) == row
}

test "an item outside the family isn't reused, whatever its name" {
  var store = stocked()
  _ = saver.save(edit store, "part link-alt1")
  expect rows(saver.save(edit store, "part link@1")) == "new part link@1 -> link-alt2@1"
}

test "a family goes both ways, at any remove" {
  var store = with_longer_rocker()
  _ = save_edits(edit store, ["link"], [("tip at 100", "tip at 120")])
  _ = saver.save(edit store, "assembly s\nuse x link-alt2 at 0 0\nexpose x.tip as tip")
  _ = save_edits(edit store, ["link-alt2"], [("hole tip", "hole end")])
  expect rows(save_edits(edit store, ["link-alt1"], [("tip at 100.3", "end at 120")]))
    == "reused link-alt1@1 -> link-alt3@1"
}

test "of several, the first in the list is reused, at its latest revision" {
  var store = stocked()
  for x in 1..=10 {
    _ = save_edits(edit store, ["link"], [("tip at 100", "tip at {110 + x}")])
  }

  _ = save_edits(edit store, ["link-alt10"], [("tip at 120", "tip at 112")])
  expect rows(save_edits(edit store, ["link"], [("tip at 100", "tip at 112")]))
    == "reused link@1 -> link-alt10@2"
}

test "an item is compared as it will be once the save is done" {
  var store = with_longer_rocker()
  (x, start) = each(
    ("100.4", "revised link-alt1@1 -> link-alt1@2, reused link@1 -> link-alt1@2, "),
    ("100.3", "revised link-alt1@1 -> link-alt1@2, updated arm-alt1@1 -> arm-alt1@2, new part"),
  )
  edits: List<Edit> = [("tip at 100.3", "tip at 100.4"), ("tip at 100 0", "tip at {x} 0")]
  expect rows(save_edits(edit store, ["link", "link-alt1"], edits)).starts_with(start)
}

test "someone else's assembly is reused with the revision that the same save gives it" {
  var store = with_longer_rocker()
  expect rows(save_edits(edit store, ["glider"], [longer, ("diameter 8.1", "diameter 8.15")]))
    .contains("updated arm-alt1@1 -> arm-alt1@2, reused arm@1 -> arm-alt1@2, updated glider@1")
}

test "two splits that come out alike make one item, and use up one name" {
  var store = with_longer_rocker()
  edits: List<Edit> = [("tip at 100.3", "tip at 120"), ("tip at 100", "tip at 120")]
  expect rows(save_edits(edit store, ["link", "link-alt1"], edits))
    == "new part link@1 -> link-alt2@1, reused link-alt1@1 -> link-alt2@1"
  expect store.vault.origins["link-alt2"].from.item == "link"
}

test "a split that reuses an item doesn't use up a name" {
  var store = with_longer_rocker()
  expect rows(
    save_edits(edit store, ["link", "link-alt1"], [("tip at 100.3", "tip at 120"), longer])
  ) == "reused link@1 -> link-alt1@1, new part link-alt1@1 -> link-alt2@1"
}

// The lift can't take link-alt1's design, and a holder keeps link-alt1 from taking the link's.
fn with_both_held() -> Store {
  var store = with_longer_rocker()
  _ = saver.save(edit store, """
    assembly holder
      use x link-alt1 at 0 0
      use y bracket at 100.3 0
      mate x.tip y.rivet within 0 diameter 8 to 9
    """)
  store
}

test "two items that swap designs reuse each other, and nothing is written" {
  var store = with_both_held()
  before = copy store.vault.latest
  work =
    "part link@1\nnote 3 mm steel\nhole pivot at 0 0 diameter 8\nhole tip at 100.3 0 diameter 8\n"
      + "part link-alt1@1\nnote 3 mm steel\nhole pivot at 0 0 diameter 8\nhole tip at 100 0 diameter 8\n"
  saved = saver.save(edit store, work)
  expect rows(saved) == "reused link-alt1@1 -> link@1, reused link@1 -> link-alt1@1"
  expect saved.status is :unchanged and store.vault.latest == before
}

test "an assembly that reuse leaves as it was gets no revision, and if it's shared reuses itself" {
  var store = with_both_held()
  (mine, more) = each(("rocker", ""), ("arm-alt1", ", reused arm-alt1@1 -> arm-alt1@1"))
  saved = save_edits(edit store, [mine, "link"], [("link link-alt1 at", "link link at"), longer])
  expect rows(saved) == "reused link@1 -> link-alt1@1" + more and saved.status is :unchanged
  expect saved.work_text == saver.check_out(store.vault, [mine])
}

test "a shared assembly doesn't take in a reused item, even by its name" {
  var store = with_longer_rocker()
  others = saver.check_out(store.vault, ["glider"])
  (used, name) = each(("link-alt1", "arm-alt1"), ("wrap", "arm-alt2"))
  wrap = "assembly wrap\nuse x link-alt1 at 0 0\nexpose x.pivot as pivot\nexpose x.tip as tip"
  edits: List<Edit> = [longer, ("link link at", "link {used} at"), ("as pivot", "as pivot\n{wrap}")]
  saved = save_edits(edit store, ["arm"], edits)
  expect saved.new_names["link"] == "link-alt1" and saved.new_names["arm"] == name
  expect saved.report.contains("it's shared, and would carry the changed link-alt1 to others")
  expect saver.check_out(store.vault, ["glider"]) == others
}

test "a shared assembly may take in an item that isn't being reused, and keep one that is" {
  var store = with_longer_rocker()
  expect rows(save_edits(edit store, ["arm"], [("link link at", "link link-alt1 at")]))
    .starts_with("revised arm@1 -> arm@2, updated glider@1 -> glider@2")
  expect rows(save_edits(edit store, ["arm", "link"], [("arm@2", "arm@2\nnote oiled"), longer]))
    .starts_with("reused link@1 -> link-alt1@1, revised arm@2 -> arm@3")
}

test "a heading may name an item of the family with the same design, and a free name is new" {
  var store = with_longer_rocker()
  expect rows(save_edits(edit store, ["link"], [longer, ("@1", "@1 as next")]))
    == "new part link@1 -> next@1"
  saved = save_edits(edit store, ["glider"], [longer, ("link@1", "link@1 as next")])
  expect saved.report.contains("link@1 -> next@1\n                you asked for it\n")
  expect rows(saved)
    == "reused link@1 -> next@1, new assembly arm@1 -> arm-alt2@1, updated glider@1 -> glider@2"
}

test "two headings can't ask for one name, even to reuse that item" {
  var store = Store()
  for text in ["part a", "part a@1 as b", "part a@1 as c"] { _ = saver.save(edit store, text) }
  expect saver.save(edit store, "part a@1 as c\npart b@1 as c") fails plan.Refusal.bad_name(
    "b",
    "c",
    :asked_twice,
  )
}

test "an assembly that's named is compared with its members' new names" {
  var store = with_longer_rocker()
  named: Edit = ("arm@1", "arm@1 as arm-alt1")
  expect save_edits(edit store, ["glider"], [named]) fails plan.Refusal.bad_name(
    "arm",
    "arm-alt1",
    :other_design,
  )
  expect rows(save_edits(edit store, ["glider"], [named, longer]))
    .contains("reused arm@1 -> arm-alt1@1")
}

test "an item that's named is compared as it will be once the save is done" {
  var store = with_longer_rocker()
  edits: List<Edit> = [("link@1", "link@1 as link-alt1"), ("tip at 100.3", "tip at 100.4")]
  both: List<Text> = ["link", "link-alt1"]
  expect save_edits(edit store, both, edits + [longer]) fails plan.Refusal.bad_name(_, _, _)
  expect rows(save_edits(edit store, both, edits + [("tip at 100 0", "tip at 100.4 0")]))
    .contains("reused link@1 -> link-alt1@2")
}

test "a split reuses an item that the same save is asked for" {
  var store = with_longer_rocker()
  edits: List<Edit> = [
    ("tip at 100.3", "tip at 120"),
    ("tip at 100", "tip at 120"),
    ("alt1@1", "alt1@1 as zed"),
  ]
  expect rows(save_edits(edit store, ["link", "link-alt1"], edits))
    == "new part link-alt1@1 -> zed@1, reused link@1 -> zed@1"
}

test "a save that gave a reused item to an assembly that its file left out isn't made twice" {
  var store = with_both_held()
  _ = saver.save(edit store, "assembly wrap\nuse x link at 0 0")
  work = work_on(store, ["link"], [("100 0", "100.3 0")])
    + "part link-alt1@1\nassembly rail@1\nuse x wrap at 0 0\n"
  saved = saver.save(edit store, work)
  expect rows(saved).contains("updated wrap@1 -> wrap@2")

  before = copy store.vault.latest
  again = saver.save(edit store, work)
  expect again.status is :saved_before and again.work_text == saved.work_text
  expect store.vault.latest == before
}

fn remove_all(edit store: Store, items: [Name]) {
  for item in items { expect store.add_removal(item) }
}

test "a removed item isn't reused, and its name isn't made up again" {
  var store = stocked()
  _ = save_edits(edit store, ["link"], [longer])
  remove_all(edit store, ["link-alt1"])
  expect rows(save_edits(edit store, ["link"], [longer])) == "new part link@1 -> link-alt2@1"
}

test "a family stays one family when its founder, or an item in between, is removed" {
  var store = Store()
  for text in [
    "part a",
    "part a@1 as b\nnote b",
    "part b@1 as c\nnote c",
    "part a@1 as d\nnote d",
  ] {
    _ = saver.save(edit store, text)
  }

  remove_all(edit store, each(["a"], ["b"], ["b", "a"]))
  expect rows(saver.save(edit store, "part c@1 as d\nnote d")) == "reused c@1 -> d@1"
  _ = saver.save(edit store, "part c@1\nnote c\nhole h at 0 0 diameter 8")
  _ = saver.save(edit store, "assembly s\nuse x c at 0 0\nexpose x.h as h")
  expect rows(saver.save(edit store, "part c@2\nnote d")) == "reused c@2 -> d@1"
}

test "a file that's made again isn't passed over for an item that has been removed" {
  var store = stocked()
  work = work_on(store, ["arm"], [("tip at 100 0", "tip at 100.3 0")])
  _ = saver.save(edit store, work)
  remove_all(edit store, ["arm-alt1"])
  expect rows(saver.save(edit store, work))
    == "reused link@1 -> link-alt1@1, new assembly arm@1 -> arm-alt2@1"
  remove_all(edit store, ["arm-alt2", "link-alt1"])
  expect rows(saver.save(edit store, work))
    == "new part link@1 -> link-alt2@1, new assembly arm@1 -> arm-alt3@1"
  expect saver.save(edit store, work).status is :saved_before
}

test "an old file doesn't redo a split that was reverted and removed, and is refused" {
  var store = stocked()
  work = work_on(store, ["rocker"], [("tip at 100 0", "tip at 100.3 0")])
  _ = saver.save(edit store, work)
  _ = save_edits(edit store, ["rocker"], [("arm arm-alt1 at", "arm arm at")])
  remove_all(edit store, ["arm-alt1", "link-alt1"])

  before = copy store.vault.latest
  expect saver.save(edit store, work) fails Undone {
    removed: ["arm-alt1", "link-alt1"],
    redesigned: ["rocker"],
  }

  expect store.vault.latest == before
}
