// The audit only fails if the planner has a bug. So these tests save one work file, and have the
// audit judge that as the save of another. Fair saves are tested in model/.
import ./helpers { edited, stocked, work_on }
import ./saver
import ./sealed
import ./store { Store }
import ./vault { Revision }

// Checks the items out, before anything else has been saved.
fn first_file(items: [Text]) -> Text { work_on(stocked(), items) }

fn judge(take store: Store, asked: Str, done: Str, rule: fn(Saving) -> Bool) -> Bool {
  before = copy store.vault.latest
  _ = saver.save(edit store, done)
  new_names = store.find_save(sealed.digest(done))?.new_names() else Map<Name, Name>()
  drafts = work_file.parse(asked)
  rule(Saving { vault: store.vault, before, drafts, new_names })
}

fn spares(asked: Str, done: Str) -> Bool {
  judge(stocked(), asked, done, saving => saving.leaves_others_alone())
}

test "someone else's assembly can't be changed, even to suit an edit" {
  loosened = edited(first_file(["lift"]), "within 0.2", "within 0.4")
  expect not spares(first_file(["rocker"]), loosened)
  expect spares(first_file(["rocker", "lift"]), loosened)
}

test "a shared assembly can't carry a split item to someone else" {
  carrier =
    edited(edited(first_file(["arm"]), "link link at", "link link-alt1 at"), "link@1", "link-alt1")
  expect not spares(first_file(["rocker"]), carrier)
  expect spares(carrier, carrier)  // A part that the designer has added isn't a split one.

  split = edited(first_file(["rocker", "glider"]), "tip at 100 0", "tip at 100.3 0")
  expect not spares(first_file(["rocker"]), split)
  expect spares(first_file(["rocker", "glider"]), split)
}

test "an item that was split has to stay as it was" {
  before = stocked().vault.latest
  var store = stocked()
  work = "part link@1\nhole pivot at 0 0 diameter 8\nhole tip at 100.1 0 diameter 8"
  _ = saver.save(edit store, work + "\npart link-alt1")
  (drafts, new_names) = (work_file.parse(work), Map<Name, Name>.of_pairs([("link", "link-alt1")]))
  expect not Saving { vault: store.vault, before, drafts, new_names }.leaves_others_alone()
}

// A colleague has revised the link since `first_file` checked it out.
fn keeps(asked: Str, done: Str) -> Bool {
  var store = stocked()
  _ = saver.save(edit store, edited(first_file(["link"]), "tip at 100 0", "tip at 100.1 0"))
  judge(store, asked, done, saving => saving.keeps_all_work())
}

test "an old draft can't replace a colleague's design, whether it's edited or not" {
  stale = first_file(["link"]) + each("", "note painted")
  expect not keeps(stale, edited(stale, "link@1", "link@2"))
  expect not keeps(edited(stale, "link@1", each("link", "link@3")), edited(stale, "@1", "@2"))
}

test "a design that the file doesn't have can't change" {
  expect not keeps(first_file(["rail"]), first_file(["bracket"]) + "note painted")
}

test "an edit can't be dropped, though an untouched draft may lag behind" {
  other = first_file(["bracket"]) + "note painted\n"
  expect keeps(other + first_file(["link"]), other)
  expect not keeps(other + first_file([each("link", "rail")]) + "note oiled", other)
}

test "what's saved has to be just what was drawn" {
  work = edited(first_file(["lift"]), "lift@1", "lift@1\nnote oiled")
  (from, to) = each(
    ("note oiled", "note waxed"),
    ("within 0.2", "within 0.3"),
    ("rail at 0 0", "rail at 0 0 flipped"),
    ("note oiled", "note oiled\nuse extra rail at 0 0"),
    ("note oiled", "note oiled\nexpose link.pivot as pivot"),
  )
  expect keeps(work, work)
  expect not keeps(work, edited(work, from, to)) and not keeps(edited(work, from, to), work)
}

test "a mate can only be dropped or loosened where nobody else uses it" {
  mate = "mate link.tip bracket.rivet within 0.5 diameter 8 to 8.5"
  changed = each("", edited(mate, "0.5", "0.6"), edited(mate, "8 to", "7 to"))
  done = edited(first_file(["rocker", "glider"]), mate, changed)
  expect not judge(stocked(), first_file(["rocker"]), done, saving => saving.keeps_shared_mates())
  expect judge(stocked(), done, done, saving => saving.keeps_shared_mates())
}

// The link has been split into link-alt1, which no assembly has.
fn with_longer_link() -> Store {
  var store = stocked()
  _ = saver.save(edit store, longer_link("100.3"))
  store
}

fn longer_link(x: Str) -> Text { edited(first_file(["link"]), "tip at 100 0", "tip at {x} 0") }

// Has the audit judge a save of `done` as one of `asked` in which the link has reused `name`.
fn judge_reuse(asked: Str, done: Str, name: Name, rule: fn(Saving) -> Bool) -> Bool {
  var store = with_longer_link()
  _ = saver.save(edit store, edited(longer_link("100.3"), "link@1", "stranger"))
  before = copy store.vault.latest
  _ = saver.save(edit store, done)
  (drafts, new_names) = (work_file.parse(asked), Map<Name, Name>.of_pairs([("link", name)]))
  rule(Saving { vault: store.vault, before, drafts, new_names })
}

test "a reused item has to be in the family, and have the design that was drawn" {
  expect judge_reuse(longer_link("100.3"), "", "link-alt1", saving => saving.keeps_all_work())
  (x, name) = each(("100.4", "link-alt1"), ("100.3", "stranger"), ("100.3", "missing"))
  expect not judge_reuse(longer_link(x), "", name, saving => saving.keeps_all_work())
}

test "a shared assembly can't carry a reused item to someone else" {
  arm = edited(first_file(["arm"]), "link link at", "link link-alt1 at")
  expect not judge_reuse(arm, arm, "link-alt1", saving => saving.leaves_others_alone())
  all = edited(first_file(["rocker", "glider"]), "link link at", "link link-alt1 at")
  expect judge_reuse(all, all, "link-alt1", saving => saving.leaves_others_alone())
}

test "reusing someone else's item doesn't make it mine to change" {
  expect not judge_reuse(longer_link("100.3"), "part link-alt1@1", "link-alt1", saving => {
    saving.leaves_others_alone()
  })
}

test "a name can't be made up for a design that the family has" {
  var vault = copy with_longer_link().vault
  before = copy vault.latest
  (item, is_fair) = each(("link-alt1", false), ("link", false), ("rail", true))
  vault.add(Revision {
    ..vault.revisions[Id { item, number: 1 }],
    id: Id { item: "twin", number: 1 },
  })

  vault.add_origin("twin", Id { item: "link", number: 1 })
  (drafts, new_names) = (Drafts(), Map<Name, Name>.of_pairs([("link", "twin")]))
  expect Saving { vault, before, drafts, new_names }.reuses_what_it_can() == is_fair
}

test "a heading gets the name that it asks for, unless a colleague has changed that design" {
  work = edited(first_file(["rail"]), "@1", "@1 as R-2")
  expect keeps(work, work)
  expect not keeps(work, each("", edited(work, "R-2", "R-3")))

  stale = edited(first_file(["link"]), "@1", "@1 as LK")
  expect not keeps(stale, edited(longer_link("100.1"), "@1", "@2 as LK"))
}
