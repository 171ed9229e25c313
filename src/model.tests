// Tries saves on random product ranges, against the slow model in flat_range.tests.
import random { Rng }
import ./design { Name }
import ./flat_range {
  has_cycle, joint_fits, Hole, Joint, Range, Shape, Use, contents, fits, hole_names, placed_hole,
  range_in, smallest,
}
import ./helpers { padded, stocked }
import ./plan { Refusal }
import ./saver { Removed, StillUsed }
import ./cause { Cause }
import ./store { Store }
import ./vault { Vault }
import ./work_file

fn pick(edit rng: Rng, items: [Text]) -> Text { items[rng.below(items.size)] }

fn random_part(edit rng: Rng) -> Shape {
  var holes = Map<Text, Hole>()
  for name in hole_names {
    holes[name] = Hole { x: rng.between(-2, 2), y: rng.between(-1, 1) }
  }

  Shape { body: :part(holes) }
}

fn random_use(edit rng: Rng, items: [Text]) -> Use {
  Use { item: pick(edit rng, items), quarter_turns: rng.below(4), is_flipped: rng.chance(0.5) }
}

// Moves the right member to where the two holes meet exactly.
fn line_up(range: Range, edit joint: Joint) {
  left = placed_hole(range, joint.left, "b") else return
  right = placed_hole(range, joint.right, "a") else return
  joint.right.x += left.x - right.x
  joint.right.y += left.y - right.y
}

fn random_assembly(edit rng: Rng, range: Range, items: [Text]) -> Shape {
  var joint = Joint {
    left: random_use(edit rng, items),
    right: random_use(edit rng, items),
    tolerance: rng.below(4),
    largest: smallest + rng.below(2),
  }

  line_up(range, edit joint)
  Shape { body: :assembly(joint, Set.of(hole_names)) }
}

fn random_range(edit rng: Rng) -> Range {
  var range = Range()
  for n in 0..3 { range["p{n}"] = random_part(edit rng) }
  for n in 0..5 {
    range["s{n}"] = random_assembly(edit rng, range, range.keys())
  }

  range
}

fn edit_part(edit rng: Rng, edit holes: Map<Text, Hole>) {
  name = pick(edit rng, hole_names)
  edit hole = holes.get_or_insert(name, Hole { x: 0, y: 0 })
  match rng.below(10) {
    0 => _ = holes.swap_remove(name)
    1 | 2 => hole.size = smallest + rng.between(-1, 2)
    3 | 4 => hole.y += rng.between(-2, 2)
    else => hole.x += rng.between(-2, 2)
  }
}

fn edit_use(edit rng: Rng, usable: [Text], edit used: Use) {
  match rng.below(8) {
    0 => used.item = pick(edit rng, usable)
    1 => used.quarter_turns = rng.below(4)
    2 => used.is_flipped = not used.is_flipped
    3 | 4 => used.y += rng.between(-2, 2)
    else => used.x += rng.between(-2, 2)
  }
}

fn edit_assembly(
  edit rng: Rng,
  range: Range,
  usable: [Text],
  edit joint: Joint,
  edit exposed: Set<Text>,
) {
  match rng.below(12) {
    0 => _ = exposed.swap_remove(pick(edit rng, hole_names))
    1 => exposed.extend(hole_names)
    2 => joint.largest = smallest + rng.below(3)
    3 | 4 => joint.tolerance = rng.below(5)
    5..=8 => edit_use(edit rng, usable, edit joint.left)
    else => edit_use(edit rng, usable, edit joint.right)
  }

  if rng.chance(0.5) { line_up(range, edit joint) }
}

// Makes up to three changes to an item. With none, only its note is new.
fn random_edit(edit rng: Rng, range: Range, item: Str) -> Shape {
  usable = range.keys().filter(other => not contents(range, [other]).has(item))
  var shape = Shape { ..range[item], note: rng.below(3) }
  for _ in 0..rng.below(4) {
    match edit shape.body {
      :part(holes) => edit_part(edit rng, edit holes)
      :assembly(joint, exposed) => edit_assembly(edit rng, range, usable, edit joint, edit exposed)
    }
  }

  shape
}

// Adds a part or an assembly, and returns its name, which is the next that a split would take.
fn add_item(edit rng: Rng, edit range: Range) -> Text {
  var number = 1
  while range.has("p0-alt{number}") { number += 1 }
  range["p0-alt{number}"] = if rng.chance(0.5) {
    random_part(edit rng)
  } else {
    random_assembly(edit rng, range, range.keys())
  }

  "p0-alt{number}"
}

// `base` is the whole range at the checkout, `drawn` is that with the designer's edits, and
// `listed` is what the file has of it. `asked` has the names that its headings ask for.
data WorkFile {
  base: Range,
  drawn: Range,
  listed: List<Text>,
  text: Text,
  asked: Map<Text, Text> = Map(),
}

// A designer checks out up to three items, and edits some of what's in them. They may add an item,
// and may leave out one that they haven't touched.
fn random_work(edit rng: Rng, vault: Vault) -> WorkFile {
  base = range_in(vault)
  var work = WorkFile { base, drawn: base, listed: [], text: "" }
  items = contents(base, rng.sample(base.keys(), rng.between(1, 3)))
  if rng.chance(0.25) {
    item = add_item(edit rng, edit work.drawn)
    work.text += work.drawn[item].written(item)
    work.listed.push(item)
  }

  for item in items.reversed() {
    if rng.chance(0.4) {
      work.drawn[item] = random_edit(edit rng, work.drawn, item)
    } else if rng.chance(0.2) {
      continue
    }

    work.text += work.drawn[item].written("{item}@{vault.latest[item]}")
    work.listed.push(item)
  }

  work
}

// Returns an item and all that are joined to it by splits, in the order of their names. Removed
// items still join the others, but are left out.
fn family(vault: Vault, item: Text) -> List<Text> {
  var found: List<Text> = [item]
  for _ in 0..vault.origins.size {
    for name, origin in vault.origins {
      ends: List<Text> = [name, origin.from.item]
      if ends.any(end => found.has(end)) {
        for end in ends { found.push_unique(end) }
      }
    }
  }

  found.filter(name => name == item or not was_removed(vault, name)).sorted()
}

fn was_removed(vault: Vault, item: Text) -> Bool { vault.removed.any(name => name == item) }

// Random edits seldom come out alike. So this designer also copies designs from an item's family,
// with members from their families, and asks for names that are free, in the family or taken.
fn random_family_work(edit rng: Rng, vault: Vault) -> WorkFile {
  var work = WorkFile { ..random_work(edit rng, vault), text: "" }
  for item in work.listed {
    relatives = family(vault, item)
    relative = pick(edit rng, relatives)
    if relatives.size > 1 and rng.chance(0.6) {
      var swaps = Map<Text, Text>()
      for used in work.drawn[relative].members() {
        swaps[used] = pick(edit rng, family(vault, used))
      }

      work.drawn[item] = work.drawn[relative].renamed(swaps)
    }

    var title = copy item
    if work.base.has(item) {
      title += "@{vault.latest[Name.of(item) else panic("it's saved")]}"
    }

    if work.base.has(item) and rng.chance(0.12) {
      work.asked[item] = if relative != item and rng.chance(0.6) {
        relative
      } else {
        "{pick(edit rng, ["a", "p0", "z"])}-alt{rng.between(1, 9)}"
      }

      title += " as {work.asked[item]}"
    }

    work.text += work.drawn[item].written(title)
  }

  work
}

// Returns the latest range with the designer's edits in it, or none if a colleague is in the way.
fn WorkFile.merged_into(self, latest: Range) -> Range? {
  var merged = copy latest
  for item in @listed {
    (base, mine, theirs) = (@base.get(item), @drawn[item], latest.get(item))
    if theirs == base {
      merged[item] = mine
    } else if theirs != mine {
      if base != mine or @asked.has(item) { return none }
      if Set.of(mine.members()) != Set.of(latest[item].members()) { return none }
    }
  }

  merged
}

// Returns the items in its headings and its `use` lines.
fn WorkFile.names(self) -> List<Text> {
  @listed + @asked.values() + @listed.flat_map(item => @drawn[item].members())
}

type Ending = conflict | misfit | unchanged | revised | split | reused

fn check_save(edit store: Store, work: WorkFile) -> Ending {
  was = range_in(store.vault)
  if work.names().any(name => was_removed(store.vault, name)) {
    expect saver.save(edit store, work.text) fails Removed(_)
    expect range_in(store.vault) == was
    return :conflict
  }

  merged = work.merged_into(was)
  saved = saver.save(edit store, work.text) catch Refusal(refusal) {
    expect range_in(store.vault) == was
    if refusal is :bad_name(item, name, _) {
      check_bad_name(store.vault, work, merged, item, name)
      return :conflict
    }

    return check_refusal(refusal, merged, work.listed)
  }

  expect merged is not none
  (drawn, now) = (merged else was, range_in(store.vault))
  new_names = new_names_in(saved)
  check_spread(was, drawn, now, work, new_names)
  check_names(store.vault, was, drawn, work, new_names)

  // If the save had been interrupted, running it again would save nothing.
  revision_count = store.vault.revisions.size
  expect saver.save(edit store, work.text).work_text == saved.work_text
  expect store.vault.revisions.size == revision_count

  // No colleague's design is undone: it's still there, with at most new names for its members.
  for item, shape in was {
    if work.base.get(item) != shape {
      expect now[item] == shape or now[item] == shape.renamed(new_names)
    }
  }

  // Nor will it be by the next save of this file, which now has the latest of everything.
  for item, draft in work_file.parse(saved.work_text) {
    expect draft.base == store.vault.latest[item] and store.vault.head(item)?.design == draft.design
  }

  if new_names.any((_, name) => was.has(name)) { return :reused }
  if now == was { :unchanged } else if new_names.is_empty() { :revised } else { :split }
}

fn check_refusal(refusal: Refusal, merged: Range?, listed: [Text]) -> Ending {
  drawn = merged else {
    expect refusal is :out_of_date(_, _) | :name_taken(_)
    return :conflict
  }

  if has_cycle(drawn) {
    expect refusal is :bad_structure(:cycle(_))
    return :conflict
  }

  expect refusal is :misfits(_) and not listed.all(item => fits(drawn, item))
  :misfit
}

// A name is only refused if it's the item's own, is asked for twice or is taken, and not by a
// relative that's sure to have the same design.
fn check_bad_name(vault: Vault, work: WorkFile, merged: Range?, item: Text, name: Text) {
  expect work.asked[item] == name
  if name == item or work.asked.count((_, asked) => asked == name) > 1 { return }

  was = range_in(vault)
  expect was.has(name) or work.listed.has(name)
  drawn = merged else return
  if family(vault, item).has(name) and drawn[item].members().is_empty() {
    expect drawn[item] != drawn[name] or drawn[item] != was[name]
  }
}

// `vault` has the save in it.
fn check_names(vault: Vault, was: Range, drawn: Range, work: WorkFile, new_names: Map<Text, Text>) {
  now = range_in(vault)
  expect work.asked.all((item, name) => new_names.get(item) == name and name != item)
  expect Set.of(work.asked.values()).size == work.asked.size
  for item, name in new_names {
    alike = family(vault, item).filter(relative => now[relative] == now[name])
    expect alike.has(name) and (was.has(name) or not drawn.has(name))
    expect not was_removed(vault, name)
    if not work.asked.has(item) { expect name == alike[0] }
    if was.has(name) { continue }

    // A new item comes from the split that asked for it, or else from the first that needed it.
    makers = new_names.keys().filter(maker => new_names[maker] == name).sorted()
    asker = makers.first_where(maker => work.asked.has(maker))
    expect vault.origins.any(
      (made, origin) => made == name and origin.from.item == (asker else makers[0])
    )
    if asker is none { expect alike == [name] }
  }

  expect vault.origins.all((made, _) => {
    was.has(made) or was_removed(vault, made) or new_names.values().has(made)
  })
}

fn check_spread(was: Range, drawn: Range, now: Range, work: WorkFile, new_names: Map<Text, Text>) {
  // Everything fits, and the designer has got exactly what they drew.
  drew = contents(drawn, work.listed)
  for item in drew {
    expect now[new_names.get(item) else item] == drawn[item].renamed(new_names)
  }

  // An item that they asked to replace is left as someone else's.
  own = drew.filter(item => not work.asked.has(item))

  // Nothing else is added, and a split takes a name that's free unless it reuses an item.
  expect now.size == drawn.size + Set.of(new_names.values()).count(name => not was.has(name))

  // There's a split if and only if one was asked for, or revising in place would have done harm.
  expect is_harmless(was, now, own)
  expect new_names.is_empty() == (work.asked.is_empty() and is_harmless(was, drawn, own))

  // Other people's assemblies, and the items that were split, are as they were, and hold nothing
  // that was split off, nor anything reused that they didn't have.
  taken = new_names.values()
  for item, shape in was {
    if own.has(item) and not new_names.has(item) { continue }
    expect now[item] == shape and contents(now, [item]).all(inner => drawn.has(inner))
    had = contents(was, [item])
    expect contents(now, [item]).all(inner => had.has(inner) or not taken.has(inner))
  }

  // Nothing is split unless somebody else still needs the old item.
  needed = contents(now, was.keys().filter(item => not own.has(item)))
  expect new_names.all((item, _) => needed.has(item))

  check_blame(was, drawn, now, own, new_names)
}

// Everything fits, and each edit of what others still use is a replacement.
fn is_harmless(was: Range, now: Range, own: [Text]) -> Bool {
  now.all((item, _) => fits(now, item)) and unfit(was, now, still_used(was, now, own)).is_empty()
}

// The shared items whose edits loosen their mates, or don't fit in place of the old item.
fn unfit(was: Range, now: Range, shared: [Text]) -> List<Text> {
  shared.filter(item => now[item] != was[item]).filter(item => {
    above = shared.filter(user => contents(was, was[user].members()).has(item))
    not now[item].keeps_mate_of(was[item]) or above.any(user => not drops_in(was, now, item, user))
  })
}

// Whether the old design of `user` holds with just the edits of `item` and of what's inside it.
fn drops_in(was: Range, now: Range, item: Text, user: Text) -> Bool {
  var alone = copy was
  for inner in contents(now, [item]) { alone[inner] = now[inner] }
  alone["tried"] = was[user]
  joint_fits(alone, "tried")
}

// What's in other people's assemblies in both ranges.
fn still_used(was: Range, now: Range, own: [Text]) -> List<Text> {
  others = was.keys().filter(item => not own.has(item))
  had = contents(was, others)
  contents(now, others).filter(item => had.has(item))
}

// A harmless edit keeps its number, even beside a breaking one. So others use each item that was
// split, and it was asked for, or holds a split item, or would bring them one that's reused or is
// no replacement, or its own edit makes the difference to one of their joints. It may take other
// split edits to do that, but not ones that had to go in any case.
fn check_blame(was: Range, drawn: Range, now: Range, own: [Text], new_names: Map<Text, Text>) {
  split = new_names.keys()

  // Keeping one of these from the others may take a split that leads to reusing another.
  reusable = was.keys().filter(item => new_names.any((_, name) => now[name] == now[item]))
  others = was.keys().filter(item => not own.has(item))
  edits = was.keys().filter(item => was[item] != drawn[item])
  kept = edits.filter(item => not split.has(item))
  with_edits = Variants { was, drawn }
  barred = unfit(was, drawn, still_used(was, drawn, own))
  culprits = unfit(was, drawn, still_used(was, drawn, own) + still_used(was, now, own))
  for item in split {
    expect contents(was, others).has(item)
    if not own.has(item) { continue }
    if contents(drawn, drawn[item].members()).any(inner => split.has(inner)) { continue }
    if takes_in(was, drawn, item, reusable) { continue }
    if contents(drawn, [item]).any(inner => culprits.has(inner)) { continue }
    if (others + split).any(user => with_edits.is_broken_by(item, user, kept)) { continue }

    // The others may only have kept this item because of another split.
    var revised = copy now
    revised[item] = drawn[item]
    brought = unfit(was, revised, still_used(was, revised, own))
    if contents(drawn, [item]).any(inner => brought.has(inner)) { continue }

    doubtful = split.filter(other => {
      not barred.has(other)
        and not others.any(user => with_edits.is_always_broken_by(other, user, edits))
    })

    expect subsets(doubtful).any(more => {
      (others + split).any(user => with_edits.is_broken_by(item, user, kept + more))
    })
  }
}

// Whether the edits inside `item` put one of `reused` in a place that didn't have it.
fn takes_in(was: Range, drawn: Range, item: Text, reused: [Text]) -> Bool {
  contents(drawn, [item]).any(user => {
    (had, has) = (was.get(user)?.members() else [], drawn[user].members())
    any at in 0..has.size {
      had.get(at) != has[at] and contents(drawn, [has[at]]).any(inner => reused.has(inner))
    }
  })
}

// The ranges that lie between `was` and `drawn`, in which only some of the edits are made.
data Variants { was: Range, drawn: Range }

// Whether the joint of `user`, as it was, holds with these edits. It's none if they make a cycle.
fn Variants.holds(self, user: Str, edits: [Text]) -> Bool? {
  var range = copy @drawn
  for item, shape in @was {
    if item == user or not edits.has(item) { range[item] = shape }
  }

  if has_cycle(range) { none } else { joint_fits(range, user) }
}

fn Variants.is_broken_by(self, item: Text, user: Str, beside: [Text]) -> Bool {
  @holds(user, beside) == true and @holds(user, beside + [item]) == false
}

fn Variants.is_always_broken_by(self, item: Text, user: Str, edits: [Text]) -> Bool {
  subsets(edits).all(beside => @holds(user, beside + [item]) != true)
}

fn subsets(items: [Text]) -> List<List<Text>> {
  var all: List<List<Text>> = [[]]
  for item in items { all += all.map(subset => subset + [item]) }
  all
}

fn new_names_in(saved: saver.Saved) -> Map<Text, Text> {
  Map.of_pairs(saved.new_names.map((item, name) => (Text(item), Text(name))))
}

fn store_of(range: Range) -> Store {
  stocked(range.map((item, shape) => shape.written(item)).join(""))
}

// Tries to remove an item. That's refused if an assembly uses it, and changes no other item.
fn check_removal(edit store: Store, item: Name) {
  (was, numbers) = (range_in(store.vault), copy store.vault.latest)
  users = was.keys().filter(user => was[user].members().has(item)).sorted()
  saver.remove(edit store, item) catch StillUsed(e) {
    expect not users.is_empty() and e.users.map(user => Text(user)) == users
    expect range_in(store.vault) == was and not was_removed(store.vault, item)
    return
  }

  now = range_in(store.vault)
  expect users.is_empty() and was_removed(store.vault, item)
  expect now.keys() == was.keys().filter(other => other != item)
  expect now.all((other, shape) => shape == was[other])
  expect store.vault.latest.all((other, number) => number == numbers[other])
}

// Whatever comes of saving an old file again, no removed item is in the range or the file after it.
fn check_old_file(take store: Store, text: Str) {
  saved = saver.save(edit store, text) catch _ { return }
  for item, draft in work_file.parse(saved.work_text) {
    expect not store.vault.removed.has_any(Set.of(draft.design.items() + [item]))
  }

  expect range_in(store.vault).all((item, _) => not was_removed(store.vault, item))
}

// A file that has been saved, with the range as that save left it.
data OldCopy { work: WorkFile, new_names: Map<Text, Text>, before: Range, after: Range }

// Saves it again, and returns whether that was refused. Otherwise the file and the range both have
// each of its edits afterward.
fn check_old_copy(take store: Store, old_copy: OldCopy) -> Bool {
  OldCopy { work, new_names, before, after } = old_copy
  was = range_in(store.vault)
  edits =
    work.listed.filter(item => work.asked.has(item) or work.base.get(item) != work.drawn[item])
  saved = saver.save(edit store, work.text) catch _ {
    // It's only refused if something that it saved, or that it names, has changed since.
    touched = after.keys().filter(item => before.get(item) != after[item]) + new_names.values()
    expect (touched + work.names()).any(item => was.get(item) != after.get(item))
      or is_fresh(store.vault, work)
    expect range_in(store.vault) == was
    return true
  }

  (now, names) = (range_in(store.vault), new_names_in(saved))
  for item in edits {
    name = names.get(item) else item
    expect now.get(name) == work.drawn[item].renamed(names)
    expect saved.work_text.contains(" {name}@")
  }

  false
}

test "an old copy never loses an edit, whatever has been saved or removed since" {
  set_time_limit(120s)
  var refused = 0, accepted = 0
  for seed in 0..120 {
    var rng = random.new(u64(seed)), store = store_of(random_range(edit rng))
    var copies = List<OldCopy>()
    for turn in 0..10 {
      var work = random_family_work(edit rng, store.vault)
      work.text = padded(work.text, turn)

      // A colleague may have saved one of the same edits first.
      if rng.choice(work.listed) is some(item) and rng.chance(0.3) and work.base.has(item) {
        number = store.vault.latest[Name.of(item) else panic("it's saved")]
        _ = saver.save(edit store, work.drawn[item].written("{item}@{number}")) catch _ { continue }
      }

      before = range_in(store.vault)
      saved = saver.save(edit store, work.text) catch _ { continue }
      if saved.status is :saved {
        after = range_in(store.vault)
        copies.push(OldCopy { work, new_names: new_names_in(saved), before, after })
      }

      if rng.chance(0.3) {
        items = store.vault.latest.keys()
        check_removal(edit store, items[rng.below(items.size)])
      }

      for old_copy in copies {
        if check_old_copy(store, old_copy) { refused += 1 } else { accepted += 1 }
      }
    }
  }

  expect refused >= 300 and accepted >= 300
}

// Each designer keeps a work file until it's their turn to save, and then checks out another. So
// with several designers, most files are older than somebody's save.
fn check_history(
  seed: u64,
  designers: Size,
  turns: Size = 8,
  draw: fn(edit Rng, Vault) -> WorkFile = random_work,
  removes: Bool = false,
) -> List<Ending> {
  var rng = random.new(seed), store = store_of(random_range(edit rng))
  var desks = List.filled_by(designers, _ => draw(edit rng, store.vault)), old_files = List<Text>()
  List.filled_by(turns, turn => {
    edit work = desks[rng.below(designers)]
    work.text = padded(work.text, turn)
    ending = check_save(edit store, work)
    if removes and store.vault.latest.size > 3 {
      // Items that were split off are the likeliest to be wanted again.
      split_off = store.vault.latest.keys().filter(item => store.vault.origins.has(item))
      items = if split_off.size > 2 { split_off } else { store.vault.latest.keys() }
      check_removal(edit store, items[rng.below(items.size)])
      if ending is :split | :reused { old_files.push(work.text) }
      for text in old_files { check_old_file(store, text) }
    }

    work = draw(edit rng, store.vault)
    ending
  })
}

test "random saves keep the rules" (seed: u64) { _ = check_history(seed, designers: 1) }

test "random saves from older checkouts keep the rules" (seed: u64) {
  _ = check_history(seed, designers: each(2, 3))
}

test "random saves that ask for names and copy designs keep the rules" (seed: u64) {
  _ = check_history(seed, designers: each(1, 2), turns: 16, draw: random_family_work)
}

test "random saves between removals keep the rules" (seed: u64) {
  _ = check_history(seed, designers: each(1, 2), turns: 16, draw: random_family_work, removes: true)
}

test "histories that once failed keep the rules" {
  _ = check_history(
    each(82_812, 272_838, 523_524),
    designers: 1,
    turns: 16,
    draw: random_family_work,
  )
}

// Saves a file that was saved before, but that a fresh checkout and the same edits would give too.
// It has to do for everyone what a new file would, though it may use the new items from last time.
fn check_repeat(take store: Store, work: WorkFile) {
  was = range_in(store.vault)
  var other = copy store

  // `padded` never adds a space, so this is unlike every file that has been saved.
  if check_save(edit other, WorkFile { ..work, text: work.text + " " }) is :conflict | :misfit {
    expect saver.save(edit store, work.text) fails Refusal(_)
    return
  }

  new_names = new_names_in(saver.save(edit store, work.text))
  (now, expected) = (range_in(store.vault), range_in(other.vault))
  expect was.all((item, _) => now[item] == expected[item])
  for item in work.listed {
    expect now[new_names.get(item) else item] == work.drawn[item].renamed(new_names)
  }
}

fn is_fresh(vault: Vault, work: WorkFile) -> Bool {
  work_file.parse(work.text).all((item, draft) => draft.base == vault.latest.get(item))
}

test "edits that are made again are judged by the range as it is now" {
  set_time_limit(120s)
  var repeats = 0
  for seed in 0..400 {
    var rng = random.new(u64(seed)), store = store_of(random_range(edit rng))
    work = random_work(edit rng, store.vault)
    if check_save(edit store, work) is not :split { continue }
    for turn in 1..=8 {
      if not is_fresh(store.vault, work) { break }
      check_repeat(store, work)
      repeats += 1

      var next = random_work(edit rng, store.vault)
      next.text = padded(next.text, turn)
      _ = check_save(edit store, next)
    }
  }

  expect repeats >= 100
}

fn endings_with(designers: Size) -> List<Ending> {
  List.filled_by(300, seed => check_history(u64(seed), designers)).flat_map(ends => copy ends)
}

test "random saves end in each way often" {
  set_time_limit(120s)
  endings = endings_with(designers: 1)
  expect [Ending.misfit, :revised, :split].all(
    ending => endings.count(seen => seen == ending) >= 300
  )
}

test "random saves from older checkouts end in each way often" {
  set_time_limit(120s)
  endings = endings_with(designers: 2)
  expect [Ending.conflict, :misfit, :unchanged, :revised, :split].all(
    ending => endings.count(seen => seen == ending) >= 100
  )
}

test "random saves that ask for names and copy designs end in each way often" {
  set_time_limit(120s)
  endings = List
    .filled_by(200, seed => {
      check_history(u64(seed), designers: 1, turns: 16, draw: random_family_work)
    })
    .flat_map(ends => copy ends)
  expect Ending.all.all(ending => endings.count(seen => seen == ending) >= 100)
}

test "random saves between removals end in each way often" {
  set_time_limit(120s)
  endings = List
    .filled_by(200, seed => {
      check_history(u64(seed), designers: 1, turns: 16, draw: random_family_work, removes: true)
    })
    .flat_map(ends => copy ends)
  expect Ending.all.all(ending => endings.count(seen => seen == ending) >= 30)
}

// A part whose holes are both at x.
fn pin(x: Int, note: Int = 0) -> Shape {
  Shape { note, body: :part(Map.of(hole_names, name => (copy name, Hole { x, y: 0 }))) }
}

// An assembly whose holes are both those of `item`, moved by x.
fn holder(item: Text, x: Int, note: Int = 0) -> Shape {
  pair(item, item, x, tolerance: 0, note: note)
}

fn pair(left: Text, right: Text, x: Int = 0, tolerance: Int, note: Int = 0) -> Shape {
  joint = Joint {
    left: Use { item: left, x },
    right: Use { item: right, x },
    tolerance,
    largest: smallest,
  }

  Shape { note, body: :assembly(joint, Set.of(hole_names)) }
}

// Random saves seldom have several edits behind one mate, so this tries them all in a small range.
test "only the edits that are to blame are split, however they're nested behind a mate" {
  (right_pin, watched) = (each("p", "q"), each("p", "q"))
  was = Range.of_pairs([
    ("p", pin(0)),
    ("q", pin(0)),
    ("still", pin(0)),
    ("left", holder("p", 0)),
    ("right", holder(right_pin, 0)),
    ("theirs", pair("left", "right", tolerance: 1)),
    ("watcher", pair(watched, "still", tolerance: each(0, 9))),
  ])

  store = store_of(was)
  moves = [-1, 0, 1, 3]
  for n in 0..moves.size.pow(4) {
    x = List.filled_by(4, at => moves[n / moves.size.pow(at) % moves.size])
    var drawn = copy was, scratch = copy store
    drawn["p"] = pin(x[0], note: 1)
    drawn["q"] = pin(x[1], note: 1)
    drawn["left"] = holder("p", x[2], note: 1)
    drawn["right"] = holder(right_pin, x[3], note: 1)
    listed: List<Text> = ["p", "q", "left", "right"]
    text = listed.map(item => drawn[item].written("{item}@1")).join("")
    expect check_save(edit scratch, WorkFile { base: was, drawn, listed, text }) is :revised
      | :split
  }
}

// An assembly that fits however the holes of `item` move.
fn loose(item: Text) -> Shape { pair(item, item, tolerance: 9) }

// Random saves seldom change what a shared assembly holds while its old members are being split. So
// this tries each way to fill two nested assemblies, with each way to move the parts.
test "only what others still need is split, however the shared assemblies are refilled" {
  was = Range.of_pairs([
    ("p", pin(0)),
    ("q", pin(0)),
    ("still", pin(0)),
    ("joined", pair("p", "q", tolerance: 1)),
    ("inner", loose("joined")),
    ("outer", loose("inner")),
    ("theirs", pair("outer", "still", tolerance: each(0, 9))),
    ("watcher", pair("p", "still", tolerance: each(0, 9))),
  ])

  var store = store_of(was), drawn = copy was
  x = each(0, 1, 3)
  drawn["p"] = pin(x, note: 1)
  drawn["q"] = pin(x - each(0, 1), note: 1)
  drawn["inner"] = loose(each("joined", "p", "q", "still"))
  drawn["outer"] = loose(each("inner", "joined", "p", "still"))
  listed: List<Text> = ["p", "q", "joined", "inner", "outer"]
  text = listed.map(item => drawn[item].written("{item}@1")).join("")
  expect check_save(edit store, WorkFile { base: was, drawn, listed, text }) is :revised | :split
}

// Returns the reason for each split that saving the designs in `drawn` would make.
fn reasons(store: Store, drawn: Range, listed: [Text]) -> Map<Text, Cause> {
  text = listed.map(item => drawn[item].written("{item}@1")).join("")
  var causes = Map<Text, Cause>()
  for step in plan.make(store.vault, work_file.parse(text)) {
    if step.outcome is :split(from, cause) { causes[from.item] = cause }
  }

  causes
}

// Every hole goes up through three assemblies to their mate, and any of those may move one.
test "a note changes no reason, unless its assembly is no replacement" {
  was = Range.of_pairs([
    ("p", pin(0)),
    ("q", pin(0)),
    ("inner", pair("p", "q", tolerance: 9)),
    ("middle", loose("inner")),
    ("outer", loose("middle")),
    ("theirs", pair("outer", "outer", tolerance: 1)),
    ("watcher", pair(each("p", "outer"), "q", tolerance: each(1, 9))),
  ])

  (store, noted) = (store_of(was), each("inner", "middle", "outer"))
  listed: List<Text> = ["p", "q", "inner", "middle", "outer"]
  for n in 0..3.pow(5) {
    var drawn = copy was
    for at, item in listed {
      x = n / 3.pow(at) % 3 - 1
      match edit drawn[item].body {
        :part(holes) => for _, edit hole in holes { hole.x = x }
        :assembly(joint, _) => if item != noted { joint.left.x = x }
      }
    }

    plain = reasons(store, drawn, listed)
    drawn[noted].note = 1
    causes = reasons(store, drawn, listed)
    if plain.has(noted) or not causes.has(noted) { expect causes == plain }
    if contents(drawn, drawn[noted].members()).any(inner => causes.has(inner)) {
      expect causes[noted] is :holds(_)
    }
  }
}
