// Saves and removes through the program, and checks what comes of it against the slow model.
import ../design { Name }
import ../helpers { stocked }
import ../plan { Refusal }
import ../saver { Removed, StillUsed }
import ../store { Store }
import ../vault { Vault }
import ../work_file
import ./flat_range { Range, contents, fits, has_cycle, range_in }
import ./harm { check_blame, is_harmless }
import ./work { WorkFile, family, was_removed }

pub fn store_of(range: Range) -> Store {
  stocked(range.map((item, shape) => shape.written(item)).join(""))
}

pub fn new_names_in(saved: saver.Saved) -> Map<Text, Text> {
  Map.of_pairs(saved.new_names.map((item, name) => (Text(item), Text(name))))
}

pub type Ending = conflict | misfit | unchanged | revised | split | reused

pub fn check_save(edit store: Store, work: WorkFile) -> Ending {
  was = range_in(store.vault)
  if work.names().any(name => was_removed(store.vault, name)) {
    expect saver.save(edit store, work.text) fails Removed(_)
    expect range_in(store.vault) == was
    return :conflict
  }

  merged = work.merged_into(was)
  saved = saver.save(edit store, work.text) catch Refusal(refusal) {
    expect range_in(store.vault) == was
    if refusal is :bad_name(item, name, _) {
      check_bad_name(store.vault, work, merged, item, name)
      return :conflict
    }

    return check_refusal(refusal, merged, work.listed)
  }

  expect merged is not none
  (drawn, now) = (merged else was, range_in(store.vault))
  new_names = new_names_in(saved)
  check_spread(was, drawn, now, work, new_names)
  check_names(store.vault, was, drawn, work, new_names)

  // If the save had been interrupted, running it again would save nothing.
  revision_count = store.vault.revisions.size
  expect saver.save(edit store, work.text).work_text == saved.work_text
  expect store.vault.revisions.size == revision_count

  // No colleague's design is undone: it's still there, with at most new names for its members.
  for item, shape in was {
    if work.base.get(item) != shape {
      expect now[item] == shape or now[item] == shape.renamed(new_names)
    }
  }

  // Nor will it be by the next save of this file, which now has the latest of everything.
  for item, draft in work_file.parse(saved.work_text) {
    expect draft.base == store.vault.latest[item]
      and store.vault.latest_revision(item)?.design == draft.design
  }

  if new_names.any((_, name) => was.has(name)) { return :reused }
  if now == was { :unchanged } else if new_names.is_empty() { :revised } else { :split }
}

fn check_refusal(refusal: Refusal, merged: Range?, listed: [Text]) -> Ending {
  drawn = merged else {
    expect refusal is :out_of_date(_, _) | :name_taken(_)
    return :conflict
  }

  if has_cycle(drawn) {
    expect refusal is :bad_structure(:cycle(_))
    return :conflict
  }

  expect refusal is :misfits(_) and not listed.all(item => fits(drawn, item))
  :misfit
}

// A name is only refused if it's the item's own, is asked for twice or is taken, and not by a
// relative that's sure to have the same design.
fn check_bad_name(vault: Vault, work: WorkFile, merged: Range?, item: Text, name: Text) {
  expect work.asked[item] == name
  if name == item or work.asked.count((_, asked) => asked == name) > 1 { return }

  was = range_in(vault)
  expect was.has(name) or work.listed.has(name)
  drawn = merged else return
  if family(vault, item).has(name) and drawn[item].members().is_empty() {
    expect drawn[item] != drawn[name] or drawn[item] != was[name]
  }
}

// `vault` has the save in it.
fn check_names(vault: Vault, was: Range, drawn: Range, work: WorkFile, new_names: Map<Text, Text>) {
  now = range_in(vault)
  expect work.asked.all((item, name) => new_names.get(item) == name and name != item)
  expect Set.of(work.asked.values()).size == work.asked.size
  for item, name in new_names {
    alike = family(vault, item).filter(relative => now[relative] == now[name])
    expect alike.has(name) and (was.has(name) or not drawn.has(name))
    expect not was_removed(vault, name)
    if not work.asked.has(item) { expect name == alike[0] }
    if was.has(name) { continue }

    // A new item comes from the split that asked for it, or else from the first that needed it.
    makers = new_names.keys().filter(maker => new_names[maker] == name).sorted()
    asker = makers.first_where(maker => work.asked.has(maker))
    expect vault.origins.any(
      (made, origin) => made == name and origin.from.item == (asker else makers[0])
    )
    if asker is none { expect alike == [name] }
  }

  expect vault.origins.all((made, _) => {
    was.has(made) or was_removed(vault, made) or new_names.values().has(made)
  })
}

fn check_spread(was: Range, drawn: Range, now: Range, work: WorkFile, new_names: Map<Text, Text>) {
  // Everything fits, and the designer has got exactly what they drew.
  drew = contents(drawn, work.listed)
  for item in drew {
    expect now[new_names.get(item) else item] == drawn[item].renamed(new_names)
  }

  // An item that they asked to replace is left as someone else's.
  own = drew.filter(item => not work.asked.has(item))

  // Nothing else is added, and a split takes a name that's free unless it reuses an item.
  expect now.size == drawn.size + Set.of(new_names.values()).count(name => not was.has(name))

  // There's a split if and only if one was asked for, or revising in place would have done harm.
  expect is_harmless(was, now, own)
  expect new_names.is_empty() == (work.asked.is_empty() and is_harmless(was, drawn, own))

  // Other people's assemblies, and the items that were split, are as they were, and hold nothing
  // that was split off, nor anything reused that they didn't have.
  taken = new_names.values()
  for item, shape in was {
    if own.has(item) and not new_names.has(item) { continue }
    expect now[item] == shape and contents(now, [item]).all(inner => drawn.has(inner))
    had = contents(was, [item])
    expect contents(now, [item]).all(inner => had.has(inner) or not taken.has(inner))
  }

  // Nothing is split unless somebody else still needs the old item.
  needed = contents(now, was.keys().filter(item => not own.has(item)))
  expect new_names.all((item, _) => needed.has(item))

  check_blame(was, drawn, now, own, new_names)
}

// Tries to remove an item. That's refused if an assembly uses it, and changes no other item.
pub fn check_removal(edit store: Store, item: Name) {
  (was, numbers) = (range_in(store.vault), copy store.vault.latest)
  users = was.keys().filter(user => was[user].members().has(item)).sorted()
  saver.remove(edit store, item) catch StillUsed(e) {
    expect not users.is_empty() and e.users.map(user => Text(user)) == users
    expect range_in(store.vault) == was and not was_removed(store.vault, item)
    return
  }

  now = range_in(store.vault)
  expect users.is_empty() and was_removed(store.vault, item)
  expect now.keys() == was.keys().filter(other => other != item)
  expect now.all((other, shape) => shape == was[other])
  expect store.vault.latest.all((other, number) => number == numbers[other])
}

// Whatever comes of saving an old file again, no removed item is in the range or the file after it.
pub fn check_old_file(take store: Store, text: Str) {
  saved = saver.save(edit store, text) catch _ { return }
  for item, draft in work_file.parse(saved.work_text) {
    expect not store.vault.removed.has_any(Set.of(draft.design.items() + [item]))
  }

  expect range_in(store.vault).all((item, _) => not was_removed(store.vault, item))
}

// A file that has been saved, with the range as that save left it.
pub data OldCopy { work: WorkFile, new_names: Map<Text, Text>, before: Range, after: Range }

// Saves it again, and returns whether that was refused. Otherwise the file and the range both have
// each of its edits afterward.
pub fn check_old_copy(take store: Store, old_copy: OldCopy) -> Bool {
  OldCopy { work, new_names, before, after } = old_copy
  was = range_in(store.vault)
  edits =
    work.listed.filter(item => work.asked.has(item) or work.base.get(item) != work.drawn[item])
  saved = saver.save(edit store, work.text) catch _ {
    // It's only refused if something that it saved, or that it names, has changed since.
    touched = after.keys().filter(item => before.get(item) != after[item]) + new_names.values()
    expect (touched + work.names()).any(item => was.get(item) != after.get(item))
      or is_fresh(store.vault, work)
    expect range_in(store.vault) == was
    return true
  }

  (now, names) = (range_in(store.vault), new_names_in(saved))
  for item in edits {
    name = names.get(item) else item
    expect now.get(name) == work.drawn[item].renamed(names)
    expect saved.work_text.contains(" {name}@")
  }

  false
}

// Saves a file that was saved before, but that a fresh checkout and the same edits would give too.
// It has to do for everyone what a new file would, though it may use the new items from last time.
pub fn check_repeat(take store: Store, work: WorkFile) {
  was = range_in(store.vault)
  var other = copy store

  // `padded` never adds a space, so this is unlike every file that has been saved.
  if check_save(edit other, WorkFile { ..work, text: work.text + " " }) is :conflict | :misfit {
    expect saver.save(edit store, work.text) fails Refusal(_)
    return
  }

  new_names = new_names_in(saver.save(edit store, work.text))
  (now, expected) = (range_in(store.vault), range_in(other.vault))
  expect was.all((item, _) => now[item] == expected[item])
  for item in work.listed {
    expect now[new_names.get(item) else item] == work.drawn[item].renamed(new_names)
  }
}

pub fn is_fresh(vault: Vault, work: WorkFile) -> Bool {
  work_file.parse(work.text).all((item, draft) => draft.base == vault.latest.get(item))
}
