// What the tests share to edit work files, and to save them to a vault that's in memory.
import ./recliners { recliners }
import ./saver { Saved }
import ./store { Store }

// The text that's to be replaced, and what replaces it.
pub type Edit = (Text, Text)

// Replaces text that has to be there exactly once, so that a test can't miss its target.
pub fn edited(text: Str, from: Str, to: Str) -> Text {
  expect text.count(from) == 1
  text.replace(from, to)
}

pub fn with_edits(take text: Text, edits: [Edit]) -> Text {
  for (from, to) in edits { text = edited(text, from, to) }
  text
}

// Adds blank lines, so that a file doesn't pass for one that was saved before with another `count`.
pub fn padded(text: Str, count: Size) -> Text { text + "\n".repeat(count) }

pub fn stocked(range: Str = recliners) -> Store {
  var store = Store()
  _ = saver.save(edit store, range)
  store
}

// Checks the items out, and returns that file with the edits made.
pub fn work_on(store: Store, items: [Text], edits: [Edit] = []) -> Text {
  with_edits(saver.check_out(store.vault, items), edits)
}

// Saves edits of a fresh checkout, as a file that has never been saved.
pub fn save_edits(edit store: Store, items: [Text], edits: [Edit]) -> Saved {
  work = padded(work_on(store, items, edits), store.vault.revisions.size)
  saver.save(edit store, work)
}
