import system { FakeDisk }
import ./recliners { recliners, with_plate }

with Fs, Disk, FileInfo, FileControl = FakeDisk.new()

fn Store.add_text(edit self, text: Str) {
  drafts = work_file.parse(text)
  _ = @add_save(sealed.digest(text), drafts, plan.make(@vault, drafts))
}

fn save_text(text: Str) { update("vault", (edit store) => store.add_text(text)) }

fn stock() {
  create("vault")
  save_text(with_plate())
}

// Gets around the file's being read-only, as a careless restore might.
fn overwrite(path: Path, contents: [u8]) {
  io.remove(path)
  io.save(path, contents)
}

test "what's saved is there when the vault is opened again" {
  stock()
  create("vault")
  store = view("vault")
  expect store.vault.latest.size == 8 and store.vault.latest_revision("link")?.holes.size == 2
  expect store.find_save(sealed.digest(with_plate()))?.items.size == 8
}

test "a folder with other files in it isn't used" {
  io.make_folders("vault")
  io.save("vault/notes", "")
  expect create("vault") fails WrongFolder.not_empty
  expect view("vault") fails WrongFolder.not_a_vault
  expect save_text(recliners) fails WrongFolder.not_a_vault
}

test "a missing, cut, altered or misplaced file is named" {
  stock()
  path = each("head", "changes/1", "items/link@1")
  root: Path = "vault"
  file = root.inside(path) else panic("the path is below the vault")
  contents = io.read_text(file)
  match each(0..4) {
    0 => io.remove(file)
    1 => overwrite(file, contents.first_bytes(contents.size - 1))
    2 => overwrite(file, contents.replace(":1", ":2"))
    else => overwrite(file, io.read("vault/items/rail@1"))
  }

  expect damaged_path() == path
}

fn damaged_path() -> Text? {
  _ = view("vault") catch Damaged(damage) { return damage.path }
  none
}

// Rewrites the head and the records as an earlier build would have, so that a forged file has to be
// noticed by what it holds.
fn vouch_for_nothing() {
  record_count = sealed.decode<Head>("", io.read("vault/head")).record_count
  overwrite("vault/head", sealed.encode(Head { record_count }))
  for number in 1..=record_count {
    var record = sealed.decode<Record>("", io.read("vault/changes/{number}"))
    if edit record.event is :saved(save) {
      for edit item in save.items { item.checksum = none }
    }

    overwrite("vault/changes/{number}", sealed.encode(Record { ..record, previous: none }))
  }
}

test "a part that's swapped for one that doesn't fit is noticed, even with a good checksum" {
  stock()
  link = io.read_text("vault/items/link@1").lines()[0].replace("100.000", "105.000")
  overwrite("vault/items/link@1", "{link}\n{sealed.digest(link)}\n")
  vouch_for_nothing()
  expect damaged_path() == "items/arm@1"
}

test "an old head isn't believed" {
  stock()
  head = io.read("vault/head")
  save_text("part nut")
  overwrite("vault/head", head)
  expect damaged_path() == "head"
}

test "a reader sees a commit that's only in the journal, and leaves it there" {
  stock()
  var store = view("vault")
  store.add_text("part nut")
  io.save("vault/journal", sealed.encode(store.unwritten))
  io.save("vault/items/nut@1", "half")
  io.remove("vault/head")
  expect view("vault").vault.latest.has("nut") and io.exists("vault/journal")

  update("vault", (edit _) => {})
  expect view("vault").vault.latest.has("nut") and not io.exists("vault/journal")
}

test "an assembly that has missed a member's revision is noticed, even with a good checksum" {
  stock()
  save_text("part plate@1\nnote zinc plated\nhole front at 100 0 diameter 8.1")
  var lift = sealed.decode<Revision>("", io.read("vault/items/lift@2"))
  lift.pins["plate"] = 1
  overwrite("vault/items/lift@2", sealed.encode(lift))
  vouch_for_nothing()
  expect damaged_path() == "items/lift@2"
}

test "a save doesn't replace a revision that a partial restore has lost track of" {
  stock()
  head = io.read("vault/head")
  save_text("part nut\nnote steel")
  release_nut()
  nut = io.read("vault/items/nut@1")
  overwrite("vault/head", head)
  io.remove("vault/changes/2")

  expect save_text("part nut\nnote brass") fails Damaged { path: "items/nut@1", .. }
  expect io.read("vault/items/nut@1") == nut and not io.exists("vault/changes/2")
}

test "a save doesn't replace a file that's restored while it runs" {
  stock()
  expect update("vault", (edit store) => {
    store.add_text("part nut")
    io.save("vault/items/nut@1", "restored")
  }) fails Damaged { path: "items/nut@1", .. }

  expect io.read_text("vault/items/nut@1") == "restored"
}

test "a file that isn't named like a revision or a change is ignored" {
  stock()
  for name in ["link@2.bak", "link", ".nfs0001", "2~"] {
    io.save("vault/items/{name}", "")
    io.save("vault/changes/{name}", "")
  }

  save_text("part nut")
  expect view("vault").vault.latest.has("nut")
}

fn release_nut() {
  update("vault", (edit store) => {
    _ = store.add_release("spring", Id { item: "nut", number: 1 })
  })
}

test "a partial restore can't give a released revision's number to another design" {
  stock()
  head = io.read("vault/head")
  save_text("part nut\nnote steel")
  release_nut()
  overwrite("vault/head", head)
  io.remove("vault/changes/2")
  io.remove("vault/items/nut@1")

  expect save_text("part nut\nnote brass") fails Damaged { path: "changes/3", .. }
  expect not io.exists("vault/items/nut@1")
}

test "an old journal from a backup doesn't replace the head" {
  stock()
  var store = view("vault")
  store.add_text("part nut")
  save_text("part nut")
  save_text("part bolt")
  io.save("vault/journal", sealed.encode(store.unwritten))

  expect save_text("part screw") fails Damaged(_)
  io.remove("vault/journal")
  expect view("vault").vault.latest.has("bolt")
}

// The vault's files after each of its changes, and the journal that made that change.
data Backup { files: Map<Text, Text>, journal: Batch }

fn backups() -> List<Backup> {
  create("vault")
  var files = Map<Text, Text>(), all = List<Backup>()
  for text in ["part bolt", "part nut", "part nut@1\nnote steel", ""] {
    journal = update("vault", (edit store) => {
      if text.is_empty() {
        _ = store.add_release("spring", Id { item: "nut", number: 1 })
      } else {
        store.add_text(text)
      }

      copy store.unwritten
    })

    for path, contents in journal.files { files[path] = contents }
    all.push(Backup { files, journal })
  }

  all
}

test "a mix of backups is only used if it's a vault as it once was, and is otherwise left alone" {
  history = backups()
  folder = io.Folder.open_to_edit("vault")
  var files = copy history[3].files
  files["head"] = copy history[each(0..4)].files["head"]
  overwrite("vault/head", files["head"])
  for path in ["changes/2", "changes/3", "changes/4", "items/nut@1", "items/nut@2"] {
    if each(false, true) {
      folder.remove(path)
      _ = files.swap_remove(path)
    }
  }

  if history.get(each(1..=4)) is some(backup) {
    folder.save("journal", sealed.encode(backup.journal))
    for path, contents in backup.journal.files { files[path] = contents }
  }

  if history.find_where(backup => backup.files == files) is some(at) {
    save_text("part screw")
    expect view("vault").record_count == at + 2
  } else {
    disk = copy Fs.files
    expect view("vault") fails Damaged(_)
    expect save_text("part screw") fails Damaged(_)
    expect Fs.files == disk
  }
}

test "a change that's misplaced, or would move a label, is noticed, even with a good checksum" {
  stock()
  for label in ["spring", "fall"] {
    update("vault", (edit store) => {
      _ = store.add_release(label, Id { item: "lift", number: 1 })
    })
  }

  (number, label, item) = each((2, "fall", "lift"), (3, "spring", "rocker"), (3, "fall", "nut"))
  event = Event.released(Release { label, id: Id { item, number: 1 } })
  overwrite("vault/changes/3", sealed.encode(Record { number, event }))
  vouch_for_nothing()
  expect damaged_path() == "changes/3"
}

test "families read back, at any remove, whatever their names" {
  stock()
  save_text("part link@1\npart rail-alt1")
  save_text("part link-alt1@1\nhole a at 0 0 diameter 8")
  save_text("assembly holder\nuse x link-alt1 at 0 0\nexpose x.a as a")
  save_text("part link-alt1@2")
  vault = view("vault").vault
  expect vault.origins["link-alt2"].from == Id { item: "link-alt1", number: 2 }
  expect vault.founder(each("link", "link-alt1", "link-alt2")) == "link"
  expect vault.founder("rail-alt1") == "rail-alt1"
}

fn remove_item(item: Name) -> Bool { update("vault", (edit store) => store.add_removal(item)) }

test "only an item that's there, and that no assembly uses, is removed" {
  stock()
  expect not remove_item(each("plate", "arm", "nut"))
  expect remove_item("lift") and not remove_item("lift") and remove_item("plate")
  store = view("vault")
  expect store.vault.removed.keys() == ["lift", "plate"] and store.record_count == 3
  expect store.vault.latest.size == 6 and store.vault.revisions.size == 8
}

test "a removed assembly may fall behind its members, and the vault still opens" {
  stock()
  expect remove_item("lift")
  save_text("part plate@1\nnote no holes")
  vault = view("vault").vault
  expect vault.latest["plate"] == 2 and not vault.revisions.has(Id { item: "lift", number: 2 })
}

test "a removal that couldn't have been made is noticed, even with a good checksum" {
  stock()
  expect remove_item("lift") and remove_item("plate")
  (item, path) = each(("nut", "changes/3"), ("lift", "changes/3"), ("bracket", "items/arm@1"))
  overwrite("vault/changes/3", sealed.encode(Record { number: 3, event: :removed(item) }))
  vouch_for_nothing()
  expect damaged_path() == path
}

test "a partial restore can't bring a removed item back" {
  stock()
  head = io.read("vault/head")
  expect remove_item("lift")
  overwrite("vault/head", head)
  expect damaged_path() == "head"
}

type Act = thicken | thin | release_nut | release_bolt | remove_washer

// Returns the files of a vault that began like every other, and the journal of its last change.
fn copy_after(acts: [Act]) -> Backup {
  var store = Store(), earlier = Map<Text, Text>()
  store.add_text("part nut\npart bolt\npart washer0\npart washer1\npart washer2")
  for at, act in acts {
    earlier = copy store.unwritten.files
    nut = Id { item: "nut", number: store.vault.latest["nut"] }
    match act {
      :thicken | :thin => store.add_text("part {nut}\nnote {act.name} {at}")
      :release_nut => expect store.add_release("label{at}", nut)
      :release_bolt => expect store.add_release("label{at}", Id { item: "bolt", number: 1 })
      :remove_washer => expect store.add_removal("washer{at}")
    }
  }

  var journal = copy store.unwritten
  journal.files.retain((path, contents) => earlier.get(path) != contents)
  Backup { files: store.unwritten.files, journal }
}

fn restore(files: Map<Text, Text>) {
  for path, contents in files { Fs.files["vault/{path}"] = copy contents.bytes }
}

fn expect_damage() {
  disk = copy Fs.files
  expect view("vault") fails Damaged(_)
  expect save_text("part screw") fails Damaged(_)
  expect Fs.files == disk
}

test "a mix of two copies that have diverged is only used if it's wholly one of them" (
  mine: [Act; 3],
  theirs: [Act; 3],
  is_swapped: [Bool; 13],
) {
  (own, other) = (copy_after(mine).files, copy_after(theirs).files)
  var files = copy own
  for at, path in other.keys() {
    if is_swapped[at] { files[path] = other[path] }
  }

  restore(files)
  if files == own or files == other { save_text("part screw") } else { expect_damage() }
}

test "any one revision or record from another copy is named, and the right one mends the vault" (
  mine: [Act; 3],
  theirs: [Act; 3],
) {
  own = copy_after(mine).files
  restore(own)
  for path, contents in copy_after(theirs).files {
    if path == "head" or not own.has(path) or own[path] == contents { continue }
    restore(Map.of_pairs([(path, contents)]))
    expect damaged_path() == path
    restore(own)
    expect damaged_path() is none
  }
}

test "a journal from another copy replaces no revision or record" (
  shared: [Act; 2],
  mine: Act,
  theirs: Act,
) {
  restore(copy_after([shared[0], shared[1], mine]).files)
  io.save("vault/journal", sealed.encode(copy_after([shared[0], shared[1], theirs]).journal))
  if mine == theirs { save_text("part screw") } else { expect_damage() }
}

test "an earlier build's vault takes saves, which vouch for their own files and its last record" {
  restore(copy_after([:release_bolt]).files)
  vouch_for_nothing()
  save_text("part nut@1\nnote brass")
  expect view("vault").vault.latest["nut"] == 2

  other = copy_after([:release_nut, :thin]).files
  path = each("items/nut@2", "changes/2", "changes/3")
  restore(Map.of_pairs([(path, other[path])]))
  expect damaged_path() == path
}

test "an earlier build's head doesn't turn the checks off" {
  restore(copy_after([:thicken]).files)
  overwrite("vault/head", sealed.encode(Head { record_count: 2 }))
  expect damaged_path() == "changes/2"
}
