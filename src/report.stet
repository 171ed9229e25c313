// What's printed about a save: how far it spreads, and the parts lists that it changes.
import big { Nat }
import graph
import unicode
import ./design { Id, Name }
import ./layout { Save, SavedItem }
import ./vault { Revision, Vault }

// `vault` has the save in it already. A preview adds it to a vault that's then thrown away.
pub fn of_save(vault: Vault, save: Save) -> Text {
  users = users_by_item(vault)
  rows = save.items.flat_map(item => spread_rows(vault, item, users))
  lists = save.items.filter_map(item => changed_list(vault, item))
  (["Spread\n" + indented(rows, [])] + lists).join("\n")
}

fn spread_rows(vault: Vault, item: SavedItem, users: Map<Name, List<Name>>) -> List<List<Text>> {
  kind = kind_of(vault.revisions[item.id])
  change = if item.previous() is some(was) { "{was} -> {item.id}" } else { "{item.id}" }
  match item.outcome {
    :added => [["added", change]]
    :revised => [["revised", change]]
    :updated => [["updated", change]]
    :split(from, cause) | :reused(from, cause) => {
      why = match cause {
        :breaks(assembly, misfit) => "it would break {assembly}: {misfit.describe()}"
        :holds(inner) => "it's shared, and would carry the changed {inner} to others"
        :loosens(mate) =>
          "it's shared, and drops or loosens the mate of {mate.first} and {mate.second}"
        :asked(_) => "you asked for it"
      }

      label: Text = if item.outcome.is_reuse() { "reused" } else { "new {kind}" }
      var rows: List<List<Text>> = [[label, change], ["", why]]
      if users.get(from.item) is some(names) {
        rows.push(["", "{from.item} stays in {names.join(", ")}"])
      }

      rows
    }
  }
}

// Lists an assembly's direct members, with + and - for what differs. It's none if nothing does.
fn changed_list(vault: Vault, item: SavedItem) -> Text? {
  if item.outcome.is_reuse() { return none }
  now = vault.revisions[item.id].quantities()
  was = if item.previous() is some(id) { vault.revisions[id].quantities() } else { Map<Id, Int>() }
  if now == was { return none }

  var rows = List<List<Text>>()
  for id in in_order(Set.of(was.keys() + now.keys()).keys()) {
    is_same = was.get(id) == now.get(id)
    if not is_same and was.get(id) is some(count) { rows.push(["-", "{count}", "{id}"]) }
    if now.get(id) is some(count) {
      rows.push([if is_same { "" } else { "+" }, "{count}", "{id}"])
    }
  }

  "Parts list of {item.id}\n" + indented(rows, [:left, :right])
}

// Lists everything inside an item, at any depth, with how many of each it takes to build one.
pub fn parts_list(vault: Vault, root: Id) -> Text {
  totals = total_quantities(vault, root)
  var rows = List<List<Text>>()
  for id in in_order(totals.keys()) {
    if id != root {
      rows.push(["{totals[id]}", "{id}", kind_of(vault.revisions[id])])
    }
  }

  "Parts list of {root}\n" + indented(rows, [:right])
}

// Quantities multiply at each level, so they can outgrow an Int.
fn total_quantities(vault: Vault, root: Id) -> Map<Id, Nat> {
  ids = vault.inside([root])
  edges = ids.flat_map(id => vault.revisions[id].used_ids().map(used => (copy id, copy used)))
  :sorted(bottom_up) =
    graph.dependency_order(ids, edges) else panic("a revision only uses older revisions")

  var totals = Map.of(ids, id => (copy id, Nat.from_u64(if id == root { 1 } else { 0 })))
  for _, id in reverse bottom_up {
    for used, count in vault.revisions[id].quantities() {
      totals[used] = totals[used].add(totals[id].mul(Nat.from_u64(u64(count))))
    }
  }

  totals
}

// Lists the latest revision of each item, and the assemblies that use it directly, and then the
// origins and the releases.
pub fn catalog(vault: Vault) -> Text {
  users = users_by_item(vault)
  var rows = List<List<Text>>(), origins = List<List<Text>>()
  for id in in_order(vault.latest.map((item, number) => Id { item, number })) {
    var row: List<Text> = ["{id}", kind_of(vault.revisions[id])]
    if users.get(id.item) is some(names) { row.push("in {names.join(", ")}") }
    rows.push(row)
    if vault.origins.get(id.item) is some(origin) { origins.push([id.item, "from {origin.from}"]) }
  }

  var text = "Items\n" + indented(rows, []), releases = List<List<Text>>()
  if not origins.is_empty() { text += "\nOrigins\n" + indented(origins, []) }
  for label, id in vault.releases { releases.push(["{label}", "{id}"]) }
  if not releases.is_empty() { text += "\nReleases\n" + indented(releases, []) }
  text
}

fn users_by_item(vault: Vault) -> Map<Name, List<Name>> {
  var users = Map<Name, List<Name>>()
  for id in in_order(vault.latest.map((item, number) => Id { item, number })) {
    for used in vault.revisions[id].design.items() { users.get_or_insert(used, []).push(id.item) }
  }

  users
}

fn kind_of(revision: Revision) -> Str {
  if revision.design.is_part() { "part" } else { "assembly" }
}

fn in_order(ids: [Id]) -> List<Id> { ids.sorted_by(id => (id.item[..], id.number)) }

fn indented(rows: [List<Text>], alignments: [unicode.Align]) -> Text {
  unicode.format_table(rows, alignments).lines().map(line => "  {line}\n").join("")
}
