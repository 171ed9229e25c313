// Decides which clashes split their edits. A *clash* is a misfit that edits only cause together.
// One with an assembly that has to be new anyway is no reason to split the rest, since the others
// keep that assembly's old design.
import graph
import ./design { Name }
import ./trial { Edits, PlacedMisfit }
import ./vault { Vault }

pub data Clash { items: List<Name>, placed: PlacedMisfit }

// A clash waits for the contents of its items, which wait for the clashes that they're in.
type Node = clash(Size) | item(Name) | contents(Name)

// Returns the clashes whose edits are to be withdrawn. One is left out if that withdraws one of its
// assemblies too, and is cut down to those in `new_anyway` if it has any. Those in a circle are
// returned or left out together. `changed` has the items that are edited or have an edit inside.
pub fn to_settle(
  vault: Vault,
  edits: Edits,
  changed: [Name],
  clashes: [Clash],
  new_anyway: Set<Name>,
) -> List<Clash> {
  var edges = List<(Node, Node)>(), users = Map<Name, List<Name>>()
  for item in changed {
    edges.push((:item(item), :contents(item)))
    for used in trial.design_of(vault, edits, item).items() {
      edges.push((:contents(item), :item(used)))
      users.get_or_insert(used, []).push(item)
    }
  }

  for at, clash in clashes {
    for item in clash.items {
      edges.push((:item(item), :clash(at)))
      edges.push((:clash(at), :contents(item)))
    }
  }

  nodes = Set.of(edges.map(((from, _)) => copy from)).keys()
  var due = List<Clash?>.filled(clashes.size, none), holders = Set<Name>()
  for circle in graph.strongly_connected_components(nodes, edges) {
    places = circle.filter_map(node => if node is :clash(at) { at } else { none })
    if places.any(at => clashes[at].items.any(item => holders.has(item))) { continue }

    var withdrawn = List<Name>()
    for at in places {
      Clash { items, placed } = clashes[at]
      doomed = items.filter(item => new_anyway.has(item))
      blamed = if doomed.is_empty() { items } else { doomed }
      withdrawn.extend(blamed)
      due[at] = Clash { items: blamed, placed }
    }

    while withdrawn.pop() is some(item) {
      for user in users.get(item) else continue {
        if holders.add(user) { withdrawn.push(user) }
      }
    }
  }

  due.filter_map(clash => copy clash)
}
