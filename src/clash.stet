// Decides which clashes split their edits. A *clash* is a misfit that edits only cause together.
//
// An assembly is *new anyway* if it would be split without its clash, for what's inside it. Its
// clash is then no reason to split the other edits, since the others keep its old design. Some of
// that shows from the order in which clashes are settled, and the rest only in hindsight.
import graph
import ./cause { Splits }
import ./design { Name }
import ./request { Request }
import ./trial { Edits, PlacedMisfit }
import ./vault { Vault }

pub data Clash { items: List<Name>, placed: PlacedMisfit }

pub type Referee {
  // The assemblies that hindsight has shown to be new anyway.
  new_anyway: Set<Name> = Set(),
  // The clashes that have been settled since the last `reconsider`.
  settled: List<Clash> = [],
}

pub fn Referee.new() -> Referee { Referee {} }
pub fn Referee.is_new_anyway(self, item: Name) -> Bool { @new_anyway.has(item) }
pub fn Referee.has_settled_any(self) -> Bool { not @settled.is_empty() }

// A clash waits for the contents of its items, which wait for the clashes that they're in.
type Node = clash(Size) | item(Name) | contents(Name)

// Returns the clashes whose edits are to be withdrawn. One is left out if that withdraws one of its
// assemblies too, and is cut down to those that are new anyway if it has any. Those in a circle are
// returned or left out together. `changed` has the items that are edited or have an edit inside.
pub fn Referee.settle(
  edit self,
  vault: Vault,
  edits: Edits,
  changed: [Name],
  clashes: [Clash],
) -> List<Clash> {
  var edges = List<(Node, Node)>(), users = Map<Name, List<Name>>()
  for item in changed {
    edges.push((:item(item), :contents(item)))
    for used in trial.design_of(vault, edits, item).items() {
      edges.push((:contents(item), :item(used)))
      users.get_or_insert(used, []).push(item)
    }
  }

  for at, clash in clashes {
    for item in clash.items {
      edges.push((:item(item), :clash(at)))
      edges.push((:clash(at), :contents(item)))
    }
  }

  nodes = Set.of(edges.map(((from, _)) => copy from)).keys()
  var due = List<Clash?>.filled(clashes.size, none), holders = Set<Name>()
  for circle in graph.strongly_connected_components(nodes, edges) {
    places = circle.filter_map(node => if node is :clash(at) { at } else { none })
    if places.any(at => clashes[at].items.any(item => holders.has(item))) { continue }

    var withdrawn = List<Name>()
    for at in places {
      Clash { items, placed } = clashes[at]
      doomed = items.filter(item => @new_anyway.has(item))
      blamed = if doomed.is_empty() { items } else { doomed }
      withdrawn.extend(blamed)
      due[at] = Clash { items: blamed, placed }
    }

    while withdrawn.pop() is some(item) {
      for user in users.get(item) else continue {
        if holders.add(user) { withdrawn.push(user) }
      }
    }
  }

  settled = due.filter_map(clash => copy clash)
  @settled.extend(settled)
  settled
}

// Looks back at the settled clashes, now that they've led to `splits`. It returns true if more of
// their assemblies were new anyway than was known, and then the splits have to be found again.
// `takers` are the assemblies that would bring the others a reused item.
pub fn Referee.reconsider(edit self, request: Request, splits: Splits, takers: Set<Name>) -> Bool {
  holders = request.with_holders(splits.keys() + takers.keys())
  var leads = Map<Name, List<Name>>()
  for item in holders {
    leads[item] = request.design_of(item).items().filter(used => holders.has(used))
  }

  known_count = @new_anyway.size
  for Clash { items, .. } in replace(edit @settled, []) {
    in_clash = Set.of(items)
    for item in items {
      inside = graph.reachable([item], holder => copy (leads.get(holder) else []))
      if inside.any(inner => takers.has(inner) or is_split_regardless(splits, inner, in_clash)) {
        @new_anyway.add(item)
      }
    }
  }

  @new_anyway.size > known_count
}

// Whether an item is split for a cause of its own, which doesn't come from this clash.
fn is_split_regardless(splits: Splits, item: Name, in_clash: Set<Name>) -> Bool {
  match splits.get(item) {
    // An old design in the clash is only left to be broken because of that clash.
    some(:breaks(assembly, _)) => not in_clash.has(item) and not in_clash.has(assembly)
    some(:loosens(_) | :asked(_)) => true
    some(:holds(_)) | none => false
  }
}
