// Says, in the slow model, whether edits do harm to others, and whether each split was called for.
import ./flat_range { Range, contents, fits, has_cycle, joint_fits }

// Everything fits, and each edit of what others still use is a replacement.
pub fn is_harmless(was: Range, now: Range, own: [Text]) -> Bool {
  now.all((item, _) => fits(now, item)) and unfit(was, now, still_used(was, now, own)).is_empty()
}

// The shared items whose edits loosen their mates, or don't fit in place of the old item.
fn unfit(was: Range, now: Range, shared: [Text]) -> List<Text> {
  shared.filter(item => now[item] != was[item]).filter(item => {
    above = shared.filter(user => contents(was, was[user].members()).has(item))
    not now[item].keeps_mate_of(was[item]) or above.any(user => not drops_in(was, now, item, user))
  })
}

// Whether the old design of `user` holds with just the edits of `item` and of what's inside it.
fn drops_in(was: Range, now: Range, item: Text, user: Text) -> Bool {
  var alone = copy was
  for inner in contents(now, [item]) { alone[inner] = now[inner] }
  alone["tried"] = was[user]
  joint_fits(alone, "tried")
}

// What's in other people's assemblies in both ranges.
fn still_used(was: Range, now: Range, own: [Text]) -> List<Text> {
  others = was.keys().filter(item => not own.has(item))
  had = contents(was, others)
  contents(now, others).filter(item => had.has(item))
}

// A harmless edit keeps its number, even beside a breaking one. So others use each item that was
// split, and it was asked for, or holds a split item, or would bring them one that's reused or is
// no replacement, or its own edit makes the difference to one of their joints. It may take other
// split edits to do that, but not ones that had to go in any case.
pub fn check_blame(was: Range, drawn: Range, now: Range, own: [Text], new_names: Map<Text, Text>) {
  split = new_names.keys()

  // Keeping one of these from the others may take a split that leads to reusing another.
  reusable = was.keys().filter(item => new_names.any((_, name) => now[name] == now[item]))
  others = was.keys().filter(item => not own.has(item))
  edits = was.keys().filter(item => was[item] != drawn[item])
  kept = edits.filter(item => not split.has(item))
  with_edits = Variants { was, drawn }
  barred = unfit(was, drawn, still_used(was, drawn, own))
  culprits = unfit(was, drawn, still_used(was, drawn, own) + still_used(was, now, own))
  for item in split {
    expect contents(was, others).has(item)
    if not own.has(item) { continue }
    if contents(drawn, drawn[item].members()).any(inner => split.has(inner)) { continue }
    if takes_in(was, drawn, item, reusable) { continue }
    if contents(drawn, [item]).any(inner => culprits.has(inner)) { continue }
    if (others + split).any(user => with_edits.is_broken_by(item, user, kept)) { continue }

    // The others may only have kept this item because of another split.
    var revised = copy now
    revised[item] = drawn[item]
    brought = unfit(was, revised, still_used(was, revised, own))
    if contents(drawn, [item]).any(inner => brought.has(inner)) { continue }

    doubtful = split.filter(other => {
      not barred.has(other)
        and not others.any(user => with_edits.is_always_broken_by(other, user, edits))
    })

    expect subsets(doubtful).any(more => {
      (others + split).any(user => with_edits.is_broken_by(item, user, kept + more))
    })
  }
}

// Whether the edits inside `item` put one of `reused` in a place that didn't have it.
fn takes_in(was: Range, drawn: Range, item: Text, reused: [Text]) -> Bool {
  contents(drawn, [item]).any(user => {
    (had, has) = (was.get(user)?.members() else [], drawn[user].members())
    any at in 0..has.size {
      had.get(at) != has[at] and contents(drawn, [has[at]]).any(inner => reused.has(inner))
    }
  })
}

// The ranges that lie between `was` and `drawn`, in which only some of the edits are made.
data Variants { was: Range, drawn: Range }

// Whether the joint of `user`, as it was, holds with these edits. It's none if they make a cycle.
fn Variants.holds(self, user: Str, edits: [Text]) -> Bool? {
  var range = copy @drawn
  for item, shape in @was {
    if item == user or not edits.has(item) { range[item] = shape }
  }

  if has_cycle(range) { none } else { joint_fits(range, user) }
}

fn Variants.is_broken_by(self, item: Text, user: Str, beside: [Text]) -> Bool {
  @holds(user, beside) == true and @holds(user, beside + [item]) == false
}

fn Variants.is_always_broken_by(self, item: Text, user: Str, edits: [Text]) -> Bool {
  subsets(edits).all(beside => @holds(user, beside + [item]) != true)
}

fn subsets(items: [Text]) -> List<List<Text>> {
  var all: List<List<Text>> = [[]]
  for item in items { all += all.map(subset => subset + [item]) }
  all
}
