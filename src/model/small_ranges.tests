// Tries every combination of some edits, in ranges that are small enough for that.
import ../cause { Cause }
import ../plan
import ../store { Store }
import ../work_file
import ./checks { check_save, store_of }
import ./flat_range { Hole, Joint, Range, Shape, Use, contents, hole_names, smallest }
import ./work { WorkFile }

// A part whose holes are both at x.
fn pin(x: Int, note: Int = 0) -> Shape {
  Shape { note, body: :part(Map.of(hole_names, name => (copy name, Hole { x, y: 0 }))) }
}

// An assembly whose holes are both those of `item`, moved by x.
fn holder(item: Text, x: Int, note: Int = 0) -> Shape {
  pair(item, item, x, tolerance: 0, note: note)
}

fn pair(left: Text, right: Text, x: Int = 0, tolerance: Int, note: Int = 0) -> Shape {
  joint = Joint {
    left: Use { item: left, x },
    right: Use { item: right, x },
    tolerance,
    largest: smallest,
  }

  Shape { note, body: :assembly(joint, Set.of(hole_names)) }
}

// An assembly that fits however the holes of `item` move.
fn loose(item: Text) -> Shape { pair(item, item, tolerance: 9) }

// Random saves seldom have several edits behind one mate, so this tries them all in a small range.
test "only the edits that are to blame are split, however they're nested behind a mate" {
  (right_pin, watched) = (each("p", "q"), each("p", "q"))
  was = Range.of_pairs([
    ("p", pin(0)),
    ("q", pin(0)),
    ("still", pin(0)),
    ("left", holder("p", 0)),
    ("right", holder(right_pin, 0)),
    ("theirs", pair("left", "right", tolerance: 1)),
    ("watcher", pair(watched, "still", tolerance: each(0, 9))),
  ])

  store = store_of(was)
  moves = [-1, 0, 1, 3]
  for n in 0..moves.size.pow(4) {
    x = List.filled_by(4, at => moves[n / moves.size.pow(at) % moves.size])
    var drawn = copy was, scratch = copy store
    drawn["p"] = pin(x[0], note: 1)
    drawn["q"] = pin(x[1], note: 1)
    drawn["left"] = holder("p", x[2], note: 1)
    drawn["right"] = holder(right_pin, x[3], note: 1)
    listed: List<Text> = ["p", "q", "left", "right"]
    text = listed.map(item => drawn[item].written("{item}@1")).join("")
    expect check_save(edit scratch, WorkFile { base: was, drawn, listed, text }) is :revised
      | :split
  }
}

// Random saves seldom change what a shared assembly holds while its old members are being split. So
// this tries each way to fill two nested assemblies, with each way to move the parts.
test "only what others still need is split, however the shared assemblies are refilled" {
  was = Range.of_pairs([
    ("p", pin(0)),
    ("q", pin(0)),
    ("still", pin(0)),
    ("joined", pair("p", "q", tolerance: 1)),
    ("inner", loose("joined")),
    ("outer", loose("inner")),
    ("theirs", pair("outer", "still", tolerance: each(0, 9))),
    ("watcher", pair("p", "still", tolerance: each(0, 9))),
  ])

  var store = store_of(was), drawn = copy was
  x = each(0, 1, 3)
  drawn["p"] = pin(x, note: 1)
  drawn["q"] = pin(x - each(0, 1), note: 1)
  drawn["inner"] = loose(each("joined", "p", "q", "still"))
  drawn["outer"] = loose(each("inner", "joined", "p", "still"))
  listed: List<Text> = ["p", "q", "joined", "inner", "outer"]
  text = listed.map(item => drawn[item].written("{item}@1")).join("")
  expect check_save(edit store, WorkFile { base: was, drawn, listed, text }) is :revised | :split
}

// Returns the reason for each split that saving the designs in `drawn` would make.
fn reasons(store: Store, drawn: Range, listed: [Text]) -> Map<Text, Cause> {
  text = listed.map(item => drawn[item].written("{item}@1")).join("")
  var causes = Map<Text, Cause>()
  for step in plan.make(store.vault, work_file.parse(text)) {
    if step.outcome is :split(from, cause) { causes[from.item] = cause }
  }

  causes
}

// Every hole goes up through three assemblies to their mate, and any of those may move one.
test "a note changes no reason, unless its assembly is no replacement" {
  was = Range.of_pairs([
    ("p", pin(0)),
    ("q", pin(0)),
    ("inner", pair("p", "q", tolerance: 9)),
    ("middle", loose("inner")),
    ("outer", loose("middle")),
    ("theirs", pair("outer", "outer", tolerance: 1)),
    ("watcher", pair(each("p", "outer"), "q", tolerance: each(1, 9))),
  ])

  (store, noted) = (store_of(was), each("inner", "middle", "outer"))
  listed: List<Text> = ["p", "q", "inner", "middle", "outer"]
  for n in 0..3.pow(5) {
    var drawn = copy was
    for at, item in listed {
      x = n / 3.pow(at) % 3 - 1
      match edit drawn[item].body {
        :part(holes) => for _, edit hole in holes { hole.x = x }
        :assembly(joint, _) => if item != noted { joint.left.x = x }
      }
    }

    plain = reasons(store, drawn, listed)
    drawn[noted].note = 1
    causes = reasons(store, drawn, listed)
    if plain.has(noted) or not causes.has(noted) { expect causes == plain }
    if contents(drawn, drawn[noted].members()).any(inner => causes.has(inner)) {
      expect causes[noted] is :holds(_)
    }
  }
}
