// Previews ranges with many clashes, which wait on one another in every way.
import random { Rng }
import ./plan
import ./cause { Cause }
import ./work_file

// Someone else's mechanism mates pin N with arm N, whose edit moves its hole. If the pin moves too,
// they clash. The arm also has links lN and rN, whose edits only fit its new design, so they're
// split if it is. Its passengers are other rigs' pins, arms and links.
data Rig { moves_pin: Bool = true, passengers: List<(Text, Int)> = [] }

fn written(rigs: [Rig], is_edited: Bool) -> Text {
  (base, move): (Str, Int) = if is_edited { ("@1", 1) } else { ("", 0) }
  var text = "part still{base}\nhole a at 0 0 diameter 8\n"
  for n, rig in rigs {
    for (part, x) in [("pin", if rig.moves_pin { -move } else { 0 }), ("l", move), ("r", -move)] {
      text += "part {part}{n}{base}\nhole a at {x} 0 diameter 8\n"
    }

    text += """
      assembly arm{n}{base}
      use x still at {move} 0
      expose x.a as a
      use l l{n} at 0 0
      use r r{n} at {move} 0
      mate l.a r.a within 1 diameter 8 to 8

      """
    for at, (kind, other) in rig.passengers { text += "use m{at} {kind}{other} at 0 0\n" }
    if is_edited { continue }
    text += "assembly theirs{n}\nuse x arm{n} at 0 0\nuse y pin{n} at 0 0\n"
    text += "mate x.a y.a within 1 diameter 8 to 8\n"
  }

  text
}

// Saves a range, and returns the items that a file of edits would split.
fn splits_of(range: Str, edits: Str) -> Map<Text, Cause> {
  var vault = Vault(), splits = Map<Text, Cause>()
  for text in [range, edits] {
    for step in plan.make(vault, work_file.parse(text)) {
      vault.add(step.revision)
      if step.outcome is :split(from, cause) { splits[from.item] = cause }
    }
  }

  splits
}

fn rig_splits(rigs: [Rig]) -> Map<Text, Cause> {
  splits_of(written(rigs, is_edited: false), written(rigs, is_edited: true))
}

// Without circles, a rig's passengers all come before it in some order.
fn random_rigs(edit rng: Rng, has_circles: Bool) -> List<Rig> {
  var rigs = List.filled(6, Rig {}), order = List.filled_by(6, n => n)
  rng.shuffle(edit order)
  for at, n in order {
    rigs[n].moves_pin = rng.chance(0.8)
    for _ in 0..rng.below(3) {
      other = rng.below(6)
      kind: Text = ["pin", "pin", "l", "arm"][rng.below(4)]
      if other < at or (has_circles and other > at and kind != "arm") {
        rigs[n].passengers.push((kind, order[other]))
      }
    }
  }

  rigs
}

test "a pin is split just when it clashes with an arm that isn't new anyway" (seed: u64) {
  var rng = random.new(seed)
  rigs = random_rigs(edit rng, has_circles: false)
  splits = rig_splits(rigs)
  for n, rig in rigs {
    is_new_anyway = rig.passengers.any(((kind, other)) => splits.has("{kind}{other}"))
    expect splits.has("pin{n}") == (rig.moves_pin and not is_new_anyway)
    expect splits.has("arm{n}") == (rig.moves_pin or is_new_anyway)
    expect splits.has("l{n}") == splits.has("arm{n}")
    expect (splits.get("arm{n}") is some(:holds(_))) == is_new_anyway
  }
}

test "even in a circle, no pin is split if its arm holds another rig's split pin" (seed: u64) {
  var rng = random.new(seed)
  rigs = random_rigs(edit rng, has_circles: true)
  splits = rig_splits(rigs)
  for n, rig in rigs {
    if splits.has("pin{n}") {
      expect rig.moves_pin and splits.has("arm{n}")
      expect not rig.passengers.any(((kind, other)) => kind == "pin" and splits.has("pin{other}"))
    }
  }
}

test "in a circle only the assemblies are new, and a clash that waits on it splits both its edits" {
  rigs = [1, 0, 0].map(other => Rig { passengers: [("pin", other)] })
  splits =
    rig_splits(rigs).keys().filter(item => item.starts_with("pin") or item.starts_with("arm"))
  expect splits.sorted() == ["arm0", "arm1", "arm2", "pin2"]
}

test "a pin isn't split for clashing with an arm that would bring the others a reused item" {
  range = written([Rig {}, Rig {}], is_edited: false)
  var vault = Vault()
  for step in plan.make(vault, work_file.parse(range)) { vault.add(step.revision) }
  for step in plan.make(vault, work_file.parse("part pin1@1 as long\nhole a at -1 0 diameter 8")) {
    vault.add(step.revision)
    vault.add_origin("long", design.Id { item: "pin1", number: 1 })
  }

  edits = written([Rig {}, Rig {}], is_edited: true)
    .replace("assembly arm0@1\n", "assembly arm0@1\nuse extra long at 0 0\n")
  steps = plan.make(vault, work_file.parse(edits))
  expect steps.any(step => step.revision.id.item == "long" and step.outcome.is_reuse())
  expect steps.any(step => step.revision.id.item == "pin0" and step.outcome is :revised)
}

test "a circle that's broken from outside is settled like a chain" {
  var rigs = [3, 0, 1, 2].map(other => Rig { passengers: [("pin", other)] }) + [Rig {}]
  rigs[0].passengers.push(("pin", 4))
  expect rig_splits(rigs).keys().filter(item => item.starts_with("pin")).sorted()
    == ["pin1", "pin3", "pin4"]
}
