import ./geometry { Diameter, Millimeters }

const left_tip = End { member: "left", hole: "tip" }
const right_pivot = End { member: "right", hole: "pivot" }
const right_tip = End { member: "right", hole: "tip" }

// Two links that meet at a right angle.
fn elbow() -> Design {
  Design {
    members: Map.of_pairs([
      ("left", Member { item: "link", placement: Placement {} }),
      ("right", Member { item: "link", placement: Placement { x: 100, turn: 90 } }),
    ]),
    mates: [
      Mate {
        first: left_tip,
        second: right_pivot,
        tolerance: Tolerance { offset: 0.2, smallest: 8, largest: 8.2 },
      },
    ],
    holes: Map.of_pairs([("end", HoleSource.exposed(right_tip))]),
  }
}

fn link(length: Millimeters, diameter: Diameter = 8) -> Map<Name, Holes> {
  var holes = Holes(), offered = Map<Name, Holes>()
  holes["pivot"] = Hole { x: 0, y: 0, diameter: 8 }
  holes["tip"] = Hole { x: length, y: 0, diameter }
  offered["link"] = holes
  offered
}

fn problems(offered: Map<Name, Holes>) -> List<Text> {
  elbow().misfits(offered).map(misfit => misfit.describe())
}

test "an assembly offers its members' holes where it has put them" {
  expect elbow().offered_holes(link(100)).get("end") == Hole { x: 100, y: 100, diameter: 8 }
  expect elbow().items() == ["link"]
}

test "a misfit says what's wrong, and by how much" {
  expect problems(link(100.2, 8.2)).is_empty()
  expect problems(link(101)) == ["left.tip and right.pivot are 1 mm apart, and may be 0.2"]
  expect problems(link(100, 10)) == ["left.tip is 10 mm across, and has to be 8 to 8.2"]
}

test "a missing hole spoils both a mate and an exposed hole" {
  var offered = link(100)
  offered["link"].swap_remove("tip")
  expect problems(offered) == ["there is no hole left.tip", "there is no hole right.tip"]
  expect elbow().offered_holes(offered).is_empty()
}

test "a name can't be a path, an option or a revision" {
  expect is_name("LK-100_b") and is_name("a".repeat(200))
  expect not is_name(each("", "-x", "a/b", "..", "a@1", "a b", "é", "a".repeat(201)))
}
