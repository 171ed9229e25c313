import math

fn hole(x: Millimeters, y: Millimeters, diameter: Diameter = 8) -> Hole { Hole { x, y, diameter } }

const rivet = Tolerance { offset: 0.5, smallest: 8, largest: 8.2 }

test "a hole that's exactly on its tolerance mates, and one a micrometer beyond doesn't" {
  expect rivet.accepts(hole(0, 0), hole(0.3, -0.4, 8.2))
  expect not rivet.accepts(hole(0, 0), hole(0.301, -0.4))
  expect not rivet.accepts(hole(0, 0), hole(0, 0, 8.201))
  expect not rivet.accepts(hole(0, 0, 7.999), hole(0, 0))
}

test "holes that are very far apart don't overflow" {
  expect not rivet.accepts(hole(-9_000_000_000, 0), hole(9_000_000_000, 9_000_000_000))
}

test "a member is flipped, then turned, then moved" {
  expect Placement { x: 100, y: 50, turn: 90 }.place(hole(10, 2)) == hole(98, 60)
  expect Placement { x: 100, y: 50, turn: 90, is_flipped: true }.place(hole(10, 2)) == hole(102, 60)
  expect Placement { turn: -30 }.place(hole(100, 0)) == hole(86.603, -50)
}

test "quarter turns are exact" (x: Coordinate, y: Coordinate) {
  expect Placement {}.place(hole(x, y)) == hole(x, y)
  expect Placement { turn: 90 }.place(hole(x, y)) == hole(-y, x)
  expect Placement { turn: -180 }.place(hole(x, y)) == hole(-x, -y)
  expect Placement { turn: 270 }.place(hole(x, y)) == hole(y, -x)
}

// The planner and the vault's check both use `place`, so this works it out another way.
test "any turn keeps a hole's radius, and adds to its bearing" (
  x: Coordinate,
  y: Coordinate,
  placement: Placement,
) {
  (across, up) = (F64(x.units), F64(y.units))
  bearing = up.atan2(across) * (if placement.is_flipped { -1.0 } else { 1.0 })
    + F64(placement.turn.units) * math.tau / 360_000.0
  placed = placement.place(hole(x, y))
  expect (F64((placed.x - placement.x).units) - across.hypot(up) * bearing.cos()).abs() <= 0.501
  expect (F64((placed.y - placement.y).units) - across.hypot(up) * bearing.sin()).abs() <= 0.501
}

expect distance(hole(0, 0), hole(0.3, 0.4)) == 0.5
expect distance(hole(0, 0), hole(0.5, 0.001)) == 0.501
expect [12_500, 100_000, 0].map(units => short(Millimeters.units(units))) == ["12.5", "100", "0"]
