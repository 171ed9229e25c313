// Holes in flat parts, where a part sits in an assembly, and whether two holes mate.
import json { Json }

// Lengths are exact, so a hole that's right on its tolerance has one answer.
pub type Millimeters = Decimal(3)
pub type Degrees = Decimal(3)

// What a designer may type. A kilometer keeps the square of a distance inside an Int.
pub type Coordinate = Millimeters where -1_000_000 <= it <= 1_000_000
pub type Distance = Millimeters where 0 <= it <= 1_000_000
pub type Diameter = Millimeters where 0 < it <= 1_000_000
pub type Angle = Degrees where -360 <= it <= 360

// Placements add up through nested assemblies, so a hole can lie beyond any Coordinate.
pub data Hole is Json { x: Millimeters, y: Millimeters, diameter: Diameter }

// A member is flipped over its own x axis, then turned counterclockwise about its origin, and then
// moved to (x, y).
pub data Placement is Json {
  x: Coordinate = 0,
  y: Coordinate = 0,
  turn: Angle = 0,
  is_flipped: Bool = false,
}

// The centers of two mating holes may be `offset` apart, and both diameters have to be in range.
pub data Tolerance is Json { offset: Distance, smallest: Diameter, largest: Diameter }

// Returns a member's hole in its assembly's coordinates, to the nearest micrometer.
pub fn Placement.place(self, hole: Hole) -> Hole {
  claim result.diameter == hole.diameter

  x = F64(hole.x.units)
  y = F64(if @is_flipped { -hole.y.units } else { hole.y.units })
  radians = (F64(@turn.units) / 1000.0).to_radians()
  (sine, cosine) = (radians.sin(), radians.cos())
  Hole {
    x: @x + from_micrometers(x * cosine - y * sine),
    y: @y + from_micrometers(x * sine + y * cosine),
    diameter: hole.diameter,
  }
}

fn from_micrometers(length: F64) -> Millimeters {
  Millimeters.units(length.round().to_int() else panic("no assembly is nested a billion deep"))
}

// What it means for two holes to mate, in exact arithmetic.
pub spec fn is_within(tolerance: Tolerance, a: Hole, b: Hole) -> Bool {
  dx = a.x.units - b.x.units
  dy = a.y.units - b.y.units
  dx * dx + dy * dy <= tolerance.offset.units * tolerance.offset.units
    and tolerance.smallest <= a.diameter <= tolerance.largest
    and tolerance.smallest <= b.diameter <= tolerance.largest
}

pub fn Tolerance.accepts(self, a: Hole, b: Hole) -> Bool {
  claim result == is_within(self, a, b)

  @accepts_size(a) and @accepts_size(b) and @accepts_centers(a, b)
}

pub fn Tolerance.accepts_size(self, hole: Hole) -> Bool { @smallest <= hole.diameter <= @largest }

fn Tolerance.accepts_centers(self, a: Hole, b: Hole) -> Bool {
  (dx, dy, limit) = ((a.x - b.x).units, (a.y - b.y).units, @offset.units)

  // Holes that are far apart are ruled out first, since their squares could overflow.
  -limit <= dx <= limit and -limit <= dy <= limit and dx * dx + dy * dy <= limit * limit
}

// For messages. It rounds up, so that a distance over its tolerance never looks equal to it.
pub fn distance(a: Hole, b: Hole) -> Millimeters {
  from_micrometers(F64((a.x - b.x).units).hypot(F64((a.y - b.y).units)).ceil())
}

// Writes 12.500 as 12.5.
pub fn short<D: Decimal>(number: D) -> Text { number.text().without_trailing_zeros() }
