// What a designer says about a part or an assembly, and whether an assembly fits together.
// An *item* is a part or an assembly. A *member* is one place where an assembly uses an item.
import json { Json }
import ./geometry { Hole, Placement, Tolerance, is_within, short }

// An item's name is part of a file's name, which Linux limits to 255 bytes.
pub const max_name_size = 200
const name_bytes = ascii_set_where(c => c is 'a'..='z' | 'A'..='Z' | '0'..='9' | '-' | '_')

pub type Name = Text where is_name(it), "must be a name: up to 200 of A-Z, a-z, 0-9, _ and -"

pub fn is_name(text: Str) -> Bool {
  1 <= text.size <= max_name_size and text[0] != '-' and text.skip(0, name_bytes) == text.size
}

// One revision of an item, which is written as link@3.
pub data Id is Json { item: Name, number: RevisionNumber }
pub type RevisionNumber = Int where it >= 1

pub Id is Shown {
  fn text(self) -> Text { "{@item}@{@number}" }
}

// A design with no members is a part. It names items and not revisions, so it stays the same when
// one of its members is revised.
pub data Design is Json {
  notes: List<Text> = [],
  members: Map<Name, Member> = Map(),
  mates: List<Mate> = [],
  holes: Map<Name, HoleSource> = Map(),
}

pub data Member is Json { item: Name, placement: Placement }
pub data Mate is Json { first: End, second: End, tolerance: Tolerance }

// A part has holes of its own, and an assembly exposes some of its members' for its users to mate.
pub type HoleSource = drilled(Hole) | exposed(End)

// A hole of a member, which is written as left.pivot.
pub data End is Json { member: Name, hole: Name }

pub End is Shown {
  fn text(self) -> Text { "{@member}.{@hole}" }
}

// The holes that an item offers to the assemblies that use it, in its own coordinates.
pub type Holes = Map<Name, Hole>

pub type Misfit = no_hole(End) | out_of_tolerance(mate: Mate, first: Hole, second: Hole)

pub fn Design.is_part(self) -> Bool { @members.is_empty() }

// Returns the items that it uses directly, once each and sorted.
pub fn Design.items(self) -> List<Name> {
  Set.of(@members.map((_, member) => copy member.item)).keys().sorted()
}

// Returns the design with each member's item replaced by its new name, if it has one.
pub fn Design.renamed(self, new_names: Map<Name, Name>) -> Design {
  var design = copy self
  for _, edit member in design.members {
    if new_names.get(member.item) is some(name) { member.item = name }
  }

  design
}

// Each saved mate is still there, between the same two ends and at least as tight.
pub spec fn keeps_mates(now: Design, saved: Design) -> Bool {
  every was in saved.mates {
    any mate in now.mates { is_as_tight(mate, was) }
  }
}

spec fn is_as_tight(mate: Mate, was: Mate) -> Bool {
  ((mate.first == was.first and mate.second == was.second)
      or (mate.first == was.second and mate.second == was.first))
    and mate.tolerance.offset <= was.tolerance.offset
    and was.tolerance.smallest <= mate.tolerance.smallest
    and mate.tolerance.largest <= was.tolerance.largest
}

// Returns the first of the saved mates that this design drops or loosens.
pub fn Design.lost_mate(self, saved: Design) -> Mate? {
  claim (result is none) == keeps_mates(self, saved)

  by_ends = @mates.group_by(mate => (copy mate.first, copy mate.second))
  saved.mates.first_where(was => {
    not has_as_tight(by_ends, was.first, was.second, was.tolerance)
      and not has_as_tight(by_ends, was.second, was.first, was.tolerance)
  })
}

fn has_as_tight(by_ends: Map<(End, End), List<Mate>>, a: End, b: End, limit: Tolerance) -> Bool {
  mates = by_ends.get((a, b)) else return false
  mates.any(mate => {
    Tolerance { offset, smallest, largest } = mate.tolerance
    offset <= limit.offset and limit.smallest <= smallest and largest <= limit.largest
  })
}

// Holes that pass for a kept mate would have passed for the saved one, whichever is first.
pub proof fn a_kept_mate_lets_nothing_more_through(mate: Mate, was: Mate, a: Hole, b: Hole) {
  require is_as_tight(mate, was), is_within(mate.tolerance, a, b)
  claim is_within(was.tolerance, a, b) and is_within(was.tolerance, b, a)
}

// Returns where a member's hole lies in this assembly. `offered` has the holes of each item.
pub fn Design.locate(self, end: End, offered: Map<Name, Holes>) -> Hole? {
  member = try @members.get(end.member)
  member.placement.place(try offered.get(member.item)?.get(end.hole))
}

// Returns the holes that it offers. One that a member lacks is left out, and is among `misfits`.
pub fn Design.offered_holes(self, offered: Map<Name, Holes>) -> Holes {
  var holes = Holes()
  for name, source in @holes {
    holes[name] = match source {
      :drilled(hole) => hole
      :exposed(end) => @locate(end, offered) else continue
    }
  }

  holes
}

// Whether it drills this hole as `saved` does, or exposes it from the same member in the same
// place.
pub fn Design.has_same_source(self, saved: Design, hole: Name) -> Bool {
  source = saved.holes.get(hole)
  @holes.get(hole) == source and match source {
    some(:exposed(end)) => @members.get(end.member) == saved.members.get(end.member)
    else => true
  }
}

pub fn Design.misfits(self, offered: Map<Name, Holes>) -> List<Misfit> {
  var misfits = @mates.filter_map(mate => {
    mate.misfit(@locate(mate.first, offered), @locate(mate.second, offered))
  })

  for _, source in @holes {
    if source is :exposed(end) and @locate(end, offered) is none { misfits.push(:no_hole(end)) }
  }

  misfits
}

// Says what's wrong, if anything, given the holes that were found at its two ends.
pub fn Mate.misfit(self, first: Hole?, second: Hole?) -> Misfit? {
  match (first, second) {
    (some(a), some(b)) => if @tolerance.accepts(a, b) {
      none
    } else {
      :out_of_tolerance(self, a, b)
    }
    (none, _) => :no_hole(@first)
    (_, none) => :no_hole(@second)
  }
}

pub fn Misfit.describe(self) -> Text {
  match self {
    :no_hole(end) => "there is no hole {end}"
    :out_of_tolerance(mate, first, second) => {
      Tolerance { offset, smallest, largest } = mate.tolerance
      for (end, hole) in [(mate.first, first), (mate.second, second)] {
        if not mate.tolerance.accepts_size(hole) {
          allowed = "{short(smallest)} to {short(largest)}"
          return "{end} is {short(hole.diameter)} mm across, and has to be {allowed}"
        }
      }

      apart = short(geometry.distance(first, second))
      "{mate.first} and {mate.second} are {apart} mm apart, and may be {short(offset)}"
    }
  }
}
