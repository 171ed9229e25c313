// The text file that a designer checks out, edits and saves. README.md describes its lines.
import ./design { Design, End, HoleSource, Mate, Member, Name, RevisionNumber }
import ./geometry {
  Angle, Coordinate, Degrees, Diameter, Distance, Hole, Millimeters, Placement, Tolerance, short,
}

// An item as the designer wants it. `base` is the revision that was checked out, if it isn't new.
// `asked` is the name that its heading asks to save it as.
pub data Draft { base: RevisionNumber?, design: Design, asked: Name? = none }
pub type Drafts = Map<Name, Draft>

pub data SyntaxError { line_number: Int, message: Text }

data BadLine { message: Text }

// The item whose lines are being read.
data Heading { item: Name, is_part: Bool, line_number: Int }

pub fn parse(text: Str) -> Drafts {
  var drafts = Drafts(), headings = List<Heading>()
  for index, line in text.trim_prefix("\u{feff}").lines() {
    line_number = index + 1
    read_line(line.trim(), line_number, edit drafts, edit headings) catch e {
      fail SyntaxError { line_number, message: e.message }
    }
  }

  for heading in headings {
    if not heading.is_part and drafts[heading.item].design.is_part() {
      fail SyntaxError { line_number: heading.line_number, message: "an assembly needs a `use`" }
    }
  }

  drafts
}

fn read_line(line: Str, line_number: Int, edit drafts: Drafts, edit headings: List<Heading>) {
  if line.chars.any(c => c != '\t' and c.is_unsafe_to_print()) {
    fail BadLine { message: "the line has a control character" }
  }

  words = line.words().list()
  keyword = words.first() else return
  if keyword is "part" | "assembly" {
    (title, asked): (Str, Name?) = match words {
      [_, only] => (only, none)
      [_, first, "as", new_name] => (first, name(new_name))
      [_, _, "as", ..] => fail expected("{keyword} NAME@REVISION as NAME")
      else => fail expected("{keyword} NAME[@REVISION]")
    }

    (item, base) = parse_title(title) else fail expected("{keyword} NAME[@REVISION]")
    add_once(edit drafts, item, Draft { base, design: Design {}, asked })
    headings.push(Heading { item, is_part: keyword == "part", line_number })
    return
  }

  heading = headings.last() else fail expected("part NAME` or `assembly NAME")
  edit design = drafts[heading.item].design
  match (keyword, heading.is_part) {
    ("note", _) => design.notes.push(line.trim_prefix("note").trim())
    ("hole", true) => read_hole(words, edit design)
    ("use", false) => read_use(words, edit design)
    ("mate", false) => read_mate(words, edit design)
    ("expose", false) => read_expose(words, edit design)
    (_, true) => fail BadLine { message: "a part's lines begin with `hole` or `note`" }
    (_, false) => fail BadLine {
      message: "an assembly's lines begin with `use`, `mate`, `expose` or `note`",
    }
  }
}

// Reads `link` or `link@3`.
pub fn parse_title(title: Str) -> (Name, RevisionNumber?)? {
  (name, digits) = title.cut('@')
  item = try Name.of(name)
  number = try (digits else return (item, none)).parse_digits(10)
  (item, try RevisionNumber.of(number))
}

fn read_hole(words: [Str], edit design: Design) {
  [_, hole, "at", x, y, "diameter", size] =
    words else fail expected("hole NAME at X Y diameter SIZE")
  drilled = Hole { x: coordinate(x), y: coordinate(y), diameter: diameter(size) }
  add_once(edit design.holes, name(hole), HoleSource.drilled(drilled))
}

fn read_use(words: [Str], edit design: Design) {
  form = "use MEMBER ITEM at X Y [turn DEGREES] [flipped]"
  [_, member, item, "at", x, y, ..] = words else fail expected(form)
  (turn, is_flipped) = match words[6..] {
    [] => (angle("0"), false)
    ["flipped"] => (angle("0"), true)
    ["turn", degrees] => (angle(degrees), false)
    ["turn", degrees, "flipped"] => (angle(degrees), true)
    else => fail expected(form)
  }

  placement = Placement { x: coordinate(x), y: coordinate(y), turn, is_flipped }
  add_once(edit design.members, name(member), Member { item: name(item), placement })
}

fn read_mate(words: [Str], edit design: Design) {
  [_, first, second, "within", offset, "diameter", low, "to", high] =
    words else fail expected("mate MEMBER.HOLE MEMBER.HOLE within DISTANCE diameter SIZE to SIZE")
  tolerance = Tolerance {
    offset: distance(offset),
    smallest: diameter(low),
    largest: diameter(high),
  }

  if tolerance.smallest > tolerance.largest { fail BadLine { message: "{low} is above {high}" } }
  design.mates.push(Mate { first: end(first), second: end(second), tolerance })
}

fn read_expose(words: [Str], edit design: Design) {
  [_, source, "as", hole] = words else fail expected("expose MEMBER.HOLE as NAME")
  add_once(edit design.holes, name(hole), HoleSource.exposed(end(source)))
}

fn add_once<T>(edit named: Map<Name, T>, key: Name, take value: T) {
  if named.has(key) { fail BadLine { message: "{key} is defined twice" } }
  named[key] = value
}

fn expected(form: Str) -> BadLine { BadLine { message: "expected `{form}`" } }

fn name(word: Str) -> Name {
  Name.of(word) else fail BadLine {
    message: "`{word}` isn't a name: up to 200 of A-Z, a-z, 0-9, _ and -, with no - in front",
  }
}

fn end(word: Str) -> End {
  (member, some(hole)) = word.cut('.') else fail BadLine { message: "`{word}` isn't MEMBER.HOLE" }
  End { member: name(member), hole: name(hole) }
}

fn number<D: Decimal>(word: Str) -> D {
  D.read(word) else fail BadLine { message: "`{word}` isn't a number with up to 3 decimals" }
}

fn coordinate(word: Str) -> Coordinate {
  Coordinate.of(number<Millimeters>(word)) else fail out_of_range(word, "-1000000 to 1000000")
}

fn distance(word: Str) -> Distance {
  Distance.of(number<Millimeters>(word)) else fail out_of_range(word, "0 to 1000000")
}

fn diameter(word: Str) -> Diameter {
  Diameter.of(number<Millimeters>(word)) else fail out_of_range(word, "0.001 to 1000000")
}

fn angle(word: Str) -> Angle {
  Angle.of(number<Degrees>(word)) else fail out_of_range(word, "-360 to 360")
}

fn out_of_range(word: Str, range: Str) -> BadLine {
  BadLine { message: "{word} is outside {range}" }
}

// Writes the assemblies and then the parts, each in order of their names.
pub fn render(drafts: Drafts) -> Text {
  items = drafts.keys().sorted_by(item => (drafts[item].design.is_part(), item[..]))
  items.map(item => render_draft(item, drafts[item])).join("\n")
}

fn render_draft(item: Name, draft: Draft) -> Text {
  design = draft.design
  var text = if design.is_part() { "part {item}" } else { "assembly {item}" }
  if draft.base is some(base) { text += "@{base}" }
  if draft.asked is some(asked) { text += " as {asked}" }
  text += "\n"
  for note in design.notes {
    text += if note.is_empty() { "  note\n" } else { "  note {note}\n" }
  }

  for member_name, member in design.members {
    Placement { x, y, turn, is_flipped } = member.placement
    text += "  use {member_name} {member.item} at {short(x)} {short(y)}"
    if turn != 0 { text += " turn {short(turn)}" }
    text += if is_flipped { " flipped\n" } else { "\n" }
  }

  for mate in design.mates {
    Tolerance { offset, smallest, largest } = mate.tolerance
    text += "  mate {mate.first} {mate.second} within {short(offset)}"
    text += " diameter {short(smallest)} to {short(largest)}\n"
  }

  for hole_name, source in design.holes {
    text += match source {
      :drilled(hole) =>
        "  hole {hole_name} at {short(hole.x)} {short(hole.y)} diameter {short(hole.diameter)}\n"
      :exposed(exposed) => "  expose {exposed} as {hole_name}\n"
    }
  }

  text
}
