const elbow = """
  assembly elbow@2
    note folds to 30 degrees
    use left link at 0 0
    use right link at 100 -0.5 turn 22.5 flipped
    mate left.tip right.pivot within 0.5 diameter 8 to 8.2
    expose right.tip as end

  part link
    hole pivot at 0 0 diameter 8
    hole tip at 100 0 diameter 8.1

  """

test "a file is read, and written back as it was" {
  drafts = parse(elbow)
  expect drafts["elbow"].base == 2 and drafts["link"].base is none
  expect drafts["elbow"].design.members["right"].placement
    == Placement { x: 100, y: -0.5, turn: 22.5, is_flipped: true }
  expect render(drafts) == elbow
}

test "a heading may ask for a new name" {
  text = elbow.replace("elbow@2", "elbow@2 as EL-7")
  expect parse(text)["elbow"].asked == "EL-7" and render(parse(text)) == text
  expect error_in(each("part a@1 as", "part a@1 as b c"))
    == "1: expected `part NAME@REVISION as NAME`"
  expect error_in("part a@1 as b@1").starts_with("1: `b@1` isn't a name")
}

test "spacing, line ends and a byte-order mark don't matter" {
  expect parse("\u{feff}" + elbow.replace("\n", " \r\n").replace(" at ", "\tat  ")) == parse(elbow)
}

test "every number reads back" (
  placement: Placement,
  x: Coordinate,
  size: Diameter,
  gap: Distance,
) {
  var drafts = parse(elbow)
  drafts["elbow"].design.members["left"].placement = placement
  drafts["elbow"].design.mates[0].tolerance = Tolerance {
    offset: gap,
    smallest: size,
    largest: size,
  }

  drafts["link"].design.holes["tip"] = :drilled(Hole { x, y: -x, diameter: size })
  expect parse(render(drafts)) == drafts
}

fn error_in(text: Str) -> Text {
  _ = parse(text) catch e { return "{e.line_number}: {e.message}" }
  "none"
}

test "a mistake is reported with its line" {
  expect error_in("hole a at 0 0 diameter 8") == "1: expected `part NAME` or `assembly NAME`"
  expect error_in(
    each("part a@0", "part a@", "part ../a", "part a b", "part a@99999999999999999999")
  ) == "1: expected `part NAME[@REVISION]`"
  expect error_in("part a\n\npart a@1") == "3: a is defined twice"
  expect error_in("assembly a\npart b") == "1: an assembly needs a `use`"
  expect error_in("part a\nuse b b at 0 0") == "2: a part's lines begin with `hole` or `note`"
  expect error_in("part a\nnote \u{1b}[2J") == "2: the line has a control character"
  expect error_in(elbow.replace("hole tip", "hole pivot")) == "10: pivot is defined twice"
  expect error_in(elbow.replace("left.tip", "tip")) == "5: `tip` isn't MEMBER.HOLE"
  expect error_in(elbow.replace("8 to", "9 to")) == "5: 9 is above 8.2"
}

test "a number is refused, and never rounded or clamped" {
  expect error_in(elbow.replace("8.1", "8.0001"))
    == "10: `8.0001` isn't a number with up to 3 decimals"
  expect error_in(elbow.replace("8.1", "0")) == "10: 0 is outside 0.001 to 1000000"
  expect error_in(elbow.replace("22.5", "361")) == "4: 361 is outside -360 to 360"
  expect error_in(elbow.replace("within 0.5", "within -1")) == "5: -1 is outside 0 to 1000000"
  expect error_in(elbow.replace("-0.5", "1000001")) == "4: 1000001 is outside -1000000 to 1000000"
}

test "a damaged file is refused, or else reads back the same" (position: u16, byte: u8) {
  var bytes = copy elbow.bytes
  bytes[Int(position) % bytes.size] = byte
  drafts = parse(bytes.utf8_lossy()) catch _ { return }
  expect parse(render(drafts)) == drafts
}
