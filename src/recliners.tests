// A small product range for the tests. The rocker and the glider share an arm, and so its link and
// its bracket. The lift uses the link directly, and holds it more tightly.
pub const recliners = """
  assembly arm
    use link link at 0 0
    use bracket bracket at 100 0
    mate link.b bracket.a within 0.5 diameter 8 to 8.5
    expose link.a as pivot
  assembly rocker
    use arm arm at 0 0
    use base rail at 0 0
    mate arm.pivot base.a within 0.5 diameter 8 to 8.5
  assembly glider
    use left arm at 0 0
    use right arm at 0 0 flipped
    use base rail at 0 0
    mate left.pivot base.a within 0.3 diameter 8 to 8.5
  assembly lift
    use link link at 0 0
    use base plate at 0 0
    mate link.b base.a within 0.2 diameter 8 to 8.2
  part link
    hole a at 0 0 diameter 8
    hole b at 100 0 diameter 8
  part bracket
    hole a at 0 0 diameter 8.1
  part rail
    hole a at 0 0 diameter 8.2
  part plate
    hole a at 100 0 diameter 8.1

  """

// The range in README.md's example.
pub const example: Str = embed "../examples/recliners.txt"

pub fn without_lift() -> Text {
  example.split_text("\n\n").filter(item => not item.starts_with("assembly lift")).join("\n\n")
}
