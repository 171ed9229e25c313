// The product range in README.md's example, and the variations of it that the tests need.
import ./helpers { edited }

// The rocker and the glider share an arm, and so its link and its bracket. The lift uses the link
// directly, and holds it more tightly. All three are on the rail.
pub const recliners: Str = embed "../examples/recliners.txt"

pub fn without_lift() -> Text {
  recliners.split_text("\n\n").filter(item => not item.starts_with("assembly lift")).join("\n\n")
}

// The lift mates its link with a plate, which nothing else uses, in place of the rail.
pub fn with_plate() -> Text {
  edited(recliners, "at 140 0 turn 180\n  use base rail", "at 0 0\n  use base plate")
    + "part plate\n  hole front at 100 0 diameter 8.1\n"
}
