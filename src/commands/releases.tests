// Releases mechanisms, and goes on changing the range.
import server/scenarios { run_command }
import ../helpers { Edit }
import ../main { draft, error, output_of, with_vault }

test "a release stays as it was through revisions, splits and new members" with scenarios {
  with_vault(() => {
    (designs, parts) = (output_of("checkout v rocker"), output_of("parts v rocker"))
    expect output_of("release v rocker spring") == "rocker@1 is released as spring.\n"
    saves: List<List<Edit>> = [
      [("tip at 100 0", "tip at 100.1 0")],
      [("100.1", "100.4")],
      [("base rail at 0", "base bracket at 40"), ("base.front", "base.rivet")],
    ]

    for edits in saves {
      draft("work", "rocker", edits)
      _ = output_of("save v work")
      expect output_of("checkout v release:spring") == designs
      expect output_of("parts v release:spring") == parts and output_of("parts v rocker") != parts
    }

    expect output_of("list v").ends_with("\nReleases\n  spring  rocker@1\n")
  })
}

test "a label can be repeated, but never moved" with scenarios {
  with_vault(() => {
    expect output_of("release v rocker spring") == output_of("release v rocker@1 spring")
    expect run_command("release v lift spring")
      == error(1, "spring is the label of rocker@1 already")
    expect run_command("parts v release:fall") == error(1, "release:fall isn't in this vault")
    expect run_command("release v lift a/b").exit_code == 2
  })
}
