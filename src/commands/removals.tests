// Removes items, and then tries to use them.
import server/scenarios { read_file, run_command }
import ../main { draft, error, output_of, text_of, with_vault }
import ../recliners { with_plate }

test "a trial part and a dropped mechanism are removed, but not a link that's in use"
    with scenarios {
  with_vault(() => {
    draft("work", "link", [("link@1", "link@1 as LK-900"), ("steel", "aluminium")])
    expect output_of("save v work") == """
      Spread
        new part  link@1 -> LK-900@1
                  you asked for it
                  link stays in arm, lift

      Saved.

      """

    expect run_command("remove v link") == error(1, "link is still used in arm, lift")
    expect output_of("remove v LK-900") == "LK-900 is removed.\n"
    expect output_of("remove v lift") == "lift is removed.\n"
    expect run_command("checkout v lift") == error(1, "lift was removed from this vault")
    expect output_of("list v") == """
      Items
        arm@1      assembly  in glider, rocker
        bracket@1  part      in arm
        glider@1   assembly
        link@1     part      in arm
        rail@1     part      in glider, rocker
        rocker@1   assembly

      """
  })
}

test "a removal that's refused or repeated changes nothing" with scenarios {
  with_vault(() => {
    _ = output_of("remove v lift")
    head = text_of("v/head")
    expect output_of("remove v lift") == "lift is removed.\n"
    expect run_command("remove v arm") == error(1, "arm is still used in glider, rocker")
    expect run_command("remove v nut") == error(1, "nut isn't in this vault")
    for name in ["rocker@1", "lift@1", "release:spring", "rocker glider", ""] {
      expect run_command("remove v {name}").exit_code == 2
    }

    expect text_of("v/head") == head and read_file("v/changes/3") is none
  })
}

test "every command refuses a removed item, and leaves the file alone" with scenarios {
  with_vault(() => {
    draft("work", "lift", [("within 0.2", "within 0.1")])
    _ = output_of("remove v lift")
    (listed, work) = (output_of("list v"), text_of("work"))
    for command in [
      "checkout v lift@1",
      "parts v lift",
      "parts v lift@1",
      "release v lift spring",
      "release v lift@1 spring",
      "preview v work",
      "save v work",
    ] {
      expect run_command(command) == error(1, "lift was removed from this vault")
    }

    expect output_of("list v") == listed and text_of("work") == work
  })
}

test "a release stays as it was when all that's in it is removed" with scenarios {
  with_vault(with_plate(), () => {
    (designs, parts) = (output_of("checkout v rocker"), output_of("parts v rocker"))
    _ = output_of("release v rocker spring")
    for item in ["rocker", "glider", "lift", "arm", "link", "bracket", "rail", "plate"] {
      expect output_of("remove v {item}") == "{item} is removed.\n"
      expect output_of("checkout v release:spring") == designs
      expect output_of("parts v release:spring") == parts
    }

    expect output_of("list v") == "Items\n\nReleases\n  spring  rocker@1\n"
    expect output_of("recover v") == "The vault is sound, and has 8 revisions.\n"
  })
}

test "an item's origin is still shown once that has been removed" with scenarios {
  with_vault(() => {
    for (from, to) in [("lift", "XL"), ("XL", "XXL")] {
      draft("work", from, [("{from}@1", "{from}@1 as {to}")])
      _ = output_of("save v work")
    }

    _ = output_of("remove v XL")
    expect output_of("list v").ends_with("\nOrigins\n  XXL  from XL@1\n")
  })
}
