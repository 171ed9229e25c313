// Saves files that were saved before, and edits that were made before.
import server/scenarios { run_command, start_command, write_file }
import ../helpers { edited }
import ../main { draft, error, output_of, text_of, with_vault }
import ../recliners { with_plate }

test "saving the same file twice makes one new part" with scenarios {
  with_vault(() => {
    draft("work", "link", [("tip at 100 0", "tip at 120 0")])
    write_file("twin", text_of("work"))
    _ = output_of("save v work")
    expect output_of("save v twin")
      .ends_with("This file was saved before. Nothing more was saved.\n")
    expect text_of("twin") == text_of("work") and not output_of("list v").contains("alt2")
  })
}

test "a save that reused an item reads back, and isn't made again" with scenarios {
  with_vault(() => {
    draft("work", "link", [("tip at 100 0", "tip at 100.3 0")])
    _ = output_of("save v work")
    draft("work", each("arm", "rocker"), [("tip at 100 0", "tip at 100.3 0")])
    write_file("twin", text_of("work"))
    (report, _) = output_of("save v work").cut_text("Saved.")
    expect report.contains("reused        link@1 -> link-alt1@1")
    expect output_of("save v twin")
      == report + "This file was saved before. Nothing more was saved.\n"
    expect text_of("twin") == text_of("work")
  })
}

test "a file that asks for names is rewritten with them, and isn't saved twice" with scenarios {
  with_vault(() => {
    draft("work", "rocker", [("rocker@1", "rocker@1 as XL")])
    write_file("work", edited(text_of("work"), "link@1", "link@1 as LK-200"))
    write_file("twin", text_of("work"))
    (report, _) = output_of("save v work").cut_text("Saved.")
    expect text_of("work") == output_of("checkout v XL") and text_of("work").contains("link LK-200")
    expect output_of("save v twin")
      == report + "This file was saved before. Nothing more was saved.\n"
    expect text_of("twin") == text_of("work")
  })
}

test "a split for a loosened mate reads back from the vault, with its reason" with scenarios {
  with_vault(() => {
    draft("work", "arm", [("within 0.5", "within 0.6")])
    write_file("twin", text_of("work"))
    (report, _) = output_of("save v work").cut_text("Saved.")
    expect report.contains("drops or loosens the mate of link.tip and bracket.rivet")
    expect output_of("save v twin")
      == report + "This file was saved before. Nothing more was saved.\n"
  })
}

test "a save whose report is lost prints it when it's run again" with scenarios {
  with_vault(() => {
    draft("work", "rocker", [("tip at 100 0", each("tip at 100.1 0", "tip at 100.3 0"))])
    (report, _) = output_of("preview v work").cut_text("This is a preview")
    saving = start_command("save v work")
    saving.close_output()
    expect saving.wait_for_exit(1m) == 3
    expect output_of("save v work")
      == report + "This file was saved before. Nothing more was saved.\n"
    expect text_of("work") == output_of("checkout v rocker")
  })
}

test "an old copy of a saved file is left alone once its edit is no longer in the range"
    with scenarios {
  with_vault(() => {
    draft("work", "link rail", [
      ("tip at 100 ", "tip at 100.3 "),
      ("rail@1", "rail@1\n  note painted"),
    ])
    old_copy = text_of("work")
    _ = output_of("save v work")

    (removes, reverts, since) = each(
      (true, false, "link-alt1 was removed from this vault"),
      (false, true, "rail has another design now"),
      (true, true, "link-alt1 was removed from this vault, rail has another design now"),
    )
    if removes { _ = output_of("remove v link-alt1") }
    if reverts {
      draft("work", "rail", [("  note painted\n", "")])
      _ = output_of("save v work")
    }

    write_file("copy", old_copy)
    listed = output_of("list v")
    expect run_command(each("save v copy", "preview v copy"))
      == error(1, "this file was saved before, but {since}")
    expect text_of("copy") == old_copy and output_of("list v") == listed
  })
}

test "an edit that was split off is a revision if it's made again once it fits" with scenarios {
  with_vault(() => {
    draft("work", "link", [("tip at 100 0", "tip at 100.3 0")])
    _ = output_of("save v work")
    draft("work", "lift", [("within 0.2", "within 0.5")])
    _ = output_of("save v work")

    draft("work", "link", [("tip at 100 0", "tip at 100.3 0")])
    expect output_of("save v work").contains("revised  link@1 -> link@2")
    expect output_of("checkout v glider").contains("tip at 100.3 0")
  })
}

test "an edit that's made again isn't swapped for what its new part has become" with scenarios {
  with_vault(() => {
    draft("work", "link", [("tip at 100 0", "tip at 120 0")])
    _ = output_of("save v work")
    draft("work", "link-alt1", [("tip at 120 0", "tip at 130 0")])
    _ = output_of("save v work")

    draft("work", "link", [("tip at 100 0", "tip at 120 0")])
    _ = output_of("save v work")
    expect text_of("work").starts_with("part link-alt2@1") and text_of("work").contains("120")
  })
}

test "an edit that's made again doesn't bring back a split that it no longer needs" with scenarios {
  with_vault(with_plate(), () => {
    work = edited(output_of("checkout v link"), "tip at 100 0", "tip at 100.3 0")
      + "assembly plate@1\nuse x arm at 0 0\n"
    write_file("work", work)
    expect output_of("save v work").contains("arm@1 -> arm-alt1@1")
    draft("work", "arm", [("use link link ", "use link link-alt1 ")])
    _ = output_of("save v work")

    write_file("work", work)
    _ = output_of("save v work")
    expect text_of("work").contains("use x arm at")
  })
}
