// Checks out, previews and saves, and makes requests that are refused.
import server/scenarios { run_command, write_file }
import ../helpers { edited }
import ../main { draft, error, on_machine, output_of, text_of, with_vault }
import ../recliners { recliners }

test "a preview changes nothing, and the save does what it showed" with scenarios {
  with_vault(() => {
    draft("work", "rocker", [("tip at 100 0", each("tip at 100.1 0", "tip at 100.3 0"))])
    (listed, work) = (output_of("list v"), text_of("work"))
    shown = output_of("preview v work")
    expect output_of("list v") == listed and text_of("work") == work
    expect output_of("save v work")
      == edited(shown, "This is a preview. Nothing was saved", "Saved")
  })
}

test "a breaking edit stays in its own mechanism, and the work file follows it" with scenarios {
  with_vault(() => {
    others = output_of("checkout v glider lift")
    draft("work", "rocker", [("tip at 100 0", "tip at 100.3 0")])
    _ = output_of("save v work")
    expect output_of("checkout v glider lift") == others
    expect text_of("work") == output_of("checkout v rocker")
    expect output_of("save v work") == "There is nothing to save.\n"

    write_file("work", edited(text_of("work"), "100.3", "100.4"))
    expect output_of("save v work").contains("revised  link-alt1@1 -> link-alt1@2")
    expect output_of("parts v rocker").contains("link-alt1@2")
    expect output_of("parts v rocker@1").contains("link@1")
  })
}

test "an old design comes back when it's saved under the latest revision" with scenarios {
  with_vault(() => {
    draft("work", "link", [("tip at 100 0", "tip at 100.1 0")])
    _ = output_of("save v work")
    draft("work", "link@1", [("link@1", "link@2")])
    _ = output_of("save v work")
    expect text_of("work") == edited(output_of("checkout v link@1"), "link@1", "link@3")
  })
}

test "a refused save says why, and leaves the vault and the file alone" with scenarios {
  with_vault(() => {
    listed = output_of("list v")
    (text, message) = each(
      ("part a\nhole", "line 2: expected `hole NAME at X Y diameter SIZE`"),
      ("part link", "link@1 exists already: check it out, or choose another name"),
      ("part link@2", "link@2 isn't in this vault"),
      ("part nut as N-1", "nut can't be saved as N-1: its heading has no revision"),
      ("part link as LK", "link can't be saved as LK: its heading has no revision"),
      ("part link@1 as link", "link can't be saved as link: that's its own name"),
      (
        "part link@1 as LK\npart rail@1 as LK",
        "rail can't be saved as LK: that name is asked for twice",
      ),
      ("part link@1 as rail", "link can't be saved as rail: that name is taken"),
      ("part link@1 as nut\npart nut", "link can't be saved as nut: that name is taken"),
      ("assembly a\nuse x nut at 0 0", "nut is used, but isn't in the file or the vault"),
      ("assembly a\nuse x a at 0 0", "an assembly contains itself: a > a"),
      (
        "part link@1\nassembly a\nuse x arm at 0 0",
        "your own assemblies don't fit:\n"
          + "  in arm, there is no hole link.tip\n  in arm, there is no hole link.pivot",
      ),
    )
    write_file("work", text)
    expect run_command(each("preview v work", "save v work")) == error(1, message)
    expect output_of("list v") == listed and text_of("work") == text
  })
}

test "unknown items, files and folders are reported" with scenarios {
  with_vault(() => {
    expect run_command("parts v nut") == error(1, "nut isn't in this vault")
    expect run_command("checkout v link@2") == error(1, "link@2 isn't in this vault")
    expect run_command("save v x") == error(2, "x: no such file or folder")
    expect run_command("list .") == error(2, "that folder isn't a vault")
    expect run_command("init .") == error(2, "a new vault needs an empty folder")
    expect run_command("checkout v").exit_code == 2
    expect output_of("recover v") == "The vault is sound, and has 7 revisions.\n"
  })
}

test "one work file can't have two revisions of an item" with scenarios {
  with_vault(() => {
    draft("work", "link", [("tip at 100 0", "tip at 100.1 0")])
    _ = output_of("save v work")
    expect run_command("checkout v arm@1 link")
      == error(1, "link@2 and link@1 can't be in one work file")
  })
}

test "the first save adds each item, and lists the members of each assembly" with scenarios {
  on_machine([("range", recliners)], () => {
    expect output_of("init v") == ""
    expect output_of("save v range") == """
      Spread
        added  bracket@1
        added  link@1
        added  arm@1
        added  rail@1
        added  glider@1
        added  lift@1
        added  rocker@1

      Parts list of arm@1
        +  1  bracket@1
        +  1  link@1

      Parts list of glider@1
        +  2  arm@1
        +  1  rail@1

      Parts list of lift@1
        +  1  link@1
        +  1  rail@1

      Parts list of rocker@1
        +  1  arm@1
        +  1  rail@1

      Saved.

      """
  })
}

test "an edit right on its tolerance is saved once, and leaves a rival and a release alone"
    with scenarios {
  with_vault(() => {
    expect output_of("release v glider spring") == "glider@1 is released as spring.\n"
    for (file, x) in [("edge", "100.2"), ("rival", "99.9"), ("copy", "100.2")] {
      draft(file, "link", [("tip at 100 ", "tip at {x} ")])
    }

    report = """
      Spread
        revised  link@1 -> link@2
        updated  arm@1 -> arm@2
        updated  glider@1 -> glider@2
        updated  lift@1 -> lift@2
        updated  rocker@1 -> rocker@2

      Parts list of arm@2
           1  bracket@1
        -  1  link@1
        +  1  link@2

      Parts list of glider@2
        -  2  arm@1
        +  2  arm@2
           1  rail@1

      Parts list of lift@2
        -  1  link@1
        +  1  link@2
           1  rail@1

      Parts list of rocker@2
        -  1  arm@1
        +  1  arm@2
           1  rail@1

      """
    expect output_of("save v edge") == report + "\nSaved.\n"

    rival = text_of("rival")
    expect run_command("save v rival")
      == error(1, "link@1 has been changed by another save, and is now link@2: check it out again")
    expect text_of("rival") == rival

    expect output_of("save v copy")
      == report + "\nThis file was saved before. Nothing more was saved.\n"
    expect text_of("copy").starts_with("part link@2\n")

    expect output_of("parts v release:spring") == """
      Parts list of glider@1
        2  arm@1      assembly
        2  bracket@1  part
        2  link@1     part
        1  rail@1     part

      """
    expect output_of("checkout v lift") == """
      assembly lift@2
        use link link at 140 0 turn 180
        use base rail at 0 0
        mate link.tip base.front within 0.2 diameter 8 to 8.2

      part link@2
        note 3 mm steel
        hole pivot at 0 0 diameter 8
        hole tip at 100.2 0 diameter 8

      part rail@1
        hole front at 40 0 diameter 8.2

      """
  })
}
