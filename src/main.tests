// These tests run the real main on a simulated machine.
import file_details
import tasks
import server/scenarios {
  CommandResult, check_all_or_nothing, check_concurrent, main_host, read_file, run_command,
  start_command, wait, write_file,
}
import ./helpers { Edit, edited, with_edits }
import ./recliners { recliners, with_plate }

// Runs a scene on a machine with a range saved in the vault v.
fn with_vault(range: Str = recliners, scene: fn()) {
  scenarios.run(
    main,
    autostart: false,
    files: [("range", range)],
    other_programs: hold_vault,
    () => {
      expect output_of("init v") == ""
      expect output_of("save v range").ends_with("\nSaved.\n")
      scene()
    },
  )
}

fn output_of(command: Str) -> Text {
  ending = run_command(command)
  expect ending.stderr == "" and ending.exit_code == 0
  ending.stdout
}

fn error(exit_code: Int, message: Str) -> CommandResult {
  CommandResult { exit_code, stderr: "linksave: {message}\n" }
}

fn text_of(file: Str) -> Text { read_file(file) else panic("{file} is missing") }

// Checks the items out of the vault v into a file, with the edits made.
fn draft(file: Str, items: Str, edits: [Edit]) {
  write_file(file, with_edits(output_of("checkout v {items}"), edits))
}

test "a preview changes nothing, and the save does what it showed" with scenarios {
  with_vault(() => {
    draft("work", "rocker", [("tip at 100 0", each("tip at 100.1 0", "tip at 100.3 0"))])
    (listed, work) = (output_of("list v"), text_of("work"))
    shown = output_of("preview v work")
    expect output_of("list v") == listed and text_of("work") == work
    expect output_of("save v work")
      == edited(shown, "This is a preview. Nothing was saved", "Saved")
  })
}

test "a breaking edit stays in its own mechanism, and the work file follows it" with scenarios {
  with_vault(() => {
    others = output_of("checkout v glider lift")
    draft("work", "rocker", [("tip at 100 0", "tip at 100.3 0")])
    _ = output_of("save v work")
    expect output_of("checkout v glider lift") == others
    expect text_of("work") == output_of("checkout v rocker")
    expect output_of("save v work") == "There is nothing to save.\n"

    write_file("work", edited(text_of("work"), "100.3", "100.4"))
    expect output_of("save v work").contains("revised  link-alt1@1 -> link-alt1@2")
    expect output_of("parts v rocker").contains("link-alt1@2")
    expect output_of("parts v rocker@1").contains("link@1")
  })
}

test "saving the same file twice makes one new part" with scenarios {
  with_vault(() => {
    draft("work", "link", [("tip at 100 0", "tip at 120 0")])
    write_file("twin", text_of("work"))
    _ = output_of("save v work")
    expect output_of("save v twin")
      .ends_with("This file was saved before. Nothing more was saved.\n")
    expect text_of("twin") == text_of("work") and not output_of("list v").contains("alt2")
  })
}

test "a reuse that leaves nothing to write is shown, and still rewrites the file" with scenarios {
  with_vault(() => {
    draft("work", "link", [("tip at 100 0", "tip at 120 0")])
    write_file("twin", text_of("work") + "\n")
    _ = output_of("save v work")
    head = text_of("v/head")
    for command in ["preview v twin", "save v twin"] {
      expect output_of(command) == """
        Spread
          reused  link@1 -> link-alt1@1
                  it would break arm: link.tip and bracket.rivet are 20 mm apart, and may be 0.5
                  link stays in arm, lift

        There is nothing to save.

        """
    }

    expect text_of("twin") == text_of("work") and text_of("v/head") == head
  })
}

test "a save that reused an item reads back, and isn't made again" with scenarios {
  with_vault(() => {
    draft("work", "link", [("tip at 100 0", "tip at 100.3 0")])
    _ = output_of("save v work")
    draft("work", each("arm", "rocker"), [("tip at 100 0", "tip at 100.3 0")])
    write_file("twin", text_of("work"))
    (report, _) = output_of("save v work").cut_text("Saved.")
    expect report.contains("reused        link@1 -> link-alt1@1")
    expect output_of("save v twin")
      == report + "This file was saved before. Nothing more was saved.\n"
    expect text_of("twin") == text_of("work")
  })
}

test "a file that asks for names is rewritten with them, and isn't saved twice" with scenarios {
  with_vault(() => {
    draft("work", "rocker", [("rocker@1", "rocker@1 as XL")])
    write_file("work", edited(text_of("work"), "link@1", "link@1 as LK-200"))
    write_file("twin", text_of("work"))
    (report, _) = output_of("save v work").cut_text("Saved.")
    expect text_of("work") == output_of("checkout v XL") and text_of("work").contains("link LK-200")
    expect output_of("save v twin")
      == report + "This file was saved before. Nothing more was saved.\n"
    expect text_of("twin") == text_of("work")
  })
}

test "a split for a loosened mate reads back from the vault, with its reason" with scenarios {
  with_vault(() => {
    draft("work", "arm", [("within 0.5", "within 0.6")])
    write_file("twin", text_of("work"))
    (report, _) = output_of("save v work").cut_text("Saved.")
    expect report.contains("drops or loosens the mate of link.tip and bracket.rivet")
    expect output_of("save v twin")
      == report + "This file was saved before. Nothing more was saved.\n"
  })
}

test "an edit that was split off is a revision if it's made again once it fits" with scenarios {
  with_vault(() => {
    draft("work", "link", [("tip at 100 0", "tip at 100.3 0")])
    _ = output_of("save v work")
    draft("work", "lift", [("within 0.2", "within 0.5")])
    _ = output_of("save v work")

    draft("work", "link", [("tip at 100 0", "tip at 100.3 0")])
    expect output_of("save v work").contains("revised  link@1 -> link@2")
    expect output_of("checkout v glider").contains("tip at 100.3 0")
  })
}

test "an edit that's made again isn't swapped for what its new part has become" with scenarios {
  with_vault(() => {
    draft("work", "link", [("tip at 100 0", "tip at 120 0")])
    _ = output_of("save v work")
    draft("work", "link-alt1", [("tip at 120 0", "tip at 130 0")])
    _ = output_of("save v work")

    draft("work", "link", [("tip at 100 0", "tip at 120 0")])
    _ = output_of("save v work")
    expect text_of("work").starts_with("part link-alt2@1") and text_of("work").contains("120")
  })
}

test "an edit that's made again doesn't bring back a split that it no longer needs" with scenarios {
  with_vault(with_plate(), () => {
    work = edited(output_of("checkout v link"), "tip at 100 0", "tip at 100.3 0")
      + "assembly plate@1\nuse x arm at 0 0\n"
    write_file("work", work)
    expect output_of("save v work").contains("arm@1 -> arm-alt1@1")
    draft("work", "arm", [("use link link ", "use link link-alt1 ")])
    _ = output_of("save v work")

    write_file("work", work)
    _ = output_of("save v work")
    expect text_of("work").contains("use x arm at")
  })
}

test "a refused save says why, and leaves the vault and the file alone" with scenarios {
  with_vault(() => {
    listed = output_of("list v")
    (text, message) = each(
      ("part a\nhole", "line 2: expected `hole NAME at X Y diameter SIZE`"),
      ("part link", "link@1 exists already: check it out, or choose another name"),
      ("part link@2", "link@2 isn't in this vault"),
      ("part nut as N-1", "nut can't be saved as N-1: its heading has no revision"),
      ("part link as LK", "link can't be saved as LK: its heading has no revision"),
      ("part link@1 as link", "link can't be saved as link: that's its own name"),
      (
        "part link@1 as LK\npart rail@1 as LK",
        "rail can't be saved as LK: that name is asked for twice",
      ),
      ("part link@1 as rail", "link can't be saved as rail: that name is taken"),
      ("part link@1 as nut\npart nut", "link can't be saved as nut: that name is taken"),
      ("assembly a\nuse x nut at 0 0", "nut is used, but isn't in the file or the vault"),
      ("assembly a\nuse x a at 0 0", "an assembly contains itself: a > a"),
      (
        "part link@1\nassembly a\nuse x arm at 0 0",
        "your own assemblies don't fit:\n"
          + "  in arm, there is no hole link.tip\n  in arm, there is no hole link.pivot",
      ),
    )
    write_file("work", text)
    expect run_command(each("preview v work", "save v work")) == error(1, message)
    expect output_of("list v") == listed and text_of("work") == text
  })
}

test "unknown items, files and folders are reported" with scenarios {
  with_vault(() => {
    expect run_command("parts v nut") == error(1, "nut isn't in this vault")
    expect run_command("checkout v link@2") == error(1, "link@2 isn't in this vault")
    expect run_command("save v x") == error(2, "x: no such file or folder")
    expect run_command("list .") == error(2, "that folder isn't a vault")
    expect run_command("init .") == error(2, "a new vault needs an empty folder")
    expect run_command("checkout v").exit_code == 2
    expect output_of("recover v") == "The vault is sound, and has 7 revisions.\n"
  })
}

test "init doesn't take another folder for a vault because of a file's name" with scenarios {
  scenarios.run(main, autostart: false, files: [("v/head", "a sketch")], () => {
    write_file("v/journal.draft", "my notes")
    expect run_command("init v") == error(2, "the vault is damaged: head: its checksum is wrong")
    expect read_file("v/journal.draft") == "my notes"
  })
}

test "damage stops every command, and is named" with scenarios {
  with_vault(() => {
    path = each("head", "changes/1", "items/link@1")
    scenarios.remove_file("v/{path}")
    for command in [
      "init v",
      "checkout v rail",
      "preview v range",
      "save v range",
      "release v rail spring",
      "remove v lift",
      "parts v rail",
      "list v",
      "recover v",
    ] {
      expect run_command(command) == error(2, "the vault is damaged: {path}: it's missing")
    }
  })
}

test "one work file can't have two revisions of an item" with scenarios {
  with_vault(() => {
    draft("work", "link", [("tip at 100 0", "tip at 100.1 0")])
    _ = output_of("save v work")
    expect run_command("checkout v arm@1 link")
      == error(1, "link@2 and link@1 can't be in one work file")
  })
}

// Runs a scene with a part in the vault v, on a disk that may take Nut and nut for one name.
fn with_case_rule(ignores_case: Bool, scene: fn()) {
  scenarios.run(main, autostart: false, () => {
    main_host().edit_disk(disk => { disk.ignores_case = ignores_case })
    write_file("work", "part nut")
    expect output_of("init v") == "" and output_of("save v work").ends_with("Saved.\n")
    scene()
  })
}

test "on a disk that ignores case, one new part doesn't overwrite another" with scenarios {
  with_case_rule(ignores_case: true, () => {
    write_file("work", "part LK-1a\npart LK-1A")
    ending = run_command("save v work")
    expect output_of("list v") == "Items\n  nut@1  part\n"
    expect ending == error(1, "this vault's disk can't tell LK-1A from LK-1a: choose another name")
  })
}

test "new items are saved if the disk can tell their names apart, and are otherwise refused"
    with scenarios {
  ignores_case = each(false, true)
  with_case_rule(ignores_case, () => {
    names = [each("NUT", "bolt"), each("Nut", "Bolt", "pin")]
    write_file("work", "part {names[0]}\nassembly {names[1]}\nuse x nut at 0 0")
    are_distinct = Set.of(names.map(name => name.lower_ascii()) + ["nut"]).size == 3
    is_fair = are_distinct or not ignores_case
    for command in ["preview v work", "save v work"] {
      expect run_command(command).exit_code == if is_fair { 0 } else { 1 }
    }

    listed = output_of("list v")
    expect names.all(name => listed.contains("{name}@1") == is_fair)
  })
}

const state: List<Text> = ["list v", "checkout v rocker glider lift"]

test "whatever fails, a save that splits happens once or not at all" with scenarios {
  set_time_limit(300s)
  with_vault(() => {
    draft("work", "rocker", [("tip at 100 0", "tip at 100.3 0")])
    check_all_or_nothing("save v work", reads: state)
  })
}

test "whatever fails, a revision reaches all of its users or none" with scenarios {
  set_time_limit(300s)
  with_vault(() => {
    draft("work", "bracket", [("8.1", "8.2")])
    check_all_or_nothing("save v work", reads: state)
  })
}

test "whatever fails, making a vault can be tried again" with scenarios {
  scenarios.run(main, autostart: false, () => {
    simulate(() => { _ = run_command("init v") })
    expect output_of("init v") == "" and output_of("list v") == "Items\n"
  })
}

// Runs a command on a disk that lets `count` changes through, and fails the next.
fn run_with_fault(command: Str, count: Int) -> CommandResult {
  main_host().edit_disk(disk => { disk.failing_changes = [count] })
  ending = run_command(command)
  main_host().edit_disk(disk => { disk.failing_changes = [] })
  ending
}

test "a save that's in the journal still exits with 3 if it can't be finished" with scenarios {
  with_vault(() => {
    write_file("work", "part nut")
    expect run_with_fault("save v work", 8).exit_code == 3
    expect read_file("v/journal") is not none and output_of("list v").contains("nut@1")
    expect run_with_fault("save v work", 0).exit_code == 3
  })
}

test "whichever writes fail, a change that's been made exits with 0 or 3" with scenarios {
  set_time_limit(120s)
  with_vault(with_plate(), () => {
    write_file("work", "part nut")
    (command, listing, sign) = each(
      ("save v work", "list v", "nut@1"),
      ("release v lift spring", "list v", "spring"),
      ("init w", "list w", "Items"),
      ("remove v lift", "list v", "plate@1    part\n"),
    )

    // Each later run gets one change further than the last, until one of them finishes.
    for count in [each(0..32)] + List.filled_by(64, n => n) {
      exit_code = run_with_fault(command, count).exit_code
      is_made = run_command(listing).stdout.contains(sign)
      expect if is_made { exit_code is 0 | 3 } else { exit_code is 2 | 3 }
      if exit_code == 0 { return }
    }

    panic("the command never finished")
  })
}

test "a save whose report is lost prints it when it's run again" with scenarios {
  with_vault(() => {
    draft("work", "rocker", [("tip at 100 0", each("tip at 100.1 0", "tip at 100.3 0"))])
    (report, _) = output_of("preview v work").cut_text("This is a preview")
    saving = start_command("save v work")
    saving.close_output()
    expect saving.wait_for_exit(1m) == 3
    expect output_of("save v work")
      == report + "This file was saved before. Nothing more was saved.\n"
    expect text_of("work") == output_of("checkout v rocker")
  })
}

// Each of these edits fits alone. The first two add up to a misfit, and the third is a rival edit.
fn draft_rivals() {
  draft("link", "link", [("tip at 100 0", "tip at 100.15 0")])
  draft("plate", "plate", [("front at 100 0", "front at 99.85 0")])
  draft("rival", "link", [("tip at 100 0", "tip at 99.9 0")])
}

test "a command that runs during a save acts as if it came before or after" with scenarios {
  set_time_limit(300s)
  with_vault(with_plate(), () => {
    draft_rivals()
    other = each("save v plate", "save v rival", "preview v plate", "parts v lift", "recover v")
    check_concurrent("save v link", other, reads: state)
  })
}

test "a reader never sees part of a save" with scenarios {
  with_vault(with_plate(), () => {
    draft_rivals()
    check_concurrent("checkout v lift", "save v link", reads: state)
  })
}

test "a release stays as it was through revisions, splits and new members" with scenarios {
  with_vault(() => {
    (designs, parts) = (output_of("checkout v rocker"), output_of("parts v rocker"))
    expect output_of("release v rocker spring") == "rocker@1 is released as spring.\n"
    saves: List<List<Edit>> = [
      [("tip at 100 0", "tip at 100.1 0")],
      [("100.1", "100.4")],
      [("base rail at 0", "base bracket at 40"), ("base.front", "base.rivet")],
    ]

    for edits in saves {
      draft("work", "rocker", edits)
      _ = output_of("save v work")
      expect output_of("checkout v release:spring") == designs
      expect output_of("parts v release:spring") == parts and output_of("parts v rocker") != parts
    }

    expect output_of("list v").ends_with("\nReleases\n  spring  rocker@1\n")
  })
}

test "a label can be repeated, but never moved" with scenarios {
  with_vault(() => {
    expect output_of("release v rocker spring") == output_of("release v rocker@1 spring")
    expect run_command("release v lift spring")
      == error(1, "spring is the label of rocker@1 already")
    expect run_command("parts v release:fall") == error(1, "release:fall isn't in this vault")
    expect run_command("release v lift a/b").exit_code == 2
  })
}

test "whatever fails, a release is made or isn't" with scenarios {
  with_vault(() => check_all_or_nothing("release v rocker spring", reads: ["list v"]))
}

test "a release that's made during a save or another release is of one whole revision"
    with scenarios {
  with_vault(with_plate(), () => {
    draft_rivals()
    other = each("save v link", "release v rocker spring")
    check_concurrent("release v lift spring", other, reads: ["list v", "checkout v release:spring"])
  })
}

test "an old design comes back when it's saved under the latest revision" with scenarios {
  with_vault(() => {
    draft("work", "link", [("tip at 100 0", "tip at 100.1 0")])
    _ = output_of("save v work")
    draft("work", "link@1", [("link@1", "link@2")])
    _ = output_of("save v work")
    expect text_of("work") == edited(output_of("checkout v link@1"), "link@1", "link@3")
  })
}

test "a work file that's edited while its save waits for the vault is left alone" with scenarios {
  with_vault(() => {
    draft("work", "link", [("tip at 100 0", "tip at 100.1 0")])
    holder = start_command("", program: "holder")
    wait(100ms)
    saving = start_command("save v work")
    wait(100ms)
    write_file("work", "part nut\n")
    expect holder.wait_for_exit(1m) == 0 and saving.wait_for_exit(1m) == 3
    expect text_of("work") == "part nut\n" and output_of("list v").contains("link@2")
  })
}

// Another program on the machine, which keeps the vault locked for a second.
fn hold_vault(_name: Str) -> u8 {
  _lock = io.lock("v/") catch _ { return 1 }
  _ = tasks.sleep(1s)
  0
}

// README.md's range, with a third user of the arm.
const four_mechanisms = recliners + """
  assembly swivel
    use arm arm at 40 0 turn 45
    use base post at 0 0
    mate arm.pivot base.front within 0.5 diameter 8 to 8.5

  part post
    hole front at 40 0 diameter 8.3

  """

test "one designer names a longer link, and the next one reuses it" with scenarios {
  with_vault(four_mechanisms, () => {
    draft("work", "rocker", [("link@1", "link@1 as LK-300"), ("steel", "aluminium")])
    expect output_of("preview v work") == """
      Spread
        new part      link@1 -> LK-300@1
                      you asked for it
                      link stays in arm, lift
        new assembly  arm@1 -> arm-alt1@1
                      it's shared, and would carry the changed link to others
                      arm stays in glider, swivel
        updated       rocker@1 -> rocker@2

      Parts list of arm-alt1@1
        +  1  LK-300@1
           1  bracket@1
        -  1  link@1

      Parts list of rocker@2
        -  1  arm@1
        +  1  arm-alt1@1
           1  rail@1

      This is a preview. Nothing was saved.

      """

    draft("work", "rocker", [("link@1", "link@1 as LK-200"), ("tip at 100 ", "tip at 100.3 ")])
    expect output_of("save v work") == """
      Spread
        new part      link@1 -> LK-200@1
                      you asked for it
                      link stays in arm, lift
        new assembly  arm@1 -> arm-alt1@1
                      it's shared, and would carry the changed link to others
                      arm stays in glider, swivel
        updated       rocker@1 -> rocker@2

      Parts list of arm-alt1@1
        +  1  LK-200@1
           1  bracket@1
        -  1  link@1

      Parts list of rocker@2
        -  1  arm@1
        +  1  arm-alt1@1
           1  rail@1

      Saved.

      """

    draft("work", "glider", [("tip at 100 ", "tip at 100.3 ")])
    expect output_of("save v work") == """
      Spread
        reused   link@1 -> LK-200@1
                 it would break lift: link.tip and base.front are 0.3 mm apart, and may be 0.2
                 link stays in arm, lift
        reused   arm@1 -> arm-alt1@1
                 it's shared, and would carry the changed link to others
                 arm stays in swivel
        updated  glider@1 -> glider@2

      Parts list of glider@2
        -  2  arm@1
        +  2  arm-alt1@1
           1  rail@1

      Saved.

      """

    draft("work", "swivel", [
      ("swivel@1", "swivel@1 as swivel-xl"),
      ("arm at 40", "arm at 60"),
      ("front at 40", "front at 60"),
    ])
    expect output_of("preview v work") == """
      Spread
        new part      post@1 -> post-alt1@1
                      it would break swivel: arm.pivot and base.front are 20 mm apart, and may be 0.5
                      post stays in swivel
        new assembly  swivel@1 -> swivel-xl@1
                      you asked for it

      Parts list of swivel-xl@1
           1  arm@1
        -  1  post@1
        +  1  post-alt1@1

      This is a preview. Nothing was saved.

      """

    draft("work", "swivel", [("link@1", "link@1 as LK-200"), ("tip at 100 ", "tip at 100.4 ")])
    expect run_command("save v work") == error(
      1,
      "link can't be saved as LK-200: that name is taken, by an item of its family with another design",
    )
    expect output_of("list v") == """
      Items
        LK-200@1    part      in arm-alt1
        arm@1       assembly  in swivel
        arm-alt1@1  assembly  in glider, rocker
        bracket@1   part      in arm, arm-alt1
        glider@2    assembly
        lift@1      assembly
        link@1      part      in arm, lift
        post@1      part      in swivel
        rail@1      part      in glider, lift, rocker
        rocker@2    assembly
        swivel@1    assembly

      Origins
        LK-200    from link@1
        arm-alt1  from arm@1

      """
  })
}

// The rocker and the glider are each about to get the same longer link.
fn draft_twins(heading: Str) {
  for item in ["rocker", "glider"] {
    draft(item, item, [("tip at 100 0", "tip at 100.3 0")])
    write_file(item, edited(text_of(item), "link@1", heading))
  }
}

test "two designers who make the same part at the same time get one item" with scenarios {
  set_time_limit(300s)
  with_vault(() => {
    draft_twins(each("link@1", "link@1 as LK-200"))
    check_concurrent("save v rocker", "save v glider", reads: state)
  })
}

test "whatever fails, a save that names one item and reuses another happens once or not at all"
    with scenarios {
  set_time_limit(300s)
  with_vault(() => {
    draft_twins("link@1")
    _ = output_of("save v rocker")
    write_file("glider", edited(text_of("glider"), "glider@1", "glider@1 as XL"))
    check_all_or_nothing("save v glider", reads: state)
  })
}

test "a trial part and a dropped mechanism are removed, but not a link that's in use"
    with scenarios {
  with_vault(() => {
    draft("work", "link", [("link@1", "link@1 as LK-900"), ("steel", "aluminium")])
    expect output_of("save v work") == """
      Spread
        new part  link@1 -> LK-900@1
                  you asked for it
                  link stays in arm, lift

      Saved.

      """

    expect run_command("remove v link") == error(1, "link is still used in arm, lift")
    expect output_of("remove v LK-900") == "LK-900 is removed.\n"
    expect output_of("remove v lift") == "lift is removed.\n"
    expect run_command("checkout v lift") == error(1, "lift was removed from this vault")
    expect output_of("list v") == """
      Items
        arm@1      assembly  in glider, rocker
        bracket@1  part      in arm
        glider@1   assembly
        link@1     part      in arm
        rail@1     part      in glider, rocker
        rocker@1   assembly

      """
  })
}

test "a removal that's refused or repeated changes nothing" with scenarios {
  with_vault(() => {
    _ = output_of("remove v lift")
    head = text_of("v/head")
    expect output_of("remove v lift") == "lift is removed.\n"
    expect run_command("remove v arm") == error(1, "arm is still used in glider, rocker")
    expect run_command("remove v nut") == error(1, "nut isn't in this vault")
    for name in ["rocker@1", "lift@1", "release:spring", "rocker glider", ""] {
      expect run_command("remove v {name}").exit_code == 2
    }

    expect text_of("v/head") == head and read_file("v/changes/3") is none
  })
}

test "every command refuses a removed item, and leaves the file alone" with scenarios {
  with_vault(() => {
    draft("work", "lift", [("within 0.2", "within 0.1")])
    _ = output_of("remove v lift")
    (listed, work) = (output_of("list v"), text_of("work"))
    for command in [
      "checkout v lift@1",
      "parts v lift",
      "parts v lift@1",
      "release v lift spring",
      "release v lift@1 spring",
      "preview v work",
      "save v work",
    ] {
      expect run_command(command) == error(1, "lift was removed from this vault")
    }

    expect output_of("list v") == listed and text_of("work") == work
  })
}

test "a release stays as it was when all that's in it is removed" with scenarios {
  with_vault(with_plate(), () => {
    (designs, parts) = (output_of("checkout v rocker"), output_of("parts v rocker"))
    _ = output_of("release v rocker spring")
    for item in ["rocker", "glider", "lift", "arm", "link", "bracket", "rail", "plate"] {
      expect output_of("remove v {item}") == "{item} is removed.\n"
      expect output_of("checkout v release:spring") == designs
      expect output_of("parts v release:spring") == parts
    }

    expect output_of("list v") == "Items\n\nReleases\n  spring  rocker@1\n"
    expect output_of("recover v") == "The vault is sound, and has 8 revisions.\n"
  })
}

test "an item's origin is still shown once that has been removed" with scenarios {
  with_vault(() => {
    for (from, to) in [("lift", "XL"), ("XL", "XXL")] {
      draft("work", from, [("{from}@1", "{from}@1 as {to}")])
      _ = output_of("save v work")
    }

    _ = output_of("remove v XL")
    expect output_of("list v").ends_with("\nOrigins\n  XXL  from XL@1\n")
  })
}

test "on a disk that ignores case, a new part doesn't overwrite a removed one" with scenarios {
  with_case_rule(ignores_case: true, () => {
    _ = output_of("remove v nut")
    write_file("work", "part NUT")
    expect run_command("save v work")
      == error(1, "this vault's disk can't tell nut from NUT: choose another name")
  })
}

test "whatever fails, an item is removed or isn't" with scenarios {
  with_vault(() => check_all_or_nothing("remove v lift", reads: ["list v"]))
}

test "a removal that runs during another command acts as if it came before or after"
    with scenarios {
  set_time_limit(300s)
  with_vault(with_plate(), () => {
    write_file("user", "assembly bed\nuse x lift at 0 0")
    draft("work", "link", [("tip at 100 0", "tip at 100.3 0")])
    other =
      each("save v user", "save v work", "release v lift spring", "remove v lift", "remove v plate")
    (first, second) = each(("remove v lift", other), (other, "remove v lift"))
    check_concurrent(first, second, reads: ["list v"])
  })
}

test "an old copy of a saved file is left alone once its edit is no longer in the range"
    with scenarios {
  with_vault(() => {
    draft("work", "link rail", [
      ("tip at 100 ", "tip at 100.3 "),
      ("rail@1", "rail@1\n  note painted"),
    ])
    old_copy = text_of("work")
    _ = output_of("save v work")

    (removes, reverts, since) = each(
      (true, false, "link-alt1 was removed from this vault"),
      (false, true, "rail has another design now"),
      (true, true, "link-alt1 was removed from this vault, rail has another design now"),
    )
    if removes { _ = output_of("remove v link-alt1") }
    if reverts {
      draft("work", "rail", [("  note painted\n", "")])
      _ = output_of("save v work")
    }

    write_file("copy", old_copy)
    listed = output_of("list v")
    expect run_command(each("save v copy", "preview v copy"))
      == error(1, "this file was saved before, but {since}")
    expect text_of("copy") == old_copy and output_of("list v") == listed
  })
}

// Runs a scene with two vaults that began alike. Since then, v has saved link@2 as 4 mm steel and
// released the rocker, while w has saved it as 2 mm steel and given that label to the lift.
fn with_diverged_copies(scene: fn()) {
  scenarios.run(main, autostart: false, () => {
    for (vault, steel, item) in [("v", "4 mm", "rocker"), ("w", "2 mm", "lift")] {
      write_file("work", recliners)
      _ = output_of("init {vault}") + output_of("save {vault} work")
      write_file("work", edited(text_of("work"), "3 mm", steel))
      _ = output_of("save {vault} work") + output_of("release {vault} {item} spring")
    }

    scene()
  })
}

fn restore(file: Str, contents: Str) {
  scenarios.remove_file(file)
  write_file(file, contents)
}

test "a file that's restored from the wrong copy is damage, until the right one is" with scenarios {
  with_diverged_copies(() => {
    (path, witness) =
      each(("items/link@2", "its record"), ("changes/2", "changes/3"), ("changes/3", "head"))
    (right, released, listed) =
      (text_of("v/{path}"), output_of("checkout v release:spring"), output_of("list v"))
    restore("v/{path}", text_of("w/{path}"))
    write_file("work", "part nut")
    for command in [
      "init v",
      "checkout v release:spring",
      "preview v work",
      "save v work",
      "release v rail fall",
      "remove v lift",
      "parts v rail",
      "list v",
      "recover v",
    ] {
      expect run_command(command)
        == error(2, "the vault is damaged: {path}: it isn't the file that {witness} vouches for")
    }

    restore("v/{path}", right)
    expect output_of("checkout v release:spring") == released and output_of("list v") == listed
  })
}

// The swivel mates a pin with the arm, and the sofa mates two holes of one hinge.
const five_mechanisms = recliners + """
  part pin
    hole eye at 0 0 diameter 8

  assembly swivel
    use a arm at 0 0
    use p pin at 0 0
    mate a.pivot p.eye within 0.3 diameter 8 to 8.5

  assembly hinge
    use l link at 0 0
    use b bracket at 100 0
    expose l.tip as x
    expose b.rivet as y

  assembly sofa
    use h hinge at 0 0
    mate h.x h.y within 0.2 diameter 8 to 8.5

  """

test "a pin that only clashes with an arm that's new anyway keeps its number" with scenarios {
  with_vault(five_mechanisms, () => {
    draft("work", "rocker pin", [
      ("tip at 100 ", "tip at 100.15 "),
      ("front at 40 ", "front at 40.1 "),
      ("link at 0 0", "link at 0 0.2"),
      ("eye at 0 0", "eye at 0 -0.2"),
    ])
    expect output_of("preview v work") == """
      Spread
        new part      link@1 -> link-alt1@1
                      it would break lift: link.tip and base.front are 0.25 mm apart, and may be 0.2
                      link stays in arm, hinge, lift
        new assembly  arm@1 -> arm-alt1@1
                      it's shared, and would carry the changed link to others
                      arm stays in glider, swivel
        revised       pin@1 -> pin@2
        new part      rail@1 -> rail-alt1@1
                      it would break lift: link.tip and base.front are 0.25 mm apart, and may be 0.2
                      rail stays in glider, lift
        updated       rocker@1 -> rocker@2
        updated       swivel@1 -> swivel@2

      Parts list of arm-alt1@1
           1  bracket@1
        -  1  link@1
        +  1  link-alt1@1

      Parts list of rocker@2
        -  1  arm@1
        +  1  arm-alt1@1
        -  1  rail@1
        +  1  rail-alt1@1

      Parts list of swivel@2
           1  arm@1
        -  1  pin@1
        +  1  pin@2

      This is a preview. Nothing was saved.

      """
  })
}

test "a note isn't blamed for a clash between the parts of its assembly" with scenarios {
  with_vault(five_mechanisms, () => {
    draft("work", "hinge", [
      ("tip at 100 ", "tip at 100.15 "),
      ("rivet at 0 ", "rivet at -0.15 "),
      ("hinge@1", each("hinge@1", "hinge@1\n  note painted")),
    ])
    expect output_of("preview v work") == """
      Spread
        new part      bracket@1 -> bracket-alt1@1
                      it would break sofa: h.x and h.y are 0.3 mm apart, and may be 0.2
                      bracket stays in arm, hinge
        new part      link@1 -> link-alt1@1
                      it would break sofa: h.x and h.y are 0.3 mm apart, and may be 0.2
                      link stays in arm, hinge, lift
        new assembly  hinge@1 -> hinge-alt1@1
                      it's shared, and would carry the changed bracket to others
                      hinge stays in sofa

      Parts list of hinge-alt1@1
        -  1  bracket@1
        +  1  bracket-alt1@1
        -  1  link@1
        +  1  link-alt1@1

      This is a preview. Nothing was saved.

      """
  })
}

fn disk_files() -> Map<Text, List<u8>> {
  var files = Map<Text, List<u8>>()
  main_host().edit_disk(disk => { files = copy disk.files })
  files
}

const cant_rewrite = "access is denied: a save has to write this file and its folder"
const cant_replace = "(it's writable, but its replacement couldn't be created in the same folder)"
const cant_write = "access is denied: the vault can't be written, so nothing was saved"

test "a command that may not write says where, and saves nothing, but a preview works"
    with scenarios {
  with_vault(() => {
    draft("desk/work", "link", [("tip at 100 0", "tip at 100.1 0")])
    (path, command, message): (Path, Str, Text) = each(
      ("desk/work", "save v desk/work", "desk/work: {cant_rewrite}"),
      ("desk", "save v desk/work", "desk/work {cant_replace}: {cant_rewrite}"),
      ("v", "save v desk/work", "v: {cant_write}"),
      ("v", "release v lift spring", "v: {cant_write}"),
      ("v", "remove v lift", "v: {cant_write}"),
    )
    file_details.chmod(path, 0o555)
    files = disk_files()
    expect run_command(command) == error(2, message)
    expect output_of("preview v desk/work").contains("revised  link@1 -> link@2")
    expect disk_files() == files
  })
}

test "whatever is read-only, a command is done in full or changes nothing" with scenarios {
  set_time_limit(120s)
  with_vault(() => {
    draft("desk/work", "link", [("tip at 100 0", "tip at 100.1 0")])
    file_details.make_symlink("desk/work", "shortcut")

    // A colleague's save may have been left in the journal, to be finished first.
    has_journal = each(false, true)
    write_file("theirs", "part nut")
    if has_journal {
      expect run_with_fault("save v theirs", 12).exit_code == 3
        and read_file("v/journal") is not none
    }

    var needed: List<Text> = if has_journal { ["v", "v/items", "v/changes"] } else { [] }
    (command, places): (Str, List<Text>) = each(
      ("save v desk/work", ["desk/work", "desk", "v", "v/items", "v/changes"]),
      ("save v shortcut", ["desk/work", "desk", "v", "v/items", "v/changes"]),
      ("release v lift spring", ["v", "v/changes"]),
      ("remove v lift", ["v", "v/changes"]),
      ("recover v", []),
      ("init v", []),
      ("preview v desk/work", []),
    )
    needed = if command.starts_with("preview") { [] } else { needed + places }

    root: Path = "."
    locked = ["desk/work", "desk", "v", "v/items", "v/changes"].filter(_ => each(false, true))
    for place in locked {
      file_details.chmod(root.inside(place) else panic("it's here"), 0o555)
    }

    files = disk_files()
    ending = run_command(command)
    if locked.any(place => needed.has(place)) {
      expect ending.exit_code == 2 and ending.stdout == "" and disk_files() == files
      expect locked.any(place => {
        named: Text = if place == "desk" { "desk/work {cant_replace}" } else { place }
        ending.stderr.starts_with("linksave: {named}: access is denied")
      })
    } else {
      expect ending.exit_code == 0
    }
  })
}
