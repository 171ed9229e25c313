// Uses disks that ignore case, and files and folders that are read-only.
import file_details
import server/scenarios { main_host, read_file, run_command, write_file }
import ../main { draft, error, on_machine, output_of, run_with_fault, with_vault }

// Runs a scene with a part in the vault v, on a disk that may take Nut and nut for one name.
fn with_case_rule(ignores_case: Bool, scene: fn()) {
  on_machine(() => {
    main_host().edit_disk(disk => { disk.ignores_case = ignores_case })
    write_file("work", "part nut")
    expect output_of("init v") == "" and output_of("save v work").ends_with("Saved.\n")
    scene()
  })
}

test "on a disk that ignores case, one new part doesn't overwrite another" with scenarios {
  with_case_rule(ignores_case: true, () => {
    write_file("work", "part LK-1a\npart LK-1A")
    ending = run_command("save v work")
    expect output_of("list v") == "Items\n  nut@1  part\n"
    expect ending == error(1, "this vault's disk can't tell LK-1A from LK-1a: choose another name")
  })
}

test "new items are saved if the disk can tell their names apart, and are otherwise refused"
    with scenarios {
  ignores_case = each(false, true)
  with_case_rule(ignores_case, () => {
    names = [each("NUT", "bolt"), each("Nut", "Bolt", "pin")]
    write_file("work", "part {names[0]}\nassembly {names[1]}\nuse x nut at 0 0")
    are_distinct = Set.of(names.map(name => name.lower_ascii()) + ["nut"]).size == 3
    is_fair = are_distinct or not ignores_case
    for command in ["preview v work", "save v work"] {
      expect run_command(command).exit_code == if is_fair { 0 } else { 1 }
    }

    listed = output_of("list v")
    expect names.all(name => listed.contains("{name}@1") == is_fair)
  })
}

test "on a disk that ignores case, a new part doesn't overwrite a removed one" with scenarios {
  with_case_rule(ignores_case: true, () => {
    _ = output_of("remove v nut")
    write_file("work", "part NUT")
    expect run_command("save v work")
      == error(1, "this vault's disk can't tell nut from NUT: choose another name")
  })
}

fn disk_files() -> Map<Text, List<u8>> {
  var files = Map<Text, List<u8>>()
  main_host().edit_disk(disk => { files = copy disk.files })
  files
}

const cant_rewrite = "access is denied: a save has to write this file and its folder"
const cant_replace = "(it's writable, but its replacement couldn't be created in the same folder)"
const cant_write = "access is denied: the vault can't be written, so nothing was saved"

test "a command that may not write says where, and saves nothing, but a preview works"
    with scenarios {
  with_vault(() => {
    draft("desk/work", "link", [("tip at 100 0", "tip at 100.1 0")])
    (path, command, message): (Path, Str, Text) = each(
      ("desk/work", "save v desk/work", "desk/work: {cant_rewrite}"),
      ("desk", "save v desk/work", "desk/work {cant_replace}: {cant_rewrite}"),
      ("v", "save v desk/work", "v: {cant_write}"),
      ("v", "release v lift spring", "v: {cant_write}"),
      ("v", "remove v lift", "v: {cant_write}"),
    )
    file_details.chmod(path, 0o555)
    files = disk_files()
    expect run_command(command) == error(2, message)
    expect output_of("preview v desk/work").contains("revised  link@1 -> link@2")
    expect disk_files() == files
  })
}

test "whatever is read-only, a command is done in full or changes nothing" with scenarios {
  set_time_limit(120s)
  with_vault(() => {
    draft("desk/work", "link", [("tip at 100 0", "tip at 100.1 0")])
    file_details.make_symlink("desk/work", "shortcut")

    // A colleague's save may have been left in the journal, to be finished first.
    has_journal = each(false, true)
    write_file("theirs", "part nut")
    if has_journal {
      expect run_with_fault("save v theirs", 12).exit_code == 3
        and read_file("v/journal") is not none
    }

    var needed: List<Text> = if has_journal { ["v", "v/items", "v/changes"] } else { [] }
    (command, places): (Str, List<Text>) = each(
      ("save v desk/work", ["desk/work", "desk", "v", "v/items", "v/changes"]),
      ("save v shortcut", ["desk/work", "desk", "v", "v/items", "v/changes"]),
      ("release v lift spring", ["v", "v/changes"]),
      ("remove v lift", ["v", "v/changes"]),
      ("recover v", []),
      ("init v", []),
      ("preview v desk/work", []),
    )
    needed = if command.starts_with("preview") { [] } else { needed + places }

    root: Path = "."
    locked = ["desk/work", "desk", "v", "v/items", "v/changes"].filter(_ => each(false, true))
    for place in locked {
      file_details.chmod(root.inside(place) else panic("it's here"), 0o555)
    }

    files = disk_files()
    ending = run_command(command)
    if locked.any(place => needed.has(place)) {
      expect ending.exit_code == 2 and ending.stdout == "" and disk_files() == files
      expect locked.any(place => {
        named: Text = if place == "desk" { "desk/work {cant_replace}" } else { place }
        ending.stderr.starts_with("linksave: {named}: access is denied")
      })
    } else {
      expect ending.exit_code == 0
    }
  })
}
