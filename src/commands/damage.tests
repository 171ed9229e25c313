// Uses vaults whose files are missing, foreign or restored from the wrong copy.
import server/scenarios { read_file, run_command, write_file }
import ../helpers { edited }
import ../main { error, on_machine, output_of, text_of, with_vault }
import ../recliners { recliners }

test "damage stops every command, and is named" with scenarios {
  with_vault(() => {
    path = each("head", "changes/1", "items/link@1")
    scenarios.remove_file("v/{path}")
    for command in [
      "init v",
      "checkout v rail",
      "preview v range",
      "save v range",
      "release v rail spring",
      "remove v lift",
      "parts v rail",
      "list v",
      "recover v",
    ] {
      expect run_command(command) == error(2, "the vault is damaged: {path}: it's missing")
    }
  })
}

test "init doesn't take another folder for a vault because of a file's name" with scenarios {
  on_machine([("v/head", "a sketch")], () => {
    write_file("v/journal.draft", "my notes")
    expect run_command("init v") == error(2, "the vault is damaged: head: its checksum is wrong")
    expect read_file("v/journal.draft") == "my notes"
  })
}

// Runs a scene with two vaults that began alike. Since then, v has saved link@2 as 4 mm steel and
// released the rocker, while w has saved it as 2 mm steel and given that label to the lift.
fn with_diverged_copies(scene: fn()) {
  on_machine(() => {
    for (vault, steel, item) in [("v", "4 mm", "rocker"), ("w", "2 mm", "lift")] {
      write_file("work", recliners)
      _ = output_of("init {vault}") + output_of("save {vault} work")
      write_file("work", edited(text_of("work"), "3 mm", steel))
      _ = output_of("save {vault} work") + output_of("release {vault} {item} spring")
    }

    scene()
  })
}

fn restore(file: Str, contents: Str) {
  scenarios.remove_file(file)
  write_file(file, contents)
}

test "a file that's restored from the wrong copy is damage, until the right one is" with scenarios {
  with_diverged_copies(() => {
    (path, witness) =
      each(("items/link@2", "its record"), ("changes/2", "changes/3"), ("changes/3", "head"))
    (right, released, listed) =
      (text_of("v/{path}"), output_of("checkout v release:spring"), output_of("list v"))
    restore("v/{path}", text_of("w/{path}"))
    write_file("work", "part nut")
    for command in [
      "init v",
      "checkout v release:spring",
      "preview v work",
      "save v work",
      "release v rail fall",
      "remove v lift",
      "parts v rail",
      "list v",
      "recover v",
    ] {
      expect run_command(command)
        == error(2, "the vault is damaged: {path}: it isn't the file that {witness} vouches for")
    }

    restore("v/{path}", right)
    expect output_of("checkout v release:spring") == released and output_of("list v") == listed
  })
}
