// Kills commands, cuts the power and fails the disk.
import server/scenarios { check_all_or_nothing, read_file, run_command, write_file }
import ../helpers { edited }
import ../main {
  draft, draft_twins, on_machine, output_of, run_with_fault, state, text_of, with_vault,
}
import ../recliners { with_plate }

test "whatever fails, a save that splits happens once or not at all" with scenarios {
  set_time_limit(300s)
  with_vault(() => {
    draft("work", "rocker", [("tip at 100 0", "tip at 100.3 0")])
    check_all_or_nothing("save v work", reads: state)
  })
}

test "whatever fails, a revision reaches all of its users or none" with scenarios {
  set_time_limit(300s)
  with_vault(() => {
    draft("work", "bracket", [("8.1", "8.2")])
    check_all_or_nothing("save v work", reads: state)
  })
}

test "whatever fails, a save that names one item and reuses another happens once or not at all"
    with scenarios {
  set_time_limit(300s)
  with_vault(() => {
    draft_twins("link@1")
    _ = output_of("save v rocker")
    write_file("glider", edited(text_of("glider"), "glider@1", "glider@1 as XL"))
    check_all_or_nothing("save v glider", reads: state)
  })
}

test "whatever fails, a release is made or isn't" with scenarios {
  with_vault(() => check_all_or_nothing("release v rocker spring", reads: ["list v"]))
}

test "whatever fails, an item is removed or isn't" with scenarios {
  with_vault(() => check_all_or_nothing("remove v lift", reads: ["list v"]))
}

test "whatever fails, making a vault can be tried again" with scenarios {
  on_machine(() => {
    simulate(() => { _ = run_command("init v") })
    expect output_of("init v") == "" and output_of("list v") == "Items\n"
  })
}

test "a save that's in the journal still exits with 3 if it can't be finished" with scenarios {
  with_vault(() => {
    write_file("work", "part nut")
    expect run_with_fault("save v work", 8).exit_code == 3
    expect read_file("v/journal") is not none and output_of("list v").contains("nut@1")
    expect run_with_fault("save v work", 0).exit_code == 3
  })
}

test "whichever writes fail, a change that's been made exits with 0 or 3" with scenarios {
  set_time_limit(120s)
  with_vault(with_plate(), () => {
    write_file("work", "part nut")
    (command, listing, sign) = each(
      ("save v work", "list v", "nut@1"),
      ("release v lift spring", "list v", "spring"),
      ("init w", "list w", "Items"),
      ("remove v lift", "list v", "plate@1    part\n"),
    )

    // Each later run gets one change further than the last, until one of them finishes.
    for count in [each(0..32)] + List.filled_by(64, n => n) {
      exit_code = run_with_fault(command, count).exit_code
      is_made = run_command(listing).stdout.contains(sign)
      expect if is_made { exit_code is 0 | 3 } else { exit_code is 2 | 3 }
      if exit_code == 0 { return }
    }

    panic("the command never finished")
  })
}
