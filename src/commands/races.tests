// Runs commands at the same time.
import server/scenarios { check_concurrent, start_command, wait, write_file }
import ../main { draft, draft_twins, output_of, state, text_of, with_vault }
import ../recliners { with_plate }

// Each of these edits fits alone. The first two add up to a misfit, and the third is a rival edit.
fn draft_rivals() {
  draft("link", "link", [("tip at 100 0", "tip at 100.15 0")])
  draft("plate", "plate", [("front at 100 0", "front at 99.85 0")])
  draft("rival", "link", [("tip at 100 0", "tip at 99.9 0")])
}

test "a command that runs during a save acts as if it came before or after" with scenarios {
  set_time_limit(300s)
  with_vault(with_plate(), () => {
    draft_rivals()
    other = each("save v plate", "save v rival", "preview v plate", "parts v lift", "recover v")
    check_concurrent("save v link", other, reads: state)
  })
}

test "a reader never sees part of a save" with scenarios {
  with_vault(with_plate(), () => {
    draft_rivals()
    check_concurrent("checkout v lift", "save v link", reads: state)
  })
}

test "a release that's made during a save or another release is of one whole revision"
    with scenarios {
  with_vault(with_plate(), () => {
    draft_rivals()
    other = each("save v link", "release v rocker spring")
    check_concurrent("release v lift spring", other, reads: ["list v", "checkout v release:spring"])
  })
}

test "two designers who make the same part at the same time get one item" with scenarios {
  set_time_limit(300s)
  with_vault(() => {
    draft_twins(each("link@1", "link@1 as LK-200"))
    check_concurrent("save v rocker", "save v glider", reads: state)
  })
}

test "a removal that runs during another command acts as if it came before or after"
    with scenarios {
  set_time_limit(300s)
  with_vault(with_plate(), () => {
    write_file("user", "assembly bed\nuse x lift at 0 0")
    draft("work", "link", [("tip at 100 0", "tip at 100.3 0")])
    other =
      each("save v user", "save v work", "release v lift spring", "remove v lift", "remove v plate")
    (first, second) = each(("remove v lift", other), (other, "remove v lift"))
    check_concurrent(first, second, reads: ["list v"])
  })
}

test "a work file that's edited while its save waits for the vault is left alone" with scenarios {
  with_vault(() => {
    draft("work", "link", [("tip at 100 0", "tip at 100.1 0")])
    holder = start_command("", program: "holder")
    wait(100ms)
    saving = start_command("save v work")
    wait(100ms)
    write_file("work", "part nut\n")
    expect holder.wait_for_exit(1m) == 0 and saving.wait_for_exit(1m) == 3
    expect text_of("work") == "part nut\n" and output_of("list v").contains("link@2")
  })
}
