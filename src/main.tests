// Runs the real main on a simulated machine, for the tests in commands/.
import tasks
import server/scenarios { CommandResult, main_host, read_file, run_command, write_file }
import ./helpers { Edit, edited, with_edits }
import ./recliners { recliners }

// Runs a scene on a machine that has these files.
pub fn on_machine(files: [(Str, [u8])] = [], scene: fn()) {
  scenarios.run(main, autostart: false, files: files, other_programs: hold_vault, scene)
}

// Runs a scene on a machine with a range saved in the vault v.
pub fn with_vault(range: Str = recliners, scene: fn()) {
  on_machine([("range", range)], () => {
    expect output_of("init v") == ""
    expect output_of("save v range").ends_with("\nSaved.\n")
    scene()
  })
}

// Another program on the machine, which keeps the vault locked for a second.
fn hold_vault(_name: Str) -> u8 {
  _lock = io.lock("v/") catch _ { return 1 }
  _ = tasks.sleep(1s)
  0
}

pub fn output_of(command: Str) -> Text {
  ending = run_command(command)
  expect ending.stderr == "" and ending.exit_code == 0
  ending.stdout
}

pub fn error(exit_code: Int, message: Str) -> CommandResult {
  CommandResult { exit_code, stderr: "linksave: {message}\n" }
}

pub fn text_of(file: Str) -> Text { read_file(file) else panic("{file} is missing") }

// Checks the items out of the vault v into a file, with the edits made.
pub fn draft(file: Str, items: Str, edits: [Edit]) {
  write_file(file, with_edits(output_of("checkout v {items}"), edits))
}

// Runs a command on a disk that lets `count` changes through, and fails the next.
pub fn run_with_fault(command: Str, count: Int) -> CommandResult {
  main_host().edit_disk(disk => { disk.failing_changes = [count] })
  ending = run_command(command)
  main_host().edit_disk(disk => { disk.failing_changes = [] })
  ending
}

// The commands that show whether a save has happened.
pub const state: List<Text> = ["list v", "checkout v rocker glider lift"]

// The rocker and the glider are each about to get the same longer link.
pub fn draft_twins(heading: Str) {
  for item in ["rocker", "glider"] {
    draft(item, item, [("tip at 100 0", "tip at 100.3 0")])
    write_file(item, edited(text_of(item), "link@1", heading))
  }
}
