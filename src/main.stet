// linksave: the command line, the work file on disk, and the messages and exit codes.
import cli
import file_changes
import io
import ./access { Setback }
import ./design { Name }
import ./history
import ./journal { Unconfirmed, Unfinished, Unwritable }
import ./plan { Refusal }
import ./report
import ./rerun { Undone }
import ./rewritable { NotRegularFile, NotRewritable }
import ./saver { BadTarget, CaseCollision, LabelTaken, Removed, StillUsed }
import ./sealed { Damaged }
import ./store { WrongFolder }
import ./vault { Vault }
import ./work_file { SyntaxError }

// Saves edited parts and assemblies without spoiling the other mechanisms that share them.
// An ITEM is a name, for its latest revision, or NAME@REVISION, or release:LABEL.
type Command =
  | init(vault: cli.File)  // make an empty vault
  | checkout(vault: cli.File, item: Targets)  // print a work file of items and all that they use
  | preview(vault: cli.File, file: cli.File)  // show what saving a work file would do
  | save(vault: cli.File, file: cli.File)  // save a work file, and bring it up to date
  | release(vault: cli.File, item: Text, label: Name)  // give a revision a label for good
  | remove(vault: cli.File, name: Name)  // take out an item that no assembly uses
  | parts(vault: cli.File, item: Text)  // print a full parts list
  | list(vault: cli.File)  // list what's in the vault
  | recover(vault: cli.File)  // finish an interrupted save, and check every file

Command is cli.Cli
type Targets = List<Text> where it.size > 0

table Exit   | code: u8 {
  refused    | 1  // The request was wrong, and nothing was saved.
  unusable   | 2  // A file or the vault couldn't be used, and nothing was saved.
  incomplete | 3  // It may have been saved, and it's safe to run the command again.
}

// The vault has the save, but the work file is as it was.
data StaleWorkFile { cause: io.Error }
data LostOutput { cause: io.Error }

// The only ways to write are the journal's, making the vault's folder, and updating the work file,
// which is rehearsed first.
claim never uses files except [
  files.read,
  io.Folder.lock,
  io.Folder.open_to_edit,
  io.Folder.open_or_create,
  journal.commit,
  journal.recover,
  rewritable.rehearse_save,
  file_changes.Snapshot.replace_if_unchanged,
]

// Nor is there a way around the store's claims.
claim never uses journal.commit except [store.create, store.write, journal.recover]
claim never uses store.write except [store.update]
claim never uses Vault.add except [store.Store.add_save, history.replay]
claim never uses Vault.add_origin except [store.Store.add_save, history.replay]
claim never uses Vault.release except [store.Store.add_release, history.replay]
claim never uses Vault.remove except [store.Store.add_removal, history.replay]

fn run(command: Command) {
  match command {
    :init(vault) => store.create(vault.path())
    :checkout(vault, targets) => print(saver.check_out(store.view(vault.path()).vault, targets))
    :preview(vault, file) => print(preview(vault.path(), file.path()))
    :save(vault, file) => save(vault.path(), file)
    :release(vault, target, label) => {
      id = store.update(vault.path(), (edit store) => saver.release(edit store, target, label))
      print("{id} is released as {label}.\n")
    }
    :remove(vault, item) => {
      store.update(vault.path(), (edit store) => saver.remove(edit store, item))
      print("{item} is removed.\n")
    }
    :parts(vault, target) => {
      contents = store.view(vault.path()).vault
      print(report.parts_list(contents, saver.find(contents, target)))
    }
    :list(vault) => print(report.catalog(store.view(vault.path()).vault))
    :recover(vault) => {
      count = store.update(vault.path(), (edit store) => store.vault.revisions.size)
      print("The vault is sound, and has {count.with_noun("revision", "revisions")}.\n")
    }
  }
}

fn preview(vault: Path, file: Path) -> Text {
  claim never uses files except [files.read, io.Folder.lock]

  text = io.read_text(file)
  var scratch = store.view(vault)
  saved = saver.save(edit scratch, text)
  if saved.status is :saved {
    saved.report + "\nThis is a preview. Nothing was saved.\n"
  } else {
    describe(saved)
  }
}

fn save(vault: Path, file: cli.File) {
  // The file is all that can ask for this save or its report again, so it's replaced last.
  claim before file_changes.Snapshot.replace_if_unchanged(_, _, _, _) {
    store.update returned _ and io.write_stdout returned _
  }

  claim before store.update(_, _) { rewritable.rehearse_save(file.path()) returned _ }

  (snapshot, text) = rewritable.read(file)
  saved = store.update(vault, (edit store) => saver.save(edit store, text))
  print(describe(saved))
  snapshot.replace_if_unchanged(file.path(), saved.work_text) catch cause {
    fail StaleWorkFile { cause }
  }
}

fn describe(saved: saver.Saved) -> Text {
  match saved.status {
    :saved => saved.report + "\nSaved.\n"
    :saved_before => saved.report + "\nThis file was saved before. Nothing more was saved.\n"
    :unchanged if saved.report.is_empty() => "There is nothing to save.\n"
    :unchanged => saved.report + "\nThere is nothing to save.\n"
  }
}

fn print(text: Str) {
  io.write_stdout(text) catch cause { fail LostOutput { cause } }
}

fn explain(refusal: Refusal) -> Text {
  match refusal {
    :name_taken(latest) => "{latest} exists already: check it out, or choose another name"
    :unknown_base(id) => "{id} isn't in this vault"
    :out_of_date(base, latest) =>
      "{base} has been changed by another save, and is now {latest}: check it out again"
    :bad_name(item, asked, problem) => "{item} can't be saved as {asked}: {problem.message}"
    :bad_structure(:unknown_item(item)) => "{item} is used, but isn't in the file or the vault"
    :bad_structure(:cycle(items)) => "an assembly contains itself: {items.join(" > ")} > {items[0]}"
    :misfits(misfits) => "your own assemblies don't fit:"
      + misfits.map(placed => "\n  in {placed.assembly}, {placed.misfit.describe()}").join("")
  }
}

fn what_changed(undone: Undone) -> Text {
  removed = undone.removed.map(item => "{item} was removed from this vault")
  (removed + undone.redesigned.map(item => "{item} has another design now")).join(", ")
}

fn main() -> u8 {
  command = cli.read<Command>("linksave") catch e { return cli.report(e) }
  run(command) catch failure {
    (exit, message): (Exit, Text) = match failure {
      SyntaxError(e) => (:refused, "line {e.line_number}: {e.message}")
      Refusal(refusal) => (:refused, explain(refusal))
      BadTarget(:unknown(target)) => (:refused, "{target} isn't in this vault")
      BadTarget(:two_revisions(a, b)) => (:refused, "{a} and {b} can't be in one work file")
      Removed(e) => (:refused, "{e.item} was removed from this vault")
      Undone(e) => (:refused, "this file was saved before, but {what_changed(e)}")
      StillUsed(e) => (:refused, "{e.item} is still used in {e.users.join(", ")}")
      LabelTaken(e) => (:refused, "{e.label} is the label of {e.id} already")
      CaseCollision(e) =>
        (:refused, "this vault's disk can't tell {e.other} from {e.item}: choose another name")
      WrongFolder(:not_a_vault) => (:unusable, "that folder isn't a vault")
      WrongFolder(:not_empty) => (:unusable, "a new vault needs an empty folder")
      Damaged(e) => (:unusable, "the vault is damaged: {e.path}: {e.problem}")
      NotRegularFile(e) =>
        (:unusable, "{e.name}: the work file must be a regular file, since a save rewrites it")
      NotRewritable(e) =>
        (:unusable, "{e.cause.unquoted()}: a save has to write this file and its folder")
      Unwritable(e) =>
        (:unusable, "{e.cause.unquoted()}: the vault can't be written, so nothing was saved")
      io.Error(e) => (:unusable, e.unquoted())
      Unconfirmed { cause } | Setback { cause } =>
        (:incomplete, "{cause.unquoted()}: it may not be saved, so run this again")
      Unfinished(e) =>
        (:incomplete, "{e.cause.unquoted()}: a change is in the journal, so run this again")
      StaleWorkFile(e) =>
        (:incomplete, "{e.cause.unquoted()}: the vault is up to date, but this file isn't")
      LostOutput(e) => (:incomplete, "{e.cause.unquoted()}: the output was lost, so run this again")
    }

    io.print_error("linksave: {message}")
    return exit.code
  }

  0
}
