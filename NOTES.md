# Notes

## Open questions
None.

## What must always hold
1. A released mechanism always resolves to exactly the part revisions it was released with. A release
   made in a new vault gives exactly the designs that were released, or the damage is reported.
2. An edit that breaks a mating hole's tolerance never reaches another assembly.
3. After recovery, no assembly refers to a missing or half-saved part. A save happens whole or not
   at all.
4. An edit that fits everywhere, and breaks no other rule here, keeps its part number, and reaches
   every assembly that uses it.
5. My save never silently undoes a colleague's.
6. A preview changes nothing, and shows what the save would do.
7. In an assembly that someone else's mechanism still uses, my save never drops or loosens a mate.
8. An item that I edited only reaches someone else's mechanism if it fits in place of the revision
   before it.
9. My save never puts an item that it splits off or reuses into someone else's mechanism.
10. A save never makes up a name for a design that its family already has, and an item that it reuses
    has exactly the design that I drew.
11. A removed item never comes back under Items, or into an assembly that I save, and removing it
    changes no other item's design or revision number.
12. A save never wipes from my file an edit that the range doesn't have.
13. A save that plainly can't rewrite my file saves nothing.

## Other rules
- **Where an edit has to fit.** It's compared with the latest revision of each assembly, including
  the old one that a split leaves behind. Releases and removed assemblies don't count. Removing a
  hole that an assembly mates or exposes breaks it, and a hole that nothing mates may move freely.
- **Fitting in place of the old revision.** An edited item is tried alone, with the edits inside it,
  in the saved designs of the assemblies above it that others would still use. Edits beside it or
  above it can't make up for a misfit there. An edit inside it applies wherever that item is used.
- **Keeping a mate.** The edited design needs one between the same two ends, in either order, whose
  distance is no greater and whose diameter range lies within the old one. So removing or renaming a
  mated member drops its mates.
- **What's shared.** A subassembly isn't shared in the save that first gives it to others, so you may
  loosen your own and put it into a shared one at once. An item that nobody else uses once the save
  is done keeps its number. If a shared assembly would have brought its breaking edit back to them,
  that assembly is the one that's new.
- **Shared holders.** A shared subassembly is split if it would take in an item that the same save
  split off or reused. That holds even if it would fit, you used the item by name, or the split leads
  to another item being reused instead. It may keep one where it had it already. To roll the item
  out, edit the shared subassembly in a later save.
- **Clashes.** Both edits in a clash are split, with these exceptions:
  - If one has to be split for another reason, the clash doesn't split the other. That includes an
    assembly that's *new anyway*, because it holds a split item or would bring others a reused one.
    It isn't new anyway if that item is in the same clash, or only breaks the old design that the
    clash leaves behind.
  - If one edit is inside the other, and withdrawing the outer one is enough, only that is split.
  - If clashes depend on one another in a circle, each through an assembly that holds an edit of the
    next, only those assemblies are split.
- **Reasons.** `you asked for it` takes the place of any other reason. Next comes the first mate
  that's lost, which is named as it was saved. An assembly whose own edit moves no hole is said to
  carry a split item that's inside it, as if it weren't edited. It's only said to break something if
  it's no replacement because of edits inside it that all keep their numbers.
- **New names.** A new item starts at revision 1. Without `as`, it's named NAME-alt1, NAME-alt2 and
  so on, avoiding the names that you ask for.
- **`as`** always splits its item, and the old one counts as someone else's even if nothing uses it.
  A free name always makes a new item. It's refused if the heading has no revision, or the name is
  the item's own, or is asked for twice, even to reuse that item. A name that's taken in the vault or
  the file is refused too, unless it's that of a relative with the same design.
- **Families** are joined by splits, in either direction and at any remove, and not by names. A
  removed item leaves its family, and the rest stay joined. So it's never reused, and its design may
  be made again under a new name.
- **The same design.** Designs are the same if saving one over the other would be no edit, once
  members have their new names. So notes count, and so does the order of mates, but not that of holes
  or members.
- **Reuse.** A split reuses the first item of its family, in `list`'s order, that will have the same
  design once the save is done. That may be one that the save revises or makes, or the split item
  itself. Of splits that come out alike, the first in that order makes the new item and is its
  origin, and the others reuse it.
- **Reports.** A save's parts lists show direct members. Being reused gives an item no revision and
  no parts list, and its row comes where a new item of that name would. An assembly that reuse leaves
  as it was gets no revision either. If nothing is left to write, the spread is printed, and then
  `There is nothing to save.`
- **Conflicts.** A save is refused if a colleague has changed a design that you edited, unless your
  edit is just what they saved, or has changed which items an assembly in your file uses. A heading
  with `as` counts as an edit. Their other changes are merged, and appear in your file.
- **Going back.** To go back to an old design, check it out, and change its heading to the latest
  revision.
- **Files saved before.** A file counts as saved before if it's byte for byte the same as one saved
  earlier, and then the earlier report is printed.
  - If all of its headings still name the latest revisions, it's judged afresh. It only counts if the
    items that it made or reused haven't changed or been removed, and either it would split the same
    items again, or that save updated an assembly that the file leaves out.
  - One that counts is refused if an item whose design that save changed, made or reused has been
    removed or has another design now. So is one with an edit that a colleague had saved first, and
    that has changed since. Those items are named. Newer revisions of an assembly's members aren't
    another design.
- **Rewriting your file.** Every save brings it up to the latest revisions, even if there's nothing
  to save. So before it opens the vault, a save exits with 2 for a pipe, a socket, a device, a file
  that's read-only or in a read-only folder, and /dev/stdin or /dev/fd/N, whatever they lead to. If
  the file is edited during the save, or the report can't be printed, the file is left alone, and the
  exit code is 3.
- **Denied access.** A command that has to write to the vault, even just to finish a journal, exits
  with 2 if it may not write the vault's folder, a subfolder that it needs, or the head. One that has
  nothing to write still succeeds. A full or failing disk exits with 3.
- **Removal.** Only a use in an assembly's latest revision stops it, and removing an item again
  changes nothing. A removed assembly is no longer updated.
  - `checkout`, `parts` and `release` refuse a removed item's name, with any revision. A file is
    refused if it has that name in a heading, even after `as`, or as the item of a `use`. That comes
    before any other refusal but a syntax error, even for a file that was saved before. If that save
    has been undone as well, one message says both.
  - Its revisions stay, so `recover` counts them. A release or an old revision that has one inside it
    can still be listed, checked out and released, and `list` keeps the row of its own release.
- **Labels.** A label is unique in its vault and never moves. Any revision can be released.
- **Limits of a design.** Parts are flat. Names are case-sensitive, and are up to 200 of A-Z, a-z,
  0-9, _ and -, with no - in front. Lengths are up to a kilometer, and turns up to 360 degrees either
  way. If the vault's disk ignores case, a new item is refused if its name differs from another's
  only in case, even a removed one's.
- **Damage.** Every command checks the whole history, and follows no link inside the vault. A journal
  isn't finished while the vault is damaged.
  - A revision or a record that isn't the one that this vault saved is named along with the file that
    vouches for another. A head from another copy shows as a wrong last record.
  - A journal that would replace a whole revision or record with another is damage.
  - So is a revision or a record that the head doesn't account for, as after a partial restore.
    Restore the newer head and records, or move that file away.
- **Readers.** Commands that only read see a save that's still in the journal, and don't finish it.
