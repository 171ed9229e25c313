# Notes

## Open questions
None.

## What must always hold
1. A released mechanism always resolves to exactly the part revisions it was released with.
2. An edit that breaks a mating hole's tolerance never reaches another assembly.
3. After recovery, no assembly refers to a missing or half-saved part. A save happens whole or not
   at all.
4. An edit that fits everywhere, and breaks no other rule here, keeps its part number, and reaches
   every assembly that uses it.
5. My save never silently undoes a colleague's.
6. A preview changes nothing, and shows what the save would do.
7. In an assembly that someone else's mechanism still uses, my save never drops or loosens a mate.
8. An item that I edited only reaches someone else's mechanism if it fits in place of the revision
   before it.
9. My save never puts an item that it splits off or reuses into someone else's mechanism.
10. A save never makes up a name for a design that its family already has.
11. A reused item has exactly the design that I drew.
12. A removed item never comes back under Items, or into an assembly that I save.
13. Removing an item changes no other item's design or revision number.
14. A save never wipes from my file an edit that the range doesn't have.
15. A release made in a new vault gives exactly the designs that were released, or the damage is
    reported.
16. A save that plainly can't rewrite my file saves nothing.

## Other rules
- Whatever your file uses is yours: "your own" items are those in the work file, and everything
  inside them, even a mechanism that you never checked out. Check several mechanisms out together to
  give all of them a breaking edit.
- Releases aren't places where a part is used. An edit is compared with the latest revision of each
  assembly.
- A shared subassembly never takes in a part that the same save split off or reused, even if it would
  fit. It may keep one where it had it already. Otherwise it's split, even if that leads to another
  item being reused instead, and even if you edited it to use that part by name. To roll the part
  out, edit the shared one to use it in a later save.
- A subassembly isn't shared in the save that first gives it to others, since they have no old one to
  keep. So you may loosen your own subassembly and put it into a shared one at once.
- Parts are flat: a hole has an x, a y and a diameter.
- A saved mate is kept if the edited design has one between the same two ends, in either order, whose
  distance is no greater and whose diameter range lies within the old one. So removing or renaming a
  mated member drops its mates. The first mate that's lost is named as it was saved, in place of any
  other reason.
- To fit in place of its old revision, an edited item is tried alone, with the edits inside it, in the
  saved designs of the assemblies above it that others would still use. Edits beside it or above it
  can't make up for a misfit there. An edit inside it applies wherever that inner item is used.
- An assembly whose own edit moves no hole isn't said to break anything that a split item inside it
  breaks. It's said to carry that item, as it would be if it weren't edited. It's only said to break
  something if it's no replacement because of edits inside it that all keep their numbers.
- An item that nobody else uses once the save is done keeps its number. If a shared assembly would
  have brought its breaking edit back to them, that assembly is the one that's new.
- If edits at the two ends of someone's mate each fit alone but together break it, both become new
  parts, unless one has to for another reason. If one edit is inside the other, and withdrawing the
  outer one is enough, only that one does.
- So an edit isn't split for clashing with an edited assembly that has to be new anyway, because it
  holds a split item or would bring others a reused one. It isn't new anyway if that item is in the
  same clash, or only breaks the old design that the clash leaves behind.
- An edit also has to fit the old assembly that's left behind when that assembly is split.
- Removing a hole that an assembly mates or exposes breaks it. A hole that nothing mates may move
  freely.
- Unless you name it with `as`, a new part is named NAME-alt1, NAME-alt2 and so on, avoiding the names
  that you ask for. It starts at revision 1. A removed item's name is never given out again.
- A heading with `as` is always split, and its reason is `you asked for it`, in place of any other.
  The old item keeps its design, and counts as someone else's even if nothing uses it.
- `as` is refused if the heading has no revision, or the name is the item's own, is asked for twice,
  or is taken in the vault or the file. But it reuses another item of the family that has the same
  design. With a free name it always makes a new item. Two headings can't ask for one name, even to
  reuse that item.
- An item's family is itself and all that are joined to it by splits, in either direction and at any
  remove, whichever build made them. Names don't decide it. A removed item leaves its family, and
  the rest stay joined. So it's never reused, and its design may be made again under a new name.
- A split reuses the first item of its family, in `list`'s order, that will have the same design once
  the save is done. That may be one that the save revises or makes, or even the split item itself.
- Designs are the same if saving one over the other would be no edit, once members have their new
  names. So notes count, and so does the order of mates, but not that of holes or members.
- Of splits that come out alike, the first in `list`'s order makes the new item and is its origin. The
  others are shown as reusing it.
- Being reused gives an item no revision and no parts list, and its row comes where a new item of
  that name would. An assembly that reuse leaves as it was gets no revision either. If nothing is
  left to write, the spread is printed, and then `There is nothing to save.`
- A save is refused if a colleague has changed a design that you edited, or has changed which items
  an assembly in your file uses. Their other changes are merged, and appear in your file. A heading
  with `as` counts as an edit. Like any edit, it's accepted if it's just what the colleague saved.
- A file that's byte for byte the same as one saved earlier isn't saved again. The earlier report is
  printed. But if all of its headings still name the latest revisions, it's judged afresh, and is
  only passed over if it would split the same items again, and the items that it made or reused
  haven't changed. If that save updated an assembly that the file leaves out, it's enough that those
  items haven't changed. Being removed counts as a change.
- A file that counts as saved before is refused, and left alone, if an item whose design that save
  changed, made or reused has been removed or has another design now. Those items are named. Newer
  revisions of an assembly's members aren't another design. Because of rule 14, the same goes for an
  edit in the file that a colleague had saved first.
- Every save brings the work file up to the latest revisions, even if there's nothing to save. If
  the file is edited during the save, or the report can't be printed, the file is left alone, and
  the exit code is 3.
- A save refuses a pipe, a socket or a device with exit code 2, before it opens the vault. It also
  refuses /dev/stdin and /dev/fd/N when they lead to a regular file, since it can't rewrite those.
  The same goes for a file that's read-only or in a read-only folder, even with nothing to save.
- A command that has to write to the vault, even just to finish a journal, exits with 2 if it may
  not write the vault's folder, a subfolder that it needs, or the head. It names that place, and
  writes nothing. One that has nothing to write still succeeds. A full or failing disk exits with 3.
- To go back to an old design, check it out, and change its heading to the latest revision.
- An item can only be removed if no assembly's latest revision uses it. Old revisions, releases and
  removed assemblies don't count. Removing it again changes nothing.
- A removed item isn't a place where its members are used, so it holds back no edit and isn't updated.
- `checkout`, `parts` and `release` refuse a removed item's name, with any revision. A file is
  refused if it has that name in a heading, even after `as`, or as the item of a `use`. That comes
  before any other refusal but a syntax error, and holds even for a file that was saved before. If
  that save has been undone as well, one message says both.
- A release outlives its mechanism's removal: `list` keeps its row, and `release:LABEL` still works.
- No revision is ever deleted, so `recover` counts a removed item's too. A release or an old revision
  that has one inside it can still be listed, checked out and released.
- A label is unique in its vault and never moves. Any revision can be released.
- A save's parts lists show direct members. `parts` gives totals at every depth.
- Names are case-sensitive, and are up to 200 of A-Z, a-z, 0-9, _ and -, with no - in front. Lengths
  are up to a kilometer, and turns up to 360 degrees either way. A turned hole is rounded to a
  micrometer at each level.
- If the vault's disk ignores case, a new item is refused if its name differs from another's only
  in case, even a removed one's.
- Every command checks the whole history, which takes about 0.7 s for each 100,000 small revisions,
  and longer for large assemblies.
- One missing or damaged file stops every command on that vault, and is named. Restore it from a
  backup. Links inside a vault aren't followed.
- A revision or a record that isn't the one that this vault saved is damage, and is named along with
  the file that vouches for another. A head from another copy shows as a wrong last record. A
  journal that would replace a whole revision or record with another is damage too.
- A revision's or a change's file that the head doesn't account for, as after a partial restore, is
  damage too. Restore the newer head and changes, or move that file away. A journal isn't finished
  while the vault is damaged.
- Commands that only read see a save that's still in the journal, and don't finish it.
