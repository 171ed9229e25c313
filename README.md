# linksave

One steel link may be in a dozen mechanisms. `linksave` saves a designer's edits to a shared folder,
the *vault*, after comparing hole positions and sizes with every place where each part is used.

- An edit that fits everywhere is a **revision**, and every assembly above it is updated to use it.
- An edit that would break someone else's assembly is a **new part**. Each parent that others also
  use becomes a new assembly too, so only your own mechanism gets the change.
- Two edits that each fit alone, but together break someone's mate, *clash*, and both are new. But
  if one is an assembly that has to be new anyway, because it holds a split item, the other isn't
  split for that. Where clashes depend on one another in a circle, each through an assembly that
  holds an edit of the next, only those assemblies are new.
- What others use only keeps its number if it's a drop-in replacement. It has to fit their
  assemblies as those were saved, and can't drop or loosen a mate. To make such a change for
  everyone, check out all of their mechanisms together.
- You can ask for a new item, and choose its number: `part link@1 as LK-200`. The old one keeps its
  design, and counts as someone else's, so `assembly rocker@1 as rocker-xl` starts a new mechanism.
- Items that were split from one another are a *family*. If yours has the design already, that item
  is **reused**, and no new one is made unless you ask for a free name.
- An edit that doesn't fit your own assemblies, which are those in your file and everything inside
  them, is refused.
- An item that no assembly uses can be **removed**, with `linksave remove VAULT NAME`. Its members
  stay, and it no longer holds back edits to them. It can't be brought back, and its name is never
  given out again. A release that has it still works, by its label.

## Try it

    stet release -o out/linksave
    PATH=$PWD/out:$PATH
    mkdir -p tmp/demo && cp examples/recliners.txt tmp/demo/range.txt && cd tmp/demo

    linksave init vault
    linksave save vault range.txt
    linksave release vault rocker spring
    linksave checkout vault rocker > rocker.txt
    sed -i 's/tip at 100 /tip at 100.3 /' rocker.txt    # 100.1 would be a plain revision
    linksave preview vault rocker.txt
    linksave save vault rocker.txt
    linksave parts vault release:spring                 # still has link@1

The preview and the save both print the spread, and then each parts list that changes:

    Spread
      new part      link@1 -> link-alt1@1
                    it would break lift: link.tip and base.front are 0.3 mm apart, and may be 0.2
                    link stays in arm, lift
      new assembly  arm@1 -> arm-alt1@1
                    it's shared, and would carry the changed link to others
                    arm stays in glider
      updated       rocker@1 -> rocker@2

    Parts list of arm-alt1@1
         1  bracket@1
      -  1  link@1
      +  1  link-alt1@1
    ...

A save rewrites your file with its new names and revisions, so you can go on editing it. That has to
be a regular file or a link to one, though `preview` also reads a pipe. An old copy of a saved file
isn't saved twice. If what it saved has since been removed or redesigned, it's refused and left
alone.

`linksave list vault` shows what's used where, and what each new item was split from. After a crash,
the next command that writes finishes the save from the journal, and `linksave recover vault` does
just that. To share a vault, make its folder setgid for your group, and work with umask 002. Upgrade
everyone together, since an earlier build can't read a vault once this one has changed it.

A file that's restored from a copy of the vault that has gone its own way is damage. Every command
names it and exits with 2, until you restore the right one. These swaps can't be detected:
- One among the files that earlier builds wrote. Their vaults still open and take saves, but only
  what's written from now on is protected, so even a new release isn't if it has an older revision.
- A whole vault that's put back, or every file in which two copies differ.
- A forgery that rewrites the checksums in all the later records and the head as well.

The exit code is 1 if the request was refused, and 2 for a bad command line or a file or vault that
can't be used. That includes one that you may not write, which is named, and then nothing is saved.
It's 3 if a write failed and the change may have been saved: run the command again.

## The work file

    part NAME[@REVISION [as NAME]]
      hole NAME at X Y diameter SIZE

    assembly NAME[@REVISION [as NAME]]
      use MEMBER ITEM at X Y [turn DEGREES] [flipped]
      mate MEMBER.HOLE MEMBER.HOLE within DISTANCE diameter SIZE to SIZE
      expose MEMBER.HOLE as NAME

`@REVISION` is the revision that you started from, so leave it alone, and leave it off a new item.
`as` takes a free name, or that of an item in the family with the same design. Leave the old name in
your `use` lines, and the save rewrites them.
Either kind may have `note TEXT` lines, which are saved with it. Lengths are in millimeters, with up
to three decimals. A member is flipped over its x axis, turned counterclockwise, and then moved. Two
holes mate if their centers are within the distance and both diameters are in the range. `expose`
lets the assembly's own users mate a member's hole.

## How sure it is

Each command first *loads* the vault into memory. On disk, a vault has a file for each revision, a
*record* of each save, release and removal, and a *head* that counts the records. The head has the
checksum of the last record, and each record has those of its revisions and of the record before it.
New files go into a *journal* first, so that an interrupted write can be finished.

**Proved**

These rules are about a loaded vault, and the order of the program's writes. That files read back as
they were written, that they survive a crash, and what the commands print are only tested.
- No revision or release is ever changed or deleted, and a release keeps the same revisions inside it,
  at every depth. Finding the revision that you name on the command line is only tested.
- Until an item is removed, its latest revision exists, and is its highest.
- The vault accepts a removal just when it has the item, and no assembly's latest revision uses it.
  That changes no revision, release or origin, and no other item's revision number. A `remove` that's
  refused or repeated changes nothing, and one that succeeds has removed your item. That the command
  refuses nothing else, and removes nothing else, is only tested.
- A removed item stays removed, gets no new revision, and isn't in any assembly's latest revision.
- A save, a release or a removal gives the journal every revision that it added, its record and the
  new head. None of those takes the file name of an earlier revision or record.
- The whole journal is flushed to the disk before any other file is written. It's only deleted once
  each of its files has been written in full and flushed. A journal that was left behind is finished
  after the vault has loaded, and before anything new is written.
- `init` only succeeds once it has loaded a vault or made one. In an existing vault, it saves nothing
  but the journal that's there. Telling a vault from another folder, and what a new one holds, are
  only tested.
- A save only opens the vault once a rehearsal of rewriting your file has passed. Which obstacles
  that finds, and that it leaves the file as it was, are only tested.
- Your file is only rewritten once the vault is up to date and the output has been written.
- A design in your file only counts as an edit if the one that you started from is still the latest.
  A heading with `as` is left to the checks below.
- A file is only passed over as saved before if each of its edits is the latest design of its item,
  under the names that the earlier save gave. What the file is rewritten to is only tested.
- A preview writes no file.

**Checked on every save and every load**
- Every revision that an assembly uses exists, and every mate is within its tolerance. It's proved
  that no revision gets into a loaded vault without this check, and that the comparison is exact.
  Working out where a hole lies once its member is moved, turned or flipped is only tested.
- The latest revision of every assembly uses the latest revisions of its members. It's proved that
  this check can't be skipped.
- Every file that's loaded has the right checksum, and the head accounts for every revision and
  record. Each revision and record is the one whose checksum was noted when it was saved. Those
  checks are only tested, with random mixes of two copies that have diverged.

**Checked on every save**

It's proved that nothing is saved without passing these checks. Only a bug could fail the first
five, and then the program stops before it writes the save. It's only tested that fair saves pass,
and that the checks rightly work out which design you started from, and which items are one family.
- An item that isn't yours keeps its design, and has no item that this save split off inside it, at
  any depth. It only has a reused item where it had that item before. The item that a split leaves
  behind isn't yours, and nor does reusing an item make it yours.
- An assembly that's inside someone else's, both before the save and after it, keeps each of its
  mates, at least as tight. It's proved that such a mate accepts no holes that the old one refused.
- A design is only replaced by one in your file that started from it, apart from members taking
  their new names. Each of your edits is saved as you drew it, and none clashes with a colleague's.
  That's also checked before you're told that there's nothing to save. Reading your file, and what
  it's rewritten to, are only tested.
- A reused item is in the split item's family, and has the design that you drew. A heading with `as`
  gets the name that it asks for. These too are checked when there's nothing to save.
- A name that the save makes up is for a design that no other item of its family has. Removed items
  don't count.
- No file that's about to be written exists already, except the head. A release and a removal check
  this too.

**What those rules don't cover**
- Everything that your file uses counts as yours, even a colleague's mechanism that you never checked
  out. So your save may change that mechanism, or drop a mate inside it.
- What you started from is known only by the number in your heading. If a vault is put back from an
  older backup, check your files out again, or a save may undo a colleague's without warning.

**Only tested**
- The choice between a revision and a new part, including that an edit only reaches others if it
  fits in place of the revision before it, that a harmless edit beside a breaking one keeps its
  number, and which saves from an old checkout are refused. There are examples, and a slow model on
  random product ranges, with quarter turns, flips, diameters, removed holes, added items and up to
  three designers. Clashes that depend on one another have random ranges of their own.
- The reasons that are given, including that a note doesn't change them.
- Which of several items is reused, which names `as` refuses, and the origins that `list` shows. The
  slow model also asks for names and copies designs within a family, and runs each save twice.
- That commands and files which name a removed item are refused, and that saves don't reuse it, take
  its name or hold back an edit for it. The slow model also removes items between saves.
- Which files count as saved before, and which items are named when one is refused. The slow model
  saves old copies again after every turn.
- The refusal of names that a disk can't tell apart.
- That a save or a removal happens whole or not at all, and that a release reads back from disk: with
  simulated kills, power cuts and disk faults at each file operation, and for a save with real kills.
- That denied access exits with 2 and changes nothing, for every mix of read-only files and folders,
  and on the real system for sticky folders too. A work file that's a link to someone else's file in
  a sticky folder is only found out after the save, which exits with 3.
- That runs take turns, that a preview matches its save, the exit codes, the work file's format,
  and that a save refuses a pipe.
