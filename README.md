# linksave

`linksave` is for designers who share parts. One steel link may be in a dozen recliner mechanisms, so
a change that suits one of them can spoil the others.

It keeps everyone's parts and assemblies in a shared folder, the *vault*. You check some out into a
text file, edit that, and save it. The save compares hole positions and sizes with every place where
each part is used. An edit that fits everywhere becomes a new *revision*, which every user of the part
gets. An edit that would break someone else's assembly becomes a *new part*, which only you get.

## Try it

Run these commands from the top of this project. The first builds the program, in a few minutes.

    stet release -o out/linksave
    PATH=$PWD/out:$PATH
    mkdir -p tmp/demo && cp examples/recliners.txt tmp/demo/range.txt && cd tmp/demo

The example has three mechanisms, a rocker, a glider and a lift, which all use the same link. Put
them in a vault, and release the rocker under the label `spring`. Then lengthen its link by 0.3 mm.

    linksave init vault
    linksave save vault range.txt
    linksave release vault rocker spring
    linksave checkout vault rocker > rocker.txt
    sed -i 's/tip at 100 /tip at 100.3 /' rocker.txt
    linksave save vault rocker.txt

That's too long for the lift, so the rocker gets a link of its own, in an arm of its own. A link of
100.1 mm would have been a plain revision. The last command prints this:

    Spread
      new part      link@1 -> link-alt1@1
                    it would break lift: link.tip and base.front are 0.3 mm apart, and may be 0.2
                    link stays in arm, lift
      new assembly  arm@1 -> arm-alt1@1
                    it's shared, and would carry the changed link to others
                    arm stays in glider
      updated       rocker@1 -> rocker@2

    Parts list of arm-alt1@1
         1  bracket@1
      -  1  link@1
      +  1  link-alt1@1

    Parts list of rocker@2
      -  1  arm@1
      +  1  arm-alt1@1
         1  rail@1

    Saved.

The save also rewrites rocker.txt with the new names and revisions, so you can go on editing it. The
release is as it was, and `linksave parts vault release:spring` still lists link@1.

## The commands

An *item* is a part or an assembly. ITEM is its name, or NAME@REVISION, or release:LABEL.

| Command | What it does |
|-|-|
| `init VAULT` | Makes an empty vault. |
| `checkout VAULT ITEM...` | Prints a work file of those items and all that they use. |
| `preview VAULT FILE` | Shows what saving a work file would do. |
| `save VAULT FILE` | Saves a work file, and brings it up to date. |
| `release VAULT ITEM LABEL` | Gives a revision a label for good. |
| `parts VAULT ITEM` | Prints a parts list, with the totals at every depth. |
| `list VAULT` | Shows what's used where, what each new item came from, and the releases. |
| `remove VAULT NAME` | Takes out an item that no assembly uses. |
| `recover VAULT` | Finishes an interrupted save, and checks every file. |

The exit code is 1 if the request was refused, and 2 for a bad command line or a file or vault that
can't be used. That includes one that you may not write, which is named, and then nothing is saved.
It's 3 if a write failed and the change may have been saved, so run the command again.

## The work file

    part NAME[@REVISION [as NAME]]
      hole NAME at X Y diameter SIZE

    assembly NAME[@REVISION [as NAME]]
      use MEMBER ITEM at X Y [turn DEGREES] [flipped]
      mate MEMBER.HOLE MEMBER.HOLE within DISTANCE diameter SIZE to SIZE
      expose MEMBER.HOLE as NAME

`@REVISION` is the revision that you started from, so leave it alone, and leave it off a new item.
Either kind may have `note TEXT` lines, which are saved with it. Lengths are in millimeters, with up
to three decimals. A member is flipped over its x axis, turned counterclockwise, and then moved. Two
holes mate if their centers are within the distance and both diameters are in the range. `expose`
lets the assembly's own users mate a member's hole.

## What a save decides

Your own items are those in your file, and everything inside them. An edit that doesn't fit those is
refused, and so is one that *conflicts* with a colleague's edit of the same item.

- An item that others use only keeps its number if it's a drop-in replacement. It has to fit their
  assemblies as those were saved, and can't drop or loosen a mate. To make any other change for
  everyone, check out all of their mechanisms together.
- Otherwise it's *split*: you get a new item, and the others keep the old one. Each assembly above it
  that others also use is split too.
- Two edits *clash* if each fits alone, but together they break someone's mate. Usually both are split.
- You can ask for a split, and choose the name, as in `part link@1 as LK-200`. Leave the old name in
  your `use` lines, and the save rewrites them. The old item keeps its design, so
  `assembly rocker@1 as rocker-xl` starts a new mechanism.
- Items that were split from one another are a *family*. If one of them has your design already, it's
  *reused*, and no new item is made unless you ask for a free name.
- An old copy of a saved file isn't saved twice. If what it saved has since been removed or
  redesigned, it's refused and left alone.
- A removed item no longer holds back edits to its members, which stay. It can't be brought back, and
  its name is never given out again. A release that has it still works, by its label.

NOTES.md has the finer rules.

## Looking after a vault

To share a vault, make its folder setgid for your group, and work with umask 002.

A vault has a file for each revision, a *record* of each save, release and removal, and a *head* that
counts the records. Checksums tie them together. New files go into a *journal* first, so after a
crash, the next command that writes finishes the save.

A file that's missing, altered, or restored from a copy of the vault that has gone its own way is
damage. Every command names it and exits with 2, until you restore the right one from a backup.

## Limits

- Everything that your file uses counts as yours, even a colleague's mechanism that you never checked
  out. So your save may change that mechanism, or drop a mate inside it.
- What you started from is known only by the number in your heading. If a vault is put back from an
  older backup, check your files out again, or a save may undo a colleague's without warning.
- Three kinds of swapped files can't be detected:
  - One is a swap among the files that earlier builds wrote. Their vaults still open and take saves,
    but only newer files are protected, so even a new release isn't if it has an older revision.
  - Another is a whole vault that's put back, or every file in which two copies differ.
  - The third is a forgery that also rewrites the checksums in all the later records and the head.
- An earlier build can't read a vault once this one has changed it, so upgrade everyone together.
- The file that you save has to be a regular file or a link to one, though `preview` also reads a
  pipe. A link to someone else's file in a sticky folder is only found out after the save, which
  exits with 3.
- Readers that keep overlapping can keep a save waiting, for as long as they go on.
- Every command loads the whole history, which takes about 0.7 s for each 100,000 small revisions. A
  long history of large assemblies takes much disk and memory, and slows every command. In one trial,
  20,000 revisions of 60 members took 318 MB of disk, 512 MB of memory and 1.6 s to load.
- A chain of thousands of parts that each break the next takes seconds: about 13 for 4,000 parts.
- A turned hole is rounded to a micrometer at each level. So one turn written in two ways, such as 30
  and -330, can differ by a micrometer, which a mate `within 0` refuses.

## What is proved, and what is only tested

**These rules are proved,** about a vault once it's loaded and about the order of the program's writes.
- No revision or release is ever changed or deleted, and a release keeps the same revisions inside it,
  at every depth.
- An item is only removed if no assembly's latest revision uses it. It then stays removed, and no
  assembly's latest revision ever has it.
- The files of a save, a release or a removal all go into the journal, which is flushed to the disk
  before any of them is written. It's only deleted once they've all been written and flushed.
- Your file is only rewritten once the vault is up to date and the report has been written. It's only
  passed over as saved before if each of its edits is the latest design of the item that it became.
- A preview writes no file.

**These rules are checked on every save.** It's proved that nothing is saved without passing the
checks. Only a bug could fail one, and then the program stops before it writes the save.
- Every revision that an assembly uses exists, every mate is within its tolerance, and each assembly's
  latest revision uses its members' latest. Loading a vault checks this too.
- An item that isn't yours keeps its design, and gains no item that the save split off or reused.
- An assembly that's inside someone else's, both before the save and after it, keeps each of its
  mates, at least as tight.
- Each of your edits is saved as you drew it, under any name that you asked for, and none conflicts
  with a colleague's. A design is only replaced by one that started from it, apart from members
  taking their new names.
- A reused item is in the family and has your design, and no name is made up for a design that the
  family already has.

**Everything else is only tested,** by examples, by a slow model on random product ranges, and on
simulated and real disks. That includes these things:
- What the checks rely on: reading your file, and working out where a moved or turned hole lies, which
  design you started from, and which items are one family.
- The choice between a revision and a new part, including that an edit only reaches others if it fits
  in place of the old revision, and that fair saves are accepted.
- Which item is reused, which files count as saved before, and which requests are refused.
- That files read back as they were written, and that damage is found.
- That a change happens whole or not at all, through simulated kills, power cuts and disk faults, and
  for a save through real kills too.
- That runs take turns, that denied access changes nothing, and that a preview matches its save.
- Which revision a command's ITEM finds, what's printed, what your file is rewritten to, and the exit
  codes.
