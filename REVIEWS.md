# Reviews

## 2027-01-09, of a90171d

One small bug, which loses nothing. Each example starts from a vault `v` in which
examples/recliners.txt has been saved.

### What was tried
- About 118,000 random saves and previews through the built program, against a separate model. They
  had parts that become assemblies, `as`, reuse, removals, releases, old checkouts and repeats.
  Nothing panicked, every mate fitted, previews matched their saves, and no release changed.
- 1,200 saves and removals that were signaled at random moments, and 48 with a failed system call.
  Each happened whole or not at all, and running it again finished it.
- A removal racing a save that uses the item, and one file saved twice at once.
- Files and vaults reached through links, a file that's empty, cut short, doubled or read-only, odd
  notes and file names, lost output, a vault inside a vault, and the edges of tolerances and ranges.
- 20,000 mates in one assembly, and 200 parts shared by 1,000 mechanisms. Most took under 2 s.
- Not tried: power cuts, several users' permissions, and a disk that ignores case.

### Bug: a save from standard input under another name isn't refused, and never finishes

    linksave checkout v link | sed 's/at 100 /at 100.1 /' > a
    ln -s /dev/stdin s
    linksave save v s < a

- **Right answer:** exit code 2, with nothing saved. NOTES.md says that a save refuses /dev/stdin when
  it leads to a regular file, and the same link is refused when it leads to a pipe.
- **What it did:** saved link@2, printed `Saved.`, left `a` at link@1, and exited with 3. README.md
  says to run it again, which exits with 3 again. `/dev//stdin` and `/dev/./stdin` do the same.

### For the owner to decide
These were all seen. The worst is first.
1. **After a vault is put back from a backup, a save can silently undo a colleague's.** Copy `v`, save
   link@2 with its tip at 100.1, and put the copy back. A colleague saves their own link@2, with
   `note 4 mm steel`. Saving my file again, which says link@2, makes link@3 with `note 3 mm steel`,
   and gives no warning. Their design is still there as link@2. That goes against rule 5 of NOTES.md,
   but it looks just like the documented way of going back to an old design. A save that's waiting
   for its turn while the folder is swapped also says `Saved.`, and goes into the old folder.
2. **An old copy of a saved file is overwritten, though its design is no longer in the range.** This
   is the second open question in NOTES.md. Check out `link rail`, move the tip to 100.3, add a note
   to the rail, and keep a copy. Save it, and remove link-alt1. Saving the copy exits with 0, prints the
   earlier report, and puts the copy's tip back at 100. `checkout v link-alt1@1` is refused, so no
   command can get that design back. A copy of an edit that was reverted is overwritten too.
3. **Using a colleague's mechanism takes away its protection.** Check out rocker, and delete the mate
   in arm. That splits arm, since glider has it. But if the file also has `assembly showroom` with
   `use g glider at 0 0`, arm is revised and glider loses the mate. The spread only says that glider
   was updated. NOTES.md has this as a rule.
4. **A released mechanism that's removed no longer protects its parts.** This is the first open
   question. Release lift and remove it, and a tip at 100.3 becomes link@2. The release still has
   link@1, but the latest part with that number doesn't fit it.
5. **One case is slow.** Two mechanisms share a chain of parts, each mated to the next, with the first
   on a fixed anchor. I move every hole but the anchor's by 5 mm, and move my anchor to suit. The
   preview takes 0.7 s for 1,000 parts and 13 s for 4,000, where changing every diameter takes 0.1 s.
6. **One turn, written two ways, can differ by a micrometer.** With a hole at `12.345 0`, members at
   `turn 30` and `turn -330` are said to be 0.001 mm apart, so a mate `within 0` is refused.
