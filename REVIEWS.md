# Reviews

## 2027-01-09, of a90171d

One small bug, which loses nothing. Each example starts from a vault `v` in which
examples/recliners.txt has been saved.

### What was tried
- About 118,000 random saves and previews through the built program, against a separate model. They
  had parts that become assemblies, `as`, reuse, removals, releases, old checkouts and repeats.
  Nothing panicked, every mate fitted, previews matched their saves, and no release changed.
- 1,200 saves and removals that were signaled at random moments, and 48 with a failed system call.
  Each happened whole or not at all, and running it again finished it.
- A removal racing a save that uses the item, and one file saved twice at once.
- Files and vaults reached through links, a file that's empty, cut short, doubled or read-only, odd
  notes and file names, lost output, a vault inside a vault, and the edges of tolerances and ranges.
- 20,000 mates in one assembly, and 200 parts shared by 1,000 mechanisms. Most took under 2 s.
- Not tried: power cuts, several users' permissions, and a disk that ignores case.

### Bug: a save from standard input under another name isn't refused, and never finishes

    linksave checkout v link | sed 's/at 100 /at 100.1 /' > a
    ln -s /dev/stdin s
    linksave save v s < a

- **Right answer:** exit code 2, with nothing saved. NOTES.md says that a save refuses /dev/stdin when
  it leads to a regular file, and the same link is refused when it leads to a pipe.
- **What it did:** saved link@2, printed `Saved.`, left `a` at link@1, and exited with 3. README.md
  says to run it again, which exits with 3 again. `/dev//stdin` and `/dev/./stdin` do the same.

### For the owner to decide
These were all seen. The worst is first.
1. **After a vault is put back from a backup, a save can silently undo a colleague's.** Copy `v`, save
   link@2 with its tip at 100.1, and put the copy back. A colleague saves their own link@2, with
   `note 4 mm steel`. Saving my file again, which says link@2, makes link@3 with `note 3 mm steel`,
   and gives no warning. Their design is still there as link@2. That goes against rule 5 of NOTES.md,
   but it looks just like the documented way of going back to an old design. A save that's waiting
   for its turn while the folder is swapped also says `Saved.`, and goes into the old folder.
2. **An old copy of a saved file is overwritten, though its design is no longer in the range.** This
   is the second open question in NOTES.md. Check out `link rail`, move the tip to 100.3, add a note
   to the rail, and keep a copy. Save it, and remove link-alt1. Saving the copy exits with 0, prints the
   earlier report, and puts the copy's tip back at 100. `checkout v link-alt1@1` is refused, so no
   command can get that design back. A copy of an edit that was reverted is overwritten too.
3. **Using a colleague's mechanism takes away its protection.** Check out rocker, and delete the mate
   in arm. That splits arm, since glider has it. But if the file also has `assembly showroom` with
   `use g glider at 0 0`, arm is revised and glider loses the mate. The spread only says that glider
   was updated. NOTES.md has this as a rule.
4. **A released mechanism that's removed no longer protects its parts.** This is the first open
   question. Release lift and remove it, and a tip at 100.3 becomes link@2. The release still has
   link@1, but the latest part with that number doesn't fit it.
5. **One case is slow.** Two mechanisms share a chain of parts, each mated to the next, with the first
   on a fixed anchor. I move every hole but the anchor's by 5 mm, and move my anchor to suit. The
   preview takes 0.7 s for 1,000 parts and 13 s for 4,000, where changing every diameter takes 0.1 s.
6. **One turn, written two ways, can differ by a micrometer.** With a hole at `12.345 0`, members at
   `turn 30` and `turn -330` are said to be 0.001 mm apart, so a mate `within 0` is refused.

## 2027-01-09, a second look, of 6c6a88e

Two bugs, which lose nothing and break no mate. Both need two edits that each fit alone, but not
together. The code hasn't changed since the review above. Each example starts from the same `v`.

### What was tried
- About 960,000 random previews of several edits at once, with holes along one line, against a search
  of the other ways to split them. None panicked or broke rules 2 or 7 to 9 of NOTES.md. About 1 in
  100 split more than it had to. NOTES.md allows that for edits that add up, but 14 look like bug 1.
- File modes, enforced on one user: read-only vaults and work files, a sticky vault, and umask 077.
- The order of a real save's writes and flushes, limits on file size and open files, closed standard
  streams, hard links, work files and stray files inside the vault, and files mixed from two vaults.
- Odd spellings of numbers, names that are keywords, line endings, Unicode, and a 50 MB note.
- A long history of large assemblies, and a save among busy readers.
- Still not tried: real power cuts, real second users, network disks, and a disk that ignores case.

### Bug 1: a part that fits everywhere gets a new number

    printf '%s\n' 'part pin' 'hole eye at 0 0 diameter 8' 'assembly swivel' 'use a arm at 0 0' \
      'use p pin at 0 0' 'mate a.pivot p.eye within 0.3 diameter 8 to 8.5' > s
    linksave save v s
    linksave checkout v rocker pin | sed -e 's/tip at 100 /tip at 100.15 /' \
      -e 's/front at 40 /front at 40.1 /' -e 's/link at 0 0/link at 0 0.2/' \
      -e 's/eye at 0 0/eye at 0 -0.2/' > a
    linksave save v a

- **Right answer:** `revised pin@1 -> pin@2`, with swivel updated. Link and rail together break lift,
  so both are new, and arm has to be new since it holds link. Swivel keeps arm@1, which the edited pin
  fits. That's rule 4 of NOTES.md, which also says that two edits that add up are both new "unless
  one has to for another reason". With the tip at 100.3, pin is revised.
- **What it did:** saved `new part pin@1 -> pin-alt1@1`, since `it would break swivel`. So there's a
  needless part number, and swivel doesn't get the edit.

### Bug 2: an assembly with only a new note is said to break a mate

    printf '%s\n' 'assembly sub' 'use l link at 0 0' 'use b bracket at 100 0' 'expose l.tip as x' \
      'expose b.rivet as y' 'assembly theirs' 'use s sub at 0 0' \
      'mate s.x s.y within 0.1 diameter 8 to 8.5' > s
    linksave save v s
    linksave checkout v sub | sed -e 's/tip at 100 /tip at 100.1 /' \
      -e 's/rivet at 0 /rivet at -0.1 /' -e '/^assembly sub/a note painted' > a
    linksave save v a

- **Right answer:** sub's reason is `it's shared, and would carry the changed bracket to others`, as
  it is without the note. NOTES.md says that an assembly whose own edit moves no hole "isn't said to
  break anything that a split item inside it breaks".
- **What it did:** split the right items, but gave sub the same reason as link and bracket:
  `it would break theirs: s.x and s.y are 0.2 mm apart, and may be 0.1`.

### For the owner to decide
These were all seen. The worst is first.
1. **Restoring one file from the wrong copy silently changes a release.** Copy `v` to `w`. Save
   link@2 as 4 mm steel in `v` and as 2 mm steel in `w`, and release rocker in `v`. Copy
   `w/items/link@2` over `v`'s. `recover` says that the vault is sound, and the release now has 2 mm
   steel. NOTES.md says to restore a damaged file from a backup, and such twins arise once a vault has
   been put back.
2. **Readers can keep a save waiting for as long as they go on.** With 60 runs of `parts` under
   `xargs -P3`, on the vault in case 4, a 2 s save took 31 s, and only ran after the last of them.
   With three loops of readers it waited for all of their 70 s. Its message said to
   `end the run that has it`, and spoke of WASI.
3. **Denied access exits with 3, however often it's run again.** For someone who may only read the
   vault, `save`, `release` and `remove` say `it may not be saved, so run this again`, though they
   wrote nothing. Exit code 2 would suit that. A work file that's read-only, or in a read-only folder,
   is saved to the vault and then exits with 3 on every run. So does a save in a sticky vault whose
   head is someone else's, and that stays in the journal, though readers see it.
4. **History costs more than NOTES.md suggests.** Its 0.6 s for 100,000 revisions holds for assemblies
   of one member. With 100 mechanisms of 60 members, 200 saves of a shared rivet make 20,000
   revisions and a 318 MB vault. Even checking out the rivet then takes 512 MB of memory, and loading
   takes about 1.6 s.
