# Notes

## Open questions
- **Do released mechanisms count as places where a part is used?** Here they don't. A release keeps
  its own revisions, so an edit is compared with the latest revision of each assembly.
- **Is an edit compatible if its mate is edited to suit it in the same save?** Here it is, provided
  that every assembly still fits afterward. So two revisions of a part may not be interchangeable
  as spares. For the same reason, loosening a tolerance in a shared assembly is an ordinary revision.
- **May a shared subassembly take in a new part that was split off, if it would still fit
  everywhere?** Here it may not, since the breaking edit would then reach other mechanisms. It
  becomes a new assembly too. To roll the new part out, edit the shared one to use it.
- **Are parts flat?** Here they are: a hole has an x, a y and a diameter.

## What must always hold
1. A released mechanism always resolves to exactly the part revisions it was released with.
2. An edit that breaks a mating hole's tolerance never reaches another assembly.
3. After recovery, no assembly refers to a missing or half-saved part. A save happens whole or not
   at all.
4. An edit that fits everywhere keeps its part number, and reaches every assembly that uses it.
5. My save never silently undoes a colleague's.
6. A preview changes nothing, and shows what the save would do.
