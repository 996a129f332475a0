# Notes

## Rules that must always hold
1. A long container counts as one box and one lift.
2. No lifting list moves a box while another rests on it or a closed hatch covers it, and no cover is
   opened while a box stands on it. That goes for a crane's list too, followed by itself.
3. A port's list reaches all of its cargo, and moves nothing that isn't in the way. A crane's list
   reaches all of that cargo that's in its bays, and has no lift that the port's list doesn't have.
4. If two cranes with no bay in common have the same lift, both lines say "shared".
5. A list's heading says "provisional" just when its port isn't the plan's first.
6. In a plan with no problems, a long box that's lifted aside is marked as needing a new slot exactly
   when the boxes that stay under it would leave it uneven.
7. A return list never sets a box down unsupported, or under a box or a closed cover, and closes every
   opened cover before anything stands on it.
8. The departure plan is just what the lifting list and the return list leave on board, and has no
   problems. Every box that isn't discharged is either in it once, with its number, length and port, or
   reported as having no slot.
9. Unmatched halves, unsupported boxes and covers that overlap are always reported, and no report of an
   overlap is false.
10. The new reader finds in every slot what the C reader finds, and refuses the files that it refuses.
11. `--out` never replaces a file that holds something other than a plan.

## Other rules
These are the ones that neither SPEC.md nor README.md gives.

### Input
- An option that's given twice is refused.
- A damaged plan file is refused whole. One that's larger than any plan, which is about 2.5 MB, is
  refused before either reader sees it.
- A voyage names each port once, so a second call needs its own name, such as NLRTM2.
- `pack` names a listing's first bad line, counting by LFs.
- A comment runs from its `#` to the next LF, even past a form feed or U+2028, and a CR before the `#` is
  just white space. After a CR in a comment, white space includes Unicode's spaces, as in a blank line.

### Boxes, stacks and covers
- Halves match if a fore half and an aft half have the same number, row and tier, and the aft one is
  in the next bay. Any two neighboring bays will do, so bays 03 and 05 make bay 04. If they name
  different ports, the box is due at the earlier one.
- An unmatched half is one lift, and its line says what it is. It blocks, and is blocked, as if its
  other half were there. For support, for marks and for a crane's bays, it lies in just its own slot.
- A stack is the boxes of one row, on deck or in the hold, in a bay or in bays that long boxes tie.
- Covers are numbered from 1 in the file's order, and are all shut when the ship arrives. A hold with no
  cover over it is open. Two covers overlap if both lie across some one bay and row, even with no cargo
  near, and both are opened for a box that's under both.
- Support is judged slot by slot, from what's just under each, and on tier 82 from the cover and the
  hold. Each unsupported slot is reported, so of a floating pile only the lowest box is.

### Lifting lists
- A box blocks everything below it in its bays and row, even across a gap.
- A list goes from bow to stern, a section at a time, and from the top down in each section. Bays are
  in one section if a cover or a long box ties them together.
- `lifts` takes nothing new to be loaded during the voyage.
- For `, needs a new slot`, the boxes that stay under an end include those that are lifted aside. So
  every long box that's lifted aside from an uneven stack has the mark, even in a plan with problems.

### Return lists
- A return list has the sections of the ship as it arrived, and goes from the bottom up in each: hold,
  covers, deck. Boxes on one tier go from left to right, then from the bow. Covers close in the order
  that they were opened.
- `depart` chooses slots for one box at a time, in this order:
  1. The unmarked boxes go as low as they can in their own bays and row, on deck or in the hold as
     before. Short boxes go in first, then long ones, each with the latest port lowest. Boxes for one
     port keep their order from the bottom up.
  2. The marked boxes follow, latest port first, and then in the lifting list's order. Each takes a slot
     that's over no cargo for an earlier port, if there is one. That's cargo below it in its stack and,
     on deck, any box with an end under a cover that its stack stands on, counting the boxes placed so
     far. Then it takes the nearest bay to its old one, the lowest tier, nearest the bow and leftmost. A
     tier in the hold is lower than any on deck. Those with no slot are reported in this order.

### Saving
- What `--out` holds is looked at last, just before the save. So the other refusals come first, such as
  that of the command's own input, and `depart` has by then reported any box with no slot.
- `depart` saves before it prints. So if NEXT can't be saved there's no list, and if the list can't be
  printed NEXT is still saved. Both exit with 3, even if a box had no slot.
- An empty file is replaced even if it can't be read, and a device is written to without a look.
  /dev/stdout counts as the file that it leads to, so `>> notes.txt` is refused. A named pipe or
  `>(command)` is refused with exit code 3.
