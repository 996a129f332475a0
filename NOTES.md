# Notes

## Open questions
None.

## Rules that must always hold
1. A long container counts as one box and one lift.
2. No lifting list moves a box while another rests on it or a closed hatch covers it, and no cover is
   opened while a box stands on it. That goes for a crane's list too, followed by itself.
3. A port's list reaches all of its cargo, and moves nothing that isn't in the way.
4. Unmatched halves and unsupported boxes are always reported.
5. The new reader finds in every slot what the C reader finds, and refuses the files that it refuses.
6. In a plan with no problems, a long box that's lifted aside is marked exactly when the boxes that
   stay under it would leave it uneven. The mark changes nothing else in a list.
7. A plan whose covers overlap never passes as sound, and no report of an overlap is false.
8. Every box that isn't discharged is either in the departure plan once, with its number, length and
   port, or reported as having no slot.
9. A return list never sets a box down unsupported, or under a box or a closed cover, and closes every
   opened cover before anything stands on it.
10. The departure plan is just what the lifting list and the return list leave on board, and has no
    problems.
11. A crane's list misses no box that's due in its bays at that port.
12. A crane's list has no lift that the port's whole list doesn't have.
13. A list's heading says "provisional" just when its port isn't the plan's first.
14. `--out` never replaces a file that holds something other than a plan.
15. If two cranes with no bay in common have the same lift, both lines say "shared".

## Other rules
- Halves match if a fore half and an aft half have the same number, row and tier, and the aft one is
  in the next bay. Any two neighboring bays will do, so bays 03 and 05 make bay 04. Halves whose
  numbers differ are two unmatched halves.
- Matching halves that name different ports are one box, due at the earlier port, and are reported.
- An unmatched half is one lift, and its line says what it is. It blocks, and is blocked, as if its
  other half were there, but the missing half supports nothing.
- A box is unsupported if a slot just under it is empty, if one end stands on the middle of a long
  box, as a short box on a long one does, or if it's on tier 82 over a loaded hold with no cover. Each
  such slot is reported, and a box that stands properly on an unsupported one isn't. So of a floating
  pile, only the lowest box is.
- With no cover over it, a hold is open. A deck stack with neither cover nor cargo below it stands on
  the deck.
- A number that two boxes share is reported.
- A box blocks everything below it in its bays and row, even across a gap.
- Covers are numbered from 1 in the file's order, and are all shut when the ship arrives. If two
  overlap, both are opened for a box that's under both.
- Two covers overlap if both lie across some one bay and row. Each cover that overlaps an earlier one
  gets one line, even with no cargo near it, which names the lowest-numbered cover that it overlaps.
  These lines come in the covers' order, before that plan's slot problems.
- A lifting list goes from bow to stern, a section at a time, and from the top down in each section.
  Bays are in one section if a cover or a long box ties them together.
- A crane's own lifts are those of the port's list that lie wholly in its bays, and each due box with
  a slot in them. An unmatched half lies in just its own slot for this. A cover, or a long box to lift
  aside, that's only partly in the bays is listed just if it's above another of the crane's lifts.
- `lifts` takes a box that's lifted aside to go back into its own stack, in the same order, and nothing
  new to be loaded. So it can be in the way again, and keeps its name even if it now stands lower.
- A return list has the sections of the ship as it arrived, and goes from the bottom up in each: hold,
  covers, deck. Boxes on one tier go from left to right, then from the bow. Covers close in the order
  that they were opened.
- `depart` returns an unmarked box to its own bays and row, on deck or in the hold as before, as low as
  it can. Short boxes go in first, then long ones, each with the latest port lowest. Boxes for one port
  keep their order from the bottom up.
- Marked boxes are placed after those, one at a time: latest port first, then in the lifting list's
  order. Each takes a slot that's over no cargo for an earlier port, if there is one. That's cargo
  below it in its stack and, on deck, any box with an end under a cover that its stack stands on,
  counting the boxes placed so far. Then it takes the nearest bay to its old one, the lowest tier,
  nearest the bow and leftmost. A tier in the hold is lower than any on deck.
- `depart` reports the boxes with no slot in the order that they were tried, then saves NEXT, and then
  prints the list. So if NEXT can't be saved there's no list, and if the list can't be printed NEXT is
  still saved. Both exit with 3, even if a box had no slot.
- The mark `, needs a new slot` goes by the count of filled slots under each end whose boxes stay after
  the port, including those that are lifted aside. So every long box lifted aside from an uneven stack
  has it. In a plan with problems the rule is the same, and an unmatched half counts only in its own
  slot. Short boxes, unmatched halves, covers and discharges are never marked.
- A stack is the boxes of one row, on deck or in the hold, in a bay or in bays that long boxes tie.
- A voyage names each port once, so a second call needs its own name, such as NLRTM2.
- An option that's given twice is refused, so `lifts` lists one port or all of them.
- A file that's larger than any plan, which is about 2.5 MB, is refused before either reader sees it.
  A listing can be of any size.
- A damaged file is refused whole.
- What `--out` holds is looked at last, just before the save. So the other refusals come first, such as
  that of the command's own input, and `depart` has by then reported any box with no slot. An empty
  file is replaced even if it can't be read, and a device is written to without a look.
- `pack` can write to /dev/stdout, which counts as the file that it leads to, so `>> notes.txt` is
  refused. It refuses a named pipe or `>(command)`, and exits with 3.
- `pack` names a listing's first bad line, counting by LFs. A comment begins at its `#`, so a CR before
  that is just white space. After a CR in one, white space is whatever a blank line may hold, which
  includes Unicode's spaces. No other character, such as a form feed or U+2028, ends a comment.
