# Notes

## Open questions
- **Is this the layout of the inherited files?** SPEC.md gives none, so the C module defines one
  (legacy/bayfile.h). Slots are numbered bay-row-tier, and every stack starts at tier 02 in the hold
  or tier 82 on deck. A hold whose floor steps up at the sides has to be numbered from its own floor.
- **Where does a box go after it's lifted aside?** We assume that it goes back into its own stack, in
  the same order, and that nothing new is loaded. So it can be in the way again at a later port, and
  every list names it by the slot that it has in the plan, even if it now stands lower.
- **Should a plan with problems get lifting lists at all?** It does, after its problems are reported,
  and the command exits with 1. The lists can't allow for a box that the file leaves out.
- **Is a short box on top of a long one supported?** We say no, since a long box has no corner posts
  in its middle.

## Rules that must always hold
1. A long container counts as one box and one lift.
2. No lifting list moves a box while another rests on it or a closed hatch covers it, and no cover is
   opened while a box stands on it.
3. A port's list reaches all of its cargo, and moves nothing that isn't in the way.
4. Unmatched halves and unsupported boxes are always reported.
5. The new reader finds in every slot what the C reader finds, and refuses the files that it refuses.
