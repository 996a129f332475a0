# Container Bay Plan Reader

`bayplan` reads ship loading plans that record a ship as short slots. It joins the halves of long
containers, rebuilds the stacks and hatch covers, and lists what has to be lifted at each port. It
replaces the reader in the C module legacy/bayfile.c, which it still calls, in a sandbox, to pack
plans and to compare the two readers. legacy/bayfile.h has the file's layout.

## Running it
Building needs a C compiler. Keep the folder bayplan.foreign beside the program.

    stet build -o tmp/bayplan
    tmp/bayplan pack samples/petrel.txt --out tmp/petrel.bay   # text to a plan file, by the C module
    tmp/bayplan slots tmp/petrel.bay                           # and back to text, by the new reader
    tmp/bayplan compare tmp/petrel.bay                         # both readers, slot by slot
    tmp/bayplan stacks tmp/petrel.bay                          # whole boxes, stacks and covers
    tmp/bayplan lifts tmp/petrel.bay --port NLRTM              # leave out --port for every port

The last of those prints:

    NLRTM: 2 boxes to discharge, 2 to lift aside, 1 cover to open
      1. discharge  020284 CMAU3000020 long for NLRTM
      2. lift aside 020282 CMAU3000014 long for DKAAR
      3. open       cover 1, bays 01-03 rows 02-00
      4. lift aside 020004 HLXU2000017 long for DEHAM, needs a new slot
      5. discharge  010002 MSKU1000016 short for NLRTM

A whole long box that's lifted aside "needs a new slot" if it can't go back level, because more boxes
stay on board under one of its ends than under the other. For a box on deck, only those on deck count.
The mark isn't a problem of the plan, and doesn't change the exit code. A file can't say where the box
went, so later lists still take it to be in its own stack, name it by its slot in the plan, and decide
afresh whether to mark it.

`compare PLAN --against OTHER` gives the new reader a second file, to show how two plans differ.

Every command first reports the plan's problems on standard error, such as covers that overlap,
unmatched halves and unsupported boxes, and then does its job. To mend a plan, edit what `slots` prints
and pack it again.

| Exit code | Meaning |
|-|-|
| 0 | All is well |
| 1 | The job was done, but the plan has problems |
| 2 | The command line is wrong, or a file can't be read or is damaged |
| 3 | The output couldn't be written |
| 4 | `compare` found a difference |

## Listings
A listing has the ship, then its ports in order of call, and then covers and filled slots in any
order. Lines that begin with `#` are skipped.

    ship Northern Petrel
    voyage NLRTM DEHAM
    cover 01-03 02-01
    010002 HLXU2000017 fore DEHAM
    030002 HLXU2000017 aft DEHAM
    010082 MSKU1000016 short NLRTM

A slot's address has two digits each for bay, row and tier. Bays are odd, from the bow, and the lists
name a long box by the even bay between its halves. From left to right, rows go … 04, 02, 00, 01,
03 …. Tiers are even, from 02 in the hold and from 82 on deck. A cover gives its first and last bays,
and its leftmost and rightmost rows.

A file doesn't give the shape of the ship, which sets two limits:
- Every stack in the hold starts at tier 02. A hold whose floor steps up has to be numbered from its
  own floor in each stack, or the lowest box on a step is reported as unsupported.
- A file doesn't say where the deck is solid, so a deck box with no cover is reported only if there's
  cargo straight below it. One over an empty part of an open hold passes as sound.

## What's proved
The proofs begin at the plan that a reader returns. That it's what the file holds is only tested, and
so are reading the command line and turning a command's outcome into its exit code.

**Boxes.** Every filled slot belongs to exactly one box, and two slots are one box just when they hold
matching halves.

**Problems.** These are about the ship as the plan loads it, and not as it is after a port's lifts.
- Every unmatched half is found, and so is every unsupported box: one over an empty slot, one with an
  end on the middle of a long box, and one over a loaded hold with no cover. So are halves that name
  different ports, and at least one of any two boxes that share a number. No report is false.
- Each cover that overlaps an earlier one is found once, with the lowest-numbered cover that it
  overlaps, and no other cover is. They're found in the covers' order, ahead of the slots' problems.
  That they're printed in that order, and only once, is only tested.
- In a plan with no problems, no box has an empty slot between it and the hold's floor or the deck.
- Each problem is passed to standard error before a command prints its result or saves a file, and
  even if the command then fails. A command never counts a plan with problems as sound. If both
  readers accept a file and `compare` finds that they differ, this is about the new reader's plan.

**Lifts.** src/safety.stet states the first three of these in terms of the plan's own slots.
- A list lifts a box only after all that's on board above it, which includes any cover over it. It
  opens a cover only after every box that stands on it has been lifted.
- A list has all of its port's cargo, and nothing else but what's above another of its lifts. An
  unmatched half counts as a long box for this.
- A long box is one lift, and a list never lifts a box twice, or one that left at an earlier port.
- `lifts` makes its lists from all the boxes and covers of the plan that it read. Unless it fails, it
  prints one for every port that was asked for. Each lift has a line with its number, and a box's
  action is to discharge it just when it's due.

**The mark.** src/restowing.stet states these in terms of the plan's own slots.
- In any plan, just the whole long boxes that stay on board, with unequal counts under their ends, are
  found to need a new slot.
- In a plan with no problems, those are exactly the boxes that would tilt if the boxes that stay were
  stowed again from the bottom up, leaving out any that tilt. Each port starts from the plan's stacks.

**Stacks.** Each box is put in exactly one stack. A stack's bays are just those that its boxes tie
together, and no two stacks overlap. A cover is taken to meet a box or a stack just when it lies
across one of its slots.

**The new reader.** No file can crash it. It refuses a wrong checksum, and a plan that it returns has
as many slots and covers as the file's header says. Every file but a listing is read with a limit on
its size. That the largest plan fits the limit is only tested.

## What's only tested
- That the new reader agrees with the C one: on generated plans, on every value of every byte of a
  small file, and on crowded plans with a byte changed or records swapped, each with its checksum
  mended. Nothing is proved about the C code, but what it returns is checked against the layout's
  limits on every call.
- The words that name a problem, a box, a cover or an action, and the number of each exit code.
- The mark's words, and that they're printed for just the boxes that were found to need a new slot.
- A list's heading, its order from bow to stern, and that its text has its lines in order and no
  others. A model crane follows the printed lists on generated ships, which have unmatched halves,
  gaps and up to 12 covers. It also follows what the command prints for 12 such ships.
- The order, counts and text of `stacks`, which is compared whole with a plain model's.
- Listings and comparisons.
- That `pack` saves the whole of its listing, never overwrites that listing, and leaves the old file
  or the new one if it's cut off.
- The largest plan, of 245,000 slots. Timed by hand, each command takes under a second on it, except
  that the lists for all 255 ports take a few seconds.

Only the reader is proved not to crash. Elsewhere, a bad index or an overflow that the compiler can't
rule out is checked at run time, and would stop the command. If standard error can't be written, the
problems are lost, but the exit code still isn't 0.
