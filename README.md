# Container Bay Plan Reader

`bayplan` is for planners at a container terminal, whose files record a ship as short slots, with each
long container spread across two. It joins those halves, and rebuilds the stacks and hatch covers. For
each port, it lists what has to be lifted to reach the cargo that's due there, and how to put the rest
back afterward.

It replaces the reader in the C module legacy/bayfile.c. It still calls that module, in a sandbox, to
pack plans and to compare the two readers. The layout of a plan file is in legacy/bayfile.h.

## Working a ship, port by port
Run these commands from the top of the project. First build the program, which needs a C compiler. If
you move the program, keep the folder bayplan.foreign beside it.

    $ stet build -o tmp/bayplan

**1. Pack a listing.** A listing is a ship written as text, and `pack` turns it into a plan file. It
prints nothing if all is well. The sample ship calls at NLRTM, DEHAM and DKAAR.

    $ tmp/bayplan pack samples/petrel.txt --out tmp/petrel.bay

**2. Get the first port's lifts.** The crane follows the list from the top. Each box is named by its
bay, row and tier, and then by its number.

    $ tmp/bayplan lifts tmp/petrel.bay --port NLRTM
    NLRTM: 2 boxes to discharge, 2 to lift aside, 1 cover to open
      1. discharge  020284 CMAU3000020 long for NLRTM
      2. lift aside 020282 CMAU3000014 long for DKAAR
      3. open       cover 1, bays 01-03 rows 02-00
      4. lift aside 020004 HLXU2000017 long for DEHAM, needs a new slot
      5. discharge  010002 MSKU1000016 short for NLRTM

**3. Depart.** `depart` takes those lifts as done. It prints the return list, which puts back what was
lifted aside, and saves the plan that the ship sails with.

    $ tmp/bayplan depart tmp/petrel.bay --out tmp/next.bay
    NLRTM: 2 boxes to put back, 1 cover to close
      1. close      cover 1, bays 01-03 rows 02-00
      2. put back   020282 CMAU3000014 long for DKAAR
      3. put back   020284 HLXU2000017 long for DEHAM, from 020004

**4. Go on from the saved plan.** Its voyage begins at the next port, so repeat steps 2 and 3 with it.

    $ tmp/bayplan lifts tmp/next.bay --port DEHAM
    DEHAM: 3 boxes to discharge, 1 to lift aside, 1 cover to open
      1. discharge  020284 HLXU2000017 long for DEHAM
      2. discharge  010182 TGHU4000027 short for DEHAM
      3. lift aside 060182 OOLU5000021 long for DKAAR
      4. open       cover 3, bays 05-07 rows 02-01
      5. discharge  050002 OOLU5000016 short for DEHAM

Three more commands look at a plan:
- `slots PLAN` prints it as a listing again.
- `stacks PLAN` shows its whole boxes, stacks and covers.
- `compare PLAN` reads it with both readers, and compares them slot by slot. With `--against OTHER`, the
  new reader gets that second file, which shows how two plans differ.

## The finer rules
NOTES.md has the rules that aren't given here.

### Listings
A listing has the ship, then its ports in order of call, and then covers and filled slots in any order.

    ship Northern Petrel
    voyage NLRTM DEHAM
    cover 01-03 02-01
    010002 HLXU2000017 fore DEHAM
    030002 HLXU2000017 aft DEHAM
    010082 MSKU1000016 short NLRTM

A slot's address has two digits each for bay, row and tier. Bays are odd, from the bow, and the lists
name a long box by the even bay between its halves. From left to right, rows go … 04, 02, 00, 01,
03 …. Tiers are even, from 02 in the hold and from 82 on deck. A cover gives its first and last bays,
and its leftmost and rightmost rows, with exactly two digits for each.

A listing can be of any size. Lines end with LF or CRLF, and the last needs neither. Lines that begin
with `#` are skipped, but such a comment is refused if it has anything but white space after a CR, since
that may be a line of its own.

### Problems
Every command first reports the plan's problems on standard error. It then does its job, except that
`depart` refuses a plan with problems. To mend a plan, edit what `slots` prints and pack it again. These
are the problems, in the order that they're printed:
- A cover overlaps an earlier one.
- A slot has an unmatched half, an unsupported box, a box whose halves name different ports, or one
  with the same number as another.

### Boxes that need a new slot
A whole long box that's lifted aside is marked "needs a new slot" if it can't go back level, because
more boxes stay on board under one of its ends than under the other. For a box on deck, only those on
deck count. The mark isn't a problem of the plan, and doesn't change the exit code.

### Lists for later ports
Without `--port`, `lifts` prints a list for every port. It takes each box that's lifted aside to go back
into its own stack, in the same order, even if it's marked. So later lists name that box by its slot in
the plan, and decide afresh whether to mark it.

`depart` may put boxes back elsewhere or in another order, and those lists may then be unsafe. So the
heading of every list but the first port's ends with a warning that names the port just before it, such
as `(provisional until the ship leaves NLRTM)`. Once the crew has followed `depart`, use only lists from
the plan that it saved.

### One crane's list
`--bays FIRST-LAST` prints just the share of each list that falls to the crane on those bays. They're
odd, with two digits each, and both are included, so one bay is `09-09`. The lines keep their words,
marks and order, and are numbered and counted afresh.

    $ tmp/bayplan lifts tmp/next.bay --port DEHAM --bays 05-07
    DEHAM, bays 05-07: 1 box to discharge, 1 to lift aside, 1 cover to open
      1. lift aside 060182 OOLU5000021 long for DKAAR
      2. open       cover 3, bays 05-07 rows 02-01
      3. discharge  050002 OOLU5000016 short for DEHAM

A crane's own lifts are those that lie wholly in its bays, and each due box with a slot in them. Split
the ship where no cover or long box lies across the line, and each lift falls to just one crane.

Bays that end inside a cover or a long box aren't refused. The list then also has whatever is above the
crane's own lifts, even outside its bays, so that it's safe to follow by itself. Those lifts can be in
the next crane's list too, and a due long box with an end in each crane's bays is in both. An unmatched
half takes the room of a long box, so it can reach across the line too.

A line ends with `, shared`, after any other mark, just when that lift is also in the port's list for all
the bays before FIRST, or in that for all the bays after LAST. So if two cranes with no bay in common
have the same lift, both lines say so. The cranes have to agree on who makes it, and their headings add
up to more than the port's.

### Putting boxes back
`depart` puts an unmarked box back into its own stack. A marked one goes to the nearest stack that has
room, and if it can, to one where it's over no cargo for an earlier port. NOTES.md has the exact order.
If there's no slot, the box stays ashore. It's reported on standard error and left out of the list and
the saved plan, and the exit code is 5.

### Saving
`--out` is refused if it names the command's own input. `depart` also refuses it at the voyage's last
port, since a plan file needs a port. Without `--out`, `depart` just prints the return list.

For `pack` and `depart` alike, `--out` replaces an ordinary file only if it's empty or begins with
`BAYP`, as a plan does even if it's damaged. Any other is left untouched, even behind a link, and no
list is printed. The exit code is then 2, or 3 if the file can't be read.

### Exit codes
| Exit code | Meaning |
|-|-|
| 0 | All is well. |
| 1 | The job was done, but the plan has problems. |
| 2 | The command line is wrong, an input can't be read or is damaged, `--out` names a file that isn't a plan, or `depart` refuses the plan. |
| 3 | The output couldn't be written, or the file that it would replace can't be read. |
| 4 | `compare` found a difference. |
| 5 | `depart` did its job, but a box had no slot and stays ashore. |

## Limits
Two kinds of mistake in a listing go unnoticed:
- A listing that's cut between lines, or from NLRTM2 to NLRTM, can't be told from a whole one.
- Check digits aren't checked, so a mistyped number can pass.

A file doesn't give the shape of the ship, which sets these limits:
- Every stack in the hold starts at tier 02. A hold whose floor steps up has to be numbered from its
  own floor in each stack, or the lowest box on a step is reported as unsupported.
- A long box across a step in the hold's floor can't be recorded as sound. Its halves are reported as
  unmatched if their tiers differ, and it's reported as unsupported if they don't.
- A file doesn't say where the deck is solid, so a deck box with no cover is reported only if there's
  cargo straight below it. One over an empty part of an open hold passes as sound.
- `depart` puts a marked box only on top of what's left of a stack that had a long box on arrival, even
  if that's nothing, on deck or in the hold. It has to lie level, and no higher than that stack stood on
  arrival. So a box may be left ashore although the real ship has room for it.
- `depart` doesn't know of stacks that an earlier port emptied, since they aren't in the saved plan.

Three limits are about output:
- `pack --out /dev/stdout` gives a usable plan, but `depart --out /dev/stdout` mixes the plan with the
  return list, so that no command can read the result.
- Another program could write the `--out` file between the look at what it holds and the save, and
  that would be replaced.
- If standard error can't be written, the problems are lost, but the exit code still isn't 0.

## What's proved
The proofs begin at the plan that a reader returns, and at the options as a command is given them.
Nothing is proved about the C code. The rules for lifts and marks take each box to stay where the plan
has it until it's discharged, which is why a later port's list is provisional.

**Boxes.** Every filled slot belongs to exactly one box, and two slots are one box just when they hold
matching halves.

**Problems.** These are about the ship as the plan loads it, and not as it is after a port's lifts.
- Every unmatched half is found, and so is every unsupported box: one over an empty slot, one with an
  end on the middle of a long box, and one over a loaded hold with no cover. So are halves that name
  different ports, and at least one of any two boxes that share a number. No report is false.
- Each cover that overlaps an earlier one is found once, with the lowest-numbered cover that it
  overlaps, and no other cover is. They're found in the covers' order, ahead of the slots' problems.
- In a plan with no problems, no box has an empty slot between it and the hold's floor or the deck.
- Each problem is passed to standard error before a command prints its result or saves a file, and
  even if the command then fails. A command never counts a plan with problems as sound. If both
  readers accept a file and `compare` finds that they differ, this is about the new reader's plan.

**Lifts.** The first three of these are about the list that's worked out, and src/safety.stet states
them in terms of the plan's own slots.
- A list lifts a box only after all that's on board above it, which includes any cover over it. It
  opens a cover only after every box that stands on it has been lifted.
- A list has all of its port's cargo, and nothing else but what's above another of its lifts. An
  unmatched half counts as a long box for this.
- A long box is one lift, and a list never lifts a box twice, or one that left at an earlier port.
- `lifts` works from all the boxes and covers of the plan that it read. Unless it fails, it prints a
  list for each port that was asked for. A box's action is to discharge it just when it's due.
- The first port's heading ends with "to open". Every other's ends with the warning that it's
  provisional, naming the port just before. That goes for an empty list too.

**A crane's list.** The rules for lifts hold for it too, except that it needn't have all of the port's
cargo. These hold as well:
- It misses no box that's due and has a slot in its bays, and has no lift that the port's whole list
  doesn't have. Its lifts are in the same order as there.
- It has every lift of the whole list that lies wholly in its bays. Apart from those and its due boxes,
  it has only what's above another of its lifts.
- A lift's line is given `, shared`, after any other mark, just when some crane with no bay in common
  would have that lift too, whatever that crane's bays are. A port's whole list is never given it.

**A new slot.** src/restowing.stet states the first two of these in terms of the plan's own slots.
- A box is found to need a new slot just when it's a whole long box that stays on board, and more boxes
  stay under one of its ends than under the other.
- In a plan with no problems, those are exactly the boxes that would tilt when put back. That's with
  each stack refilled in its old order, skipping any box that would tilt.
- A lift's line is given `, needs a new slot` just when its box was found to need one.

**Departure.** src/departure_rules.stet has the terms of these.
- Each box that was lifted aside is either put back once, with its number, length and port, or found to
  have no slot. Each cover that was opened is closed once. The return list has nothing else.
- The departure plan holds just the boxes that were never lifted and those that were put back, each
  once and in its slot. It has the same ship and covers, and the voyage without its first port.
- `depart` goes on only with a plan that has no problems, and passes each box with no slot to standard
  error before it prints.
- What it hands on to be printed and saved is that return list and that departure plan.

**Saving.** No command saves to a path until it has seen that the path leads to no ordinary file, to
an empty one, or to one that begins with `BAYP`.

**Stacks.** Each box is put in exactly one stack. A stack's bays are just those that its boxes tie
together, and no two stacks overlap. A cover is taken to meet a box or a stack just when it lies
across one of its slots.

**The new reader.** No file can crash it. It refuses a wrong checksum, and a plan that it returns has
as many slots and covers as the file's header says. Every file but a listing is read with a limit on
its size.

## What's checked on every call
`depart` checks these three rules before it prints or saves anything, and would stop if one were broken.
It's proved that no list or plan that breaks one gets past the check.
- No box or cover is set down under one that's already there. So no box goes under a closed cover, and
  an opened cover is closed before anything stands on it.
- No box is set down with an empty slot between it and the hold's floor or the deck.
- No two boxes get the same slot, and the departure plan has no problems.

What the C code returns is checked against the limits of the file's layout.

Only the new reader is proved not to crash. Elsewhere, a bad index or an overflow that the compiler
can't rule out is checked at run time, and would stop the command.

## What's only tested
**Reading.** Tests check that the plan that a reader returns is what the file holds. The new reader is
compared with the C one on generated plans, on every value of every byte of a small file, and on crowded
plans with a byte changed or records swapped, each with its checksum mended. Reading and printing
listings is only tested, and so is finding the differences between two plans.

**The command line.** Tests cover reading the options, including the form of `--bays`, passing them to
a command, and turning its outcome into an exit code.

**Words.** Tests check the words that name a problem, a box, a cover or an action. They also check that
covers that overlap are printed in order, and only once.

**Lifting lists.** Tests check a heading apart from its ending, the order from bow to stern, and that
the printed text has all of the list's lines, in order, and no others.
- A model crane follows the printed lists on generated ships, which have unmatched halves, gaps and up
  to 12 covers. It also follows what the command prints for 12 such ships.
- On generated ships, each crane's list is compared whole with one that a plain model cuts from the
  port's, and a model crane follows it alone. Two cranes that share a ship make all of its lifts, each
  once if nothing lies across their border.

**Departure.** Tests check which slot a box is put back in, that it's left ashore only if there's none,
and that the check above never stops the command. They also check that the printed return list has every
step, and its order, counts and words. On generated ships, the whole list is compared with a plain
model's, and a model crane follows it and has to end with the departure plan. The same is done with what
the command prints and saves for 12 such ships.

**Saving.** Tests check that `pack` and `depart` each save the whole plan, never overwrite their own
input, and leave the old file or the new one if they're cut off. They check that an empty file or a plan
is replaced, how any other file is refused, and that `depart` refuses `--out` at the last port.

**Stacks.** The order, counts and text of `stacks` are compared whole with a plain model's.

**The largest plan.** A script runs each command on a plan of 245,000 slots, and checks that it fits the
limit on a file's size. Timed by hand, each command takes under a second on it, except that the lists
for all 255 ports take a few seconds, and `depart` about one second when it has 58,500 marked boxes to
place.
