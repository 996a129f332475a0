# Container Bay Plan Reader

`bayplan` reads ship loading plans that record a ship as short slots. It joins the halves of long
containers, rebuilds the stacks and hatch covers, and lists what has to be lifted at each port and
put back afterward. It replaces the reader in the C module legacy/bayfile.c, which it still calls, in a
sandbox, to pack plans and to compare the two readers. legacy/bayfile.h has the file's layout.

## Running it
Building needs a C compiler. Keep the folder bayplan.foreign beside the program.

    stet build -o tmp/bayplan
    tmp/bayplan pack samples/petrel.txt --out tmp/petrel.bay   # text to a plan file, by the C module
    tmp/bayplan slots tmp/petrel.bay                           # and back to text, by the new reader
    tmp/bayplan compare tmp/petrel.bay                         # both readers, slot by slot
    tmp/bayplan stacks tmp/petrel.bay                          # whole boxes, stacks and covers
    tmp/bayplan lifts tmp/petrel.bay --port NLRTM              # leave out --port for every port
    tmp/bayplan lifts tmp/petrel.bay --bays 05-07              # just one crane's share
    tmp/bayplan depart tmp/petrel.bay --out tmp/next.bay       # put boxes back, and save the plan

The first `lifts` prints:

    NLRTM: 2 boxes to discharge, 2 to lift aside, 1 cover to open
      1. discharge  020284 CMAU3000020 long for NLRTM
      2. lift aside 020282 CMAU3000014 long for DKAAR
      3. open       cover 1, bays 01-03 rows 02-00
      4. lift aside 020004 HLXU2000017 long for DEHAM, needs a new slot
      5. discharge  010002 MSKU1000016 short for NLRTM

A whole long box that's lifted aside "needs a new slot" if it can't go back level, because more boxes
stay on board under one of its ends than under the other. For a box on deck, only those on deck count.
The mark isn't a problem of the plan, and doesn't change the exit code. `lifts` doesn't move the box, so
its lists for later ports still take it to be in its own stack, name it by its slot in the plan, and
decide afresh whether to mark it. They also take unmarked boxes to go back in the same order, which
`depart` may change. So the heading of every list but the first port's ends with a warning that names the
port just before it, such as `(provisional until the ship leaves NLRTM)`. Once the crew has followed
`depart`, use only lists from the plan that it saved.

`--bays FIRST-LAST` prints just the share of each list that falls to the crane on those bays. They're
odd, with two digits each, and both are included, so one bay is `09-09`. The lines keep their words,
marks and order, and are numbered and counted afresh. `--port DEHAM --bays 05-07` prints:

    DEHAM, bays 05-07: 1 box to discharge, 1 to lift aside, 1 cover to open (provisional until the ship leaves NLRTM)
      1. lift aside 060182 OOLU5000021 long for DKAAR
      2. open       cover 3, bays 05-07 rows 02-01
      3. discharge  050002 OOLU5000016 short for DEHAM

Split the ship where no cover or long box lies across the line, and each lift falls to just one crane.
Bays that end inside a cover or a long box aren't refused. The list then also has whatever is above the
crane's own lifts, even outside its bays, so that it's safe to follow by itself. Those lifts can be in
the next crane's list too, and a due long box with an end in each crane's bays is in both. An unmatched
half takes the room of a long box, so it can reach across the line too.

A line ends with `, shared`, after any other mark, just when that lift is also in the port's list for all
the bays before FIRST, or in that for all the bays after LAST. So if two cranes with no bay in common
have the same lift, both lines say so. The cranes have to agree on who makes it, and their headings add
up to more than the port's.

`depart` takes the lifting list of the voyage's first port as done, and prints the return list:

    NLRTM: 2 boxes to put back, 1 cover to close
      1. close      cover 1, bays 01-03 rows 02-00
      2. put back   020282 CMAU3000014 long for DKAAR
      3. put back   020284 HLXU2000017 long for DEHAM, from 020004

An unmarked box goes back into its own stack, short boxes first and the latest port lowest. A marked
one goes to the nearest stack that has room, and if it can, to one where it's over no cargo for an
earlier port. NOTES.md has the exact order. If there's no slot, the box stays ashore. It's reported on
standard error and left out of the list and the saved plan, and the exit code is 5.

`--out NEXT` saves the plan on departure, whose voyage begins at the next port, so you can go on port
by port with `lifts NEXT` and `depart NEXT`. It's refused if NEXT is the plan itself, and at the
voyage's last port, since a file needs a port.

For `pack` and `depart` alike, `--out` replaces an ordinary file only if it's empty or begins with
`BAYP`, as a plan does even if it's damaged. Any other is left untouched, even behind a link, and no
list is printed. The exit code is then 2, or 3 if the file can't be read.

`compare PLAN --against OTHER` gives the new reader a second file, to show how two plans differ.

Every command first reports the plan's problems on standard error, such as covers that overlap,
unmatched halves and unsupported boxes, and then does its job, except that `depart` refuses a plan
with problems. To mend a plan, edit what `slots` prints and pack it again.

| Exit code | Meaning |
|-|-|
| 0 | All is well |
| 1 | The job was done, but the plan has problems |
| 2 | The command line is wrong, an input can't be read or is damaged, `--out` names a file that isn't a plan, or `depart` refuses the plan |
| 3 | The output couldn't be written, or the file that it would replace can't be read |
| 4 | `compare` found a difference |
| 5 | `depart` did its job, but a box had no slot and stays ashore |

## Listings
A listing has the ship, then its ports in order of call, and then covers and filled slots in any
order. Lines end with LF or CRLF, and the last needs neither. Lines that begin with `#` are skipped,
but such a comment is refused if it has anything but white space after a CR, since that may be a line
of its own.

    ship Northern Petrel
    voyage NLRTM DEHAM
    cover 01-03 02-01
    010002 HLXU2000017 fore DEHAM
    030002 HLXU2000017 aft DEHAM
    010082 MSKU1000016 short NLRTM

A slot's address has two digits each for bay, row and tier. Bays are odd, from the bow, and the lists
name a long box by the even bay between its halves. From left to right, rows go … 04, 02, 00, 01,
03 …. Tiers are even, from 02 in the hold and from 82 on deck. A cover gives its first and last bays,
and its leftmost and rightmost rows, with exactly two digits for each.

Two kinds of mistake in a listing go unnoticed:
- A listing that's cut between lines, or from NLRTM2 to NLRTM, can't be told from a whole one.
- Check digits aren't checked, so a mistyped number can pass.

A file doesn't give the shape of the ship, which sets these limits:
- Every stack in the hold starts at tier 02. A hold whose floor steps up has to be numbered from its
  own floor in each stack, or the lowest box on a step is reported as unsupported.
- A long box across a step in the hold's floor can't be recorded as sound. Its halves are reported as
  unmatched if their tiers differ, and it's reported as unsupported if they don't.
- A file doesn't say where the deck is solid, so a deck box with no cover is reported only if there's
  cargo straight below it. One over an empty part of an open hold passes as sound.
- `depart` puts a marked box only on top of what's left of a stack that had a long box on arrival, even
  if that's nothing, on deck or in the hold. It has to lie level, and no higher than that stack stood on
  arrival. So a box may be left ashore although the real ship has room for it.
- `depart` doesn't know of stacks that an earlier port emptied, since they aren't in the saved plan.

## What's proved
The proofs begin at the plan that a reader returns. That it's what the file holds is only tested, and
so are reading the options, passing them to a command and turning its outcome into an exit code.

The rules for lifts and marks take each box to stay where the plan has it until it's discharged. So a
later port's list may be unsafe if boxes have been put back elsewhere, or in another order. It's
proved that each such list's heading ends with the warning, naming the port just before, and that the
first port's ends with "to open". That goes for a crane's list and an empty one too.

**Boxes.** Every filled slot belongs to exactly one box, and two slots are one box just when they hold
matching halves.

**Problems.** These are about the ship as the plan loads it, and not as it is after a port's lifts.
- Every unmatched half is found, and so is every unsupported box: one over an empty slot, one with an
  end on the middle of a long box, and one over a loaded hold with no cover. So are halves that name
  different ports, and at least one of any two boxes that share a number. No report is false.
- Each cover that overlaps an earlier one is found once, with the lowest-numbered cover that it
  overlaps, and no other cover is. They're found in the covers' order, ahead of the slots' problems.
  That they're printed in that order, and only once, is only tested.
- In a plan with no problems, no box has an empty slot between it and the hold's floor or the deck.
- Each problem is passed to standard error before a command prints its result or saves a file, and
  even if the command then fails. A command never counts a plan with problems as sound. If both
  readers accept a file and `compare` finds that they differ, this is about the new reader's plan.

**Lifts.** src/safety.stet states the first three of these in terms of the plan's own slots. They're
proved of the list that's worked out. That the whole of that list is printed is only tested.
- A list lifts a box only after all that's on board above it, which includes any cover over it. It
  opens a cover only after every box that stands on it has been lifted.
- A list has all of its port's cargo, and nothing else but what's above another of its lifts. An
  unmatched half counts as a long box for this.
- A long box is one lift, and a list never lifts a box twice, or one that left at an earlier port.
- `lifts` works from all the boxes and covers of the plan that it read. Unless it fails, it prints a
  list for each port that was asked for. A box's action is to discharge it just when it's due.

**A crane's list.** The rules for lifts hold for it too, except that it needn't have all of the port's
cargo. Also:
- It misses no box that's due and has a slot in its bays, and has no lift that the port's whole list
  doesn't have. Its lifts are in the same order as there.
- It has every lift of the whole list that lies wholly in its bays. Apart from those and its due boxes,
  it has only what's above another of its lifts.
- A lift's line is given `, shared`, after any other mark, just when some crane with no bay in common
  would have that lift too, whatever that crane's bays are. A port's whole list is never given it.

**A new slot.** src/restowing.stet states these in terms of the plan's own slots.
- A box is found to need a new slot just when it's a whole long box that stays on board, and more boxes
  stay under one of its ends than under the other.
- In a plan with no problems, those are exactly the boxes that would tilt when put back. That's with
  each stack refilled in its old order, skipping any box that would tilt.

**Departure.** src/departure_rules.stet has the terms of these.
- Each box that was lifted aside is either put back once, with its number, length and port, or found to
  have no slot. Each cover that was opened is closed once. The return list has nothing else.
- The departure plan holds just the boxes that were never lifted and those that were put back, each
  once and in its slot. It has the same ship and covers, and the voyage without its first port.
- `depart` goes on only with a plan that has no problems, and passes each box with no slot to standard
  error before it prints.
- What it hands on to be printed and saved is that return list and that departure plan. That the text
  has every step, that the file has the whole plan, and that `--out` never overwrites the plan that was
  read, are only tested.

The next three rules are checked on every call, before anything is printed or saved. It's proved that
no list or plan that breaks one gets past the check. That the check never stops the command is only
tested.
- No box or cover is set down under one that's already there. So no box goes under a closed cover, and
  an opened cover is closed before anything stands on it.
- No box is set down with an empty slot between it and the hold's floor or the deck.
- No two boxes get the same slot, and the departure plan has no problems.

**Saving.** No command saves to a path until it has seen that the path leads to no ordinary file, to
an empty one, or to one that begins with `BAYP`. That doesn't cover another program writing the file
between that look and the save. That such a file is then replaced, and how any other is refused, are
only tested.

**Stacks.** Each box is put in exactly one stack. A stack's bays are just those that its boxes tie
together, and no two stacks overlap. A cover is taken to meet a box or a stack just when it lies
across one of its slots.

**The new reader.** No file can crash it. It refuses a wrong checksum, and a plan that it returns has
as many slots and covers as the file's header says. Every file but a listing is read with a limit on
its size. That the largest plan fits the limit is only tested.

## What's only tested
- That the new reader agrees with the C one: on generated plans, on every value of every byte of a
  small file, and on crowded plans with a byte changed or records swapped, each with its checksum
  mended. Nothing is proved about the C code, but what it returns is checked against the layout's
  limits on every call.
- The words that name a problem, a box, a cover or an action, and the number of each exit code.
- The words `needs a new slot`, and that they're printed for just the boxes that were found to need one.
- The rest of a list's heading, its order from bow to stern, and that its text has its lines in order
  and no others. A model crane follows the printed lists on generated ships, which have unmatched
  halves, gaps and up to 12 covers. It also follows what the command prints for 12 such ships.
- The form of `--bays`, and a crane's heading and text. On generated ships, each crane's list is
  compared whole with one that a plain model cuts from the port's, and a model crane follows it alone.
  Two cranes that share a ship make all of its lifts, each once if nothing lies across their border.
- Which slot a box is put back in, that it's left ashore only if there's none, and the return list's
  order, counts and words. On generated ships, the whole list is compared with a plain model's, and a
  model crane follows it and has to end with the departure plan. The same is done with what the
  command prints and saves for 12 such ships.
- The order, counts and text of `stacks`, which is compared whole with a plain model's.
- Listings and comparisons.
- That `pack` saves the whole of its listing, never overwrites that listing, and leaves the old file
  or the new one if it's cut off. That `depart` saves its plan in the same way, and refuses `--out` at
  the last port.
- The largest plan, of 245,000 slots. Timed by hand, each command takes under a second on it, except
  that the lists for all 255 ports take a few seconds, and `depart` about one second when it has
  58,500 marked boxes to place.

Only the reader is proved not to crash. Elsewhere, a bad index or an overflow that the compiler can't
rule out is checked at run time, and would stop the command. If standard error can't be written, the
problems are lost, but the exit code still isn't 0.
