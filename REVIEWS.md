# Reviews

## 2027-01-09, after `lifts --bays`
**No bug was found.**

### What was tried
- 4,500 generated ships, a third of them with problems, against a separate model written from NOTES.md
  and the tickets. All of the text of `slots`, `lifts`, `lifts --bays` and `depart` agreed with it, and
  so did each saved plan, port by port to the voyage's end (9,601 departures, 356 with a box ashore).
  The ships reached bay 99, rows 98 and 99, and tiers 80 and 98.
- Malformed and repeated options. Listings with CRLF, odd ship names or no cargo, and one given twice.
  Plan files that were cut short, doubled or endless.
- `--out` through links, onto its own input and into a folder. Closed and full outputs, and piping
  `pack` into `depart`.
- Two plans of 245,000 slots and 255 ports, one of them under 255 covers that each span the ship. The
  lists for all ports took up to 3.6 s, and every other command under a second.

### For the owner to decide
Each of these comes from a gap that README.md or NOTES.md names, and exits with 0 and no warning. The
worst is first.

1. **Lists for later ports can be unsafe once the crew has followed `depart`, even with no box marked.**
   Take `voyage A B C` and three short boxes: 010082 for A, 010084 for B and 010086 for C. `depart` puts
   C's box back at 010082 and B's on top of it. But the list for B from the first plan begins with
   `lift aside 010086 … for C`, which is now the lower box. The sample does the same with a marked box:
   DEHAM's list begins by lifting 020282, on which `depart` has set HLXU2000017. `lifts NEXT` is right
   in both cases. Should the lists for later ports say that they're provisional?
2. **Two cranes can be sent to the same lift.** For the sample at DEHAM, `--bays 01-01` and
   `--bays 03-07` both lift aside 020282, open cover 1 and discharge 020004. Their headings have 4 boxes
   to discharge, and the port has 3. Each list is safe alone, but no line says that it's shared. Should
   such bays be refused, or a warning be printed? This is the open question in NOTES.md.
3. **A listing that's cut inside its last line can be packed as a different plan.** NOTES.md names only
   a cut between lines, which the owner has accepted.
   - `cover 01-03 02-01` cut to `cover 01-03 02-0` is read as rows 02-00, since a cover may have single
     digits. A box at 010102 is then discharged with no cover opened. Should a cover need two digits,
     as the last ticket takes it to?
   - With `voyage NLRTM DEHAM NLRTM2`, which is how NOTES.md names a second call, a last line that loses
     its `2` has its box discharged at the first call.
4. **A missing cover goes unnoticed unless a deck box is straight over cargo.** With boxes at 010082 and
   010102 and no cover line, the plan is sound, and the list opens nothing to reach the hold. The owner
   has settled this one.
5. **`depart --out /dev/stdout` writes the plan and then the return list to one stream,** which no
   command can read. NOTES.md offers /dev/stdout only for `pack`. Should `depart` refuse it?

## 2027-01-09, a second look
**No bug was found.** This looked where the review above didn't, and its five questions still stand.

### What was tried
- 3,000 generated plans, nearly all with problems and with odd names for ships and ports, against a
  separate model written from legacy/bayfile.h. `pack` wrote the model's bytes from shuffled listings,
  and all of the text of `stacks` and `compare --against` agreed with it.
- 18,000 copies of those files with up to three changes and the checksum mended. Both readers refused
  the 12,138 that the model refused, and read the rest as it did.
- `depart --out` on the largest plan: sent a signal near its save 150 times, and run beside three other
  saves to one file 30 times. The file was always a whole plan, and no list came without its new plan.
  A plan that was being rewritten during `lifts` was read whole or refused, 100 times out of 100.
- File names with spaces, a leading dash or bytes that aren't UTF-8, hard links, closed standard
  streams, a failed save, and the program run through a link or without bayplan.foreign.
- A plan of 245,000 slots with 724,999 problems, and a listing with five million comments. Each command
  took under a second, except for one crane's lists for all 255 ports, which took 4.9 s.

### For the owner to decide
The worst is first.

1. **Going port by port, `depart` forgets room that it has seen, and leaves a box ashore.** Take
   `voyage A B C`, with short boxes at 010082 for B and 030082 for C, a long one on them for C, and a
   long one at 060082 for A. `depart --out` at A empties bays 05-07. At B, `depart` reports
   `no slot for 020084` and exits with 5, although a long box stood in those empty bays one port before.
   README.md gives the limit, but not that the known room shrinks at each port. The box is then in no
   later plan or list. Should the planner be able to name free stacks?
2. **A long box across a step in the hold's floor can't be recorded as sound.** Say that its fore end is
   on the step in bay 01, and its aft end is on a short box at 030002. Numbered from each floor, as
   README.md says, its halves are 010002 and 030004. They're reported as unmatched, and `lifts` counts
   two boxes and two lifts. With both at tier 04, it's reported as unsupported. Either way the exit code
   is 1, and `depart` refuses the whole ship. Do the terminal's ships stow boxes like that?
3. **A comment that ends with a lone CR hides the slots after it, up to the next LF.** With
   `# late cargo\r010084 MSKU0000002 short B\r` at the end of a listing whose other lines end with LF,
   `pack` drops that box and exits with 0. The list then discharges 010082 from under it. It takes a
   listing with mixed line endings. Should a CR inside a comment be refused?
4. **A mistyped number on a short box goes unnoticed,** since the check digit isn't checked, as NOTES.md
   says. CSQU3054388, for CSQU3054383, is packed and listed with exit code 0. Should it be a problem?
5. **`--out` replaces any file but the one that was named as input,** with exit code 0. So
   `depart p.bay --out p.txt` destroys the listing and its comments, and
   `cat p.bay | bayplan depart /dev/stdin --out p.bay` replaces the plan on arrival. Should `--out`
   refuse to replace a file that isn't a plan?
6. **Under a limit on file size of 500 KB or less, calling the C module panics.** After `ulimit -f 500`
   in bash, `pack` of the sample exits with 101, and 600 is enough. `compare` and `depart --out` did the
   same under lower limits, blaming "too many open files". No file is harmed. It isn't counted as a
   bug, since no planner is likely to have such a limit.
