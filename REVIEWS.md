# Reviews

## 2027-01-09, after `lifts --bays`
**No bug was found.**

### What was tried
- 4,500 generated ships, a third of them with problems, against a separate model written from NOTES.md
  and the tickets. All of the text of `slots`, `lifts`, `lifts --bays` and `depart` agreed with it, and
  so did each saved plan, port by port to the voyage's end (9,601 departures, 356 with a box ashore).
  The ships reached bay 99, rows 98 and 99, and tiers 80 and 98.
- Malformed and repeated options. Listings with CRLF, odd ship names or no cargo, and one given twice.
  Plan files that were cut short, doubled or endless.
- `--out` through links, onto its own input and into a folder. Closed and full outputs, and piping
  `pack` into `depart`.
- Two plans of 245,000 slots and 255 ports, one of them under 255 covers that each span the ship. The
  lists for all ports took up to 3.6 s, and every other command under a second.

### For the owner to decide
Each of these comes from a gap that README.md or NOTES.md names, and exits with 0 and no warning. The
worst is first.

1. **Lists for later ports can be unsafe once the crew has followed `depart`, even with no box marked.**
   Take `voyage A B C` and three short boxes: 010082 for A, 010084 for B and 010086 for C. `depart` puts
   C's box back at 010082 and B's on top of it. But the list for B from the first plan begins with
   `lift aside 010086 … for C`, which is now the lower box. The sample does the same with a marked box:
   DEHAM's list begins by lifting 020282, on which `depart` has set HLXU2000017. `lifts NEXT` is right
   in both cases. Should the lists for later ports say that they're provisional?
2. **Two cranes can be sent to the same lift.** For the sample at DEHAM, `--bays 01-01` and
   `--bays 03-07` both lift aside 020282, open cover 1 and discharge 020004. Their headings have 4 boxes
   to discharge, and the port has 3. Each list is safe alone, but no line says that it's shared. Should
   such bays be refused, or a warning be printed? This is the open question in NOTES.md.
3. **A listing that's cut inside its last line can be packed as a different plan.** NOTES.md names only
   a cut between lines, which the owner has accepted.
   - `cover 01-03 02-01` cut to `cover 01-03 02-0` is read as rows 02-00, since a cover may have single
     digits. A box at 010102 is then discharged with no cover opened. Should a cover need two digits,
     as the last ticket takes it to?
   - With `voyage NLRTM DEHAM NLRTM2`, which is how NOTES.md names a second call, a last line that loses
     its `2` has its box discharged at the first call.
4. **A missing cover goes unnoticed unless a deck box is straight over cargo.** With boxes at 010082 and
   010102 and no cover line, the plan is sound, and the list opens nothing to reach the hold. The owner
   has settled this one.
5. **`depart --out /dev/stdout` writes the plan and then the return list to one stream,** which no
   command can read. NOTES.md offers /dev/stdout only for `pack`. Should `depart` refuse it?
