#!/bin/sh
# Runs each command on the largest plan that a file can hold: every slot filled, with 255 ports and
# 255 covers. Each port has cargo all over the ship, so only three ports' lists are made.
set -eu

# Long boxes lie on short ones in the hold, and fill the deck.
awk 'BEGIN {
  printf "ship Largest\nvoyage"
  for (port = 0; port < 255; port++) printf " P%d", port
  print ""
  for (cover = 0; cover < 255; cover++) {
    bay = 1 + 4 * (cover % 25)
    printf "cover %02d-%02d 98-99\n", bay, bay + 2
  }
  for (bay = 1; bay < 100; bay += 4) for (row = 0; row < 100; row++) for (tier = 2; tier < 100; tier += 2) {
    is_long = tier > 40
    for (half = 0; half < 2; half++) {
      if (!is_long || half == 0) box++
      part = !is_long ? "short" : half ? "aft" : "fore"
      printf "%02d%02d%02d BIGU%07d %s P%d\n", bay + 2 * half, row, tier, box, part, box * 7 % 255
    }
  }
}' > largest.txt

# After the first 25, each cover lies on one of those, and that's all that is wrong with the plan.
# This runs a command on it, and checks its exit code and its whole report.
run_flawed() {
  code=0
  "$PROGRAM" "$@" 2> report.txt || code=$?
  test $code = 1
  awk -v file="$2" 'BEGIN {
    for (cover = 25; cover < 255; cover++)
      printf "bayplan: %s: cover %d: it overlaps cover %d\n", file, cover + 1, cover % 25 + 1
  }' | cmp - report.txt >&2
}

run_flawed pack largest.txt --out largest.bay
run_flawed slots largest.bay > listing.txt
test "$(sort listing.txt | cksum)" = "$(sort largest.txt | cksum)"
run_flawed compare largest.bay > comparison.txt
test "$(cat comparison.txt)" = 'The readers agree on 245,000 filled slots.'

# One byte more is too large.
{ cat largest.bay; echo; } > larger.bay
code=0
"$PROGRAM" slots larger.bay 2> refusal.txt || code=$?
test $code = 2
test "$(cat refusal.txt)" = "bayplan: larger.bay: it's too large to be a plan file"

run_flawed stacks largest.bay > stacks.txt
test "$(head -n 1 stacks.txt)" = 'Largest: 172,500 boxes in 245,000 slots and 5,000 stacks'

# Every box and stack is shown, and every cover: each has 200 stacks, and each stack 10 or 11 covers.
test "$(grep -c '^  .* BIGU' stacks.txt)" = 172500
test "$(grep -c '^Cover .*: 900 boxes on it, 6,000 under it$' stacks.txt)" = 255
test "$(grep -cE '^(Deck|Hold) stack, .* covers [0-9]+(, [0-9]+){9,10}$' stacks.txt)" = 5000
test "$(grep -c '^[DH].* stack, bays 17-19 .*, 255$' stacks.txt)" = 200

code=0
"$PROGRAM" depart largest.bay > returns.txt 2> /dev/null || code=$?
test $code = 2
test ! -s returns.txt

for port in P0 P127 P254; do
  run_flawed lifts largest.bay --port $port > lifts.txt
  test "$(grep -c '\. discharge ' lifts.txt)" = "$(grep -cE " (short|fore) $port\$" largest.txt)"
  awk 'NR > 1 && $1 != (NR - 1) "." { exit 1 }' lifts.txt
done

# Two cranes that meet between covers share the last of those lists, line for line.
without_numbers() { sed -n 's/^ *[0-9]*\. //p' "$@"; }
run_flawed lifts largest.bay --port P254 --bays 01-47 > fore.txt
run_flawed lifts largest.bay --port P254 --bays 49-99 > aft.txt
head -n 1 aft.txt | grep -q ' to open (provisional until the ship leaves P253)$'
test "$(without_numbers fore.txt aft.txt | cksum)" = "$(without_numbers lifts.txt | cksum)"

# With just its first 25 covers, the plan is sound. No two boxes of a stack are for one port, so each
# short box that leaves has the 20 long boxes over it in the hold marked.
awk '$1 != "cover" || ++covers <= 25' largest.txt > sound.txt
"$PROGRAM" pack sound.txt --out sound.bay
"$PROGRAM" lifts sound.bay --port P0 > lifts.txt
test "$(grep -c ', needs a new slot$' lifts.txt)" = $((20 * $(grep -c ' short P0$' sound.txt)))

# A crane on half of a cover has its own cargo, and all 900 boxes on that cover, to lift.
"$PROGRAM" lifts sound.bay --port P0 --bays 51-51 > crane.txt
test "$(grep -cE '\. discharge  5[01]' crane.txt)" = "$(grep -c '^51.* P0$' sound.txt)"
test "$(sed '/\. open /q' crane.txt | grep -c ' BIGU')" = 900
test "$(grep -c '\. discharge  49' crane.txt)" = 0

# It shares those, and the cover, with the crane on the other half. Just the lines that both have
# are marked.
"$PROGRAM" lifts sound.bay --port P0 --bays 01-49 > fore.txt
without_numbers crane.txt fore.txt | sort | uniq -d > common.txt
test "$(wc -l < common.txt)" -gt 901
without_numbers crane.txt | grep ', shared$' | sort | cmp - common.txt
without_numbers fore.txt | grep ', shared$' | sort | cmp - common.txt

# There isn't room for all of those. Each box that isn't discharged sails on, or is reported.
code=0
"$PROGRAM" depart sound.bay --out next.bay > returns.txt 2> ashore.txt || code=$?
test $code = 5
test "$(grep -cv '^bayplan: sound.bay: no slot for ' ashore.txt)" = 0
test $(($(grep -c '\. put back ' returns.txt) + $(wc -l < ashore.txt))) = "$(grep -c '\. lift aside ' lifts.txt)"
"$PROGRAM" slots next.bay > next.txt
{ awk '$3 == "short" || $3 == "fore" { print $2, $3, $4 }' next.txt
  awk '{ print $7, "fore", $10 }' ashore.txt; } | sort > after.txt
awk '($3 == "short" || $3 == "fore") && $4 != "P0" { print $2, $3, $4 }' sound.txt | sort | cmp - after.txt

# This is the longest search for slots. In 60 rows, the hold's 39 long boxes are all marked. All the
# other stacks are emptied, and have room for them.
awk '$1 !~ /^[0-9]/ { print; next } {
  bay = substr($1, 1, 2) + 0; row = substr($1, 3, 2) + 0; tier = substr($1, 5, 2) + 0
  is_aft = bay % 4 == 3
  is_short = tier == 2 && row < 60
  box = ((is_short ? bay : bay - 2 * is_aft) * 100 + row) * 100 + tier
  port = row >= 60 || tier >= 82 || (is_short && !is_aft) ? 0 : 1 + box % 254
  printf "%s BIGU%07d %s P%d\n", $1, box, is_short ? "short" : is_aft ? "aft" : "fore", port
}' sound.txt > uneven.txt
"$PROGRAM" pack uneven.txt --out uneven.bay
"$PROGRAM" depart uneven.bay --out next.bay > returns.txt
test "$(head -n 1 returns.txt)" = 'P0: 58,500 boxes to put back, 25 covers to close'
test "$(grep -c ', from ' returns.txt)" = 58500
"$PROGRAM" stacks next.bay > stacks.txt
grep -q '^Largest: 60,000 boxes in 118,500 slots' stacks.txt

# With every aft half taken out, each fore half is reported.
grep -v ' aft ' largest.txt > halves.txt
code=0
"$PROGRAM" pack halves.txt --out halves.bay 2> problems.txt || code=$?
test $code = 1
test "$(grep -c 'unmatched half' problems.txt)" = 72500
