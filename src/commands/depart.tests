// What `depart` prints and saves. saving.tests has the rules for `--out`.
import server/scenarios { CommandResult, read_file_bytes, run_command }
import ../listing
import ../model { Model }
import ../quay { Quay }
import ../stowages { sound_and_patchy }
import ./tool { flawed_listing, flaws_in, pack_sound, petrel, refusal, try_to_pack, with_tool }

test "depart prints the return list of the first port" with scenarios {
  with_tool(() => {
    pack_sound("petrel", petrel)
    expect run_command("depart petrel.bay") == CommandResult {
      stdout: """
        NLRTM: 2 boxes to put back, 1 cover to close
          1. close      cover 1, bays 01-03 rows 02-00
          2. put back   020282 CMAU3000014 long for DKAAR
          3. put back   020284 HLXU2000017 long for DEHAM, from 020004

        """,
    }

    expect run_command("depart small.bay")
      == CommandResult { stdout: "NLRTM: 0 boxes to put back, 0 covers to close\n" }
  })
}

// Two deck stacks go back in another order, and both marked boxes find a slot: one in the hold, and
// one on deck, past a nearer slot that's over cargo for an earlier port.
const room_for_all_listing = """
  ship Tern
  voyage NLRTM DEHAM DKAAR
  cover 01-03 02-01
  cover 05-07 02-01
  010002 MSKU0000001 short NLRTM
  030002 MSKU0000002 short DKAAR
  010004 HLXU0000003 fore DEHAM
  030004 HLXU0000003 aft DEHAM
  010006 HLXU0000004 fore DKAAR
  030006 HLXU0000004 aft DKAAR
  010282 HLXU0000005 fore DEHAM
  030282 HLXU0000005 aft DEHAM
  010284 HLXU0000006 fore DKAAR
  030284 HLXU0000006 aft DKAAR
  010102 HLXU0000007 fore DEHAM
  030102 HLXU0000007 aft DEHAM
  010104 HLXU0000008 fore NLRTM
  030104 HLXU0000008 aft NLRTM
  050082 HLXU0000009 fore NLRTM
  070082 HLXU0000009 aft NLRTM
  050102 MSKU0000010 short DEHAM
  090082 HLXU0000011 fore NLRTM
  110082 HLXU0000011 aft NLRTM
  050282 MSKU0000012 short NLRTM
  050284 MSKU0000013 short DEHAM
  050286 MSKU0000014 short DKAAR
  010182 MSKU0000015 short DKAAR

  """

const room_for_all_returns = """
  NLRTM: 7 boxes to put back, 1 cover to close
    1. put back   020104 HLXU0000003 long for DEHAM, from 020004
    2. close      cover 1, bays 01-03 rows 02-01
    3. put back   020282 HLXU0000006 long for DKAAR, from 020284
    4. put back   010182 MSKU0000015 short for DKAAR
    5. put back   020284 HLXU0000005 long for DEHAM, from 020282
    6. put back   050282 MSKU0000014 short for DKAAR, from 050286
    7. put back   050284 MSKU0000013 short for DEHAM
    8. put back   100082 HLXU0000004 long for DKAAR, from 020006

  """

test "depart restows the stacks, and moves marked boxes to other ones" with scenarios {
  with_tool(() => {
    pack_sound("p", room_for_all_listing)
    expect run_command("depart p.bay") == CommandResult { stdout: room_for_all_returns }
  })
}

test "a planner can go on port by port, up to the last" with scenarios {
  with_tool(() => {
    pack_sound("p", room_for_all_listing)
    expect run_command("depart p.bay --out next.bay")
      == CommandResult { stdout: room_for_all_returns }
    expect run_command("slots next.bay") == CommandResult {
      stdout: """
        ship Tern
        voyage DEHAM DKAAR
        cover 01-03 02-01
        cover 05-07 02-01
        010102 HLXU0000007 fore DEHAM
        010104 HLXU0000003 fore DEHAM
        010182 MSKU0000015 short DKAAR
        010282 HLXU0000006 fore DKAAR
        010284 HLXU0000005 fore DEHAM
        030002 MSKU0000002 short DKAAR
        030102 HLXU0000007 aft DEHAM
        030104 HLXU0000003 aft DEHAM
        030282 HLXU0000006 aft DKAAR
        030284 HLXU0000005 aft DEHAM
        050102 MSKU0000010 short DEHAM
        050282 MSKU0000014 short DKAAR
        050284 MSKU0000013 short DEHAM
        090082 HLXU0000004 fore DKAAR
        110082 HLXU0000004 aft DKAAR

        """,
    }

    second = run_command("depart next.bay")
    expect second == CommandResult {
      stdout: """
        DEHAM: 3 boxes to put back, 2 covers to close
          1. close      cover 1, bays 01-03 rows 02-01
          2. put back   020282 HLXU0000006 long for DKAAR
          3. put back   010182 MSKU0000015 short for DKAAR
          4. close      cover 2, bays 05-07 rows 02-01
          5. put back   050282 MSKU0000014 short for DKAAR

        """,
    }

    expect run_command("depart next.bay --out last.bay") == second
    expect run_command("depart last.bay --out none.bay")
      == refusal("last.bay: DKAAR is the last port, so there's no plan for --out")
    expect read_file_bytes("none.bay") is none
    expect run_command("depart last.bay") == CommandResult {
      stdout: """
        DKAAR: 0 boxes to put back, 1 cover to close
          1. close      cover 1, bays 01-03 rows 02-01

        """,
    }
  })
}

// Two long boxes are marked, and there's room for only one. The emptied bays 09-11 never held a
// long box, so they don't count.
const short_of_room_listing = """
  ship Skua
  voyage NLRTM DEHAM DKAAR
  cover 01-03 02-01
  010002 HLXU0000001 fore DEHAM
  030002 HLXU0000001 aft DEHAM
  010004 HLXU0000002 fore NLRTM
  030004 HLXU0000002 aft NLRTM
  050082 MSKU0000003 short NLRTM
  070082 MSKU0000004 short DKAAR
  050084 HLXU0000005 fore DKAAR
  070084 HLXU0000005 aft DKAAR
  050086 HLXU0000006 fore DEHAM
  070086 HLXU0000006 aft DEHAM
  050182 HLXU0000007 fore DKAAR
  070182 HLXU0000007 aft DKAAR
  090082 MSKU0000008 short NLRTM
  110082 MSKU0000009 short NLRTM

  """

test "a box with no slot is reported, and the job is finished without it" with scenarios {
  with_tool(() => {
    pack_sound("p", short_of_room_listing)
    expect run_command("depart p.bay --out next.bay") == CommandResult {
      exit_code: 5,
      stdout: """
        NLRTM: 1 box to put back, 1 cover to close
          1. put back   020004 HLXU0000005 long for DKAAR, from 060084
          2. close      cover 1, bays 01-03 rows 02-01

        """,
      stderr: "bayplan: p.bay: no slot for 060086 HLXU0000006 long for DEHAM\n",
    }

    expect run_command("slots next.bay") == CommandResult {
      stdout: """
        ship Skua
        voyage DEHAM DKAAR
        cover 01-03 02-01
        010002 HLXU0000001 fore DEHAM
        010004 HLXU0000005 fore DKAAR
        030002 HLXU0000001 aft DEHAM
        030004 HLXU0000005 aft DKAAR
        050182 HLXU0000007 fore DKAAR
        070082 MSKU0000004 short DKAAR
        070182 HLXU0000007 aft DKAAR

        """,
    }
  })
}

test "a crane can follow what depart prints, and ends with the plan that it saves" with scenarios {
  modeled = Model(sound_and_patchy(u64(each(0..12))))
  with_tool(() => {
    pack_sound("p", listing.show(modeled.plan()))
    after_lifts = Quay(modeled, run_command("lifts p.bay --port A").stdout)
    (list, ashore) = after_lifts.expected_returns()
    expect run_command("depart p.bay --out next.bay") == CommandResult {
      exit_code: if ashore.is_empty() { 0 } else { 5 },
      stdout: list,
      stderr: ashore.map(name => "bayplan: p.bay: no slot for {name}\n").join(""),
    }

    saved = run_command("slots next.bay")
    expect saved.exit_code == 0
    after_lifts.expect_crane_can_follow(list, ashore, listing.parse(saved.stdout))
  })
}

const unmended = "bayplan: p.bay: its problems have to be mended before the ship can depart\n"

// Its only problem is in a stack where nothing is lifted.
const lone_half_listing = """
  ship Auk
  voyage NLRTM DEHAM
  010082 MSKU0000001 short NLRTM
  010084 MSKU0000002 short DEHAM
  050082 HLXU0000003 fore DEHAM

  """

test "depart refuses a plan with problems, once they're reported" with scenarios {
  lone_half =
    "bayplan: p.bay: slot 050082 HLXU0000003: unmatched half: its aft half isn't in the next slot\n"
  (text, flaws) = each((lone_half_listing, lone_half), (flawed_listing, flaws_in("p.bay")))
  with_tool(() => {
    expect try_to_pack("p", text)
      == CommandResult { exit_code: 1, stderr: flaws.replace("p.bay", "p.txt") }
    for command in ["depart p.bay", "depart p.bay --out next.bay"] {
      expect run_command(command) == CommandResult { exit_code: 2, stderr: flaws + unmended }
    }

    expect read_file_bytes("next.bay") is none
  })
}
