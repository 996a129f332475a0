// The tests of a port's whole list come first, and then those of a crane's share.
import server/scenarios { CommandResult, run_command }
import ../crane { Crane, expect_crane_can_follow }
import ../listing
import ../model { Model }
import ../stowages { crowded }
import ./tool { pack_sound, petrel, refusal, straddling_listing, try_to_pack, with_tool }

const petrel_lifts = """
  NLRTM: 2 boxes to discharge, 2 to lift aside, 1 cover to open
    1. discharge  020284 CMAU3000020 long for NLRTM
    2. lift aside 020282 CMAU3000014 long for DKAAR
    3. open       cover 1, bays 01-03 rows 02-00
    4. lift aside 020004 HLXU2000017 long for DEHAM, needs a new slot
    5. discharge  010002 MSKU1000016 short for NLRTM

  DEHAM: 3 boxes to discharge, 2 to lift aside, 2 covers to open (provisional until the ship leaves NLRTM)
    1. lift aside 020282 CMAU3000014 long for DKAAR
    2. discharge  010182 TGHU4000027 short for DEHAM
    3. open       cover 1, bays 01-03 rows 02-00
    4. discharge  020004 HLXU2000017 long for DEHAM
    5. lift aside 060182 OOLU5000021 long for DKAAR
    6. open       cover 3, bays 05-07 rows 02-01
    7. discharge  050002 OOLU5000016 short for DEHAM

  DKAAR: 4 boxes to discharge, 0 to lift aside, 2 covers to open (provisional until the ship leaves DEHAM)
    1. discharge  020282 CMAU3000014 long for DKAAR
    2. open       cover 1, bays 01-03 rows 02-00
    3. open       cover 2, bays 01-03 rows 01-03
    4. discharge  030002 MSKU1000021 short for DKAAR
    5. discharge  020102 TGHU4000011 long for DKAAR
    6. discharge  060182 OOLU5000021 long for DKAAR

  """

test "lifts lists every port of the voyage, or one" with scenarios {
  with_tool(() => {
    pack_sound("petrel", petrel)
    expect run_command("lifts petrel.bay") == CommandResult { stdout: petrel_lifts }
    expect run_command("lifts small.bay --port DEHAM") == CommandResult {
      stdout: """
        DEHAM: 1 box to discharge, 0 to lift aside, 1 cover to open (provisional until the ship leaves NLRTM)
          1. open       cover 1, bays 01-03 rows 02-01
          2. discharge  020002 MSKU1234565 long for DEHAM

        """,
    }

    expect run_command("lifts small.bay --port GBFXT")
      == refusal("small.bay: GBFXT isn't on the voyage, which is NLRTM DEHAM")
  })
}

// The latest port is on top, so `depart` turns the stack over. Nothing is due at D.
const overstowed_listing = """
  ship Tern
  voyage A B C D
  010082 MSKU0000001 short A
  010084 MSKU0000002 short B
  010086 MSKU0000003 short C

  """

test "a later port's list is provisional, until the ship has left the port before" with scenarios {
  with_tool(() => {
    pack_sound("a", overstowed_listing)
    expect run_command("lifts a.bay") == CommandResult {
      stdout: """
        A: 1 box to discharge, 2 to lift aside, 0 covers to open
          1. lift aside 010086 MSKU0000003 short for C
          2. lift aside 010084 MSKU0000002 short for B
          3. discharge  010082 MSKU0000001 short for A

        B: 1 box to discharge, 1 to lift aside, 0 covers to open (provisional until the ship leaves A)
          1. lift aside 010086 MSKU0000003 short for C
          2. discharge  010084 MSKU0000002 short for B

        C: 1 box to discharge, 0 to lift aside, 0 covers to open (provisional until the ship leaves B)
          1. discharge  010086 MSKU0000003 short for C

        D: 0 boxes to discharge, 0 to lift aside, 0 covers to open (provisional until the ship leaves C)

        """,
    }

    expect run_command("depart a.bay --out b.bay").exit_code == 0
    expect run_command("lifts b.bay --port B") == CommandResult {
      stdout: """
        B: 1 box to discharge, 0 to lift aside, 0 covers to open
          1. discharge  010084 MSKU0000002 short for B

        """,
    }
  })
}

// Two long boxes in the hold lie on two short ones, of which only one leaves at the first port. A
// third is on deck, where the hold doesn't count.
const uneven_hold_listing = """
  ship Tern
  voyage NLRTM DEHAM DKAAR
  cover 01-03 02-01
  010002 MSKU0000001 short NLRTM
  030002 MSKU0000002 short DKAAR
  010004 HLXU0000003 fore DEHAM
  030004 HLXU0000003 aft DEHAM
  010006 HLXU0000004 fore DKAAR
  030006 HLXU0000004 aft DKAAR
  010082 HLXU0000005 fore DKAAR
  030082 HLXU0000005 aft DKAAR

  """

test "every long box over an uneven stack is marked, and afresh at each port" with scenarios {
  with_tool(() => {
    pack_sound("p", uneven_hold_listing)
    expect run_command("lifts p.bay") == CommandResult {
      stdout: """
        NLRTM: 1 box to discharge, 3 to lift aside, 1 cover to open
          1. lift aside 020082 HLXU0000005 long for DKAAR
          2. open       cover 1, bays 01-03 rows 02-01
          3. lift aside 020006 HLXU0000004 long for DKAAR, needs a new slot
          4. lift aside 020004 HLXU0000003 long for DEHAM, needs a new slot
          5. discharge  010002 MSKU0000001 short for NLRTM

        DEHAM: 1 box to discharge, 2 to lift aside, 1 cover to open (provisional until the ship leaves NLRTM)
          1. lift aside 020082 HLXU0000005 long for DKAAR
          2. open       cover 1, bays 01-03 rows 02-01
          3. lift aside 020006 HLXU0000004 long for DKAAR, needs a new slot
          4. discharge  020004 HLXU0000003 long for DEHAM

        DKAAR: 3 boxes to discharge, 0 to lift aside, 1 cover to open (provisional until the ship leaves DEHAM)
          1. discharge  020082 HLXU0000005 long for DKAAR
          2. open       cover 1, bays 01-03 rows 02-01
          3. discharge  020006 HLXU0000004 long for DKAAR
          4. discharge  030002 MSKU0000002 short for DKAAR

        """,
    }
  })
}

// Each of two deck stacks loses a box at DEHAM. The one in bays 01-03 has lost one under its other
// end at NLRTM, so it's level again, and the one in bays 05-07 isn't.
const level_again_listing = """
  ship Skua
  voyage NLRTM DEHAM DKAAR
  cover 01-03 06-02
  cover 01-03 00-05
  cover 05-07 06-05
  010182 MSKU0000001 short NLRTM
  030182 MSKU0000002 short DKAAR
  010184 MSKU0000003 short DKAAR
  030184 MSKU0000004 short DEHAM
  010186 HLXU0000005 fore DKAAR
  030186 HLXU0000005 aft DKAAR
  050182 MSKU0000006 short DKAAR
  070182 MSKU0000007 short DEHAM
  050184 MSKU0000008 short DKAAR
  070184 MSKU0000009 short DKAAR
  050186 HLXU0000010 fore DKAAR
  070186 HLXU0000010 aft DKAAR

  """

test "a long box that goes back lower, but level, isn't marked" with scenarios {
  with_tool(() => {
    pack_sound("p", level_again_listing)
    expect run_command("lifts p.bay --port DEHAM") == CommandResult {
      stdout: """
        DEHAM: 2 boxes to discharge, 3 to lift aside, 0 covers to open (provisional until the ship leaves NLRTM)
          1. lift aside 020186 HLXU0000005 long for DKAAR
          2. discharge  030184 MSKU0000004 short for DEHAM
          3. lift aside 060186 HLXU0000010 long for DKAAR, needs a new slot
          4. lift aside 070184 MSKU0000009 short for DKAAR
          5. discharge  070182 MSKU0000007 short for DEHAM

        """,
    }
  })
}

// Its one cover is listed twice, and an unmatched half is under one end of its long box.
const doubled_cover_listing = """
  ship Auk
  voyage NLRTM DEHAM
  cover 01-03 02-01
  cover 01-03 02-01
  010002 MSKU0000001 fore DEHAM
  030002 MSKU0000002 short NLRTM
  010004 HLXU0000003 fore DEHAM
  030004 HLXU0000003 aft DEHAM

  """

test "a cover that's listed twice is reported, and still opened twice" with scenarios {
  flaws = """
    bayplan: p.txt: cover 2: it overlaps cover 1
    bayplan: p.txt: slot 010002 MSKU0000001: unmatched half: its aft half isn't in the next slot

    """

  with_tool(() => {
    expect try_to_pack("p", doubled_cover_listing) == CommandResult { exit_code: 1, stderr: flaws }
    expect run_command("lifts p.bay --port NLRTM") == CommandResult {
      exit_code: 1,
      stdout: """
        NLRTM: 1 box to discharge, 1 to lift aside, 2 covers to open
          1. open       cover 1, bays 01-03 rows 02-01
          2. open       cover 2, bays 01-03 rows 02-01
          3. lift aside 020004 HLXU0000003 long for DEHAM, needs a new slot
          4. discharge  030002 MSKU0000002 short for NLRTM

        """,
      stderr: flaws.replace("p.txt", "p.bay"),
    }
  })
}

test "a crane can follow what the command prints for a packed plan" with scenarios {
  modeled = Model(crowded(u64(each(0..12))))
  with_tool(() => {
    packed = try_to_pack("model", listing.show(modeled.plan()))
    lists = model.ports.map(name => run_command("lifts model.bay --port {name}").stdout)
    expect_crane_can_follow(modeled, lists)
    whole = run_command("lifts model.bay")
    expect whole.stdout == lists.join("\n") and whole.exit_code == packed.exit_code
  })
}

// Nothing lies across two of its three hatches, so cranes that meet between them share no lift. The
// middle one has no work at DEHAM.
const separate_hatches_listing = """
  ship Grey Fulmar
  voyage NLRTM DEHAM DKAAR
  cover 01-03 02-01
  cover 05-07 02-01
  cover 09-09 02-01
  010002 MSKU1000016 short NLRTM
  030002 MSKU1000021 short DKAAR
  010004 HLXU2000017 fore DEHAM
  030004 HLXU2000017 aft DEHAM
  010282 CMAU3000014 fore DKAAR
  030282 CMAU3000014 aft DKAAR
  010284 CMAU3000020 fore NLRTM
  030284 CMAU3000020 aft NLRTM
  050002 OOLU5000016 short DKAAR
  050182 OOLU5000021 fore NLRTM
  070182 OOLU5000021 aft NLRTM
  050184 OOLU5000037 fore DKAAR
  070184 OOLU5000037 aft DKAAR
  090002 TGHU4000011 short NLRTM
  090004 TGHU4000027 short DEHAM
  090282 TGHU4000032 short DKAAR

  """

test "lifts gives a crane its share of every port's list, or of one" with scenarios {
  with_tool(() => {
    pack_sound("a", separate_hatches_listing)
    expect run_command("lifts a.bay --bays 01-03") == CommandResult {
      stdout: """
        NLRTM, bays 01-03: 2 boxes to discharge, 2 to lift aside, 1 cover to open
          1. discharge  020284 CMAU3000020 long for NLRTM
          2. lift aside 020282 CMAU3000014 long for DKAAR
          3. open       cover 1, bays 01-03 rows 02-01
          4. lift aside 020004 HLXU2000017 long for DEHAM, needs a new slot
          5. discharge  010002 MSKU1000016 short for NLRTM

        DEHAM, bays 01-03: 1 box to discharge, 1 to lift aside, 1 cover to open (provisional until the ship leaves NLRTM)
          1. lift aside 020282 CMAU3000014 long for DKAAR
          2. open       cover 1, bays 01-03 rows 02-01
          3. discharge  020004 HLXU2000017 long for DEHAM

        DKAAR, bays 01-03: 2 boxes to discharge, 0 to lift aside, 1 cover to open (provisional until the ship leaves DEHAM)
          1. discharge  020282 CMAU3000014 long for DKAAR
          2. open       cover 1, bays 01-03 rows 02-01
          3. discharge  030002 MSKU1000021 short for DKAAR

        """,
    }

    expect run_command("lifts a.bay --port NLRTM --bays 05-99") == CommandResult {
      stdout: """
        NLRTM, bays 05-99: 2 boxes to discharge, 3 to lift aside, 1 cover to open
          1. lift aside 060184 OOLU5000037 long for DKAAR
          2. discharge  060182 OOLU5000021 long for NLRTM
          3. lift aside 090282 TGHU4000032 short for DKAAR
          4. open       cover 3, bays 09-09 rows 02-01
          5. lift aside 090004 TGHU4000027 short for DEHAM
          6. discharge  090002 TGHU4000011 short for NLRTM

        """,
    }

    expect run_command("lifts a.bay --bays 09-09 --port DEHAM") == CommandResult {
      stdout: """
        DEHAM, bays 09-09: 1 box to discharge, 1 to lift aside, 1 cover to open (provisional until the ship leaves NLRTM)
          1. lift aside 090282 TGHU4000032 short for DKAAR
          2. open       cover 3, bays 09-09 rows 02-01
          3. discharge  090004 TGHU4000027 short for DEHAM

        """,
    }

    pack_sound("petrel", petrel)
    expect run_command("lifts petrel.bay --port DEHAM --bays 05-07") == CommandResult {
      stdout: """
        DEHAM, bays 05-07: 1 box to discharge, 1 to lift aside, 1 cover to open (provisional until the ship leaves NLRTM)
          1. lift aside 060182 OOLU5000021 long for DKAAR
          2. open       cover 3, bays 05-07 rows 02-01
          3. discharge  050002 OOLU5000016 short for DEHAM

        """,
    }
  })
}

test "bays with no work, or beyond the ship, get just a heading" with scenarios {
  idle = each("05-07", "11-99")
  with_tool(() => {
    pack_sound("a", separate_hatches_listing)
    expect run_command("lifts a.bay --port DEHAM --bays {idle}") == CommandResult {
      stdout: "DEHAM, bays {idle}: 0 boxes to discharge, 0 to lift aside, 0 covers to open (provisional until the ship leaves NLRTM)\n",
    }
  })
}

test "bays in any other form are refused" with scenarios {
  form = each("09-05", "02-04", "1-3", "01", "01-101")
  with_tool(() => {
    expect run_command("lifts small.bay --bays {form}") == refusal(
      "--bays must be two odd bays in order, of two digits each, as in 05-07 (see --help)"
    )
  })
}

test "two cranes that are sent to one box are both told so" with scenarios {
  bays = each("01-01", "03-07")
  with_tool(() => {
    pack_sound("petrel", petrel)
    expect run_command("lifts petrel.bay --port DEHAM --bays {bays}").stdout
      .contains(". discharge  020004 HLXU2000017 long for DEHAM, shared\n")
  })
}

// Both bays under cover 1 have cargo for NLRTM, so cranes that meet between them both need it open.
// Cover 2 is all one crane's.
const split_hatch_listing = """
  # Two hatches, with CRLF and no last LF.
  ship Skua
  voyage NLRTM DEHAM DKAAR
  cover 01-03 02-01
  010002 MSKU1000016 short NLRTM
  030002 MSKU1000021 short DKAAR
  010004 HLXU2000017 fore DEHAM
  030004 HLXU2000017 aft DEHAM
  030102 TGHU4000011 short NLRTM
  010282 CMAU3000014 short DKAAR
  050002 OOLU5000016 short NLRTM
  cover 05-07 02-01
  """

test "a lift is shared just if the rest of the ship's cranes have it too" with scenarios {
  with_tool(() => {
    pack_sound("a", split_hatch_listing.replace("\n", "\r\n"))
    expect run_command("lifts a.bay --port NLRTM --bays 01-01") == CommandResult {
      stdout: """
        NLRTM, bays 01-01: 1 box to discharge, 2 to lift aside, 1 cover to open
          1. lift aside 010282 CMAU3000014 short for DKAAR, shared
          2. open       cover 1, bays 01-03 rows 02-01, shared
          3. lift aside 020004 HLXU2000017 long for DEHAM, needs a new slot
          4. discharge  010002 MSKU1000016 short for NLRTM

        """,
    }

    expect run_command("lifts a.bay --bays 03-07") == CommandResult {
      stdout: """
        NLRTM, bays 03-07: 2 boxes to discharge, 1 to lift aside, 2 covers to open
          1. lift aside 010282 CMAU3000014 short for DKAAR, shared
          2. open       cover 1, bays 01-03 rows 02-01, shared
          3. discharge  030102 TGHU4000011 short for NLRTM
          4. open       cover 2, bays 05-07 rows 02-01
          5. discharge  050002 OOLU5000016 short for NLRTM

        DEHAM, bays 03-07: 1 box to discharge, 1 to lift aside, 1 cover to open (provisional until the ship leaves NLRTM)
          1. lift aside 010282 CMAU3000014 short for DKAAR, shared
          2. open       cover 1, bays 01-03 rows 02-01, shared
          3. discharge  020004 HLXU2000017 long for DEHAM, shared

        DKAAR, bays 03-07: 2 boxes to discharge, 0 to lift aside, 1 cover to open (provisional until the ship leaves DEHAM)
          1. discharge  010282 CMAU3000014 short for DKAAR, shared
          2. open       cover 1, bays 01-03 rows 02-01
          3. discharge  030002 MSKU1000021 short for DKAAR

        """,
    }
  })
}

test "a line with both marks has the new slot first" with scenarios {
  with_tool(() => {
    pack_sound("a", straddling_listing)
    expect run_command("lifts a.bay --port NLRTM --bays 01-03") == CommandResult {
      stdout: """
        NLRTM, bays 01-03: 2 boxes to discharge, 2 to lift aside, 2 covers to open
          1. lift aside 070182 MSKU0000006 short for DEHAM, shared
          2. open       cover 1, bays 01-03 rows 02-01, shared
          3. open       cover 2, bays 05-07 rows 02-01, shared
          4. lift aside 040006 HLXU0000005 long for DKAAR, needs a new slot, shared
          5. discharge  030004 MSKU0000002 short for NLRTM
          6. discharge  030002 MSKU0000001 short for NLRTM

        """,
    }
  })
}

// Its only problem is in bay 01, far from the stack in bay 11.
const distant_flaw_listing = """
  ship Grey Fulmar
  voyage NLRTM DEHAM
  010182 HLXU2000017 fore NLRTM
  110082 MSKU1000016 short NLRTM
  110084 MSKU1000021 short DEHAM

  """

test "a crane's list comes with the problems of the whole plan" with scenarios {
  flaw =
    "bayplan: a.txt: slot 010182 HLXU2000017: unmatched half: its aft half isn't in the next slot\n"
  with_tool(() => {
    expect try_to_pack("a", distant_flaw_listing) == CommandResult { exit_code: 1, stderr: flaw }
    expect run_command("lifts a.bay --port NLRTM --bays 09-15") == CommandResult {
      exit_code: 1,
      stdout: """
        NLRTM, bays 09-15: 1 box to discharge, 1 to lift aside, 0 covers to open
          1. lift aside 110084 MSKU1000021 short for DEHAM
          2. discharge  110082 MSKU1000016 short for NLRTM

        """,
      stderr: flaw.replace("a.txt", "a.bay"),
    }
  })
}

test "a crane in the middle of a crowded ship is given its share of each list" with scenarios {
  stowage = crowded(u64(each(0..12)))
  modeled = Model(stowage)
  worker = Crane { first: stowage.region.first_bay + 1, last: stowage.region.first_bay + 2 }
  with_tool(() => {
    _ = try_to_pack("model", listing.show(modeled.plan()))
    whole = run_command("lifts model.bay")
    lists = whole.stdout.split_text("\n\n").list()
    shares = List.filled_by(3, call => worker.expected_list(modeled, call, lists[call]))
    expect run_command("lifts model.bay --bays {worker.bays()}")
      == CommandResult { ..whole, stdout: shares.join("\n") }
  })
}
