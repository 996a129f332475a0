import glue
import server/scenarios { CommandResult, run_command }
import ../listing
import ../samples { small_plan }
import ./tool { flawed_listing, flaws_in, last_port_listing, pack_sound, refusal, small_listing }
import ./tool { straddling_listing, try_to_pack, with_tool }

test "compare says that the readers agree, or that both refuse" with scenarios {
  with_tool(() => {
    expect run_command("compare small.bay")
      == CommandResult { stdout: "The readers agree on 3 filled slots.\n" }
    expect run_command("compare small.bay --against small.bay") == run_command("compare small.bay")
    expect run_command("compare small.txt")
      == refusal("small.txt: both readers refuse it: it isn't a plan file")
  })
}

test "compare shows the slots in which two files differ" with scenarios {
  with_tool(() => {
    pack_sound("new", small_listing + "010084 MSKU7654321 short NLRTM\n")
    expect run_command("compare small.bay --against new.bay") == CommandResult {
      exit_code: 4,
      stdout: "slot 010084: the C reader has nothing, and the new reader has MSKU7654321 short NLRTM\n",
    }

    expect run_command("compare small.bay --against new.txt")
      == refusal("new.txt: it isn't a plan file")
    expect run_command("compare new.txt --against small.bay") == refusal("new.txt: not a plan file")
  })
}

test "compare lists the voyage, then the covers, and then the slots in order" with scenarios {
  with_tool(() => {
    pack_sound("a", straddling_listing)
    pack_sound("b", last_port_listing)
    expect run_command("compare a.bay")
      == CommandResult { stdout: "The readers agree on 8 filled slots.\n" }
    expect run_command("compare a.bay --against b.bay") == CommandResult {
      exit_code: 4,
      stdout: """
        voyage: the C reader has NLRTM DEHAM DKAAR, and the new reader has DKAAR
        cover 2: the C reader has bays 05-07 rows 02-01, and the new reader has nothing
        slot 030002: the C reader has MSKU0000001 short NLRTM, and the new reader has HLXU0000005 fore DKAAR
        slot 030004: the C reader has MSKU0000002 short NLRTM, and the new reader has nothing
        slot 030006: the C reader has HLXU0000005 fore DKAAR, and the new reader has nothing
        slot 050002: the C reader has MSKU0000003 short NLRTM, and the new reader has HLXU0000005 aft DKAAR
        slot 050004: the C reader has MSKU0000004 short DEHAM, and the new reader has nothing
        slot 050006: the C reader has HLXU0000005 aft DKAAR, and the new reader has nothing
        slot 070182: the C reader has MSKU0000006 short DEHAM, and the new reader has nothing

        """,
    }
  })
}

// The real readers never disagree, so these tests set the C reader's answer.
test "compare notices a C reader that finds something else" with scenarios {
  with_tool(() => {
    Legacy.read.answer_next(Plan { ..small_plan(), ship: "Tern" })
    expect run_command("compare small.bay") == CommandResult {
      exit_code: 4,
      stdout: "ship: the C reader has Tern, and the new reader has Petrel\n",
    }

    Legacy.read.answer_next(small_plan())
    expect run_command("compare small.txt") == CommandResult {
      exit_code: 4,
      stdout: "Only the new reader refuses the file: it isn't a plan file\n",
    }
  })
}

test "compare reports the problems of a plan that only one reader accepts" with scenarios {
  with_tool(() => {
    expect try_to_pack("bad", flawed_listing).exit_code == 1
    Legacy.read.answer_next(glue.LibraryError { message: "out of memory" })
    expect run_command("compare bad.bay") == CommandResult {
      exit_code: 4,
      stdout: "Only the C reader refuses the file: out of memory\n",
      stderr: flaws_in("bad.bay"),
    }

    Legacy.read.answer_next(listing.parse(flawed_listing))
    expect run_command("compare bad.txt") == CommandResult {
      exit_code: 4,
      stdout: "Only the new reader refuses the file: it isn't a plan file\n",
      stderr: flaws_in("bad.txt"),
    }
  })
}
