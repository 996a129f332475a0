// These tests run the real main on a simulated machine, with the real C module.
import file_details
import server/scenarios { CommandResult, check_all_or_nothing, check_concurrent }
import server/scenarios { read_file_bytes, run_command, write_file }
import ./commands/tool { flawed_listing, flaws_in, pack_sound, petrel, refusal, small_listing }
import ./commands/tool { try_to_pack, with_tool }
import ./model { Model, crowded }
import ./samples { small_file }

test "pack writes a plan file, and slots lists it" with scenarios {
  with_tool(() => {
    expect run_command("pack small.txt --out new.bay") == CommandResult {}
    expect read_file_bytes("new.bay") == small_file()
    expect run_command("slots new.bay") == CommandResult { stdout: small_listing }
  })
}

test "pack refuses a bad listing, and leaves the old file" with scenarios {
  with_tool(() => {
    write_file("bad.txt", small_listing + "050002 MSKU7654321 short GBFXT\n")
    expect run_command("pack bad.txt --out small.bay")
      == refusal("bad.txt: line 7: that port isn't on the voyage")
    expect run_command("pack small.bay --out new.bay") == refusal("small.bay: it isn't UTF-8 text")
    expect run_command("pack small.txt --out small.txt") == refusal("--out is the listing itself")
    expect run_command("pack small.txt --out nowhere/new.bay").exit_code == 3
    expect read_file_bytes("small.bay") == small_file()
  })
}

test "pack refuses a comment that hides a slot behind a lone CR" with scenarios {
  with_tool(() => {
    start = "ship Tern\nvoyage A B\n010082 MSKU0000001 short A\n"
    expect try_to_pack("p", start + "# late cargo\r010084 MSKU0000002 short B\r")
      == refusal("p.txt: line 4: text follows a lone CR in a comment, and only LF ends a line")
    expect read_file_bytes("p.bay") is none
  })
}

test "pack refuses a cover line that's cut short" with scenarios {
  with_tool(() => {
    expect try_to_pack("p", "ship Tern\nvoyage A B\n010102 MSKU0000001 short A\ncover 01-03 02-0")
      == refusal("p.txt: line 4: {listing.Mistake.bad_cover.message}")
    expect read_file_bytes("p.bay") is none
  })
}

test "a file that's missing or isn't a plan is refused" with scenarios {
  with_tool(() => {
    expect run_command("slots none.bay") == refusal("none.bay: no such file or folder")
    expect run_command("slots small.txt") == refusal("small.txt: it isn't a plan file")
    expect run_command("").exit_code == 2
  })
}

test "an option that's given twice is refused, and nothing is printed or saved" with scenarios {
  (command, option) = each(
    ("lifts small.bay --port NLRTM --port DEHAM", "--port"),
    ("lifts small.bay --bays 01-03 --bays 05-07", "--bays"),
    ("compare small.bay --against small.txt --against small.bay", "--against"),
    ("pack small.txt --out one.bay --out two.bay", "--out"),
    ("depart small.bay --out one.bay --out two.bay", "--out"),
  )

  with_tool(() => {
    expect run_command(command) == refusal("{option} was given twice (see --help)")
    expect read_file_bytes("one.bay") is none and read_file_bytes("two.bay") is none
  })
}

test "stacks shows whole containers and their covers" with scenarios {
  with_tool(() => {
    expect run_command("stacks small.bay") == CommandResult {
      stdout: """
        Petrel: 2 boxes in 3 slots and 2 stacks
        Cover 1, bays 01-03 rows 02-01: 1 box on it, 1 under it

        Deck stack, bay 01 row 00, on cover 1
          010082 AZAZ0000009 short for NLRTM

        Hold stack, bays 01-03 row 00, under cover 1
          020002 MSKU1234565 long for DEHAM

        """,
    }
  })
}

test "slots, stacks and the report cover the whole of a crowded plan" with scenarios {
  whole = Model(crowded(u64(each(0..12)))).plan()
  with_tool(() => {
    _ = try_to_pack("model", listing.show(whole))
    expect listing.parse(run_command("slots model.bay").stdout) == whole
    ran = run_command("stacks model.bay")
    expect ran.stdout == stacks.show(whole)
    expect ran.stderr.lines().map(line => "{line}").sorted()
      == problems.find(whole).map(problem => "bayplan: model.bay: {problem}").sorted()
  })
}

expect problems.Fault.all.all(fault => flaws_in("bad.bay").contains(fault.message))

test "every command reports a plan's problems, and still does its job" with scenarios {
  with_tool(() => {
    expect try_to_pack("bad", flawed_listing)
      == CommandResult { exit_code: 1, stderr: flaws_in("bad.txt") }
    for (command, exit_code) in [
      ("slots bad.bay", 1),
      ("stacks bad.bay", 1),
      ("lifts bad.bay", 1),
      ("lifts bad.bay --port NLRTM", 1),
      ("compare bad.bay", 1),
      ("compare bad.bay --against small.bay", 4),
      ("compare small.bay --against bad.bay", 4),
    ] {
      ran = run_command(command)
      expect ran.exit_code == exit_code and ran.stderr == flaws_in("bad.bay")
      expect not ran.stdout.is_empty()
    }

    twice = run_command("compare bad.bay --against bad.bay")
    expect twice.exit_code == 1 and twice.stderr == flaws_in("bad.bay").repeat(2)
    expect run_command("compare bad.bay --against none.bay").stderr
      == flaws_in("bad.bay") + "bayplan: none.bay: no such file or folder\n"
  })
}

const gull_listing = """
  ship Gull
  voyage NLRTM
  cover 09-11 04-03
  cover 01-03 04-00
  cover 05-07 03-05
  cover 03-05 00-03

  """

test "covers that overlap are a problem even on an empty ship" with scenarios {
  with_tool(() => {
    expect try_to_pack("p", gull_listing)
      == CommandResult { exit_code: 1, stderr: "bayplan: p.txt: cover 4: it overlaps cover 2\n" }
    expect run_command("slots p.bay") == CommandResult {
      exit_code: 1,
      stdout: gull_listing,
      stderr: "bayplan: p.bay: cover 4: it overlaps cover 2\n",
    }
  })
}

test "depart never overwrites its plan, and prints no list if it can't save" with scenarios {
  with_tool(() => {
    expect run_command("depart small.bay --out small.bay") == refusal("--out is the plan itself")
    expect run_command("depart small.bay --out ./small.bay") == refusal("--out is the plan itself")
    expect read_file_bytes("small.bay") == small_file()
    lost = run_command("depart small.bay --out nowhere/new.bay")
    expect lost.exit_code == 3 and lost.stdout.is_empty()
    expect lost == run_command("pack small.txt --out nowhere/new.bay")
  })
}

const saving_commands: List<Text> = ["pack petrel.txt", "depart small.bay"]

test "--out leaves a listing alone, even through a link" with scenarios {
  (command, out) = (each(saving_commands), each("small.txt", "link.bay"))
  with_tool(() => {
    file_details.make_symlink("small.txt", "link.bay")
    expect run_command("{command} --out {out}")
      == refusal("{out}: it isn't a plan file, so --out won't replace it")
    expect read_file_bytes("small.txt") == small_listing.bytes
  })
}

test "--out leaves a file that can't be read" with scenarios {
  command = each(saving_commands)
  with_tool(() => {
    write_file("old.bay", small_file())
    file_details.chmod("old.bay", 0o200)
    expect run_command("{command} --out old.bay")
      == CommandResult { exit_code: 3, stderr: "bayplan: old.bay: access is denied\n" }
    expect read_file_bytes("old.bay") == small_file()
  })
}

test "--out replaces a file just if it's empty or begins as a plan does" (rest: List<u8>)
    with scenarios {
  (command, start) = (each(saving_commands), each("", "BAY", "BAYP", "bayp", " BAYP"))
  before = concat([start, rest])
  with_tool(() => {
    usual = run_command("{command} --out new.bay")
    write_file("old", before)
    ran = run_command("{command} --out old")
    if before.is_empty() or before.starts_with("BAYP") {
      expect ran == usual and ran.exit_code == 0
      expect read_file_bytes("old") == read_file_bytes("new.bay")
    } else {
      expect ran == refusal("old: it isn't a plan file, so --out won't replace it")
      expect read_file_bytes("old") == before
    }
  })
}

test "whatever fails, pack leaves the old plan or the new one" with scenarios {
  with_tool(() => check_all_or_nothing("pack petrel.txt --out small.bay", reads: [
    "slots small.bay",
  ]))
}

test "whatever fails, depart leaves the old file or the new plan" with scenarios {
  with_tool(() => {
    pack_sound("petrel", petrel)
    check_all_or_nothing("depart petrel.bay --out small.bay", reads: ["slots small.bay"])
  })
}

table Concurrent | arguments: Str {
  pack_petrel    | "pack petrel.txt --out small.bay"
  pack_small     | "pack small.txt --out small.bay"
  slots          | "slots small.bay"
  depart         | "depart small.bay --out next.bay"
}

test "two commands at once act as if one ran after the other" (
  first: Concurrent,
  second: Concurrent,
) with scenarios {
  with_tool(() => check_concurrent(first.arguments, second.arguments))
}
