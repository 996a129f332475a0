// The rules for `--out`, which `pack` and `depart` share.
import file_details
import server/scenarios { CommandResult, check_all_or_nothing, check_concurrent }
import server/scenarios { read_file_bytes, run_command, write_file }
import ../samples { small_file }
import ./tool { flawed_listing, flaws_in, last_port_listing, pack_sound, petrel, refusal }
import ./tool { small_listing, straddling_listing, with_tool }

test "pack never overwrites its listing, and says so if it can't save" with scenarios {
  with_tool(() => {
    expect run_command("pack small.txt --out small.txt") == refusal("--out is the listing itself")
    expect read_file_bytes("small.txt") == small_listing.bytes
    expect run_command("pack small.txt --out nowhere/new.bay").exit_code == 3
    expect read_file_bytes("small.bay") == small_file()
  })
}

test "depart never overwrites its plan, and prints no list if it can't save" with scenarios {
  with_tool(() => {
    expect run_command("depart small.bay --out small.bay") == refusal("--out is the plan itself")
    expect run_command("depart small.bay --out ./small.bay") == refusal("--out is the plan itself")
    expect read_file_bytes("small.bay") == small_file()
    lost = run_command("depart small.bay --out nowhere/new.bay")
    expect lost.exit_code == 3 and lost.stdout.is_empty()
    expect lost == run_command("pack small.txt --out nowhere/new.bay")
  })
}

const saving_commands: List<Text> = ["pack petrel.txt", "depart small.bay"]

test "--out leaves a listing alone, even through a link" with scenarios {
  (command, out) = (each(saving_commands), each("small.txt", "link.bay"))
  with_tool(() => {
    file_details.make_symlink("small.txt", "link.bay")
    expect run_command("{command} --out {out}")
      == refusal("{out}: it isn't a plan file, so --out won't replace it")
    expect read_file_bytes("small.txt") == small_listing.bytes
  })
}

test "--out leaves a file that can't be read" with scenarios {
  command = each(saving_commands)
  with_tool(() => {
    write_file("old.bay", small_file())
    file_details.chmod("old.bay", 0o200)
    expect run_command("{command} --out old.bay")
      == CommandResult { exit_code: 3, stderr: "bayplan: old.bay: access is denied\n" }
    expect read_file_bytes("old.bay") == small_file()
  })
}

test "--out replaces a file just if it's empty or begins as a plan does" (rest: List<u8>)
    with scenarios {
  (command, start) = (each(saving_commands), each("", "BAY", "BAYP", "bayp", " BAYP"))
  before = concat([start, rest])
  with_tool(() => {
    usual = run_command("{command} --out new.bay")
    write_file("old", before)
    ran = run_command("{command} --out old")
    if before.is_empty() or before.starts_with("BAYP") {
      expect ran == usual and ran.exit_code == 0
      expect read_file_bytes("old") == read_file_bytes("new.bay")
    } else {
      expect ran == refusal("old: it isn't a plan file, so --out won't replace it")
      expect read_file_bytes("old") == before
    }
  })
}

test "pack refuses its own listing only once it has reported the problems" with scenarios {
  with_tool(() => {
    write_file("bad.txt", flawed_listing)
    expect run_command("pack bad.txt --out bad.txt") == CommandResult {
      exit_code: 2,
      stderr: flaws_in("bad.txt") + "bayplan: --out is the listing itself\n",
    }
  })
}

test "depart refuses the last port before it looks at --out" with scenarios {
  out = each("b.bay", "b.txt")
  with_tool(() => {
    pack_sound("b", last_port_listing)
    expect run_command("depart b.bay --out {out}")
      == refusal("b.bay: DKAAR is the last port, so there's no plan for --out")
  })
}

test "depart refuses its own plan before it reports a box with no slot, and any other file after"
    with scenarios {
  with_tool(() => {
    pack_sound("a", straddling_listing)
    expect run_command("depart a.bay --out ./a.bay") == refusal("--out is the plan itself")
    expect run_command("depart a.bay --out a.txt") == CommandResult {
      exit_code: 2,
      stderr: """
        bayplan: a.bay: no slot for 040006 HLXU0000005 long for DKAAR
        bayplan: a.txt: it isn't a plan file, so --out won't replace it

        """,
    }
  })
}

test "whatever fails, pack leaves the old plan or the new one" with scenarios {
  with_tool(() => check_all_or_nothing("pack petrel.txt --out small.bay", reads: [
    "slots small.bay",
  ]))
}

test "whatever fails, depart leaves the old file or the new plan" with scenarios {
  with_tool(() => {
    pack_sound("petrel", petrel)
    check_all_or_nothing("depart petrel.bay --out small.bay", reads: ["slots small.bay"])
  })
}

table Concurrent | arguments: Str {
  pack_petrel    | "pack petrel.txt --out small.bay"
  pack_small     | "pack small.txt --out small.bay"
  slots          | "slots small.bay"
  depart         | "depart small.bay --out next.bay"
}

test "two commands at once act as if one ran after the other" (
  first: Concurrent,
  second: Concurrent,
) with scenarios {
  with_tool(() => check_concurrent(first.arguments, second.arguments))
}
