// What all of the commands have in common. Each one's own tests are in commands/.
import server/scenarios { CommandResult, read_file_bytes, run_command }
import ./commands/tool { flawed_listing, flaws_in, refusal, try_to_pack, with_tool }
import ./problems

test "a file that's missing or isn't a plan is refused" with scenarios {
  with_tool(() => {
    expect run_command("slots none.bay") == refusal("none.bay: no such file or folder")
    expect run_command("slots small.txt") == refusal("small.txt: it isn't a plan file")
    expect run_command("").exit_code == 2
  })
}

test "an option that's given twice is refused, and nothing is printed or saved" with scenarios {
  (command, option) = each(
    ("lifts small.bay --port NLRTM --port DEHAM", "--port"),
    ("lifts small.bay --bays 01-03 --bays 05-07", "--bays"),
    ("compare small.bay --against small.txt --against small.bay", "--against"),
    ("pack small.txt --out one.bay --out two.bay", "--out"),
    ("depart small.bay --out one.bay --out two.bay", "--out"),
  )

  with_tool(() => {
    expect run_command(command) == refusal("{option} was given twice (see --help)")
    expect read_file_bytes("one.bay") is none and read_file_bytes("two.bay") is none
  })
}

expect problems.Fault.all.all(fault => flaws_in("bad.bay").contains(fault.message))

test "every command reports a plan's problems, and still does its job" with scenarios {
  with_tool(() => {
    expect try_to_pack("bad", flawed_listing)
      == CommandResult { exit_code: 1, stderr: flaws_in("bad.txt") }
    for (command, exit_code) in [
      ("slots bad.bay", 1),
      ("stacks bad.bay", 1),
      ("lifts bad.bay", 1),
      ("lifts bad.bay --port NLRTM", 1),
      ("compare bad.bay", 1),
      ("compare bad.bay --against small.bay", 4),
      ("compare small.bay --against bad.bay", 4),
    ] {
      ran = run_command(command)
      expect ran.exit_code == exit_code and ran.stderr == flaws_in("bad.bay")
      expect not ran.stdout.is_empty()
    }

    twice = run_command("compare bad.bay --against bad.bay")
    expect twice.exit_code == 1 and twice.stderr == flaws_in("bad.bay").repeat(2)
    expect run_command("compare bad.bay --against none.bay").stderr
      == flaws_in("bad.bay") + "bayplan: none.bay: no such file or folder\n"
  })
}

// Its last cover overlaps two earlier ones, of which only the first is named.
const overlapping_covers_listing = """
  ship Gull
  voyage NLRTM
  cover 09-11 04-03
  cover 01-03 04-00
  cover 05-07 03-05
  cover 03-05 00-03

  """

test "covers that overlap are a problem even on an empty ship" with scenarios {
  with_tool(() => {
    expect try_to_pack("p", overlapping_covers_listing)
      == CommandResult { exit_code: 1, stderr: "bayplan: p.txt: cover 4: it overlaps cover 2\n" }
    expect run_command("slots p.bay") == CommandResult {
      exit_code: 1,
      stdout: overlapping_covers_listing,
      stderr: "bayplan: p.bay: cover 4: it overlaps cover 2\n",
    }
  })
}
