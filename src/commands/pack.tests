// How `pack` reads a listing. saving.tests has the rules for `--out`.
import server/scenarios { CommandResult, read_file_bytes, run_command, write_file }
import ../listing
import ../samples { small_file }
import ./tool { refusal, small_listing, try_to_pack, with_tool }

test "pack writes a plan file, and slots lists it" with scenarios {
  with_tool(() => {
    expect run_command("pack small.txt --out new.bay") == CommandResult {}
    expect read_file_bytes("new.bay") == small_file()
    expect run_command("slots new.bay") == CommandResult { stdout: small_listing }
  })
}

test "pack refuses a bad listing, and leaves the old file" with scenarios {
  with_tool(() => {
    write_file("bad.txt", small_listing + "050002 MSKU7654321 short GBFXT\n")
    expect run_command("pack bad.txt --out small.bay")
      == refusal("bad.txt: line 7: that port isn't on the voyage")
    expect run_command("pack small.bay --out new.bay") == refusal("small.bay: it isn't UTF-8 text")
    expect read_file_bytes("small.bay") == small_file()
  })
}

test "pack refuses a comment that hides a slot behind a lone CR" with scenarios {
  with_tool(() => {
    start = "ship Tern\nvoyage A B\n010082 MSKU0000001 short A\n"
    expect try_to_pack("p", start + "# late cargo\r010084 MSKU0000002 short B\r")
      == refusal("p.txt: line 4: text follows a lone CR in a comment, and only LF ends a line")
    expect read_file_bytes("p.bay") is none
  })
}

test "pack refuses a cover line that's cut short" with scenarios {
  with_tool(() => {
    expect try_to_pack("p", "ship Tern\nvoyage A B\n010102 MSKU0000001 short A\ncover 01-03 02-0")
      == refusal("p.txt: line 4: {listing.Mistake.bad_cover.message}")
    expect read_file_bytes("p.bay") is none
  })
}
