// `slots` and `stacks`.
import server/scenarios { CommandResult, run_command }
import ../listing
import ../model { Model, crowded }
import ../problems
import ../stacks
import ./tool { try_to_pack, with_tool }

test "stacks shows whole containers and their covers" with scenarios {
  with_tool(() => {
    expect run_command("stacks small.bay") == CommandResult {
      stdout: """
        Petrel: 2 boxes in 3 slots and 2 stacks
        Cover 1, bays 01-03 rows 02-01: 1 box on it, 1 under it

        Deck stack, bay 01 row 00, on cover 1
          010082 AZAZ0000009 short for NLRTM

        Hold stack, bays 01-03 row 00, under cover 1
          020002 MSKU1234565 long for DEHAM

        """,
    }
  })
}

test "slots, stacks and the report cover the whole of a crowded plan" with scenarios {
  whole = Model(crowded(u64(each(0..12)))).plan()
  with_tool(() => {
    _ = try_to_pack("model", listing.show(whole))
    expect listing.parse(run_command("slots model.bay").stdout) == whole
    ran = run_command("stacks model.bay")
    expect ran.stdout == stacks.show(whole)
    expect ran.stderr.lines().map(line => "{line}").sorted()
      == problems.find(whole).map(problem => "bayplan: model.bay: {problem}").sorted()
  })
}
