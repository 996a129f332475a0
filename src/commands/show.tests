import server/scenarios { CommandResult, run_command }
import ../listing
import ../model { Model }
import ../problems
import ../stacks
import ../stowages { crowded }
import ./tool { pack_sound, straddling_listing, try_to_pack, with_tool }

test "stacks shows whole containers and their covers" with scenarios {
  with_tool(() => {
    expect run_command("stacks small.bay") == CommandResult {
      stdout: """
        Petrel: 2 boxes in 3 slots and 2 stacks
        Cover 1, bays 01-03 rows 02-01: 1 box on it, 1 under it

        Deck stack, bay 01 row 00, on cover 1
          010082 AZAZ0000009 short for NLRTM

        Hold stack, bays 01-03 row 00, under cover 1
          020002 MSKU1234565 long for DEHAM

        """,
    }
  })
}

test "stacks names every cover that a stack meets, or says that there's none" with scenarios {
  with_tool(() => {
    pack_sound("a", straddling_listing)
    expect run_command("stacks a.bay") == CommandResult {
      stdout: """
        Puffin: 7 boxes in 8 slots and 3 stacks
        Cover 1, bays 01-03 rows 02-01: 0 boxes on it, 3 under it
        Cover 2, bays 05-07 rows 02-01: 1 box on it, 3 under it

        Hold stack, bays 03-05 row 00, under covers 1, 2
          040006 HLXU0000005 long for DKAAR
          030004 MSKU0000002 short for NLRTM
          050004 MSKU0000004 short for DEHAM
          030002 MSKU0000001 short for NLRTM
          050002 MSKU0000003 short for NLRTM

        Deck stack, bay 07 row 01, on cover 2
          070182 MSKU0000006 short for DEHAM

        Deck stack, bay 09 row 00, on no cover
          090082 MSKU0000007 short for DKAAR

        """,
    }
  })
}

test "slots, stacks and the report cover the whole of a crowded plan" with scenarios {
  whole = Model(crowded(u64(each(0..12)))).plan()
  with_tool(() => {
    _ = try_to_pack("model", listing.show(whole))
    expect listing.parse(run_command("slots model.bay").stdout) == whole
    ran = run_command("stacks model.bay")
    expect ran.stdout == stacks.show(whole)
    expect ran.stderr.lines().map(line => "{line}").sorted()
      == problems.find(whole).map(problem => "bayplan: model.bay: {problem}").sorted()
  })
}
