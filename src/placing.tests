import ./departure { Departure }
import ./problems
import ./samples { sketch }

// Where each box goes that's lifted aside at port A, in order of where it was.
fn moves(lines: [Str]) -> List<Text> {
  loaded = sketch(lines)
  expect problems.find(loaded).is_empty()
  Departure(loaded).moves.map(move => "{move.box.address} to {move.to}").sorted()
}

test "a box goes back as low as it can, over the boxes that weren't lifted" {
  expect moves(["010002 1 short B", "010004 2 short A", "010006 3 short C"]) == ["010006 to 010004"]
  expect moves(["010082 1 long A", "010084 2 long A", "010086 3 long B"]) == ["010086 to 010082"]
}

test "the latest port goes lowest, and boxes for one port keep their order" {
  expect moves(["010082 1 short A", "010084 2 short B", "010086 3 short B", "010088 4 short C"])
    == ["010084 to 010084", "010086 to 010086", "010088 to 010082"]
}

test "short boxes go in before long ones, whatever their ports" {
  expect moves([
    "010002 1 short A", "010004 2 short B", "030002 3 short B", "030004 4 short A",
    "010006 5 long C",
  ]) == ["010004 to 010002", "010006 to 010004"]
}

test "a box from the deck stays on deck, even over an empty hold" {
  expect moves(["cover 01-03 00-00", "010002 1 long A", "010082 2 long B"]) == ["010082 to 010082"]
}
