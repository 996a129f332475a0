import ./departure { Departure }
import ./problems
import ./samples { sketch }

// Where each box goes that's lifted aside at port A, in order of where it was, and then those
// with no slot.
fn moves(lines: [Str]) -> List<Text> {
  loaded = sketch(lines)
  expect problems.find(loaded).is_empty()
  done = Departure(loaded)
  made = done.steps.filter_map(step => if step is :put_back(move) { move } else { none })
  made.map(move => "{move.box.address} to {move.to}").sorted()
    + done.ashore.map(box => "{box.address} ashore")
}

test "a box goes back as low as it can, over the boxes that weren't lifted" {
  expect moves(["010002 1 short B", "010004 2 short A", "010006 3 short C"]) == ["010006 to 010004"]
  expect moves(["010082 1 long A", "010084 2 long A", "010086 3 long B"]) == ["010086 to 010082"]
}

test "the latest port goes lowest, and boxes for one port keep their order" {
  expect moves(["010082 1 short A", "010084 2 short B", "010086 3 short B", "010088 4 short C"])
    == ["010084 to 010084", "010086 to 010086", "010088 to 010082"]
}

test "short boxes go in before long ones, whatever their ports" {
  expect moves([
    "010002 1 short A", "010004 2 short B", "030002 3 short B", "030004 4 short A",
    "010006 5 long C",
  ]) == ["010004 to 010002", "010006 to 010004"]
}

test "a box from the deck stays on deck, even over an empty hold" {
  expect moves(["cover 01-03 00-00", "010002 1 long A", "010082 2 long B"]) == ["010082 to 010082"]
}

// The long box, for port C, can't go back.
const uneven: List<Str> = ["090082 1 short A", "110082 2 short C", "090084 3 long C"]

fn new_slot(lines: [Str]) -> Text {
  line = moves(uneven + lines).first_where(line => line.starts_with("090084"))
    else panic("it's placed or reported")
  line.trim_prefix("090084 ").trim_prefix("to ")
}

test "a marked box goes only where a long box stood, level and no higher" {
  expect new_slot([]) == "ashore"
  expect new_slot(["010082 4 short A", "030082 5 short A"]) == "ashore"
  expect new_slot(["010082 4 long C"]) == "ashore"
  expect new_slot(["010082 4 long A", "010084 5 long C"]) == "010084"
  expect new_slot(["010082 4 short A", "030082 5 short C", "010084 6 long A"]) == "ashore"
  expect new_slot(["010082 4 short C", "030082 5 short C", "010084 6 long A"]) == "010084"
  expect new_slot(["970002 4 long A"]) == "970002"
}

test "a marked box avoids earlier cargo in its stack, if it can" {
  near: List<Str> = ["050082 4 short C", "070082 5 short B", "050084 6 long A"]
  expect new_slot(near) == "050084"
  expect new_slot(near + ["210082 7 long C", "210084 8 long A"]) == "210084"
}

test "on deck, it also avoids earlier cargo anywhere under a cover that it stands on" {
  decks: List<Str> = ["050082 4 long A", "210082 5 long A", "030102 6 short B"]
  expect new_slot(decks + ["cover 03-05 00-01"]) == "210082"
  expect new_slot(decks + ["cover 03-03 00-01", "cover 05-07 00-01"]) == "050082"
  expect new_slot(decks + ["cover 07-07 00-01", "070102 7 short B"]) == "210082"
  expect new_slot(decks + ["cover 03-07 00-01", "050002 7 long A"]) == "050002"
}

test "earlier cargo that's beside it on a cover doesn't count" {
  expect new_slot(["cover 05-07 00-01", "050082 4 long A", "050182 5 long B", "210082 6 long A"])
    == "050082"
}

test "then it takes the nearest bay, the lowest tier, the bow and the left" {
  expect new_slot(["010002 4 long A", "130082 5 long A"]) == "130082"
  expect new_slot(["050082 4 long A", "130002 5 long A"]) == "130002"
  expect new_slot(["050182 4 long A", "130282 5 long A"]) == "050182"
  expect new_slot(["050082 4 long A", "050182 5 long A", "050282 6 long A"]) == "050282"
}

test "marked boxes are tried latest port first, and then from the top down" {
  pile = uneven + ["090086 4 long C", "090088 5 long B"]
  expect moves(pile) == ["090086 ashore", "090084 ashore", "090088 ashore"]
  expect moves(pile + ["010002 6 long A", "010004 7 long A"])
    == ["090084 to 010004", "090086 to 010002", "090088 ashore"]
}
