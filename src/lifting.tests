import ./samples { sketch }

// The list for each port, with boxes by their addresses.
fn lists(lines: [Str]) -> List<Text> {
  loaded = sketch(lines)
  vessel = Ship(loaded)
  List.filled_by(
    3,
    call => lifts_at(vessel, call)
      .map(lift => match vessel.pieces[lift] {
        :box(box) => "{box.address}"
        :cover(number, _) => "cover{number}"
      })
      .join(" "),
  )
}

test "cargo that's stowed in order needs nothing lifted aside" {
  expect lists(["010082 1 long C", "010084 2 long B", "010086 3 long A"])
    == ["010086", "010084", "010082"]
}

test "a box that's lifted aside goes back, and can be in the way again" {
  expect lists(["010082 1 short A", "010084 2 short B", "010086 3 short C"])
    == ["010086 010084 010082", "010086 010084", "010086"]
}

test "a long box over two due boxes is lifted once" {
  expect lists(["010082 1 short A", "030082 2 short A", "010084 3 long B"])
    == ["010084 010082 030082", "010084", ""]
}

test "a long box brings in what stands on its other end, but not what's under it" {
  expect lists(["010082 1 short A", "030082 2 short C", "010084 3 long C", "030086 4 short C"])[0]
    == "030086 010084 010082"
}

test "a cover is cleared all over before it's opened, and other covers stay shut" {
  expect lists([
    "cover 01-03 02-00",
    "cover 01-03 01-03",
    "010002 1 short A",
    "030282 2 short B",
    "030284 3 short B",
    "010182 4 short B",
    "010202 5 short C",
  ]) == ["030284 030282 cover1 010002", "030284 030282 010182", "cover1 010202"]
}

test "a long box under two covers needs both opened" {
  expect lists(["cover 01-03 00-00", "cover 05-07 00-00", "030002 1 long A", "070082 2 short B"])[0]
    == "070082 cover1 cover2 030002"
}

test "a box blocks what's below it even across a gap" {
  expect lists(["010002 1 short A", "010008 2 short B", "010082 3 short B"])[0]
    == "010082 010008 010002"
}

test "an unmatched half is given the room of a long box" {
  expect lists(["030082 1 short A", "010084 2 fore B"])[0] == "010084 030082"
  expect lists(["030082 1 aft A", "010084 2 short B"])[0] == "010084 030082"
  expect lists(["010082 1 aft A", "990082 2 fore A"])[0] == "010082 990082"
}

test "nothing can be lowered under a box or a closed cover" {
  [deck, cover, hold] = Ship(sketch([
    "cover 01-03 00-00", "010002 1 long B", "030082 2 short B",
  ])).pieces else panic("there are three pieces")
  expect can_lower([hold, cover, deck], []) and can_lower([deck], [cover, hold])
  expect not can_lower([hold], [cover]) and not can_lower([hold], [deck])
  expect not can_lower([cover, hold], []) and not can_lower([deck, cover], [hold])
}
