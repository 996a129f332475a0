import ./samples { sketch }

// Boxes are named by their addresses.
fn names(vessel: Ship, lifts: [Size]) -> Text {
  lifts
    .map(lift => match vessel.pieces[lift] {
      :box(box) => "{box.address}"
      :cover(number, _) => "cover{number}"
    })
    .join(" ")
}

// The list for each port.
fn lists(lines: [Str]) -> List<Text> {
  vessel = Ship(sketch(lines))
  List.filled_by(3, call => names(vessel, lifts_at(vessel, call)))
}

// Each crane's list for the first port.
fn shares(lines: [Str], cranes: [Str]) -> List<Text> {
  vessel = Ship(sketch(lines))
  cranes.map(text => {
    names(vessel, share_of(vessel, 0, Bays.read(text) else panic("{text} isn't a run of bays")))
  })
}

test "cargo that's stowed in order needs nothing lifted aside" {
  expect lists(["010082 1 long C", "010084 2 long B", "010086 3 long A"])
    == ["010086", "010084", "010082"]
}

test "a box that's lifted aside goes back, and can be in the way again" {
  expect lists(["010082 1 short A", "010084 2 short B", "010086 3 short C"])
    == ["010086 010084 010082", "010086 010084", "010086"]
}

test "a long box over two due boxes is lifted once" {
  expect lists(["010082 1 short A", "030082 2 short A", "010084 3 long B"])
    == ["010084 010082 030082", "010084", ""]
}

test "a long box brings in what stands on its other end, but not what's under it" {
  expect lists(["010082 1 short A", "030082 2 short C", "010084 3 long C", "030086 4 short C"])[0]
    == "030086 010084 010082"
}

test "a cover is cleared all over before it's opened, and other covers stay shut" {
  expect lists([
    "cover 01-03 02-00",
    "cover 01-03 01-03",
    "010002 1 short A",
    "030282 2 short B",
    "030284 3 short B",
    "010182 4 short B",
    "010202 5 short C",
  ]) == ["030284 030282 cover1 010002", "030284 030282 010182", "cover1 010202"]
}

test "a long box under two covers needs both opened" {
  expect lists(["cover 01-03 00-00", "cover 05-07 00-00", "030002 1 long A", "070082 2 short B"])[0]
    == "070082 cover1 cover2 030002"
}

test "a box blocks what's below it even across a gap" {
  expect lists(["010002 1 short A", "010008 2 short B", "010082 3 short B"])[0]
    == "010082 010008 010002"
}

test "an unmatched half is given the room of a long box" {
  expect lists(["030082 1 short A", "010084 2 fore B"])[0] == "010084 030082"
  expect lists(["030082 1 aft A", "010084 2 short B"])[0] == "010084 030082"
  expect lists(["010082 1 aft A", "990082 2 fore A"])[0] == "010082 990082"
}

test "a crane gets the lifts in its bays, and leaves the others" {
  expect shares(
    ["cover 01-03 00-00", "010002 1 short A", "030082 2 short B", "050082 3 short A"],
    ["01-03", "05-05", "07-99", "01-99"],
  ) == ["030082 cover1 010002", "050082", "", "030082 cover1 010002 050082"]
}

test "a crane clears the whole of a cover that it has to open, and no other" {
  expect shares(
    ["cover 01-05 00-00", "010002 1 short A", "050082 2 short B"],
    ["01-01", "03-03", "05-05"],
  ) == ["050082 cover1 010002", "", "050082"]
}

test "a crane clears both ends of a long box in its way, but takes nothing from under it" {
  expect shares(
    ["010082 1 short A", "030082 2 short A", "010084 3 long B", "030086 4 short B"],
    ["01-01", "03-03"],
  ) == ["030086 010084 010082", "030086 010084 030082"]
}

test "a long box across two cranes' bays is in both lists only if it's due or in both their ways" {
  cranes = ["01-03", "05-07"]
  expect shares(["030082 1 long A"], cranes) == ["030082", "030082"]
  expect shares(["030082 1 short B", "050082 2 short A", "030084 3 long B"], cranes)
    == ["", "030084 050082"]
}

test "an unmatched half falls to the crane on its own slot, and still blocks like a long box" {
  cranes = ["01-03", "05-07"]
  expect shares(["030082 1 fore A", "050084 2 short B"], cranes) == ["050084 030082", "050084"]
  expect shares(["030082 1 short A", "050084 2 aft B"], cranes) == ["050084 030082", "050084"]
}
