import ./samples { sketch }

fn order(lines: [Str]) -> List<Text> {
  loaded = sketch(lines)
  Ship(loaded).pieces.map(piece => match piece {
    :box(box) => "{box.address}"
    :cover(number, _) => "cover {number}"
  })
}

test "a section is emptied from the top down, with its cover between deck and hold" {
  expect order([
    "cover 01-03 02-01", "010080 1 long A", "010182 2 long A", "010282 3 long A", "010184 4 long A",
  ]) == ["010184", "010282", "010182", "cover 1", "010080"]
}

test "the crane finishes one section before it begins the next" {
  expect order(["cover 01-03 00-00", "cover 05-07 00-00", "010002 1 long A", "050082 2 long A"])
    == ["cover 1", "010002", "050082", "cover 2"]
}

test "a box that stands on two covers ties their sections together" {
  expect order(["cover 01-03 00-00", "cover 05-07 00-00", "010002 1 long A", "030082 2 long A"])
    == ["030082", "cover 1", "cover 2", "010002"]
}
