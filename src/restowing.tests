import ./samples { sketch }

// The addresses of the boxes that need a new slot at port A.
fn marked(lines: [Str]) -> List<Text> {
  vessel = Ship(sketch(lines))
  staying = Staying(vessel, 0)
  vessel.pieces.filter_map(piece => {
    if piece is :box(box) and staying.needs_new_slot(piece) { "{box.address}" } else { none }
  })
}

test "a long box goes back if both boxes under it leave, and isn't marked if it leaves too" {
  expect marked(["010002 1 short A", "030002 2 short A", "010004 3 long B"]).is_empty()
  expect marked(["010002 1 short A", "030002 2 short B", "010004 3 long A"]).is_empty()
}

test "an uneven hold doesn't mark the deck stack over it" {
  expect marked(["970078 1 short B", "970080 2 long B", "970082 3 long B"]) == ["970080"]
  expect marked(["970080 1 short B", "970082 2 long A", "970098 3 long B"]).is_empty()
}

test "an unmatched half counts only in its own slot, and is never marked" {
  expect marked(["010002 1 fore B", "030002 2 short A", "010004 3 long B"]) == ["010004"]
  expect marked(["010002 1 short A", "030002 2 aft B", "010004 3 long B"]) == ["010004"]
  expect marked(["010002 1 short A", "030002 2 short B", "010004 3 fore B", "030004 4 aft B"])
    .is_empty()
}

test "halves that name different ports both leave at the earlier one" {
  expect marked(["010002 1 fore A", "030002 1 aft C", "010004 2 long B"]).is_empty()
}
