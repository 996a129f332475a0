import ./samples { AnyPlan, small_plan }

// The differences between the sample and its listing after an edit.
fn after_replacing(before: Str, after: Str) -> List<Text> {
  differences(small_plan(), listing.parse(listing.show(small_plan()).replace(before, after)))
}

test "each field of a slot is compared" {
  edited = each("AZAZ0000008 short NLRTM", "AZAZ0000009 fore NLRTM", "AZAZ0000009 short DEHAM")
  expect after_replacing("AZAZ0000009 short NLRTM", edited)
    == ["slot 010082: the C reader has AZAZ0000009 short NLRTM, and the new reader has {edited}"]
}

test "a slot that only one side fills is a difference" {
  expect after_replacing("010082", "010004") == [
    "slot 010004: the C reader has nothing, and the new reader has AZAZ0000009 short NLRTM",
    "slot 010082: the C reader has AZAZ0000009 short NLRTM, and the new reader has nothing",
  ]
}

test "the ship, the voyage and the covers are compared" {
  expect after_replacing("Petrel", "Tern")
    == ["ship: the C reader has Petrel, and the new reader has Tern"]
  expect after_replacing("NLRTM DEHAM", "DEHAM NLRTM")
    == ["voyage: the C reader has NLRTM DEHAM, and the new reader has DEHAM NLRTM"]
  expect after_replacing("cover 01-03 02-01", "")
    == ["cover 1: the C reader has bays 01-03 rows 02-01, and the new reader has nothing"]
}

test "plans differ just when they aren't equal" (first: AnyPlan, second: AnyPlan) {
  expect differences(first.plan(), first.plan()).is_empty()
  expect differences(first.plan(), second.plan()).is_empty() == (first.plan() == second.plan())
}
