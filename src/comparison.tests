import ./listing
import ./model { Model }
import ./samples { AnyPlan, small_plan }
import ./stowages { crowded }

// The differences between the sample and its listing after an edit.
fn after_replacing(before: Str, after: Str) -> List<Text> {
  differences(small_plan(), listing.parse(listing.show(small_plan()).replace(before, after)))
}

test "each field of a slot is compared" {
  edited = each("AZAZ0000008 short NLRTM", "AZAZ0000009 fore NLRTM", "AZAZ0000009 short DEHAM")
  expect after_replacing("AZAZ0000009 short NLRTM", edited)
    == ["slot 010082: the C reader has AZAZ0000009 short NLRTM, and the new reader has {edited}"]
}

test "a slot that only one side fills is a difference" {
  expect after_replacing("010082", "010004") == [
    "slot 010004: the C reader has nothing, and the new reader has AZAZ0000009 short NLRTM",
    "slot 010082: the C reader has AZAZ0000009 short NLRTM, and the new reader has nothing",
  ]
}

test "the ship, the voyage and the covers are compared" {
  expect after_replacing("Petrel", "Tern")
    == ["ship: the C reader has Petrel, and the new reader has Tern"]
  expect after_replacing("NLRTM DEHAM", "DEHAM NLRTM")
    == ["voyage: the C reader has NLRTM DEHAM, and the new reader has DEHAM NLRTM"]
  expect after_replacing("cover 01-03 02-01", "")
    == ["cover 1: the C reader has bays 01-03 rows 02-01, and the new reader has nothing"]
}

test "plans differ just when they aren't equal" (first: AnyPlan, second: AnyPlan) {
  expect differences(first.plan(), first.plan()).is_empty()
  expect differences(first.plan(), second.plan()).is_empty() == (first.plan() == second.plan())
}

// Two generated plans differ in so much that they can't show that each difference is noticed.
test "a change to any one slot or cover of a crowded plan is found, from either side" {
  whole = Model(crowded(1)).plan()
  expect whole.covers.size >= 4 and whole.slots.size >= 50
  for address, cargo in whole.slots {
    var emptied = whole.slots, renumbered = whole.slots
    _ = emptied.swap_remove(address)
    renumbered[address] = plan.Cargo { ..cargo, number: "ZZZZ9999999" }
    for slots in [emptied, renumbered] {
      expect_one_difference(whole, Plan { ..whole, slots }, "slot {address}:")
    }
  }

  for index, cover in whole.covers {
    var covers = copy whole.covers[..]
    covers[index] = plan.Cover { ..cover, right_row: 99 }
    expect_one_difference(whole, Plan { ..whole, covers }, "cover {index + 1}:")
  }

  fewer = Plan { ..whole, covers: copy whole.covers[..whole.covers.size - 1] }
  expect_one_difference(whole, fewer, "cover {whole.covers.size}:")
}

fn expect_one_difference(first: Plan, second: Plan, subject: Str) {
  for lines in [differences(first, second), differences(second, first)] {
    expect lines.size == 1 and lines[0].starts_with(subject)
  }
}
