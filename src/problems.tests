import ./model { Model }
import ./samples { sketch }
import ./stowages { crowded }

fn found(lines: [Str]) -> List<Text> {
  find(sketch(lines)).map(problem => match problem {
    :overlap(cover, earlier) => "{cover} overlaps {earlier}"
    :slot(address, _, fault) => "{address} {fault.name}"
  })
}

test "sound stowage has no problems" {
  expect found([]).is_empty()
  expect found([
    "cover 01-03 00-00",
    "010002 1 short A",
    "030002 2 short B",
    "010004 3 long C",
    "010006 4 long A",
    "010082 5 long A",
    "050082 6 short A",
    "070002 7 short A",
  ]).is_empty()
}

test "each unmatched half is reported" {
  expect found(["010082 1 fore A", "030082 2 aft A"])
    == ["010082 no_aft_half", "030082 no_fore_half"]
  expect found(["010002 1 aft A", "990002 2 fore A"])
    == ["010002 no_fore_half", "990002 no_aft_half"]
}

test "halves that name different ports are reported once" {
  expect found(["010082 1 fore A", "030082 1 aft B"]) == ["010082 ports_differ"]
}

test "a box over an empty slot is reported" {
  expect found(["010004 1 short A"]) == ["010004 gap_below"]
  expect found(["010082 1 short A", "010086 2 short A"]) == ["010086 gap_below"]
  expect found(["010182 1 short A", "010084 2 short A"]) == ["010084 gap_below"]
}

test "a long box needs support under both ends" {
  expect found(["010082 1 short A", "010084 2 long A"]) == ["030084 gap_below"]
  expect found(["030082 1 short A", "010084 2 long A"]) == ["010084 gap_below"]
}

test "nothing stands on the middle of a long box" {
  expect found(["010082 1 long A", "010084 2 short A", "030084 3 short A"])
    == ["010084 no_corner_below", "030084 no_corner_below"]
  expect found(["010082 1 long A", "050082 2 long A", "030084 3 long A"])
    == ["030084 no_corner_below", "050084 no_corner_below"]
}

test "a deck box over a loaded hold needs a cover" {
  expect found(["cover 01-01 02-00", "010102 1 short A", "010182 2 short A"])
    == ["010182 no_cover_below"]
  expect found(["cover 01-01 02-01", "010102 1 short A", "010182 2 short A"]).is_empty()
}

test "corners are checked at every tier, in the hold as on deck" {
  tier = 2 * each(2..50)
  if tier == 82 { return }
  (lower, upper) = ("0100{(tier - 2).zero_pad(2)}", "0100{tier.zero_pad(2)}")
  expect found(["{lower} 1 long A", "{upper} 2 short A"]).has("{upper} no_corner_below")
}

test "cargo at any tier makes a hold loaded" {
  tier = 2 * each(1..=40)
  expect found(["0100{tier.zero_pad(2)} 1 short A", "010082 2 short A"])
    .has("010082 no_cover_below")
}

test "each end of a long deck box needs a cover, which reaches only as far as its own bays" {
  boxes: List<Str> = ["030002 1 long A", "030082 2 long A"]
  expect found(boxes) == ["030082 no_cover_below", "050082 no_cover_below"]
  expect found(boxes + ["cover 01-03 00-00"]) == ["050082 no_cover_below"]
  expect found(boxes + ["cover 05-07 00-00"]) == ["030082 no_cover_below"]
  expect found(boxes + ["cover 01-03 00-00", "cover 05-07 00-00"]).is_empty()
}

test "each further box with the same number is reported once, whatever its shape" {
  expect found(["010002 1 short A", "010102 1 long B", "010202 1 aft A"])
    == ["010102 repeated_number", "010202 no_fore_half", "010202 repeated_number"]
}

test "one slot can have several problems" {
  expect found(["010002 1 long A", "050004 1 fore A"])
    == ["050004 no_aft_half", "050004 gap_below", "050004 repeated_number"]
}

test "covers that lie side by side or end to end don't overlap, but crossed ones do" {
  expect found(["cover 01-03 02-00", "cover 01-03 01-03", "cover 05-07 02-03"]).is_empty()
  expect found(["cover 01-99 00-00", "cover 51-51 98-99"]) == ["2 overlaps 1"]
}

test "each cover that overlaps earlier ones names the first, ahead of the slots' problems" (
  seed: u64,
) {
  modeled = Model(crowded(seed))
  covers = modeled.things.filter(thing => thing.call is none)
  var expected = List<Text>()
  for index, cover in covers {
    if covers[..index].find_where(other => other.shares_a_cell(cover.cells)) is some(first) {
      expected.push("cover {index + 1}: it overlaps cover {first + 1}")
    }
  }

  lines = find(modeled.plan()).map(problem => "{problem}")
  expect lines == expected + lines.filter(line => line.starts_with("slot "))
}
