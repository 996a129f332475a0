import ./model { Model }
import ./quay { Quay }
import ./samples { sketch }
import ./stowages { sound_and_patchy, sound_and_tall }
import ./work_list

fn order(lines: [Str]) -> List<Text> {
  Departure(sketch(lines)).steps.map(step => match step {
    :put_back(move) => "{move.to}"
    :close(number, _) => "cover {number}"
  })
}

test "a section is filled from the bottom up, and each tier from the left and then the bow" {
  expect order([
    "cover 01-03 02-01", "010002 1 short A", "010004 2 short B", "010182 3 short B",
    "030282 4 short B", "010282 5 short B", "010284 6 short B",
  ]) == ["010002", "cover 1", "010282", "030282", "010182", "010284"]
}

test "covers close in the order that they were opened" {
  expect order([
    "cover 01-03 01-01", "cover 03-03 00-00", "cover 01-01 00-00", "010002 1 long A",
    "010102 2 long A",
  ]) == ["cover 2", "cover 3", "cover 1"]
}

test "a box that was discharged still ties two sections together" {
  lines: List<Str> = [
    "cover 01-03 00-00", "cover 05-07 00-00", "010002 1 short A", "010082 2 short B",
    "070002 3 short A",
  ]

  expect order(lines) == ["cover 1", "010082", "cover 2"]
  expect order(lines + ["030082 4 long A"]) == ["cover 1", "cover 2", "010082"]
}

test "nothing can be lowered under a box or a closed cover" {
  [deck, cover, hold] = Ship(sketch([
    "cover 01-03 00-00", "010002 1 long B", "030082 2 short B",
  ])).pieces else panic("there are three pieces")
  expect can_lower([hold, cover, deck], []) and can_lower([deck], [cover, hold])
  expect not can_lower([hold], [cover]) and not can_lower([hold], [deck])
  expect not can_lower([cover, hold], []) and not can_lower([deck, cover], [hold])
}

test "a crane can follow the return list, which is the one that the model quay works out" (
  seed: u64,
) {
  modeled = Model(if each(true, false) { sound_and_patchy(seed) } else { sound_and_tall(seed) })
  loaded = modeled.plan()
  expect problems.find(loaded).is_empty()
  after_lifts = Quay(modeled, work_list.show(Ship(loaded), loaded.voyage, 0))
  leaving = Departure(loaded)
  list = work_list.show_returns(leaving.steps, loaded.voyage)
  ashore = leaving.ashore.map(box => box.describe(loaded.voyage))
  next = leaving.next else panic("the voyage has three ports")
  after_lifts.expect_crane_can_follow(list, ashore, next)
  expect (list, ashore) == after_lifts.expected_returns()
}
