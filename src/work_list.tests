import ./crane { Crane, expect_common_lifts_are_marked, expect_crane_can_follow }
import ./crane { expect_cranes_share_the_work, expect_tilting_boxes_are_marked }
import ./model { Model }
import ./problems
import ./stowages { Call, Stowage, crowded, sound_and_patchy, sound_and_tall }

fn expect_lists_can_be_followed(stowage: Stowage) {
  modeled = Model(stowage)
  loaded = modeled.plan()
  vessel = Ship(loaded)
  expect_crane_can_follow(modeled, List.filled_by(3, call => show(vessel, loaded.voyage, call)))
}

test "a crane can follow each list, delivers all the cargo, and lifts nothing needlessly" (
  stowage: Stowage,
) {
  expect_lists_can_be_followed(stowage)
}

test "a crane can follow the lists of a crowded ship" (seed: u64) {
  expect_lists_can_be_followed(crowded(seed))
}

test "on a sound ship, a box that's lifted aside is marked just if it would tilt" (seed: u64) {
  modeled = Model(sound_and_tall(seed))
  loaded = modeled.plan()
  expect problems.find(loaded).is_empty()
  vessel = Ship(loaded)
  for call in 0..3 {
    expect_tilting_boxes_are_marked(modeled, call, show(vessel, loaded.voyage, call))
  }
}

fn list_for(worker: Crane, vessel: Ship, voyage: Voyage, call: Size) -> Text {
  show(vessel, voyage, call, Bays.read(worker.bays()) else panic("a crane's bays are in order"))
}

// Tries every run of the model ship's five bays, every two runs that are apart, and every place
// where two cranes could meet.
fn expect_cranes_get_their_shares(stowage: Stowage, call: Call) {
  modeled = Model(stowage)
  loaded = modeled.plan()
  vessel = Ship(loaded)
  whole = show(vessel, loaded.voyage, call)
  bow = stowage.region.first_bay
  var earlier = List<(Crane, Text)>()
  for first in bow..bow + 5 {
    for last in first..bow + 5 {
      worker = Crane { first, last }
      list = list_for(worker, vessel, loaded.voyage, call)
      expect list == worker.expected_list(modeled, call, whole)
      worker.expect_it_can_work_alone(modeled, call, list)
      for (other, other_list) in earlier {
        if other.last < first { expect_common_lifts_are_marked(modeled, other_list, list) }
      }

      earlier.push((worker, list))
    }
  }

  for aft_bay in bow + 1..bow + 5 {
    fore = list_for(Crane { first: 0, last: aft_bay - 1 }, vessel, loaded.voyage, call)
    aft = list_for(Crane { first: aft_bay, last: 49 }, vessel, loaded.voyage, call)
    expect_cranes_share_the_work(modeled, whole, fore, aft, aft_bay)
  }
}

test "each crane gets its share of a list, and can follow it alone" (stowage: Stowage, call: Call) {
  expect_cranes_get_their_shares(stowage, call)
}

test "each crane gets its share on a crowded ship" (seed: u64, call: Call) {
  expect_cranes_get_their_shares(crowded(seed), call)
}

test "each crane gets its share on a sound ship" (seed: u64, call: Call) {
  expect_cranes_get_their_shares(sound_and_patchy(seed), call)
}
