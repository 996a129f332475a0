import ./model { Model, Stowage, crowded, sound }
import ./problems

fn expect_crane_can_follow(stowage: Stowage) {
  modeled = Model(stowage)
  loaded = modeled.plan()
  vessel = Ship(loaded)
  modeled.expect_crane_can_follow(List.filled_by(3, call => show(vessel, loaded.voyage, call)))
}

test "a crane can follow each list, delivers all the cargo, and lifts nothing needlessly" (
  stowage: Stowage,
) {
  expect_crane_can_follow(stowage)
}

test "a crane can follow the lists of a crowded ship" (seed: u64) {
  expect_crane_can_follow(crowded(seed))
}

test "on a sound ship, a box that's lifted aside is marked just if it would tilt" (seed: u64) {
  modeled = Model(sound(seed))
  loaded = modeled.plan()
  expect problems.find(loaded).is_empty()
  vessel = Ship(loaded)
  for call in 0..3 {
    modeled.expect_tilting_boxes_are_marked(call, show(vessel, loaded.voyage, call))
  }
}
