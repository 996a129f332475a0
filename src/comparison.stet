// Finds where two readings of a plan differ.
import ./plan { Address, Plan }

// Returns a line for each difference, and none if the plans are the same.
pub fn differences(first: Plan, second: Plan) -> List<Text> {
  var lines = List<Text>()
  if first.ship != second.ship { lines.push(line("ship", first.ship, second.ship)) }
  if first.voyage != second.voyage {
    lines.push(line("voyage", first.voyage.join(" "), second.voyage.join(" ")))
  }

  for index in 0..max(first.covers.size, second.covers.size) {
    if first.covers.get(index) == second.covers.get(index) { continue }
    lines.push(line("cover {index + 1}", cover_text(first, index), cover_text(second, index)))
  }

  only_in_second = second.slots.keys().filter(address => not first.slots.has(address))
  for address in (first.slots.keys() + only_in_second).sorted() {
    // The texts have ports by name, so a port that's added to the voyage doesn't change every slot.
    (before, after) = (slot_text(first, address), slot_text(second, address))
    if before != after { lines.push(line("slot {address}", before, after)) }
  }

  lines
}

fn line(subject: Str, first: Str, second: Str) -> Text {
  "{subject}: the C reader has {first}, and the new reader has {second}"
}

fn cover_text(loaded: Plan, index: Int) -> Text {
  cover = loaded.covers.get(index) else return "nothing"
  cover.extent()
}

fn slot_text(loaded: Plan, address: Address) -> Text {
  loaded.describe(loaded.slots.get(address) else return "nothing")
}
