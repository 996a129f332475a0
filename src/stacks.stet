// Groups whole containers into stacks, and shows them with their hatch covers.
import ./containers { Container }
import ./listing
import ./plan { Bay, Cover, Plan, Row, across, first_deck_tier }

// The boxes of one row, on deck or in the hold, that share bays. A long box ties the two bays that
// it's in into one stack. The boxes are listed from the top down.
data Stack { is_on_deck: Bool, row: Row, first_bay: Bay, last_bay: Bay, boxes: List<Container> }

fn is_on_deck(box: Container) -> Bool { box.address.tier >= first_deck_tier }

// Returns the stacks from bow to stern, with the deck before the hold, and from left to right.
fn group(boxes: [Container]) -> List<Stack> {
  var stacks = List<Stack>()
  for box in boxes.sorted_by(box => (is_on_deck(box), box.address.row, box.address.bay)) {
    if edit stacks.last() is some(stack) and stack.shares_a_bay(box) {
      stack.last_bay = max(stack.last_bay, box.last_bay())
      stack.boxes.push(box)
    } else {
      stacks.push(Stack {
        is_on_deck: is_on_deck(box),
        row: box.address.row,
        first_bay: box.address.bay,
        last_bay: box.last_bay(),
        boxes: [box],
      })
    }
  }

  for edit stack in stacks {
    stack.boxes.sort_by(box => (-box.address.tier, box.address.bay))
  }

  stacks.sort_by(stack => (stack.first_bay, not stack.is_on_deck, across(stack.row)))
  stacks
}

fn Stack.shares_a_bay(self, box: Container) -> Bool {
  @is_on_deck == is_on_deck(box)
    and @row == box.address.row
    and @first_bay <= box.address.bay <= @last_bay
}

fn Stack.meets(self, cover: Cover) -> Bool {
  cover.spans(max(@first_bay, cover.first_bay), @row) and cover.first_bay <= @last_bay
}

fn box_meets(box: Container, cover: Cover) -> Bool {
  cover.spans(box.address.bay, box.address.row) or cover.spans(box.last_bay(), box.address.row)
}

fn Stack.heading(self, covers: [Cover]) -> Text {
  bays = if @first_bay == @last_bay {
    "bay {@first_bay.zero_pad(2)}"
  } else {
    "bays {listing.range(@first_bay, @last_bay)}"
  }

  var numbers = List<Text>()
  for index, cover in covers {
    if @meets(cover) { numbers.push("{index + 1}") }
  }

  (level, side) = if @is_on_deck { ("Deck", "on") } else { ("Hold", "under") }
  which = match numbers {
    [] => "no cover"
    [number] => "cover {number}"
    else => "covers {numbers.join(", ")}"
  }

  "{level} stack, {bays} row {@row.zero_pad(2)}, {side} {which}"
}

pub fn show(loaded: Plan) -> Text {
  boxes = containers.join(loaded.slots)
  stacks = group(boxes)
  var text = "{loaded.ship}: {boxes.size.with_noun("box", "boxes")}"
  text.add(" in {loaded.slots.size.with_noun("slot", "slots")}")
  text.add(" and {stacks.size.with_noun("stack", "stacks")}\n")
  for index, cover in loaded.covers {
    above = boxes.count(box => is_on_deck(box) and box_meets(box, cover))
    below = boxes.count(box => not is_on_deck(box) and box_meets(box, cover))
    text.add("Cover {index + 1}, {listing.cover_extent(cover)}: ")
    text.add("{above.with_noun("box", "boxes")} on it, {below.with_commas()} under it\n")
  }

  for stack in stacks {
    text.add("\n{stack.heading(loaded.covers)}\n")
    for box in stack.boxes { text.add("  {box.describe(loaded.voyage)}\n") }
  }

  text
}
