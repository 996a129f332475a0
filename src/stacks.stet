// Groups whole containers into stacks, and shows them with their hatch covers.
import ./containers { Container }
import ./plan { Bay, Cover, Plan, Row, across, lies_across }
import ./ranges

// The boxes of one row, on deck or in the hold, that share bays. A long box ties the two bays that
// it's in into one stack. The boxes are listed from the top down.
type Stack { is_on_deck: Bool, row: Row, first_bay: Bay, last_bay: Bay, boxes: List<Container> }
  // Its boxes are all within its heading.
  claim every box in @boxes {
    @is_on_deck == (box.address.tier >= 82)
      and @row == box.address.row
      and @first_bay <= box.address.bay
      and box.address.bay + (if box.shape == :long { 2 } else { 0 }) <= @last_bay
  }

  // They reach both of its end bays, and long ones tie all of its bays together.
  claim any box in @boxes { box.address.bay == @first_bay }
  claim every bay: Bay {
    if @first_bay <= bay < @last_bay {
      any box in @boxes { box.shape == :long and box.address.bay == bay }
    }
  }

spec fn times_listed(stacks: [Stack], box: Container) -> Int {
  stacks.sum(stack => stack.boxes.count_of(box))
}

// Whether no two of the stacks have a slot in common.
spec fn are_apart(stacks: [Stack]) -> Bool {
  every i, first in stacks {
    every j, second in stacks {
      i == j
        or first.is_on_deck != second.is_on_deck
        or first.row != second.row
        or first.last_bay < second.first_bay
        or second.last_bay < first.first_bay
    }
  }
}

// Returns the stacks from bow to stern, with the deck before the hold, and from left to right.
fn group(boxes: [Container]) -> List<Stack> {
  claim every box: Container { times_listed(result, box) == boxes.count_of(box) }
  claim are_apart(result)

  var stacks = gather(boxes.sorted_by(box => position_of(box)))
  for edit stack in stacks { stack.sort_from_top() }
  stacks.sort_by(stack => (stack.first_bay, not stack.is_on_deck, across(stack.row)))
  stacks
}

// In this order, the boxes of each stack are next to each other.
fn position(is_deck: Bool, row: Row, bay: Bay) -> Int { (Int(is_deck) * 100 + row) * 100 + bay }

fn position_of(box: Container) -> Int {
  position(box.address.is_on_deck(), box.address.row, box.address.bay)
}

// Takes the boxes in order of position, so that each can only belong to the latest stack.
fn gather(boxes: [Container]) -> List<Stack> {
  proved require every later in 0..boxes.size {
    every earlier in 0..later { position_of(boxes[earlier]) <= position_of(boxes[later]) }
  }

  claim every box: Container { times_listed(result, box) == boxes.count_of(box) }
  claim are_apart(result)

  var stacks = List<Stack>()
  for index, box in boxes {
    invariant every other: Container {
      times_listed(stacks, other) == boxes[..index].count_of(other)
    }

    invariant every stack in stacks {
      every later in index..boxes.size {
        position(stack.is_on_deck, stack.row, stack.first_bay) <= position_of(boxes[later])
      }
    }

    invariant every later in 0..stacks.size {
      every earlier in 0..later {
        position(stacks[earlier].is_on_deck, stacks[earlier].row, stacks[earlier].last_bay)
          < position(stacks[later].is_on_deck, stacks[later].row, stacks[later].first_bay)
      }
    }

    if edit stacks.last() is some(stack) and stack.shares_a_bay(box) {
      stack.add(box)
    } else {
      stacks.push(Stack(box))
    }
  }

  stacks
}

fn Stack.new(box: Container) -> Stack {
  Stack {
    is_on_deck: box.address.is_on_deck(),
    row: box.address.row,
    first_bay: box.address.bay,
    last_bay: box.last_bay(),
    boxes: [box],
  }
}

fn Stack.add(edit self, box: Container) {
  proved require @shares_a_bay(box)

  @last_bay = max(@last_bay, box.last_bay())
  @boxes.push(box)
}

fn Stack.sort_from_top(edit self) {
  claim every box: Container { @boxes.count_of(box) == (old @boxes).count_of(box) }

  @boxes.sort_by(box => (-box.address.tier, box.address.bay))
}

fn Stack.shares_a_bay(self, box: Container) -> Bool {
  @is_on_deck == box.address.is_on_deck()
    and @row == box.address.row
    and @first_bay <= box.address.bay <= @last_bay
}

fn Stack.meets(self, cover: Cover) -> Bool {
  claim result == any bay in @first_bay..=@last_bay { lies_across(cover, bay, @row) }

  cover.spans(max(@first_bay, cover.first_bay), @row) and cover.first_bay <= @last_bay
}

fn Stack.heading(self, covers: [Cover]) -> Text {
  bays = if @first_bay == @last_bay {
    "bay {@first_bay.zero_pad(2)}"
  } else {
    "bays {ranges.show(@first_bay, @last_bay)}"
  }

  var numbers = List<Text>()
  for index, cover in covers {
    if @meets(cover) { numbers.push("{index + 1}") }
  }

  (level, side) = if @is_on_deck { ("Deck", "on") } else { ("Hold", "under") }
  which = match numbers {
    [] => "no cover"
    [number] => "cover {number}"
    else => "covers {numbers.join(", ")}"
  }

  "{level} stack, {bays} row {@row.zero_pad(2)}, {side} {which}"
}

pub fn show(loaded: Plan) -> Text {
  boxes = containers.join(loaded.slots)
  stacks = group(boxes)
  var text = "{loaded.ship}: {boxes.size.with_noun("box", "boxes")}"
  text.add(" in {loaded.slots.size.with_noun("slot", "slots")}")
  text.add(" and {stacks.size.with_noun("stack", "stacks")}\n")
  for index, cover in loaded.covers {
    above = boxes.count(box => box.address.is_on_deck() and box.meets(cover))
    below = boxes.count(box => not box.address.is_on_deck() and box.meets(cover))
    text.add("Cover {index + 1}, {cover.extent()}: ")
    text.add("{above.with_noun("box", "boxes")} on it, {below.with_commas()} under it\n")
  }

  for stack in stacks {
    text.add("\n{stack.heading(loaded.covers)}\n")
    for box in stack.boxes { text.add("  {box.describe(loaded.voyage)}\n") }
  }

  text
}
