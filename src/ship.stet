// Everything that a crane can lift off a ship, and what blocks what. A hatch cover is treated as a
// wide, flat box between the hold's top tier and the deck's lowest, so one rule covers both.
import ./containers { Container, fills, is_recorded }
import ./plan { Address, Bay, Cover, Plan, across, first_deck_tier }

pub type Piece = box(Container) | cover(number: Int, Cover)

// A position from left to right, as `across` gives it.
pub type Column = Int where 0 <= it <= 99

pub type Height = Int where 0 <= it <= 99

// A rectangle of the ship, seen from above.
pub data Area { first_bay: Bay, last_bay: Bay, left: Column, right: Column }
  where first_bay <= last_bay and left <= right

pub fn Piece.area(self) -> Area {
  match self {
    :box(box) => box_area(box)
    :cover(_, cover) => Area {
      first_bay: cover.first_bay,
      last_bay: cover.last_bay,
      left: across(cover.left_row),
      right: across(cover.right_row),
    }
  }
}

// An unmatched half may well be a whole long box, so it's given the room of one.
fn box_area(box: Container) -> Area {
  bay = box.address.bay
  column = across(box.address.row)
  Area {
    first_bay: if box.shape == :lone_aft and bay > 1 { bay - 2 } else { bay },
    last_bay: if box.shape == :lone_fore and bay < 99 { bay + 2 } else { box.last_bay() },
    left: column,
    right: column,
  }
}

pub fn Piece.height(self) -> Height {
  match self {
    :box(box) => box.address.tier
    :cover(_, _) => first_deck_tier - 1
  }
}

pub fn Piece.is_due(self, call: Int) -> Bool { self is :box(box) and box.call == call }

// Whether it's still on board when the ship arrives at that port.
pub fn Piece.is_aboard(self, call: Int) -> Bool {
  match self {
    :box(box) => box.call >= call
    :cover(_, _) => true
  }
}

pub spec fn overlap(a: Area, b: Area) -> Bool {
  a.first_bay <= b.last_bay
    and b.first_bay <= a.last_bay
    and a.left <= b.right
    and b.left <= a.right
}

// A crane lifts straight up, so anything above a piece blocks it, even across a gap.
pub spec fn blocks(upper: Piece, lower: Piece) -> Bool {
  upper.height() > lower.height() and overlap(upper.area(), lower.area())
}

// The pieces are in an order in which a crane could empty the ship.
pub type Ship { pub readonly pieces: List<Piece> }
  claim every i, first in @pieces {
    every j, second in @pieces {
      if blocks(first, second) { i < j }
    }
  }

pub spec fn Piece.is_in_slot(self, slot: Address) -> Bool { self is :box(box) and fills(box, slot) }

pub spec fn Piece.is_from(self, loaded: Plan) -> Bool {
  match self {
    :box(box) => is_recorded(loaded.slots, box)
    :cover(number, cover) => number >= 1 and loaded.covers.get(number - 1) == cover
  }
}

// Whether the pieces are all of the plan's boxes and covers, once each, and nothing else.
pub spec fn Ship.matches(self, loaded: Plan) -> Bool {
  (every slot, _ in loaded.slots {
    any piece in @pieces { piece.is_in_slot(slot) }
  })
    and (every index, cover in loaded.covers { @pieces.has(:cover(index + 1, cover)) })
    and (every piece in @pieces { piece.is_from(loaded) })
    and are_distinct(@pieces)
}

spec fn are_distinct<T: Exact>(items: [T]) -> Bool {
  every later in 0..items.size {
    every earlier in 0..later { items[earlier] != items[later] }
  }
}

pub fn Ship.new(loaded: Plan) -> Ship {
  claim result.matches(loaded)

  in_crane_order(containers.join(loaded.slots), loaded.covers)
}

// The order goes from bow to stern, a section at a time, and from the top down in each section.
fn in_crane_order(boxes: [Container], covers: [Cover]) -> Ship {
  // Each box is one piece, and so is each cover.
  claim every box: Container {
    result.pieces.count(piece => piece == :box(box)) == boxes.count(each => each == box)
  }

  claim every index, cover in covers { result.pieces.has(:cover(index + 1, cover)) }

  claim if are_distinct(boxes) { are_distinct(result.pieces) }

  // Nothing else is.
  claim every piece in result.pieces {
    match piece {
      :box(box) => boxes.has(box)
      :cover(number, cover) => number >= 1 and covers.get(number - 1) == cover
    }
  }

  var pieces: List<Piece> = boxes.map(box => Piece.box(box))
  for index, cover in covers { pieces.push(:cover(index + 1, cover)) }
  starts = section_starts(pieces)
  pieces.sort_by_int(piece => rank(piece, starts))
  Ship { pieces }
}

// Returns the bays where a section can begin, which are those that nothing reaches into from ahead.
pub fn section_starts(pieces: [Piece]) -> List<Int> {
  claim result.size <= 100
  claim every bay in result {
    every piece in pieces { not (piece.area().first_bay < bay <= piece.area().last_bay) }
  }

  var starts = List<Int>()
  for bay in 1..100 by 2 {
    if not pieces.any(piece => piece.area().first_bay < bay <= piece.area().last_bay) {
      starts.push(bay)
    }
  }

  starts
}

// Sections are numbered from the bow.
pub fn Area.section(self, starts: [Int]) -> Int { starts.count(bay => bay <= @first_bay) }

fn rank(piece: Piece, starts: [Int]) -> Int {
  area = piece.area()
  (area.section(starts) * 100 - piece.height()) * 100 + area.left
}
