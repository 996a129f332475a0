// Works out which long boxes can't go back level after they've been lifted aside.
import ./containers { Container, is_joined_fore, toward_bow, toward_stern }
import ./lifting { port_of }
import ./plan { Address, Plan }
import ./problems { has_no_slot_faults }
import ./ship { Piece, Ship }

// The slots whose boxes stay on board after a port, whether or not they're lifted aside there.
// Bays and tiers go in twos, so they're halved to index it.
pub type Staying { slots: [[[Bool; 50]; 100]; 50] = [[[false; 50]; 100]; 50] }

spec fn stays_in(pieces: [Piece], call: Int, slot: Address) -> Bool {
  any piece in pieces {
    piece is :box(box) and box.call > call and piece.is_in_slot(slot)
  }
}

pub fn Staying.new(vessel: Ship, call: Int) -> Staying {
  claim every slot: Address { result.has(slot) == stays_in(vessel.pieces, call, slot) }

  var staying = Staying {}
  for piece in vessel.pieces {
    if piece is :box(box) and box.call > call {
      staying.add(box.address)
      staying.add(box.last_slot())
    }
  }

  staying
}

fn Staying.has(self, slot: Address) -> Bool { @slots[slot.bay / 2][slot.row][slot.tier / 2] }

fn Staying.add(edit self, slot: Address) { @slots[slot.bay / 2][slot.row][slot.tier / 2] = true }

fn Staying.count_under(self, slot: Address) -> Int {
  @slots[slot.bay / 2][slot.row][slot.foot().tier / 2..slot.tier / 2].count(stays => stays)
}

pub fn Staying.needs_new_slot(self, piece: Piece) -> Bool {
  piece is :box(box)
    and box.shape == :long
    and @has(box.address)
    and @count_under(box.address) != @count_under(box.last_slot())
}

// The rest says what the mark means for the plan's own slots.

// The next slot down in the same stack.
spec fn slot_below(slot: Address) -> Address? {
  if slot.tier == 2 or slot.tier == 82 { none } else { Address { ..slot, tier: slot.tier - 2 } }
}

spec fn staying_under(loaded: Plan, call: Int, slot: Address) -> Int {
  decreases slot.tier

  below = slot_below(slot) else return 0
  staying_under(loaded, call, below) + Int(port_of(loaded, below) > call)
}

proof fn counts_are_the_plans(loaded: Plan, call: Size, staying: Staying, slot: Address) {
  require every other: Address { staying.has(other) == (port_of(loaded, other) > call) }
  claim staying.count_under(slot) == staying_under(loaded, call, slot)
  decreases slot.tier

  if slot_below(slot) is some(below) {
    counts_are_the_plans(loaded, call, staying, below)
    prove staying.count_under(slot) == staying.count_under(below) + Int(staying.has(below))
  }
}

// This holds for a plan with problems too.
pub proof fn marks_follow_the_counts(loaded: Plan, vessel: Ship, call: Size, piece: Piece) {
  require vessel.matches(loaded), vessel.pieces.has(piece)
  claim Staying(vessel, call).needs_new_slot(piece)
    == (piece is :box(box)
      and box.shape == :long
      and box.call > call
      and staying_under(loaded, call, box.address)
        != staying_under(loaded, call, toward_stern(box.address)))

  staying = Staying(vessel, call)
  prove every slot: Address { staying.has(slot) == (port_of(loaded, slot) > call) } by {
    prove every other in vessel.pieces {
      if other.is_in_slot(slot) { other is :box(box) and box.call == port_of(loaded, slot) }
    }
  }

  if piece is :box(box) {
    counts_are_the_plans(loaded, call, staying, box.address)
    counts_are_the_plans(loaded, call, staying, box.last_slot())
  }
}

// The harm that the mark guards against is a box that tilts when it's put back. So this stows the
// boxes that stay again, from the bottom up, and leaves out any that would tilt. It gives the
// height of the pile that the box in this slot is then lowered onto.
spec fn pile_under(loaded: Plan, call: Int, slot: Address) -> Int {
  decreases slot.tier

  below = slot_below(slot) else return 0
  height = pile_under(loaded, call, below)
  is_level = height == pile_under(loaded, call, other_end(loaded, below))
  if port_of(loaded, below) > call and is_level { height + 1 } else { height }
}

spec fn other_end(loaded: Plan, slot: Address) -> Address {
  cargo = loaded.slots.get(slot) else return slot
  match cargo.part {
    :short => slot
    :fore => toward_stern(slot)
    :aft => toward_bow(slot)
  }
}

// A short box stands only on short ones, and they all go back.
proof fn short_boxes_all_go_back(loaded: Plan, call: Size, slot: Address) {
  require has_no_slot_faults(loaded), loaded.slots.get(slot)?.part == :short
  claim pile_under(loaded, call, slot) == staying_under(loaded, call, slot)
  decreases slot.tier

  if slot_below(slot) is some(below) { short_boxes_all_go_back(loaded, call, below) }
}

// A long box stands on two short ones, or on a long one, which adds the same under both ends.
proof fn piles_differ_as_counts_do(loaded: Plan, call: Size, fore: Address) {
  require has_no_slot_faults(loaded), is_joined_fore(loaded.slots, fore)
  claim pile_under(loaded, call, fore) - pile_under(loaded, call, toward_stern(fore))
    == staying_under(loaded, call, fore) - staying_under(loaded, call, toward_stern(fore))
  decreases fore.tier

  below = slot_below(fore) else return
  if is_joined_fore(loaded.slots, below) {
    piles_differ_as_counts_do(loaded, call, below)
  } else {
    short_boxes_all_go_back(loaded, call, below)
    short_boxes_all_go_back(loaded, call, toward_stern(below))
  }
}

pub proof fn marked_just_if_it_would_tilt(loaded: Plan, vessel: Ship, call: Size, box: Container) {
  require vessel.matches(loaded), vessel.pieces.has(:box(box)), box.call > call
  claim if problems.find(loaded) returns found and found.is_empty() {
    Staying(vessel, call).needs_new_slot(:box(box))
      == (pile_under(loaded, call, box.address)
        != pile_under(loaded, call, other_end(loaded, box.address)))
  }

  marks_follow_the_counts(loaded, vessel, call, :box(box))
  if has_no_slot_faults(loaded) and box.shape == :long {
    piles_differ_as_counts_do(loaded, call, box.address)
  }
}
