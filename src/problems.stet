// Finds what's wrong with the stowage that a plan records.
import ./containers { is_joined_aft, is_joined_fore, toward_stern }
import ./plan { Address, Cargo, ContainerNumber, Cover, Part, Plan }
import ./plan { first_deck_tier, first_hold_tier, lie_across_one_place, lies_across }

pub table Fault   | message: Str {
  no_aft_half     | "unmatched half: its aft half isn't in the next slot"
  no_fore_half    | "unmatched half: its fore half isn't in the slot before"
  ports_differ    | "its halves name different ports, and the earlier port is used"
  gap_below       | "unsupported: the slot below is empty"
  no_corner_below | "unsupported: one end stands on the middle of a long box"
  no_cover_below  | "unsupported: there's cargo in the hold below, and no hatch cover"
  repeated_number | "another box has the same number"
}

// Covers are numbered from 1.
pub type Problem = overlap(cover: Int, earlier: Int) | slot(Address, ContainerNumber, Fault)

pub Problem is Shown {
  fn text(self) -> Text {
    match self {
      :overlap(cover, earlier) => "cover {cover}: it overlaps cover {earlier}"
      :slot(address, number, fault) => "slot {address} {number}: {fault.message}"
    }
  }
}

spec fn is_reported(problems: [Problem], slot: Address, fault: Fault) -> Bool {
  any problem in problems {
    problem is :slot(at, _, found) and at == slot and found == fault
  }
}

spec fn overlap(covers: [Cover], number: Int, other: Int) -> Bool {
  covers.get(number - 1) is some(first)
    and covers.get(other - 1) is some(second)
    and lie_across_one_place(first, second)
}

type End = bow | stern

// Whether a box has corner posts at that end of a slot that it fills.
spec fn has_posts(part: Part, end: End) -> Bool {
  part == :short or (part == :fore and end == :bow) or (part == :aft and end == :stern)
}

spec fn is_over_gap(loaded: Plan, slot: Address) -> Bool {
  slot.tier != 2
    and slot.tier != 82
    and not loaded.slots.has(Address { ..slot, tier: slot.tier - 2 })
}

spec fn has_posts_over_none(loaded: Plan, slot: Address, part: Part) -> Bool {
  slot.tier != 2
    and slot.tier != 82
    and loaded.slots.get(Address { ..slot, tier: slot.tier - 2 }) is some(below)
    and ((has_posts(part, :bow) and not has_posts(below.part, :bow))
      or (has_posts(part, :stern) and not has_posts(below.part, :stern)))
}

spec fn is_over_open_hold(loaded: Plan, slot: Address) -> Bool {
  slot.tier == 82
    and (every cover in loaded.covers { not lies_across(cover, slot.bay, slot.row) })
    and any other, _ in loaded.slots {
      other.bay == slot.bay and other.row == slot.row and other.tier < 82
    }
}

spec fn names_two_ports(loaded: Plan, fore: Address, cargo: Cargo) -> Bool {
  is_joined_fore(loaded.slots, fore)
    and loaded.slots.get(toward_stern(fore)) is some(aft)
    and aft.call != cargo.call
}

// A repeated number is a fault of two boxes together, and not of one slot.
spec fn has_fault(loaded: Plan, slot: Address, cargo: Cargo, fault: Fault) -> Bool {
  opaque
  match fault {
    :no_aft_half => cargo.part == :fore and not is_joined_fore(loaded.slots, slot)
    :no_fore_half => cargo.part == :aft and not is_joined_aft(loaded.slots, slot)
    :ports_differ => names_two_ports(loaded, slot, cargo)
    :gap_below => is_over_gap(loaded, slot)
    :no_corner_below => has_posts_over_none(loaded, slot, cargo.part)
    :no_cover_below => is_over_open_hold(loaded, slot)
    :repeated_number => false
  }
}

pub spec fn has_no_slot_faults(loaded: Plan) -> Bool {
  every slot, cargo in loaded.slots {
    every fault: Fault { not has_fault(loaded, slot, cargo, fault) }
  }
}

// Whether a box with that number begins in the slot.
spec fn begins_box(loaded: Plan, slot: Address, number: ContainerNumber) -> Bool {
  loaded.slots.get(slot) is some(cargo)
    and cargo.number == number
    and not is_joined_aft(loaded.slots, slot)
}

spec fn is_true_of(loaded: Plan, problem: Problem) -> Bool {
  match problem {
    :overlap(cover, earlier) => earlier < cover
      and overlap(loaded.covers, cover, earlier)
      and every lower in 1..earlier { not overlap(loaded.covers, cover, lower) }
    :slot(address, number, :repeated_number) => begins_box(loaded, address, number)
      and any other, _ in loaded.slots { other != address and begins_box(loaded, other, number) }
    :slot(address, number, fault) => loaded.slots.get(address) is some(cargo)
      and cargo.number == number
      and has_fault(loaded, address, cargo, fault)
  }
}

// Whether the covers' problems come first, in the covers' order, with at most one for each.
spec fn are_covers_first(problems: [Problem]) -> Bool {
  every index, problem in problems {
    if problem is :overlap(cover, _) {
      every before in 0..index { problems[before] is :overlap(other, _) and other < cover }
    }
  }
}

spec fn are_overlaps_reported(covers: [Cover], problems: [Problem], up_to: Int) -> Bool {
  every number in 1..=up_to {
    every earlier in 1..number {
      if overlap(covers, number, earlier) {
        any problem in problems { problem is :overlap(cover, _) and cover == number }
      }
    }
  }
}

pub fn find(loaded: Plan) -> List<Problem> {
  // A plan whose covers overlap never passes as sound.
  claim every i, first in loaded.covers {
    every j, second in loaded.covers {
      if i != j and lie_across_one_place(first, second) { not result.is_empty() }
    }
  }

  // Each cover that overlaps an earlier one is reported once.
  claim are_overlaps_reported(loaded.covers, result, loaded.covers.size)
  claim are_covers_first(result)

  // Every fault of every slot is reported.
  claim every slot, cargo in loaded.slots {
    every fault: Fault {
      if has_fault(loaded, slot, cargo, fault) { is_reported(result, slot, fault) }
    }
  }

  // So is at least one of any two boxes that share a number.
  claim every first, cargo in loaded.slots {
    every second, _ in loaded.slots {
      if first != second
          and begins_box(loaded, first, cargo.number)
          and begins_box(loaded, second, cargo.number) {
        is_reported(result, first, :repeated_number)
          or is_reported(result, second, :repeated_number)
      }
    }
  }

  // No report is false, or names the wrong box or cover.
  claim every problem in result { is_true_of(loaded, problem) }

  var problems = find_overlaps(loaded), numbers = Set<Text>()
  for address, cargo in loaded.slots {
    invariant are_overlaps_reported(loaded.covers, problems, loaded.covers.size)
    invariant are_covers_first(problems)
    invariant every problem in problems { is_true_of(loaded, problem) }
    invariant every slot, held in loaded.slots {
      every fault: Fault {
        if not _rest.has(slot) and has_fault(loaded, slot, held, fault) {
          is_reported(problems, slot, fault)
        }
      }
    }

    invariant every number: Text {
      numbers.has(number) == any slot, held in loaded.slots {
        not _rest.has(slot) and held.number == number and not is_joined_aft(loaded.slots, slot)
      }
    }

    invariant every first, held in loaded.slots {
      every second, _ in loaded.slots {
        if first != second
            and not _rest.has(first)
            and not _rest.has(second)
            and begins_box(loaded, first, held.number)
            and begins_box(loaded, second, held.number) {
          is_reported(problems, first, :repeated_number)
            or is_reported(problems, second, :repeated_number)
        }
      }
    }

    partner = containers.other_half(loaded.slots, address, cargo)
    prove every fault: Fault {
      has_fault(loaded, address, cargo, fault)
        == (pairing_fault(cargo, partner) == fault
          or support_fault(loaded, address, cargo) == fault)
    }

    if pairing_fault(cargo, partner) is some(fault) {
      problems.push(:slot(address, cargo.number, fault))
    }

    if support_fault(loaded, address, cargo) is some(fault) {
      problems.push(:slot(address, cargo.number, fault))
    }

    is_counted = cargo.part == :aft and partner is not none
    prove is_counted == is_joined_aft(loaded.slots, address)
    if not is_counted and not numbers.add(cargo.number) {
      problems.push(:slot(address, cargo.number, :repeated_number))
    }
  }

  problems
}

fn find_overlaps(loaded: Plan) -> List<Problem> {
  claim are_overlaps_reported(loaded.covers, result, loaded.covers.size)
  claim are_covers_first(result)
  claim every problem in result { is_true_of(loaded, problem) }

  var problems = List<Problem>()
  for index, cover in loaded.covers {
    invariant every problem in problems {
      problem is :overlap(number, _) and number <= index and is_true_of(loaded, problem)
    }

    if loaded.covers[..index].find_where(other => cover.overlaps(other)) is some(earlier) {
      problems.push(:overlap(index + 1, earlier + 1))
    }
  }

  problems
}

fn pairing_fault(cargo: Cargo, partner: read Cargo?) -> Fault? {
  match (cargo.part, partner) {
    (:fore, none) => :no_aft_half
    (:aft, none) => :no_fore_half
    (:fore, some(aft)) if aft.call != cargo.call => :ports_differ
    else => none
  }
}

fn support_fault(loaded: Plan, address: Address, cargo: Cargo) -> Fault? {
  claim (result == :gap_below) == is_over_gap(loaded, address)
  claim (result == :no_corner_below) == has_posts_over_none(loaded, address, cargo.part)
  claim (result == :no_cover_below) == is_over_open_hold(loaded, address)

  if address.tier == first_hold_tier { return none }
  if address.tier == first_deck_tier {
    return if is_open_hold(loaded, address) { :no_cover_below } else { none }
  }

  below = loaded.slots.get(Address { ..address, tier: address.tier - 2 }) else return :gap_below

  // A container stands on its corners. A short one has posts at both ends of its slot, and half of
  // a long one has them only at its outer end.
  if below.part == :short or below.part == cargo.part { none } else { :no_corner_below }
}

// With no cover and no cargo below, a deck stack is taken to stand on the deck itself.
fn is_open_hold(loaded: Plan, address: Address) -> Bool {
  if loaded.covers.any(cover => cover.spans(address.bay, address.row)) { return false }
  for tier in first_hold_tier..first_deck_tier by 2 {
    if loaded.slots.has(Address { ..address, tier }) { return true }
  }

  false
}

// The harm that the reports guard against is a box that hangs in the air. In a plan with no
// problems, there's a box at every tier from each filled slot down to the hold's floor or the deck.
pub proof fn nothing_floats_unreported(loaded: Plan, top: Address, lower: Address) {
  require loaded.slots.has(top), lower.bay == top.bay, lower.row == top.row
  require lower.tier <= top.tier, top.tier <= 80 or lower.tier >= 82
  claim if find(loaded) returns found and found.is_empty() { loaded.slots.has(lower) }
  decreases top.tier

  if lower.tier < top.tier {
    below = Address { ..top, tier: top.tier - 2 }
    if loaded.slots.has(below) { nothing_floats_unreported(loaded, below, lower) }
  }
}
