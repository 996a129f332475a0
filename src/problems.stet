// Finds what's wrong with the stowage that a plan records.
import ./containers { is_joined_aft, is_joined_fore }
import ./plan { Address, Cargo, ContainerNumber, Plan, first_deck_tier, first_hold_tier }

pub table Fault   | message: Str {
  no_aft_half     | "unmatched half: its aft half isn't in the next slot"
  no_fore_half    | "unmatched half: its fore half isn't in the slot before"
  ports_differ    | "its halves name different ports, and the earlier port is used"
  gap_below       | "unsupported: the slot below is empty"
  no_corner_below | "unsupported: one end stands on the middle of a long box"
  no_cover_below  | "unsupported: there's cargo in the hold below, and no hatch cover"
  repeated_number | "another box has the same number"
}

pub data Problem { address: Address, number: ContainerNumber, fault: Fault }

pub Problem is Shown {
  fn text(self) -> Text { "slot {@address} {@number}: {@fault.message}" }
}

spec fn is_reported(problems: [Problem], slot: Address, fault: Fault) -> Bool {
  any problem in problems { problem.address == slot and problem.fault == fault }
}

pub fn find(loaded: Plan) -> List<Problem> {
  // A half is reported just when it isn't joined to another.
  claim every slot, cargo in loaded.slots {
    is_reported(result, slot, :no_aft_half)
      == (cargo.part == :fore and not is_joined_fore(loaded.slots, slot))
  }

  claim every slot, cargo in loaded.slots {
    is_reported(result, slot, :no_fore_half)
      == (cargo.part == :aft and not is_joined_aft(loaded.slots, slot))
  }

  // A box, or one end of a box, is reported just when it's over an empty slot.
  claim every slot, _ in loaded.slots {
    is_reported(result, slot, :gap_below)
      == (slot.tier != 2
        and slot.tier != 82
        and not loaded.slots.has(Address { ..slot, tier: slot.tier - 2 }))
  }

  var problems = List<Problem>(), numbers = Set<Text>()
  for address, cargo in loaded.slots {
    partner = containers.other_half(loaded.slots, address, cargo)
    if pairing_fault(cargo, partner) is some(fault) {
      problems.push(Problem { address, number: cargo.number, fault })
    }

    if support_fault(loaded, address, cargo) is some(fault) {
      problems.push(Problem { address, number: cargo.number, fault })
    }

    is_counted = cargo.part == :aft and partner is not none
    if not is_counted and not numbers.add(cargo.number) {
      problems.push(Problem { address, number: cargo.number, fault: :repeated_number })
    }
  }

  problems
}

fn pairing_fault(cargo: Cargo, partner: read Cargo?) -> Fault? {
  match (cargo.part, partner) {
    (:fore, none) => :no_aft_half
    (:aft, none) => :no_fore_half
    (:fore, some(aft)) if aft.call != cargo.call => :ports_differ
    else => none
  }
}

fn support_fault(loaded: Plan, address: Address, cargo: Cargo) -> Fault? {
  if address.tier == first_hold_tier { return none }
  if address.tier == first_deck_tier {
    return if is_open_hold(loaded, address) { :no_cover_below } else { none }
  }

  below = loaded.slots.get(Address { ..address, tier: address.tier - 2 }) else return :gap_below

  // A container stands on its corners. A short one has posts at both ends of its slot, and half of
  // a long one has them only at its outer end.
  if below.part == :short or below.part == cargo.part { none } else { :no_corner_below }
}

// With no cover and no cargo below, a deck stack is taken to stand on the deck itself.
fn is_open_hold(loaded: Plan, address: Address) -> Bool {
  if loaded.covers.any(cover => cover.spans(address.bay, address.row)) { return false }
  for tier in first_hold_tier..first_deck_tier by 2 {
    if loaded.slots.has(Address { ..address, tier }) { return true }
  }

  false
}
