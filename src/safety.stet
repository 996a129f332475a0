// The claims in lifting.stet and shares.stet speak of pieces, by helpers that the code uses too.
// These say what the lists mean for the plan's own slots and covers, and use none of those helpers.
part of lifting

// The position in the voyage of the port where the box in this slot leaves the ship.
pub spec fn port_of(loaded: Plan, slot: Address) -> Int {
  cargo = loaded.slots.get(slot) else return -1
  if is_joined_fore(loaded.slots, slot) and loaded.slots.get(toward_stern(slot)) is some(aft) {
    min(cargo.call, aft.call)
  } else if is_joined_aft(loaded.slots, slot) and loaded.slots.get(toward_bow(slot)) is some(fore) {
    min(cargo.call, fore.call)
  } else {
    cargo.call
  }
}

spec fn empties(vessel: Ship, lifts: [Size], slot: Address) -> Bool {
  any lift in lifts {
    vessel.pieces.get(lift) is some(piece) and piece.is_in_slot(slot)
  }
}

spec fn opens(vessel: Ship, lifts: [Size], number: Int) -> Bool {
  any lift in lifts {
    vessel.pieces.get(lift) is some(:cover(opened, _)) and opened == number
  }
}

proof fn a_box_leaves_at_its_slots_port(loaded: Plan, piece: Piece, slot: Address) {
  require piece.is_from(loaded), piece.is_in_slot(slot)
  claim piece is :box(box) and box.call == port_of(loaded, slot)
}

// A list empties every slot that's due at its port, and none that an earlier port has emptied.
pub proof fn all_cargo_is_reached(loaded: Plan, vessel: Ship, call: Size, slot: Address) {
  require vessel.matches(loaded)
  claim if lifts_at(vessel, call) returns lifts {
    (port_of(loaded, slot) != call or empties(vessel, lifts, slot))
      and (port_of(loaded, slot) >= call or not empties(vessel, lifts, slot))
  }

  prove every piece in vessel.pieces {
    if piece.is_in_slot(slot) { piece is :box(box) and box.call == port_of(loaded, slot) }
  }
}

// A crane's list empties every slot in its bays that's due, wherever the box's other end is.
pub proof fn a_crane_misses_no_cargo(
  loaded: Plan,
  vessel: Ship,
  call: Size,
  bays: Bays,
  slot: Address,
) {
  require vessel.matches(loaded), port_of(loaded, slot) == call, bays.first <= slot.bay <= bays.last
  claim if lifts_in(vessel, call, bays) returns lifts { empties(vessel, lifts, slot) }

  prove every piece in vessel.pieces {
    if piece.is_in_slot(slot) { piece.is_due(call) and bays.owns(piece, call) }
  }
}

// A lift that takes one half takes the other, and no second lift takes either.
pub proof fn a_long_box_is_one_lift(
  loaded: Plan,
  vessel: Ship,
  call: Size,
  only_bays: Bays?,
  fore: Address,
  aft: Address,
) {
  require vessel.matches(loaded), are_halves(loaded.slots, fore, aft)
  claim if lifts_in(vessel, call, only_bays) returns lifts {
    every step, lift in lifts {
      piece = vessel.pieces[lift]
      piece.is_in_slot(fore) == piece.is_in_slot(aft)
        and not (piece.is_in_slot(fore) and empties(vessel, lifts[..step], fore))
    }
  }
}

pub proof fn no_box_is_lifted_from_under_another(
  loaded: Plan,
  vessel: Ship,
  call: Size,
  only_bays: Bays?,
  slot: Address,
  above: Address,
) {
  require vessel.matches(loaded), port_of(loaded, above) >= call
  require above.bay == slot.bay, above.row == slot.row, above.tier > slot.tier
  claim if lifts_in(vessel, call, only_bays) returns lifts {
    every step, lift in lifts {
      if vessel.pieces[lift].is_in_slot(slot) { empties(vessel, lifts[..step], above) }
    }
  }

  if vessel.pieces.first_where(piece => piece.is_in_slot(above)) is some(upper) {
    a_box_leaves_at_its_slots_port(loaded, upper, above)
    prove every piece in vessel.pieces {
      if piece.is_in_slot(slot) { blocks(upper, piece) }
    }
  }
}

pub proof fn no_box_is_lifted_through_a_cover(
  loaded: Plan,
  vessel: Ship,
  call: Size,
  only_bays: Bays?,
  slot: Address,
  index: Size,
) {
  require vessel.matches(loaded), index < loaded.covers.size
  require lies_across(loaded.covers[index], slot.bay, slot.row), slot.tier <= 80
  claim if lifts_in(vessel, call, only_bays) returns lifts {
    every step, lift in lifts {
      if vessel.pieces[lift].is_in_slot(slot) { opens(vessel, lifts[..step], index + 1) }
    }
  }
}

pub proof fn no_cover_is_opened_under_a_box(
  loaded: Plan,
  vessel: Ship,
  call: Size,
  only_bays: Bays?,
  slot: Address,
  index: Size,
) {
  require vessel.matches(loaded), index < loaded.covers.size, port_of(loaded, slot) >= call
  require lies_across(loaded.covers[index], slot.bay, slot.row), slot.tier >= 82
  claim if lifts_in(vessel, call, only_bays) returns lifts {
    every step, lift in lifts {
      if vessel.pieces[lift] is :cover(number, _) and number == index + 1 {
        empties(vessel, lifts[..step], slot)
      }
    }
  }

  if vessel.pieces.first_where(piece => piece.is_in_slot(slot)) is some(upper) {
    a_box_leaves_at_its_slots_port(loaded, upper, slot)
    prove blocks(upper, :cover(index + 1, loaded.covers[index]))
  }
}

// An unmatched half also takes the room of its missing half.
spec fn takes_room(piece: Piece, bay: Bay, row: Row) -> Bool {
  match piece {
    :cover(_, cover) => lies_across(cover, bay, row)
    :box(box) => row == box.address.row
      and (bay == box.address.bay or match box.shape {
        :short => false
        :long | :lone_fore => bay == box.address.bay + 2
        :lone_aft => bay == box.address.bay - 2
      })
  }
}

spec fn is_higher(upper: Piece, lower: Piece) -> Bool {
  match (upper, lower) {
    (:box(top), :box(bottom)) => top.address.tier > bottom.address.tier
    (:box(top), :cover(_, _)) => top.address.tier >= 82
    (:cover(_, _), :box(bottom)) => bottom.address.tier <= 80
    (:cover(_, _), :cover(_, _)) => false
  }
}

spec fn is_straight_above(upper: Piece, lower: Piece) -> Bool {
  is_higher(upper, lower) and any bay: Bay {
    any row: Row { takes_room(upper, bay, row) and takes_room(lower, bay, row) }
  }
}

// Lifting lists and return lists are both proved safe in terms of `blocks`. It leaves out nothing
// that would make a lift dangerous, and takes in nothing else.
pub proof fn blocks_just_if_straight_above() {
  claim every upper: Piece {
    every lower: Piece { blocks(upper, lower) == is_straight_above(upper, lower) }
  }
}

pub proof fn nothing_is_lifted_needlessly(vessel: Ship, call: Size) {
  claim if lifts_at(vessel, call) returns lifts {
    every lift in lifts {
      (vessel.pieces[lift] is :box(box) and box.call == call)
        or any other in lifts { is_straight_above(vessel.pieces[lift], vessel.pieces[other]) }
    }
  }

  blocks_just_if_straight_above()
}

spec fn is_recorded_in(piece: Piece, bay: Int) -> Bool {
  match piece {
    :cover(_, cover) => cover.first_bay <= bay <= cover.last_bay
    :box(box) => bay == box.address.bay or (box.shape == :long and bay == box.address.bay + 2)
  }
}

// It's wholly in the bays, or it's due and has a slot in them.
spec fn is_own_work(piece: Piece, call: Int, bays: Bays) -> Bool {
  (every bay in 1..=99 {
    if is_recorded_in(piece, bay) { bays.first <= bay <= bays.last }
  })
    or (piece is :box(box)
      and box.call == call
      and any bay in bays.first..=bays.last { is_recorded_in(piece, bay) })
}

// A crane has all of its own work, and leaves the rest of the ship alone unless it's in its way.
pub proof fn a_crane_keeps_to_its_bays(vessel: Ship, call: Size, bays: Bays) {
  claim if lifts_at(vessel, call) returns whole and lifts_in(vessel, call, bays) returns lifts {
    (every lift in whole {
      if is_own_work(vessel.pieces[lift], call, bays) { lifts.has(lift) }
    })
      and every lift in lifts {
        whole.has(lift)
          and (is_own_work(vessel.pieces[lift], call, bays)
            or any other in lifts { is_straight_above(vessel.pieces[lift], vessel.pieces[other]) })
      }
  }

  prove every piece: Piece { bays.owns(piece, call) == is_own_work(piece, call, bays) } by {
    // A piece's two ends settle it.
    spec (fore, aft) = match piece {
      :cover(_, cover) => (cover.first_bay, cover.last_bay)
      :box(box) => (box.address.bay, box.last_bay())
    }

    prove is_recorded_in(piece, fore) and is_recorded_in(piece, aft)
  }

  blocks_just_if_straight_above()
}
