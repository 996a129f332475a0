// Cuts one crane's share out of a port's list, and finds the lifts that another crane has too.
part of lifting

// Returns the share of a port's lifts that falls to the crane on these bays. Where the bays end
// inside a cover or a long box, something outside them can be above one of the crane's own lifts.
// That's in the share too, so that the crane never has to count on another having lifted it.
pub fn share_of(vessel: Ship, call: Int, bays: Bays) -> List<Size> {
  // It has only lifts of the port's whole list, once each. Both lists are in the ship's order.
  claim every lift in result { lift < vessel.pieces.size }
  claim if lifts_at(vessel, call) returns all {
    every lift in result { all.has(lift) }
  }

  claim is_ascending(result)

  // Whatever is on board and blocks a lift has been lifted before it, by this crane.
  claim every step, lift in result {
    every index, piece in vessel.pieces {
      if piece.is_aboard(call) and blocks(piece, vessel.pieces[lift]) { result[..step].has(index) }
    }
  }

  // It has all of the crane's own lifts, and anything else only if it blocks another of its lifts.
  claim if lifts_at(vessel, call) returns all {
    every lift in all {
      if bays.owns(vessel.pieces[lift], call) { result.has(lift) }
    }
  }

  claim every lift in result {
    bays.owns(vessel.pieces[lift], call)
      or any other in result { blocks(vessel.pieces[lift], vessel.pieces[other]) }
  }

  whole = must_move(vessel, call)
  own = List.filled_by(whole.size, index => whole[index] and bays.owns(vessel.pieces[index], call))
  moves = with_blockers(vessel, call, own)
  proof stays_within(vessel, call, moves, whole, 0)
  indexes_of_true(moves)
}

// A blocker of the whole list's lifts is in that list, so adding blockers never leads outside it.
proof fn stays_within(vessel: Ship, call: Int, moves: [Bool], whole: [Bool], from: Size) {
  require moves.size == whole.size == vessel.pieces.size, from <= moves.size
  require every index in 0..moves.size {
    (if is_in_the_way(vessel.pieces, whole, index, call) { whole[index] })
      and (if moves[index] {
        whole[index] or is_in_the_way(vessel.pieces, moves, index, call)
      })
  }

  claim every index in from..moves.size {
    if moves[index] { whole[index] }
  }

  decreases moves.size - from

  if from < moves.size { stays_within(vessel, call, moves, whole, from + 1) }
}

// For each piece, whether a crane on the rest of the ship has it in its share. A port's whole list
// leaves no bays to another crane.
pub fn lifted_by_others(vessel: Ship, call: Int, only_bays: Bays?) -> List<Bool> {
  claim result.size == vessel.pieces.size

  // Every lift of the lists for the rest of the ship is flagged.
  claim if only_bays is some(own) and own.rest_of_ship() returns sides {
    every side in sides {
      every lift in share_of(vessel, call, side) { result[lift] }
    }
  }

  // A piece is flagged only if a crane with no bay in common has it.
  claim every index, flag in result {
    if flag {
      only_bays is some(own) and any other: Bays {
        other.is_apart_from(own) and share_of(vessel, call, other).has(index)
      }
    }
  }

  var is_lifted = List.filled(vessel.pieces.size, false)
  bays = only_bays else return is_lifted
  for side in bays.rest_of_ship() {
    for lift in share_of(vessel, call, side) { is_lifted[lift] = true }
  }

  is_lifted
}

// Whatever bays another crane is given, if none is among these, each of its lifts is flagged.
pub proof fn no_other_cranes_lift_is_missed(vessel: Ship, call: Size, bays: Bays, other: Bays) {
  require other.is_apart_from(bays)
  claim if lifted_by_others(vessel, call, bays) returns flags
      and lifts_in(vessel, call, other) returns theirs {
    every lift in theirs { flags[lift] }
  }

  side = if other.last < bays.first {
    Bays { first: 1, last: bays.first - 2 }
  } else {
    Bays { first: bays.last + 2, last: 99 }
  }

  more_bays_keep_every_lift(vessel, call, other, side, 0)
}

// From the bottom up, each lift of the smaller share is its crane's own or blocks a later one.
proof fn more_bays_keep_every_lift(vessel: Ship, call: Size, few: Bays, more: Bays, from: Size) {
  require more.first <= few.first, few.last <= more.last, from <= vessel.pieces.size
  claim if share_of(vessel, call, few) returns before
      and share_of(vessel, call, more) returns after {
    every lift in before {
      if lift >= from { after.has(lift) }
    }
  }

  decreases vessel.pieces.size - from

  if from < vessel.pieces.size { more_bays_keep_every_lift(vessel, call, few, more, from + 1) }
}
