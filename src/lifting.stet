// Works out what has to be lifted at a port. This file has the whole ship's list, shares.stet has
// one crane's share of it, and safety.stet proves what both mean for the plan's own slots.
part shares, safety

import ./bays { Bays }
import ./clearance { Clearance, intrudes }
import ./containers { are_halves, is_joined_aft, is_joined_fore, toward_bow, toward_stern }
import ./plan { Address, Bay, Plan, Row, lies_across }
import ./ship { Piece, Ship, blocks }

// Returns the lifts for the port at position `call` of the voyage, in order, as indexes into the
// ship's pieces.
pub fn lifts_at(vessel: Ship, call: Int) -> List<Size> {
  // Only what's on board is lifted. The lifts are in the ship's order, so none is there twice.
  claim every lift in result {
    lift < vessel.pieces.size and vessel.pieces[lift].is_aboard(call)
  }

  claim is_ascending(result)

  // Whatever is on board and blocks a lift has been lifted before it.
  claim every step, lift in result {
    every index, piece in vessel.pieces {
      if piece.is_aboard(call) and blocks(piece, vessel.pieces[lift]) { result[..step].has(index) }
    }
  }

  // All of the port's cargo is reached, and anything else is lifted only if it blocks another lift.
  claim every index, piece in vessel.pieces {
    if piece.is_due(call) { result.has(index) }
  }

  claim every lift in result {
    vessel.pieces[lift].is_due(call)
      or any other in result { blocks(vessel.pieces[lift], vessel.pieces[other]) }
  }

  indexes_of_true(must_move(vessel, call))
}

// The port's whole list, or with `only_bays`, one crane's share of it.
pub fn lifts_in(vessel: Ship, call: Size, only_bays: Bays?) -> List<Size> {
  if only_bays is some(bays) { share_of(vessel, call, bays) } else { lifts_at(vessel, call) }
}

fn must_move(vessel: Ship, call: Int) -> List<Bool> {
  claim result.size == vessel.pieces.size
  claim every index in 0..result.size {
    result[index] == is_needed(vessel.pieces, result, index, call)
  }

  with_blockers(vessel, call, vessel.pieces.map(piece => piece.is_due(call)))
}

// Adds to the wanted pieces all that has to be lifted to reach them. It goes through the pieces
// from the bottom up, so that each is decided after all that it blocks.
fn with_blockers(vessel: Ship, call: Int, wanted: [Bool]) -> List<Bool> {
  require wanted.size == vessel.pieces.size
  claim result.size == vessel.pieces.size
  claim every index in 0..result.size {
    result[index] == (wanted[index] or is_in_the_way(vessel.pieces, result, index, call))
  }

  var moves = List.filled(vessel.pieces.size, false), clearance = Clearance()
  for index, piece in reverse vessel.pieces {
    // A decision stands, since by the ship's order a piece blocks none of those still to be
    // decided.
    invariant every i in index..moves.size {
      moves[i] == (wanted[i] or is_in_the_way(vessel.pieces, moves, i, call))
    }

    // The clearance answers for all of the pieces that move so far.
    invariant every other: Piece {
      intrudes(clearance, other) == blocks_a_move(other, vessel.pieces, moves)
    }

    if wanted[index] or (piece.is_aboard(call) and clearance.is_blocked_by(piece)) {
      moves[index] = true
      clearance.keep_clear_above(piece)
    }
  }

  moves
}

spec fn is_needed(pieces: [Piece], moves: [Bool], index: Int, call: Int) -> Bool {
  piece = pieces.get(index) else return false
  piece.is_due(call) or is_in_the_way(pieces, moves, index, call)
}

spec fn is_in_the_way(pieces: [Piece], moves: [Bool], index: Int, call: Int) -> Bool {
  piece = pieces.get(index) else return false
  piece.is_aboard(call) and blocks_a_move(piece, pieces, moves)
}

spec fn blocks_a_move(piece: Piece, pieces: [Piece], moves: [Bool]) -> Bool {
  any index, other in pieces { moves.get(index) == true and blocks(piece, other) }
}

fn indexes_of_true(flags: [Bool]) -> List<Size> {
  claim every index in result { index < flags.size and flags[index] }
  claim every index, flag in flags {
    if flag { result.has(index) }
  }

  claim is_ascending(result)

  var indexes = List<Size>()
  for index, flag in flags {
    if flag { indexes.push(index) }
  }

  indexes
}

spec fn is_ascending(indexes: [Size]) -> Bool {
  every later in 0..indexes.size {
    every earlier in 0..later { indexes[earlier] < indexes[later] }
  }
}
