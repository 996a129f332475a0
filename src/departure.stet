// Works out what's put back after the lifting list of the voyage's first port.
import ./containers { Container }
import ./lifting
import ./placing { Job, Move }
import ./plan { Plan }
import ./restowing { Staying }
import ./ship { Piece, Ship }

// `ashore` has the boxes with no slot, in the order that they were tried.
pub data Departure { moves: List<Move>, ashore: List<Container> }

// The plan has to have no problems.
pub fn Departure.new(loaded: Plan) -> Departure {
  vessel = Ship(loaded)
  (lifted, untouched) = split_by_lifts(vessel)
  staying = Staying(vessel, 0)
  aside = boxes_of(lifted).filter(box => box.call > 0)
  placed = placing.place(Job {
    covers: loaded.covers,
    arrived: boxes_of(vessel.pieces),
    untouched: boxes_of(untouched),
    unmarked: aside.filter(box => not staying.needs_new_slot(:box(box))),
    marked: aside.filter(box => staying.needs_new_slot(:box(box))),
  })

  Departure { moves: placed.moves, ashore: placed.ashore }
}

// Returns the pieces of the lifting list, in its order, and the rest.
fn split_by_lifts(vessel: Ship) -> (List<Piece>, List<Piece>) {
  lifts = lifting.lifts_at(vessel, 0)
  is_lifted = Set.of(lifts)
  var untouched = List<Piece>()
  for index, piece in vessel.pieces {
    if not is_lifted.has(index) { untouched.push(piece) }
  }

  (lifts.map(lift => vessel.pieces[lift]), untouched)
}

fn boxes_of(pieces: [Piece]) -> List<Container> {
  pieces.filter_map(piece => if piece is :box(box) { box } else { none })
}
