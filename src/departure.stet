// Works out what's put back after the lifting list of the voyage's first port, and the plan that
// the ship then sails with.
import ./containers { Container }
import ./lifting
import ./placing { Job, Move }
import ./plan { Address, Cargo, Cover, Plan }
import ./problems
import ./restowing { Staying }
import ./ship { Piece, Ship }

pub type Step = put_back(Move) | close(number: Int, Cover)

// What the step sets down, and where.
pub fn Step.piece(self) -> Piece {
  match self {
    :put_back(move) => :box(move.placed())
    :close(number, cover) => :cover(number, cover)
  }
}

// `steps` is the return list. `ashore` has the boxes with no slot, in the order that they were
// tried. `next` is the plan on departure, which is none at the voyage's last port.
pub data Departure { steps: List<Step>, ashore: List<Container>, next: Plan? }

// The plan has to have no problems.
pub fn Departure.new(loaded: Plan) -> Departure {
  vessel = Ship(loaded)
  (lifted, untouched) = split_by_lifts(vessel)
  staying = Staying(vessel, 0)
  aside = boxes_of(lifted).filter(box => box.call > 0)
  placed = placing.place(Job {
    covers: loaded.covers,
    arrived: boxes_of(vessel.pieces),
    untouched: boxes_of(untouched),
    unmarked: aside.filter(box => not staying.needs_new_slot(:box(box))),
    marked: aside.filter(box => staying.needs_new_slot(:box(box))),
  })

  var steps = placed.moves.map(move => Step.put_back(move))
  for piece in lifted {
    if piece is :cover(number, cover) { steps.push(:close(number, cover)) }
  }

  starts = ship.section_starts(vessel.pieces)
  steps.sort_by_int(step => rank(step, starts))
  Departure { steps, ashore: placed.ashore, next: carry_out(loaded, untouched, steps) }
}

// Returns the plan on departure. However the steps were chosen, no unsafe list gets past this.
fn carry_out(loaded: Plan, untouched: [Piece], steps: [Step]) -> Plan? {
  lowered = steps.map(step => step.piece())
  if not lifting.can_lower(lowered, untouched) { panic("nothing is in the return list's way") }
  next = try next_plan(loaded, boxes_of(untouched) + boxes_of(lowered))
  if not problems.find(next).is_empty() { panic("the plan on departure has no problems") }
  next
}

// A section's covers all rank alike, so they stay in the order that they were opened.
fn rank(step: Step, starts: [Int]) -> Int {
  piece = step.piece()
  area = piece.area()
  on_tier = if step is :put_back(_) { area.left * 100 + area.first_bay } else { 0 }
  (area.section(starts) * 100 + piece.height()) * 10_000 + on_tier
}

fn next_plan(loaded: Plan, boxes: [Container]) -> Plan? {
  if loaded.voyage.size == 1 { return none }
  var slots = Map<Address, Cargo>()
  for box in boxes {
    // The voyage loses its first port, so each of the others is one call sooner.
    whole = Cargo { number: box.number, part: :short, call: box.call - 1 }
    if slots.has(box.address) or slots.has(box.last_slot()) { panic("no two boxes share a slot") }
    match box.shape {
      :short => slots[box.address] = whole
      :long => {
        slots[box.address] = Cargo { ..whole, part: :fore }
        slots[box.last_slot()] = Cargo { ..whole, part: :aft }
      }
      :lone_fore | :lone_aft => panic("a plan with no problems has no unmatched half")
    }
  }

  Plan { ship: loaded.ship, voyage: copy loaded.voyage[1..], covers: loaded.covers, slots }
}

// Returns the pieces of the lifting list, in its order, and the rest.
fn split_by_lifts(vessel: Ship) -> (List<Piece>, List<Piece>) {
  lifts = lifting.lifts_at(vessel, 0)
  is_lifted = Set.of(lifts)
  var untouched = List<Piece>()
  for index, piece in vessel.pieces {
    if not is_lifted.has(index) { untouched.push(piece) }
  }

  (lifts.map(lift => vessel.pieces[lift]), untouched)
}

fn boxes_of(pieces: [Piece]) -> List<Container> {
  pieces.filter_map(piece => if piece is :box(box) { box } else { none })
}
