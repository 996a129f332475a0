// Works out what's put back after the lifting list of the voyage's first port, and the plan that
// the ship then sails with.
part departure_rules

import ./clearance { Clearance, intrudes }
import ./containers { Container, fills, is_recorded }
import ./lifting
import ./placing { Job, Move }
import ./plan { Address, Cargo, Cover, Plan }
import ./problems
import ./restowing { Staying }
import ./ship { Piece, Ship, blocks }

pub type Step = put_back(Move) | close(number: Int, Cover)

// What the step sets down, and where.
pub fn Step.piece(self) -> Piece {
  // Only a box's slot changes.
  claim if self is :put_back(move) {
    result is :box(box)
      and (box.address, box.number, box.shape, box.call)
        == (move.to, move.box.number, move.box.shape, move.box.call)
  }

  match self {
    :put_back(move) => :box(move.placed())
    :close(number, cover) => :cover(number, cover)
  }
}

// `steps` is the return list. `ashore` has the boxes with no slot, in the order that they were
// tried. `next` is the plan on departure, which is none at the voyage's last port.
pub data Departure { steps: List<Step>, ashore: List<Container>, next: Plan? }

// The plan has to have no problems.
pub fn Departure.new(loaded: Plan) -> Departure {
  claim if Ship(loaded) returns vessel and split_by_lifts(vessel) returns (lifted, untouched) {
    accounts_for(result, lifted)
      and closes_just(result.steps, lifted)
      and is_clear(result.steps, untouched)
  }

  claim if Ship(loaded) returns vessel
      and split_by_lifts(vessel) returns (_, untouched)
      and result.next is some(next) {
    holds_just(next.slots, boxes_of(untouched) + boxes_of(result.steps.map(step => step.piece())))
      and leaves_no_gap(result.steps, untouched)
  }

  claim (result.next is none) == (loaded.voyage.size == 1)
  claim if result.next is some(next) { sails_on(loaded, next) and problems.find(next).is_empty() }

  vessel = Ship(loaded)
  (lifted, untouched) = split_by_lifts(vessel)
  placed = placing.place(job_for(loaded, vessel, lifted, untouched))
  steps = return_list(vessel, placed.moves, lifted)
  Departure { steps, ashore: placed.ashore, next: carry_out(loaded, untouched, steps) }
}

fn job_for(loaded: Plan, vessel: Ship, lifted: [Piece], untouched: [Piece]) -> Job {
  claim every box: Container {
    result.unmarked.count_of(box) + result.marked.count_of(box)
      == if box.call > 0 { lifted.count_of(:box(box)) } else { 0 }
  }

  staying = Staying(vessel, 0)
  aside = boxes_of(lifted).filter(box => box.call > 0)
  Job {
    covers: loaded.covers,
    arrived: boxes_of(vessel.pieces),
    untouched: boxes_of(untouched),
    unmarked: aside.filter(box => not staying.needs_new_slot(:box(box))),
    marked: aside.filter(box => staying.needs_new_slot(:box(box))),
  }
}

fn return_list(vessel: Ship, moves: [Move], lifted: [Piece]) -> List<Step> {
  claim every box: Container {
    times_put_back(result, box) == placing.times_moved(moves, box)
  }

  claim closes_just(result, lifted)

  var steps = moves.map(move => Step.put_back(move))
  for index, piece in lifted {
    invariant closes_just(steps, lifted[..index])

    if piece is :cover(number, cover) { steps.push(:close(number, cover)) }
  }

  starts = ship.section_starts(vessel.pieces)
  steps.sort_by_int(step => rank(step, starts))
  steps
}

// A section's covers all rank alike, so they stay in the order that they were opened.
fn rank(step: Step, starts: [Int]) -> Int {
  piece = step.piece()
  area = piece.area()
  on_tier = if step is :put_back(_) { area.left * 100 + area.first_bay } else { 0 }
  (area.section(starts) * 100 + piece.height()) * 10_000 + on_tier
}

// Returns the plan on departure. However the steps were chosen, no unsafe list gets past this.
fn carry_out(loaded: Plan, untouched: [Piece], steps: [Step]) -> Plan? {
  claim if result is not none { leaves_no_gap(steps, untouched) }

  lowered = steps.map(step => step.piece())
  if not can_lower(lowered, untouched) { panic("nothing is in the return list's way") }
  boxes = boxes_of(untouched) + boxes_of(lowered)
  next = try next_plan(loaded, boxes)
  if not problems.find(next).is_empty() { panic("the plan on departure has no problems") }
  proof fills_the_gap(next, untouched, steps, boxes)
  next
}

// Whether a crane can lower these pieces, in this order, onto a ship that has `aboard` on it.
fn can_lower(pieces: [Piece], aboard: [Piece]) -> Bool {
  claim result == every step, piece in pieces {
    (every other in aboard { not blocks(other, piece) })
      and every earlier in 0..step { not blocks(pieces[earlier], piece) }
  }

  var clearance = Clearance()
  for step, piece in reverse pieces {
    invariant every other: Piece {
      intrudes(clearance, other) == any later in step..pieces.size { blocks(other, pieces[later]) }
    }

    invariant every later in step..pieces.size {
      every earlier in step..later { not blocks(pieces[earlier], pieces[later]) }
    }

    if clearance.is_blocked_by(piece) { return false }
    clearance.keep_clear_above(piece)
  }

  not aboard.any(piece => clearance.is_blocked_by(piece))
}

fn next_plan(loaded: Plan, boxes: [Container]) -> Plan? {
  claim (result is none) == (loaded.voyage.size == 1)
  claim if result is some(next) { sails_on(loaded, next) and holds_just(next.slots, boxes) }

  if loaded.voyage.size == 1 { return none }
  var slots = Map<Address, Cargo>()
  for box in boxes {
    // The voyage loses its first port, so each of the others is one call sooner.
    whole = Cargo { number: box.number, part: :short, call: box.call - 1 }
    if slots.has(box.address) or slots.has(box.last_slot()) { panic("no two boxes share a slot") }
    match box.shape {
      :short => slots[box.address] = whole
      :long => {
        slots[box.address] = Cargo { ..whole, part: :fore }
        slots[box.last_slot()] = Cargo { ..whole, part: :aft }
      }
      :lone_fore | :lone_aft => panic("a plan with no problems has no unmatched half")
    }
  }

  Plan { ship: loaded.ship, voyage: copy loaded.voyage[1..], covers: loaded.covers, slots }
}

// Returns the pieces of the lifting list, in its order, and the rest.
fn split_by_lifts(vessel: Ship) -> (List<Piece>, List<Piece>) {
  claim if lifting.lifts_at(vessel, 0) returns lifts {
    every index, piece in vessel.pieces {
      if lifts.has(index) { result.0.has(piece) } else { result.1.has(piece) }
    }
  }

  claim every piece: Piece {
    result.0.count_of(piece) + result.1.count_of(piece) == vessel.pieces.count_of(piece)
  }

  lifts = Set.of(lifting.lifts_at(vessel, 0))
  var lifted = List<Piece>(), untouched = List<Piece>()
  for index, piece in vessel.pieces {
    invariant every other: Piece {
      lifted.count_of(other) + untouched.count_of(other) == vessel.pieces[..index].count_of(other)
    }

    if lifts.has(index) { lifted.push(piece) } else { untouched.push(piece) }
  }

  (lifted, untouched)
}

fn boxes_of(pieces: [Piece]) -> List<Container> {
  claim every box: Container { result.count_of(box) == pieces.count_of(:box(box)) }

  pieces.filter_map(piece => if piece is :box(box) { box } else { none })
}
