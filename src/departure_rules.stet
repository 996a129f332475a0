// The terms in which departure.stet claims that a return list is safe, and that no box is lost.
part of departure

spec fn times_put_back(steps: [Step], box: Container) -> Int {
  steps.count(step => step is :put_back(move) and move.box == box)
}

// Whether each box that was lifted aside is put back once or left ashore, and no other box is.
spec fn accounts_for(done: Departure, lifted: [Piece]) -> Bool {
  every box: Container {
    times_put_back(done.steps, box) + done.ashore.count_of(box)
      == if box.call > 0 { lifted.count_of(:box(box)) } else { 0 }
  }
}

// Whether each cover that was opened is closed once, and no other cover is.
spec fn closes_just(steps: [Step], lifted: [Piece]) -> Bool {
  every number: Int {
    every cover: Cover {
      steps.count_of(:close(number, cover)) == lifted.count_of(:cover(number, cover))
    }
  }
}

// Whether nothing is set down under a box or a cover that's already there.
spec fn is_clear(steps: [Step], untouched: [Piece]) -> Bool {
  every index, step in steps {
    (every piece in untouched { not blocks(piece, step.piece()) })
      and every earlier in 0..index { not blocks(steps[earlier].piece(), step.piece()) }
  }
}

// Whether the first slot is anywhere below the second in its stack.
spec fn is_under(lower: Address, slot: Address) -> Bool {
  lower.bay == slot.bay
    and lower.row == slot.row
    and lower.tier < slot.tier
    and (slot.tier <= 80 or lower.tier >= 82)
}

// Whether the slot has a box in it before that step.
spec fn is_filled(steps: [Step], untouched: [Piece], index: Int, slot: Address) -> Bool {
  (any piece in untouched { piece.is_in_slot(slot) })
    or any earlier, step in steps { earlier < index and step.piece().is_in_slot(slot) }
}

// The harm that a return list could do is to let go of a box in the air. So when one is set down,
// every slot from there to the hold's floor or the deck has to be filled already.
spec fn leaves_no_gap(steps: [Step], untouched: [Piece]) -> Bool {
  every index, step in steps {
    every slot: Address {
      every lower: Address {
        if step.piece().is_in_slot(slot) and is_under(lower, slot) {
          is_filled(steps, untouched, index, lower)
        }
      }
    }
  }
}

spec fn sails_on(loaded: Plan, next: Plan) -> Bool {
  next.ship == loaded.ship and next.covers == loaded.covers and next.voyage == loaded.voyage[1..]
}

// Whether the slots record each of the boxes once, for a voyage that has lost its first port, and
// nothing else.
spec fn holds_just(slots: Map<Address, Cargo>, boxes: [Container]) -> Bool {
  (every box in boxes {
    box.call > 0 and is_recorded(slots, Container { ..box, call: box.call - 1 })
  })
    and (every slot, _ in slots {
      any box in boxes { fills(box, slot) }
    })
    and every later in 0..boxes.size {
      every earlier in 0..later { boxes[earlier].address != boxes[later].address }
    }
}

// In a plan with no problems, some box fills the lower slot. That box can't come later in the list,
// since it would be set down under this one.
proof fn fills_the_gap(next: Plan, untouched: [Piece], steps: [Step], boxes: [Container]) {
  require problems.find(next) returns _, problems.find(next).is_empty()
  require holds_just(next.slots, boxes), is_clear(steps, untouched)
  require every step in steps {
    if step.piece() is :box(box) { boxes.has(box) }
  }

  require every box in boxes {
    untouched.has(:box(box)) or any step in steps { step.piece() == :box(box) }
  }

  claim leaves_no_gap(steps, untouched)

  prove every index, step in steps {
    every slot: Address {
      every lower: Address {
        if step.piece().is_in_slot(slot) and is_under(lower, slot) {
          is_filled(steps, untouched, index, lower)
        }
      }
    }
  } by {
    if step.piece().is_in_slot(slot) and is_under(lower, slot) {
      problems.nothing_floats_unreported(next, slot, lower)
      prove next.slots.has(lower)
      if boxes.first_where(box => fills(box, lower)) is some(below) {
        prove blocks(step.piece(), :box(below))
      }
    }
  }
}
