// Works out which long boxes can't go back level after they've been lifted aside.
import ./plan { Address, first_deck_tier, first_hold_tier }
import ./ship { Piece, Ship }

// The slots whose boxes stay on board after a port, whether or not they're lifted aside there.
// Bays and tiers go in twos, so they're halved to index it.
pub type Staying { slots: [[[Bool; 50]; 100]; 50] = [[[false; 50]; 100]; 50] }

pub fn Staying.new(vessel: Ship, call: Int) -> Staying {
  var staying = Staying {}
  for piece in vessel.pieces {
    if piece is :box(box) and box.call > call {
      staying.add(box.address)
      staying.add(box.last_slot())
    }
  }

  staying
}

fn Staying.has(self, slot: Address) -> Bool { @slots[slot.bay / 2][slot.row][slot.tier / 2] }

fn Staying.add(edit self, slot: Address) { @slots[slot.bay / 2][slot.row][slot.tier / 2] = true }

// A deck stack stands on the deck or on a cover, so the hold doesn't count for it.
fn Staying.count_under(self, slot: Address) -> Int {
  floor = if slot.tier >= first_deck_tier { first_deck_tier } else { first_hold_tier }
  @slots[slot.bay / 2][slot.row][floor / 2..slot.tier / 2].count(stays => stays)
}

pub fn Staying.needs_new_slot(self, piece: Piece) -> Bool {
  piece is :box(box)
    and box.shape == :long
    and @has(box.address)
    and @count_under(box.address) != @count_under(box.last_slot())
}
