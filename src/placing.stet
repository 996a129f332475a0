// Works out where the boxes that were lifted aside go back. The plan has to have no problems, so
// each stack is a pile of short boxes, or two equal piles with long boxes on top.
import ./containers { Container }
import ./plan { Address, first_deck_tier, first_hold_tier }

// `box` is as it arrived.
pub data Move { box: Container, to: Address } where box.shape != :long or to.bay <= 97

pub fn Move.placed(self) -> Container { Container { ..@box, address: @to } }

// The boxes in one bay and row, on deck or in the hold.
data Pile { next_tier: Int }

// Each pile is known by its lowest slot.
type Piles { by_foot: Map<Address, Pile> = Map() }

fn foot(slot: Address) -> Address {
  tier = if slot.tier >= first_deck_tier { first_deck_tier } else { first_hold_tier }
  Address { ..slot, tier }
}

fn Piles.at(self, slot: Address) -> Pile {
  @by_foot.get(foot(slot)) else Pile { next_tier: foot(slot).tier }
}

fn Piles.add(edit self, box: Container) {
  for slot in [box.address, box.last_slot()] {
    pile = @at(slot)
    @by_foot[foot(slot)] = Pile { next_tier: max(pile.next_tier, slot.tier + 2) }
  }
}

// `untouched` are the boxes that were never lifted.
pub fn place(untouched: [Container], aside: [Container]) -> List<Move> {
  var piles = Piles {}
  for box in untouched { piles.add(box) }
  return_to_own_stacks(edit piles, aside)
}

fn return_to_own_stacks(edit piles: Piles, boxes: [Container]) -> List<Move> {
  var moves = List<Move>()
  for box in boxes.sorted_by(box => (box.shape == :long, -box.call, box.address.tier)) {
    move = Move { box, to: Address { ..box.address, tier: piles.at(box.address).next_tier } }
    piles.add(move.placed())
    moves.push(move)
  }

  moves
}
