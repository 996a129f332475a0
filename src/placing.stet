// Works out where the boxes that were lifted aside go back. The plan has to have no problems, so
// each stack is a pile of short boxes, or two equal piles with long boxes on top.
import ./containers { Container }
import ./plan { Address, Cover, Tier, across, max_ports }

// `box` is as it arrived.
pub data Move { box: Container, to: Address } where box.shape != :long or to.bay <= 97

pub fn Move.placed(self) -> Container { Container { ..@box, address: @to } }

// `ashore` has the boxes with no slot, in the order that they were tried.
pub data Placing { moves: List<Move>, ashore: List<Container> }

// `untouched` are the boxes that were never lifted, and `marked` is in the lifting list's order.
pub data Job {
  covers: [Cover],
  arrived: List<Container>,
  untouched: List<Container>,
  unmarked: List<Container>,
  marked: List<Container>,
}

pub spec fn times_moved(moves: [Move], box: Container) -> Int {
  moves.count(move => move.box == box)
}

pub fn place(job: Job) -> Placing {
  claim every box: Container {
    times_moved(result.moves, box) + result.ashore.count_of(box)
      == job.unmarked.count_of(box) + job.marked.count_of(box)
  }

  var piles = Piles {}
  for box in job.untouched { piles.add(box) }
  returns = return_to_own_stacks(edit piles, job.unmarked)
  others = find_new_slots(find_openings(job.arrived, job.covers, piles), job.marked)
  Placing { moves: returns + others.moves, ashore: others.ashore }
}

// The boxes in one bay and row, on deck or in the hold. `first_call` is their earliest port.
data Pile { next_tier: Int, first_call: Int = no_call }

// This is later than any port.
const no_call = max_ports

// Each pile is known by its lowest slot.
type Piles { by_foot: Map<Address, Pile> = Map() }

fn Piles.at(self, slot: Address) -> Pile {
  @by_foot.get(slot.foot()) else Pile { next_tier: slot.foot().tier }
}

fn Piles.add(edit self, box: Container) {
  for slot in [box.address, box.last_slot()] {
    pile = @at(slot)
    @by_foot[slot.foot()] = Pile {
      next_tier: max(pile.next_tier, slot.tier + 2),
      first_call: min(pile.first_call, box.call),
    }
  }
}

fn Piles.first_call_under(self, cover: Cover) -> Int {
  var first_call = no_call
  for slot, pile in @by_foot {
    if not slot.is_on_deck() and cover.spans(slot.bay, slot.row) {
      first_call = min(first_call, pile.first_call)
    }
  }

  first_call
}

fn return_to_own_stacks(edit piles: Piles, boxes: [Container]) -> List<Move> {
  claim every box: Container { times_moved(result, box) == boxes.count_of(box) }

  var moves = List<Move>()
  in_turn = boxes.sorted_by(box => (box.shape == :long, -box.call, box.address.tier))
  for index, box in in_turn {
    invariant every other: Container {
      times_moved(moves, other) == in_turn[..index].count_of(other)
    }

    move = Move { box, to: Address { ..box.address, tier: piles.at(box.address).next_tier } }
    piles.add(move.placed())
    moves.push(move)
  }

  moves
}

// Room for long boxes on a level stack, from the slot `next` up to `top_tier`. `first_call` is the
// earliest port of the cargo that they would be over.
data Opening { next: Address, top_tier: Tier, first_call: Int }

// A stack with room has had its top box lifted. That box lay under all that was over the stack, so
// the covers over an opening in the hold are always open.
fn find_openings(arrived: [Container], covers: [Cover], piles: Piles) -> List<Opening> {
  var tops = Map<Address, Container>()
  for box in arrived.filter(box => box.shape == :long) {
    edit top = tops.get_or_insert(box.address.foot(), box)
    if box.address.tier > top.address.tier { top = box }
  }

  under_covers = covers.map(cover => piles.first_call_under(cover))
  var openings = List<Opening>()
  for _, top in tops {
    (fore, aft) = (piles.at(top.address), piles.at(top.last_slot()))
    if fore.next_tier != aft.next_tier or fore.next_tier > top.address.tier { continue }

    var first_call = min(fore.first_call, aft.first_call)
    for index, cover in covers {
      if top.address.is_on_deck() and top.meets(cover) {
        first_call = min(first_call, under_covers[index])
      }
    }

    next = Address { ..top.address, tier: fore.next_tier }
    openings.push(Opening { next, top_tier: top.address.tier, first_call })
  }

  openings
}

// The box takes the opening for which this is least.
fn Opening.rank(self, box: Container) -> (Bool, Int, Int, Int, Int) {
  is_over_earlier_cargo = @first_call < box.call
  distance = (@next.bay - box.address.bay).abs()
  (is_over_earlier_cargo, distance, @next.tier, @next.bay, across(@next.row))
}

// The latest port goes first, so a box that's placed here is never earlier cargo for one that
// follows, and no `first_call` has to change.
fn find_new_slots(take openings: List<Opening>, boxes: [Container]) -> Placing {
  claim every box: Container {
    times_moved(result.moves, box) + result.ashore.count_of(box) == boxes.count_of(box)
  }

  var placing = Placing { moves: [], ashore: [] }
  in_turn = boxes.sorted_by(box => -box.call)
  for index, box in in_turn {
    invariant every other: Container {
      times_moved(placing.moves, other) + placing.ashore.count_of(other)
        == in_turn[..index].count_of(other)
    }

    best = openings.find_min_by(opening => opening.rank(box)) else {
      placing.ashore.push(box)
      continue
    }

    to = openings[best].next
    placing.moves.push(Move { box, to })
    if to.tier == openings[best].top_tier {
      _ = openings.swap_remove(best)
    } else {
      openings[best].next = Address { ..to, tier: to.tier + 2 }
    }
  }

  placing
}
