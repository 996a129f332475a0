// Describes small ships, which model.tests builds. A test can take any Stowage as a parameter, or
// make a fuller one from a seed: `crowded` has problems, and the two `sound_` ones have none.
import random

// All of a model ship is in five bays, which begin here.
pub table Region | first_bay: Int {
  bow            | 0
  amidships      | 23
  stern          | 45
}

pub type Offset = Int where 0 <= it <= 4
pub type Lane = Int where 0 <= it <= 3
pub type Call = Int where 0 <= it <= 2
pub type Gap = Int where 0 <= it <= 39

pub table Kind | label: Str {
  short        | "short"
  long         | "long"
  fore         | "unmatched fore half"
  aft          | "unmatched aft half"
}

// A long box's aft half names `aft_call`. `gap` is the number of empty slots under the box.
pub data Load {
  bay: Offset,
  row: Lane,
  is_on_deck: Bool,
  kind: Kind,
  gap: Gap,
  call: Call,
  aft_call: Call,
}

// A hatch cover, by two of its opposite corners.
pub data Panel { bay: Offset, other_bay: Offset, row: Lane, other_row: Lane }

pub data Stowage { region: Region, panels: List<Panel>, loads: List<Load> }
  where panels.size <= 12 and loads.size <= 150

// Generated lists are mostly short, so this makes fuller ships, with one box in four out of order.
pub fn crowded(seed: u64) -> Stowage {
  var rng = random.new(seed)
  panels = List.filled_by(rng.below(13), _ => {
    (bay, row) = (rng.below(5), rng.below(4))
    Panel { bay, other_bay: min(bay + rng.below(3), 4), row, other_row: rng.below(4) }
  })

  loads = List.filled_by(rng.below(151), _ => {
    (is_odd, call) = (rng.below(4) == 0, rng.below(3))
    Load {
      bay: rng.below(5),
      row: rng.below(4),
      is_on_deck: rng.below(2) == 0,
      kind: Kind.all[rng.below(if is_odd { 4 } else { 2 })],
      gap: if is_odd { [0, 1, 2, 39][rng.below(4)] } else { 0 },
      call,
      aft_call: if is_odd { rng.below(3) } else { call },
    }
  })

  Stowage { region: Region.all[rng.below(3)], panels, loads }
}

// One cover lies over all of it, and each row has two pairs of bays with tall stacks. So many long
// boxes are lifted aside from stacks that lose some of the boxes under them.
pub fn sound_and_tall(seed: u64) -> Stowage {
  var rng = random.new(seed), loads = List<Load>()
  for row in 0..4 {
    for is_on_deck in [false, true] {
      first = rng.below(2)
      for fore in [first, first + 2] {
        stack = Stack { fore, aft: fore + 1, row, is_on_deck }
        loads.append(stack.fill(edit rng, most_pairs: 3))
      }
    }
  }

  panel = Panel { bay: 0, other_bay: 4, row: 0, other_row: 3 }
  Stowage { region: Region.all[rng.below(3)], panels: [panel], loads }
}

// Up to six covers leave parts of it bare, and some stacks are empty. So it can have several
// sections, and a box that needs a new slot has covers to choose between.
pub fn sound_and_patchy(seed: u64) -> Stowage {
  var rng = random.new(seed), loads = List<Load>()
  panels = panels_apart(edit rng)
  for row in 0..4 {
    // The bays of this row with a stack in the hold and no cover. Nothing may stand over those, so
    // the hold is filled first.
    var open_holds = List<Int>()
    for is_on_deck in [false, true] {
      for (fore, aft) in row_layouts[rng.below(3)] {
        if rng.below(5) == 0 or open_holds.has(fore) or open_holds.has(aft) { continue }
        stack = Stack { fore, aft, row, is_on_deck }
        loads.append(stack.fill(edit rng, most_pairs: 2))
        for bay in fore..=aft {
          if not panels.any(panel => panel.lies_over(bay, row)) { open_holds.push(bay) }
        }
      }
    }
  }

  Stowage { region: Region.all[rng.below(3)], panels, loads }
}

// The ways to divide a row's five bays among two stacks of two bays and one of a single bay. Each
// pair is a stack's first and last bay.
const row_layouts = [[(0, 1), (2, 3), (4, 4)], [(0, 1), (2, 2), (3, 4)], [(0, 0), (1, 2), (3, 4)]]

// Draws six covers, and leaves out each one that would overlap an earlier one.
fn panels_apart(edit rng: random.Rng) -> List<Panel> {
  var panels = List<Panel>()
  for _ in 0..6 {
    (bay, row) = (rng.below(5), rng.below(4))
    (other_bay, other_row) = (min(bay + rng.below(4), 4), min(row + rng.below(4), 3))
    if panels.all(panel => {
      panel.other_bay < bay
        or other_bay < panel.bay
        or panel.other_row < row
        or other_row < panel.row
    }) {
      panels.push(Panel { bay, other_bay, row, other_row })
    }
  }

  panels
}

// This is for the covers of `panels_apart`, whose corners are in order.
fn Panel.lies_over(self, bay: Int, row: Int) -> Bool {
  @bay <= bay <= @other_bay and @row <= row <= @other_row
}

// It's in two neighboring bays, or in one if `fore` and `aft` are the same.
data Stack { fore: Int, aft: Int, row: Int, is_on_deck: Bool }

// Returns short boxes in pairs, so that both ends are level, and then up to three long ones.
fn Stack.fill(self, edit rng: random.Rng, most_pairs: Int) -> List<Load> {
  pairs = rng.below(most_pairs + 1)
  shorts = List.filled_by(2 * pairs, index => ([@fore, @aft][index % 2], Kind.short))
  longs = List.filled(if @fore == @aft { 0 } else { rng.below(4) }, (@fore, Kind.long))
  var loads = List<Load>()
  for (bay, kind) in shorts + longs {
    call = rng.below(3)
    loads.push(Load { bay, row: @row, is_on_deck: @is_on_deck, kind, gap: 0, call, aft_call: call })
  }

  loads
}
