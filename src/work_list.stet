// Shows a port's lifts, or what's put back after them, as a numbered list for the crane.
import ./bays { Bays }
import ./departure { Step }
import ./lifting
import ./plan { Voyage }
import ./restowing { Staying }
import ./ship { Piece, Ship }

table Action | label: Str {
  discharge  | "discharge "
  lift_aside | "lift aside"
  open       | "open      "
  put_back   | "put back  "
  close      | "close     "
}

// A port's whole list, or with `only_bays`, one crane's.
pub fn show(vessel: Ship, voyage: Voyage, call: Size, only_bays: Bays? = none) -> Text {
  // Only the first port's heading ends with its counts. Any other's names the port just before it.
  spec first_line = result.cut('\n').0
  claim if call == 0 {
    first_line.ends_with(" to open")
  } else {
    first_line.ends_with(" (provisional until the ship leaves {voyage[call - 1]})")
  }

  // Each lift has a line, with its place in the order, what to do with its piece and any marks.
  claim if lifting.lifts_in(vessel, call, only_bays) returns planned
      and Staying(vessel, call) returns kept
      and lifting.lifted_by_others(vessel, call, only_bays) returns others {
    every step, lift in planned {
      piece = vessel.pieces[lift]
      number = "{step + 1}".pad_start("{planned.size}".size + 2)
      name = describe(piece, voyage)
      ending = marks(kept.needs_new_slot(piece), others[lift])
      result.contains("{number}. {action(piece, call).label} {name}{ending}\n")
    }
  }

  lifts = lifting.lifts_in(vessel, call, only_bays)
  actions = lifts.map(lift => action(vessel.pieces[lift], call))
  staying = Staying(vessel, call)
  is_shared = lifting.lifted_by_others(vessel, call, only_bays)
  var text = "{heading(voyage, call, only_bays, actions)}\n"
  numbering = Numbering(lifts.size)
  for step, lift in lifts {
    piece = vessel.pieces[lift]
    ending = marks(staying.needs_new_slot(piece), is_shared[lift])
    text.add("{numbering.at(step)}. {actions[step].label} {describe(piece, voyage)}{ending}\n")
  }

  text
}

fn heading(voyage: Voyage, call: Size, only_bays: Bays?, actions: [Action]) -> Text {
  extent = if only_bays is some(bays) { ", bays {bays}" } else { "" }
  "{voyage[call]}{extent}: {counts(actions)}{warning(voyage, call)}"
}

fn counts(actions: [Action]) -> Text {
  due = actions.count(each => each == :discharge).with_noun("box", "boxes")
  aside = actions.count(each => each == :lift_aside).with_commas()
  covers = actions.count(each => each == :open).with_noun("cover", "covers")
  "{due} to discharge, {aside} to lift aside, {covers} to open"
}

// A later port's list takes each box to be where the plan has it, which `depart` may change.
fn warning(voyage: Voyage, call: Size) -> Text {
  if call == 0 { "" } else { " (provisional until the ship leaves {voyage[call - 1]})" }
}

fn action(piece: Piece, call: Int) -> Action {
  // No box is left at the wrong port, or put back at the right one.
  claim (result == :discharge) == (piece is :box(box) and box.call == call)

  match piece {
    :box(_) => if piece.is_due(call) { :discharge } else { :lift_aside }
    :cover(_, _) => :open
  }
}

// All that a lift's line has after the name of its piece.
table marks(needs_new_slot: Bool, is_shared: Bool) -> Str {
  false | false => ""
  true  | false => ", needs a new slot"
  false | true  => ", shared"
  true  | true  => ", needs a new slot, shared"
}

claim every needs_new_slot: Bool {
  every is_shared: Bool {
    first = if needs_new_slot { ", needs a new slot" } else { "" }
    marks(needs_new_slot, is_shared) == "{first}{if is_shared { ", shared" } else { "" }}"
  }
}

// The return list of the voyage's first port.
pub fn show_returns(steps: [Step], voyage: Voyage) -> Text {
  boxes = steps.count(step => step is :put_back(_)).with_noun("box", "boxes")
  covers = steps.count(step => step is :close(_, _)).with_noun("cover", "covers")
  var text = "{voyage[0]}: {boxes} to put back, {covers} to close\n"
  numbering = Numbering(steps.size)
  for index, step in steps {
    text.add("{numbering.at(index)}. {describe_step(step, voyage)}\n")
  }

  text
}

fn describe_step(step: Step, voyage: Voyage) -> Text {
  name = describe(step.piece(), voyage)
  match step {
    :put_back(move) => {
      origin = if move.to == move.box.address { "" } else { ", from {move.box.place()}" }
      "{Action.put_back.label} {name}{origin}"
    }
    :close(_, _) => "{Action.close.label} {name}"
  }
}

fn describe(piece: Piece, voyage: Voyage) -> Text {
  match piece {
    :box(box) => box.describe(voyage)
    :cover(number, cover) => "cover {number}, {cover.extent()}"
  }
}

// Both kinds of list number their lines from 1, indented, with the last digits lined up.
type Numbering { width: Int }

fn Numbering.new(line_count: Size) -> Numbering { Numbering { width: "{line_count}".size + 2 } }

fn Numbering.at(self, index: Size) -> Text { "{index + 1}".pad_start(@width) }
