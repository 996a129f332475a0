// Shows a port's lifts as a numbered list for the crane.
import ./lifting
import ./listing
import ./plan { Voyage }
import ./ship { Piece, Ship }

table Action | label: Str {
  discharge  | "discharge "
  lift_aside | "lift aside"
  open       | "open      "
}

fn action(piece: Piece, call: Int) -> Action {
  // No box is left at the wrong port, or put back at the right one.
  claim (result == :discharge) == (piece is :box(box) and box.call == call)

  match piece {
    :box(_) => if piece.is_due(call) { :discharge } else { :lift_aside }
    :cover(_, _) => :open
  }
}

fn describe(piece: Piece, voyage: Voyage) -> Text {
  match piece {
    :box(box) => box.describe(voyage)
    :cover(number, cover) => "cover {number}, {listing.cover_extent(cover)}"
  }
}

pub fn show(vessel: Ship, voyage: Voyage, call: Size) -> Text {
  // Each lift has a line, with its place in the order and what to do with its piece.
  claim if lifting.lifts_at(vessel, call) returns planned {
    every step, lift in planned {
      piece = vessel.pieces[lift]
      number = "{step + 1}".pad_start("{planned.size}".size + 2)
      result.contains("{number}. {action(piece, call).label} {describe(piece, voyage)}\n")
    }
  }

  lifts = lifting.lifts_at(vessel, call)
  actions = lifts.map(lift => action(vessel.pieces[lift], call))
  due = actions.count(each => each == :discharge).with_noun("box", "boxes")
  aside = actions.count(each => each == :lift_aside).with_commas()
  covers = actions.count(each => each == :open).with_noun("cover", "covers")
  var text = "{voyage[call]}: {due} to discharge, {aside} to lift aside, {covers} to open\n"
  width = "{lifts.size}".size + 2
  for step, lift in lifts {
    invariant every done in 0..step {
      piece = vessel.pieces[lifts[done]]
      shown = "{done + 1}".pad_start(width)
      text.contains("{shown}. {action(piece, call).label} {describe(piece, voyage)}\n")
    }

    number = "{step + 1}".pad_start(width)
    text.add("{number}. {actions[step].label} {describe(vessel.pieces[lift], voyage)}\n")
  }

  text
}
