// The run of bays that one crane works, and which lifts are its own.
import ./plan { Bay }
import ./ranges
import ./ship { Piece }

// Both ends are included.
pub data Bays { first: Bay, last: Bay } where first <= last

pub Bays is Shown {
  fn text(self) -> Text { ranges.show(@first, @last) }
}

pub Bays is FromText {
  misfit = "must be two odd bays in order, of two digits each, as in 05-07"

  fn read(text: Str) -> Bays? {
    (from, to) = try ranges.parse(text)
    (first, last) = (try Bay.of(from), try Bay.of(to))
    if first <= last { Bays { first, last } } else { none }
  }
}

pub spec fn Bays.is_apart_from(self, other: Bays) -> Bool {
  @last < other.first or other.last < @first
}

// All the bays before these, and all those after them, where there are any.
pub fn Bays.rest_of_ship(self) -> List<Bays> {
  var sides = List<Bays>()
  if @first > 1 { sides.push(Bays { first: 1, last: @first - 2 }) }
  if @last < 99 { sides.push(Bays { first: @last + 2, last: 99 }) }
  sides
}

fn Bays.has(self, bay: Bay) -> Bool { @first <= bay <= @last }

// Whether lifting this piece is the work of the crane on these bays. One that's only partly in them
// is left to the crane that needs it out of the way, unless it's due.
pub fn Bays.owns(self, piece: Piece, call: Int) -> Bool {
  match piece {
    :box(box) => {
      (has_fore, has_aft) = (@has(box.address.bay), @has(box.last_bay()))
      if piece.is_due(call) { has_fore or has_aft } else { has_fore and has_aft }
    }
    :cover(_, cover) => @has(cover.first_bay) and @has(cover.last_bay)
  }
}
