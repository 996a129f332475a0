// What a plan file records: the ship's voyage, its hatch covers and what's in each short slot.
// The limits are those of the file's layout, in legacy/bayfile.h.
import ./ranges

// Short slots have odd bay numbers, counted from the bow.
pub type Bay = Int where 1 <= it <= 99 and it % 2 == 1

// Row 00 is on the center line. Even rows count outward to the left, and odd rows to the right.
pub type Row = Int where 0 <= it <= 99

// Tiers count upward in twos, from 02 in the hold and from 82 on deck.
pub type Tier = Int where 2 <= it <= 98 and it % 2 == 0

pub const first_hold_tier = 2
pub const first_deck_tier = 82

pub data Address { bay: Bay, row: Row, tier: Tier }

Address is Ordered

pub Address is Shown {
  fn text(self) -> Text { @text_in_bay(@bay) }
}

// A slot's bay, or the even one between two slots.
pub type NamedBay = Int where 1 <= it <= 99

// The address as text, with that bay in place of its own.
pub fn Address.text_in_bay(self, bay: NamedBay) -> Text {
  (bay * 10_000 + @row * 100 + @tier).zero_pad(6)
}

pub fn Address.at(bay: Int, row: Int, tier: Int) -> Address? {
  Address { bay: try Bay.of(bay), row: try Row.of(row), tier: try Tier.of(tier) }
}

pub fn Address.is_on_deck(self) -> Bool { @tier >= first_deck_tier }

// The lowest slot of this one's stack. A deck stack stands on the deck or on a cover, so the hold
// under it is another stack.
pub fn Address.foot(self) -> Address {
  Address { ..self, tier: if @is_on_deck() { first_deck_tier } else { first_hold_tier } }
}

// A slot holds a whole short container, or the fore or aft half of a long one.
pub type Part = short | fore | aft

pub type ContainerNumber = Text where is_container_number(it)
pub type PortName = Text where 1 <= it.size <= 8 and it.bytes.all(b => b is 'A'..='Z' | '0'..='9')
pub type ShipName = Text where is_ship_name(it)

// `call` is the position in the voyage of the port where the container is due.
pub data Cargo { number: ContainerNumber, part: Part, call: Size }

pub data Cover { first_bay: Bay, last_bay: Bay, left_row: Row, right_row: Row }
  where first_bay <= last_bay and across(left_row) <= across(right_row)

pub fn Cover.spanning(first: Int, last: Int, left: Int, right: Int) -> Cover? {
  first_bay = try Bay.of(first)
  last_bay = try Bay.of(last)
  left_row = try Row.of(left)
  right_row = try Row.of(right)
  if first_bay > last_bay or across(left_row) > across(right_row) { return none }
  Cover { first_bay, last_bay, left_row, right_row }
}

pub fn Cover.extent(self) -> Text {
  "bays {ranges.show(@first_bay, @last_bay)} rows {ranges.show(@left_row, @right_row)}"
}

// From left to right, the rows are 98, 96 … 02, 00, 01, 03 … 99. Claims use this and not `across`,
// so that they don't share its arithmetic.
pub spec fn is_left_of(a: Row, b: Row) -> Bool {
  if a % 2 == 0 { b % 2 == 1 or b < a } else { b % 2 == 1 and b > a }
}

pub spec fn lies_across(cover: Cover, bay: Int, row: Row) -> Bool {
  cover.first_bay <= bay <= cover.last_bay
    and not is_left_of(row, cover.left_row)
    and not is_left_of(cover.right_row, row)
}

pub fn Cover.spans(self, bay: Bay, row: Row) -> Bool {
  claim result == lies_across(self, bay, row)

  @first_bay <= bay <= @last_bay and across(@left_row) <= across(row) <= across(@right_row)
}

pub spec fn lie_across_one_place(a: Cover, b: Cover) -> Bool {
  any bay: Bay {
    any row: Row { lies_across(a, bay, row) and lies_across(b, bay, row) }
  }
}

pub fn Cover.overlaps(self, other: Cover) -> Bool {
  claim result == lie_across_one_place(self, other)

  // Where two covers overlap, they share this corner.
  bay = max(@first_bay, other.first_bay)
  row = if across(@left_row) > across(other.left_row) { @left_row } else { other.left_row }
  @spans(bay, row) and other.spans(bay, row)
}

pub const max_ports = 255
pub const max_covers = 255

pub type Voyage = List<PortName> where 1 <= it.size <= max_ports and has_no_repeats(it)
pub type Covers = List<Cover> where it.size <= max_covers

// A slot that isn't in `slots` is empty.
pub data Plan { ship: ShipName, voyage: Voyage, covers: Covers, slots: Map<Address, Cargo> }
  where every _, cargo in slots { cargo.call < voyage.size }

// Returns the cargo of a slot as a listing shows it.
pub fn Plan.describe(self, cargo: Cargo) -> Text {
  require cargo.call < @voyage.size

  "{cargo.number} {cargo.part.name} {@voyage[cargo.call]}"
}

// A row's position when the rows are counted from left to right.
pub fn across(row: Row) -> Int {
  if row % 2 == 0 { 49 - row / 2 } else { 50 + row / 2 }
}

fn is_container_number(text: Str) -> Bool {
  text.size == 11
    and text.bytes[..4].all(b => b is 'A'..='Z')
    and text.bytes[4..].all(b => b.is_digit())
}

fn is_ship_name(text: Str) -> Bool {
  1 <= text.size <= 24 and text.bytes.all(b => b is ' '..='~') and text == text.trim()
}

fn has_no_repeats(names: [PortName]) -> Bool {
  every i, name in names { not names[..i].has(name) }
}
