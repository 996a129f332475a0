// A model of a sound ship once its first lifting list is done, and of putting things back on it. It
// follows the rules in NOTES.md and README.md, slowly, and uses none of the program's geometry.
import ./crane { read_lifts }
import ./listing
import ./model { Cell, Model, Thing, bay_text, rows }
import ./plan { Plan }
import ./problems

// What's been lifted aside or opened is in the lifting list's order.
pub type Quay { arrival: Model, aboard: List<Thing>, aside: List<Thing>, marked: List<Thing> }

pub fn Quay.new(arrival: Model, lifting_list: Str) -> Quay {
  var quay = Quay { arrival, aboard: arrival.things, aside: [], marked: [] }
  for lift in read_lifts(arrival, lifting_list) {
    thing = lift.take_from(edit quay.aboard)
    if lift.is_marked() { quay.marked.push(thing) }
    if not lift.words.starts_with("discharge") { quay.aside.push(thing) }
  }

  quay
}

fn is_box(thing: Thing) -> Bool { thing.call is not none }

fn port(box: Thing) -> Int { box.call else panic("a cover has no port") }

fn floor(box: Thing) -> Int {
  if box.is_on_deck() { 82 } else { 2 }
}

// A box's name is its slot, and then these: its number, length and port.
fn details(thing: Thing) -> Text { copy thing.name[6..] }

fn moved(box: Thing, cells: List<Cell>, level: Int) -> Thing {
  slot = "{(2 * cells[0].bay + cells.size).zero_pad(2)}{rows[cells[0].row]}{level.zero_pad(2)}"
  Thing { name: slot + details(box), cells, room: cells, level, call: box.call }
}

// The boxes that share a cell with this one, on deck or in the hold as it is.
fn stack_of(things: [Thing], box: Thing) -> List<Thing> {
  things.filter(other => {
    is_box(other) and other.is_on_deck() == box.is_on_deck() and other.shares_a_cell(box.cells)
  })
}

fn next_level(things: [Thing], box: Thing) -> Int {
  stack_of(things, box).map(other => other.level + 2).max() else floor(box)
}

// Whether each end has a box just under it, and that isn't the middle of a long one.
fn is_supported(things: [Thing], box: Thing) -> Bool {
  box.level == floor(box) or box.cells.all(cell => {
    things.any(other => {
      other.level == box.level - 2 and (other.cells == [cell] or other.cells == box.cells)
    })
  })
}

fn is_over_earlier_cargo(things: [Thing], covers: [Thing], box: Thing) -> Bool {
  stood_on = covers.filter(cover => box.is_over(cover))
  under_covers = things.filter(other => stood_on.any(cover => cover.is_over(other)))
  (stack_of(things, box) + under_covers).any(other => port(other) < port(box))
}

fn Quay.new_slot(self, things: [Thing], box: Thing) -> Thing? {
  covers = @arrival.things.filter(thing => not is_box(thing))
  longs = @arrival.things.filter(thing => is_box(thing) and thing.cells.size == 2)
  slots = longs.filter_map(long => {
    there = moved(box, long.cells, next_level(things, long))
    fits = there.level < next_level(@arrival.things, long) and is_supported(things, there)
    if fits { there } else { none }
  })

  harmless = slots.filter(there => not is_over_earlier_cargo(things, covers, there))
  choices = if harmless.is_empty() { slots } else { harmless }
  choices.min_by(there => {
    cell = there.cells[0]
    ((cell.bay - box.cells[0].bay).abs(), there.level, cell.bay, cell.row)
  })
}

// Returns the text of the return list, and the names of the boxes with no slot.
pub fn Quay.expected_returns(self) -> (Text, List<Text>) {
  var things = @aboard, steps = List<(Thing, Text)>(), ashore = List<Text>()
  unmarked = @aside.filter(thing => is_box(thing) and not @marked.has(thing)).reversed()
  in_turn =
    unmarked.sorted_by(box => (box.cells.size, -port(box))) + @marked.sorted_by(box => -port(box))
  for box in in_turn {
    found: Thing? = if @marked.has(box) {
      @new_slot(things, box)
    } else {
      moved(box, box.cells, next_level(things, box))
    }

    if found is some(there) {
      origin = if there == box { "" } else { ", from {box.name[..6]}" }
      things.push(there)
      steps.push((there, "put back   {there.name}{origin}"))
    } else {
      ashore.push(box.name)
    }
  }

  steps.sort_by(((box, _)) => (box.cells[0].row, box.cells[0].bay))
  covers = @aside.filter(thing => not is_box(thing))
  var text = "A: {steps.size.with_noun("box", "boxes")} to put back, "
  text.add("{covers.size.with_noun("cover", "covers")} to close\n")
  for cover in covers { steps.push((cover, "close      {cover.name}")) }
  steps.sort_by(((thing, _)) => (@arrival.section(thing), thing.level))
  for index, (_, words) in steps {
    text.add("{"{index + 1}".pad_start("{steps.size}".size + 2)}. {words}\n")
  }

  (text, ashore)
}

// The box, at the slot that a line of the return list gives.
fn set_down(box: Thing, slot: Str) -> Thing {
  bay = slot[..2].to_int() else panic("a bay is a number")
  row = rows.find_where(row => row == slot[2..4]) else panic("no such row")
  cells = List.filled_by(box.cells.size, index => Cell { bay: (bay - 1) / 2 + index, row })
  moved(box, cells, slot[4..6].to_int() else panic("a tier is a number"))
}

// This knows nothing of where boxes should go. It checks only the rules that must always hold.
pub fn Quay.expect_crane_can_follow(self, list: Str, ashore: [Text], next: Plan) {
  var aboard = @aboard, waiting = @aside
  for line in list.lines()[1..] {
    found = waiting.find_where(thing => line.contains(details(thing)))
      else panic("not on the quay: {line}")
    lifted = waiting.remove(found)
    thing = if is_box(lifted) { set_down(lifted, line.words().list()[3]) } else { lifted }
    expect line.contains(thing.name)
    expect not aboard.any(other => other.is_over(thing))
    if is_box(thing) {
      expect thing.level == next_level(aboard, thing) and is_supported(aboard, thing)
      expect not waiting.any(cover => not is_box(cover) and thing.is_over(cover))
    }

    aboard.push(thing)
  }

  expect waiting.map(thing => thing.name).sorted() == ashore.sorted()
  expect problems.find(next).is_empty()
  expect next == @plan_with(aboard.filter(is_box))
}

fn Quay.plan_with(self, boxes: [Thing]) -> Plan {
  var lines = @arrival.lines.filter(line => line.starts_with("cover"))
  for box in boxes {
    [slot, number, _, _, port_name] = box.name.words().list() else panic("a box has five words")
    for index, cell in box.cells {
      part = if box.cells.size == 1 { "short" } else if index == 0 { "fore" } else { "aft" }
      lines.push("{bay_text(cell.bay)}{slot[2..]} {number} {part} {port_name}")
    }
  }

  listing.parse("ship Sketch\nvoyage B C\n" + lines.join("\n")) catch e {
    panic("line {e.number} of the model's plan is wrong")
  }
}
