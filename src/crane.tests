// Model cranes, which work from the printed lifting lists. Like the model ship, they use none of
// the program's geometry. A crane on the whole ship comes first, and then one crane among several.
import ./model { Cell, Model, Thing, bay_text, ports }

// What each port's heading has after its counts.
const warnings: List<Text> = [
  "",
  " (provisional until the ship leaves A)",
  " (provisional until the ship leaves B)",
]

const mark = ", needs a new slot"
const shared_mark = ", shared"

// `words` is all of a line after its number, but for the mark of a shared lift.
pub data Lift { thing: Thing, words: Text }

// Matches each line of a lifting list to the box or cover that it names.
pub fn read_lifts(ship: Model, list: Str) -> List<Lift> {
  list.lines()[1..].map(line => {
    (_, some(words)) = line.trim_suffix(shared_mark).cut_text(". ") else panic("no number: {line}")
    thing = ship.things.first_where(each => words.trim_suffix(mark).ends_with(each.name))
      else panic("not on the ship: {line}")
    Lift { thing, words }
  })
}

pub fn Lift.is_marked(self) -> Bool { @words.ends_with(mark) }

pub fn Lift.take_from(self, edit aboard: List<Thing>) -> Thing {
  aboard.remove(aboard.find(@thing) else panic("not on board: {@words}"))
}

fn Thing.is_due_after(self, call: Int) -> Bool { @call is some(due) and due > call }

// Whether it's a whole long box that stays, with more that stays under one end than the other.
fn would_be_uneven(ship: Model, thing: Thing, call: Int) -> Bool {
  [fore, aft] = thing.cells else return false
  under = ship.things.filter(other => {
    other.is_due_after(call)
      and other.level < thing.level
      and other.is_on_deck() == thing.is_on_deck()
  })

  thing.is_due_after(call)
    and under.count(other => other.cells.has(fore)) != under.count(other => other.cells.has(aft))
}

// Sails the voyage. The crane has to be able to follow each list, deliver all the cargo and lift
// nothing needlessly, and each line has to be numbered, worded, marked and counted rightly.
pub fn expect_crane_can_follow(ship: Model, lists: [Text]) {
  expect lists.size == ports.size
  var aboard = ship.things
  for call, list in lists {
    var lifted = List<Thing>()
    lines = list.lines()
    for step, lift in read_lifts(ship, list) {
      line = lines[step + 1]
      thing = lift.take_from(edit aboard)
      expect not aboard.any(other => other.is_over(thing))
      action = if thing.call is none {
        "open      "
      } else if thing.call == call {
        "discharge "
      } else {
        "lift aside"
      }

      ending = if would_be_uneven(ship, thing, call) { mark } else { "" }
      expect line.trim_start() == "{step + 1}. {action} {thing.name}{ending}"
      expect line.find('.') == "{lines.size - 1}".size + 2
      lifted.push(thing)
    }

    aside = lifted.filter(thing => thing.call != call)
    expect not aboard.any(thing => thing.call == call)
    expect aside.all(thing => lifted.any(other => thing.is_over(other)))
    expect lifted.map(thing => (ship.section(thing), -thing.level)).is_sorted()

    due = (lifted.size - aside.size).with_noun("box", "boxes")
    covers = aside.count(thing => thing.call is none)
    expect lines[0]
      == "{ports[call]}: {due} to discharge, {aside.size - covers} to lift aside, {covers.with_noun("cover", "covers")} to open{warnings[call]}"
    aboard.append(aside)
  }

  expect aboard.all(thing => thing.call is none)
}

// Stows the boxes that stay after a port again, from the bottom up, and leaves out any that would
// tilt. Of the boxes in the port's list, just those have to be marked. The ship has to be sound.
pub fn expect_tilting_boxes_are_marked(ship: Model, call: Int, list: Str) {
  lifts = read_lifts(ship, list)
  var heights = Map<(Cell, Bool), Int>()
  for box in ship.things.filter(thing => thing.is_due_after(call)).sorted_by(thing => thing.level) {
    piles = box.cells.map(cell => (cell, box.is_on_deck()))
    ends = piles.map(pile => heights.get(pile) else 0)
    is_level = ends.min() == ends.max()
    expect lifts.all(lift => lift.thing != box or lift.is_marked() == not is_level)
    if is_level {
      for pile in piles { heights.increment(pile) }
    }
  }
}

// One crane among several. Its bays are numbered as a Cell's are.
pub data Crane { first: Int, last: Int }

pub fn Crane.bays(self) -> Text { "{bay_text(@first)}-{bay_text(@last)}" }

fn Crane.reaches_part_of(self, thing: Thing) -> Bool {
  thing.cells.any(cell => @first <= cell.bay <= @last)
}

fn Crane.reaches_all_of(self, thing: Thing) -> Bool {
  thing.cells.all(cell => @first <= cell.bay <= @last)
}

// Cuts the crane's lifts out of the port's, as a planner would by hand.
fn Crane.cut_from(self, port_lifts: [Lift], call: Int) -> List<Lift> {
  var kept = List<Lift>()
  for lift in reverse port_lifts {
    if @reaches_all_of(lift.thing)
        or (lift.thing.call == call and @reaches_part_of(lift.thing))
        or kept.any(later => lift.thing.is_over(later.thing)) {
      kept.insert(0, lift)
    }
  }

  kept
}

pub fn Crane.expected_list(self, ship: Model, call: Int, whole: Str) -> Text {
  port_lifts = read_lifts(ship, whole)
  kept = @cut_from(port_lifts, call)
  others = Crane { first: 0, last: @first - 1 }.cut_from(port_lifts, call)
    + Crane { first: @last + 1, last: 49 }.cut_from(port_lifts, call)
  due = kept.count(lift => lift.words.starts_with("discharge")).with_noun("box", "boxes")
  aside = kept.count(lift => lift.words.starts_with("lift aside"))
  covers = kept.count(lift => lift.words.starts_with("open")).with_noun("cover", "covers")
  counts = "{due} to discharge, {aside} to lift aside, {covers} to open"
  var text = "{ports[call]}, bays {@bays()}: {counts}{warnings[call]}\n"
  for step, lift in kept {
    number = "{step + 1}".pad_start("{kept.size}".size)
    text.add("  {number}. {lift.words}{if others.has(lift) { shared_mark } else { "" }}\n")
  }

  text
}

// With no other crane at work, it has to lift nothing from under anything, and deliver its cargo.
pub fn Crane.expect_it_can_work_alone(self, ship: Model, call: Int, list: Str) {
  var aboard = ship.things.filter(thing => not (thing.call is some(due) and due < call))
  for lift in read_lifts(ship, list) {
    thing = lift.take_from(edit aboard)
    expect not aboard.any(other => other.is_over(thing))
  }

  expect not aboard.any(thing => thing.call == call and @reaches_part_of(thing))
}

// Two cranes that share the ship have to do all of the port's lifts, and no others. If they meet
// between sections, no lift is given to both.
pub fn expect_cranes_share_the_work(ship: Model, whole: Str, fore: Str, aft: Str, aft_bay: Int) {
  port_lifts = read_lifts(ship, whole)
  crane_lifts = read_lifts(ship, fore) + read_lifts(ship, aft)
  expect port_lifts.all(lift => crane_lifts.has(lift))
  expect crane_lifts.all(lift => port_lifts.has(lift))
  if ship.things.all(
    thing => thing.room.all(cell => cell.bay < aft_bay)
      or thing.room.all(cell => cell.bay >= aft_bay)
  ) {
    expect crane_lifts == port_lifts
  }
}

// For two cranes with no bay in common. Any lift that both have has to be marked in both lists.
pub fn expect_common_lifts_are_marked(ship: Model, one: Str, other: Str) {
  for thing in ship.things {
    lines =
      [one, other].filter_map(list => list.lines().first_where(line => line.contains(thing.name)))
    if lines.size == 2 { expect lines.all(line => line.ends_with(shared_mark)) }
  }
}
