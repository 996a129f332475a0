// A model of one crane among several. It works from a port's printed list, and like the model ship,
// uses none of the program's geometry.
import ./model { Model, Thing, bay_text, mark, ports, warnings }

// Its bays are numbered as a Cell's are.
pub data Crane { first: Int, last: Int }

pub fn Crane.bays(self) -> Text { "{bay_text(@first)}-{bay_text(@last)}" }

const shared_mark = ", shared"

// `words` is all of a line after its number, but for the mark of a shared lift.
data Lift { thing: Thing, words: Text }

fn read_lifts(ship: Model, list: Str) -> List<Lift> {
  list.lines()[1..].map(line => {
    (_, some(words)) = line.trim_suffix(shared_mark).cut_text(". ") else panic("no number: {line}")
    thing = ship.things.first_where(each => words.trim_suffix(mark).ends_with(each.name))
      else panic("not on the ship: {line}")
    Lift { thing, words }
  })
}

fn Crane.reaches_part_of(self, thing: Thing) -> Bool {
  thing.cells.any(cell => @first <= cell.bay <= @last)
}

fn Crane.reaches_all_of(self, thing: Thing) -> Bool {
  thing.cells.all(cell => @first <= cell.bay <= @last)
}

// Cuts the crane's lifts out of the port's, as a planner would by hand.
fn Crane.cut_from(self, port_lifts: [Lift], call: Int) -> List<Lift> {
  var kept = List<Lift>()
  for lift in reverse port_lifts {
    if @reaches_all_of(lift.thing)
        or (lift.thing.call == call and @reaches_part_of(lift.thing))
        or kept.any(later => lift.thing.is_over(later.thing)) {
      kept.insert(0, lift)
    }
  }

  kept
}

pub fn Crane.expected_list(self, ship: Model, call: Int, whole: Str) -> Text {
  port_lifts = read_lifts(ship, whole)
  kept = @cut_from(port_lifts, call)
  others = Crane { first: 0, last: @first - 1 }.cut_from(port_lifts, call)
    + Crane { first: @last + 1, last: 49 }.cut_from(port_lifts, call)
  due = kept.count(lift => lift.words.starts_with("discharge")).with_noun("box", "boxes")
  aside = kept.count(lift => lift.words.starts_with("lift aside"))
  covers = kept.count(lift => lift.words.starts_with("open")).with_noun("cover", "covers")
  counts = "{due} to discharge, {aside} to lift aside, {covers} to open"
  var text = "{ports[call]}, bays {@bays()}: {counts}{warnings[call]}\n"
  for step, lift in kept {
    number = "{step + 1}".pad_start("{kept.size}".size)
    text.add("  {number}. {lift.words}{if others.has(lift) { shared_mark } else { "" }}\n")
  }

  text
}

// With no other crane at work, it has to lift nothing from under anything, and deliver its cargo.
pub fn Crane.expect_it_can_work_alone(self, ship: Model, call: Int, list: Str) {
  var aboard = ship.things.filter(thing => not (thing.call is some(due) and due < call))
  for lift in read_lifts(ship, list) {
    _ = aboard.remove(aboard.find(lift.thing) else panic("not on board: {lift.words}"))
    expect not aboard.any(other => other.is_over(lift.thing))
  }

  expect not aboard.any(thing => thing.call == call and @reaches_part_of(thing))
}

// Two cranes that share the ship have to do all of the port's lifts, and no others. If they meet
// between sections, no lift is given to both.
pub fn expect_cranes_share_the_work(ship: Model, whole: Str, fore: Str, aft: Str, aft_bay: Int) {
  port_lifts = read_lifts(ship, whole)
  crane_lifts = read_lifts(ship, fore) + read_lifts(ship, aft)
  expect port_lifts.all(lift => crane_lifts.has(lift))
  expect crane_lifts.all(lift => port_lifts.has(lift))
  if ship.things.all(
    thing => thing.room.all(cell => cell.bay < aft_bay)
      or thing.room.all(cell => cell.bay >= aft_bay)
  ) {
    expect crane_lifts == port_lifts
  }
}

// For two cranes with no bay in common. Any lift that both have has to be marked in both lists.
pub fn expect_common_lifts_are_marked(ship: Model, one: Str, other: Str) {
  for thing in ship.things {
    lines =
      [one, other].filter_map(list => list.lines().first_where(line => line.contains(thing.name)))
    if lines.size == 2 { expect lines.all(line => line.ends_with(shared_mark)) }
  }
}
