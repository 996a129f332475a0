// A model of small, crowded ships, and of a crane that follows their printed lists. It knows only
// which cells each box and cover takes up, and uses none of the program's geometry.
import ./plan { Plan }
import ./samples { sketch }
import ./stowages { Load, Panel, Region, Stowage }

// A cell is a bay from 0 to 49, which are 01 to 99, and a position in `rows`.
pub data Cell { bay: Int, row: Int }

pub const rows: List<Text> = ["02", "00", "01", "03"]
pub const ports: List<Text> = ["A", "B", "C"]

// A box, or a cover, which has no `call`. `name` is the text by which the program names it. `room`
// is its cells, and for an unmatched half, that of the missing one too.
pub data Thing { name: Text, cells: List<Cell>, room: List<Cell>, level: Int, call: Int? }

pub fn Thing.is_over(self, other: Thing) -> Bool {
  @level > other.level and @room.any(cell => other.room.has(cell))
}

pub fn Thing.shares_a_cell(self, cells: [Cell]) -> Bool { @cells.any(cell => cells.has(cell)) }

pub fn Thing.is_on_deck(self) -> Bool { @level >= 82 }

fn Thing.is_due_after(self, call: Int) -> Bool { @call is some(due) and due > call }

pub fn bay_text(bay: Int) -> Text { (2 * bay + 1).zero_pad(2) }

pub data Model { things: List<Thing>, lines: List<Text> }

pub fn Model.new(stowage: Stowage) -> Model {
  var model = Model { things: [], lines: [] }
  for panel in stowage.panels { model.add_cover(stowage.region, panel) }
  for load in stowage.loads { model.add_box(stowage.region, load) }
  model
}

pub fn Model.plan(self) -> Plan { sketch(@lines.map(line => line[..])) }

fn Model.add_cover(edit self, region: Region, panel: Panel) {
  first = region.first_bay + min(panel.bay, panel.other_bay)
  last = region.first_bay + max(panel.bay, panel.other_bay)
  (left, right) = (min(panel.row, panel.other_row), max(panel.row, panel.other_row))
  var cells = List<Cell>()
  for bay in first..=last {
    for row in left..=right { cells.push(Cell { bay, row }) }
  }

  (bays, across) = ("{bay_text(first)}-{bay_text(last)}", "{rows[left]}-{rows[right]}")
  name = "cover {@things.size + 1}, bays {bays} rows {across}"
  @things.push(Thing { name, cells, room: cells, level: 81, call: none })
  @lines.push("cover {bays} {across}")
}

// Lowers the box onto whatever is already there, and leaves it out if that stack is full.
fn Model.add_box(edit self, region: Region, load: Load) {
  is_long = load.kind == :long
  bay = region.first_bay + if is_long { min(load.bay, 3) } else { load.bay }
  here = Cell { bay, row: load.row }
  room: List<Cell> = match load.kind {
    :short => [here]
    :long | :fore => [here, Cell { ..here, bay: bay + 1 }]
    :aft => [Cell { ..here, bay: bay - 1 }, here]
  }

  cells: List<Cell> = if is_long { room } else { [here] }
  (floor, ceiling) = if load.is_on_deck { (82, 98) } else { (2, 80) }
  below = @things.filter(thing => floor <= thing.level <= ceiling and thing.shares_a_cell(cells))
  lowest = below.map(thing => thing.level + 2).max() else floor
  if lowest > ceiling { return }

  level = min(lowest + 2 * load.gap, ceiling)
  (serial, place) = (@things.size, "{rows[load.row]}{level.zero_pad(2)}")
  part = if is_long { "fore" } else { load.kind.name }
  @lines.push("{bay_text(bay)}{place} {serial} {part} {ports[load.call]}")
  if is_long {
    @lines.push("{bay_text(bay + 1)}{place} {serial} aft {ports[load.aft_call]}")
  }

  call = if is_long { min(load.call, load.aft_call) } else { load.call }
  slot = "{(2 * bay + cells.size).zero_pad(2)}{place}"
  name = "{slot} TEST{serial.zero_pad(7)} {load.kind.label} for {ports[call]}"
  @things.push(Thing { name, cells, room, level, call })
}

// The first bay of a thing's section.
pub fn Model.section(self, thing: Thing) -> Int {
  var bay = max(thing.room[0].bay, 0)
  while bay > 0
      and @things.any(
        other => other.room.any(cell => cell.bay == bay) and other.room[0].bay < bay
      ) {
    bay -= 1
  }

  bay
}

// What each port's heading has after its counts.
pub const warnings: List<Text> = [
  "",
  " (provisional until the ship leaves A)",
  " (provisional until the ship leaves B)",
]

pub const mark = ", needs a new slot"

// Whether it's a whole long box that stays, with more that stays under one end than the other.
fn Model.is_marked(self, thing: Thing, call: Int) -> Bool {
  [fore, aft] = thing.cells else return false
  under = @things.filter(other => {
    other.is_due_after(call)
      and other.level < thing.level
      and other.is_on_deck() == thing.is_on_deck()
  })

  thing.is_due_after(call)
    and under.count(other => other.cells.has(fore)) != under.count(other => other.cells.has(aft))
}

// Sails the voyage. The crane has to be able to follow each list, deliver all the cargo and lift
// nothing needlessly, and each line has to be numbered, worded, marked and counted rightly.
pub fn Model.expect_crane_can_follow(self, lists: [Text]) {
  expect lists.size == ports.size
  var aboard = @things
  for call, list in lists {
    var lifted = List<Thing>()
    lines = list.lines()
    for step, line in lines[1..] {
      found = aboard.find_where(thing => line.trim_suffix(mark).ends_with(thing.name))
        else panic("not on board: {line}")
      thing = aboard.remove(found)
      expect not aboard.any(other => other.is_over(thing))
      action = if thing.call is none {
        "open      "
      } else if thing.call == call {
        "discharge "
      } else {
        "lift aside"
      }

      ending = if @is_marked(thing, call) { mark } else { "" }
      expect line.trim_start() == "{step + 1}. {action} {thing.name}{ending}"
      expect line.find('.') == "{lines.size - 1}".size + 2
      lifted.push(thing)
    }

    aside = lifted.filter(thing => thing.call != call)
    expect not aboard.any(thing => thing.call == call)
    expect aside.all(thing => lifted.any(other => thing.is_over(other)))
    expect lifted.map(thing => (@section(thing), -thing.level)).is_sorted()

    due = (lifted.size - aside.size).with_noun("box", "boxes")
    covers = aside.count(thing => thing.call is none)
    expect lines[0]
      == "{ports[call]}: {due} to discharge, {aside.size - covers} to lift aside, {covers.with_noun("cover", "covers")} to open{warnings[call]}"
    aboard.append(aside)
  }

  expect aboard.all(thing => thing.call is none)
}

// Stows the boxes that stay after a port again, from the bottom up, and leaves out any that would
// tilt. Of the boxes in the port's list, just those have to be marked. The ship has to be sound.
pub fn Model.expect_tilting_boxes_are_marked(self, call: Int, list: Str) {
  var heights = Map<(Cell, Bool), Int>()
  for box in @things.filter(thing => thing.is_due_after(call)).sorted_by(thing => thing.level) {
    piles = box.cells.map(cell => (cell, box.is_on_deck()))
    ends = piles.map(pile => heights.get(pile) else 0)
    is_level = ends.min() == ends.max()
    if list.contains(box.name) { expect list.contains(box.name + mark) == not is_level }
    if is_level {
      for pile in piles { heights.increment(pile) }
    }
  }
}
