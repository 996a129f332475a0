// A model of a small ship, built from one of the descriptions in stowages.tests. It knows only
// which cells each box and cover takes up, and uses none of the program's geometry. crane.tests
// follows lifting lists on it, and quay.tests follows return lists.
import ./plan { Plan }
import ./samples { sketch }
import ./stowages { Load, Panel, Region, Stowage }

// A cell is a bay from 0 to 49, which are 01 to 99, and a position in `rows`.
pub data Cell { bay: Int, row: Int }

pub const rows: List<Text> = ["02", "00", "01", "03"]
pub const ports: List<Text> = ["A", "B", "C"]

// A box, or a cover, which has no `call`. `name` is the text by which the program names it. `room`
// is its cells, and for an unmatched half, that of the missing one too.
pub data Thing { name: Text, cells: List<Cell>, room: List<Cell>, level: Int, call: Int? }

pub fn Thing.is_over(self, other: Thing) -> Bool {
  @level > other.level and @room.any(cell => other.room.has(cell))
}

pub fn Thing.shares_a_cell(self, cells: [Cell]) -> Bool { @cells.any(cell => cells.has(cell)) }

pub fn Thing.is_on_deck(self) -> Bool { @level >= 82 }

pub fn bay_text(bay: Int) -> Text { (2 * bay + 1).zero_pad(2) }

pub data Model { things: List<Thing>, lines: List<Text> }

pub fn Model.new(stowage: Stowage) -> Model {
  var model = Model { things: [], lines: [] }
  for panel in stowage.panels { model.add_cover(stowage.region, panel) }
  for load in stowage.loads { model.add_box(stowage.region, load) }
  model
}

pub fn Model.plan(self) -> Plan { sketch(@lines.map(line => line[..])) }

fn Model.add_cover(edit self, region: Region, panel: Panel) {
  first = region.first_bay + min(panel.bay, panel.other_bay)
  last = region.first_bay + max(panel.bay, panel.other_bay)
  (left, right) = (min(panel.row, panel.other_row), max(panel.row, panel.other_row))
  var cells = List<Cell>()
  for bay in first..=last {
    for row in left..=right { cells.push(Cell { bay, row }) }
  }

  (bays, across) = ("{bay_text(first)}-{bay_text(last)}", "{rows[left]}-{rows[right]}")
  name = "cover {@things.size + 1}, bays {bays} rows {across}"
  @things.push(Thing { name, cells, room: cells, level: 81, call: none })
  @lines.push("cover {bays} {across}")
}

// Lowers the box onto whatever is already there, and leaves it out if that stack is full.
fn Model.add_box(edit self, region: Region, load: Load) {
  is_long = load.kind == :long
  bay = region.first_bay + if is_long { min(load.bay, 3) } else { load.bay }
  here = Cell { bay, row: load.row }
  room: List<Cell> = match load.kind {
    :short => [here]
    :long | :fore => [here, Cell { ..here, bay: bay + 1 }]
    :aft => [Cell { ..here, bay: bay - 1 }, here]
  }

  cells: List<Cell> = if is_long { room } else { [here] }
  (floor, ceiling) = if load.is_on_deck { (82, 98) } else { (2, 80) }
  below = @things.filter(thing => floor <= thing.level <= ceiling and thing.shares_a_cell(cells))
  lowest = below.map(thing => thing.level + 2).max() else floor
  if lowest > ceiling { return }

  level = min(lowest + 2 * load.gap, ceiling)
  (serial, place) = (@things.size, "{rows[load.row]}{level.zero_pad(2)}")
  part = if is_long { "fore" } else { load.kind.name }
  @lines.push("{bay_text(bay)}{place} {serial} {part} {ports[load.call]}")
  if is_long {
    @lines.push("{bay_text(bay + 1)}{place} {serial} aft {ports[load.aft_call]}")
  }

  call = if is_long { min(load.call, load.aft_call) } else { load.call }
  slot = "{(2 * bay + cells.size).zero_pad(2)}{place}"
  name = "{slot} TEST{serial.zero_pad(7)} {load.kind.label} for {ports[call]}"
  @things.push(Thing { name, cells, room, level, call })
}

// The first bay of a thing's section.
pub fn Model.section(self, thing: Thing) -> Int {
  var bay = max(thing.room[0].bay, 0)
  while bay > 0
      and @things.any(
        other => other.room.any(cell => cell.bay == bay) and other.room[0].bay < bay
      ) {
    bay -= 1
  }

  bay
}
