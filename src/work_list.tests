// A model crane follows the printed lists on small, crowded ships. It knows only which cells each
// box and cover takes up, and uses none of the program's geometry.
import ./samples { sketch }

// A cell is a bay from 0 to 3, which are 01 to 07, and a position in `rows`.
const rows: List<Text> = ["02", "00", "01"]
const ports: List<Text> = ["A", "B", "C"]

type Third = Int where 0 <= it <= 2
data Load { bay: Third, row: Third, is_on_deck: Bool, is_long: Bool, call: Third }
data Panel { bay: Third, is_long: Bool, row: Third, other_row: Third }
type Loads = List<Load> where it.size <= 24
type Panels = List<Panel> where it.size <= 3

// A cover has no `call`. `name` is the text by which a list names it.
data Thing { name: Text, cells: List<(Int, Int)>, level: Int, call: Int? }

fn Thing.is_over(self, other: Thing) -> Bool {
  @level > other.level and @cells.any(cell => other.cells.has(cell))
}

fn cells_of(bay: Int, is_long: Bool, left: Int, right: Int) -> List<(Int, Int)> {
  var cells = List<(Int, Int)>()
  for row in left..=right {
    cells.push((bay, row))
    if is_long { cells.push((bay + 1, row)) }
  }

  cells
}

fn bay_text(bay: Int) -> Text { (2 * bay + 1).zero_pad(2) }

// Lowers each box onto whatever is already there, and returns the model and the lines of its plan.
fn stow(panels: Panels, loads: Loads) -> (List<Thing>, List<Text>) {
  var things = List<Thing>(), lines = List<Text>()
  for index, panel in panels {
    (left, right) = (min(panel.row, panel.other_row), max(panel.row, panel.other_row))
    cells = cells_of(panel.bay, panel.is_long, left, right)
    things.push(Thing { name: "cover {index + 1},", cells, level: 81, call: none })
    last_bay = bay_text(panel.bay + Int(panel.is_long))
    lines.push("cover {bay_text(panel.bay)}-{last_bay} {rows[left]}-{rows[right]}")
  }

  for serial, load in loads {
    cells = cells_of(load.bay, load.is_long, load.row, load.row)
    (floor, ceiling) = if load.is_on_deck { (82, 98) } else { (2, 80) }
    below = things.filter(
      thing => floor <= thing.level <= ceiling and thing.cells.any(cell => cells.has(cell))
    )
    level = below.map(thing => thing.level + 2).max() else floor
    if level > ceiling { continue }
    things.push(Thing { name: "TEST{serial.zero_pad(7)}", cells, level, call: load.call })
    slot = "{bay_text(load.bay)}{rows[load.row]}{level.zero_pad(2)}"
    lines.push("{slot} {serial} {if load.is_long { "long" } else { "short" }} {ports[load.call]}")
  }

  (things, lines)
}

test "a crane can follow each list, delivers all the cargo, and lifts nothing needlessly" (
  panels: Panels,
  loads: Loads,
) {
  (things, lines) = stow(panels, loads)
  loaded = sketch(lines.map(line => line[..]))
  vessel = Ship(loaded)
  var aboard = things
  for call in 0..3 {
    var aside = List<Thing>(), lifted = List<Thing>()
    for line in show(vessel, loaded.voyage, call).lines()[1..] {
      found =
        aboard.find_where(thing => line.contains(thing.name)) else panic("not on board: {line}")
      thing = aboard.remove(found)
      expect not aboard.any(other => other.is_over(thing))
      expect line.contains("discharge") == (thing.call == call)
      if thing.call != call { aside.push(thing) }
      lifted.push(thing)
    }

    expect not aboard.any(thing => thing.call == call)
    expect aside.all(thing => lifted.any(other => thing.is_over(other)))
    aboard.append(aside)
  }

  expect aboard.size == panels.size
}
