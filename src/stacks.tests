import ./model { Cell, Model, Thing, bay_text }
import ./samples { sketch }
import ./stowages { Stowage, crowded }

// Each stack's heading, with the addresses of its boxes.
fn grouped(lines: [Str]) -> List<Text> {
  loaded = sketch(lines)
  group(containers.join(loaded.slots)).map(stack => {
    "{stack.heading(loaded.covers)}: {stack.boxes.map(box => "{box.address}").join(" ")}"
  })
}

test "short boxes in neighboring bays are separate stacks, until a long one ties them" {
  expect grouped(["010002 1 short A", "030002 2 short A"]) == [
    "Hold stack, bay 01 row 00, under no cover: 010002",
    "Hold stack, bay 03 row 00, under no cover: 030002",
  ]
  expect grouped(["010002 1 short A", "030002 2 short A", "010004 3 long A"])
    == ["Hold stack, bays 01-03 row 00, under no cover: 010004 010002 030002"]
}

test "stacks go from bow to stern, deck before hold, and left to right" {
  expect grouped(["050082 1 long A", "010002 2 long A", "010182 3 long A", "010282 4 long A"]) == [
    "Deck stack, bays 01-03 row 02, on no cover: 010282",
    "Deck stack, bays 01-03 row 01, on no cover: 010182",
    "Hold stack, bays 01-03 row 00, under no cover: 010002",
    "Deck stack, bays 05-07 row 00, on no cover: 050082",
  ]
}

test "a stack can stand on two covers" {
  expect grouped([
    "cover 01-03 02-01",
    "cover 05-07 02-01",
    "cover 09-11 02-01",
    "cover 01-07 03-05",
    "030082 1 long A",
  ]) == ["Deck stack, bays 03-05 row 00, on covers 1, 2: 030082"]
}

test "a short box doesn't narrow the stack that a long one began" {
  expect grouped(["010002 1 long A", "010004 2 short A", "030004 3 short A"])
    == ["Hold stack, bays 01-03 row 00, under no cover: 010004 030004 010002"]
}

test "a long box counts for the cover at each of its ends" {
  covers: List<Str> = ["cover 01-03 00-00", "cover 05-07 00-00"]
  expect show(sketch(covers + ["030002 1 long A", "030082 2 long A"])).lines()[1..3] == [
    "Cover 1, bays 01-03 rows 00-00: 1 box on it, 1 under it",
    "Cover 2, bays 05-07 rows 00-00: 1 box on it, 1 under it",
  ]
}

test "an unmatched half is shown in its own slot, and marked" {
  expect show(sketch(["030082 1 aft B"]))
    .ends_with("  030082 TEST0000001 unmatched aft half for B\n")
}

test "an empty ship has no stacks" {
  expect show(sketch([])) == "Sketch: 0 boxes in 0 slots and 0 stacks\n"
}

// The rest of this file works out the whole text from the model's cells, slowly.

fn cells_of(pile: [Thing]) -> List<Cell> { pile.flat_map(box => box.cells) }

// Each box makes one pile of all those that it touches.
fn piles_of(boxes: [Thing]) -> List<List<Thing>> {
  var piles = List<List<Thing>>()
  for box in boxes {
    var pile: List<Thing> = [box], others = List<List<Thing>>()
    for other in piles {
      if other[0].is_on_deck() == box.is_on_deck() and box.shares_a_cell(cells_of(other)) {
        pile.append(other)
      } else {
        others.push(other)
      }
    }

    piles = others
    piles.push(pile.sorted_by(each => (-each.level, each.cells[0].bay)))
  }

  piles.sorted_by(pile => (bays_of(pile)[0], not pile[0].is_on_deck(), pile[0].cells[0].row))
}

fn bays_of(pile: [Thing]) -> List<Int> { cells_of(pile).map(cell => cell.bay).sorted() }

fn pile_text(pile: [Thing], covers: [Thing]) -> Text {
  bays = bays_of(pile)
  (first, last) = (bay_text(bays[0]), bay_text(bays[bays.size - 1]))
  var numbers = List<Text>()
  for index, cover in covers {
    if cover.shares_a_cell(cells_of(pile)) { numbers.push("{index + 1}") }
  }

  (level, side) = if pile[0].is_on_deck() { ("Deck", "on") } else { ("Hold", "under") }
  var text = "{level} stack, "
  text.add(if first == last { "bay {first}" } else { "bays {first}-{last}" })
  text.add(" row {model.rows[pile[0].cells[0].row]}, {side} ")
  text.add(["no cover", "cover ", "covers "][min(numbers.size, 2)] + numbers.join(", ") + "\n")
  text + pile.map(box => "  {box.name}\n").join("")
}

fn expect_shown_as_modeled(stowage: Stowage) {
  modeled = Model(stowage)
  boxes = modeled.things.filter(thing => thing.call is not none)
  covers = modeled.things.filter(thing => thing.call is none)
  piles = piles_of(boxes)
  var text = "Sketch: {boxes.size.with_noun("box", "boxes")}"
  text.add(" in {cells_of(boxes).size.with_noun("slot", "slots")}")
  text.add(" and {piles.size.with_noun("stack", "stacks")}\n")
  for cover in covers {
    touching = boxes.filter(box => box.shares_a_cell(cover.cells))
    above = touching.count(box => box.is_on_deck())
    text.add("Cover{cover.name.trim_prefix("cover")}: {above.with_noun("box", "boxes")} on it, ")
    text.add("{touching.size - above} under it\n")
  }

  for pile in piles { text.add("\n{pile_text(pile, covers)}") }
  expect show(modeled.plan()) == text
}

test "the whole text is the model's" (stowage: Stowage) { expect_shown_as_modeled(stowage) }

test "the whole text is the model's on a crowded ship" (seed: u64) {
  expect_shown_as_modeled(crowded(seed))
}
