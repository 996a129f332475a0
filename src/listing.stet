// A plan as text, with a line for each filled slot. `parse` reads what `show` writes.
import ./plan { Address, Cargo, ContainerNumber, Cover, Part, Plan, PortName, ShipName, Voyage }
import ./ranges

pub table Mistake | message: Str {
  bad_ship        | "expected `ship` and a name of up to 24 ASCII characters"
  bad_voyage      | "expected `voyage` and 1 to 255 different ports, of up to 8 capitals or digits"
  bad_cover       | "expected `cover FIRST-LAST LEFT-RIGHT`, with odd bays, as in `cover 01-03 04-03`"
  many_covers     | "a plan file holds at most 255 covers"
  bad_line        | "expected a cover, or a slot such as `010082 MSKU1234565 short NLRTM`"
  bad_address     | "expected a slot's address as BBRRTT, with an odd bay and an even tier from 02"
  bad_number      | "expected a container's number, with four capitals and seven digits"
  bad_part        | "expected `short`, `fore` or `aft`"
  unknown_port    | "that port isn't on the voyage"
  slot_is_filled  | "an earlier line filled that slot"
  hidden_text     | "text follows a lone CR in a comment, and only LF ends a line"
}

pub data BadLine { number: Int, mistake: Mistake }

data Line { number: Int, text: Str }

fn Line.error(self, mistake: Mistake) -> BadLine { BadLine { number: @number, mistake } }

fn Line.words(self) -> List<Str> { @text.words().list() }

// Gives out a listing's lines one at a time, so that a bad comment is met only after the lines
// before it have been parsed. That way the first bad line is the one named.
type Lines { all: [Str], passed: Size = 0 }

// Skips blank lines and comments. It refuses a comment that has text after a CR, which an editor
// may show as a line of its own.
fn Lines.next(edit self) -> Line? {
  while @all.get(@passed) is some(raw) {
    @passed += 1
    line = Line { number: @passed, text: raw.trim() }
    if line.text.starts_with("#") {
      if has_text_after_cr(line.text) { fail line.error(:hidden_text) }
    } else if not line.text.is_blank() {
      return line
    }
  }

  none
}

fn has_text_after_cr(comment: Str) -> Bool {
  (_, some(rest)) = comment.cut('\r') else return false
  not rest.is_blank()
}

pub fn parse(text: Str) -> Plan {
  all = text.trim_prefix("\u{feff}").lines()
  var lines = Lines { all }
  end = Line { number: all.size + 1, text: "" }
  ship = parse_ship(lines.next() else end)
  voyage = parse_voyage(lines.next() else end)
  var covers = List<Cover>(), slots = Map<Address, Cargo>()
  while lines.next() is some(line) {
    words = line.words()
    if words.first() == "cover" {
      if covers.size == plan.max_covers { fail line.error(:many_covers) }
      covers.push(parse_cover(words) else fail line.error(:bad_cover))
    } else {
      (address, cargo) = parse_slot(words, voyage) catch mistake { fail line.error(mistake) }
      if slots.has(address) { fail line.error(:slot_is_filled) }
      slots[address] = cargo
    }
  }

  Plan { ship, voyage, covers, slots }
}

fn parse_ship(line: Line) -> ShipName {
  if line.words().first() != "ship" { fail line.error(:bad_ship) }
  ShipName.of(line.text.trim_prefix("ship").trim()) else fail line.error(:bad_ship)
}

fn parse_voyage(line: Line) -> Voyage {
  words = line.words()
  if words.first() != "voyage" { fail line.error(:bad_voyage) }
  var names = List<PortName>()
  for word in words[1..] {
    names.push(PortName.of(word) else fail line.error(:bad_voyage))
  }

  Voyage.of(names) else fail line.error(:bad_voyage)
}

fn parse_cover(words: [Str]) -> Cover? {
  [_, bays, rows] = words else return none
  (first, last) = try ranges.parse(bays)
  (left, right) = try ranges.parse(rows)
  Cover.spanning(first, last, left, right)
}

fn parse_slot(words: [Str], voyage: Voyage) -> (Address, Cargo) {
  [address_word, number_word, part_word, port_word] = words else fail Mistake.bad_line
  address = parse_address(address_word) else fail Mistake.bad_address
  number = ContainerNumber.of(number_word) else fail Mistake.bad_number
  part = Part.from_name(part_word) else fail Mistake.bad_part
  call = voyage.find_where(name => name == port_word) else fail Mistake.unknown_port
  (address, Cargo { number, part, call })
}

fn parse_address(word: Str) -> Address? {
  if word.size != 6 { return none }
  digits = try word.parse_digits(10)
  Address.at(digits / 10_000, digits / 100 % 100, digits % 100)
}

pub fn show(loaded: Plan) -> Text {
  var text = "ship {loaded.ship}\nvoyage {loaded.voyage.join(" ")}\n"
  for cover in loaded.covers {
    bays = ranges.show(cover.first_bay, cover.last_bay)
    text.add("cover {bays} {ranges.show(cover.left_row, cover.right_row)}\n")
  }

  for address, cargo in loaded.slots { text.add("{address} {loaded.describe(cargo)}\n") }
  text
}
