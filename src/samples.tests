// Plans that the tests of several modules share.
import codec
import ./listing
import ./plan { Address, Cargo, Cover, Plan }

pub fn at(bay: plan.Bay, row: plan.Row, tier: plan.Tier) -> Address { Address { bay, row, tier } }

pub fn small_plan() -> Plan {
  Plan {
    ship: "Petrel",
    voyage: ["NLRTM", "DEHAM"],
    covers: [Cover { first_bay: 1, last_bay: 3, left_row: 2, right_row: 1 }],
    slots: Map.of_pairs([
      (at(3, 0, 2), Cargo { number: "MSKU1234565", part: :aft, call: 1 }),
      (at(1, 0, 82), Cargo { number: "AZAZ0000009", part: :short, call: 0 }),
      (at(1, 0, 2), Cargo { number: "MSKU1234565", part: :fore, call: 1 }),
    ]),
  }
}

// The file of `small_plan`, worked out from the layout and not by either module.
pub fn small_file() -> List<u8> {
  parts: List<Text> = [
    "4241595001020100000003",
    "50657472656c202020202020202020202020202020202020",
    "4e4c52544d202020444548414d202020",
    "01030201",
    "0100020116495412d685",
    "01005200006419000009",
    "0300020126495412d685",
    "4e67e576",
  ]

  codec.from_hex(parts.join("")) else panic("the sample is hex")
}

pub type Letter = u8 where 'A' <= it <= 'Z'
pub type Serial = Int where 0 <= it <= 9_999_999

pub data AnySlot {
  address: Address,
  letters: [Letter; 4],
  serial: Serial,
  part: plan.Part,
  call: u8,
}

// A plan whose fields range over all that a file can hold. Its slots seldom touch each other.
pub data AnyPlan { last_call: u8, covers: plan.Covers, slots: List<AnySlot> } where last_call < 255

pub fn AnyPlan.plan(self) -> Plan {
  port_count = Int(@last_call) + 1
  slots = Map.of(@slots, slot => {
    letters = slot.letters.map(letter => "{Char(letter)}").join("")
    number = letters + slot.serial.zero_pad(7)
    (slot.address, Cargo { number, part: slot.part, call: Int(slot.call) % port_count })
  })

  var voyage = List<plan.PortName>()
  for call in 0..port_count { voyage.push("PORTS{call}") }
  Plan { ship: "~ A name of 24 letters !", voyage, covers: @covers, slots }
}

// A plan for the ports A, B and C. Each line is as in a listing, but a slot's has a small number in
// place of a container's, and "long" stands for both halves, as in "010082 7 long B".
pub fn sketch(lines: [Str]) -> Plan {
  var text = "ship Sketch\nvoyage A B C\n"
  for line in lines {
    [slot, serial, part, port_name] = line.words().list() else {
      text.add("{line}\n")
      continue
    }

    number = "TEST{serial.pad_start(7, '0')}"
    if part == "long" {
      aft = (slot.to_int() else panic("a slot is a number")) + 20_000
      text.add("{slot} {number} fore {port_name}\n{aft.zero_pad(6)} {number} aft {port_name}\n")
    } else {
      text.add("{slot} {number} {part} {port_name}\n")
    }
  }

  listing.parse(text) catch e { panic("line {e.number} of the sketch is wrong") }
}
