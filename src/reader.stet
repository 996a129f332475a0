// Reads a plan file. This replaces the C module's reader, and legacy/bayfile.h has the layout.
must not panic

import crc
import ./plan { Address, Cargo, ContainerNumber, Cover, Part, Plan }

// Slots and covers are counted from 1, in the order of the file.
pub type Damage =
  | not_a_plan
  | unknown_version(u8)
  | wrong_size
  | wrong_checksum
  | bad_ship
  | bad_voyage
  | bad_cover(Int)
  | bad_slot(Int)
  | misplaced_slot(Int)

pub Damage is Shown {
  fn text(self) -> Text {
    match self {
      :not_a_plan => "it isn't a plan file"
      :unknown_version(version) => "its version is {version}, and only version 1 is known"
      :wrong_size => "its size isn't what its header says, so it may have been cut short"
      :wrong_checksum => "its checksum is wrong, so it has been damaged"
      :bad_ship => "the ship's name isn't valid"
      :bad_voyage => "its list of ports isn't valid"
      :bad_cover(number) => "hatch cover {number} isn't valid"
      :bad_slot(number) => "slot record {number} isn't valid"
      :misplaced_slot(number) => "slot record {number} is repeated or out of order"
    }
  }
}

// Every plan file begins with this.
pub const signature = "BAYP"

const header_size = 35
const ship_size = 24
const port_size = 8
const cover_size = 4
const slot_size = 10
const checksum_size = 4

// A file names each slot at most once, and a ship has 50 bays, 100 rows and 49 tiers.
const max_slots = 50 * 100 * 49

pub const max_file_size = header_size
  + plan.max_ports * port_size
  + plan.max_covers * cover_size
  + max_slots * slot_size
  + checksum_size

pub fn read(file: [u8]) -> Plan {
  // No cover or slot is dropped, and a file with the wrong checksum is refused.
  claim if succeeds {
    result.covers.size == file[6] and result.slots.size == file.load_be32(7)
  }

  claim if succeeds {
    file.load_be32(file.size - 4) == crc.crc32(0, file[..file.size - 4])
  }

  if file.size < header_size or not file.starts_with(signature) { fail Damage.not_a_plan }
  if file[4] != 1 { fail Damage.unknown_version(file[4]) }

  covers_at = header_size + Int(file[5]) * port_size
  slots_at = covers_at + Int(file[6]) * cover_size
  checksum_at = slots_at + Int(file.load_be32(7)) * slot_size
  if file.size != checksum_at + checksum_size { fail Damage.wrong_size }
  if file.load_be32(checksum_at) != crc.crc32(0, file[..checksum_at]) { fail Damage.wrong_checksum }

  ship = read_ship(file[header_size - ship_size..header_size]) else fail Damage.bad_ship
  voyage = read_voyage(file[header_size..covers_at]) else fail Damage.bad_voyage
  covers = read_covers(file[covers_at..slots_at])
  slots = read_slots(file[slots_at..checksum_at], voyage.size)
  Plan { ship, voyage, covers, slots }
}

fn without_padding(field: [u8]) -> [u8] {
  last = field.find_last_where(byte => byte != ' ') else return field[..0]
  field[..last + 1]
}

fn read_ship(field: [u8]) -> plan.ShipName? { plan.ShipName.of(try without_padding(field).utf8()) }

fn read_voyage(fields: [u8]) -> plan.Voyage? {
  var names = List<plan.PortName>()
  for field in fields.chunks(port_size) {
    names.push(try plan.PortName.of(try without_padding(field).utf8()))
  }

  plan.Voyage.of(names)
}

fn read_covers(records: [u8]) -> List<Cover> {
  claim if succeeds { result.size == records.size / cover_size }

  var covers = List<Cover>()
  for index in 0..records.size / cover_size {
    record = records[index * cover_size..(index + 1) * cover_size]
    covers.push(read_cover(record) else fail Damage.bad_cover(index + 1))
  }

  covers
}

fn read_cover(record: [u8]) -> Cover? {
  require record.size == cover_size

  Cover.spanning(record[0], record[1], record[2], record[3])
}

fn read_slots(records: [u8], port_count: Int) -> Map<Address, Cargo> {
  claim if succeeds {
    every _, cargo in result { cargo.call < port_count }
  }

  claim if succeeds { result.size == records.size / slot_size }

  var slots = Map<Address, Cargo>(), previous: Address? = none
  for index in 0..records.size / slot_size {
    invariant slots.size == index
    invariant every filled, _ in slots { previous is some(latest) and filled <= latest }

    record = records[index * slot_size..(index + 1) * slot_size]
    (address, cargo) = read_slot(record) else fail Damage.bad_slot(index + 1)
    if cargo.call >= port_count { fail Damage.bad_slot(index + 1) }
    if previous is some(before) and address <= before { fail Damage.misplaced_slot(index + 1) }
    slots[address] = cargo
    previous = address
  }

  slots
}

fn read_slot(record: [u8]) -> (Address, Cargo)? {
  require record.size == slot_size

  address = try Address.at(record[0], record[1], record[2])
  part = try Part.all.get(record[4] >> 4)
  number = try read_number(record.load_be32(3) & 0xf_ffff, record.load_be32(6) & 0xff_ffff)
  (address, Cargo { number, part, call: record[3] })
}

// A letter past Z or an eighth digit makes a text that isn't a ContainerNumber.
fn read_number(letters: u32, serial: u32) -> ContainerNumber? {
  var number = ""
  for place in reverse 0..4 { number.push('A' + u8((letters >> (5 * place)) & 31)) }
  ContainerNumber.of(number + Int(serial).zero_pad(7))
}
