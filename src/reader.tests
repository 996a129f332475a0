import glue
import ./legacy { Legacy }
import ./model { Model }
import ./samples { AnyPlan, small_file, small_plan }
import ./stowages { crowded }

test "a file is read as the layout says" { expect read(small_file()) == small_plan() }

test "whatever the C module packs is read back" (sample: AnyPlan) {
  expect read(Legacy.pack(sample.plan())) == sample.plan()
}

// The sample with some bytes changed, and a checksum that fits, so that the fields get looked at.
fn changed(changes: [(Int, u8)], take original: List<u8> = small_file()) -> List<u8> {
  var file = original
  file.truncate(file.size - 4)
  for (position, byte) in changes { file[position] = byte }
  file.put_be32(crc.crc32(0, file))
  file
}

fn expect_readers_agree(file: [u8]) {
  by_c: Plan? = Legacy.read(file) catch glue.LibraryError(_) { none }
  by_stet: Plan? = read(file) catch _ { none }
  expect by_c == by_stet
}

test "both readers treat every value of every byte alike" {
  set_time_limit(120s)
  for position in 0..small_file().size - 4 {
    for byte in 0..256 { expect_readers_agree(changed([(position, u8(byte))])) }
  }
}

type Position = Int where 0 <= it < 85

test "both readers treat several changed bytes alike" (changes: List<(Position, u8)>) {
  expect_readers_agree(changed(changes.first_items(3).map(((at, byte)) => (Int(at), byte))))
}

// The small file has one row and one cover, so it can't show a slip in how records are compared.
test "both readers treat a crowded plan alike, with a byte one higher or lower" {
  file = Legacy.pack(Model(crowded(each(1, 3))).plan())
  expect file[6] >= 4 and file.load_be32(7) >= 50
  for position in 0..file.size - 4 {
    for byte in [file[position] +% 1, file[position] -% 1] {
      expect_readers_agree(changed([(position, byte)], file))
    }
  }
}

test "both readers refuse any two neighboring slots that are swapped, or the same" {
  file = Legacy.pack(Model(crowded(1)).plan())
  count = Int(file.load_be32(7))
  for number in 2..=count {
    second = file.size - 4 - 10 * (count - number + 1)
    repeat = List.filled_by(10, offset => (second + offset, file[second - 10 + offset]))
    advance = List.filled_by(10, offset => (second - 10 + offset, file[second + offset]))
    for damaged in [changed(repeat, file), changed(repeat + advance, file)] {
      expect read(damaged) fails Damage.misplaced_slot(number)
      expect_readers_agree(damaged)
    }
  }
}

test "both readers refuse a repeated port, wherever it is in the voyage" {
  file = Legacy.pack(Plan { ..small_plan(), voyage: ["A", "B", "C", "D"] })
  (from, to) = (each(0..4), each(0..4))
  damaged = changed([(35 + 8 * to, file[35 + 8 * from])], file)
  if from != to { expect read(damaged) fails Damage.bad_voyage }
  expect_readers_agree(damaged)
}

test "a file that's cut short or has more after its end is refused" {
  file = small_file()
  for size in 0..35 { expect read(file[..size]) fails Damage.not_a_plan }
  for size in 35..file.size { expect read(file[..size]) fails Damage.wrong_size }
  expect read(concat([file, "\n"])) fails Damage.wrong_size
}

test "a refusal says what's wrong" {
  var flipped = small_file()
  flipped[60] ^= 1
  expect read(flipped) fails Damage.wrong_checksum
  expect read(changed([(4, 2)])) fails Damage.unknown_version(2)
  expect read(changed([(7, 0xff)])) fails Damage.wrong_size
  expect read(changed([(11, ' ')])) fails Damage.bad_ship
  expect read(changed([(35, 'n')])) fails Damage.bad_voyage
  expect read(changed([(51, 5)])) fails Damage.bad_cover(1)
  expect read(changed([(68, 2)])) fails Damage.bad_slot(2)
  expect read(changed([(67, 2)])) fails Damage.misplaced_slot(2)
}

test "both readers refuse a blank name" {
  (start, size) = each((11, 6), (35, 5))
  file = changed(List.filled_by(size, offset => (start + offset, u8(' '))))
  if start == 11 {
    expect read(file) fails Damage.bad_ship
  } else {
    expect read(file) fails Damage.bad_voyage
  }

  expect_readers_agree(file)
}
