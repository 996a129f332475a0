import glue
import ./legacy { Legacy }
import ./samples { AnyPlan, small_file, small_plan }

test "a file is read as the layout says" { expect read(small_file()) == small_plan() }

test "whatever the C module packs is read back" (sample: AnyPlan) {
  expect read(Legacy.pack(sample.plan())) == sample.plan()
}

// The sample with some bytes changed, and a checksum that fits, so that the fields get looked at.
fn changed(changes: [(Int, u8)]) -> List<u8> {
  var file = small_file()
  file.truncate(file.size - 4)
  for (position, byte) in changes { file[position] = byte }
  file.put_be32(crc.crc32(0, file))
  file
}

fn expect_readers_agree(file: [u8]) {
  by_c: Plan? = Legacy.read(file) catch glue.LibraryError(_) { none }
  by_stet: Plan? = read(file) catch _ { none }
  expect by_c == by_stet
}

test "both readers treat every value of every byte alike" {
  set_time_limit(120s)
  for position in 0..small_file().size - 4 {
    for byte in 0..256 { expect_readers_agree(changed([(position, u8(byte))])) }
  }
}

type Position = Int where 0 <= it < 85

test "both readers treat several changed bytes alike" (changes: List<(Position, u8)>) {
  expect_readers_agree(changed(changes.first_items(3).map(((at, byte)) => (Int(at), byte))))
}

test "a file that's cut short or has more after its end is refused" {
  file = small_file()
  for size in 0..35 { expect read(file[..size]) fails Damage.not_a_plan }
  for size in 35..file.size { expect read(file[..size]) fails Damage.wrong_size }
  expect read(concat([file, "\n"])) fails Damage.wrong_size
}

test "a refusal says what's wrong" {
  var flipped = small_file()
  flipped[60] ^= 1
  expect read(flipped) fails Damage.wrong_checksum
  expect read(changed([(4, 2)])) fails Damage.unknown_version(2)
  expect read(changed([(7, 0xff)])) fails Damage.wrong_size
  expect read(changed([(11, ' ')])) fails Damage.bad_ship
  expect read(changed([(35, 'n')])) fails Damage.bad_voyage
  expect read(changed([(51, 5)])) fails Damage.bad_cover(1)
  expect read(changed([(68, 2)])) fails Damage.bad_slot(2)
  expect read(changed([(67, 2)])) fails Damage.misplaced_slot(2)
}

test "both readers refuse a port that's named twice" {
  file = changed([(43, 'N'), (44, 'L'), (45, 'R'), (46, 'T')])
  expect read(file) fails Damage.bad_voyage
  expect_readers_agree(file)
}

test "both readers refuse a blank name" {
  (start, size) = each((11, 6), (35, 5))
  file = changed(List.filled_by(size, offset => (start + offset, u8(' '))))
  if start == 11 {
    expect read(file) fails Damage.bad_ship
  } else {
    expect read(file) fails Damage.bad_voyage
  }

  expect_readers_agree(file)
}
