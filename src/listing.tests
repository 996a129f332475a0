import ./samples { AnyPlan, AnySlot, small_plan }

const sample = """
  # Comments, blank lines and extra spaces are skipped.
  ship Petrel
  voyage NLRTM  DEHAM

  030002 MSKU1234565 aft   DEHAM
  cover 01-03 02-01
    010082 AZAZ0000009 short NLRTM
  010002 MSKU1234565 fore  DEHAM
  """

test "a listing is read" { expect parse(sample) == small_plan() }

test "a listing that was saved on Windows is read" {
  expect parse("\u{feff}" + sample.replace("\n", "\r\n")) == small_plan()
}

table Ending | text: Str {
  lf         | "\n"
  crlf       | "\r\n"
  lfcr       | "\n\r"
  padded     | "\r \t\r\n"
}

// The sample's six lines, with a comment before each and one at the end.
fn commented_lines() -> List<Text> {
  var lines: List<Text> = ["# a note"]
  for line in sample.lines()[1..] {
    if not line.is_blank() { lines.append([line, "  #"]) }
  }

  lines
}

test "with mixed line endings, a listing is read whole, or refused where two lines run together" (
  endings: [Ending; 13],
) {
  (without_lf, lone_ending) = (each(0..13), each("\r", "\r \r"))
  ended = commented_lines()
  lines = List.filled_by(13, index => {
    "{ended[index]}{if index == without_lf { lone_ending } else { endings[index].text }}"
  })

  if without_lf == 12 {
    expect parse(lines.join("")) == small_plan()
  } else {
    expect parse(lines.join("")) fails BadLine { number, .. } and number == without_lf + 1
  }
}

test "what's shown reads back the same" (any_plan: AnyPlan) {
  expect parse(show(any_plan.plan())) == any_plan.plan()
}

test "a cover or a slot that's cut short is refused, unless it still names a port" (
  cover: Cover,
  slot: AnySlot,
) {
  whole = AnyPlan { last_call: 11, covers: [cover], slots: [slot] }.plan()
  [ship, voyage, cover_line, slot_line] = show(whole).lines() else panic("there are four lines")
  for line in [cover_line, slot_line] {
    for size in 1..line.size {
      if whole.voyage.any(name => line[..size].ends_with(" {name}")) { continue }
      expect parse("{ship}\n{voyage}\n{line[..size]}") fails BadLine { number: 3, .. }
    }
  }
}

test "a cover is read just if each of its numbers has two digits" {
  widths = List.filled_by(4, _ => each(1, 2, 3))
  numbers = List.filled_by(4, at => [1, 3, 2, 1][at].zero_pad(widths[at]))
  line = "cover {numbers[0]}-{numbers[1]} {numbers[2]}-{numbers[3]}"
  expect mistake_in(line) == if widths == [2, 2, 2, 2] { none } else { Mistake.bad_cover }
}

fn mistake_in(line: Str) -> Mistake? {
  _ = parse("{sample}\n{line}") catch e {
    expect e.number == 9
    return e.mistake
  }

  none
}

test mistake_in {
  "999998 ZZZZ9999999 fore NLRTM"  => none
  "010084 MSKU1234565 short"       => :bad_line
  "ship Again"                     => :bad_line
  "020084 MSKU1234565 short NLRTM" => :bad_address
  "010083 MSKU1234565 short NLRTM" => :bad_address
  "010000 MSKU1234565 short NLRTM" => :bad_address
  "+10084 MSKU1234565 short NLRTM" => :bad_address
  "10084 MSKU1234565 short NLRTM"  => :bad_address
  "010084 MSKU123456 short NLRTM"  => :bad_number
  "010084 msku1234565 short NLRTM" => :bad_number
  "010084 MSKU1234565 long NLRTM"  => :bad_part
  "010084 MSKU1234565 short GBFXT" => :unknown_port
  "010082 MSKU1234565 short NLRTM" => :slot_is_filled
  "cover 03-01 02-01"              => :bad_cover
  "cover 01-03 01-02"              => :bad_cover
  "cover 01-03 02-100"             => :bad_cover
  "cover 01-03"                    => :bad_cover
  "# late\rcover 05-07 02-01"      => :hidden_text
  "# late\r \r# more"              => :hidden_text
  "# late\r \t\u{a0}\r"            => none
  "\r# late"                       => none
  "cover\n# late\rcargo"           => :bad_cover
  "# late\rcargo\ncover"           => :hidden_text
}

test "a comment that hides the ship or the voyage is named as the mistake" {
  expect parse("# a\rship A\rvoyage B\r") fails BadLine { number: 1, mistake: :hidden_text }
  expect parse("ship A\n# a\rvoyage B\n") fails BadLine { number: 2, mistake: :hidden_text }
}

test "a listing begins with its ship and its voyage" {
  expect parse("") fails BadLine { number: 1, mistake: :bad_ship }
  expect parse("shipment") fails BadLine { number: 1, mistake: :bad_ship }
  expect parse("ship {"x".repeat(25)}") fails BadLine { number: 1, mistake: :bad_ship }
  expect parse("ship A\n") fails BadLine { number: 2, mistake: :bad_voyage }
  expect parse("ship A\nvoyage") fails BadLine { number: 2, mistake: :bad_voyage }
  expect parse("ship A\nvoyage b") fails BadLine { number: 2, mistake: :bad_voyage }
  expect parse("ship A\nvoyage B C B") fails BadLine { number: 2, mistake: :bad_voyage }
}

test "the 256th cover is refused" {
  text = "ship A\nvoyage B\n" + "cover 01-01 00-00\n".repeat(256)
  expect parse(text) fails BadLine { number: 258, mistake: :many_covers }
}
