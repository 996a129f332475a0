test "two numbers of two digits are read just if they're odd and in order" {
  for first in 0..100 {
    for last in 0..100 {
      text = "{first.zero_pad(2)}-{last.zero_pad(2)}"
      if first % 2 == 1 and last % 2 == 1 and first <= last {
        bays = Bays.read(text) else panic("{text} was refused")
        expect bays.first == first and bays.last == last and "{bays}" == text
      } else {
        expect Bays.read(text) is none
      }
    }
  }
}

fn rest_of(text: Str) -> Text {
  bays = Bays.read(text) else panic("{text} isn't a run of bays")
  bays.rest_of_ship().map(side => "{side}").join(" ")
}

test rest_of {
  "01-99" => ""
  "01-01" => "03-99"
  "99-99" => "01-97"
  "03-97" => "01-01 99-99"
}

test "any other form is refused" {
  text = each(
    "",
    "-",
    "05",
    "05-",
    "-07",
    "5-7",
    "05-7",
    "5-07",
    "005-007",
    "05-101",
    "+5-07",
    "05-+7",
    "05--7",
    " 5-07",
    "05-07 ",
    "05 - 07",
    "05-07-09",
    "05,07",
    "0507",
    "05–07",
    "0x-0y",
    "é-07",
  )

  expect Bays.read(text) is none
}
