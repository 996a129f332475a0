import ./samples { sketch }

fn joined(lines: [Str]) -> List<Text> {
  join(sketch(lines).slots).map(found => "{found.address} {found.shape.name} {found.call}").sorted()
}

test "two halves make one container" {
  expect joined(["030082 1 aft B", "010082 1 fore B", "050082 2 short A"])
    == ["010082 long 1", "050082 short 0"]
}

test "long containers can lie end to end, and begin in any bay" {
  expect joined(["030002 1 long A", "070002 2 long A", "979998 3 long C"])
    == ["030002 long 0", "070002 long 0", "979998 long 2"]
}

test "halves aren't joined across rows, tiers, gaps or numbers" {
  aft = each("030182 1", "030084 1", "050082 1", "030082 2")
  expect joined(["010082 1 fore A", "{aft} aft A"])
    == ["010082 lone_fore 0", "{aft[..6]} lone_aft 0"]
}

test "a half is only joined to the opposite half, on the proper side" {
  expect joined(["010082 1 aft A", "030082 1 fore A"])
    == ["010082 lone_aft 0", "030082 lone_fore 0"]
  expect joined(["010082 1 fore A", "030082 1 short A"]) == ["010082 lone_fore 0", "030082 short 0"]
  expect joined(["010082 1 fore A", "030082 1 long A"]) == ["010082 lone_fore 0", "030082 long 0"]
  expect joined(["990082 1 fore A"]) == ["990082 lone_fore 0"]
}

test "halves that name different ports are one container, due at the earlier port" {
  expect joined(["010082 1 fore C", "030082 1 aft B"]) == ["010082 long 1"]
  expect joined(["010082 1 fore B", "030082 1 aft C"]) == ["010082 long 1"]
}
