// These tests call the real C module.
import ./samples { AnyPlan, small_file, small_plan }

test "a plan is packed as the layout says, with its slots in order" {
  expect Legacy.pack(small_plan()) == small_file()
}

test "a file is read as the layout says" { expect Legacy.read(small_file()) == small_plan() }

test "what's packed reads back the same" (sample: AnyPlan) {
  expect Legacy.read(Legacy.pack(sample.plan())) == sample.plan()
}

test "a file that's cut short is refused" {
  file = small_file()
  for size in 0..file.size {
    expect Legacy.read(file[..size]) fails glue.LibraryError { .. }
  }
}

test "a file with a changed byte is refused" {
  for position in 0..small_file().size {
    var file = small_file()
    file[position] ^= 1
    expect Legacy.read(file) fails glue.LibraryError { .. }
  }
}
