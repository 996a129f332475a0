// `compare` shows where the C reader and the new one differ, on one file or on a file each.
import cli
import ../comparison
import ../legacy { Legacy }
import ../plan { Plan }
import ../reader
import ./input { read_plan, read_plan_bytes }
import ./outcome { Outcome, bad_input }
import ./output { print, report_problems }

pub fn compare(file: cli.File, against: cli.File?) -> Outcome {
  if against is some(other) { compare_files(file, other) } else { compare_readers(file) }
}

type Reading = accepted(Plan) | refused(Text)

fn read_with_c(bytes: [u8]) -> Reading {
  :accepted(Legacy.read(bytes) catch e { return :refused(e.message) })
}

pub fn read_with_stet(bytes: [u8]) -> Reading {
  :accepted(reader.read(bytes) catch damage { return :refused("{damage}") })
}

fn compare_readers(file: cli.File) -> Outcome {
  bytes = read_plan_bytes(file)
  match (read_with_c(bytes), read_with_stet(bytes)) {
    (:accepted(first), :accepted(second)) => {
      outcome = report_problems(file, second)
      if print_differences(first, second) { :different } else { outcome }
    }
    (:refused(why), :accepted(loaded)) => print_lone_refusal(file, loaded, "C", why)
    (:accepted(loaded), :refused(why)) => print_lone_refusal(file, loaded, "new", why)
    (:refused(_), :refused(why)) => fail bad_input("{file}: both readers refuse it: {why}")
  }
}

fn compare_files(file: cli.File, other: cli.File) -> Outcome {
  bytes = read_plan_bytes(file)
  first = Legacy.read(bytes) catch e { fail bad_input("{file}: {e.message}") }
  first_outcome = report_problems(file, first)
  second = read_plan(other)
  second_outcome = report_problems(other, second)
  if print_differences(first, second) { return :different }
  if first_outcome == :sound { second_outcome } else { first_outcome }
}

// Returns true if there were any.
fn print_differences(first: Plan, second: Plan) -> Bool {
  lines = comparison.differences(first, second)
  if lines.is_empty() {
    print("The readers agree on {first.slots.size.with_noun("filled slot", "filled slots")}.\n")
    return false
  }

  print(lines.join("\n") + "\n")
  true
}

fn print_lone_refusal(file: cli.File, loaded: Plan, reader_name: Str, why: Str) -> Outcome {
  _ = report_problems(file, loaded)
  print("Only the {reader_name} reader refuses the file: {why}\n")
  :different
}
