// `depart` prints the return list of the voyage's first port, and can save the plan on departure.
import cli
import io
import ../departure { Departure }
import ../work_list
import ./input { read_plan }
import ./outcome { Outcome, bad_input }
import ./output { print, report_problems, was_a_problem_found }
import ./saving { Target }

pub fn depart(file: cli.File, out: cli.File?) -> Outcome {
  // Nothing is worked out, and so nothing is printed or saved, for a plan with problems.
  claim before Departure.new(given) {
    last read_plan(file) returned whole and identical(given, whole) and not was_a_problem_found()
  }

  // What's printed and saved is that departure's, and each box with no slot is reported first.
  claim before work_list.show_returns(steps, voyage) {
    last Departure.new(whole) returned done and steps == done.steps and voyage == whole.voyage
  }

  claim never uses Stdout except [print]
  claim before print(text) { last work_list.show_returns returned text }
  claim before Target.save(target, next) {
    identical(out, target.file)
      and io.is_same_file(file.path(), target.file.path()) returned false
      and last Departure.new(_) returned done
      and identical(done.next, next)
  }

  claim before print(_) {
    last Departure.new(whole) returned done
      and every box in done.ashore { is_reported_ashore(box.describe(whole.voyage)) }
  }

  claim if succeeds {
    last Departure.new(_) returned done and (result == :left_ashore) == not done.ashore.is_empty()
  }

  claim if succeeds { print returned _ and (out is none or Target.save returned _) }

  loaded = read_plan(file)
  if report_problems(file, loaded) == :flawed {
    fail bad_input("{file}: its problems have to be mended before the ship can depart")
  }

  if out is not none and loaded.voyage.size == 1 {
    fail bad_input("{file}: {loaded.voyage[0]} is the last port, so there's no plan for --out")
  }

  target: Target? = if out is some(named) { Target(named, file, "plan") } else { none }
  leaving = Departure(loaded)
  report_ashore(file, leaving.ashore.map(box => box.describe(loaded.voyage)))

  // The plan is saved first, so that nobody works from a list whose plan couldn't be.
  if target is some(next_file) {
    next_file.save(leaving.next else panic("there's a later port"))
  }

  print(work_list.show_returns(leaving.steps, loaded.voyage))
  if leaving.ashore.is_empty() { :sound } else { :left_ashore }
}

fn report_ashore(file: cli.File, names: [Text]) {
  claim every name in names { is_reported_ashore(name) }

  for name in names { io.print_error("bayplan: {file}: no slot for {name}") }
}

spec fn is_reported_ashore(name: Str) -> Bool {
  any io.print_error(line) returned _ { line.ends_with("no slot for {name}") }
}
