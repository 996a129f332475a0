// The bayplan command. Only this module and those in commands/ read files or print.
import cli
import io
import ./bays { Bays }
import ./commands/compare { compare, read_with_stet }
import ./commands/input { read_plan }
import ./commands/outcome { Outcome, bad_input }
import ./commands/output { are_problems_printed, print, report_problems, was_a_problem_found }
import ./commands/pack { pack }
import ./commands/saving { Target }
import ./commands/show { print_plan }
import ./departure { Departure }
import ./legacy { Legacy }
import ./listing
import ./reader
import ./ship { Ship }
import ./stacks
import ./work_list

// Reads ship loading plans, and finds the boxes that block each port's cargo.
data Options { command: Command }

type Command =
  | pack(listing: cli.File, Pack)  // pack a text listing into a plan file, with the C module
  | slots(plan: cli.File)  // print a plan's slots as a text listing
  | compare(plan: cli.File, Compare)  // compare what the C reader and the new one find in each slot
  | stacks(plan: cli.File)  // print the hatch covers, and the whole containers in each stack
  | lifts(plan: cli.File, Lifts)  // list what has to be lifted at each port, in order
  | depart(plan: cli.File, Depart)  // list what's put back after the first port's lifts, in order

data Pack {
  out: cli.File,  // the plan file to write
}

data Compare {
  against: cli.File?,  // give the new reader this plan file instead
}

data Lifts {
  port_name: Text?,  // list only this port
  bays: Bays?,       // list only the work of the crane on these bays, such as 05-07
}

data Depart {
  out: cli.File?,  // write the plan on departure to this file
}

Options is cli.Cli { command as "COMMAND" }
Pack is cli.Cli { out as "--out PLAN" }
Compare is cli.Cli { against as "--against OTHER" }
Lifts is cli.Cli { port_name as "--port NAME", bays as "--bays FIRST-LAST" }
Depart is cli.Cli { out as "--out NEXT" }

spec fn is_list_printed(call: Int) -> Bool {
  any work_list.show(call: shown) returned text { shown == call and print(text) returned _ }
}

fn print_lifts(file: cli.File, only_port: Text?, only_bays: Bays?) -> Outcome {
  // Each list is made from the whole of the plan that was read, for a port and the bays that were
  // asked for.
  claim before work_list.show(shown, voyage, call, shown_bays) {
    last read_plan(file) returned whole
      and shown.matches(whole)
      and voyage == whole.voyage
      and call < voyage.size
      and (only_port is none or only_port == voyage[call])
      and shown_bays == only_bays
  }

  // Those lists are all that's printed, and none is left out.
  claim never uses Stdout except [print]
  claim before print(text) { text == "\n" or last work_list.show returned text }
  claim if succeeds { read_plan(file) returned _ }
  claim if succeeds {
    after read_plan(_) returned whole {
      every call, name in whole.voyage {
        if only_port is none or only_port == name { is_list_printed(call) }
      }
    }
  }

  loaded = read_plan(file)
  outcome = report_problems(file, loaded)
  vessel = Ship(loaded)
  if only_port is some(wanted) {
    call = loaded.voyage.find_where(name => name == wanted) else fail bad_input(
      "{file}: {wanted} isn't on the voyage, which is {loaded.voyage.join(" ")}"
    )
    print(work_list.show(vessel, loaded.voyage, call, only_bays))
    return outcome
  }

  for call in 0..loaded.voyage.size {
    invariant every earlier in 0..call { is_list_printed(earlier) }

    if call > 0 { print("\n") }
    print(work_list.show(vessel, loaded.voyage, call, only_bays))
  }

  outcome
}

spec fn is_reported_ashore(name: Str) -> Bool {
  any io.print_error(line) returned _ { line.ends_with("no slot for {name}") }
}

fn report_ashore(file: cli.File, names: [Text]) {
  claim every name in names { is_reported_ashore(name) }

  for name in names { io.print_error("bayplan: {file}: no slot for {name}") }
}

fn depart(file: cli.File, out: cli.File?) -> Outcome {
  // Nothing is worked out, and so nothing is printed or saved, for a plan with problems.
  claim before Departure.new(given) {
    last read_plan(file) returned whole and identical(given, whole) and not was_a_problem_found()
  }

  // What's printed and saved is that departure's, and each box with no slot is reported first.
  claim before work_list.show_returns(steps, voyage) {
    last Departure.new(whole) returned done and steps == done.steps and voyage == whole.voyage
  }

  claim never uses Stdout except [print]
  claim before print(text) { last work_list.show_returns returned text }
  claim before Target.save(target, next) {
    identical(out, target.file)
      and io.is_same_file(file.path(), target.file.path()) returned false
      and last Departure.new(_) returned done
      and identical(done.next, next)
  }

  claim before print(_) {
    last Departure.new(whole) returned done
      and every box in done.ashore { is_reported_ashore(box.describe(whole.voyage)) }
  }

  claim if succeeds {
    last Departure.new(_) returned done and (result == :left_ashore) == not done.ashore.is_empty()
  }

  claim if succeeds { print returned _ and (out is none or Target.save returned _) }

  loaded = read_plan(file)
  if report_problems(file, loaded) == :flawed {
    fail bad_input("{file}: its problems have to be mended before the ship can depart")
  }

  if out is not none and loaded.voyage.size == 1 {
    fail bad_input("{file}: {loaded.voyage[0]} is the last port, so there's no plan for --out")
  }

  target: Target? = if out is some(named) { Target(named, file, "plan") } else { none }
  leaving = Departure(loaded)
  report_ashore(file, leaving.ashore.map(box => box.describe(loaded.voyage)))

  // The plan is saved first, so that nobody works from a list whose plan couldn't be.
  if target is some(next_file) {
    next_file.save(leaving.next else panic("there's a later port"))
  }

  print(work_list.show_returns(leaving.steps, loaded.voyage))
  if leaving.ashore.is_empty() { :sound } else { :left_ashore }
}

// When both readers accept one file, it's the new reader's plan that is reported.
spec fn are_all_plans_reported() -> Bool {
  (after reader.read(_) returned loaded { are_problems_printed(loaded) })
    and (after listing.parse(_) returned loaded { are_problems_printed(loaded) })
    and after Legacy.read(_) returned loaded {
      are_problems_printed(loaded) or read_with_stet returned :accepted(_)
    }
}

fn run(command: Command) -> Outcome {
  // No command prints or saves anything until it has reported a plan's problems.
  claim before io.write_stdout(_) { report_problems returned _ and are_all_plans_reported() }
  claim before io.save(_, _) { report_problems returned _ and are_all_plans_reported() }
  claim never uses Stdout except [io.write_stdout]

  // Every save is made by the rules in commands/saving.stet.
  claim never uses files except [files.read, Target.save]

  // Nor does it end without reporting them, even if it fails.
  claim are_all_plans_reported()
  claim if succeeds { report_problems returned _ }

  // A plan with problems never passes as sound, and a sound one is never called flawed.
  claim if succeeds and result == :sound { not was_a_problem_found() }
  claim if succeeds and result == :flawed { was_a_problem_found() }

  // Only a listing can be of any size. No more of another file is read than a plan can fill.
  claim before io.read(_, limit) { command is :pack(_, _) or limit == reader.max_file_size }

  match command {
    :pack(source, options) => pack(source, options.out)
    :slots(file) => print_plan(file, listing.show)
    :stacks(file) => print_plan(file, stacks.show)
    :lifts(file, options) => print_lifts(file, options.port_name, options.bays)
    :depart(file, options) => depart(file, options.out)
    :compare(file, options) => compare(file, options.against)
  }
}

fn main() -> u8 {
  options = cli.read<Options>("bayplan", reject_repeats: true) catch e { return cli.report(e) }
  outcome = run(options.command) catch failure {
    io.print_error("bayplan: {failure.message}")
    failure.outcome
  }

  outcome.exit_code
}
