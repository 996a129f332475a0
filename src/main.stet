// The bayplan program: its command line, and the rules that hold for all of its commands. The
// commands are in commands/, and no module outside that folder reads files or prints a result.
import cli
import io
import ./bays { Bays }
import ./commands/compare { compare, read_with_stet }
import ./commands/depart { depart }
import ./commands/lifts { print_lifts }
import ./commands/outcome { Outcome }
import ./commands/output { are_problems_printed, report_problems, was_a_problem_found }
import ./commands/pack { pack }
import ./commands/saving { Target }
import ./commands/show { print_plan }
import ./legacy { Legacy }
import ./listing
import ./reader
import ./stacks

// Reads ship loading plans, and finds the boxes that block each port's cargo.
data Options { command: Command }

type Command =
  | pack(listing: cli.File, Pack)  // pack a text listing into a plan file, with the C module
  | slots(plan: cli.File)  // print a plan's slots as a text listing
  | compare(plan: cli.File, Compare)  // compare what the C reader and the new one find in each slot
  | stacks(plan: cli.File)  // print the hatch covers, and the whole containers in each stack
  | lifts(plan: cli.File, Lifts)  // list what has to be lifted at each port, in order
  | depart(plan: cli.File, Depart)  // list what's put back after the first port's lifts, in order

data Pack {
  out: cli.File,  // the plan file to write
}

data Compare {
  against: cli.File?,  // give the new reader this plan file instead
}

data Lifts {
  port_name: Text?,  // list only this port
  bays: Bays?,       // list only the work of the crane on these bays, such as 05-07
}

data Depart {
  out: cli.File?,  // write the plan on departure to this file
}

Options is cli.Cli { command as "COMMAND" }
Pack is cli.Cli { out as "--out PLAN" }
Compare is cli.Cli { against as "--against OTHER" }
Lifts is cli.Cli { port_name as "--port NAME", bays as "--bays FIRST-LAST" }
Depart is cli.Cli { out as "--out NEXT" }

fn run(command: Command) -> Outcome {
  // No command prints or saves anything until it has reported a plan's problems.
  claim before io.write_stdout(_) { report_problems returned _ and are_all_plans_reported() }
  claim before io.save(_, _) { report_problems returned _ and are_all_plans_reported() }
  claim never uses Stdout except [io.write_stdout]

  // Nor does it end without reporting them, even if it fails.
  claim are_all_plans_reported()
  claim if succeeds { report_problems returned _ }

  // A plan with problems never passes as sound, and a sound one is never called flawed.
  claim if succeeds and result == :sound { not was_a_problem_found() }
  claim if succeeds and result == :flawed { was_a_problem_found() }

  // Every save is made by the rules in commands/saving.stet.
  claim never uses files except [files.read, Target.save]

  // Only a listing can be of any size. No more of another file is read than a plan can fill.
  claim before io.read(_, limit) { command is :pack(_, _) or limit == reader.max_file_size }

  match command {
    :pack(source, options) => pack(source, options.out)
    :slots(file) => print_plan(file, listing.show)
    :stacks(file) => print_plan(file, stacks.show)
    :lifts(file, options) => print_lifts(file, options.port_name, options.bays)
    :depart(file, options) => depart(file, options.out)
    :compare(file, options) => compare(file, options.against)
  }
}

// When both readers accept one file, it's the new reader's plan that is reported.
spec fn are_all_plans_reported() -> Bool {
  (after reader.read(_) returned loaded { are_problems_printed(loaded) })
    and (after listing.parse(_) returned loaded { are_problems_printed(loaded) })
    and after Legacy.read(_) returned loaded {
      are_problems_printed(loaded) or read_with_stet returned :accepted(_)
    }
}

fn main() -> u8 {
  options = cli.read<Options>("bayplan", reject_repeats: true) catch e { return cli.report(e) }
  outcome = run(options.command) catch failure {
    io.print_error("bayplan: {failure.message}")
    failure.outcome
  }

  outcome.exit_code
}
