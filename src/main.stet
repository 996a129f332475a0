// The bayplan command. This is the only module that reads files or prints.
import cli
import io
import ./comparison
import ./legacy { Legacy }
import ./listing
import ./plan { Plan }
import ./reader

// Reads ship loading plans, and finds the boxes that block each port's cargo.
data Options { command: Command }

type Command =
  | pack(listing: cli.File, Pack)     // pack a text listing into a plan file, with the C module
  | slots(plan: cli.File)             // print a plan's slots as a text listing
  | compare(plan: cli.File, Compare)  // compare what the C reader and the new one find in each slot

data Pack {
  out: cli.File,  // the plan file to write
}

data Compare {
  against: cli.File?,  // give the new reader this plan file instead
}

Options is cli.Cli { command as "COMMAND" }
Pack is cli.Cli { out as "--out PLAN" }
Compare is cli.Cli { against as "--against OTHER" }

table Outcome | exit_code: u8 {
  sound       | 0
  bad_input   | 2
  lost_output | 3
  different   | 4
}

data Failure { outcome: Outcome, message: Text }

fn bad_input(take message: Text) -> Failure { Failure { outcome: :bad_input, message } }

fn read_file(file: cli.File) -> List<u8> {
  io.read(file.path()) catch e { fail bad_input(e.unquoted()) }
}

fn read_plan(file: cli.File) -> Plan {
  bytes = read_file(file)
  reader.read(bytes) catch damage { fail bad_input("{file}: {damage}") }
}

type Reading = accepted(Plan) | refused(Text)

fn read_with_c(bytes: [u8]) -> Reading {
  :accepted(Legacy.read(bytes) catch e { return :refused(e.message) })
}

fn read_with_stet(bytes: [u8]) -> Reading {
  :accepted(reader.read(bytes) catch damage { return :refused("{damage}") })
}

fn print(text: Str) {
  io.write_stdout(text) catch e {
    fail Failure { outcome: :lost_output, message: "the output is incomplete: {e.unquoted()}" }
  }
}

fn pack(source: cli.File, out: cli.File) -> Outcome {
  bytes = read_file(source)
  text = bytes.utf8() else fail bad_input("{source}: it isn't UTF-8 text")
  loaded = listing.parse(text) catch e {
    fail bad_input("{source}: line {e.number}: {e.mistake.message}")
  }

  packed = Legacy.pack(loaded) catch _ { panic("every Plan fits the C module's layout") }
  {
    if io.is_same_file(source.path(), out.path()) { fail bad_input("--out is the listing itself") }
    io.save(out.path(), packed)
  } catch io.Error(e) {
    fail Failure { outcome: :lost_output, message: e.unquoted() }
  }

  :sound
}

fn print_slots(file: cli.File) -> Outcome {
  print(listing.show(read_plan(file)))
  :sound
}

// Compares the two readers on one file, or two files if `other` is given.
fn compare(file: cli.File, other: cli.File?) -> Outcome {
  bytes = read_file(file)
  by_c = read_with_c(bytes)
  by_stet = if other is some(named) {
    read_with_stet(read_file(named))
  } else {
    read_with_stet(bytes)
  }

  match (by_c, by_stet) {
    (:accepted(first), :accepted(second)) => print_differences(first, second)
    (:refused(why), _) if other is not none => fail bad_input("{file}: {why}")
    (_, :refused(why)) if other is some(named) => fail bad_input("{named}: {why}")
    (:refused(_), :refused(why)) => fail bad_input("{file}: both readers refuse it: {why}")
    (:refused(why), :accepted(_)) => print_lone_refusal("C", why)
    (:accepted(_), :refused(why)) => print_lone_refusal("new", why)
  }
}

fn print_differences(first: Plan, second: Plan) -> Outcome {
  lines = comparison.differences(first, second)
  if lines.is_empty() {
    print("The readers agree on {first.slots.size.with_noun("filled slot", "filled slots")}.\n")
    return :sound
  }

  print(lines.join("\n") + "\n")
  :different
}

fn print_lone_refusal(reader_name: Str, why: Str) -> Outcome {
  print("Only the {reader_name} reader refuses the file: {why}\n")
  :different
}

fn run(command: Command) -> Outcome {
  match command {
    :pack(source, options) => pack(source, options.out)
    :slots(file) => print_slots(file)
    :compare(file, options) => compare(file, options.against)
  }
}

fn main() -> u8 {
  options = cli.read<Options>("bayplan") catch e { return cli.report(e) }
  outcome = run(options.command) catch failure {
    io.print_error("bayplan: {failure.message}")
    failure.outcome
  }

  outcome.exit_code
}
