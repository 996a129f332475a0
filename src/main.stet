// The bayplan command. This is the only module that reads files or prints.
import cli
import io
import ./legacy { Legacy }
import ./listing
import ./plan { Plan }
import ./reader

// Reads ship loading plans, and finds the boxes that block each port's cargo.
data Options { command: Command }

type Command =
  | pack(listing: cli.File, Pack)  // pack a text listing into a plan file, with the C module
  | slots(plan: cli.File)          // print a plan's slots as a text listing

data Pack {
  out: cli.File,  // the plan file to write
}

Options is cli.Cli { command as "COMMAND" }
Pack is cli.Cli { out as "--out PLAN" }

table Outcome | exit_code: u8 {
  sound       | 0
  bad_input   | 2
  lost_output | 3
}

data Failure { outcome: Outcome, message: Text }

fn bad_input(take message: Text) -> Failure { Failure { outcome: :bad_input, message } }

fn read_file(file: cli.File) -> List<u8> {
  io.read(file.path()) catch e { fail bad_input(e.unquoted()) }
}

fn read_plan(file: cli.File) -> Plan {
  bytes = read_file(file)
  reader.read(bytes) catch damage { fail bad_input("{file}: {damage}") }
}

fn print(text: Str) {
  io.write_stdout(text) catch e {
    fail Failure { outcome: :lost_output, message: "the output is incomplete: {e.unquoted()}" }
  }
}

fn pack(source: cli.File, out: cli.File) -> Outcome {
  bytes = read_file(source)
  text = bytes.utf8() else fail bad_input("{source}: it isn't UTF-8 text")
  loaded = listing.parse(text) catch e {
    fail bad_input("{source}: line {e.number}: {e.mistake.message}")
  }

  packed = Legacy.pack(loaded) catch _ { panic("every Plan fits the C module's layout") }
  {
    if io.is_same_file(source.path(), out.path()) { fail bad_input("--out is the listing itself") }
    io.save(out.path(), packed)
  } catch io.Error(e) {
    fail Failure { outcome: :lost_output, message: e.unquoted() }
  }

  :sound
}

fn print_slots(file: cli.File) -> Outcome {
  print(listing.show(read_plan(file)))
  :sound
}

fn run(command: Command) -> Outcome {
  match command {
    :pack(source, options) => pack(source, options.out)
    :slots(file) => print_slots(file)
  }
}

fn main() -> u8 {
  options = cli.read<Options>("bayplan") catch e { return cli.report(e) }
  outcome = run(options.command) catch failure {
    io.print_error("bayplan: {failure.message}")
    failure.outcome
  }

  outcome.exit_code
}
