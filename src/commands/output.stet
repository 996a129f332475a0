// Prints a command's result on standard output, and a plan's problems on standard error.
import cli
import io
import ../plan { Plan }
import ../problems { Problem }
import ./outcome { Failure, Outcome }

pub fn print(text: Str) {
  claim if succeeds { io.printed() == text.bytes }

  io.write_stdout(text) catch e {
    fail Failure { outcome: :lost_output, message: "the output is incomplete: {e.unquoted()}" }
  }
}

// Every command calls this before it prints, since a pipe that's closed early ends the program.
pub fn report_problems(file: cli.File, loaded: Plan) -> Outcome {
  claim are_problems_printed(loaded)

  found = problems.find(loaded)
  print_problems(file, found)
  if found.is_empty() { :sound } else { :flawed }
}

fn print_problems(file: cli.File, found: [Problem]) {
  claim every problem in found { is_printed(problem) }

  for problem in found { io.print_error("bayplan: {file}: {problem}") }
}

// Whether the plan has been searched for problems, and each that was found has been printed.
pub spec fn are_problems_printed(loaded: Plan) -> Bool {
  any problems.find(searched) returned found {
    identical(searched, loaded) and every problem in found { is_printed(problem) }
  }
}

spec fn is_printed(problem: Problem) -> Bool {
  any io.print_error(line) returned _ { line.ends_with("{problem}") }
}

pub spec fn was_a_problem_found() -> Bool {
  any problems.find(_) returned found { not found.is_empty() }
}
