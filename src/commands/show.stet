// `slots` and `stacks` each print one view of a plan.
import cli
import ../plan { Plan }
import ./input { read_plan }
import ./outcome { Outcome }
import ./output { print, report_problems }

pub fn print_plan(file: cli.File, show: fn(Plan) -> Text) -> Outcome {
  loaded = read_plan(file)
  outcome = report_problems(file, loaded)
  print(show(loaded))
  outcome
}
