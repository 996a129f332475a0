// `pack` turns a listing into a plan file, even if the plan has problems.
import cli
import ./input { read_listing }
import ./outcome { Outcome }
import ./output { report_problems }
import ./saving { Target }

pub fn pack(source: cli.File, out: cli.File) -> Outcome {
  loaded = read_listing(source)
  outcome = report_problems(source, loaded)
  Target(out, source, "listing").save(loaded)
  outcome
}
