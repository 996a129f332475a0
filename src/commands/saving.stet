// The rules for `--out`, which `pack` and `depart` share. It can be refused at two moments:
// 1. `Target.new` refuses the command's own input, before `depart` has worked anything out.
// 2. `Target.save` refuses a file that holds something other than a plan. That's looked at last, to
//    leave another program as little time as possible to write the file in between.
import cli
import io
import ../legacy { Legacy }
import ../plan { Plan }
import ../reader
import ./outcome { Failure, bad_input }

// A file to save a plan in, which isn't the one that the command read.
pub type Target { pub readonly file: cli.File }

// `source_noun` is what the refusal calls the command's input.
pub fn Target.new(out: cli.File, source: cli.File, source_noun: Str) -> Target {
  claim if succeeds {
    identical(result.file, out) and io.is_same_file(source.path(), out.path()) returned false
  }

  is_source = io.is_same_file(source.path(), out.path()) catch e { fail not_saved(e) }
  if is_source { fail bad_input("--out is the {source_noun} itself") }
  Target { file: out }
}

pub fn Target.save(self, loaded: Plan) {
  // A save never replaces a file that holds something other than a plan. `run` claims that no
  // command changes a file in any other way.
  claim before io.save(path, _) { has_nothing_to_lose(path) }
  claim never uses files except [files.read, io.save]

  packed = Legacy.pack(loaded) catch _ { panic("every Plan fits the C module's layout") }
  is_replaceable = can_replace(@file.path()) catch e { fail not_saved(e) }
  if not is_replaceable {
    fail bad_input("{@file}: it isn't a plan file, so --out won't replace it")
  }

  io.save(@file.path(), packed) catch e { fail not_saved(e) }
}

// A damaged plan is replaced too, so its first bytes decide. A pipe or a device is never read.
fn can_replace(path: Path) -> Bool {
  found = io.stat(path) else return true
  if found.kind != :file or found.size == 0 { return true }
  io.open(path).read_exact(0, reader.signature.size) == reader.signature.bytes
}

// Whether the path was seen to lead to no ordinary file, to an empty one or to a plan.
spec fn has_nothing_to_lose(path: Path) -> Bool {
  (any io.stat(asked) returned found {
    asked == path and not (found is some(file) and file.kind == :file and file.size != 0)
  })
    or every contents: List<u8> {
      if io.holds(path.display(), contents) { contents.starts_with("BAYP") }
    }
}

fn not_saved(error: io.Error) -> Failure {
  Failure { outcome: :lost_output, message: error.unquoted() }
}
