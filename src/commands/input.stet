// Reads the files that a command is given, and refuses those that can't be used.
import cli
import io
import ../listing
import ../plan { Plan }
import ../reader
import ./outcome { bad_input }

pub fn read_plan_bytes(file: cli.File) -> List<u8> {
  io.read(file.path(), reader.max_file_size) catch e {
    if e.reason is :too_large { fail bad_input("{file}: it's too large to be a plan file") }
    fail bad_input(e.unquoted())
  }
}

pub fn read_plan(file: cli.File) -> Plan {
  claim if succeeds {
    any io.read(path, _) returned bytes {
      path == file.path()
        and any reader.read(given) returned loaded { given == bytes and identical(loaded, result) }
    }
  }

  bytes = read_plan_bytes(file)
  reader.read(bytes) catch damage { fail bad_input("{file}: {damage}") }
}

pub fn read_listing(file: cli.File) -> Plan {
  bytes = io.read(file.path()) catch e { fail bad_input(e.unquoted()) }
  text = bytes.utf8() else fail bad_input("{file}: it isn't UTF-8 text")
  listing.parse(text) catch e {
    fail bad_input("{file}: line {e.number}: {e.mistake.message}")
  }
}
