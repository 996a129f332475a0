// `lifts` prints the lifting list of one port or of each, for the whole ship or for one crane.
import cli
import ../bays { Bays }
import ../ship { Ship }
import ../work_list
import ./input { read_plan }
import ./outcome { Outcome, bad_input }
import ./output { print, report_problems }

pub fn print_lifts(file: cli.File, only_port: Text?, only_bays: Bays?) -> Outcome {
  // Each list is made from the whole of the plan that was read, for a port and the bays that were
  // asked for.
  claim before work_list.show(shown, voyage, call, shown_bays) {
    last read_plan(file) returned whole
      and shown.matches(whole)
      and voyage == whole.voyage
      and call < voyage.size
      and (only_port is none or only_port == voyage[call])
      and shown_bays == only_bays
  }

  // Those lists are all that's printed, and none is left out.
  claim never uses Stdout except [print]
  claim before print(text) { text == "\n" or last work_list.show returned text }
  claim if succeeds { read_plan(file) returned _ }
  claim if succeeds {
    after read_plan(_) returned whole {
      every call, name in whole.voyage {
        if only_port is none or only_port == name { is_list_printed(call) }
      }
    }
  }

  loaded = read_plan(file)
  outcome = report_problems(file, loaded)
  vessel = Ship(loaded)
  if only_port is some(wanted) {
    call = loaded.voyage.find_where(name => name == wanted) else fail bad_input(
      "{file}: {wanted} isn't on the voyage, which is {loaded.voyage.join(" ")}"
    )
    print(work_list.show(vessel, loaded.voyage, call, only_bays))
    return outcome
  }

  for call in 0..loaded.voyage.size {
    invariant every earlier in 0..call { is_list_printed(earlier) }

    if call > 0 { print("\n") }
    print(work_list.show(vessel, loaded.voyage, call, only_bays))
  }

  outcome
}

spec fn is_list_printed(call: Int) -> Bool {
  any work_list.show(call: shown) returned text { shown == call and print(text) returned _ }
}
