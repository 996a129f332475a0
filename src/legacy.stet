// The older C module, legacy/bayfile.c, which packs and reads plan files. legacy.c is the glue.
import glue
import ./plan { Plan }

pub port Legacy {
  pack(plan: Plan) readonly -> List<u8> fails glue.LibraryError
  read(file: [u8]) readonly -> Plan fails glue.LibraryError
}
