// Helpers for the tests that run the real main on a simulated machine, with the real C module, and
// the listings that the tests of several commands share.
import server/scenarios { CommandResult, run_command, write_file }
import ../main as program
import ../samples { small_file }

// The sample that README.md uses.
pub const petrel: [u8] = embed "../../samples/petrel.txt"

// The listing of `small_file`, just as `slots` prints it.
pub const small_listing = """
  ship Petrel
  voyage NLRTM DEHAM
  cover 01-03 02-01
  010002 MSKU1234565 fore DEHAM
  010082 AZAZ0000009 short NLRTM
  030002 MSKU1234565 aft DEHAM

  """

// A long box in the hold lies under two covers, across the border of a crane on either one. It
// needs a new slot at NLRTM, and there's none.
pub const straddling_listing = """
  ship Puffin
  voyage NLRTM DEHAM DKAAR
  cover 01-03 02-01
  cover 05-07 02-01
  030002 MSKU0000001 short NLRTM
  030004 MSKU0000002 short NLRTM
  050002 MSKU0000003 short NLRTM
  050004 MSKU0000004 short DEHAM
  030006 HLXU0000005 fore DKAAR
  050006 HLXU0000005 aft DKAAR
  070182 MSKU0000006 short DEHAM
  090082 MSKU0000007 short DKAAR

  """

// The same ship at its last port, with one cover fewer and most of its cargo gone.
pub const last_port_listing = """
  ship Puffin
  voyage DKAAR
  cover 01-03 02-01
  090082 MSKU0000007 short DKAAR
  030002 HLXU0000005 fore DKAAR
  050002 HLXU0000005 aft DKAAR

  """

// This has a fault of each kind.
pub const flawed_listing = small_listing + """
  010086 MSKU7654321 short NLRTM
  050002 MSKU1111111 fore DEHAM
  090002 MSKU2222222 aft DEHAM
  110002 MSKU3333333 fore DEHAM
  110004 MSKU4444444 short NLRTM
  110082 MSKU5555555 short NLRTM
  130002 MSKU3333333 aft NLRTM
  150002 MSKU5555555 short NLRTM
  cover 03-05 01-03
  """

pub fn flaws_in(file: Str) -> Text {
  """
    bayplan: {file}: cover 2: it overlaps cover 1
    bayplan: {file}: slot 010086 MSKU7654321: unsupported: the slot below is empty
    bayplan: {file}: slot 050002 MSKU1111111: unmatched half: its aft half isn't in the next slot
    bayplan: {file}: slot 090002 MSKU2222222: unmatched half: its fore half isn't in the slot before
    bayplan: {file}: slot 110002 MSKU3333333: its halves name different ports, and the earlier port is used
    bayplan: {file}: slot 110004 MSKU4444444: unsupported: one end stands on the middle of a long box
    bayplan: {file}: slot 110082 MSKU5555555: unsupported: there's cargo in the hold below, and no hatch cover
    bayplan: {file}: slot 150002 MSKU5555555: another box has the same number

    """
}

// The machine begins with the files petrel.txt, small.txt and small.bay.
pub fn with_tool(scene: fn()) {
  small = small_file()
  scenarios.run(
    program.main,
    autostart: false,
    files: [("petrel.txt", petrel), ("small.txt", small_listing), ("small.bay", small)],
    scene,
  )
}

// Writes the listing to NAME.txt, and packs it into NAME.bay.
pub fn try_to_pack(name: Str, text: [u8]) -> CommandResult {
  write_file("{name}.txt", text)
  run_command("pack {name}.txt --out {name}.bay")
}

pub fn pack_sound(name: Str, text: [u8]) { expect try_to_pack(name, text) == CommandResult {} }

pub fn refusal(message: Str) -> CommandResult {
  CommandResult { exit_code: 2, stderr: "bayplan: {message}\n" }
}
