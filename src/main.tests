// What the tests in command/ share. They run the real main on a simulated machine, and have a file
// for each subject.
import server/scenarios { CommandResult, read_file_bytes, run_command, write_file }

// The first position is stored exactly. In the second, a is 1 + 1/4096, which is a quarter of the
// way to the next 16-bit value.
pub const lens = """
  position,a,b,c,d
  wide,1,8,-0.03125,0.75
  middle,1.000244140625,0,-0.03125,1
  tele,2,0,-0.015625,0.5
  """

pub const wide = [u8(0x00), 0x3c, 0x00, 0x48, 0x00, 0xa8, 0x00, 0x3a]
pub const middle = [u8(0x00), 0x3c, 0x00, 0x00, 0x00, 0xa8, 0x00, 0x3c]
pub const tele = [u8(0x00), 0x40, 0x00, 0x00, 0x00, 0xa4, 0x00, 0x38]
pub const failed = [u8(0x00), 0x7e, 0x00, 0x7e, 0x00, 0x7e, 0x00, 0x7e]

pub const tight_list = """
  slot,position,status,determinant,back_focus
  0,wide,stored,0,0
  1,middle,missed,0.000245,0.00782
  2,tele,stored,0,0

  """

pub const sample: [u8] = embed "../examples/zoom.csv"

pub const loose = "lens.csv -o table --det-bound 0.001 --focus-bound 0.01"
pub const tight = "lens.csv -o table --det-bound 0.001 --focus-bound 0.005"
pub const listing = "--errors errors.csv"

pub fn with_tool(scene: fn()) {
  scenarios.run(main, autostart: false, files: [("lens.csv", lens), ("table", "old")], scene)
}

// Runs the tool on these rows, with more options after the two bounds.
pub fn run_on(rows: Str, det_bound: Str, focus_bound: Str, more: Str = "") -> CommandResult {
  write_file("lens.csv", "position,a,b,c,d\n{rows}\n")
  run_command("lens.csv -o table --det-bound {det_bound} --focus-bound {focus_bound} {more}")
}

pub fn saved_table() -> List<u8> { read_file_bytes("table") else panic("there's no table") }

pub fn refused(message: Str) -> CommandResult {
  CommandResult { exit_code: 2, stderr: "zoomtable: {message}\n" }
}
