// The tests in this folder run the real main on a simulated machine, with a file for each subject.
// This has what they share.
import server/scenarios { CommandResult }
import ../main

const counts_file: [u8] = embed "../../examples/barium-137m.txt"
pub const report_file: [u8] = embed "../../examples/barium-137m.out"
pub const tube_file: [u8] = embed "../../examples/barium-137m-tube.txt"
pub const blank_file: [u8] = embed "../../examples/tube-blank.txt"
pub const counts = counts_file.utf8_lossy()

pub const late_run = """
  300 60 556807
  390 60 395295
  480 60 274568
  570 60 188126
  660 60 127705
  750 60 86478
  840 60 57848
  930 60 38622
  """

// The machine starts with two series, in the files "counts" and "tube".
pub fn with_tool(scene: fn()) {
  scenarios.run(
    main.main,
    autostart: false,
    files: [("counts", counts), ("tube", tube_file.utf8_lossy())],
    scene,
  )
}

pub fn stopped(exit_code: u8, message: Str) -> CommandResult {
  CommandResult { exit_code, stderr: "deadtime: {message}\n" }
}
