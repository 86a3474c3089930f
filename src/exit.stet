// How a run ends: its exit codes, and the failure that stops it early.

import cli
import io
import system

// If a run has several outcomes, the highest code wins.
pub const all_clean: u8 = 0
pub const label_refused: u8 = 1
pub const bad_input: u8 = 2
pub const readers_disagree: u8 = 3
pub const output_lost: u8 = 4

// A run that stops early can't be taken for one that judged every label.
pub data Stopped { exit_code: u8, message: Text } where exit_code >= 2

pub fn Stopped.report(self) -> u8 {
  io.report(@exit_code, "labels: {system.unquoted_line(@message)}")
}

pub fn bad_file(file: cli.File, why: Str) -> Stopped {
  Stopped { exit_code: bad_input, message: "{file}: {why}" }
}
