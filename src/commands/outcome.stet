// How a command ends: its exit code, and what it says when it fails.

import io
import system

// The exit codes.
pub const success: u8 = 0
pub const found_unknown: u8 = 1
const trouble: u8 = 2

// Something is wrong with a file that the user named.
pub data BadFile { name: Text, problem: Text }

// Returns the work's exit code, or else says why it failed.
pub fn reporting(work: fn() -> u8 fails BadFile | io.Error) -> u8 {
  work() catch e {
    message = match e {
      BadFile(bad) => "{bad.name}: {bad.problem}"
      io.Error(failure) => "{failure.unquoted()}"
    }

    io.report(trouble, "stemspell: {system.unquoted_line(message)}")
  }
}
