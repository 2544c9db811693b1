// The `words` and `endings` commands, which print what a dictionary holds.

import io
import ../dictionary { Dictionary }
import ../overview
import ./outcome { success }

pub fn print_words(packed: Dictionary) -> u8 {
  io.with_stdout(add => packed.each_stem(entry => {
    for ending in packed.sets[entry.set] {
      add(entry.stem)
      add(ending)
      add("\n")
    }
  }))

  success
}

pub fn print_endings(packed: Dictionary) -> u8 {
  io.write_stdout(overview.describe_sets(packed))
  success
}
