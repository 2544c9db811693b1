// Shows people what a dictionary has learned.

import printf
import ./dictionary { Dictionary }
import ./layout { whole_word }

const max_examples = 3

data Usage { stem_count: Int = 0, examples: List<Text> = [] }

// Returns a line for each stored set, with its endings and the first few of its stems.
pub fn describe_sets(packed: Dictionary) -> Text {
  var usages = List.filled(packed.sets.size, Usage {})
  packed.each_stem(entry => {
    edit usage = usages[entry.set]
    usage.stem_count += 1
    if usage.examples.size < max_examples { usage.examples.push(entry.stem.utf8_lossy()) }
  })

  var lines = ""
  for set, usage in usages {
    if set == whole_word { continue }
    endings = packed.sets[set].map(ending => "-{ending.utf8_lossy()}").join(" ")
    more = if usage.stem_count > max_examples { ", ..." } else { "" }
    stems = "{usage.stem_count.with_noun("stem", "stems")}: {usage.examples.join(", ")}{more}"
    lines.add(printf.replace_control_chars("{set}: {endings} ({stems})"))
    lines.add("\n")
  }

  lines
}
