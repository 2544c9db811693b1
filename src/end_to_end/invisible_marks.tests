// Soft hyphens and other invisible marks, in a list and in a document.

import server/scenarios
import ../main { report, with_packed }

// One of these words has a soft hyphen, and some have other marks at their ends.
const typeset_list =
  "care\nfull\ncareful\ndictionary\nit's\nwalk\n  C#\u{a0}\n#tag\nco\u{ad}op\nx\u{200c}\n"

test "a listed word is packed whole, with the marks at its ends" with scenarios {
  with_packed(typeset_list, () => {
    expect report("", "C# #tag x\u{200c} walk\nC tag x\n")
      == ["-:2:1: C -> C#", "-:2:3: tag -> #tag", "-:2:7: x -> x\u{200c}"]
  })
}

test "an invisible mark doesn't cut a word, which is matched marks and all" with scenarios {
  with_packed(typeset_list, () => {
    text = "care\u{ad}ful co\u{ad}op coop \u{200e}walk\u{ad} care\u{2060}full\n"
    expect report("", text) == [
      "-:1:1: care\u{ad}ful -> careful",
      "-:1:16: coop -> co\u{ad}op",
      "-:1:28: care\u{2060}full",
    ]

    // A direction mark is printed as a control character is.
    expect report("", "wa\u{200e}lk wa\u{200f}lk")
      == ["-:1:1: wa\u{fffd}lk -> walk", "-:1:7: wa\u{fffd}lk -> walk"]
  })
}

test "with --prose, a word may stand for itself without its invisible marks" with scenarios {
  with_packed(typeset_list, () => {
    expect report("--prose", "Dic\u{ad}tion\u{ad}ary care\u{ad}full wla\u{2060}k\n")
      == ["-:1:14: care\u{ad}full -> careful", "-:1:24: wla\u{2060}k -> walk"]
    text = "It\u{ad}’\u{200e}s CARE\u{200f}\u{ad}FUL Co\u{ad}op\n\u{ad}wlak\u{ad}, full\n"
    expect report("--prose", text) == ["-:2:2: wlak -> walk"]
    expect report("--prose --lines", "\u{200e}Care\u{ad}ful\n care\u{ad}full\n")
      == ["-:2:2: care\u{ad}full -> careful"]
  })
}
