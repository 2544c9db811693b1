// How a word list is read, and which ones are refused.

import server/scenarios { CommandResult, read_file_bytes, run_command, write_file }
import ../main { expect_no_file_changes, refusal, with_packed, with_tool }
import ../samples { picked }
import ./capitals { heading_list }
import ./own_words { with_own_lists }

test "a word is accepted after a byte order mark or before a wide space" with scenarios {
  with_tool(() => {
    joined = "\u{feff}walk\u{a0}\n" + "\u{feff}talk\n\u{3000}go\n"
    expect run_command("pack - -o joined", input: joined).exit_code == 0
    expect run_command("check joined", input: "walk talk go") == CommandResult {}
    expect run_command("check dict --lines", input: joined) == CommandResult {}
  })
}

// Each of Unicode's spaces that doesn't end a line, and the byte order mark.
const paddings = (
  " \t\u{b}\u{c}\r\u{85}\u{a0}\u{1680}\u{2000}\u{2001}\u{2002}\u{2003}\u{2004}"
    + "\u{2005}\u{2006}\u{2007}\u{2008}\u{2009}\u{200a}\u{2028}\u{2029}\u{202f}\u{205f}\u{3000}"
    + "\u{feff}"
)

test "no spaces around a word count, in a list or with --lines" (before: List<u8>, after: List<u8>)
    with scenarios {
  (left, right) = (picked(paddings, before), picked(paddings, after))
  word = each("a", "¡à\u{a0}la!")
  text = "\n{left}{word}{right}\n{right}\n"
  with_tool(() => {
    expect run_command("pack - -o padded", input: text).exit_code == 0
    expect run_command("words padded").stdout == "{word}\n"
    expect run_command("check padded --lines", input: text) == CommandResult {}
    expect run_command("check dict --lines", input: text).stdout
      == "-:2:{before.size + 1}: {word}\n"
  })
}

test "CRs around a list's words are ignored" with scenarios {
  with_packed(heading_list, () => {
    expect run_command("pack list -o dict").stderr.starts_with("packed 11 words")
  })
}

test "a list of mine may begin with the word STEM" with scenarios {
  with_own_lists(() => {
    write_file("mine", each("STEM", "STEM\n", "STEM\t\n"))
    expect run_command("check dict --add mine", input: "STEM") == CommandResult {}
  })
}

test "a list with no words is refused" with scenarios {
  with_tool(() => {
    write_file("blank", "\u{feff}\n \t\r\n\u{a0}\n")
    expect_no_file_changes(() => {
      expect run_command("pack - -o dict", input: "") == refusal("-: the list has no words")
      expect run_command("pack blank -o fresh") == refusal("blank: the list has no words")
    })
  })
}

test "a list is packed only if it has a word, and otherwise no file changes" (lines: List<List<u8>>)
    with scenarios {
  blank = lines.map(picks => picked(paddings, picks)).join("\n")
  (source, out) = (each("-", "blank"), each("dict", "fresh"))
  with_tool(() => {
    write_file("blank", blank)
    expect_no_file_changes(() => {
      expect run_command("pack {source} -o {out}", input: blank)
        == refusal("{source}: the list has no words")
    })

    expect run_command("pack - -o {out}", input: "{blank}a{blank}").exit_code == 0
    expect run_command("words {out}") == CommandResult { stdout: "a\n" }
  })
}

test "a bad list is named, and nothing is checked" with scenarios {
  command = "check dict --add mine {each("--add", "--remove")}"
  with_own_lists(() => {
    write_file("latin1", ['a', '\n', 0xe9])
    write_file("newer", concat(["STEM", [2]]))
    expect run_command("{command} missing other") == refusal("missing: no such file or folder")
    expect run_command("{command} latin1 other") == refusal("latin1: line 2 isn't UTF-8")
    for name in ["dict", "newer"] {
      expect run_command("{command} {name}", input: "wlak\n")
        == refusal("{name}: this is a packed dictionary, not a word list")
    }

    from_input = run_command("{command} - other", input: "a\n")
    expect from_input.exit_code == 2 and from_input.stdout == ""
  })
}

test "pack refuses a dictionary as its list, even one that's UTF-8" with scenarios {
  (source, out) = (each("-", "old"), each("dict", "fresh"))
  words = "walk walks walked walking talk talks talked talking sing sings singing"
  with_tool(() => {
    expect run_command("pack - -o old", input: words.replace(" ", "\n")).exit_code == 0
    packed = read_file_bytes("old") else panic("it was packed")
    expect packed.utf8() is not none
    expect_no_file_changes(() => {
      expect run_command("pack {source} -o {out}", input: packed)
        == refusal("{source}: this is a packed dictionary, not a word list")
    })
  })
}

test "a list with only CRs between its words, or in UTF-16, is refused" with scenarios {
  with_tool(() => {
    write_file("wide", "w\0a\0l\0k\0\n\0t\0a\0l\0k\0\n\0")
    write_file("old", "walk\rtalk\r")
    expect_no_file_changes(() => {
      expect run_command("pack - -o dict", input: "sing\r\n\nwalk\rtalk\r")
        == refusal("-: line 3 has a CR or NUL in a word")
      for name in ["wide", "old"] {
        refused = refusal("{name}: line 1 has a CR or NUL in a word")
        expect run_command("pack {name} -o dict") == refused
        expect run_command("check dict --remove {name}", input: "walk wlak\n") == refused
      }
    })
  })
}
