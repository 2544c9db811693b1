// What `words` and `endings` show of a dictionary, and which files open as one.

import server/scenarios { CommandResult, read_file_bytes, run_command, write_file }
import ../main {
  expect_no_file_changes, packed_by_earlier_version, refusal, small_list, usual_list, verbs,
  with_packed, with_tool,
}

test "a packed list gives back its words" with scenarios {
  with_tool(() => {
    expect run_command("words dict").stdout.lines().sorted() == usual_list.lines().sorted()
    expect run_command("pack - -o small", input: "b\na\nb\n")
      == CommandResult { stderr: "packed 2 words from 6 bytes into 16\n" }
    expect run_command("words small") == CommandResult { stdout: "a\nb\n" }
  })
}

test "endings shows what was learned" with scenarios {
  with_tool(() => {
    expect run_command("endings dict")
      == CommandResult { stdout: "1: - -ed -ing -s (3 stems: jump, talk, walk)\n" }
  })
}

test "a stem that lacks one of a set's endings is stored without that set" with scenarios {
  with_packed(small_list, () => {
    expect run_command("pack list -o dict")
      == CommandResult { stderr: "packed 11 words from 71 bytes into 47\n" }
    expect run_command("endings dict")
      == CommandResult { stdout: "1: - -ed -ing -s (2 stems: talk, walk)\n" }
    words = "sing singing sings talk talked talking talks walk walked walking walks "
    expect run_command("words dict") == CommandResult { stdout: words.replace(" ", "\n") }
  })
}

test "endings prints no control characters" with scenarios {
  with_tool(() => {
    odd = verbs.replace("ing", "\u{1b}[2J").replace("jump", "ju\rmp")
    write_file("odd", packed_by_earlier_version(odd))
    expect run_command("endings odd").stdout
      == "1: - -\u{fffd}[2J -ed -s (3 stems: ju\u{fffd}mp, talk, walk)\n"
  })
}

test "an empty dictionary that an earlier version packed still opens" with scenarios {
  with_tool(() => {
    write_file("empty", concat(["STEM", [1, 0, 0x2c, 0x35, 0xd8, 0x3b]]))
    expect run_command("words empty") == CommandResult {}
    expect run_command("endings empty").exit_code == 0
    expect run_command("check empty", input: "a")
      == CommandResult { exit_code: 1, stdout: "-:1:1: a\n" }
  })
}

test "a file that isn't a whole dictionary is refused" with scenarios {
  with_tool(() => {
    expect run_command("words list") == refusal("list: this isn't a packed dictionary")
    write_file("cut", (read_file_bytes("dict") else panic("it was packed"))[..20])
    expect run_command("words cut") == refusal("cut: this dictionary is damaged")
  })
}

test "check refuses a dictionary that's cut short" with scenarios {
  with_tool(() => {
    write_file("cut", "STEM\u{1}\u{1}\u{4}\0\u{2}ed\u{3}ing\u{1}s\u{4}sing\0")
    expect_no_file_changes(() => {
      expect run_command("check cut", input: "wlak\n") == refusal("cut: this dictionary is damaged")
    })
  })
}
