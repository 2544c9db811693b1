// What `pack` replaces, and what it leaves alone.

import server/scenarios {
  CommandResult, check_all_or_nothing, check_concurrent, read_file_bytes, run_command, write_file,
}
import ../main { expect_no_file_changes, refusal, small_list, usual_list, with_packed, with_tool }

test "a pack that's refused changes nothing" with scenarios {
  with_tool(() => {
    write_file("latin1", ['a', '\n', 0xe9])
    expect_no_file_changes(() => {
      expect run_command("pack list -o ./list")
        == refusal("./list: the dictionary would overwrite the word list")
      expect run_command("pack missing -o dict") == refusal("missing: no such file or folder")
      expect run_command("pack latin1 -o dict") == refusal("latin1: line 2 isn't UTF-8")
    })
  })
}

test "a list that comes through a pipe isn't overwritten" with scenarios {
  with_tool(() => expect_no_file_changes(() => {
    expect run_command("pack - -o list", input: usual_list)
      == refusal("list: this isn't a packed dictionary, so it won't be replaced")
  }))
}

test "pack doesn't replace my notes" with scenarios {
  with_packed(small_list, () => {
    write_file("notes", "my own text\n")
    expect_no_file_changes(() => {
      expect run_command("pack list -o notes")
        == refusal("notes: this isn't a packed dictionary, so it won't be replaced")
    })
  })
}

test "pack never replaces someone's text, wherever its words come from" (rest: List<u8>)
    with scenarios {
  // A list needn't be UTF-8 before it's piped in, and its first word may be the dictionary's mark.
  kept = concat([each("a", "\n", "STEM\n", "STEM\t", "STEMS"), rest])
  source = each("-", "other")
  with_tool(() => {
    write_file("mine", kept)
    expect_no_file_changes(() => {
      expect run_command("pack {source} -o mine", input: "a\n").exit_code == 2
    })
  })
}

test "pack replaces an empty file, and a dictionary that's damaged or of another version"
    with scenarios {
  with_tool(() => {
    whole = read_file_bytes("dict") else panic("it was packed")
    write_file("dict", each([], whole, copy whole[..5], concat(["STEM", [2], whole[5..]])))
    expect run_command("pack other -o dict").exit_code == 0
    expect run_command("words dict") == CommandResult { stdout: "a\n" }
  })
}

test "whatever fails, the dictionary is the old one or the new one" with scenarios {
  with_tool(() => check_all_or_nothing("pack other -o dict", reads: ["words dict"]))
}

test "a reader never sees half of a dictionary" with scenarios {
  with_tool(() => check_concurrent("pack other -o dict", each("words dict", "pack list -o dict")))
}
