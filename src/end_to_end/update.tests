// What `update` saves, what it refuses, and what happens when it fails or has company.

import server/scenarios {
  CommandResult, check_all_or_nothing, check_concurrent, read_file_bytes, run_command, write_file,
}
import ../main { expect_no_file_changes, packed_by_earlier_version, refusal, with_tool }
import ../packing
import ./own_words { own_lists, own_reports, own_text, with_own_lists }
import ./scrawls { scrawl, usable }

test "update saves the accepted words, just as pack would" with scenarios {
  out = each("dict", "fresh", "./dict")
  with_own_lists(() => {
    expect run_command("update dict -o {out} {own_lists}")
      == CommandResult { stderr: "added 5, removed 3, total 16\n" }
    expect run_command("check {out} -n 2", input: own_text)
      == CommandResult { exit_code: 1, stdout: own_reports }

    words = "walk walks walked walking talk talks talking color colours the Polish"
      + " stalk e-mail C++ balk café"
    expect run_command("pack - -o packed", input: words.replace(" ", "\n")).exit_code == 0
    expect read_file_bytes(out.trim_prefix("./")) == read_file_bytes("packed")
  })
}

test "an update that changes no word gives the same file" with scenarios {
  lists = each("", "--add list --remove empty", "--add team --remove team")
  with_own_lists(() => {
    expect run_command("update dict -o fresh {lists}")
      == CommandResult { stderr: "added 0, removed 0, total 14\n" }
    expect read_file_bytes("fresh") == read_file_bytes("dict")
  })
}

test "update counts in plain digits, and learns the sets afresh" with scenarios {
  with_tool(() => {
    write_file("mine", List.filled_by(1000, n => "{n}\n{n}th\n").join(""))
    expect run_command("update dict -o dict --add mine --remove list").stderr
      == "added 2000, removed 15, total 2000\n"
    expect run_command("pack mine -o packed").exit_code == 0
    expect read_file_bytes("dict") == read_file_bytes("packed")
  })
}

test "update keeps the words of an earlier version, even with a last space, a CR or a NUL"
    with scenarios {
  with_tool(() => {
    for words in [List<Str>(), ["b\u{a0}"], ["b\0", "c\rd"]] {
      write_file("dict", packing.pack(words))
      expect run_command("update dict -o dict --add other").exit_code == 0
      expect run_command("words dict").stdout.lines() == ["a"] + words
    }
  })
}

test "checking with my lists gives what checking after the update gives" (
  packed: List<u8>,
  added: List<u8>,
  removed: List<u8>,
) with scenarios {
  options = each("", "--prose", "--lines", "--unknown --prose")
  (theirs, mine, banned) = (scrawl(packed), scrawl(added), scrawl(removed) + "\ngo\n")
  with_tool(() => {
    write_file("mine", usable(mine))
    write_file("banned", usable(banned))
    write_file("text", "{theirs}\n{mine}\n{banned}")
    write_file("dict", packed_by_earlier_version("go\ngoes\n{theirs}"))
    before = run_command("check dict text {options} --add mine --remove banned")
    expect run_command("update dict -o dict --add mine --remove banned").exit_code == 0
    expect run_command("check dict text {options}") == before
  })
}

test "an update that's refused creates and replaces nothing" with scenarios {
  out = each("dict", "fresh")
  with_own_lists(() => {
    write_file("latin1", ['a', '\n', 0xe9])
    write_file("misread", "a\nb\rc\n")
    write_file("cut", (read_file_bytes("dict") else panic("it was packed"))[..20])
    expect_no_file_changes(
      () => for (arguments, message) in [
        ("dict --remove list", "dict: no words would be left"),
        ("dict --add team --remove team --remove list", "dict: no words would be left"),
        ("dict --add missing", "missing: no such file or folder"),
        ("dict --remove latin1", "latin1: line 2 isn't UTF-8"),
        ("dict --add misread", "misread: line 2 has a CR or NUL in a word"),
        ("dict --remove misread", "misread: line 2 has a CR or NUL in a word"),
        ("dict --add cut", "cut: this is a packed dictionary, not a word list"),
        ("dict --add dict", "dict: this is a packed dictionary, not a word list"),
        ("cut --add mine", "cut: this dictionary is damaged"),
        ("list --add mine", "list: this isn't a packed dictionary"),
        ("missing --add mine", "missing: no such file or folder"),
      ] {
        expect run_command("update {arguments} -o {out}") == refusal(message)
      }
    )
  })
}

test "update overwrites none of my lists, even an empty one, nor any other text" with scenarios {
  (option, name) = (each("--add", "--remove"), each("mine", "empty"))
  with_own_lists(() => expect_no_file_changes(() => {
    expect run_command("update dict -o ./{name} {option} team {option} {name}")
      == refusal("./{name}: the dictionary would overwrite the word list")
    expect run_command("update dict -o list {option} {name}")
      == refusal("list: this isn't a packed dictionary, so it won't be replaced")
  }))
}

test "whatever fails in an update, the dictionary is the old one or the new one" with scenarios {
  with_tool(() => check_all_or_nothing("update dict -o dict --add other", reads: ["words dict"]))
}

test "two updates of one dictionary keep each other's changes" with scenarios {
  with_own_lists(
    () => check_concurrent(
      "update dict -o dict --add mine",
      each(
        "update dict -o ./dict --remove banned",
        "update dict -o fresh --add team",
        "words dict",
      ),
    )
  )
}

test "an update doesn't undo a pack that runs meanwhile" with scenarios {
  // A pack that comes just as the update is writing gives way, and says so.
  with_own_lists(() => {
    check_concurrent("update dict -o dict --add mine", "pack team -o dict", busy: ["it's busy"])
  })
}
