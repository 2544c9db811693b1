// The list that `check --unknown` prints.

import server/scenarios { CommandResult, run_command, write_file }
import ../main { expect_no_file_changes, refusal, with_tool }
import ./own_words { own_lists, with_own_lists }
import ./scrawls { has_cr_in_word, scrawl, usable }

test "--unknown prints one list for all of the files, whatever -n is" with scenarios {
  command = "check dict --unknown {each("", "-n 0", "-n 1")}"
  with_tool(() => expect_no_file_changes(() => {
    expect run_command("{command} other - other", input: "wlak Go a\nzoo, walk zoo")
      == CommandResult { exit_code: 1, stdout: "a\nzoo\nGo\nwlak\n" }
    expect run_command("{command} other list") == CommandResult { exit_code: 1, stdout: "a\n" }
    expect run_command(command, input: "go, walk!\n") == CommandResult {}
  }))
}

test "--unknown replaces no character" with scenarios {
  with_tool(() => {
    expect run_command("check dict --unknown", input: "x\u{200e}y").stdout == "x\u{200e}y\n"
    expect run_command("check dict --unknown --lines", input: " a\rb\u{1b}\t42 \r\ngo\n").stdout
      == "a\rb\u{1b}\t42\n"
  })
}

test "--unknown still prints what it found when a document fails" with scenarios {
  latin1: List<u8> = ['b', '\n', 0xe9, '\n', 'c']
  with_tool(() => {
    write_file("latin1", latin1)
    expect run_command("check dict --unknown missing latin1 other") == CommandResult {
      exit_code: 2,
      stdout: "a\nb\n",
      stderr: "stemspell: missing: no such file or folder\nstemspell: latin1: line 2 isn't UTF-8\n",
    }

    expect run_command("check dict --unknown", input: latin1)
      == CommandResult { ..refusal("-: line 2 isn't UTF-8"), stdout: "b\n" }
  })
}

test "once I add what --unknown printed, nothing is reported" (picks: List<u8>) with scenarios {
  command = "check dict text --add mine {each("", "--prose")} {each("", "--lines")}"
  with_tool(() => {
    write_file("text", scrawl(picks))
    write_file("mine", "a-a\nA+\n")
    found = run_command("{command} --unknown")
    expect found.exit_code == run_command(command).exit_code
    write_file("found", found.stdout)
    printed = found.stdout.lines()
    at = printed.find_where(has_cr_in_word) else {
      expect run_command("{command} --add found") == CommandResult {}
      return
    }

    // With --lines, a word may have a CR. It can't be added, but the others can.
    expect run_command("{command} --add found")
      == refusal("found: line {at + 1} has a CR or NUL in a word")
    write_file("found", usable(found.stdout))
    expect run_command("{command} --add found --unknown").stdout.lines()
      == printed.filter(has_cr_in_word)
  })
}

test "--unknown --prose prints only the plainest spelling, and heeds my lists" with scenarios {
  with_own_lists(() => {
    write_file("a", "Stet STET Stet zebra The Ada\nzebra stet Stalk\n")
    write_file("b", "colour zebra ADA x\u{200e}y colour apple\n")
    expect run_command("check dict --unknown --prose {own_lists} a missing b") == CommandResult {
      ..refusal("missing: no such file or folder"),
      stdout: "zebra\ncolour\nAda\napple\nstet\nx\u{200e}y\n",
    }
  })
}
