// The reports and exit codes of `check`.

import server/scenarios { CommandResult, run_command, write_file }
import ../main { small_list, with_packed, with_tool }

test "check prints each unknown word's position, and exits with 1" with scenarios {
  with_tool(() => {
    expect run_command("check dict", input: "go, walk!\n") == CommandResult {}
    expect run_command("check dict", input: "\u{feff}run\r\n\r\nwalk éé swim")
      == CommandResult { exit_code: 1, stdout: "-:1:1: run\n-:3:6: éé\n-:3:9: swim\n" }
    expect run_command("check dict other - list", input: "\nb")
      == CommandResult { exit_code: 1, stdout: "other:1:1: a\n-:2:1: b\n" }
  })
}

test "check offers a few corrections" with scenarios {
  with_tool(() => {
    expect run_command("check dict", input: "wlaked goed alks").stdout
      == "-:1:1: wlaked -> walked\n-:1:8: goed -> goes\n-:1:13: alks -> talks, walks\n"
    expect run_command("check dict -n 1", input: "alks").stdout == "-:1:1: alks -> talks\n"
    expect run_command("check dict -n 0", input: "alks").stdout == "-:1:1: alks\n"
    expect run_command("check dict -n -1").exit_code == 2
  })
}

test "a repeated slip is reported each time, with the same corrections" with scenarios {
  with_tool(() => {
    expect run_command("check dict", input: "alks og\nog alks").stdout
      == "-:1:1: alks -> talks, walks\n-:1:6: og -> go\n-:2:1: og -> go\n-:2:4: alks -> talks, walks\n"
  })
}

test "--lines asks about whole lines, and prints no control characters" with scenarios {
  with_tool(() => {
    expect run_command("check dict list --lines") == CommandResult {}
    expect run_command("check dict --lines", input: "go go\n\n  walk.\n42\u{1b}\n go \n").stdout
      == "-:1:1: go go\n-:3:3: walk. -> walk, walks\n-:4:1: 42\u{fffd}\n"
  })
}

test "--lines corrects a control character, and reports a number" with scenarios {
  with_packed(small_list, () => {
    expect run_command("check dict --lines", input: "  wal\u{1b}k\r\n\n42\n")
      == CommandResult { exit_code: 1, stdout: "-:1:3: wal\u{fffd}k -> walk\n-:3:1: 42\n" }
  })
}

test "check goes on after a file that it can't read, and exits with 2" with scenarios {
  with_tool(() => {
    write_file("latin1", ['b', '\n', 0xe9, '\n'])
    expect run_command("check dict missing latin1 other") == CommandResult {
      exit_code: 2,
      stdout: "latin1:1:1: b\nother:1:1: a\n",
      stderr: "stemspell: missing: no such file or folder\nstemspell: latin1: line 2 isn't UTF-8\n",
    }
  })
}
