// Checking with --add and --remove.

import server/scenarios { CommandResult, run_command, write_file }
import ../main { expect_no_file_changes, small_list, with_packed }

// The dictionary's words, and then the lists of my own that go with it.
const base_list = "walk\nwalks\nwalked\nwalking\ntalk\ntalks\ntalked\ntalking\ncolor\ncolour\ncolours\nthe\npolish\nPolish\n"

const own_files = [
  ("mine", "stalk\r\n e-mail \n\ncolour\nwalk\n"),
  ("team", "C++\nbalk\ncafé\nstalk\n"),
  ("banned", "colour\ntalked\npolish\nabsent\n"),
  ("empty", ""),
]

pub const own_lists = "--remove banned --add mine --add team"

pub const own_text = "stalk stalks e-mail C++ colour talks talked\nalk cafe colouur\n"

pub const own_reports = """
  -:1:7: stalks -> stalk, talks
  -:1:25: colour -> colours, color
  -:1:38: talked -> walked
  -:2:1: alk -> balk, talk
  -:2:5: cafe -> café
  -:2:10: colouur

  """

// Runs a test's commands on a machine that has a dictionary, and some lists of my own.
pub fn with_own_lists(scene: fn()) {
  with_packed(base_list, () => {
    for (name, text) in own_files { write_file(name, text) }
    scene()
  })
}

test "check accepts the words that I add, less those that I remove, in any order" with scenarios {
  lists = each(own_lists, "--add team --remove empty --add mine --remove banned --add banned")
  with_own_lists(() => expect_no_file_changes(() => {
    expect run_command("check dict {lists} -n 2", input: own_text)
      == CommandResult { exit_code: 1, stdout: own_reports }
  }))
}

test "my own words count with --prose and with --lines" with scenarios {
  with_own_lists(() => {
    text = "STALK E-mail Polish polish\nColour tallked twalked\n"
    expect run_command(
      "check dict --prose -n 1 --add mine --add empty --remove banned",
      input: text,
    )
      == CommandResult {
        exit_code: 1,
        stdout: "-:1:21: polish -> Polish\n-:2:1: Colour -> Colours\n-:2:8: tallked\n"
          + "-:2:16: twalked -> walked\n",
      }

    expect run_command("check dict --lines {own_lists}", input: "C++\ne-mial\ntalked\n").stdout
      == "-:2:1: e-mial -> e-mail\n-:3:1: talked -> walked\n"
  })
}

test "my own words are ranked as corrections, and may have punctuation" with scenarios {
  with_packed(small_list, () => {
    write_file("mine", "Ton\nbon\nnot\non\ntan\nto\ntno\ntoe\ntorn\ntonn\ne-mail\nBose–Einstein\n")
    text = "ton 42 (Bose–Einstein), walk—e-mail\ne-mail/walk singed\n"
    expect run_command("check dict --add mine -n 9", input: text) == CommandResult {
      exit_code: 1,
      stdout: "-:1:1: ton -> Ton, tno, tonn, torn, to, on, tan, toe, bon\n"
        + "-:2:1: e\n-:2:3: mail\n-:2:13: singed\n",
    }
  })
}

test "with every word removed, every word is reported" with scenarios {
  with_own_lists(() => {
    expect run_command("check dict --remove list", input: "walk")
      == CommandResult { exit_code: 1, stdout: "-:1:1: walk\n" }
  })
}
