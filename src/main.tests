// The setup for the tests in end_to_end/, which run the real main on a simulated machine.

import server/scenarios { CommandResult, main_host, run_command }
import ./packing
import ./word_list

pub const verbs = """
  jump
  jumped
  jumping
  jumps
  talk
  talked
  talking
  talks
  walk
  walked
  walking
  walks

  """

pub const usual_list = "go\ngoes\n" + verbs + "went\n"

// The list in README.md's first example.
pub const small_list =
  "walk\nwalks\nwalked\nwalking\ntalk\ntalks\ntalked\ntalking\nsing\nsings\nsinging\n"

// Runs a test's commands on a machine that has this text in "list", the dictionary that it packs
// into in "dict", and one word in "other".
pub fn with_packed(list: Str, scene: fn()) {
  scenarios.run(main, autostart: false, files: [("list", list), ("other", "a\n")], () => {
    expect run_command("pack list -o dict").exit_code == 0
    scene()
  })
}

pub fn with_tool(scene: fn()) { with_packed(usual_list, scene) }

// Checks a document that has unknown words, and returns the lines of the report.
pub fn report(options: Str, document: Str) -> List<Text> {
  checked = run_command("check dict {options}", input: document)
  lines = checked.stdout.lines().map(line => "{line}")
  expect checked == CommandResult { exit_code: 1, stdout: lines.join("\n") + "\n" }
  lines
}

pub fn expect_no_file_changes(scene: fn()) {
  before = main_host().edit_disk(disk => copy disk.files)
  scene()
  expect main_host().edit_disk(disk => copy disk.files) == before
}

pub fn refusal(message: Str) -> CommandResult {
  CommandResult { exit_code: 2, stderr: "stemspell: {message}\n" }
}

// An earlier version packed words that have a CR or a NUL.
pub fn packed_by_earlier_version(text: Str) -> List<u8> {
  words = text.lines().map(line => word_list.word_on(line)).filter(word => word != "")
  packing.pack(Set.of(words.map(word => "{word}")).keys().sorted().map(word => word[..]))
}
