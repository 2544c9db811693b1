// These tests run the real main on a simulated machine.
import server/scenarios { CommandResult, check_all_or_nothing, check_concurrent, run_command }
import server/scenarios { main_host, read_file_bytes, write_file }
import ./packing
import ./word_list

const verbs = """
  jump
  jumped
  jumping
  jumps
  talk
  talked
  talking
  talks
  walk
  walked
  walking
  walks

  """

const usual_list = "go\ngoes\n" + verbs + "went\n"

// The list in README.md's first example.
const small_list =
  "walk\nwalks\nwalked\nwalking\ntalk\ntalks\ntalked\ntalking\nsing\nsings\nsinging\n"

// Runs a test's commands on a machine that has this text in "list", the dictionary that it packs
// into in "dict", and one word in "other".
fn with_packed(list: Str, scene: fn()) {
  scenarios.run(main, autostart: false, files: [("list", list), ("other", "a\n")], () => {
    expect run_command("pack list -o dict").exit_code == 0
    scene()
  })
}

fn with_tool(scene: fn()) { with_packed(usual_list, scene) }

// Checks a document that has unknown words, and returns the lines of the report.
fn report(options: Str, document: Str) -> List<Text> {
  checked = run_command("check dict {options}", input: document)
  lines = checked.stdout.lines().map(line => "{line}")
  expect checked == CommandResult { exit_code: 1, stdout: lines.join("\n") + "\n" }
  lines
}

fn expect_no_file_changes(scene: fn()) {
  before = main_host().edit_disk(disk => copy disk.files)
  scene()
  expect main_host().edit_disk(disk => copy disk.files) == before
}

fn refusal(message: Str) -> CommandResult {
  CommandResult { exit_code: 2, stderr: "stemspell: {message}\n" }
}

// An earlier version packed words that have a CR or a NUL.
fn packed_by_earlier_version(text: Str) -> List<u8> {
  words = text.lines().map(line => word_list.word_on(line)).filter(word => word != "")
  packing.pack(Set.of(words.map(word => "{word}")).keys().sorted().map(word => word[..]))
}

test "a packed list gives back its words" with scenarios {
  with_tool(() => {
    expect run_command("words dict").stdout.lines().sorted() == usual_list.lines().sorted()
    expect run_command("pack - -o small", input: "b\na\nb\n")
      == CommandResult { stderr: "packed 2 words from 6 bytes into 16\n" }
    expect run_command("words small") == CommandResult { stdout: "a\nb\n" }
  })
}

test "a word is accepted after a byte order mark or before a wide space" with scenarios {
  with_tool(() => {
    joined = "\u{feff}walk\u{a0}\n" + "\u{feff}talk\n\u{3000}go\n"
    expect run_command("pack - -o joined", input: joined).exit_code == 0
    expect run_command("check joined", input: "walk talk go") == CommandResult {}
    expect run_command("check dict --lines", input: joined) == CommandResult {}
  })
}

// Each of Unicode's spaces that doesn't end a line, and the byte order mark.
const paddings = (
  " \t\u{b}\u{c}\r\u{85}\u{a0}\u{1680}\u{2000}\u{2001}\u{2002}\u{2003}\u{2004}"
    + "\u{2005}\u{2006}\u{2007}\u{2008}\u{2009}\u{200a}\u{2028}\u{2029}\u{202f}\u{205f}\u{3000}"
    + "\u{feff}"
).char_list()

fn padding(picks: [u8]) -> Text {
  picks.map(pick => "{paddings[Int(pick) % paddings.size]}").join("")
}

test "no spaces around a word count, in a list or with --lines" (before: List<u8>, after: List<u8>)
    with scenarios {
  (left, right) = (padding(before), padding(after))
  word = each("a", "¡à\u{a0}la!")
  text = "\n{left}{word}{right}\n{right}\n"
  with_tool(() => {
    expect run_command("pack - -o padded", input: text).exit_code == 0
    expect run_command("words padded").stdout == "{word}\n"
    expect run_command("check padded --lines", input: text) == CommandResult {}
    expect run_command("check dict --lines", input: text).stdout
      == "-:2:{before.size + 1}: {word}\n"
  })
}

test "a list is packed only if it has a word, and otherwise no file changes" (lines: List<List<u8>>)
    with scenarios {
  blank = lines.map(picks => padding(picks)).join("\n")
  (source, out) = (each("-", "blank"), each("dict", "fresh"))
  with_tool(() => {
    write_file("blank", blank)
    expect_no_file_changes(() => {
      expect run_command("pack {source} -o {out}", input: blank)
        == refusal("{source}: the list has no words")
    })

    expect run_command("pack - -o {out}", input: "{blank}a{blank}").exit_code == 0
    expect run_command("words {out}") == CommandResult { stdout: "a\n" }
  })
}

test "endings shows what was learned" with scenarios {
  with_tool(() => {
    expect run_command("endings dict")
      == CommandResult { stdout: "1: - -ed -ing -s (3 stems: jump, talk, walk)\n" }
  })
}

test "endings prints no control characters" with scenarios {
  with_tool(() => {
    odd = verbs.replace("ing", "\u{1b}[2J").replace("jump", "ju\rmp")
    write_file("odd", packed_by_earlier_version(odd))
    expect run_command("endings odd").stdout
      == "1: - -\u{fffd}[2J -ed -s (3 stems: ju\u{fffd}mp, talk, walk)\n"
  })
}

test "check prints each unknown word's position, and exits with 1" with scenarios {
  with_tool(() => {
    expect run_command("check dict", input: "go, walk!\n") == CommandResult {}
    expect run_command("check dict", input: "\u{feff}run\r\n\r\nwalk éé swim")
      == CommandResult { exit_code: 1, stdout: "-:1:1: run\n-:3:6: éé\n-:3:9: swim\n" }
    expect run_command("check dict other - list", input: "\nb")
      == CommandResult { exit_code: 1, stdout: "other:1:1: a\n-:2:1: b\n" }
  })
}

test "check offers a few corrections" with scenarios {
  with_tool(() => {
    expect run_command("check dict", input: "wlaked goed alks").stdout
      == "-:1:1: wlaked -> walked\n-:1:8: goed -> goes\n-:1:13: alks -> talks, walks\n"
    expect run_command("check dict -n 1", input: "alks").stdout == "-:1:1: alks -> talks\n"
    expect run_command("check dict -n 0", input: "alks").stdout == "-:1:1: alks\n"
    expect run_command("check dict -n -1").exit_code == 2
  })
}

test "a repeated slip is reported each time, with the same corrections" with scenarios {
  with_tool(() => {
    expect run_command("check dict", input: "alks og\nog alks").stdout
      == "-:1:1: alks -> talks, walks\n-:1:6: og -> go\n-:2:1: og -> go\n-:2:4: alks -> talks, walks\n"
  })
}

test "capitals are only allowed with --prose, and only then do corrections follow them"
    with scenarios {
  with_tool(() => {
    text = "Walk, JUMP, tALK. Wnet Alk"
    expect run_command("check dict", input: text).stdout
      == "-:1:1: Walk -> walk, talk\n-:1:7: JUMP\n-:1:13: tALK\n-:1:19: Wnet\n-:1:24: Alk\n"
    expect run_command("check dict --prose", input: text).stdout
      == "-:1:13: tALK\n-:1:19: Wnet -> Went\n-:1:24: Alk -> Talk, Walk\n"
  })
}

// These words have capitals in various places.
const cased_list = (
  "receive Paris iPhone NASA walk talk balk Falk ox polish Polish polio été мир"
    + " doesn't McDonald straße 'tis 2nd"
).replace(" ", "\n")

test "with --prose, corrections are written in my capitals" with scenarios {
  with_packed(cased_list, () => {
    expect report("--prose", "Recieve RECIEVE recieve Receive\nPARSI Parsi paris\n") == [
      "-:1:1: Recieve -> Receive",
      "-:1:9: RECIEVE -> RECEIVE",
      "-:1:17: recieve -> receive",
      "-:2:1: PARSI -> PARIS",
      "-:2:7: Parsi -> Paris",
      "-:2:13: paris -> Paris",
    ]

    expect report("--prose -n 1", "WAlk waLk X X2 Iphone NASa NASSA\n") == [
      "-:1:1: WAlk -> Walk",
      "-:1:6: waLk -> walk",
      "-:1:11: X -> Ox",
      "-:1:13: X2",
      "-:1:16: Iphone -> iPhone",
      "-:1:23: NASa -> NASA",
      "-:1:28: NASSA -> NASA",
    ]

    expect report("", "Receive Recieve Walk Polis\n") == [
      "-:1:1: Receive -> receive",
      "-:1:9: Recieve",
      "-:1:17: Walk -> walk, Falk, balk, talk",
      "-:1:22: Polis -> Polish",
    ]
  })
}

test "corrections get my capitals in other alphabets too, and despite curls and invisible marks"
    with scenarios {
  with_packed(cased_list, () => {
    expect report("--prose", "Étè ÉTÈ МРИ Мри\nDOSN’T RE\u{ad}CIEVE X\u{2060}O\n") == [
      "-:1:1: Étè -> Été",
      "-:1:5: ÉTÈ -> ÉTÉ",
      "-:1:9: МРИ -> МИР",
      "-:1:13: Мри -> Мир",
      "-:2:1: DOSN’T -> DOESN'T",
      "-:2:8: RE\u{ad}CIEVE -> RECEIVE",
      "-:2:17: X\u{2060}O -> OX",
    ]

    expect report("--prose --lines", "\u{ad}Wlak\n") == ["-:1:1: \u{ad}Wlak -> Walk"]
  })
}

test "corrections that come out alike are shown once, and the next moves up" with scenarios {
  with_packed(cased_list, () => {
    expect report("--prose -n 2", "Polis POLIS olish\nAlk ALK\n") == [
      "-:1:1: Polis -> Polish, Polio",
      "-:1:7: POLIS -> POLISH, POLIO",
      "-:1:13: olish -> Polish, polish",
      "-:2:1: Alk -> Falk, Balk",
      "-:2:5: ALK -> FALK, BALK",
    ]
  })
}

test "my own lists go by their spelling, whatever capitals a correction gets" with scenarios {
  with_packed(cased_list, () => {
    write_file("mine", "e-mail\nice cream\n")
    write_file("banned", "Polish\nFalk\ntalk\n")
    text = "E-mial\n ICE CRAEM\nIce craem\nPolsih\nAlk\n"
    expect report("--prose --lines --add mine --remove banned", text) == [
      "-:1:1: E-mial -> E-mail",
      "-:2:2: ICE CRAEM -> ICE CREAM",
      "-:3:1: Ice craem -> Ice cream",
      "-:4:1: Polsih -> Polish",
      "-:5:1: Alk -> Balk, Walk",
    ]
  })
}

test "a correction stays as listed if it would be reported in my capitals" with scenarios {
  command = "--prose {each("", "--lines")}"
  with_packed(cased_list, () => {
    expect report(command, "MCDONALD\nIPHONE\nSTRASE\nTis\nNd\n") == [
      "-:1:1: MCDONALD -> McDonald",
      "-:2:1: IPHONE -> iPhone",
      "-:3:1: STRASE -> straße",
      "-:4:1: Tis -> 'tis",
      "-:5:1: Nd -> 2nd",
    ]

    // Here other words let those capitals pass.
    write_file("mine", "strasse\n'Tis\n")
    expect report("{command} --add mine", "STRASE\nTis\n")
      == ["-:1:1: STRASE -> STRASSE", "-:2:1: Tis -> 'Tis"]
  })
}

// One of these words has a soft hyphen, and some have other marks at their ends.
const typeset_list =
  "care\nfull\ncareful\ndictionary\nit's\nwalk\n  C#\u{a0}\n#tag\nco\u{ad}op\nx\u{200c}\n"

test "a listed word is packed whole, with the marks at its ends" with scenarios {
  with_packed(typeset_list, () => {
    expect report("", "C# #tag x\u{200c} walk\nC tag x\n")
      == ["-:2:1: C -> C#", "-:2:3: tag -> #tag", "-:2:7: x -> x\u{200c}"]
  })
}

test "an invisible mark doesn't cut a word, which is matched marks and all" with scenarios {
  with_packed(typeset_list, () => {
    text = "care\u{ad}ful co\u{ad}op coop \u{200e}walk\u{ad} care\u{2060}full\n"
    expect report("", text) == [
      "-:1:1: care\u{ad}ful -> careful",
      "-:1:16: coop -> co\u{ad}op",
      "-:1:28: care\u{2060}full",
    ]

    // A direction mark is printed as a control character is.
    expect report("", "wa\u{200e}lk wa\u{200f}lk")
      == ["-:1:1: wa\u{fffd}lk -> walk", "-:1:7: wa\u{fffd}lk -> walk"]
  })
}

test "with --prose, a word may stand for itself without its invisible marks" with scenarios {
  with_packed(typeset_list, () => {
    expect report("--prose", "Dic\u{ad}tion\u{ad}ary care\u{ad}full wla\u{2060}k\n")
      == ["-:1:14: care\u{ad}full -> careful", "-:1:24: wla\u{2060}k -> walk"]
    text = "It\u{ad}’\u{200e}s CARE\u{200f}\u{ad}FUL Co\u{ad}op\n\u{ad}wlak\u{ad}, full\n"
    expect report("--prose", text) == ["-:2:2: wlak -> walk"]
    expect report("--prose --lines", "\u{200e}Care\u{ad}ful\n care\u{ad}full\n")
      == ["-:2:2: care\u{ad}full -> careful"]
  })
}

test "--lines asks about whole lines, and prints no control characters" with scenarios {
  with_tool(() => {
    expect run_command("check dict list --lines") == CommandResult {}
    expect run_command("check dict --lines", input: "go go\n\n  walk.\n42\u{1b}\n go \n").stdout
      == "-:1:1: go go\n-:3:3: walk. -> walk, walks\n-:4:1: 42\u{fffd}\n"
  })
}

test "check goes on after a file that it can't read, and exits with 2" with scenarios {
  with_tool(() => {
    write_file("latin1", ['b', '\n', 0xe9, '\n'])
    expect run_command("check dict missing latin1 other") == CommandResult {
      exit_code: 2,
      stdout: "latin1:1:1: b\nother:1:1: a\n",
      stderr: "stemspell: missing: no such file or folder\nstemspell: latin1: line 2 isn't UTF-8\n",
    }
  })
}

test "a pack that's refused changes nothing" with scenarios {
  with_tool(() => {
    write_file("latin1", ['a', '\n', 0xe9])
    expect_no_file_changes(() => {
      expect run_command("pack list -o ./list")
        == refusal("./list: the dictionary would overwrite the word list")
      expect run_command("pack missing -o dict") == refusal("missing: no such file or folder")
      expect run_command("pack latin1 -o dict") == refusal("latin1: line 2 isn't UTF-8")
    })
  })
}

test "a list with no words is refused" with scenarios {
  with_tool(() => {
    write_file("blank", "\u{feff}\n \t\r\n\u{a0}\n")
    expect_no_file_changes(() => {
      expect run_command("pack - -o dict", input: "") == refusal("-: the list has no words")
      expect run_command("pack blank -o fresh") == refusal("blank: the list has no words")
    })
  })
}

test "an empty dictionary that an earlier version packed still opens" with scenarios {
  with_tool(() => {
    write_file("empty", concat(["STEM", [1, 0, 0x2c, 0x35, 0xd8, 0x3b]]))
    expect run_command("words empty") == CommandResult {}
    expect run_command("endings empty").exit_code == 0
    expect run_command("check empty", input: "a")
      == CommandResult { exit_code: 1, stdout: "-:1:1: a\n" }
  })
}

test "a list that comes through a pipe isn't overwritten" with scenarios {
  with_tool(() => expect_no_file_changes(() => {
    expect run_command("pack - -o list", input: usual_list)
      == refusal("list: this isn't a packed dictionary, so it won't be replaced")
  }))
}

test "pack never replaces someone's text, wherever its words come from" (rest: List<u8>)
    with scenarios {
  // A list needn't be UTF-8 before it's piped in, and its first word may be the dictionary's mark.
  kept = concat([each("a", "\n", "STEM\n", "STEM\t", "STEMS"), rest])
  source = each("-", "other")
  with_tool(() => {
    write_file("mine", kept)
    expect_no_file_changes(() => {
      expect run_command("pack {source} -o mine", input: "a\n").exit_code == 2
    })
  })
}

test "pack replaces an empty file, and a dictionary that's damaged or of another version"
    with scenarios {
  with_tool(() => {
    whole = read_file_bytes("dict") else panic("it was packed")
    write_file("dict", each([], whole, copy whole[..5], concat(["STEM", [2], whole[5..]])))
    expect run_command("pack other -o dict").exit_code == 0
    expect run_command("words dict") == CommandResult { stdout: "a\n" }
  })
}

test "a file that isn't a whole dictionary is refused" with scenarios {
  with_tool(() => {
    expect run_command("words list") == refusal("list: this isn't a packed dictionary")
    write_file("cut", (read_file_bytes("dict") else panic("it was packed"))[..20])
    expect run_command("words cut") == refusal("cut: this dictionary is damaged")
  })
}

test "whatever fails, the dictionary is the old one or the new one" with scenarios {
  with_tool(() => check_all_or_nothing("pack other -o dict", reads: ["words dict"]))
}

test "a reader never sees half of a dictionary" with scenarios {
  with_tool(() => check_concurrent("pack other -o dict", each("words dict", "pack list -o dict")))
}

// The dictionary's words, and then the lists of my own that go with it.
const base_list = "walk\nwalks\nwalked\nwalking\ntalk\ntalks\ntalked\ntalking\ncolor\ncolour\ncolours\nthe\npolish\nPolish\n"

const own_files = [
  ("mine", "stalk\r\n e-mail \n\ncolour\nwalk\n"),
  ("team", "C++\nbalk\ncafé\nstalk\n"),
  ("banned", "colour\ntalked\npolish\nabsent\n"),
  ("empty", ""),
]

const own_lists = "--remove banned --add mine --add team"
const own_text = "stalk stalks e-mail C++ colour talks talked\nalk cafe colouur\n"
const own_reports = """
  -:1:7: stalks -> stalk, talks
  -:1:25: colour -> colours, color
  -:1:38: talked -> walked
  -:2:1: alk -> balk, talk
  -:2:5: cafe -> café
  -:2:10: colouur

  """

// Runs a test's commands on a machine that has a dictionary, and some lists of my own.
fn with_own_lists(scene: fn()) {
  with_packed(base_list, () => {
    for (name, text) in own_files { write_file(name, text) }
    scene()
  })
}

test "check accepts the words that I add, less those that I remove, in any order" with scenarios {
  lists = each(own_lists, "--add team --remove empty --add mine --remove banned --add banned")
  with_own_lists(() => expect_no_file_changes(() => {
    expect run_command("check dict {lists} -n 2", input: own_text)
      == CommandResult { exit_code: 1, stdout: own_reports }
  }))
}

test "my own words count with --prose and with --lines" with scenarios {
  with_own_lists(() => {
    text = "STALK E-mail Polish polish\nColour tallked twalked\n"
    expect run_command(
      "check dict --prose -n 1 --add mine --add empty --remove banned",
      input: text,
    )
      == CommandResult {
        exit_code: 1,
        stdout: "-:1:21: polish -> Polish\n-:2:1: Colour -> Colours\n-:2:8: tallked\n"
          + "-:2:16: twalked -> walked\n",
      }

    expect run_command("check dict --lines {own_lists}", input: "C++\ne-mial\ntalked\n").stdout
      == "-:2:1: e-mial -> e-mail\n-:3:1: talked -> walked\n"
  })
}

test "with every word removed, every word is reported" with scenarios {
  with_own_lists(() => {
    expect run_command("check dict --remove list", input: "walk")
      == CommandResult { exit_code: 1, stdout: "-:1:1: walk\n" }
  })
}

test "a bad list is named, and nothing is checked" with scenarios {
  command = "check dict --add mine {each("--add", "--remove")}"
  with_own_lists(() => {
    write_file("latin1", ['a', '\n', 0xe9])
    write_file("newer", concat(["STEM", [2]]))
    expect run_command("{command} missing other") == refusal("missing: no such file or folder")
    expect run_command("{command} latin1 other") == refusal("latin1: line 2 isn't UTF-8")
    for name in ["dict", "newer"] {
      expect run_command("{command} {name}", input: "wlak\n")
        == refusal("{name}: this is a packed dictionary, not a word list")
    }

    from_input = run_command("{command} - other", input: "a\n")
    expect from_input.exit_code == 2 and from_input.stdout == ""
  })
}

test "a list of mine may begin with the word STEM" with scenarios {
  with_own_lists(() => {
    write_file("mine", each("STEM", "STEM\n", "STEM\t\n"))
    expect run_command("check dict --add mine", input: "STEM") == CommandResult {}
  })
}

test "--unknown prints one list for all of the files, whatever -n is" with scenarios {
  command = "check dict --unknown {each("", "-n 0", "-n 1")}"
  with_tool(() => expect_no_file_changes(() => {
    expect run_command("{command} other - other", input: "wlak Go a\nzoo, walk zoo")
      == CommandResult { exit_code: 1, stdout: "a\nzoo\nGo\nwlak\n" }
    expect run_command("{command} other list") == CommandResult { exit_code: 1, stdout: "a\n" }
    expect run_command(command, input: "go, walk!\n") == CommandResult {}
  }))
}

test "--unknown replaces no character" with scenarios {
  with_tool(() => {
    expect run_command("check dict --unknown", input: "x\u{200e}y").stdout == "x\u{200e}y\n"
    expect run_command("check dict --unknown --lines", input: " a\rb\u{1b}\t42 \r\ngo\n").stdout
      == "a\rb\u{1b}\t42\n"
  })
}

test "--unknown still prints what it found when a document fails" with scenarios {
  latin1: List<u8> = ['b', '\n', 0xe9, '\n', 'c']
  with_tool(() => {
    write_file("latin1", latin1)
    expect run_command("check dict --unknown missing latin1 other") == CommandResult {
      exit_code: 2,
      stdout: "a\nb\n",
      stderr: "stemspell: missing: no such file or folder\nstemspell: latin1: line 2 isn't UTF-8\n",
    }

    expect run_command("check dict --unknown", input: latin1)
      == CommandResult { ..refusal("-: line 2 isn't UTF-8"), stdout: "b\n" }
  })
}

// Pieces that matter in finding a word, in --prose, or in reading a list.
const scraps = "go|Go|GO|a|A|Σ|İ|1|'|’|-|+|—|\u{ad}|\u{200e}|\u{200d}|\u{301}|\u{feff}|\u{a0}"
  + "|\u{85}|\u{1b}|\r| | |\n|\n"

fn scrawl(picks: [u8]) -> Text {
  pieces = scraps.split('|').list()
  picks.map(pick => pieces[Int(pick) % pieces.size]).join("")
}

fn has_cr_in_word(line: Str) -> Bool { word_list.word_on(line).has('\r') }

// Leaves out the lines for which a list would be refused.
fn usable(text: Str) -> Text {
  text.split('\n').filter(line => not has_cr_in_word(line)).join("\n")
}

test "once I add what --unknown printed, nothing is reported" (picks: List<u8>) with scenarios {
  command = "check dict text --add mine {each("", "--prose")} {each("", "--lines")}"
  with_tool(() => {
    write_file("text", scrawl(picks))
    write_file("mine", "a-a\nA+\n")
    found = run_command("{command} --unknown")
    expect found.exit_code == run_command(command).exit_code
    write_file("found", found.stdout)
    printed = found.stdout.lines()
    at = printed.find_where(has_cr_in_word) else {
      expect run_command("{command} --add found") == CommandResult {}
      return
    }

    // With --lines, a word may have a CR. It can't be added, but the others can.
    expect run_command("{command} --add found")
      == refusal("found: line {at + 1} has a CR or NUL in a word")
    write_file("found", usable(found.stdout))
    expect run_command("{command} --add found --unknown").stdout.lines()
      == printed.filter(has_cr_in_word)
  })
}

test "--unknown --prose prints only the plainest spelling, and heeds my lists" with scenarios {
  with_own_lists(() => {
    write_file("a", "Stet STET Stet zebra The Ada\nzebra stet Stalk\n")
    write_file("b", "colour zebra ADA x\u{200e}y colour apple\n")
    expect run_command("check dict --unknown --prose {own_lists} a missing b") == CommandResult {
      ..refusal("missing: no such file or folder"),
      stdout: "zebra\ncolour\nAda\napple\nstet\nx\u{200e}y\n",
    }
  })
}

test "update saves the accepted words, just as pack would" with scenarios {
  out = each("dict", "fresh", "./dict")
  with_own_lists(() => {
    expect run_command("update dict -o {out} {own_lists}")
      == CommandResult { stderr: "added 5, removed 3, total 16\n" }
    expect run_command("check {out} -n 2", input: own_text)
      == CommandResult { exit_code: 1, stdout: own_reports }

    words = "walk walks walked walking talk talks talking color colours the Polish"
      + " stalk e-mail C++ balk café"
    expect run_command("pack - -o packed", input: words.replace(" ", "\n")).exit_code == 0
    expect read_file_bytes(out.trim_prefix("./")) == read_file_bytes("packed")
  })
}

test "an update that changes no word gives the same file" with scenarios {
  lists = each("", "--add list --remove empty", "--add team --remove team")
  with_own_lists(() => {
    expect run_command("update dict -o fresh {lists}")
      == CommandResult { stderr: "added 0, removed 0, total 14\n" }
    expect read_file_bytes("fresh") == read_file_bytes("dict")
  })
}

test "update counts in plain digits, and learns the sets afresh" with scenarios {
  with_tool(() => {
    write_file("mine", List.filled_by(1000, n => "{n}\n{n}th\n").join(""))
    expect run_command("update dict -o dict --add mine --remove list").stderr
      == "added 2000, removed 15, total 2000\n"
    expect run_command("pack mine -o packed").exit_code == 0
    expect read_file_bytes("dict") == read_file_bytes("packed")
  })
}

test "update keeps the words of an earlier version, even with a last space, a CR or a NUL"
    with scenarios {
  with_tool(() => {
    for words in [List<Str>(), ["b\u{a0}"], ["b\0", "c\rd"]] {
      write_file("dict", packing.pack(words))
      expect run_command("update dict -o dict --add other").exit_code == 0
      expect run_command("words dict").stdout.lines() == ["a"] + words
    }
  })
}

test "an update that's refused creates and replaces nothing" with scenarios {
  out = each("dict", "fresh")
  with_own_lists(() => {
    write_file("latin1", ['a', '\n', 0xe9])
    write_file("misread", "a\nb\rc\n")
    write_file("cut", (read_file_bytes("dict") else panic("it was packed"))[..20])
    expect_no_file_changes(
      () => for (arguments, message) in [
        ("dict --remove list", "dict: no words would be left"),
        ("dict --add team --remove team --remove list", "dict: no words would be left"),
        ("dict --add missing", "missing: no such file or folder"),
        ("dict --remove latin1", "latin1: line 2 isn't UTF-8"),
        ("dict --add misread", "misread: line 2 has a CR or NUL in a word"),
        ("dict --remove misread", "misread: line 2 has a CR or NUL in a word"),
        ("dict --add cut", "cut: this is a packed dictionary, not a word list"),
        ("dict --add dict", "dict: this is a packed dictionary, not a word list"),
        ("cut --add mine", "cut: this dictionary is damaged"),
        ("list --add mine", "list: this isn't a packed dictionary"),
        ("missing --add mine", "missing: no such file or folder"),
      ] {
        expect run_command("update {arguments} -o {out}") == refusal(message)
      }
    )
  })
}

test "update overwrites none of my lists, even an empty one, nor any other text" with scenarios {
  (option, name) = (each("--add", "--remove"), each("mine", "empty"))
  with_own_lists(() => expect_no_file_changes(() => {
    expect run_command("update dict -o ./{name} {option} team {option} {name}")
      == refusal("./{name}: the dictionary would overwrite the word list")
    expect run_command("update dict -o list {option} {name}")
      == refusal("list: this isn't a packed dictionary, so it won't be replaced")
  }))
}

test "checking with my lists gives what checking after the update gives" (
  packed: List<u8>,
  added: List<u8>,
  removed: List<u8>,
) with scenarios {
  options = each("", "--prose", "--lines", "--unknown --prose")
  (theirs, mine, banned) = (scrawl(packed), scrawl(added), scrawl(removed) + "\ngo\n")
  with_tool(() => {
    write_file("mine", usable(mine))
    write_file("banned", usable(banned))
    write_file("text", "{theirs}\n{mine}\n{banned}")
    write_file("dict", packed_by_earlier_version("go\ngoes\n{theirs}"))
    before = run_command("check dict text {options} --add mine --remove banned")
    expect run_command("update dict -o dict --add mine --remove banned").exit_code == 0
    expect run_command("check dict text {options}") == before
  })
}

test "whatever fails in an update, the dictionary is the old one or the new one" with scenarios {
  with_tool(() => check_all_or_nothing("update dict -o dict --add other", reads: ["words dict"]))
}

test "two updates of one dictionary keep each other's changes" with scenarios {
  with_own_lists(
    () => check_concurrent(
      "update dict -o dict --add mine",
      each(
        "update dict -o ./dict --remove banned",
        "update dict -o fresh --add team",
        "words dict",
      ),
    )
  )
}

test "an update doesn't undo a pack that runs meanwhile" with scenarios {
  // A pack that comes just as the update is writing gives way, and says so.
  with_own_lists(() => {
    check_concurrent("update dict -o dict --add mine", "pack team -o dict", busy: ["it's busy"])
  })
}

test "pack refuses a dictionary as its list, even one that's UTF-8" with scenarios {
  (source, out) = (each("-", "old"), each("dict", "fresh"))
  words = "walk walks walked walking talk talks talked talking sing sings singing"
  with_tool(() => {
    expect run_command("pack - -o old", input: words.replace(" ", "\n")).exit_code == 0
    packed = read_file_bytes("old") else panic("it was packed")
    expect packed.utf8() is not none
    expect_no_file_changes(() => {
      expect run_command("pack {source} -o {out}", input: packed)
        == refusal("{source}: this is a packed dictionary, not a word list")
    })
  })
}

test "a list with only CRs between its words, or in UTF-16, is refused" with scenarios {
  with_tool(() => {
    write_file("wide", "w\0a\0l\0k\0\n\0t\0a\0l\0k\0\n\0")
    write_file("old", "walk\rtalk\r")
    expect_no_file_changes(() => {
      expect run_command("pack - -o dict", input: "sing\r\n\nwalk\rtalk\r")
        == refusal("-: line 3 has a CR or NUL in a word")
      for name in ["wide", "old"] {
        refused = refusal("{name}: line 1 has a CR or NUL in a word")
        expect run_command("pack {name} -o dict") == refused
        expect run_command("check dict --remove {name}", input: "walk wlak\n") == refused
      }
    })
  })
}

// Names and Greek words, with some stray CRs.
const heading_list =
  "walk\r\n\rtalk\r\r\nParis\nApril\napis\nLondon\nMcDonald\nπρος\nμέσα\nοδός\nμας\n"

test "CRs around a list's words are ignored" with scenarios {
  with_packed(heading_list, () => {
    expect run_command("pack list -o dict").stderr.starts_with("packed 11 words")
  })
}

test "a name is offered when I mistype its start" with scenarios {
  with_packed(heading_list, () => {
    expect report("--prose", "APRIS OPARIS Apris apris\nOLNDON Ol\u{ad}ndon MCDONALD\n") == [
      "-:1:1: APRIS -> PARIS, APIS, APRIL",
      "-:1:7: OPARIS -> PARIS",
      "-:1:14: Apris -> Paris, Apis, April",
      "-:1:20: apris -> apis",
      "-:2:1: OLNDON -> LONDON",
      "-:2:8: Ol\u{ad}ndon -> London",
      "-:2:16: MCDONALD -> McDonald",
    ]

    write_file("mine", "Bob's\nNew york\nİzmir\n")
    write_file("banned", "Paris\n")
    text = "Obb’s\nEnw york\nIzmri\nApris\nCmDonald\n"
    expect report("--prose --lines --add mine --remove banned", text) == [
      "-:1:1: Obb’s -> Bob's",
      "-:2:1: Enw york -> New york",
      "-:3:1: Izmri -> İzmir",
      "-:4:1: Apris -> Apis, April",
      "-:5:1: CmDonald",
    ]
  })
}

test "a Greek word in capitals is corrected, wherever the slip puts its sigma" with scenarios {
  with_packed(heading_list, () => {
    expect report("--prose", "ΠΡΣΟ ΠΡΟΣΑ ΠΡΟΣ ΟΔΣΌ\nΜΈΑΣ ΜΈΣ\n") == [
      "-:1:1: ΠΡΣΟ -> ΠΡΟΣ",
      "-:1:6: ΠΡΟΣΑ -> ΠΡΟΣ",
      "-:1:17: ΟΔΣΌ -> ΟΔΌΣ",
      "-:2:1: ΜΈΑΣ -> ΜΈΣΑ, ΜΑΣ",
      "-:2:6: ΜΈΣ -> ΜΈΣΑ, ΜΑΣ",
    ]

    write_file("mine", "σ'ένας\n")
    write_file("banned", "μέσα\n")
    expect report("--prose --lines --add mine --remove banned", "ΠΡ\u{ad}ΣΟ\nΣ’ΈΝΣΑ\nΜΈΣ\n")
      == ["-:1:1: ΠΡ\u{ad}ΣΟ -> ΠΡΟΣ", "-:2:1: Σ’ΈΝΣΑ -> Σ'ΈΝΑΣ", "-:3:1: ΜΈΣ -> ΜΑΣ"]
  })
}

test "a stem that lacks one of a set's endings is stored without that set" with scenarios {
  with_packed(small_list, () => {
    expect run_command("pack list -o dict")
      == CommandResult { stderr: "packed 11 words from 71 bytes into 47\n" }
    expect run_command("endings dict")
      == CommandResult { stdout: "1: - -ed -ing -s (2 stems: talk, walk)\n" }
    words = "sing singing sings talk talked talking talks walk walked walking walks "
    expect run_command("words dict") == CommandResult { stdout: words.replace(" ", "\n") }
  })
}

test "pack keeps my notes, and check refuses a dictionary that's cut short" with scenarios {
  with_packed(small_list, () => {
    write_file("notes", "my own text\n")
    write_file("cut", "STEM\u{1}\u{1}\u{4}\0\u{2}ed\u{3}ing\u{1}s\u{4}sing\0")
    expect_no_file_changes(() => {
      expect run_command("pack list -o notes")
        == refusal("notes: this isn't a packed dictionary, so it won't be replaced")
      expect run_command("check cut", input: "wlak\n") == refusal("cut: this dictionary is damaged")
    })
  })
}

test "my own words are ranked as corrections, and may have punctuation" with scenarios {
  with_packed(small_list, () => {
    write_file("mine", "Ton\nbon\nnot\non\ntan\nto\ntno\ntoe\ntorn\ntonn\ne-mail\nBose–Einstein\n")
    text = "ton 42 (Bose–Einstein), walk—e-mail\ne-mail/walk singed\n"
    expect run_command("check dict --add mine -n 9", input: text) == CommandResult {
      exit_code: 1,
      stdout: "-:1:1: ton -> Ton, tno, tonn, torn, to, on, tan, toe, bon\n"
        + "-:2:1: e\n-:2:3: mail\n-:2:13: singed\n",
    }
  })
}

test "--lines corrects a control character, and reports a number" with scenarios {
  with_packed(small_list, () => {
    expect run_command("check dict --lines", input: "  wal\u{1b}k\r\n\n42\n")
      == CommandResult { exit_code: 1, stdout: "-:1:3: wal\u{fffd}k -> walk\n-:3:1: 42\n" }
  })
}

test "one capital isn't a heading, and one with no small form is followed but not forgiven"
    with scenarios {
  with_packed(small_list, () => {
    write_file("odd", "ας\nℂat\n")
    expect run_command("check dict --prose --add odd", input: "Σ ΣΣ ℂalk ℂALK ℂAT\n")
      == CommandResult {
        exit_code: 1,
        stdout: "-:1:1: Σ\n-:1:3: ΣΣ -> ΑΣ\n-:1:6: ℂalk -> Talk, Walk\n-:1:11: ℂALK -> TALK, WALK\n"
          + "-:1:16: ℂAT\n",
      }
  })
}
