// Capitals in a document, and in its corrections.

import server/scenarios { CommandResult, run_command, write_file }
import ../main { report, small_list, with_packed, with_tool }

test "capitals are only allowed with --prose, and only then do corrections follow them"
    with scenarios {
  with_tool(() => {
    text = "Walk, JUMP, tALK. Wnet Alk"
    expect run_command("check dict", input: text).stdout
      == "-:1:1: Walk -> walk, talk\n-:1:7: JUMP\n-:1:13: tALK\n-:1:19: Wnet\n-:1:24: Alk\n"
    expect run_command("check dict --prose", input: text).stdout
      == "-:1:13: tALK\n-:1:19: Wnet -> Went\n-:1:24: Alk -> Talk, Walk\n"
  })
}

// These words have capitals in various places.
const cased_list = (
  "receive Paris iPhone NASA walk talk balk Falk ox polish Polish polio été мир"
    + " doesn't McDonald straße 'tis 2nd"
).replace(" ", "\n")

test "with --prose, corrections are written in my capitals" with scenarios {
  with_packed(cased_list, () => {
    expect report("--prose", "Recieve RECIEVE recieve Receive\nPARSI Parsi paris\n") == [
      "-:1:1: Recieve -> Receive",
      "-:1:9: RECIEVE -> RECEIVE",
      "-:1:17: recieve -> receive",
      "-:2:1: PARSI -> PARIS",
      "-:2:7: Parsi -> Paris",
      "-:2:13: paris -> Paris",
    ]

    expect report("--prose -n 1", "WAlk waLk X X2 Iphone NASa NASSA\n") == [
      "-:1:1: WAlk -> Walk",
      "-:1:6: waLk -> walk",
      "-:1:11: X -> Ox",
      "-:1:13: X2",
      "-:1:16: Iphone -> iPhone",
      "-:1:23: NASa -> NASA",
      "-:1:28: NASSA -> NASA",
    ]

    expect report("", "Receive Recieve Walk Polis\n") == [
      "-:1:1: Receive -> receive",
      "-:1:9: Recieve",
      "-:1:17: Walk -> walk, Falk, balk, talk",
      "-:1:22: Polis -> Polish",
    ]
  })
}

test "corrections get my capitals in other alphabets too, and despite curls and invisible marks"
    with scenarios {
  with_packed(cased_list, () => {
    expect report("--prose", "Étè ÉTÈ МРИ Мри\nDOSN’T RE\u{ad}CIEVE X\u{2060}O\n") == [
      "-:1:1: Étè -> Été",
      "-:1:5: ÉTÈ -> ÉTÉ",
      "-:1:9: МРИ -> МИР",
      "-:1:13: Мри -> Мир",
      "-:2:1: DOSN’T -> DOESN'T",
      "-:2:8: RE\u{ad}CIEVE -> RECEIVE",
      "-:2:17: X\u{2060}O -> OX",
    ]

    expect report("--prose --lines", "\u{ad}Wlak\n") == ["-:1:1: \u{ad}Wlak -> Walk"]
  })
}

test "corrections that come out alike are shown once, and the next moves up" with scenarios {
  with_packed(cased_list, () => {
    expect report("--prose -n 2", "Polis POLIS olish\nAlk ALK\n") == [
      "-:1:1: Polis -> Polish, Polio",
      "-:1:7: POLIS -> POLISH, POLIO",
      "-:1:13: olish -> Polish, polish",
      "-:2:1: Alk -> Falk, Balk",
      "-:2:5: ALK -> FALK, BALK",
    ]
  })
}

test "my own lists go by their spelling, whatever capitals a correction gets" with scenarios {
  with_packed(cased_list, () => {
    write_file("mine", "e-mail\nice cream\n")
    write_file("banned", "Polish\nFalk\ntalk\n")
    text = "E-mial\n ICE CRAEM\nIce craem\nPolsih\nAlk\n"
    expect report("--prose --lines --add mine --remove banned", text) == [
      "-:1:1: E-mial -> E-mail",
      "-:2:2: ICE CRAEM -> ICE CREAM",
      "-:3:1: Ice craem -> Ice cream",
      "-:4:1: Polsih -> Polish",
      "-:5:1: Alk -> Balk, Walk",
    ]
  })
}

test "a correction stays as listed if it would be reported in my capitals" with scenarios {
  command = "--prose {each("", "--lines")}"
  with_packed(cased_list, () => {
    expect report(command, "MCDONALD\nIPHONE\nSTRASE\nTis\nNd\n") == [
      "-:1:1: MCDONALD -> McDonald",
      "-:2:1: IPHONE -> iPhone",
      "-:3:1: STRASE -> straße",
      "-:4:1: Tis -> 'tis",
      "-:5:1: Nd -> 2nd",
    ]

    // Here other words let those capitals pass.
    write_file("mine", "strasse\n'Tis\n")
    expect report("{command} --add mine", "STRASE\nTis\n")
      == ["-:1:1: STRASE -> STRASSE", "-:2:1: Tis -> 'Tis"]
  })
}

// Names and Greek words, with some stray CRs.
pub const heading_list =
  "walk\r\n\rtalk\r\r\nParis\nApril\napis\nLondon\nMcDonald\nπρος\nμέσα\nοδός\nμας\n"

test "a name is offered when I mistype its start" with scenarios {
  with_packed(heading_list, () => {
    expect report("--prose", "APRIS OPARIS Apris apris\nOLNDON Ol\u{ad}ndon MCDONALD\n") == [
      "-:1:1: APRIS -> PARIS, APIS, APRIL",
      "-:1:7: OPARIS -> PARIS",
      "-:1:14: Apris -> Paris, Apis, April",
      "-:1:20: apris -> apis",
      "-:2:1: OLNDON -> LONDON",
      "-:2:8: Ol\u{ad}ndon -> London",
      "-:2:16: MCDONALD -> McDonald",
    ]

    write_file("mine", "Bob's\nNew york\nİzmir\n")
    write_file("banned", "Paris\n")
    text = "Obb’s\nEnw york\nIzmri\nApris\nCmDonald\n"
    expect report("--prose --lines --add mine --remove banned", text) == [
      "-:1:1: Obb’s -> Bob's",
      "-:2:1: Enw york -> New york",
      "-:3:1: Izmri -> İzmir",
      "-:4:1: Apris -> Apis, April",
      "-:5:1: CmDonald",
    ]
  })
}

test "a Greek word in capitals is corrected, wherever the slip puts its sigma" with scenarios {
  with_packed(heading_list, () => {
    expect report("--prose", "ΠΡΣΟ ΠΡΟΣΑ ΠΡΟΣ ΟΔΣΌ\nΜΈΑΣ ΜΈΣ\n") == [
      "-:1:1: ΠΡΣΟ -> ΠΡΟΣ",
      "-:1:6: ΠΡΟΣΑ -> ΠΡΟΣ",
      "-:1:17: ΟΔΣΌ -> ΟΔΌΣ",
      "-:2:1: ΜΈΑΣ -> ΜΈΣΑ, ΜΑΣ",
      "-:2:6: ΜΈΣ -> ΜΈΣΑ, ΜΑΣ",
    ]

    write_file("mine", "σ'ένας\n")
    write_file("banned", "μέσα\n")
    expect report("--prose --lines --add mine --remove banned", "ΠΡ\u{ad}ΣΟ\nΣ’ΈΝΣΑ\nΜΈΣ\n")
      == ["-:1:1: ΠΡ\u{ad}ΣΟ -> ΠΡΟΣ", "-:2:1: Σ’ΈΝΣΑ -> Σ'ΈΝΑΣ", "-:3:1: ΜΈΣ -> ΜΑΣ"]
  })
}

test "one capital isn't a heading, and one with no small form is followed but not forgiven"
    with scenarios {
  with_packed(small_list, () => {
    write_file("odd", "ας\nℂat\n")
    expect run_command("check dict --prose --add odd", input: "Σ ΣΣ ℂalk ℂALK ℂAT\n")
      == CommandResult {
        exit_code: 1,
        stdout: "-:1:1: Σ\n-:1:3: ΣΣ -> ΑΣ\n-:1:6: ℂalk -> Talk, Walk\n-:1:11: ℂALK -> TALK, WALK\n"
          + "-:1:16: ℂAT\n",
      }
  })
}
