// The command line. Only this module reads or writes files.

import cli
import io
import system
import ./dictionary { Dictionary }
import ./overview
import ./packing
import ./word_list

// A spelling checker that packs a word list as stems and shared sets of endings.
type Command =
  | pack(list: cli.FileOrDash, Pack)  // pack a list that has one word on each line
  | words(dictionary: cli.File)       // print every word that a dictionary accepts
  | endings(dictionary: cli.File)     // print the sets of endings that a dictionary has learned

data Pack {
  out: cli.File,  // where to save the dictionary
}

Command is cli.Cli
Pack is cli.Cli { out as "-o --out DICTIONARY" }

// The exit codes.
const success: u8 = 0
const trouble: u8 = 2

// Something is wrong with a file that the user named.
data BadFile { name: Text, problem: Text }

fn pack(list: cli.FileOrDash, out: cli.File) -> u8 {
  if list.path() is some(path) and io.is_same_file(path, out.path()) {
    fail BadFile { name: out.text(), problem: "the dictionary would overwrite the word list" }
  }

  text = io.reader_or_stdin(list.path()).read_all()
  words = word_list.parse(text) catch e { fail BadFile { name: list.text(), problem: "{e}" } }
  file = packing.pack(words)
  io.save(out.path(), file)
  Console.print(
    "packed {words.size.with_noun("word", "words")} from {text.size} bytes into {file.size}"
  )

  success
}

fn with_dictionary<E>(file: cli.File, use: fn(Dictionary) -> u8 fails E) -> u8 {
  bytes = io.read(file.path())
  opened = dictionary.open(bytes) catch e {
    fail BadFile { name: file.text(), problem: "{e.message}" }
  }

  use(opened)
}

fn print_words(packed: Dictionary) -> u8 {
  io.with_stdout(add => packed.each_stem(entry => {
    for ending in packed.sets[entry.set] {
      add(entry.stem)
      add(ending)
      add("\n")
    }
  }))

  success
}

fn print_endings(packed: Dictionary) -> u8 {
  io.write_stdout(overview.describe_sets(packed))
  success
}

fn run(command: Command) -> u8 {
  match command {
    :pack(list, options) => pack(list, options.out)
    :words(file) => with_dictionary(file, print_words)
    :endings(file) => with_dictionary(file, print_endings)
  }
}

fn report(message: Str) -> u8 {
  io.report(trouble, "stemspell: {system.unquoted_line(message)}")
}

fn main() -> u8 {
  command = cli.read<Command>("stemspell") catch e { return cli.report(e) }
  run(command) catch e {
    match e {
      BadFile(bad) => report("{bad.name}: {bad.problem}")
      io.Error(failure) => report("{failure.unquoted()}")
    }
  }
}
