// The command line, and the claims on files that cover the whole program. The commands are in
// commands/, and no other module reads or writes a file.

import cli
import file_changes { Snapshot }
import io
import ./checker
import ./commands/checking { check }
import ./commands/inputs { Lists, with_dictionary }
import ./commands/outcome { reporting }
import ./commands/overwriting { is_replaceable }
import ./commands/saving { pack, update }
import ./commands/showing { print_endings, print_words }

// Only `pack` and `update` save anything, and their own claims say what. It's saved in one step.
claim never uses files except [files.read, io.save, Snapshot.replace_if_unchanged]
claim never uses files except [files.read, pack, update]

// It's only saved where nothing else would be lost.
claim before io.save(path, _, _) { is_replaceable(path) returned true }
claim before Snapshot.replace_if_unchanged(_, path, _, _) { is_replaceable(path) returned true }

// A spelling checker that packs a word list as stems and shared sets of endings.
type Command =
  | pack(list: cli.FileOrDash, Pack)  // pack a list that has one word on each line
  // add words to a dictionary or remove some, and pack it again
  | update(dictionary: cli.File, Pack, Lists)
  // report the unknown words in some files, or in standard input
  | check(dictionary: cli.File, files: List<cli.FileOrDash>, checker.Options, Lists)
  | words(dictionary: cli.File)    // print every word that a dictionary accepts
  | endings(dictionary: cli.File)  // print the sets of endings that a dictionary has learned

data Pack {
  out: cli.File,  // where to save the dictionary
}

Command is cli.Cli
Pack is cli.Cli { out as "-o --out DICTIONARY" }

fn run(command: Command) -> u8 {
  match command {
    :pack(list, options) => pack(list, options.out)
    :update(file, options, lists) => update(file, options.out, lists)
    :check(file, documents, options, lists) => check(file, documents, options, lists)
    :words(file) => with_dictionary(file, print_words)
    :endings(file) => with_dictionary(file, print_endings)
  }
}

fn main() -> u8 {
  command = cli.read<Command>("stemspell") catch e { return cli.report(e) }
  reporting(() => run(command))
}
