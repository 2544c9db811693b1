// The command line. Only this module and those in commands/ read or write files.

import cli
import file_changes { Snapshot }
import io
import ./checker
import ./commands/checking { check }
import ./commands/inputs { Lists, read_changes, refuse_shared_pipes, with_dictionary, with_list }
import ./commands/outcome { BadFile, reporting, success }
import ./commands/showing { print_endings, print_words }
import ./dictionary
import ./header
import ./packing
import ./vocabulary { Changes, Vocabulary }
import ./word_list

// Only `pack` and `update` save anything, and their own claims say what. It's saved in one step.
claim never uses files except [files.read, io.save, Snapshot.replace_if_unchanged]
claim never uses files except [files.read, pack, update]

// It's only saved where nothing else would be lost.
claim before io.save(path, _, _) { is_replaceable(path) returned true }
claim before Snapshot.replace_if_unchanged(_, path, _, _) { is_replaceable(path) returned true }

// A spelling checker that packs a word list as stems and shared sets of endings.
type Command =
  | pack(list: cli.FileOrDash, Pack)  // pack a list that has one word on each line
  // add words to a dictionary or remove some, and pack it again
  | update(dictionary: cli.File, Pack, Lists)
  // report the unknown words in some files, or in standard input
  | check(dictionary: cli.File, files: List<cli.FileOrDash>, checker.Options, Lists)
  | words(dictionary: cli.File)    // print every word that a dictionary accepts
  | endings(dictionary: cli.File)  // print the sets of endings that a dictionary has learned

data Pack {
  out: cli.File,  // where to save the dictionary
}

Command is cli.Cli
Pack is cli.Cli { out as "-o --out DICTIONARY" }

fn overwrites_list(out: cli.File) -> BadFile {
  BadFile { name: out.text(), problem: "the dictionary would overwrite the word list" }
}

// Refuses a list that's the output file too, even if it comes by `< file`.
fn open_list(list: cli.FileOrDash, out: cli.File) -> io.Reader {
  clash = overwrites_list(out)
  if list.path() is some(path) {
    if io.is_same_file(path, out.path()) { fail clash }
    return io.reader(path)
  }

  file = io.open_stdin() else return io.stdin()
  if io.stat(out.path()) is some(target) and target.is_same_file(file.stat()) { fail clash }
  file.into_reader()
}

// What a save would overwrite. There's nothing to lose in an empty file or a device.
type Contents = nothing | dictionary | other

fn contents_at(path: Path) -> Contents {
  target = io.stat(path) else return :nothing
  if target.kind != :file or target.size == 0 { return :nothing }
  start = io.open(path).read_exact(0, header.size) else return :other
  if header.begins(start) { :dictionary } else { :other }
}

// A pipe hides which file a list came from, so any file that isn't a dictionary could be the list.
fn is_replaceable(path: Path) -> Bool { contents_at(path) != :other }

fn replaceable_path(out: cli.File) -> Path {
  claim if succeeds { is_replaceable(result) returned true }

  path = out.path()
  if not is_replaceable(path) {
    problem = "this isn't a packed dictionary, so it won't be replaced"
    fail BadFile { name: out.text(), problem }
  }

  path
}

fn pack(list: cli.FileOrDash, out: cli.File) -> u8 {
  // All that's saved is a dictionary of just the words that were read, and only if there were some.
  claim before io.save(_, saved, _) {
    any io.Reader.read_all(_, _) returned text {
      word_list.parse(text) returns words
        and not words.is_empty()
        and packing.accepts_just(saved, words)
    }
  }

  claim never uses files except [files.read, io.save]

  // The dictionary may be going to /dev/stdout, where anything printed would damage it.
  claim never uses Stdout

  with_list(open_list(list, out), list.text(), (words, list_size) => {
    if words.is_empty() {
      fail BadFile { name: list.text(), problem: "the list has no words" }
    }

    file = packing.pack(words)
    io.save(replaceable_path(out), file)
    io.print_error(
      "packed {words.size.with_noun("word", "words")} from {list_size} bytes into {file.size}"
    )
  })

  success
}

// Returns what the file holds now, if it's a dictionary.
fn snapshot_dictionary(path: Path) -> Snapshot? {
  if contents_at(path) == :dictionary { file_changes.snapshot(path) } else { none }
}

// The file accepts the words of the dictionary that was read, with just these changes, and has
// some.
spec fn is_updated(saved: [u8], changes: Changes) -> Bool {
  any io.read(_, _) returned source {
    dictionary.open(source) returns before
      and dictionary.open(saved) returns after
      and (every text: [u8] {
        after.accepts(text) == vocabulary.is_accepted(before, changes, text)
      })
      and any text: [u8] { after.accepts(text) }
  }
}

fn save_updated(source: cli.File, out: cli.File, changes: Changes) -> u8 {
  proved require not changes.added.has("")
  claim before io.save(_, saved, _) { is_updated(saved, changes) }
  claim before Snapshot.replace_if_unchanged(_, _, saved, _) { is_updated(saved, changes) }
  claim never uses files except [files.read, io.save, Snapshot.replace_if_unchanged]

  // OUT may be the source, so this has to come before that's read.
  seen = snapshot_dictionary(out.path())
  with_dictionary(source, packed => {
    accepted = Vocabulary(packed, changes)
    words = accepted.words()
    if words.is_empty() {
      fail BadFile { name: source.text(), problem: "no words would be left" }
    }

    file = packing.pack_texts(words)
    prove dictionary.open(file) returns after and after.accepts(words[0])
    prove dictionary.open(file) returns after and every text: [u8] {
      after.accepts(text) == vocabulary.is_accepted(packed, changes, text)
    }

    path = replaceable_path(out)
    if seen is some(before) { before.replace_if_unchanged(path, file) } else { io.save(path, file) }
    io.print_error(
      "added {accepted.count_gained()}, removed {accepted.count_lost()}, total {words.size}"
    )

    success
  })
}

fn update(source: cli.File, out: cli.File, lists: Lists) -> u8 {
  claim never uses files except [files.read, save_updated]
  claim never uses Stdout

  refuse_shared_pipes(source, lists, documents: [])
  changes = read_changes(lists)
  for list in lists.add + lists.remove {
    if io.is_same_file(list.path(), out.path()) { fail overwrites_list(out) }
  }

  // If another run replaces OUT meanwhile, this one starts over, so as not to undo its work.
  loop {
    return save_updated(source, out, changes) catch io.Error { reason: :changed, .. } { continue }
  }
}

fn run(command: Command) -> u8 {
  match command {
    :pack(list, options) => pack(list, options.out)
    :update(file, options, lists) => update(file, options.out, lists)
    :check(file, documents, options, lists) => check(file, documents, options, lists)
    :words(file) => with_dictionary(file, print_words)
    :endings(file) => with_dictionary(file, print_endings)
  }
}

fn main() -> u8 {
  command = cli.read<Command>("stemspell") catch e { return cli.report(e) }
  reporting(() => run(command))
}
