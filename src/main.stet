// The command line. Only this module reads or writes files.

import cli
import file_changes { Snapshot }
import io
import printf
import system
import ./checker { Checker }
import ./dictionary { Dictionary }
import ./header
import ./overview
import ./packing
import ./unknown_words
import ./vocabulary { Changes, Vocabulary }
import ./word_list

// Only `pack` and `update` save anything, and their own claims say what. It's saved in one step.
claim never uses files except [files.read, io.save, Snapshot.replace_if_unchanged]
claim never uses files except [files.read, pack, update]

// It's only saved where nothing else would be lost.
claim before io.save(path, _, _) { is_replaceable(path) returned true }
claim before Snapshot.replace_if_unchanged(_, path, _, _) { is_replaceable(path) returned true }

// A spelling checker that packs a word list as stems and shared sets of endings.
type Command =
  | pack(list: cli.FileOrDash, Pack)  // pack a list that has one word on each line
  // add words to a dictionary or remove some, and pack it again
  | update(dictionary: cli.File, Pack, Lists)
  // report the unknown words in some files, or in standard input
  | check(dictionary: cli.File, files: List<cli.FileOrDash>, checker.Options, Lists)
  | words(dictionary: cli.File)    // print every word that a dictionary accepts
  | endings(dictionary: cli.File)  // print the sets of endings that a dictionary has learned

data Pack {
  out: cli.File,  // where to save the dictionary
}

// The user's own word lists.
data Lists {
  add: List<cli.File>,     // accept this list's words too
  remove: List<cli.File>,  // accept none of this list's words
}

Command is cli.Cli
Lists is cli.Cli { add as "--add LIST", remove as "--remove LIST" }
Pack is cli.Cli { out as "-o --out DICTIONARY" }

// The exit codes.
const success: u8 = 0
const found_unknown: u8 = 1
const trouble: u8 = 2

// Something is wrong with a file that the user named.
data BadFile { name: Text, problem: Text }

fn overwrites_list(out: cli.File) -> BadFile {
  BadFile { name: out.text(), problem: "the dictionary would overwrite the word list" }
}

// Refuses a list that's the output file too, even if it comes by `< file`.
fn open_list(list: cli.FileOrDash, out: cli.File) -> io.Reader {
  clash = overwrites_list(out)
  if list.path() is some(path) {
    if io.is_same_file(path, out.path()) { fail clash }
    return io.reader(path)
  }

  file = io.open_stdin() else return io.stdin()
  if io.stat(out.path()) is some(target) and target.is_same_file(file.stat()) { fail clash }
  file.into_reader()
}

// What a save would overwrite. There's nothing to lose in an empty file or a device.
type Contents = nothing | dictionary | other

fn contents_at(path: Path) -> Contents {
  target = io.stat(path) else return :nothing
  if target.kind != :file or target.size == 0 { return :nothing }
  start = io.open(path).read_exact(0, header.size) else return :other
  if header.begins(start) { :dictionary } else { :other }
}

// A pipe hides which file a list came from, so any file that isn't a dictionary could be the list.
fn is_replaceable(path: Path) -> Bool { contents_at(path) != :other }

fn replaceable_path(out: cli.File) -> Path {
  claim if succeeds { is_replaceable(result) returned true }

  path = out.path()
  if not is_replaceable(path) {
    problem = "this isn't a packed dictionary, so it won't be replaced"
    fail BadFile { name: out.text(), problem }
  }

  path
}

fn pack(list: cli.FileOrDash, out: cli.File) -> u8 {
  // All that's saved is a dictionary of just the words that were read, and only if there were some.
  claim before io.save(_, saved, _) {
    any io.Reader.read_all(_, _) returned text {
      word_list.parse(text) returns words
        and not words.is_empty()
        and packing.accepts_just(saved, words)
    }
  }

  claim never uses files except [files.read, io.save]

  // The dictionary may be going to /dev/stdout, where anything printed would damage it.
  claim never uses Stdout

  with_list(open_list(list, out), list.text(), (words, list_size) => {
    if words.is_empty() {
      fail BadFile { name: list.text(), problem: "the list has no words" }
    }

    file = packing.pack(words)
    io.save(replaceable_path(out), file)
    io.print_error(
      "packed {words.size.with_noun("word", "words")} from {list_size} bytes into {file.size}"
    )
  })

  success
}

// Reads a list, and unless it's refused, calls `use` with its words and its size in bytes.
inline fn with_list<E>(take input: io.Reader, name: Str, use: fn([Str], Size) fails E) {
  text = input.read_all()
  words = word_list.parse(text) catch e { fail BadFile { name, problem: "{e}" } }
  use(words, text.size)
}

// Returns the words of all these lists.
fn read_lists(lists: [cli.File]) -> Set<Text> {
  claim if succeeds { not result.has("") }

  var words = Set<Text>()
  for list in lists {
    with_list(io.reader(list.path()), list.text(), (listed, _) => {
      for word in listed { words.add(word) }
    })
  }

  words
}

fn read_changes(lists: Lists) -> Changes {
  Changes { added: read_lists(lists.add), removed: read_lists(lists.remove) }
}

// Returns the pipe that a path leads to, if any. A path that can't be looked up can't be read
// either, and is reported when its turn comes.
fn pipe_at(path: Path) -> io.Stat? {
  target = try (io.stat(path) catch _ { return none })
  if target.kind == :pipe { target } else { none }
}

// Reading a pipe uses it up, so whatever came next from the same one would seem to be empty. This
// opens nothing, since a named pipe could wait forever for a second writer.
fn refuse_shared_pipes(source: cli.File, lists: Lists, documents: [Path]) {
  files: List<cli.File> = [source] + lists.add + lists.remove
  for at, file in files {
    pipe = pipe_at(file.path()) else continue
    later = files[at + 1..].map(other => other.path()) + documents
    if later.any(path => pipe_at(path) is some(other) and other.is_same_file(pipe)) {
      fail BadFile { name: file.text(), problem: "this pipe can only be read once" }
    }
  }
}

// A text to check, which is standard input if it has no path.
data Document { name: Text, path: Path? }

// Naming no file is the same as naming "-".
fn documents_of(files: [cli.FileOrDash]) -> List<Document> {
  if files.is_empty() { return [Document { name: "-", path: none }] }
  files.map(file => Document { name: file.text(), path: file.path() })
}

// Returns a path by which to look the document up, even if it's standard input.
fn Document.location(self) -> Path { @path else "/dev/stdin" }

fn with_dictionary<E>(file: cli.File, use: fn(Dictionary) -> u8 fails E) -> u8 {
  bytes = io.read(file.path())
  opened = dictionary.open(bytes) catch e {
    fail BadFile { name: file.text(), problem: "{e.message}" }
  }

  use(opened)
}

// Returns what the file holds now, if it's a dictionary.
fn snapshot_dictionary(path: Path) -> Snapshot? {
  if contents_at(path) == :dictionary { file_changes.snapshot(path) } else { none }
}

// The file accepts the words of the dictionary that was read, with just these changes, and has
// some.
spec fn is_updated(saved: [u8], changes: Changes) -> Bool {
  any io.read(_, _) returned source {
    dictionary.open(source) returns before
      and dictionary.open(saved) returns after
      and (every text: [u8] {
        after.accepts(text) == vocabulary.is_accepted(before, changes, text)
      })
      and any text: [u8] { after.accepts(text) }
  }
}

fn save_updated(source: cli.File, out: cli.File, changes: Changes) -> u8 {
  proved require not changes.added.has("")
  claim before io.save(_, saved, _) { is_updated(saved, changes) }
  claim before Snapshot.replace_if_unchanged(_, _, saved, _) { is_updated(saved, changes) }
  claim never uses files except [files.read, io.save, Snapshot.replace_if_unchanged]

  // OUT may be the source, so this has to come before that's read.
  seen = snapshot_dictionary(out.path())
  with_dictionary(source, packed => {
    accepted = Vocabulary(packed, changes)
    words = accepted.words()
    if words.is_empty() {
      fail BadFile { name: source.text(), problem: "no words would be left" }
    }

    file = packing.pack_texts(words)
    prove dictionary.open(file) returns after and after.accepts(words[0])
    prove dictionary.open(file) returns after and every text: [u8] {
      after.accepts(text) == vocabulary.is_accepted(packed, changes, text)
    }

    path = replaceable_path(out)
    if seen is some(before) { before.replace_if_unchanged(path, file) } else { io.save(path, file) }
    io.print_error(
      "added {accepted.count_gained()}, removed {accepted.count_lost()}, total {words.size}"
    )

    success
  })
}

fn update(source: cli.File, out: cli.File, lists: Lists) -> u8 {
  claim never uses files except [files.read, save_updated]
  claim never uses Stdout

  refuse_shared_pipes(source, lists, documents: [])
  changes = read_changes(lists)
  for list in lists.add + lists.remove {
    if io.is_same_file(list.path(), out.path()) { fail overwrites_list(out) }
  }

  // If another run replaces OUT meanwhile, this one starts over, so as not to undo its work.
  loop {
    return save_updated(source, out, changes) catch io.Error { reason: :changed, .. } { continue }
  }
}

// Calls `visit` with each line and its number.
fn Document.each_line<E>(self, visit: fn(Str, Int) fails E) {
  var line_number = 0
  io.reader_or_stdin(@path).each_line(bytes => {
    line_number += 1
    line = bytes.utf8() else fail BadFile { name: @name, problem: "line {line_number} isn't UTF-8" }
    visit(line, line_number)
  })
}

// Returns the worst exit code. A file that can't be read doesn't keep the others from being
// checked.
fn each_document(documents: [Document], visit: fn(Document) -> u8 fails BadFile | io.Error) -> u8 {
  var exit_code = success
  for document in documents { exit_code = max(exit_code, reporting(() => visit(document))) }
  exit_code
}

fn print_reports(edit speller: Checker, document: Document) -> u8 {
  var exit_code = success
  io.with_stdout(add => document.each_line((line, line_number) => {
    speller.check_line(line, (word, column, offered) => {
      exit_code = found_unknown
      advice = if offered.is_empty() { "" } else { " -> {offered.join(", ")}" }
      add(printf.replace_control_chars("{document.name}:{line_number}:{column}: {word}{advice}"))
      add("\n")
    })
  }))

  exit_code
}

fn print_unknown(accepted: Vocabulary, options: checker.Options, documents: [Document]) -> u8 {
  var counts = Map<Text, Int>()
  exit_code = each_document(documents, document => {
    document.each_line((line, _) => {
      checker.each_unknown(accepted, options, line, (word, _) => counts.increment(word))
    })

    if counts.is_empty() { success } else { found_unknown }
  })

  // No character is replaced, so that the output can be given to --add.
  io.with_stdout(
    add => for word in unknown_words.ranked(counts, options.prose) {
      add(word)
      add("\n")
    }
  )

  exit_code
}

fn check(source: cli.File, files: [cli.FileOrDash], options: checker.Options, lists: Lists) -> u8 {
  claim never uses files except [files.read]

  documents = documents_of(files)
  refuse_shared_pipes(source, lists, documents.map(document => document.location()))
  with_dictionary(source, packed => {
    accepted = Vocabulary(packed, read_changes(lists))
    if options.unknown { return print_unknown(accepted, options, documents) }
    var speller = Checker(accepted, options)
    each_document(documents, document => print_reports(edit speller, document))
  })
}

fn print_words(packed: Dictionary) -> u8 {
  io.with_stdout(add => packed.each_stem(entry => {
    for ending in packed.sets[entry.set] {
      add(entry.stem)
      add(ending)
      add("\n")
    }
  }))

  success
}

fn print_endings(packed: Dictionary) -> u8 {
  io.write_stdout(overview.describe_sets(packed))
  success
}

fn run(command: Command) -> u8 {
  match command {
    :pack(list, options) => pack(list, options.out)
    :update(file, options, lists) => update(file, options.out, lists)
    :check(file, documents, options, lists) => check(file, documents, options, lists)
    :words(file) => with_dictionary(file, print_words)
    :endings(file) => with_dictionary(file, print_endings)
  }
}

// Returns the work's exit code, or else says why it failed.
fn reporting(work: fn() -> u8 fails BadFile | io.Error) -> u8 {
  work() catch e {
    message = match e {
      BadFile(bad) => "{bad.name}: {bad.problem}"
      io.Error(failure) => "{failure.unquoted()}"
    }

    io.report(trouble, "stemspell: {system.unquoted_line(message)}")
  }
}

fn main() -> u8 {
  command = cli.read<Command>("stemspell") catch e { return cli.report(e) }
  reporting(() => run(command))
}
