// The `check` command, which reads documents and prints their unknown words.

import cli
import io
import printf
import ../checker { Checker }
import ../unknown_words
import ../vocabulary { Vocabulary }
import ./inputs { Lists, read_changes, refuse_shared_pipes, with_dictionary }
import ./outcome { BadFile, found_unknown, reporting, success }

pub fn check(
  source: cli.File,
  files: [cli.FileOrDash],
  options: checker.Options,
  lists: Lists,
) -> u8 {
  claim never uses files except [files.read]

  documents = documents_of(files)
  refuse_shared_pipes(source, lists, documents.map(document => document.location()))
  with_dictionary(source, packed => {
    accepted = Vocabulary(packed, read_changes(lists))
    if options.unknown { return print_unknown(accepted, options, documents) }
    var speller = Checker(accepted, options)
    each_document(documents, document => print_reports(edit speller, document))
  })
}

fn print_reports(edit speller: Checker, document: Document) -> u8 {
  var exit_code = success
  io.with_stdout(add => document.each_line((line, line_number) => {
    speller.check_line(line, (word, column, offered) => {
      exit_code = found_unknown
      advice = if offered.is_empty() { "" } else { " -> {offered.join(", ")}" }
      add(printf.replace_control_chars("{document.name}:{line_number}:{column}: {word}{advice}"))
      add("\n")
    })
  }))

  exit_code
}

fn print_unknown(accepted: Vocabulary, options: checker.Options, documents: [Document]) -> u8 {
  var counts = Map<Text, Int>()
  exit_code = each_document(documents, document => {
    document.each_line((line, _) => {
      checker.each_unknown(accepted, options, line, (word, _) => counts.increment(word))
    })

    if counts.is_empty() { success } else { found_unknown }
  })

  // No character is replaced, so that the output can be given to --add.
  io.with_stdout(
    add => for word in unknown_words.ranked(counts, options.prose) {
      add(word)
      add("\n")
    }
  )

  exit_code
}

// A text to check, which is standard input if it has no path.
data Document { name: Text, path: Path? }

// Naming no file is the same as naming "-".
fn documents_of(files: [cli.FileOrDash]) -> List<Document> {
  if files.is_empty() { return [Document { name: "-", path: none }] }
  files.map(file => Document { name: file.text(), path: file.path() })
}

// Returns a path by which to look the document up, even if it's standard input.
fn Document.location(self) -> Path { @path else "/dev/stdin" }

// Calls `visit` with each line and its number.
fn Document.each_line<E>(self, visit: fn(Str, Int) fails E) {
  var line_number = 0
  io.reader_or_stdin(@path).each_line(bytes => {
    line_number += 1
    line = bytes.utf8() else fail BadFile { name: @name, problem: "line {line_number} isn't UTF-8" }
    visit(line, line_number)
  })
}

// Returns the worst exit code. A file that can't be read doesn't keep the others from being
// checked.
fn each_document(documents: [Document], visit: fn(Document) -> u8 fails BadFile | io.Error) -> u8 {
  var exit_code = success
  for document in documents { exit_code = max(exit_code, reporting(() => visit(document))) }
  exit_code
}
