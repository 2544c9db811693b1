// Keeps a save from overwriting a list, or any other file that isn't a dictionary.

import cli
import file_changes { Snapshot }
import io
import ../header
import ./outcome { BadFile }

fn overwrites_list(out: cli.File) -> BadFile {
  BadFile { name: out.text(), problem: "the dictionary would overwrite the word list" }
}

// Refuses a list that's the output file too, even if it comes by `< file`.
pub fn open_list(list: cli.FileOrDash, out: cli.File) -> io.Reader {
  clash = overwrites_list(out)
  if list.path() is some(path) {
    if io.is_same_file(path, out.path()) { fail clash }
    return io.reader(path)
  }

  file = io.open_stdin() else return io.stdin()
  if io.stat(out.path()) is some(target) and target.is_same_file(file.stat()) { fail clash }
  file.into_reader()
}

pub fn refuse_overwriting(lists: [cli.File], out: cli.File) {
  for list in lists {
    if io.is_same_file(list.path(), out.path()) { fail overwrites_list(out) }
  }
}

// What a save would overwrite. There's nothing to lose in an empty file or a device.
type Contents = nothing | dictionary | other

fn contents_at(path: Path) -> Contents {
  target = io.stat(path) else return :nothing
  if target.kind != :file or target.size == 0 { return :nothing }
  start = io.open(path).read_exact(0, header.size) else return :other
  if header.begins(start) { :dictionary } else { :other }
}

// A pipe hides which file a list came from, so any file that isn't a dictionary could be the list.
pub fn is_replaceable(path: Path) -> Bool { contents_at(path) != :other }

pub fn replaceable_path(out: cli.File) -> Path {
  claim if succeeds { is_replaceable(result) returned true }

  path = out.path()
  if not is_replaceable(path) {
    problem = "this isn't a packed dictionary, so it won't be replaced"
    fail BadFile { name: out.text(), problem }
  }

  path
}

// Returns what the file holds now, if it's a dictionary.
pub fn snapshot_dictionary(path: Path) -> Snapshot? {
  if contents_at(path) == :dictionary { file_changes.snapshot(path) } else { none }
}
