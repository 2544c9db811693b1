// Reads the dictionary and the lists that a command names.

import cli
import io
import ../dictionary { Dictionary }
import ../vocabulary { Changes }
import ../word_list
import ./outcome { BadFile }

// The user's own word lists.
pub data Lists {
  add: List<cli.File>,     // accept this list's words too
  remove: List<cli.File>,  // accept none of this list's words
}

pub Lists is cli.Cli { add as "--add LIST", remove as "--remove LIST" }

pub fn with_dictionary<E>(file: cli.File, use: fn(Dictionary) -> u8 fails E) -> u8 {
  bytes = io.read(file.path())
  opened = dictionary.open(bytes) catch e {
    fail BadFile { name: file.text(), problem: "{e.message}" }
  }

  use(opened)
}

// Reads a list, and unless it's refused, calls `use` with its words and its size in bytes.
pub inline fn with_list<E>(take input: io.Reader, name: Str, use: fn([Str], Size) fails E) {
  text = input.read_all()
  words = word_list.parse(text) catch e { fail BadFile { name, problem: "{e}" } }
  use(words, text.size)
}

// Returns the words of all these lists.
fn read_lists(lists: [cli.File]) -> Set<Text> {
  claim if succeeds { not result.has("") }

  var words = Set<Text>()
  for list in lists {
    with_list(io.reader(list.path()), list.text(), (listed, _) => {
      for word in listed { words.add(word) }
    })
  }

  words
}

pub fn read_changes(lists: Lists) -> Changes {
  Changes { added: read_lists(lists.add), removed: read_lists(lists.remove) }
}

// Returns the pipe that a path leads to, if any. A path that can't be looked up can't be read
// either, and is reported when its turn comes.
fn pipe_at(path: Path) -> io.Stat? {
  target = try (io.stat(path) catch _ { return none })
  if target.kind == :pipe { target } else { none }
}

// Reading a pipe uses it up, so whatever came next from the same one would seem to be empty. This
// opens nothing, since a named pipe could wait forever for a second writer.
pub fn refuse_shared_pipes(source: cli.File, lists: Lists, documents: [Path]) {
  files: List<cli.File> = [source] + lists.add + lists.remove
  for at, file in files {
    pipe = pipe_at(file.path()) else continue
    later = files[at + 1..].map(other => other.path()) + documents
    if later.any(path => pipe_at(path) is some(other) and other.is_same_file(pipe)) {
      fail BadFile { name: file.text(), problem: "this pipe can only be read once" }
    }
  }
}
