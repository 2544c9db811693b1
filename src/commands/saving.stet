// The `pack` and `update` commands, which are the only ones that change a file.

import cli
import file_changes { Snapshot }
import io
import ../dictionary
import ../packing
import ../vocabulary { Changes, Vocabulary }
import ../word_list
import ./inputs { Lists, read_changes, refuse_shared_pipes, with_dictionary, with_list }
import ./outcome { BadFile, success }
import ./overwriting { open_list, refuse_overwriting, replaceable_path, snapshot_dictionary }

pub fn pack(list: cli.FileOrDash, out: cli.File) -> u8 {
  // All that's saved is a dictionary of just the words that were read, and only if there were some.
  claim before io.save(_, saved, _) {
    any io.Reader.read_all(_, _) returned text {
      word_list.parse(text) returns words
        and not words.is_empty()
        and packing.accepts_just(saved, words)
    }
  }

  claim never uses files except [files.read, io.save]

  // The dictionary may be going to /dev/stdout, where anything printed would damage it.
  claim never uses Stdout

  with_list(open_list(list, out), list.text(), (words, list_size) => {
    if words.is_empty() {
      fail BadFile { name: list.text(), problem: "the list has no words" }
    }

    file = packing.pack(words)
    io.save(replaceable_path(out), file)
    io.print_error(
      "packed {words.size.with_noun("word", "words")} from {list_size} bytes into {file.size}"
    )
  })

  success
}

pub fn update(source: cli.File, out: cli.File, lists: Lists) -> u8 {
  claim never uses files except [files.read, save_updated]
  claim never uses Stdout

  refuse_shared_pipes(source, lists, documents: [])
  changes = read_changes(lists)
  refuse_overwriting(lists.add + lists.remove, out)

  // If another run replaces OUT meanwhile, this one starts over, so as not to undo its work.
  loop {
    return save_updated(source, out, changes) catch io.Error { reason: :changed, .. } { continue }
  }
}

// The file accepts the words of the dictionary that was read, with just these changes, and has
// some.
spec fn is_updated(saved: [u8], changes: Changes) -> Bool {
  any io.read(_, _) returned source {
    dictionary.open(source) returns before
      and dictionary.open(saved) returns after
      and (every text: [u8] {
        after.accepts(text) == vocabulary.is_accepted(before, changes, text)
      })
      and any text: [u8] { after.accepts(text) }
  }
}

fn save_updated(source: cli.File, out: cli.File, changes: Changes) -> u8 {
  proved require not changes.added.has("")
  claim before io.save(_, saved, _) { is_updated(saved, changes) }
  claim before Snapshot.replace_if_unchanged(_, _, saved, _) { is_updated(saved, changes) }
  claim never uses files except [files.read, io.save, Snapshot.replace_if_unchanged]

  // OUT may be the source, so this has to come before that's read.
  seen = snapshot_dictionary(out.path())
  with_dictionary(source, packed => {
    accepted = Vocabulary(packed, changes)
    words = accepted.words()
    if words.is_empty() {
      fail BadFile { name: source.text(), problem: "no words would be left" }
    }

    file = packing.pack_texts(words)
    prove dictionary.open(file) returns after and after.accepts(words[0])
    prove dictionary.open(file) returns after and every text: [u8] {
      after.accepts(text) == vocabulary.is_accepted(packed, changes, text)
    }

    path = replaceable_path(out)
    if seen is some(before) { before.replace_if_unchanged(path, file) } else { io.save(path, file) }
    io.print_error(
      "added {accepted.count_gained()}, removed {accepted.count_lost()}, total {words.size}"
    )

    success
  })
}
