// The start of a dictionary file, which gives its version and tells it from a word list. The rest
// of the format is in dictionary.stet.
//
//   4 bytes  "STEM"
//   1 byte   the format's version, which is 1
//
// This is apart from dictionary.stet because word_list.stet needs it. That module's
// `must not panic` covers all that it imports, and the code for dictionaries can panic.

pub const magic = "STEM"
pub const size = magic.size + 1

// Every version has to stay below the tab. From there on, the byte could belong to a list whose
// first word begins with "STEM", so `begins` would take that version's files for lists.
const version_limit: u8 = '\t'
type Version = u8 where it < version_limit

pub const version: Version = 1

// Returns true if a file starts as a dictionary of any version does, even a damaged one.
//
// `dictionary.checked_body` makes its own test of the magic, because it also has to say why a file
// is refused. To it, "STEM" alone is a damaged dictionary, and any other byte after that, even a
// letter, is another version. Here both are someone's text, which mustn't be overwritten.
pub fn begins(file: [u8]) -> Bool {
  file.size >= size and file.starts_with(magic) and file[magic.size] < version_limit
}
