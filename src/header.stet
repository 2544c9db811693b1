// The start of a dictionary file, which tells it from a word list.

pub const magic = "STEM"
pub const size = magic.size + 1  // The version comes after the magic.

// Returns true if a file starts as a dictionary of any version does, even a damaged one. Versions
// stay below the tab, so that a list whose first word is "STEM" doesn't.
pub fn begins(file: [u8]) -> Bool {
  file.size >= size and file.starts_with(magic) and file[magic.size] < '\t'
}
