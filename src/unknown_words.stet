// Makes the list that `check --unknown` prints.

// Returns the words to print, given how often each would be reported. The commonest come first.
pub fn ranked(counts: Map<Text, Int>) -> List<Text> {
  counts.keys().sorted_by(word => (-counts[word], word[..]))
}
