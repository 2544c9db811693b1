# Notes

## Open questions
- **Should "The" pass when the list only has "the"?** The spec says that the dictionary accepts
  exactly the words of the list, so it doesn't.
- **What does a set of endings save bytes against?** We compare with the same file, where that one
  set is removed and its words are stored whole.

## Rules that must always hold
1. Every word of my list is accepted.
2. No other word is accepted, however regular it looks.
3. A set of endings is kept only if the file would be larger without it.
4. Every correction that I'm offered is an accepted word, one typing slip from what I wrote.
5. Every unknown word in my document is reported, at the line and column where it starts.
6. A damaged dictionary is refused, and a failed `pack` never costs me my list or my old dictionary.
