# Notes

## Open questions about the spec
- **What is a word?** Here it's a run of bytes between ASCII white space, so `don't`, `3.14` and
  `end.` are one word each. In a script that's written without spaces, a whole run is one word.
- **What is a paragraph?** Here it's the text between blank lines, from its first word to its last.
  A draft with one paragraph on each line and no blank lines is a single paragraph.
- **What is "a plain comparison"?** Here it's the same rules, followed a byte at a time with no
  vectors or hashing. It's kept in the tests, and isn't an option of the command.

## Rules that must always hold
1. Applying the edit list to the first draft gives exactly the second, byte for byte.
2. A change never starts or ends in the middle of a word.
3. Only whole paragraphs count as moved, and only if their text is identical.
4. A paragraph that each draft has once is never shown as deleted or inserted. It stayed or it moved.
5. A plain comparison gives the same edit list as the fast one.
6. A damaged edit list, or one for another draft, is refused and nothing is written.
7. No command overwrites a file that it was given to read.
