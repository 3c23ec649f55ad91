# Notes

## Rules that must always hold
Comments in the code cite these by their numbers.

1. Applying the edit list to the first draft gives exactly the second, byte for byte, whether
   it's printed or saved.
2. A change never starts or ends in the middle of a word.
3. Only whole paragraphs count as moved, and only if their text is identical. Each cut is pasted
   just once, and nothing else is.
4. A paragraph that each draft has once is never shown as deleted or inserted. It stayed or it
   moved.
5. A plain comparison, with no vectors or hashing, gives the same edit list as the fast one.
6. A damaged edit list, or one for another draft, is refused and nothing is written.
7. No command overwrites a file that it was given to read.
8. Leaving identical stretches out of memory never changes an answer, and neither does a hash or the
   number of cores.
9. If only the spacing differs, as when lines are wrapped anew, no word counts as changed. Rule 4
   comes first, if the spacing makes a paragraph identical to one elsewhere in the other draft, or
   with `-i` the same in all but case.
10. Unless a paragraph moved there too, the words that a change deletes and those that it inserts
    never start or end with the same word.
11. The marked-up copy is valid UTF-8, and no draft can send a control character to the terminal
    through it, other than a line break or a tab.
12. A byte-order mark at the start of either draft, or both, never changes which words changed or
    which paragraphs moved.
13. Reuse never hides a change. In each pair, the words that stay and those marked deleted are
    exactly the old piece's words, and those that stay and those marked inserted are exactly the new
    piece's, in order.
14. No piece is in two pairs, and a pair's two marks give each other's lines.
15. `--reuse` never changes the edit list, the exit code or which paragraphs moved.
16. `-i` hides nothing but the case of the letters A to Z. A word that differs in any other way is
    still marked.
17. With any options, a paragraph is shown as moved only if it passed a whole paragraph, or four
    words in a row, that stayed. Words are in a row if they're neighbors in both drafts, however
    they're spaced. A paragraph is whole if its words are a paragraph in both, so a short one that
    was joined or split isn't.
18. No paragraph has words deleted while an identical one in the other draft has words inserted.

## Other rules
These are the ones that neither SPEC.md nor README.md gives.

### Text
- Drafts may have any bytes, and Unicode's equivalent forms always differ. A line ends with LF or
  CR LF.
- A paragraph's text runs from its first word to its last, so the indentation of its first line may
  change in a move.
- **A byte-order mark** is a U+FEFF in a draft's first three bytes. Any other is part of a word,
  even at the start of a reused piece. A mark that's added or removed is a change of spacing, and an
  edit by itself, the list's first. The copy never prints a mark, except that `--spaces` shows that
  edit, as `{+<U+FEFF>+}` or `[-<U+FEFF>-]`. `apply` also accepts a list that takes the mark as part
  of a word.

### What stays and what moves
- A phrase has to occur just once in the text that's still in question. A copy inside a paragraph or
  a long sentence that didn't change doesn't count against it. Phrases that both drafts have
  equally often are also paired in order, if that keeps more text.
- A short word or two that match in the middle of a rewritten passage count as part of the rewrite.
- Words that were only spaced anew may count as part of a real change that they touch, or that's
  in the same stretch of text that repeats itself.
- Paragraphs that moved together are one move. If two passages swap, the shorter one usually moves.
- If several paragraphs changed order, and each passed too little else to move, as much of their
  text stays as can.
- **Copies of a paragraph** all stay if they come in the same order in both drafts, with only stray
  words staying among them. Otherwise those that would pass too little to move are paired first. A
  copy counts as lightly edited, and so is paired last, if over half of its words stay. To keep
  rule 18, a copy may move although some of its words could have stayed. If that takes words from
  yet another copy, so may one that was only spaced anew, joined or added to.

### The marked-up copy
- A change of spacing is always in the edit list, and makes the drafts differ, with any options. The
  copy only counts it, unless it joins or splits paragraphs, and doesn't count it apart from a
  change that it touches. With `--spaces` it's shown as ␣, ⇥, ↵ or ␍.
- A passage's heading gives the line of its first change in each draft. Context is as the second
  draft has it, deleted text as the first has it, and inserted text as the second has it. A long
  moved passage is shown by its first and last words.
- **Codes** stand everywhere for the characters that aren't safe to print, which include direction
  marks. The characters that are hard to see are U+00A0, U+2000 to U+200A, U+202F and all of
  Unicode's default ignorable ones, such as U+00AD, U+FEFF, variation selectors and tags. Those
  belong to their words, and get no code in context, in moved text or in the words of a reused piece
  that stayed.

### Files
- A draft that changes while it's being compared or checked is read again. That goes by the file's
  size and time.
- If the first draft changes once `apply` has begun to write, it stops with exit code 2 before the
  first block that would be wrong. `--out` then leaves its file as it was, but what has been printed
  stays printed.
- A full disk is trouble like any other, with exit code 2. A reader that closes its pipe ends the
  command quietly, with 141.

### `--reuse`
- A piece runs from its first word to its last. Moved text is never a piece.
- A phrase lies within one piece. Phrases may overlap and their spacing doesn't matter, but their
  words must match exactly, or with `-i` in all but case.
- Among pieces that it shares equally many phrases with, a piece chooses the earliest. One that
  shares none chooses none.
- Two pieces that choose each other are compared with each other alone, by the usual rules. If they
  differ too much to be a pair, there's no second choice.
- A pair's first mark has the old text, shortened as moved text is. Its second has the new text with
  its changes, which are shown and counted like any others, and each stretch around them is
  shortened in the same way. So with `--context 0`, each stretch that has words is a bare `…`. Each
  mark gives the line of the other piece's first word, and on a terminal has the color of a move.
- The rest of a change that has a reused piece is shown as it would be beside a move, and isn't
  compared again.
- The summary counts only the words that are still marked as deleted or inserted, including those
  inside pairs. It ends with the number of pairs, even if that's 0, unless the drafts are identical
  or, with `-i`, differ only in case.

### `-i`
- A word or a paragraph that only changed case stays like any other, and starts no passage. "The
  same word", in rules 10 and 13, is the same in all but case.
- The drafts are matched as if they were in lower case. That may delete or insert a part of a
  paragraph that each has once (rule 4), or that they have equally often in lower case. Then they're
  matched again. Paragraphs that they have equally often, letter for letter, stay or move as they
  are, and only the others are matched without regard to case.
