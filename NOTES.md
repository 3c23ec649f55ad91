# Notes

## Open questions
- Is a paragraph of under four words "whole", for rule 17, if it was joined to another or split from
  one? For now it isn't, so a paragraph that passed only that stays where it is.

## Rules that must always hold
1. Applying the edit list to the first draft gives exactly the second, byte for byte, whether
   it's printed or saved. That includes a byte-order mark.
2. A change never starts or ends in the middle of a word.
3. Only whole paragraphs count as moved, and only if their text is identical. Each cut is pasted
   just once, and nothing else is.
4. A paragraph that each draft has once is never shown as deleted or inserted. It stayed or it moved.
5. A plain comparison gives the same edit list as the fast one.
6. A damaged edit list, or one for another draft, is refused and nothing is written.
7. No command overwrites a file that it was given to read.
8. Leaving identical stretches out of memory never changes an answer, and neither does a hash or the
   number of cores.
9. If only the spacing differs, as when lines are wrapped anew, no word counts as changed. Rule 4
   comes first, if the spacing makes a paragraph identical to one elsewhere in the other draft.
10. Unless a paragraph moved there too, the words that a change deletes and those that it inserts
    never start or end with the same word.
11. The marked-up copy is valid UTF-8, and no draft can send a control character to the terminal
    through it, other than a line break or a tab.
12. A byte-order mark at the start of either draft, or both, never changes which words changed or
    which paragraphs moved.
13. Reuse never hides a change. In each pair, the words that stay and those marked deleted are
    exactly the old piece's words, and those that stay and those marked inserted are exactly the new
    piece's, in order.
14. No piece is in two pairs, and a pair's two marks give each other's lines.
15. `--reuse` never changes the edit list, the exit code or which paragraphs moved.
16. `-i` hides nothing but the case of the letters A to Z. A word that differs in any other way is
    still marked.
17. With any options, a paragraph is shown as moved only if it passed a whole paragraph, or four
    words in a row, that stayed.
18. No paragraph has words deleted while an identical one in the other draft has words inserted.

## Other rules
- A word is a run of bytes between ASCII white space, so `don't`, `3.14` and `end.` are one word
  each. In a script that's written without spaces, a whole run is one word.
- A paragraph is the text between blank lines, from its first word to its last. A draft with one
  paragraph on each line and no blank lines is a single paragraph.
- One byte-order mark, as a draft's first three bytes, is spacing, and is no part of any word or
  paragraph. Any other U+FEFF is part of a word. A list whose edits take the mark as part of a word
  still applies.
- A phrase has to occur just once in the text that's still in question. A copy inside a paragraph or
  a long sentence that didn't change doesn't count against it. Phrases that both drafts have
  equally often are also paired in order, if that keeps more text.
- The plain comparison follows the same rules a byte at a time, with no vectors or hashing. It's
  kept in the tests, isn't an option of the command, and needn't give the shortest list.
- Drafts may have any bytes. Unless `-i` is given they're compared exactly, and Unicode's
  equivalent forms always differ. A line ends with LF or CR LF.
- A draft that changes while it's being compared or checked is read again. That goes by the file's
  size and time, so a change that keeps both, as a write through a mapping may, can go unnoticed.
- Ctrl-C during a save may leave a hidden temporary file.
- If the first draft changes once `apply` has begun to write, it stops with exit code 2 before the
  first block that would be wrong. `--out` then leaves its file as it was, but what has been printed
  stays printed.
- A full disk is trouble like any other, with exit code 2. A reader that closes its pipe ends the
  command quietly, with 141.
- The indentation of a paragraph's first line isn't part of its text, so it may change in a move.
- A paragraph that was both moved and edited is a deletion and an insertion. So is a moved sentence.
  `--reuse` may show either as a pair, but never counts it as moved.
- Paragraphs that moved together are one move. If two passages swap, the shorter one usually moves.
- For rule 17, words are in a row if they're neighbors in both drafts, however they're spaced. A
  paragraph is whole if its words are a paragraph in both, so not if it was joined to another.
- A paragraph that passed less than that stays, and the stray words that it passed are deleted and
  inserted. If several such paragraphs changed order, as much of their text stays as can.
- Copies of a paragraph are paired in order, and any that are left over are deleted or inserted.
  Those that would pass too little to move are paired first. One that was edited where it is, so
  that over half of its words stay, is only paired if no other is left.
- To keep rule 18, a copy may move although some of its words could have stayed. If that takes
  words from yet another copy, so may one that was only spaced anew, joined or added to.
- Copies that come in the same order in both drafts all stay, if only stray words stayed among them.
- A short word or two that match in the middle of a rewritten passage count as part of the rewrite.
- Words that were only spaced anew may count as part of a real change that they touch, or that's
  in the same stretch of text that repeats itself.
- A change of spacing is always in the edit list, and makes the drafts differ. The marked-up copy
  only counts it, unless it joins or splits paragraphs. With `--spaces` it's shown as ␣, ⇥, ↵ or ␍.
- A byte-order mark that's added or removed is an edit by itself, the list's first. The copy never
  prints the mark, except that `--spaces` shows that edit, as `{+<U+FEFF>+}` or `[-<U+FEFF>-]`. Like
  other spacing, it isn't counted apart from a change that it touches.
- A passage's heading gives the line of its first change in each draft. Its context comes from the
  second draft, and a long moved passage is shown by its first and last words.
- The marked-up copy shows a byte that isn't part of valid UTF-8 as `<A3>`. It shows a character
  that isn't safe to print, such as a control character or a direction mark, as `<U+001B>`.
- In deleted or inserted text, but not in context or moved text, it also shows U+00A0, U+2000 to
  U+200A, U+202F and all of Unicode's invisible (default ignorable) characters by their codes. Those
  include U+00AD, U+FEFF, variation selectors and tags. They all still belong to their words.
- The copy doesn't escape text that looks like its own marks or codes, so a program should read the
  edit list.

## Rules of `--reuse`
- Each deletion and insertion is cut at its blank lines. A part with at least 8 words is a piece,
  from its first word to its last. Moved text is never a piece.
- Here a phrase is 4 words in a row within a piece, whatever the spacing. It ties two pieces if it
  occurs just once in all the deleted pieces and just once in all the inserted ones. Phrases may
  overlap, and words must match exactly, or with `-i` in all but case.
- Each piece chooses the piece that it has most ties with, and among equals the earliest in its
  draft. A piece with no ties chooses none.
- Two pieces that choose each other are compared with each other alone, by the usual rules. They're
  a pair if at least half of the words of each stay. There's no second choice.
- A U+FEFF at the start of a piece is part of its first word, and not a byte-order mark.
- A pair's first mark has the old text, shortened as moved text is. Its second has the new text with
  its changes in full, and each stretch around them is shortened in the same way. So with
  `--context 0`, each stretch that has words is a bare `…`. Each mark gives the line of the other
  piece's first word.
- Inside the second mark, changes of spacing are hidden, counted and shown like any others.
  Hard-to-see characters get their codes only in its deleted or inserted text.
- The rest of a change that has a reused piece is shown as it would be beside a move, and isn't
  compared again. Headings and context are the same as without the option.
- On a terminal, both marks have the color of a move, and the changes inside have their usual colors.
- The summary counts only the words that are still marked as deleted or inserted, including those
  inside pairs. It ends with the number of pairs, even if that's 0, unless the drafts are identical
  or, with `-i`, differ only in case.

## Rules of `-i`
- A word or a paragraph that only changed case stays, like any other. It isn't marked or counted,
  and it starts no passage. "The same word", in rules 10 and 13, is the same in all but case, and a
  paragraph that stays in another case comes before rule 9, as an identical one does.
- Context is as the second draft has it, deleted text as the first has it, and inserted text as the
  second has it. That's so inside a pair's second mark too.
- Drafts that differ in nothing but case get just "The drafts differ only in case.", and exit code 0.
  A change of spacing or of a byte-order mark still makes them differ.
- The saved edit list is the same as without the option, so it has every change of case (rule 1).
- A paragraph that moved and changed case is a deletion and an insertion (rule 3). `--reuse` may show
  it as a pair with no changes.
- A paragraph in another case isn't a copy. So if `Notice` becomes `NOTICE` and the only other
  `NOTICE` goes, it's `Notice` that's shown as deleted.
- The drafts are matched as if they were in lower case. That may delete or insert a part of a
  paragraph that each has once (rule 4), or that they have equally often in lower case. Then they're
  matched again. Paragraphs that they have equally often, letter for letter, stay or move as they
  are, and only the others are matched without regard to case.
