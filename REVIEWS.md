# Reviews

## 2027-01-07, at ebc8873
Two bugs, both in which paragraphs count as moved. I saw no panic, lost data or wrong `apply`.

### 1. A heading that stayed where it was is reported as moved
```
$ printf 'Risk passes when the buyer collects.\n\nFees\n\nRent is due monthly.\n' > first
$ printf 'We ship on Fridays.\n\nFees\n\nEvery price that a buyer sees includes tax.\n' > second
$ worddiff compare first second
@@ line 1 → 1 @@
[-Risk passes when the buyer collects.

-][~moved to line 3: Fees~][-

Rent is due monthly.-]{+We ship on Fridays.

+}{~moved from line 3: Fees~}{+

Every price that a buyer sees includes tax.+}

10 words deleted, 12 words inserted, 1 paragraph moved.
```
**Right answer:** `Fees` stays, between two rewritten paragraphs, and 0 paragraphs moved. That's what
the program prints if the second draft has `client` for `buyer`. SPEC.md has it tell moved paragraphs
from other changes, and this one passed no word that stayed. It "moved" from line 3 to line 3. The
saved list cuts and pastes it too.

It's common. I deleted a sentence of licence text before a heading and added another after it, 1,000
times for each heading. `Fees` moved past nothing 133 times, `* * *` 59 times and `Chapter 2` 7 times.

### 2. A paragraph that moved unchanged is missed if a copy of it was removed or added
```
$ P='All prices are subject to change without notice.'
$ X='The seller delivers the goods at its own cost and its own risk.'
$ Y='The buyer pays each invoice within thirty days of the delivery.'
$ printf '%s\n\n' "$P" "$X" "$P" "$Y" 'Disputes go to arbitration.' > first
$ printf '%s\n\n' "$X" "$Y" "$P" > second
$ worddiff compare first second
@@ line 1 → 1 @@
[-All prices are subject to change without notice.

-]The seller delivers the goods at its own cost and its own risk.

[-All prices are subject to change without notice.

-]The buyer pays each invoice within thirty days of the delivery.

[-Disputes go-]{+All prices are subject+} to [-arbitration.-]{+change without notice.+}

19 words deleted, 7 words inserted, 0 paragraphs moved.
```
**Right answer:** one copy moved and the other was deleted, so 12 words deleted, 0 inserted and
1 paragraph moved. NOTES.md says "Copies of a paragraph are paired in order, and any that are left
over are deleted or inserted". The program pairs none, and shows old wording as new. It does find the
move if the last paragraph is `Disputes need arbitration.` `--reuse` and `-i` don't help.

With sentences of licence text in this layout, the move was missed 370 times in 1,000. With one copy
in the first draft and two in the second, one of them in the place of other text, and the first
copy's own place rewritten, it was missed 342 times.

### Known gaps that could hurt, for the owner to decide
README.md or NOTES.md allows each of these, and I saw each.
- **`-i`, with a paragraph that moved and changed case.** All of it is marked. On the 105 MB bench
  pair, putting the second draft in capitals turns 40 moves and 387 deleted words into no moves and
  3,607. `--reuse` finds them again, but not a paragraph of under 8 words.
- **`-i` can mark a word that only changed case.** If `Notice` becomes `NOTICE` and a later `NOTICE`
  goes, it prints `[-Notice-]{~moved from line 5: NOTICE~}`.
- **`-i` isn't always well under a second** on 105 MB put in capitals. With `--edits` it took 5 s,
  and as one line with no punctuation 1.05 s.
- **Wrapping lines anew can count as changed words,** if a paragraph comes twice and one copy ends up
  wrapped as the other was. Rewrapping 36 KB of the GFDL's two versions gave 80 words deleted, 80
  inserted and 2 paragraphs moved, though no word had changed.
- **A move is lost if the line endings changed too.** A paragraph of two lines that moved, in a draft
  that went from LF to CR LF, is deleted and inserted.
- **Some invisible changes get no code.** Adding U+2063, U+FE0F or a tag character to a word marks
  it, but the two sides look the same.
- **A draft's own `[-30-]{+90+}` looks just like a change** when the copy has no color.
- **In Chinese, one changed character marks the whole run,** which is often a paragraph.
- **Ctrl-C during `apply --out` leaves a hidden part of the draft,** 39 MB in one try. The output
  file itself is unharmed.

### What else I tried, and found nothing wrong with
- 230,000 small generated pairs, with repeats, moves, new spacing and new case, against checks of my
  own for rules 1, 4, 9, 10, 12 to 14 and 16 of NOTES.md.
- 25,000 longer pairs of real and generated text, abridged and not, with each option, and then
  applied. One, two and four cores, and pipes in place of files.
- 79,000 pairs with known edits, for how much is marked. Where a sentence was copied, a few dozen
  words too many may be.
- 100 MB drafts that were shuffled, reversed, doubled or all one word, and smaller ones of repeated
  lines, blank lines and random bytes. The slowest took 6 s. A pair of 4.7 GB drafts worked.
- A draft that was cut short, added to, rewritten, replaced or removed during a comparison. An output
  that's an input by way of a link or /dev/stdin. A full disk. Pipes that stall for two minutes.
- An edit list cut at each byte, and with each byte changed. Every Unicode character in the copy.

I didn't try a change that keeps a file's size and time, or color on a real terminal.

### What's called proved
README.md said that `apply` is proved to print each block once. The claims only count the blocks
printed. In a scratch copy I made it print just the first 5 bytes of each, and `stet prove` passed.
