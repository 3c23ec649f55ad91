# Reviews
The four bugs below have since been fixed, and invisible characters now get their codes. The other
known gaps stay as they are.

## 2027-01-07, at ebc8873
Two bugs, both in which paragraphs count as moved. I saw no panic, lost data or wrong `apply`.

### 1. A heading that stayed where it was is reported as moved
```
$ printf 'Risk passes when the buyer collects.\n\nFees\n\nRent is due monthly.\n' > first
$ printf 'We ship on Fridays.\n\nFees\n\nEvery price that a buyer sees includes tax.\n' > second
$ worddiff compare first second
@@ line 1 → 1 @@
[-Risk passes when the buyer collects.

-][~moved to line 3: Fees~][-

Rent is due monthly.-]{+We ship on Fridays.

+}{~moved from line 3: Fees~}{+

Every price that a buyer sees includes tax.+}

10 words deleted, 12 words inserted, 1 paragraph moved.
```
**Right answer:** `Fees` stays, between two rewritten paragraphs, and 0 paragraphs moved. That's what
the program prints if the second draft has `client` for `buyer`. SPEC.md has it tell moved paragraphs
from other changes, and this one passed no word that stayed. It "moved" from line 3 to line 3. The
saved list cuts and pastes it too.

It's common. I deleted a sentence of licence text before a heading and added another after it, 1,000
times for each heading. `Fees` moved past nothing 133 times, `* * *` 59 times and `Chapter 2` 7 times.

### 2. A paragraph that moved unchanged is missed if a copy of it was removed or added
```
$ P='All prices are subject to change without notice.'
$ X='The seller delivers the goods at its own cost and its own risk.'
$ Y='The buyer pays each invoice within thirty days of the delivery.'
$ printf '%s\n\n' "$P" "$X" "$P" "$Y" 'Disputes go to arbitration.' > first
$ printf '%s\n\n' "$X" "$Y" "$P" > second
$ worddiff compare first second
@@ line 1 → 1 @@
[-All prices are subject to change without notice.

-]The seller delivers the goods at its own cost and its own risk.

[-All prices are subject to change without notice.

-]The buyer pays each invoice within thirty days of the delivery.

[-Disputes go-]{+All prices are subject+} to [-arbitration.-]{+change without notice.+}

19 words deleted, 7 words inserted, 0 paragraphs moved.
```
**Right answer:** one copy moved and the other was deleted, so 12 words deleted, 0 inserted and
1 paragraph moved. NOTES.md says "Copies of a paragraph are paired in order, and any that are left
over are deleted or inserted". The program pairs none, and shows old wording as new. It does find the
move if the last paragraph is `Disputes need arbitration.` `--reuse` and `-i` don't help.

With sentences of licence text in this layout, the move was missed 370 times in 1,000. With one copy
in the first draft and two in the second, one of them in the place of other text, and the first
copy's own place rewritten, it was missed 342 times.

### Known gaps that could hurt, for the owner to decide
README.md or NOTES.md allows each of these, and I saw each.
- **`-i`, with a paragraph that moved and changed case.** All of it is marked. On the 105 MB bench
  pair, putting the second draft in capitals turns 40 moves and 387 deleted words into no moves and
  3,607. `--reuse` finds them again, but not a paragraph of under 8 words.
- **`-i` can mark a word that only changed case.** If `Notice` becomes `NOTICE` and a later `NOTICE`
  goes, it prints `[-Notice-]{~moved from line 5: NOTICE~}`.
- **`-i` isn't always well under a second** on 105 MB put in capitals. With `--edits` it took 5 s,
  and as one line with no punctuation 1.05 s.
- **Wrapping lines anew can count as changed words,** if a paragraph comes twice and one copy ends up
  wrapped as the other was. Rewrapping 36 KB of the GFDL's two versions gave 80 words deleted, 80
  inserted and 2 paragraphs moved, though no word had changed.
- **A move is lost if the line endings changed too.** A paragraph of two lines that moved, in a draft
  that went from LF to CR LF, is deleted and inserted.
- **Some invisible changes get no code.** Adding U+2063, U+FE0F or a tag character to a word marks
  it, but the two sides look the same.
- **A draft's own `[-30-]{+90+}` looks just like a change** when the copy has no color.
- **In Chinese, one changed character marks the whole run,** which is often a paragraph.
- **Ctrl-C during `apply --out` leaves a hidden part of the draft,** 39 MB in one try. The output
  file itself is unharmed.

### What else I tried, and found nothing wrong with
- 230,000 small generated pairs, with repeats, moves, new spacing and new case, against checks of my
  own for rules 1, 4, 9, 10, 12 to 14 and 16 of NOTES.md.
- 25,000 longer pairs of real and generated text, abridged and not, with each option, and then
  applied. One, two and four cores, and pipes in place of files.
- 79,000 pairs with known edits, for how much is marked. Where a sentence was copied, a few dozen
  words too many may be.
- 100 MB drafts that were shuffled, reversed, doubled or all one word, and smaller ones of repeated
  lines, blank lines and random bytes. The slowest took 6 s. A pair of 4.7 GB drafts worked.
- A draft that was cut short, added to, rewritten, replaced or removed during a comparison. An output
  that's an input by way of a link or /dev/stdin. A full disk. Pipes that stall for two minutes.
- An edit list cut at each byte, and with each byte changed. Every Unicode character in the copy.

I didn't try a change that keeps a file's size and time, or color on a real terminal.

### What's called proved
README.md said that `apply` is proved to print each block once. The claims only count the blocks
printed. In a scratch copy I made it print just the first 5 bytes of each, and `stet prove` passed.

## 2027-01-07, a second review, at 932f521
Two more bugs, both in drafts with a line or a paragraph that keeps coming back. The code is the
same as in the review above. I saw no panic, lost data or wrong `apply`.

### 1. In a draft that has its text twice, deleting a clause marks the later ones as moved or changed
Each draft has two copies of a contract, and clauses 3 and 48 were deleted from both copies.
```
$ terms() { for n in $(seq 50 | grep -vxE "$1"); do
    printf 'Clause %s covers lot %s of the goods.\n\nInitialled by the buyer and the seller.\n\n' $n $n
  done; }
$ { terms none; terms none; } > first
$ { terms '3|48'; terms '3|48'; } > second
$ worddiff compare first second | tail -1
60 words deleted, 0 words inserted, 86 paragraphs moved.
$ worddiff compare <(grep . first) <(grep . second) | sed -n '3,5p;$p'
Clause [-3-]{+4+} covers lot [-3-]{+4+} of the goods.
Initialled by the buyer and the seller.
Clause [-4-]{+5+} covers lot [-4-]{+5+} of the goods.
232 words deleted, 172 words inserted, 0 paragraphs moved.
```
**Right answer:** four deletions, so 60 words deleted, 0 inserted and 0 paragraphs moved, with or
without the blank lines. Nothing was added, and all that's left is in its old order. `diff` finds
just those four, and the program gets one copy by itself right. SPEC.md has it regain its footing
after each change, and tell deletions from moves. README.md allows changes that aren't the smallest,
but here the four real ones are lost among 86 false ones.

I made 1,000 contracts of 60 sections, each with a heading, a sentence of licence text and one of
three closing lines, and deleted sections in three places. With one copy, none got a false move or
an extra word. With two copies, 699 got false moves, up to 234. Without blank lines, 701 got over 20
words too many, and the worst had 5,164 marked where 328 were deleted. Two copies of a real licence
got false moves 7 times in 1,000.

### 2. Two changed words in 93 MB take two minutes, if some lines recur
```
$ items() { seq -f $'Item %.0f\nStatus: in stock\nShips in 2 days\nPrice on request' 1500000; }
$ { echo 'First edition'; items; echo 'Printed in 2026'; } > first
$ { echo 'Second edition'; items; echo 'Printed in 2027'; } > second
$ time worddiff compare first second
```
**Right answer:** the same two changes, in a second or two. SPEC.md is about long drafts that differ
in only a few places, and has the program race through identical stretches. README.md's slowest case
at this size is 3.4 s, for unrelated texts. `diff` takes 1 s, and the program takes 1.9 s if 300 more
words are added, evenly spread.

It took 126 s, and 96 s with other words in the first and last lines. Twice the size takes four
times as long: 5 s for 23 MB and 24 s for 46 MB, and I stopped 188 MB after 400 s. With a change at
each end of 100 MB, JSON records took 52 s, XML 9 s, a transcript with speakers' names 8 s, and
short paragraphs that each had the same notice after them 6 s.

### More known gaps that could hurt, for the owner to decide
NOTES.md allows each of these, and I saw each.
- **`--reuse` can miss a clause that took the place of other text.** A word or two that they share
  cuts it into parts of under 8 words. A sentence of 16 words or more, with one word changed, was
  missed 151 times in 1,000, and never if it replaced nothing. README.md's list of misses doesn't
  warn of that.
- **`-i` marks a paragraph that only changed case, if a longer one moved past it.** A disclaimer that
  was put in capitals is deleted and inserted, and the identical paragraph isn't shown as moved.
- **A draft that's written through a mapping can be read as a mix of two versions,** with no warning.
  With a writer changing a word at each end of 105 MB, 21 of 40 comparisons showed such a mix.

### What else I tried, and found nothing wrong with
- 60,000 generated pairs, with each option. I read each marked-up copy back into both drafts' words,
  and checked its totals and the lines in its marks. A shorter context never changed a mark.
- 8,000 pairs of licences, forms and dialogue, with blocks moved, copied, joined or put in capitals,
  abridged and not, and then applied.
- 105 MB drafts with their halves swapped, with 10 MB to 20 MB cut, moved or copied, and against a
  short extract. The slowest took 1.9 s.
- Color on a pseudo-terminal, with `NO_COLOR` and `TERM`. Odd options and file names, folders, empty
  drafts, a closed output, and the permissions of a file that `--out` replaces.
