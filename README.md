# worddiff

worddiff shows which words changed between two drafts of a long document, such as a contract or a
book, and which paragraphs merely moved. It can also save the changes as an edit list, which turns
the first draft into the second. Drafts of 100 MB with a few hundred changes take well under a
second.

## Comparing two drafts
Build the program, write two short drafts, and compare them.
```
$ stet build -o worddiff
```
```
$ printf 'Thanks to Ann.\n\nShe wore a red hat to the fair, and lost it there.\n' > first.txt
$ printf 'She wore a blue hat to the fair, and lost it there.\n\nThanks to Ann.\n' > second.txt
$ ./worddiff compare first.txt second.txt --edits changes.edits
@@ line 1 → 1 @@
[~moved to line 3: Thanks to Ann.~]

She wore a [-red-]{+blue+} hat to the fair, and lost it there.

{~moved from line 1: Thanks to Ann.~}

1 word deleted, 1 word inserted, 1 paragraph moved.
```
That's the marked-up copy. It shows each change with a few words around it, under a heading that
gives its line in each draft. Deleted words are in `[-…-]`, and inserted ones are in `{+…+}`. A
paragraph that moved is in `[~…~]` where it was, and in `{~…~}` where it is now. On a terminal the
marks are in color, unless `NO_COLOR` is set.

## Applying the edit list
The option `--edits` saved the changes in changes.edits. Anyone who has the first draft can rebuild
the second from that list.
```
$ ./worddiff apply first.txt changes.edits
She wore a blue hat to the fair, and lost it there.

Thanks to Ann.
```
`apply` refuses a list that's damaged or that was made from another draft, and then writes nothing.

## Commands and options
| Command or option | What it does |
|-|-|
| `compare FIRST SECOND` | Prints the marked-up copy |
| `-c`, `--context WORDS` | Shows this many words on each side of a change, 8 by default |
| `--spaces` | Also marks changes that only affect spacing, such as lines that were wrapped anew |
| `--reuse` | Finds deleted text that came back elsewhere, and marks only the words that differ |
| `-i`, `--ignore-case` | Ignores changes of case in the letters A to Z |
| `-e`, `--edits FILE` | Saves the edit list |
| `apply FIRST EDITS` | Prints the second draft |
| `-o`, `--out FILE` | Saves it instead |

`compare` exits with 0 if the drafts are identical, or with `-i` differ only in case, and otherwise
with 1. Both commands exit with 2 for trouble.

## What's proved, and what's only tested
You can rely on the edit list, since each one goes through a proved check. The search for the
changes and the look of the marked-up copy are only tested.

**Three rules are checked on every comparison,** for your full drafts. The checks are proved to
catch any list that breaks one, and the command would then stop before it wrote anything
(src/comparison.stet).
- The edit list turns the first draft into exactly the second.
- No edit starts or ends inside a word.
- A move is whole, identical paragraphs, and each one that's taken out is put back just once.

A list can pass those checks and still mark text that stayed, or miss a move. That it seldom does is
only tested.

With `-i`, the changes that are shown are checked against the drafts in lower case. So text that
counts as unchanged differs in nothing but the case of A to Z. A saved list is still checked against
the drafts as they are.

With `--reuse`, each pair's changes are checked too, before the copy is printed. They turn the old
piece into the new one, by keeping, deleting and inserting whole words. With `-i`, that's apart from
case.

**These things are proved.**
- No deleted or inserted text is in two of the pairs that `--reuse` finds (src/reuse.stet).
- The text that's made for `--edits` is the list that was checked, and reads back as the same edits
  (src/edit_file.stet).
- The draft that `apply` builds is just what the edits say (src/rebuild.stet). With `--out`, all of
  it is handed over for saving, once and in order (src/main.stet).
- `apply` writes nothing before it has accepted the list. Unless a read fails, it accepts a list
  just when the edits fit the draft, each cut is pasted once and nothing else is, and the sizes and
  hashes that it works out are those in the list's header.
- `apply` never crashes, short of running out of memory or hashing 2^56 bytes.
- The vector code finds the words, sentences and paragraphs that a plain scan does
  (src/boundaries.stet), and measures common prefixes and suffixes exactly.
- A file is only saved after the system has said that it's neither of the inputs.

The proofs assume that a file stays as it is while it's read. `compare` isn't proved never to crash,
and neither command is proved to finish.

**These things are only tested.**
- What `apply` prints is the draft that it built, a saved file has the bytes that were made for it,
  and the exit code is right.
- The search's lists pass the checks above, and the changes are small. They aren't always the
  smallest possible.
- Leaving identical stretches out of memory passes its checks too, and gives the same list and the
  same marked-up copy as the full drafts would.
- A paragraph that each draft has once either stays or moves. No paragraph has words deleted while
  an identical one in the other draft has words inserted.
- A paragraph only moves if it passed a whole paragraph, or four words in a row, that stayed.
- In several copies of a contract, just the clauses that went or came are marked.
- Long drafts with a few changes take no longer than unrelated texts.
- A byte-order mark at a draft's start never changes which words changed or which paragraphs moved.
- A plain comparison with no vectors or hashing (src/plain_*.tests) gives the same list.
- The sizes and hashes in a list's header are right and can be read back, so a list that's damaged
  or for another draft is refused even if its edits fit.
- A draft that changes while it's read is noticed, and a file is saved whole or not at all.
- The marked-up copy is right. Whole or in passages, it has every change and its context. It's
  valid UTF-8, and no draft can send a command to the terminal through it.
- `--reuse` finds the pairs that its rules give. The copy shows all of each pair's changes, and its
  two marks give each other's lines. The edit list, the exit code and the moves stay the same.
- With `-i`, words that only changed case aren't marked, the copy has each draft's own letters, and
  a paragraph that moved has the same case in both. The saved list is the one without the option.

## Words, paragraphs and characters
A word is a run of bytes between ASCII white space, so `don't`, `3.14` and `end.` are one word each.
In a script that's written without spaces, such as Chinese, one changed character marks the whole
run. A paragraph is the text between blank lines, so a draft with no blank lines is one paragraph.

Drafts are shown as UTF-8. Convert one first if it's in UTF-16, or if its lines end with CR alone.
Bytes that aren't UTF-8 are shown by their codes, as in `[-<A3>500-]{+<80>500+}`. So are control
characters and, in deleted or inserted text, ones that are invisible or hard to see, as in
`{+30<U+00A0>days+}`. A draft's own text isn't escaped if it looks like a mark or a code, so a
program should read the edit list and not the copy.

## What counts as a move
Only whole, identical paragraphs move. The drafts can't always settle which text moved, so there's
one rule: **a paragraph only moves if it passed something that stayed, either a whole paragraph or
four words in a row.** Otherwise the paragraph stays, and the stray words are deleted and inserted.

Copies of a paragraph are paired in order, and only those left over are deleted or inserted. A copy
that was lightly edited where it is comes last, so that the edit still shows if another copy moved.

These limits follow from the rules.
- **An edited paragraph never moves, and nor does a part of a paragraph.** It's shown as deleted and
  inserted, unless `--reuse` finds it.
- **An edit can look like a move.** If you edit one copy of a paragraph and add another copy
  elsewhere, the old text is shown as moved to the new copy, and the edited text as inserted.
- **A paragraph of several lines isn't a move if its line endings changed too,** as from LF to CR
  LF, since it's no longer identical.
- **Wrapping lines anew can count as changed words.** That happens if a paragraph comes twice, and
  one copy ends up wrapped as the other was, so that it seems to have moved.

## Text that repeats itself
A draft may have several copies of the same text, with lines that recur inside each. Clauses that go
or come are found by way of the phrases around them. Some repetition still defeats that. More is
then marked than changed, and paragraphs may be shown as moved:
- **The copies were edited in different ways,** so that few clauses come equally often in the two
  drafts. A whole copy that went or came has that effect too. It seldom matters unless a third or
  more of a copy's clauses changed.
- **What's left between two changes is very short,** under about 24 letters, or is only lines that
  recur.
- **A word changed right beside a clause that went or came.** It may be matched with that clause.

The edit list is still exact.

## Ignoring case
With `-i`, a word that only changed case isn't marked or counted.
```
$ printf 'No Implied warranty is given.\n' > first.txt
$ printf 'NO EXPRESS WARRANTY IS GIVEN.\n' > second.txt
$ ./worddiff compare first.txt second.txt -i
@@ line 1 → 1 @@
NO [-Implied-]{+EXPRESS+} WARRANTY IS GIVEN.

1 word deleted, 1 word inserted, 0 paragraphs moved.
```
If nothing else changed, it prints just `The drafts differ only in case.`
- **Only the letters A to Z are affected.** Every other character has to match exactly, so `É` and
  `é` still differ.
- **A move still has to be identical.** A paragraph that moved and changed case is shown as deleted
  and inserted. Adding `--reuse` shows that its words are the same, but only if it has at least 8.
- **A paragraph that only changed case is marked if a longer one moved past it.** The longer one is
  taken to have stayed, so the shorter one is deleted and inserted.
- **A paragraph in another case isn't a copy.** So if `Notice` becomes `NOTICE` and the only other
  `NOTICE` goes, `Notice` is shown as deleted and that `NOTICE` as moved.
- **The edit list stays exact.** `--edits` saves the same list as without `-i`, with every change of
  case, so `apply` still gives exactly the second draft.

## Text that was reused
With `--reuse`, a clause that moved and was reworded has only its changed words marked. The option
also finds a sentence or a line that moved.
```
$ stays='The seller delivers the goods at its own cost and risk.'
$ printf '%s\n' 'The buyer pays each invoice within 30 days.' '' "$stays" > old-terms.txt
$ printf '%s\n' "$stays" '' 'The buyer pays each invoice within 90 days.' > new-terms.txt
$ ./worddiff compare old-terms.txt new-terms.txt --reuse
@@ line 1 → 1 @@
[~reused at line 3: The buyer pays each invoice within 30 days.~]

The seller delivers the goods at its own cost and risk.

{~reused from line 1: The buyer pays each invoice within [-30-]{+90+} days.~}

1 word deleted, 1 word inserted, 0 paragraphs moved, 1 piece reused.
```
Each deletion and insertion is cut into pieces at its blank lines. A deleted piece and an inserted
one are paired if each shares the most four-word phrases with the other. The option only changes the
marked-up copy. Text that it misses stays deleted and inserted.
- **Short text is missed.** A piece needs at least 8 words.
- **A heavy rewrite is missed.** At least half of the words of each piece have to stay, and 4 of
  them in a row.
- **If a piece was split, or several were joined,** at most one of the parts is paired.
- **A piece that was repeated is missed.** A phrase only counts if the deleted pieces have it just
  once, and so do the inserted ones.
- **A clause that took the place of other text can be missed.** Stray words that the two share may
  stay, and cut the clause into parts that are too short.

## The edit list
This is the list that the first example saved.
```
$ cat changes.edits
worddiff edits 1
first 67 d9d27bb59e107d3b
second 68 cc6a0ff0a8379ad7
cut 14
delete "\n\n"
keep 11
delete "red"
insert "blue"
keep 37
insert "\n"
paste 0 14
insert "\n"
```
The header has each draft's size and xxHash64. The edits then go through the first draft in order,
counting bytes. `cut SIZE` passes over moved paragraphs, and `paste START SIZE` writes them in their
new place. Quoted text has the escapes `\n`, `\r`, `\t`, `\"`, `\\` and `\xNN`.

## Files that change, and saves that are interrupted
A draft that changes while it's read is noticed by its size and time. A change that keeps both, as a
write through a memory mapping may, can go unnoticed, and the draft is then read as a mix of its two
versions.

Ctrl-C during a save leaves the output file as it was, but may leave a hidden temporary file that
has a part of the new text.

## How it works
1. All cores read the drafts a chunk at a time. Vector comparisons race through identical stretches
   (src/skim.stet), and each long one is replaced by a marker, unless its paragraphs or sentences
   come again elsewhere. The steps below only see these abridged drafts (src/abridge.stet), and give
   the answer that they would for the full ones.
2. Vector comparisons measure the common prefix and suffix (src/stretches.stet), and mark where
   paragraphs, sentences and words end (src/prose.stet).
3. The copies of each paragraph are counted (src/census.stet). Only changed paragraphs are cut into
   sentences, and only changed sentences into words (src/cutting.stet). Each of those is a token,
   and equal tokens get the same number (src/keys.stet).
4. Phrases that both drafts have once tie them together, and the gaps between those are narrowed
   down to words. Text that repeats itself is matched at the nearest phrase, or by pairing the
   copies of its rarer phrases in order, whichever keeps more (src/align.stet).
5. Gaps that turn out to have the same words are only changes of spacing (src/respacing.stet).
6. A whole paragraph that went in one place and came in another is a move (src/moves.stet). If it
   passed too little, it stays (src/kept.stet), and steps 3 to 5 search the text on each side again.
7. The changes and the moves become an edit list, which is then checked (src/proposal.stet).
8. With `--reuse`, phrases tie deleted pieces to inserted ones (src/ties.stet), and steps 2 to 7
   compare each two that choose each other (src/reuse.stet).
9. The edits are grouped into changes (src/changes.stet), which are laid out in passages
   (src/layout.stet).

src/compare.stet runs steps 2 to 7, and src/markup.stet runs the last two.

With `-i`, steps 2 to 5, 7 and 8 read the abridged drafts in lower case. If that mistakes a
paragraph for a copy in another case, they're matched again with identical paragraphs kept whole
(src/caseless.stet).

`apply` goes through the first draft twice, to check the list and then to write (src/rebuild.stet).

## Time and memory
Drafts of 105 MB each took about these times on four cores of a busy Xeon. The scripts in bench/
write the first four pairs and time them. `apply --out` took 40 ms longer, as it waits for the disk.

| The drafts | `compare` | `apply` |
|-|-|-|
| 300 changes and 40 moved paragraphs | 40 ms, 20 MB | 65 ms, 20 MB |
| The same, with no blank lines | 45 ms, 25 MB | 60 ms, 20 MB |
| A change in one paragraph in ten, and 300 moved | 100 ms, 70 MB | 65 ms, 20 MB |
| The same, wrapped anew at 72 columns | 135 ms, 80 MB | 80 ms, 40 MB |
| A word changed in every paragraph | 0.5 s, 380 MB | 80 ms, 40 MB |
| The first case as one line, with no punctuation | 0.8 s, 820 MB | 50 ms, 20 MB |
| A catalogue of short lines that recur, changed at each end | 1.4 s, 1.2 GB | 60 ms, 20 MB |
| Unrelated texts | 3.4 s, 890 MB | 0.4 s, 600 MB |

Unrelated texts that are full of the same few phrases take about twice as long as others.

`--reuse` adds a few milliseconds at most to the first four, and 1 s and 250 MB to the last. With
100,000 reused pieces, it adds 1 to 2 s.

`-i` adds little if case changed in only a few places. If it changed throughout, nothing can be left
out, so the first two cases take 0.3 to 0.6 s and up to 700 MB, and the one-line case takes 0.9 s.
With `--edits` the drafts are also compared exactly, which takes as long as it does without `-i`.
That's 3.4 s if every word changed case.

A draft that comes from a pipe is held in memory. So are both drafts if they repeat themselves, if
either has the byte 0xFF, which UTF-8 never does, or if `--context` is longer than their paragraphs.
