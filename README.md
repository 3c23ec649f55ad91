# worddiff

Shows which words changed between two drafts of a long document, and which paragraphs merely moved.
It can also save the changes as an edit list, which turns the first draft into the second.

Build it with `stet build -o worddiff`.

```
$ printf 'Thanks to Ann.\n\nShe wore a red hat to the fair, and lost it there.\n' > first.txt
$ printf 'She wore a blue hat to the fair, and lost it there.\n\nThanks to Ann.\n' > second.txt
$ ./worddiff compare first.txt second.txt --edits changes.edits
@@ line 1 → 1 @@
[~moved to line 3: Thanks to Ann.~]

She wore a [-red-]{+blue+} hat to the fair, and lost it there.

{~moved from line 1: Thanks to Ann.~}

1 word deleted, 1 word inserted, 1 paragraph moved.
$ ./worddiff apply first.txt changes.edits | cmp - second.txt
```

| Command or option | What it does |
|-|-|
| `compare FIRST SECOND` | Prints a marked-up copy, in color on a terminal unless `NO_COLOR` is set |
| `-c`, `--context WORDS` | Shows this many words on each side of a change, 8 by default |
| `--spaces` | Also marks changes that only affect spacing, such as lines that were wrapped anew |
| `-e`, `--edits FILE` | Saves the edit list |
| `apply FIRST EDITS` | Prints the second draft |
| `-o`, `--out FILE` | Saves it instead |

`compare` exits with 0 if the drafts are identical, and with 1 if they differ. Both commands exit
with 2 for trouble.

## The edit list
```
worddiff edits 1
first 67 d9d27bb59e107d3b
second 68 cc6a0ff0a8379ad7
cut 14
delete "\n\n"
keep 11
delete "red"
insert "blue"
keep 37
insert "\n"
paste 0 14
insert "\n"
```
The header has each draft's size and xxHash64. The edits then go through the first draft in order,
counting bytes. `cut SIZE` passes over moved paragraphs, and `paste START SIZE` writes them in their
new place. Quoted text has the escapes `\n`, `\r`, `\t`, `\"`, `\\` and `\xNN`.

## How it works
1. Vector comparisons measure the common prefix and suffix (src/stretches.stet), and mark where
   paragraphs, sentences and words end (src/prose.stet).
2. Only changed paragraphs are cut into sentences, and only changed sentences into words
   (src/tokens.stet). In between, each piece is just compared with the one that's expected next
   (src/numbering.stet).
3. Phrases that both drafts have once tie them together, and the gaps between those are narrowed
   down to words. Text that repeats itself is matched at the nearest phrase (src/align.stet).
4. A whole paragraph that went in one place and came in another is a move (src/moves.stet).

Two drafts of 120 MB each took about these times on one Xeon. Both are held in memory.

| The drafts | Time | Memory |
|-|-|-|
| 100 words changed and 20 paragraphs moved | 0.2 s | 250 MB |
| The same, with no blank lines | 0.5 s | 350 MB |
| A word changed in every paragraph | 2 s | 670 MB |
| The first case as one line, with no punctuation | 4 s | 1.8 GB |
| Unrelated texts | 8 s | 2.6 GB |

## What's proved, checked and tested
**Proved:** The vector code measures common prefixes and suffixes exactly. Once an edit list has
been read, applying it never crashes, succeeds just when it fits the draft, and writes exactly what
its edits say.

**Checked on every comparison,** by a check that's proved to let no wrong list through: the edit
list gives exactly the second draft, and no edit starts or ends inside a word. If the search ever
broke either rule, the command would stop before it wrote anything.

**Only tested:**
- The search passes that check, and its changes are small. They aren't always the smallest possible.
- Only whole, identical paragraphs move, and one that each draft has once either stays or moves.
- A plain comparison with no vectors or hashing (src/plain_*.tests) gives the same list.
- A saved list reads back the same, and one that's damaged or for another draft is refused.
- The marked-up copy is right, and no input is overwritten.
