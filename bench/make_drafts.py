"""Writes four pairs of drafts to time the program on.

    python3 bench/make_drafts.py FOLDER [PARAGRAPHS]

The 200,000 paragraphs that it writes by default come to about 100 MB a draft.
"""
import itertools
import random
import sys
import textwrap

rng = random.Random(1)
LETTERS = "eeeeeetttttaaaaooooiiiinnnnsssshhhrrrddllcumwfgypbvk" * 3 + "éüñ’"
WORDS = [
    "".join(rng.choices(LETTERS, k=min(1 + rank.bit_length() // 2, 7) + rng.randrange(3)))
    for rank in range(1, 60_000)
]

# By Zipf's law, a word is as common as one over its rank.
WEIGHTS = list(itertools.accumulate(1 / rank for rank in range(1, len(WORDS) + 1)))
HEADINGS = ["Notes", "Summary", "* * *", "Further reading", "Background", "Chapter the next"]


def words(count):
    return rng.choices(WORDS, cum_weights=WEIGHTS, k=count)


def sentence():
    chosen = [word + "," if rng.random() < 0.06 else word for word in words(rng.randint(4, 32))]
    return " ".join(chosen).capitalize() + rng.choice("......?!")


def paragraph():
    if rng.random() < 0.03:
        return rng.choice(HEADINGS)
    return " ".join(sentence() for _ in range(rng.randint(1, 8)))


def changed(text):
    """Replaces, inserts or deletes one to three words."""
    parts = text.split(" ")
    at, count, kind = rng.randrange(len(parts)), rng.randint(1, 3), rng.randrange(3)
    parts[at : at + (count if kind else 0)] = words(count) if kind < 2 else []
    return " ".join(parts) or "Gone"


def revised(draft, changes, moves):
    draft = list(draft)
    for at in rng.sample(range(len(draft)), min(changes, len(draft))):
        draft[at] = changed(draft[at])
    for _ in range(moves):
        moved = draft.pop(rng.randrange(len(draft)))
        draft.insert(rng.randrange(len(draft) + 1), moved)
    return draft


def wrapped(text):
    return textwrap.fill(text, 72, break_long_words=False, break_on_hyphens=False)


def main(folder, count="200000"):
    first = [paragraph() for _ in range(int(count))]
    light = revised(first, 300, 40)
    edited = revised(first, len(first) // 10, 300)
    for name, second, lay_out, between in [
        ("light", light, str, "\n\n"),
        ("edited", edited, str, "\n\n"),
        ("wrapped", edited, wrapped, "\n\n"),
        ("lines", light, str, "\n"),
    ]:
        for number, draft in [(1, first), (2, second)]:
            with open(f"{folder}/{name}.{number}", "w", encoding="utf-8") as file:
                file.write(between.join(map(lay_out, draft)) + "\n")


main(*sys.argv[1:])
