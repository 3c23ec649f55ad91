#!/usr/bin/env python3
"""Checks that long drafts with a few changes take no longer than unrelated texts of their size.

It counts processor time, which other work on the machine changes less than the clock's.
"""
import os
import random
import subprocess
import sys

SIZE = 24_000_000

# Each record has some text of its own, and some that all the others have too.
FORMS = {
    "a catalogue": "Item {n}\nStatus: in stock\nShips in 2 days\nPrice on request\n",
    "JSON": '  {{\n    "id": {n},\n    "status": "in stock",\n    "price": "on request"\n  }},\n',
    "XML": "<item>\n  <id> {n} </id>\n  <status>in stock at the main warehouse</status>\n</item>\n",
    "a transcript": "THE WITNESS, UNDER OATH:\nI remember nothing of day {n}.\n",
    "notices": "Lot {n} is sold as it is seen.\n\nAll prices may change without notice.\n\n",
}

# How far through the draft each change is.
PLACES = [[0, 1], [0, 0.5], [0.3, 0.31, 0.99]]


def seconds_to_compare(first, second, summary):
    for name, parts in [("first", first), ("second", second)]:
        with open(name, "w") as file:
            file.write("".join(parts))
    before = os.times()
    command = [os.environ["PROGRAM"], "compare", "first", "second"]
    page = subprocess.run(command, stdout=subprocess.PIPE, timeout=60).stdout
    after = os.times()
    if summary.encode() not in page[-200:]:
        sys.exit(f"expected '{summary}', but got: {page[-200:]}")
    return sum(after[2:4]) - sum(before[2:4])


def prose(seed):
    words = random.Random(seed).choices([f"{n:x}" for n in range(50_000)], k=SIZE // 5)
    return [" ".join(words[at : at + 80]) + ".\n\n" for at in range(0, len(words), 80)]


def few_changes():
    """Gives the name of each case, its two drafts and its summary."""
    for name, form in FORMS.items():
        records = [form.format(n=n) for n in range(SIZE // len(form.format(n=100_000)))]
        for places in PLACES:
            first, second = list(records), list(records)
            for at in [round(place * (len(records) - 1)) for place in places]:
                first[at], second[at] = "Old " + records[at], "New " + records[at]
            summary = f"{len(places)} words deleted, {len(places)} words inserted, 0 paragraphs"
            yield f"{name}, changed at {places}", first, second, summary


unrelated = prose(1), prose(2), "0 paragraphs moved"
limit = seconds_to_compare(*unrelated)
for name, *case in few_changes():
    seconds = seconds_to_compare(*case)
    if seconds > limit:  # The machine may have got busier since the limit was measured.
        limit, seconds = seconds_to_compare(*unrelated), seconds_to_compare(*case)
    if seconds > limit:
        sys.exit(f"{name}, took {seconds:.1f} s, and unrelated texts only {limit:.1f} s")
