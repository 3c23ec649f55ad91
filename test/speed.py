#!/usr/bin/env python3
"""Checks that long drafts with a few changes take no longer than unrelated texts of their size.

It counts processor time, which other work on the machine changes less than the clock's.
"""
import os
import random
import subprocess
import sys

SIZE = 24_000_000


def seconds_to_compare(first, second, summary, *options):
    for name, text in [("first", first), ("second", second)]:
        with open(name, "w") as file:
            file.write(text)
    before = os.times()
    command = [os.environ["PROGRAM"], "compare", "first", "second", *options]
    page = subprocess.run(command, stdout=subprocess.PIPE, timeout=60).stdout
    after = os.times()
    if summary.encode() not in page[-200:]:
        sys.exit(f"expected '{summary}', but got: {page[-200:]}")
    return sum(after[2:4]) - sum(before[2:4])


def prose(seed):
    words = random.Random(seed).choices([f"{n:x}" for n in range(50_000)], k=SIZE // 5)
    return "".join(" ".join(words[at : at + 80]) + ".\n\n" for at in range(0, len(words), 80))


def records(form):
    return [form.format(n=n) for n in range(SIZE // len(form.format(n=100_000)))]


def check(name, *arguments):
    seconds = seconds_to_compare(*arguments)
    if seconds > LIMIT:
        sys.exit(f"{name} took {seconds:.1f} s, and unrelated texts only {LIMIT:.1f} s")


LIMIT = seconds_to_compare(prose(1), prose(2), "0 paragraphs moved")

items = "".join(records("Item {n}\nStatus: in stock\nShips in 2 days\nPrice on request\n"))
check(
    "a catalogue",
    f"First edition\n{items}Printed in 2026\n",
    f"Second edition\n{items}Printed in 2027\n",
    "2 words deleted, 2 words inserted, 0 paragraphs moved",
)
