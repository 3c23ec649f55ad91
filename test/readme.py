#!/usr/bin/env python3
"""Runs the examples in README.md, in order, and checks that they print what it shows."""
import os
import pathlib
import subprocess
import sys

readme = (pathlib.Path(__file__).resolve().parent.parent / "README.md").read_text(encoding="utf-8")
os.symlink(os.environ["PROGRAM"], "worddiff")

for example in readme.split("```\n")[1::2]:
    lines = example.splitlines(keepends=True)
    commands = "".join(line[2:] for line in lines if line.startswith("$ "))
    shown = "".join(line for line in lines if not line.startswith("$ "))
    if commands.startswith("stet build"):
        continue
    run = subprocess.run(["sh", "-c", commands], capture_output=True, encoding="utf-8", timeout=60)
    if run.stdout + run.stderr != shown:
        sys.exit(f"{commands}should print:\n{shown}but printed:\n{run.stdout}{run.stderr}")
