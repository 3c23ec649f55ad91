"""Times builds of the program on the pairs that make_drafts.py wrote.

    python3 bench/time.py FOLDER PROGRAM...

It prints the median time and the peak memory of `compare`, of `apply` to standard output, and of
`apply --out`.
"""
import filecmp
import os
import statistics
import sys
import time

ROUNDS = 21


def run(command, output):
    """Returns the milliseconds and the megabytes that a command took."""
    if os.path.exists(output):
        os.remove(output)
    to_output = (os.POSIX_SPAWN_OPEN, 1, output, os.O_WRONLY | os.O_CREAT, 0o644)
    start = time.perf_counter()
    _, _, usage = os.wait4(os.posix_spawn(command[0], command, os.environ, file_actions=[to_output]), 0)
    return 1000 * (time.perf_counter() - start), usage.ru_maxrss / 1024


def summary(runs):
    return f"{statistics.median(ms for ms, _ in runs):6.1f} ms {max(mb for _, mb in runs):4.0f} MB"


def main(folder, *programs):
    page, edits, rebuilt = (f"{folder}/{name}" for name in ["page", "edits", "rebuilt"])
    for name in ["light", "edited", "wrapped", "lines"]:
        first, second = f"{folder}/{name}.1", f"{folder}/{name}.2"
        compares, applies, saves = ({p: [] for p in programs} for _ in range(3))
        for turn in range(ROUNDS):
            for program in programs:
                compares[program].append(run([program, "compare", first, second, "-e", edits], page))
                applies[program].append(run([program, "apply", first, edits], rebuilt))
                assert turn > 0 or filecmp.cmp(second, rebuilt, shallow=False)
                os.remove(rebuilt)
                saves[program].append(run([program, "apply", first, edits, "-o", rebuilt], page))
        for program in programs:
            print(f"{name:8}", *(summary(runs[program]) for runs in [compares, applies, saves]), program)


main(*sys.argv[1:])
