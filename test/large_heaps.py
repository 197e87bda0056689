#!/usr/bin/env python3
"""Groups listings that are far too large for trying every pair. The argument is their length."""
import base64
import random
import sys
import time

from helpers import row_counts, run

COUNT = int(sys.argv[1]) if len(sys.argv) > 1 else 100_000

rng = random.Random(1)


def symbols(count):
    return base64.b64encode(rng.randbytes(count)).decode()[:count]


def edited(signature):
    at = rng.randrange(len(signature) - 2)
    return signature[:at] + symbols(3) + signature[at + 3:]


def line(name, finest, size=150_000):
    return f"{size}:1024:{finest}:{symbols(75)}:{symbols(38)}:{symbols(19)}  {name}\n"


def expect_sections(title, lines, expected):
    with open("listing", "w") as listing:
        listing.writelines(lines)
    start = time.monotonic()
    report = run("group", "listing", timeout=300)
    print(f"{title}: {time.monotonic() - start:.1f} s")
    found = row_counts(report)
    assert found == expected, found[:10]


expect_sections(
    "strangers",
    (line(n, symbols(150)) for n in range(COUNT)),
    [("In no family", COUNT)],
)

expect_sections(
    "families of four",
    (
        line(f"{n}.{k}", edited(original))
        for n in range(COUNT // 4)
        for original in [symbols(150)]
        for k in range(4)
    ),
    [(f"Family {n + 1}", 4) for n in range(COUNT // 4)],
)

# Here every pair shares runs, so the index alone would rule nothing out. A fragment takes two rows.
original = symbols(150)
expect_sections(
    "one family, and its fragments",
    (
        line(n, edited(original)) if n % 2 else line(n, edited(original[40:90]), 50_000)
        for n in range(COUNT)
    ),
    [("Family 1", COUNT // 2), ("Family 2", COUNT // 2), ("Likely fragments", COUNT)],
)

# Filler gives each damaged copy a third more pieces than the whole ones, but it can't hold them.
original = symbols(140)
expect_sections(
    "one family, half of it with filler",
    (line(n, edited(original) if n % 2 else edited(original[:125]) + "o" * 63) for n in range(COUNT)),
    [("Family 1", COUNT)],
)

expect_sections(
    "files that can't be judged",
    (line(n, "AB" * 75) if n % 2 else line(n, symbols(5), 100) for n in range(COUNT)),
    [("Too short to judge", COUNT // 2), ("Too repetitive to judge", COUNT // 2)],
)
