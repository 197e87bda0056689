#!/usr/bin/env python3
"""Plants relatives and fragments among real files, and checks what the built program finds."""
import os
import random

from helpers import run, sections

ORIGINALS = 500

rng = random.Random(1)
vocabulary = [bytes(rng.choices(b"etaoinshrdlucmfw", k=rng.randint(2, 9))) for _ in range(3000)]
weights = [1 / rank for rank in range(1, len(vocabulary) + 1)]


def prose(size):
    """All the files draw on the same common words, as drafts by one writer would."""
    return b" ".join(rng.choices(vocabulary, weights, k=size // 2))[:size]


def edited(text, edits):
    for _ in range(edits):
        at = rng.randrange(len(text))
        text = text[:at] + prose(rng.randrange(20)) + text[at + rng.randrange(20):]
    return text


def write(name, contents):
    with open(f"heap/{name}", "wb") as file:
        file.write(contents)


os.mkdir("heap")
for n in range(ORIGINALS):
    text = prose(int(4000 * 2 ** rng.uniform(0, 5)))
    start = rng.randrange(len(text) * 3 // 4)
    write(f"{n}.original", text)
    write(f"{n}.edited", edited(text, 10))
    write(f"{n}.truncated", text[:len(text) * 4 // 5])
    write(f"{n}.quarter", text[start:start + len(text) // 4])

families, fragments = [], {}
for heading, rows in sections(run("group", input=run("digest", "heap"))):
    files = [tuple(row.split("heap/")[1].split(".")) for row in rows]
    if heading.startswith("Family"):
        families.append(files)
    elif heading == "Likely fragments":
        fragments = dict(zip(files[::2], files[1::2]))
    else:
        assert heading == "In no family", heading

assert len(families) == ORIGINALS, len(families)
for family in families:
    assert len({number for number, _ in family}) == 1, f"strangers were linked: {family}"
    assert {"original", "edited", "truncated"} <= {kind for _, kind in family}, family

for part, whole in fragments.items():
    assert part[0] == whole[0], f"{part} isn't from {whole}"
missed = [n for n in range(ORIGINALS) if (str(n), "quarter") not in fragments]
assert not missed, missed

# Each original's first 40% is padded with zeros, to its size or to several times that.
pairs = []
for n in range(ORIGINALS):
    with open(f"heap/{n}.original", "rb") as file:
        text = file.read()
    write(f"{n}.stump", text[:len(text) * 2 // 5].ljust(len(text) * (1 + n % 3), b"\0"))
    pairs.append((f"heap/{n}.stump", f"heap/{n}.original"))
report = run("group", input=run("digest", *(name for pair in pairs for name in pair)))
listed = [row.split()[-1] for row in dict(sections(report))["Likely fragments"]]
assert sorted(zip(listed[::2], listed[1::2])) == sorted(pairs), report
