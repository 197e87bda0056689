#!/usr/bin/env python3
"""Groups heaps of a few different files, each with a great many exact copies."""
import random
import time

from helpers import row_counts, run

# Each run takes about a second. Comparing the copies pair by pair would take minutes.
TIMEOUT = 30

rng = random.Random(1)


def grouped(title, files, *options):
    """Takes each file's text and number of copies. Returns the report's headings and numbers of rows."""
    digests = [
        (run("digest", "-", input=text.encode(), timeout=TIMEOUT).decode().split()[0], copies)
        for text, copies in files
    ]
    listing = "".join(
        f"{digest}  {copy}.{n}\n" for n, (digest, copies) in enumerate(digests) for copy in range(copies)
    )
    start = time.monotonic()
    report = run("group", *options, input=listing.encode(), timeout=TIMEOUT)
    print(f"{title}: {time.monotonic() - start:.1f} s")
    return row_counts(report)


def seq(first, last):
    return "".join(f"{n}\n" for n in range(first, last + 1))


def word():
    return "".join(rng.choices("etaoinshrdlucmfw", k=rng.randint(2, 9)))


def versions(words, count):
    """Each is one word from the last."""
    words = list(words)
    for _ in range(count):
        words[rng.randrange(len(words))] = word()
        yield " ".join(words)


base = seq(10001, 11000)
pair = [(base, 20_000), (seq(10001, 10500) + seq(50001, 50200), 20_000)]
assert grouped("a draft and a revision", pair) == [("Family 1", 40_000)]
assert grouped("the same, apart", pair, "-m", "100") == [("Family 1", 20_000), ("Family 2", 20_000)]

revisions = [seq(10001, 10650) + seq(50001, 50350), seq(70001, 70350) + seq(10351, 11000)]
fork = [(base, 1)] + [(text, 20_000) for text in revisions]
assert grouped("two revisions", fork) == [("Family 1", 40_001)]

draft = [word() for _ in range(750)]
history = [(text, 200) for text in versions(draft, 400)]
assert grouped("400 versions", history) == [("Family 1", 80_000)]


def changed(words):
    """Returns a stretch of the words, often with new ones before or after it."""
    kept = rng.randint(len(words) // 3, len(words))
    start = rng.randint(0, len(words) - kept)
    before, after = ([word() for _ in range(rng.choice([0, 100, 300]))] for _ in range(2))
    return before + words[start:start + kept] + after


# However the files are related, copies only add rows. Many of these pairs share runs, and yet aren't
# relatives, or a fragment and its source.
for n in range(6):
    texts = {
        text
        for _ in range(rng.choice([2, 5, 20]))
        for text in versions(changed(draft), rng.choice([1, 3, 20]))
    }
    copies, options = 60_000 // len(texts), ("-m", str(rng.choice([30, 50, 80, 100])))
    few = grouped(f"{len(texts)} files, twice", [(text, 2) for text in texts], *options)
    many = grouped(f"{copies} times", [(text, copies) for text in texts], *options)
    assert many == [(heading, rows // 2 * copies) for heading, rows in few], (few, many)
