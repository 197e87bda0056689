#!/usr/bin/env python3
"""Checks the built program's digests of text against Python's codecs, on files saved in many ways."""
import codecs
import os
import random
import re
import subprocess
import textwrap
import time

from helpers import PROGRAM, run, sections

DRAFTS = 120

rng = random.Random(1)


def as_windows_1252(error):
    byte = error.object[error.start:error.start + 1]
    return byte.decode("cp1252", "ignore") or chr(byte[0]), error.start + 1


codecs.register_error("as_windows_1252", as_windows_1252)


def text_of(contents):
    if contents[:2] in (codecs.BOM_UTF16_LE, codecs.BOM_UTF16_BE):
        units = contents[:len(contents) // 2 * 2]
        text = re.sub("[\ud800-\udfff]", "", units.decode("utf-16", "surrogatepass"))
    else:
        text = contents.decode("utf-8", "as_windows_1252")

    # Python counts 1C to 1F as white space, and Unicode doesn't.
    text = re.sub(r"[\0\xad\ufeff]|[^\S\x1c-\x1f]", "", text)
    text = text.translate(str.maketrans("‘’“”", "''\"\""))
    return re.sub(r"(.)\1{8,}", lambda run: run[1] * 8, text).encode()


def expect_digests(folder, files):
    """Each line is what `digest` prints for the file's text, and no file changes."""
    os.makedirs(folder)
    os.makedirs(f"converted/{folder}")
    for name, contents in files.items():
        for path, data in [(f"{folder}/{name}", contents), (f"converted/{folder}/{name}", text_of(contents))]:
            with open(path, "wb") as file:
                file.write(data)

    listing = run("digest", "--text", folder)
    expected = run("digest", folder, cwd="converted").splitlines()
    assert len(expected) == len(files)
    for line, plain_line in zip(listing.splitlines(), expected, strict=True):
        assert line == b"text:" + plain_line, (line, plain_line)
    for name, contents in files.items():
        with open(f"{folder}/{name}", "rb") as file:
            assert file.read() == contents, name
    return listing


# Every character in each encoding, and bytes that are in none.
every_char = "\ufeff" + "".join(chr(point) for point in range(0x110000) if not 0xD800 <= point <= 0xDFFF)
odd = {encoding: every_char.encode(encoding) for encoding in ["utf-8", "utf-16-le", "utf-16-be"]}
edges = bytes.fromhex("00 20 61 7f 80 85 8f 90 92 9f a0 bf c1 c2 d8 db dc df e0 ed ef f0 f4 f5 fe ff")
for n in range(600):
    size = rng.randrange(200_000 if n < 12 else 40)
    noise = rng.randbytes(size) if n % 2 else bytes(rng.choices(edges, k=size))
    odd[str(n)] = [b"", codecs.BOM_UTF16_LE, codecs.BOM_UTF16_BE][n % 3] + noise
expect_digests("odd", odd)

# Each draft's copies make one family, in which they're all 100% alike. No word has é’’, since in
# Windows-1252 that's also a character of UTF-8, and so has another text.
words = ("".join(rng.choices("etaoinshrdlucmfwé’", k=rng.randint(2, 9))) for _ in range(3000))
vocabulary = [word for word in words if "é’’" not in word]
ways = {
    "original": lambda text: textwrap.fill(text, 72).encode(),
    "crlf": lambda text: textwrap.fill(text, 72).replace("\n", "\r\n").encode("utf-8-sig"),
    "rewrapped": lambda text: textwrap.fill(text, 40).replace("’", "'").encode(),
    "utf16": lambda text: text.encode("utf-16"),
    "windows": lambda text: text.encode("cp1252") + bytes(5000),
}
drafts = [" ".join(rng.choices(vocabulary, k=rng.randint(200, 2000))) for _ in range(DRAFTS)]
heap = {f"{n}.{way}": save(text) for n, text in enumerate(drafts) for way, save in ways.items()}
preface, *families = sections(run("group", input=expect_digests("heap", heap)))
assert preface == ("Compared as text. Sizes count only the text.", []), preface
assert len(families) == DRAFTS, len(families)
for _, family in families:
    rows = [row.split() for row in family]
    assert [row[0] for row in rows] == ["largest"] + ["100%"] * (len(ways) - 1), family
    assert len({row[2].split(".")[0] for row in rows}) == 1, family

# A pipe may bring one byte at a time.
for encoding in ["utf-8", "utf-16"]:
    command = [PROGRAM, "digest", "-t", "-"]
    with subprocess.Popen(command, stdin=subprocess.PIPE, stdout=subprocess.PIPE, bufsize=0) as reader:
        for byte in "café’ 😀".encode(encoding):
            time.sleep(0.01)
            reader.stdin.write(bytes([byte]))
        assert reader.communicate()[0] == b"text:" + run("digest", "-", input="café'😀".encode())
