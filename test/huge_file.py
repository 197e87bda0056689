#!/usr/bin/env python3
"""Digests a file of over 4 GiB, which takes no room on the disk."""
import os

from helpers import run

with open("huge", "wb") as file:
    file.write(b"start")
    file.seek(1 << 32)
    file.write(b"end")

assert run("digest", "huge").startswith(b"4294967299:16:")
assert run("digest", "-t", "huge").split()[0] == b"text:" + run("digest", "-", input=b"startend").split()[0]
os.remove("huge")
