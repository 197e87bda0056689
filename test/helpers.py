"""What the Python scripts here share. With no #! line, this isn't run as a test."""
import os
import subprocess

PROGRAM = os.environ["PROGRAM"]


def run(*arguments, **options):
    """Returns what the built program prints, and fails unless it exits with 0."""
    return subprocess.run([PROGRAM, *arguments], stdout=subprocess.PIPE, check=True, **options).stdout


def sections(report):
    """Returns the heading and the rows of each section of what `group` printed."""
    return [(lines[0], lines[1:]) for lines in map(str.splitlines, report.decode().split("\n\n"))]


def row_counts(report):
    return [(heading, len(rows)) for heading, rows in sections(report)]
