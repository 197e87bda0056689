# Notes

## Open questions about the spec
- **May a fragment link two families?** Here it may not, or one licence text or quoted passage would
  merge every file that holds it. A truncated file joins a family only if enough of it is left to
  be similar as a whole.
- **Do identical files that are too short or repetitive form a family?** Here they don't. They're
  listed apart like any other such file.

## Rules that must always hold
1. Identical files get identical digests, whatever they're called and however they're read.
2. Two files are just as similar whichever of them comes first.
3. Two digests are called incomparable exactly when they have no piece size in common.
4. A file that's too short or repetitive to judge is listed apart, and never links a family.
5. The index only saves time: the report is the one that trying every pair would give, in whatever
   order the digests come.
6. No file goes missing: each one is in the report, or else an error says why not.
7. My files are only read, and never changed.
