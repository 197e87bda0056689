# Notes

## Open questions about the spec
None.

## Rules that must always hold
1. Identical files get identical digests of each kind, and files with the same text get the same digest
   of text, whatever their encoding and layout. Their names make no difference, and nor does how the
   reads divide them, even inside a character.
2. Two files are just as similar whichever of them comes first.
3. Two digests are called incomparable exactly when they have no piece size in common.
4. No verdict, family or fragment ever comes from a digest of text and a digest of bytes together.
5. A file that's too short or repetitive to judge is listed apart and never links a family, not even
   with an identical file.
6. A fragment never links families. It joins one only if it's similar enough as a whole.
7. Whether one file that can be judged holds another depends on their pieces, and never on which has
   more bytes. No file is a fragment of itself, and no two are each a fragment of the other.
8. The index only saves time: the report is the one that trying every pair would give, in whatever
   order the digests come. So no run is ignored, however many files share it.
9. No file goes missing: each one is in the report, or else an error names it or its folder. That holds
   even if I save or rename files during the run, within the limits in README.md. So with `-o`, an exit
   code of 0 means that the listing was saved, and has a line for every other file.
10. One run of `digest` never makes a file look like a copy of itself by listing it under two paths, and
    it passes a file over as another only if the two really are one file.
11. My files are only read, and never changed. The one file that's written is the FILE of `digest -o`,
    which never replaces a file that holds anything but a listing. FILE holds either what it held before
    or the whole new listing, and never a part of one.

## Other rules

### Finding files
- In a folder, only regular files are digested, in order of name. Links, pipes and devices are passed
  over in silence, but are read if the command line names them.
- A file or pipe that one run reaches twice, by overlapping folders or by any kind of link, is listed
  under its first name. Each other name gets a note on standard error, which isn't an error. But if
  standard input is a regular file that's also reached by a name, that name gets the line, whichever
  comes first, and `-` gets the note.
- Two names are one file if they have both the same device and the same inode number at the same time,
  as two hard links do. If the two are no longer one file when all have been read, the name that was
  passed over gets an error.
- A file or folder that's renamed or removed between being found and being read gets an error. It may
  also get its line, under its new name.
- A file whose path is over about 4,096 bytes can't be read.

### A file's text
With `--text`, no file is refused for what it holds. Its text comes from these steps, in order.
1. A file that begins with FF FE is UTF-16, little-endian, and with FE FF, big-endian. Unpaired
   surrogates and an odd last byte are dropped. Any other file is UTF-8, where each byte that isn't
   part of a well-formed character is read as Windows-1252. Bytes 81, 8D, 8F, 90 and 9D are then the
   code points of those numbers.
2. U+0000, U+00AD, U+FEFF and Unicode's 25 white space characters are dropped.
3. U+2018 and U+2019 become `'`, and U+201C and U+201D become `"`.
4. A run of more than eight of one character is cut to eight.

### Saving
- If the listing can't be saved, a message names FILE and says why, and the exit code is 3 even if some
  file couldn't be read too. A FILE that exists but can't be read is refused.
- If FILE is a symbolic link, the file that it leads to is replaced. A file keeps its permissions. A
  pipe or a device, other than /dev/null, can't be replaced in one step, and so can't be saved to.
- FILE is recognized under any of its names, even a hard link's, both as a PATH and below a folder. Below
  a folder, those names get no note.

### Listings
- In a name, a backslash and any byte that isn't printable UTF-8 are written as `\xNN`.
- `group` and `compare` stop at the first bad line, and print no results. They pass over empty lines,
  and print nothing for an empty listing. A last line with no line ending is bad, since it may have been
  cut short.
- In one run of `compare` or `group`, over all its listings, the first digest sets the kind. A digest
  of the other kind is a bad line, even if it's too short to judge.
- One name with two different digests counts as two files.

### Judging and grouping
- A file is too short if it has under 192 bytes, or under 768 bytes and under 12 pieces. Otherwise
  it's too repetitive if it has under 12 pieces, or over a third of its runs are repeats. So a text
  that's written out twice is too repetitive, and so is a file of over 6 TiB or so, where pieces stop
  growing.
- A file whose pieces average over four times the piece size gets empty signatures, and so counts as
  having no pieces. That happens to a long table of just a few values. A run of one byte, such as
  padding, counts as one byte in that average.
- `compare` says "incomparable" in preference to "too short or repetitive". It doesn't ask for a
  shared run, so it can give 50% or more to a pair that `group` doesn't link. Unlike `group`, it doesn't
  say when the digests are of text.
- Percentages are rounded down.
- A fragment has a run in common with its source, and at most 3/4 as many pieces as the source has less
  its repeats. Leaving out its two end pieces, a fragment needs 12 that aren't repetitive, and 75% of
  them have to be found.
- A fragment is listed once, with the closest match among the 16 highest-ranking files that hold it.
  It also keeps its own row, in a family or in none.
- Files rank by piece size, then number of pieces, then bytes, then name. The report is in that order,
  except that a family's rows go by bytes.
