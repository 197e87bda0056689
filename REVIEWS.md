# Reviews

## 2027-01-07, at d2843ce

Two bugs. Neither changes a file. All of this was seen in the built program, on four cores.

### Bugs

**1. `group` takes minutes on one family that has just three different digests.**

    mkdir heap
    seq 10001 11000 > heap/base
    (seq 10001 10650; seq 50001 50350) > a
    (seq 70001 70350; seq 10351 11000) > b
    for n in $(seq 20000); do cp a heap/a$n; cp b heap/b$n; done
    akin digest -o heap.list heap
    time akin group heap.list

- Right: one family, in a second or two. That's README's time for 100,000 digests "if only relatives
  have text in common", and here every file is a copy of one draft or of its two revisions.
- Seen: the right family, after 285 s. With 5,000 copies of each it took 18 s, and with 10,000, 64 s.
  Without the copies of `b` it takes 0.5 s.
- The saved versions of one slowly edited draft do it too. 40,000 of a 750-word draft, with one word
  changed about every 100 saves, have 410 different digests, make one family and took 53 s.
- README warns of files that share a passage such as a licence, but not of one family or exact copies.

**2. A file that's also standard input is listed twice, and looks like a copy of itself.**

    seq 1 3000 > draft
    akin digest - draft < draft | akin group

- Right: one line, and a note for the second name. NOTES.md has that in rule 8, and in "A file or pipe
  that one run reaches twice". `akin digest draft /dev/stdin < draft` does so.
- Seen: Family 1, with `-` as the largest and `draft` at 100%, no note, and exit code 0. The file is
  also listed twice by `digest - /dev/stdin < draft`, and by `digest - heap < heap/draft`.

### For the owner to decide

README.md or NOTES.md allows each of these, but they could hurt a user. The worst is first.

1. **Data that's in no other file can be reported as 100% in one.** Let `draft` be `seq 1 3000`, and
   `results` be `seq 1 1500` and then 3,000 random lines of `true` or `false`. The report has
   `100% of 22893 results`, `is in 13893 draft`, though 72% of `results` is nowhere else. Two such
   files with different tables are 98% similar. README says that "filler" can count as one piece, but
   this is data, and the `cmp` that it advises can't check a fragment. Should such a file be set apart?
2. **Leaving out FILE destroys a draft.** `akin digest -o heap/*` replaces the heap's first file with
   the listing of the rest, in silence and with exit code 0. So does
   `cat draft | akin digest -o draft -`. Should a FILE that isn't empty or a listing be refused? That
   bears on the open question in NOTES.md.
3. **Some repetitive files make families.** Take 30 logs of 100 lines, each line drawn at random from
   the same two messages. None was set apart, and 15 made five families, with links of 50% to 56%.
   With 40 or 1,000 lines, all 30 are too repetitive. This meets the rule in NOTES.md, but SPEC.md
   says that repetitive files never link families. Should the rule be stricter?
4. **The gaps that earlier tickets left are still there.** Two listings of `heap` and `./heap` make each
   file its own 100% relative. A listing that has lost whole lines is accepted. Two 2.5 KB files that
   share only 1.5 KB of a licence make a family.

Smaller things:
- A save into the heap that's killed leaves its hidden file there. The next run lists that file, and
  then removes it, so the listing names a file that's gone.
- `group` holds a whole line in memory before it refuses it. Given 2 GB of zeros by mistake, it took
  4.2 GB, and given /dev/zero, it was killed.

### Tried, with no fault found

- `-o` with an input as FILE, by way of `..`, `//`, a trailing slash, links, /proc and /dev/fd. Also
  dangling and looping links, names of 255 bytes or not in UTF-8, and closed or full streams.
- Failing the calls that list, examine, open, read, write, sync and rename, under `-o`. Exit code 0
  always came with the whole listing, and no failed call left a hidden file.
- 554 odd names, with every byte that a name can have, as files, folders and arguments, through `group`.
- `--text` against a model of NOTES.md's four steps, on 1,500 files of broken UTF-8 and UTF-16.
- Stretches of 27% to 95% of 152 real source files, bare or padded, with and without `--text`. Each
  was in its source's family or was named as its fragment.
- Forty pipes that one writer fills in turn, a listing cut inside a line, and each of `digest` and
  `group` piped into itself.
- Families of 20,000 edited copies, stumps or scraps of one draft, which took under 2 s each.
