# Reviews

The six bugs below have since been fixed, and so has leaving out FILE, the first review's second point
for the owner. Filler can still hide a stump, as README.md says.

## 2027-01-07, second review, at 755f9c4

Four more bugs. The code is as it was at the first review, below, so its two are still open too. All of
this was seen in the built program, on four cores.

### Bugs

**1. Saving two drafts during `digest` can drop one, as "the same file" as the other.**

    mkdir -p heap/many
    (cd heap/many; seq 100000 | split -l1 -a4)   # so that there's time to save
    seq 1 3000 > heap/a
    seq 50000 53000 > heap/z
    akin digest -o heap.list heap &
    sleep 0.1
    sed -i 's/^7$/seven/' heap/a
    sed -i 's/^50007$/seven/' heap/z
    wait $!

- Right: a line for `heap/z`, or else an error and exit code 1. The ticket's "Must hold" says that exit
  code 0 means a line for every file, as do rules 6 and 15 in NOTES.md. The two drafts are unrelated,
  and were never one file.
- Seen, five times in five: `"heap/z": passed over, as it's the same file as "heap/a"`, exit code 0, and
  a saved listing with no line for `heap/z`. Someone who trusts the note might delete that draft.
- This needs a disk that reuses inode numbers, and an editor that saves by renaming, as `sed -i` does.

**2. A folder that's renamed during `digest` is left out in silence.** With the same heap:

    mkdir heap/old
    seq 9000 > heap/old/draft
    akin digest -o heap.list heap &
    sleep 0.1
    mv heap/old heap/renamed
    wait $!

- Right: a line for the draft under either name, or else an error and exit code 1, by the same rules.
  The draft was in the heap throughout. Renaming a file at that moment does give the error.
- Seen, three times in three: no line for it, nothing on standard error, and exit code 0.

**3. The one whole draft is reported as a fragment of its own damaged, shorter copy.**

    seq 1 4000 > draft
    (head -c 16896 draft; yes UNREADABLESECTOR | tr -d '\n' | head -c 1024) > stump
    akin digest draft stump | akin group

- `stump` has lost its end, and has two sectors of the kind of marker that a recovery tool writes.
- Right: one family, and `draft` is no fragment. It has more bytes and all the text, and SPEC.md asks for
  "fragments of larger ones". The answer does meet NOTES.md's rule, which counts pieces.
- Seen: the family, and then `88% of 18893 draft`, `is in 17920 stump`. Deleting the fragment loses the
  only copy of the last 1,997 bytes. Two licence texts did it too, at up to `96% of`, and so did one
  with `--text`.
- README warns only that filler can count as one piece, and of wrong fragments of a few hundred bytes.
  This filler also hid some stumps of 33% to 58% of a text, which were then in no family and no fragment.
  Eleven other fillers, of 1 to 11 bytes, did neither.

**4. `group` takes minutes on copies of a draft and of one shorter revision.**

    mkdir copies
    seq 10001 11000 > long
    (seq 10001 10500; seq 50001 50200) > short
    for n in $(seq 20000); do cp long copies/long$n; cp short copies/short$n; done
    akin digest -o copies.list copies
    time akin group copies.list

- Right: one family and no fragments, in README's "second or two", as only relatives share text.
- Seen: that answer, after 340 s. With 5,000 copies of each it took 23 s. Without `short`, 0.4 s.
- It's like the first review's bug 1, but check it separately. It has just two digests, which are
  relatives, and 5,000 of each still take 19 s with `-m 100`, where the two can't be linked.

### For the owner to decide

1. **In a very large heap of small files, total strangers make families.** A million files, each 240
   characters of random base64, made nine families, and the first 200,000 made one. The first 100,000
   made none, nor did 100,000 notes of 45 random words. README says only that unrelated files "seldom
   score over 15%". Should a short signature need a closer match, or README warn of this?
2. **`compare` doesn't count a repeated line once, as `group` does.** `akin compare heap.list heap.list`
   prints `100%` for each file against itself, and each other pair four times. NOTES.md makes that
   promise only for `group`. Should it hold for both?

### Tried, with no fault found

- Permissions, which the first review left out: files and folders that can't be read, listed or
  searched, a read-only FILE or folder, and a FILE that's an unreadable input.
- A file overwritten while it's read, which gave an error, and a folder swapped for its copy.
- Each way to write `-o` and `-m`, empty and option-like names, 80,000 arguments, `-o /dev/stdout`, a
  heap reached through a link, 300 nested folders with 16 open files allowed, and a file of 5 GiB.
- `compare`, and `group`'s families and their rows at each `--min-similarity` from 0 to 100, against a
  model that tries every pair, on 120 edited, cut and padded drafts.
- Edited pairs in Chinese, Cyrillic, DNA letters, hex and bits, in UTF-8, UTF-16 and UTF-32. Each kind
  gave 100 families from 100 pairs, except bits in UTF-32, which gave 13 and had files set apart.

## 2027-01-07, at d2843ce

Two bugs. Neither changes a file. All of this was seen in the built program, on four cores.

### Bugs

**1. `group` takes minutes on one family that has just three different digests.**

    mkdir heap
    seq 10001 11000 > heap/base
    (seq 10001 10650; seq 50001 50350) > a
    (seq 70001 70350; seq 10351 11000) > b
    for n in $(seq 20000); do cp a heap/a$n; cp b heap/b$n; done
    akin digest -o heap.list heap
    time akin group heap.list

- Right: one family, in a second or two. That's README's time for 100,000 digests "if only relatives
  have text in common", and here every file is a copy of one draft or of its two revisions.
- Seen: the right family, after 285 s. With 5,000 copies of each it took 18 s, and with 10,000, 64 s.
  Without the copies of `b` it takes 0.5 s.
- The saved versions of one slowly edited draft do it too. 40,000 of a 750-word draft, with one word
  changed about every 100 saves, have 410 different digests, make one family and took 53 s.
- README warns of files that share a passage such as a licence, but not of one family or exact copies.

**2. A file that's also standard input is listed twice, and looks like a copy of itself.**

    seq 1 3000 > draft
    akin digest - draft < draft | akin group

- Right: one line, and a note for the second name. NOTES.md has that in rule 8, and in "A file or pipe
  that one run reaches twice". `akin digest draft /dev/stdin < draft` does so.
- Seen: Family 1, with `-` as the largest and `draft` at 100%, no note, and exit code 0. The file is
  also listed twice by `digest - /dev/stdin < draft`, and by `digest - heap < heap/draft`.

### For the owner to decide

README.md or NOTES.md allows each of these, but they could hurt a user. The worst is first.

1. **Data that's in no other file can be reported as 100% in one.** Let `draft` be `seq 1 3000`, and
   `results` be `seq 1 1500` and then 3,000 random lines of `true` or `false`. The report has
   `100% of 22893 results`, `is in 13893 draft`, though 72% of `results` is nowhere else. Two such
   files with different tables are 98% similar. README says that "filler" can count as one piece, but
   this is data, and the `cmp` that it advises can't check a fragment. Should such a file be set apart?
2. **Leaving out FILE destroys a draft.** `akin digest -o heap/*` replaces the heap's first file with
   the listing of the rest, in silence and with exit code 0. So does
   `cat draft | akin digest -o draft -`. Should a FILE that isn't empty or a listing be refused? That
   bears on the open question in NOTES.md.
3. **Some repetitive files make families.** Take 30 logs of 100 lines, each line drawn at random from
   the same two messages. None was set apart, and 15 made five families, with links of 50% to 56%.
   With 40 or 1,000 lines, all 30 are too repetitive. This meets the rule in NOTES.md, but SPEC.md
   says that repetitive files never link families. Should the rule be stricter?
4. **The gaps that earlier tickets left are still there.** Two listings of `heap` and `./heap` make each
   file its own 100% relative. A listing that has lost whole lines is accepted. Two 2.5 KB files that
   share only 1.5 KB of a licence make a family.

Smaller things:
- A save into the heap that's killed leaves its hidden file there. The next run lists that file, and
  then removes it, so the listing names a file that's gone.
- `group` holds a whole line in memory before it refuses it. Given 2 GB of zeros by mistake, it took
  4.2 GB, and given /dev/zero, it was killed.

### Tried, with no fault found

- `-o` with an input as FILE, by way of `..`, `//`, a trailing slash, links, /proc and /dev/fd. Also
  dangling and looping links, names of 255 bytes or not in UTF-8, and closed or full streams.
- Failing the calls that list, examine, open, read, write, sync and rename, under `-o`. Exit code 0
  always came with the whole listing, and no failed call left a hidden file.
- 554 odd names, with every byte that a name can have, as files, folders and arguments, through `group`.
- `--text` against a model of NOTES.md's four steps, on 1,500 files of broken UTF-8 and UTF-16.
- Stretches of 27% to 95% of 152 real source files, bare or padded, with and without `--text`. Each
  was in its source's family or was named as its fragment.
- Forty pipes that one writer fills in turn, a listing cut inside a line, and each of `digest` and
  `group` piped into itself.
- Families of 20,000 edited copies, stumps or scraps of one draft, which took under 2 s each.
