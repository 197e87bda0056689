# akin

akin sorts out a heap of files in which no two are quite alike, such as drafts recovered from a disk. It
gives each file a one-line digest. From the digests alone, it then finds families of edited or truncated
relatives, and likely fragments of other files. It only reads your files, and writes none but a listing
that you ask it to save.

## Sort a heap

Build the program with `stet build -o akin`, and put it on your PATH. Then `akin digest` makes a
*listing*, which has a line for each file, and `akin group` turns that into a report. You can try it in
an empty folder:

    mkdir heap
    seq 1 3000 > heap/draft
    sed '/50$/s/$/ edited/' heap/draft > heap/edited
    head -n 2500 heap/draft > heap/truncated
    sed -n 1200,2000p heap/draft > heap/scrap
    seq 50000 52000 > heap/other
    yes filler | head -n 500 > heap/filler
    echo hello > heap/note
    akin digest heap | akin group

That prints:

    Family 1
         largest      14103  heap/edited
             66%      13893  heap/draft
             51%      11393  heap/truncated

    In no family
                      12006  heap/other
                       4005  heap/scrap

    Likely fragments
         100% of       4005  heap/scrap
           is in      13893  heap/draft

    Too short to judge
                          6  heap/note

    Too repetitive to judge
                       3500  heap/filler

Each row has a file's size and name. In a family, the percentage is the file's similarity to the largest.
For a fragment, it's how much of the fragment was found in the other file.

The report is a guide, and 100% doesn't mean identical. Read [Limits](#limits) before you delete anything.

## Commands

| Command | What it does |
|-|-|
| `akin digest PATH...` | It prints a line for each file, and each file below a folder. `-` is standard input. |
| `akin digest -o FILE PATH...` | It saves those lines in FILE. The long form is `--output`. |
| `akin digest --text PATH...` | It digests each file's text instead of its bytes. The short form is `-t`. |
| `akin group [LISTING...]` | It prints the families, the likely fragments and the files that can't be judged. |
| `akin group -m 30 [LISTING...]` | It links files that are 30% similar, and not 50%. The long form is `--min-similarity`. |
| `akin compare [LISTING...]` | It gives every pair a percentage, `incomparable`, or `too short or repetitive`. |

With no listing named, `group` and `compare` read standard input. `digest` goes on after a file that it
can't read, and then exits with 1. The exit code is 2 for a bad command line or listing, and 3 if output
was lost or the listing couldn't be saved.

### Saving a listing

    akin digest -o heap.list heap
    akin group heap.list

Use `-o` and not `> heap.list`, which wipes the old listing at once, and leaves part of the new one if
the run is stopped. `-o` creates or replaces FILE in one step, once every file has been digested. It
works with `--text` too, and `-o -` is standard output.

| What happened | FILE | Exit code |
|-|-|-|
| Every file was digested, or the folder is empty | The new listing | 0 |
| Some files couldn't be read | The listing of the rest | 1 |
| There were errors and not one digest, as with a mistyped folder | As it was | 1 |
| It couldn't be saved, as with a missing folder or a full disk | As it was | 3 |
| FILE holds anything but a listing, as when you forget it in `akin digest -o heap/*` | As it was | 3 |
| FILE is also a PATH, or is read as `-` | As it was | 3 |

FILE is replaced only if it's empty, or `group` would accept it. That's checked before any file is
digested, and again during the save. A listing may lie inside its heap, as with
`akin digest -o heap.list .`, and it then has no line for itself.

### Drafts that were saved in different ways

A plain digest is of bytes, so a draft and its copy with CR LF, rewrapped or in UTF-16 may be
unrelated. Use `--text` for plain text that has been through different editors or machines. Leave it
off for other files, or where white space matters.

    mkdir saved
    seq 1 3000 > saved/draft
    sed 's/$/\r/' saved/draft > saved/windows
    fmt -w 60 saved/draft > saved/rewrapped
    iconv -f UTF-8 -t UTF-16 saved/draft > saved/utf16
    akin digest --text saved | akin group

That prints:

    Compared as text. Sizes count only the text.

    Family 1
         largest      10893  saved/draft
            100%      10893  saved/rewrapped
            100%      10893  saved/utf16
            100%      10893  saved/windows

The text is read as UTF-8, UTF-16 or Windows-1252. Then white space and a few invisible characters are
dropped, curly quotes are made straight, and a run of one character is cut to eight. Nothing else
changes, not even case. NOTES.md has the exact steps.

Each line is `text:` and then the line for a file that holds that text in UTF-8. So its size is the
text's, and that decides whether it's too short to judge. `group` and `compare` need no option, but they
refuse to mix digests of text and of bytes, so digest the whole heap one way.

## How it works

A rolling hash decides where each piece of a file ends, so an edit changes only the pieces around it.
A digest has the file's size, a piece size, and four signatures with one character for each piece.
The first is for that piece size, which is the smallest that fits in 192 characters, and each of the
others doubles it. `seq 1 150 | akin digest -` prints:

    492:16:68EtCSBcGDDTtLBp808WcHCW5:68CvTMLB87W5:TDB87W5:TDB8E  -

- **Similarity** is the share of the longer signature that needs no edit, at the smallest piece size
  that both digests have. Unrelated files seldom score over 15%.
- **A family** is connected by pairs that share a *run* of five characters and are at least 50% similar.
  An index of the runs finds those pairs.
- **A fragment** is found in one stretch of another file, and has at most three quarters as many pieces.
  The other file's count leaves out its *repeats*, which are runs that came earlier in its signature.
  Any amount of padding stays in one piece. So a truncated draft is found however far it's padded, but a
  whole draft is no fragment of a copy that only has padding or repeated filler added.

## Limits

### A match can be wrong
- 100% doesn't mean identical, as a changed piece keeps its character one time in 64, and `--text`
  ignores layout. Check a copy with `cmp` before you delete it.
- A table of a few values can count as one piece, so a "100%" fragment may have data that's nowhere
  else. `cmp` can't check a fragment.
- Among very many tiny files, strangers can make a family by chance. A million random files of 240 bytes
  made nine. Logs of just two messages can make a family by chance too.
- A common heading counts as likeness, so small files that are half licence notice can make one family.
- Filler that doesn't repeat, such as random bytes or numbered markers, counts as text. So a whole draft
  can be listed as a fragment of a damaged copy that has a lot of it.
- The edges of padding or filler add a few pieces, so now and then a whole text of a few hundred bytes is
  listed as a fragment of a copy that's padded differently.
- Sizes count padding, so the "largest" of a family needn't have the most text. It may even be a padded
  stump of one of the others.
- Someone who wants to can forge or hide a likeness.

### A match can be missed
- Digests with no piece size in common are incomparable, which happens when one file is about 8 to 16
  times the size of the other, or more. A fragment may be missed below about a quarter of its source.
- Percentages count pieces and not bytes. Some filler counts as one piece, until it's about three quarters
  of a file, and then the file is too repetitive to judge.
- Filler can hide a stump, whose own repeats still count as pieces, so that it's in no family and is no
  fragment.
- With `--text`, the encoding is only a guess. UTF-16 that has lost its first bytes may be missed, and so
  may any other encoding. A few sequences in Windows-1252, such as `É”`, are also well-formed UTF-8, so
  such a copy counts as slightly edited.
- Formats such as .docx and PDF aren't unpacked.

### Listings
- You can cut and join listings with `grep` and `cat`, so one that has lost whole lines still looks
  complete.
- If two names come from separate runs of `digest`, they may be one file, which then looks like its own
  copy.
- `group` counts a repeated line once, but `compare` doesn't, and so compares that file with itself.

### Working while it runs
You can save and rename files while `digest` runs. Each draft gets its line, or else an error names it
or its folder, and the exit code is 1. Then run it again. An editor's temporary file can get such an
error too. But a listing isn't a snapshot:
- A folder that changes during the search is searched once more. A file that's created in it or moved
  into it after that is missed.
- A file is missed if it's moved out of the heap before it's found, or is moved again and again ahead of
  the search.
- If a file is changed or renamed after it's read, its line is for what it was. If it's overwritten in
  place while it's read, it may get the digest of a mix.

### Saving
- A draft that you save as FILE after the last check, while the listing is synced and renamed, is
  replaced.
- A missing folder or a full disk is only noticed at the end.
- A run that's killed during the save may leave a hidden file beside FILE. The next save removes it,
  though if it's in the heap, that run still lists it.
- If the disk fails just after FILE is replaced, the exit code is 3 though FILE is new, and a power cut
  may then undo the save.

### Time and memory
These figures are from a machine with four cores.
- `digest` gives each file to one core, which reads about 600 MB a second. With `--text`, it reads over
  100 MB of text a second, or about 40 MB of random bytes.
- One file takes a few MB of memory, even if it has 5 GB. A million files take 260 MB, and with `-o` the
  listing waits in memory on top of that.
- If only relatives have text in common, `group` takes 1 to 4 s for 100,000 digests. For a million, it
  takes 20 to 46 s and up to 3.7 GB, as measured on the first four heaps of `test/large_heaps.py 1000000`.
- Exact copies are compared just once. But different files that share a passage, such as a licence or a
  letterhead, have to be compared pair by pair. So 125,000 system and source files took 40 s, and 20,000
  letters with one letterhead took 110 s.

## What's proved

These hold for every input, whenever the program doesn't panic or run out of memory. They take the
claims of Stet's own libraries as given.

**Digests**
- A digest depends on a file's bytes alone, however the reads divide them, so identical files get
  identical digests. That supposes that the file doesn't change while it's read.
- With `--text`, it's the digest of the text that the four steps in NOTES.md give. Drafts that differ
  only in dropped characters and in straight or curly quotes have the same text, whether each is in UTF-8
  or in UTF-16 with its byte-order mark.
- A file gets a digest only if it was read to its end and no read failed.
- `digest` exits with 0 exactly when it has reported no error, and then it has made as many digests as
  it found files to read.
- A line that `digest` wrote is read back unchanged, or else refused. No line makes the parser panic.

**Saving**
- Your files are only read, except for the FILE of `digest -o`. That's saved at most once, after every
  file has been tried, and only when it has passed the checks that it's no PATH and may be replaced.
  That those checks are right is only tested.
- What's passed to the save has a line for every digest, and nothing goes to standard output.
- With `-o`, the exit code is 0 only if the save succeeded. Nothing is saved if there were errors and not
  one digest.

**Comparing and grouping**

These rules are about digests, and how well those show likeness is only tested.

- No verdict, family or fragment comes from a digest of text and a digest of bytes together.
- Similarity is the share of the longer signature that needs no edit, by the textbook edit distance.
  It's 100% exactly when the two signatures are equal.
- Two digests get the same verdict in either order. They're incomparable exactly when they have no piece
  size in common. Otherwise they get a percentage, unless one is too short or repetitive by the rule in
  NOTES.md.
- `group` sets apart just the digests that this rule calls too short or repetitive. They're in no
  family, and are neither fragments nor the sources of any.
- Of the rest, two are linked if they share a run of five characters and are at least 50% similar, or
  what `--min-similarity` says. Two are in one family exactly when a chain of links connects them.
- The fragments are those that trying every pair by the rule in NOTES.md would give. Each is shown
  with its closest source, or if it has over 16, the closest of the first 16 in NOTES.md's ranking.
- Among digests that can be judged, being a fragment depends on the pieces, and not on the files' sizes.
  No digest is a fragment of itself, and no two are each a fragment of the other.
- The report names the file of every digest that was read, and is the same however the digests are
  ordered or repeated.

## What's only tested

- **The hash.** Edits leave a file similar, and strangers aren't. The built program finds 500 planted
  families and their fragments, and links no strangers. The proofs share the hash's arithmetic with the
  code, so that's compared with a plain version.
- **Text.** `--text` chooses digests of text, reads Windows-1252 by the right table, and refuses no file.
  The built program agrees with Python's codecs on every character and on 600 files of noise.
- **Finding files.** Each file is found, gets its own name and place, and is passed over only if it was
  already reached by another path. The tests fail each call to the disk in turn, and save, rename or
  replace files and folders before each file operation of a run.
- **Saving.** FILE gets exactly the lines that would be printed, and never a part of them. The tests kill
  the run and cut the power at each file operation, fail or fill the disk, and run two saves at once.
  `-o` replaces just the files that `group` accepts, and recognizes FILE under any of its names.
- **Reading listings.** Every line that `digest` writes is accepted. A listing gives no results if it has
  a malformed line, stops partway through one, or can't be read to its end. Listings of one kind are
  accepted together, and the right line is blamed when the kinds are mixed.
- **What's printed.** `compare` has a line for each pair, with that pair's verdict. In the report, each
  file has just one row, under the right heading and with the right numbers, and files rank as NOTES.md
  says. A report on text says that it is.
- **Filler.** For 100 fillers that repeat, a whole draft is no fragment of its stump.
- **Speed.** The program finishes, and is fast. Its memory was only measured by hand.

Indexes and arithmetic that aren't proved safe are checked as the program runs, and so is the limit
in package.stet, which lets it read just standard input and the files that you name, and write just
the FILE of `-o`.
