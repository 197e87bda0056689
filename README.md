# akin

Sorts out a heap of files in which no two are quite alike. It gives each file a one-line digest, and
from the digests alone it finds families of edited or truncated relatives, and likely fragments of
other files. It only reads your files, and writes none but a listing that you ask it to save.

`stet build -o akin` builds it. Put that on your PATH.

| Command | What it prints |
|-|-|
| `akin digest PATH...` | A line for each file, and each file below a folder. `-` is standard input. |
| `akin digest --text PATH...` | The same, of each file's text instead of its bytes. `-t` is short for it. |
| `akin digest -o FILE PATH...` | Nothing, as the lines are saved in FILE, whole or not at all. Also `--output FILE`. |
| `akin group [LISTING...]` | The families, the likely fragments, and the files that can't be judged |
| `akin compare [LISTING...]` | A verdict on every pair: a percentage, `incomparable`, or `too short or repetitive` |

A listing is what `digest` printed or saved. With none, standard input is read. `group` counts a
repeated line once. `digest` goes on after a file that it can't read. The exit code is 1 if
some file couldn't be digested, 2 for a bad command line or listing, and 3 if output was lost or
couldn't be saved.

## An example

    mkdir heap
    seq 1 3000 > heap/draft
    sed '/50$/s/$/ edited/' heap/draft > heap/edited
    head -n 2500 heap/draft > heap/truncated
    sed -n 1200,2000p heap/draft > heap/scrap
    seq 50000 52000 > heap/other
    yes filler | head -n 500 > heap/filler
    echo hello > heap/note
    akin digest heap | akin group

Each row has a file's size and name. In a family, the percentage is its similarity to the largest.
Sizes count padding, and so does "largest", which needn't be the file with the most text. It may even
be a padded stump of one of the others.

    Family 1
         largest      14103  heap/edited
             66%      13893  heap/draft
             51%      11393  heap/truncated

    In no family
                      12006  heap/other
                       4005  heap/scrap

    Likely fragments
         100% of       4005  heap/scrap
           is in      13893  heap/draft

    Too short to judge
                          6  heap/note

    Too repetitive to judge
                       3500  heap/filler

## Saving a listing

    akin digest -o heap.list heap
    akin group heap.list

Use `-o` and not `> heap.list`, which wipes the old listing at once, and leaves part of the new one if
the run is stopped. `-o` creates or replaces FILE in one step, once every file has been digested. It
works with `--text` too, and `-o -` is standard output.

| What happened | FILE | Exit code |
|-|-|-|
| Every file was digested, or the folder is empty | The new listing | 0 |
| Some files couldn't be read | The listing of the rest | 1 |
| There were errors and not one digest, as with a mistyped folder | As it was | 1 |
| It couldn't be saved, as with a missing folder or a full disk | As it was | 3 |
| FILE holds anything but a listing, as when you forget it in `akin digest -o heap/*` | As it was | 3 |
| FILE is also a PATH, or is read as `-` | As it was | 3 |

- FILE is replaced only if it's empty, or `group` would accept it. That's checked before any file is
  digested, and again once the new listing has been written beside it. A draft that you save as FILE
  in the moment after that, while the listing is synced and renamed, can't be noticed.
- A listing may lie inside its heap, as with `akin digest -o heap.list .`. It has no line for itself.
- The listing waits in memory, on top of the 260 MB that a million files take. A missing folder or a
  full disk is only noticed at the end.
- A run that's killed during the save itself may leave a hidden file beside FILE, which the next save
  removes, though in a heap that run still lists it. If the disk fails just after FILE is replaced,
  the exit code is 3 though FILE is new, and a power cut may then undo the save.

## Working while it runs

You can save and rename files while `digest` runs. Each draft gets its line, or else an error names it
or its folder, and the exit code is 1. Then run it again. An editor's temporary file that comes and goes
can get such an error too.

A listing isn't a snapshot, so some things can't be noticed:

- A file that's created in a folder that has already been searched, or moved into one. A folder that
  changes during the search is searched once more, but nothing is found after that.
- A file that's moved out of the heap before it's found, or is moved again and again ahead of the search.
- A file that's changed or renamed after it's read. Its line is for what it was.
- A file that's overwritten in place while it's read, which may get the digest of a mix.

## Drafts that were saved in different ways

A plain digest is of bytes, so a draft and its copy with CR LF, rewrapped or in UTF-16 may be
unrelated. Use `--text` for plain text that has been through different editors or machines. Leave it
off for other files, or where white space matters.

    mkdir saved
    seq 1 3000 > saved/draft
    sed 's/$/\r/' saved/draft > saved/windows
    fmt -w 60 saved/draft > saved/rewrapped
    iconv -f UTF-8 -t UTF-16 saved/draft > saved/utf16
    akin digest --text saved | akin group

That prints:

    Compared as text. Sizes count only the text.

    Family 1
         largest      10893  saved/draft
            100%      10893  saved/rewrapped
            100%      10893  saved/utf16
            100%      10893  saved/windows

A file that begins with UTF-16's byte-order mark is read as UTF-16. Any other is read as UTF-8, and
the bytes that don't fit as Windows-1252. Then white space, NULs, soft hyphens and byte-order marks
are dropped, curly quotes are made straight, and a run of one character is cut to eight. Nothing else
changes, not even case. NOTES.md has the exact steps.

Each line is `text:` and then the digest of that text in UTF-8. So its size is the text's, and that
decides whether it's too short to judge. `group` and `compare` need no option, but they refuse to mix
digests of text and of bytes, so digest the whole heap one way.

With `--text`, `digest` reads over 100 MB of text a second on each core, and about 40 MB of random
bytes. One file takes about 3 MB of memory, even if it has 5 GB.

- The encoding is only a guess. UTF-16 that has lost its first bytes may be missed, and so may a copy
  in any encoding but these. A few sequences in Windows-1252, such as `É”`, are also well-formed UTF-8,
  and are read as that, so such a copy counts as slightly edited.
- Formats such as .docx and PDF aren't unpacked.
- Equal digests of text don't mean equal files, and one file may have all the layout that another lost.

## How it works

A rolling hash decides where each piece of a file ends, so an edit changes only the pieces around it.
A digest has the file's size, a piece size, and four signatures with one character for each piece.
The first is for that piece size, which is the smallest that fits in 192 characters, and each of the
others doubles it. `seq 1 150 | akin digest -` prints:

    492:16:68EtCSBcGDDTtLBp808WcHCW5:68CvTMLB87W5:TDB87W5:TDB8E  -

- **Similarity** is the share of the longer signature that needs no edit, at the smallest piece size
  that both digests have. Unrelated files seldom score over 15%. Digests with no piece size in
  common are incomparable, which happens when one file is about 8 to 16 times the other, or more.
- **A family** is connected by pairs that share a run of five characters and are at least 50%
  similar. `akin group --min-similarity 30` allows heavier edits. An index of the runs finds the pairs.
- **A fragment** is found in one stretch of another file, and has at most three quarters as many pieces.
  The other file's count is its pieces less its repeats, which are runs of five characters that came
  earlier in its signature. So a truncated draft is found however far it's padded, but a whole draft is
  no fragment of a copy that only has padding or repeated filler added. Below about a quarter of the
  other file's text, a fragment may be missed.

100% doesn't mean identical, as a changed piece keeps its character one time in 64. So check with
`cmp` before you delete anything, and if two names came from separate runs of `digest`, check that
they aren't one file. Someone who wants to can also forge or hide a likeness.

Percentages count pieces and not bytes. Any amount of padding is one piece, and so is some other
filler, until it's about three quarters of a file. Then the file is too repetitive to judge.
The edges of padding or filler add a few more pieces, so now and then a whole text of a few hundred
bytes is listed as a fragment of a copy that's padded differently.

Filler that doesn't repeat, such as random bytes or numbered markers, counts as text. So a whole draft
can be listed as a fragment of a damaged copy that has a lot of it. Filler can also hide a stump, whose
own repeats still count as pieces, so that it's in no family and is no fragment.

A common heading counts as likeness, so small files that are half licence notice can make one family.

A listing has no closing line and no file identities, so you can cut and join listings with `grep`
and `cat`. It follows that one that has lost whole lines still looks complete, so save it with `-o`.

On four cores, a plain `digest` reads over 600 MB a second on each, with a file to a core. `group` takes a
second or two for 100,000 digests, and under 20 s and 3.3 GB for a million, if only relatives have
text in common. Exact copies are compared just once, however many there are. But different files that
share a passage, such as a licence or a letterhead, have to be compared pair by pair. So 125,000
system and source files took 40 s, and 20,000 letters with one letterhead took 110 s.

## What's proved

These hold for every input, whenever the program doesn't panic or run out of memory. They take the
claims of Stet's own libraries as given.

**Digests**
- A digest depends on a file's bytes alone, however the reads divide them, so identical files get
  identical digests of each kind. That supposes that the file doesn't change while it's read.
- With `--text`, it's the digest of the text that the four steps in NOTES.md give, so files with the
  same text get the same digest. The table of Windows-1252 characters is only tested.
- Two drafts that differ only in the characters that are dropped, and in straight or curly quotes, have
  the same text, whether each is in UTF-8 or in either kind of UTF-16 with its byte-order mark.
- A file gets a digest only if it was read to its end and no read failed.
- `digest` exits with 0 exactly when it has reported no error, and then it has made as many digests as
  it found files to read. Finding the files, and listing each one just once, are only tested.
- A line that `digest` wrote is never misread: it's read back unchanged, or else refused. No line,
  however damaged, makes the parser panic.

**Saving**
- Your files are only read, except for the FILE of `digest -o`. That's saved at most once, after every
  file has been tried, by Stet's call that writes a hidden file and renames it to FILE.
- The listing that's collected has a line for every digest, and nothing goes to standard output. That
  FILE ends up with exactly those lines, and never a part of them, is only tested.
- With `-o`, the exit code is 0 only if the save succeeded.
- Nothing is saved if there were errors and not one digest.
- No save begins until FILE has passed two checks: that it isn't a PATH, and that it holds nothing but a
  listing. That those checks are right, and that the second is made again during the save, are only tested.

**Comparing and grouping**

These rules are about digests, and how well those show likeness is only tested. Real relatives can be
missed, a "fragment" can have data of its own, and a repetitive file can pass for one that can be
judged. Reading the listing, and printing each result in the right place, are only tested too.

- No verdict, family or fragment comes from a digest of text and a digest of bytes together.
- Similarity is the share of the longer signature that needs no edit, by the textbook edit distance.
  It's 100% exactly when the two signatures are equal, though the files may still differ.
- Two digests get the same verdict and the same similarity in either order.
- They're incomparable exactly when they have no piece size in common. Otherwise they get a
  percentage, unless one is too short or repetitive by the rule in NOTES.md.
- `group` sets apart just the digests that this rule calls too short or repetitive. They're in no
  family, and are neither fragments nor the sources of any.
- Of the rest, two are linked if they share a run of five characters and are at least 50% similar, or
  what `--min-similarity` says. Two are in one family exactly when a chain of links connects them.
- The fragments are those that trying every pair by the rule in NOTES.md would give. Each is shown
  with its closest source, or if it has over 16, the closest of the first 16 in NOTES.md's ranking.
- Among digests that can be judged, being a fragment depends on the pieces, and not on the files' sizes.
- No digest is a fragment of itself, and no two are each a fragment of the other.
- The report names the file of every digest that was read, and is the same however the digests are
  ordered or repeated.

## What's only tested

- That the hash is any good: edits leave a file similar, and strangers aren't. The built program finds
  500 planted families and their fragments, and links no strangers. The proofs share the hash's
  arithmetic with the code, so that's compared with a plain version, and one digest is pinned.
- That `--text` chooses digests of text, reads Windows-1252 by the right table, and refuses no file.
  The built program agrees with Python's codecs on every character and on 600 files of noise, and
  links 120 drafts that are each saved in five ways. Its memory was only measured by hand.
- Finding the files in a folder, passing over just those that were already reached by another path,
  giving each digest or error its own file's name and place, and printing it.
  The tests use up to 8,193 files, give one inode number to files on two devices, and fail each call
  to the disk in turn.
- That FILE gets exactly the lines that would be printed, and is never left with part of them. The
  tests kill the run and cut the power at each file operation, fail each call to the disk in turn, fill
  the disk, and run two saves at once.
- That `-o` replaces just the files that `group` accepts, on listings that are cut or added to at random,
  and refuses 64 GiB of zeros at once. Recognizing FILE as a PATH or in the heap: by another path,
  through either kind of link, or as standard input.
- That each draft gets a line or an error if you work meanwhile, and is passed over only as itself. The
  tests save, rename or replace files and folders before each file operation of a run.
- Splitting a listing into lines, accepting every name that `digest` writes, and giving no results
  for a listing that has a malformed line, stops partway through one, or can't be read to its end.
  Other damage isn't noticed, such as the loss of whole lines.
- That listings of one kind are accepted, and which line is blamed when the kinds are mixed.
- The layout of what's printed: `compare` has a line for each pair, with that pair's verdict. In the
  report each file has just one row, under the right heading and with the right numbers. A report on
  text says that it is.
- That repeated filler doesn't make a whole draft a fragment of its stump, for 100 fillers.
- That files rank in the order that NOTES.md gives, and that the program finishes, and is fast.

Indexes and arithmetic that aren't proved safe are checked as the program runs, and so is the limit
in package.stet, which lets it read just standard input and the files that you name, and write just
the FILE of `-o`.
