# akin

Sorts out a heap of files in which no two are quite alike. It gives each file a one-line digest, and
from the digests alone it finds families of edited or truncated relatives, and likely fragments of
larger files. It only reads your files.

`stet build -o akin` builds it. Put that on your PATH.

| Command | What it prints |
|-|-|
| `akin digest PATH...` | A line for each file, and each file below a folder. `-` is standard input. |
| `akin group [LISTING...]` | The families, the likely fragments, and the files that can't be judged |
| `akin compare [LISTING...]` | A verdict on every pair: a percentage, `incomparable`, or `too short or repetitive` |

A listing is what `digest` printed. With none, standard input is read. The exit code is 1 if some
file couldn't be digested, 2 for a bad command line or listing, and 3 if output was lost.

## An example

    mkdir heap
    seq 1 3000 > heap/draft
    sed '/50$/s/$/ edited/' heap/draft > heap/edited
    head -n 2500 heap/draft > heap/truncated
    sed -n 1200,2000p heap/draft > heap/scrap
    seq 50000 52000 > heap/other
    yes filler | head -n 500 > heap/filler
    echo hello > heap/note
    akin digest heap | akin group

Each row has a file's size and name. In a family, the percentage is its similarity to the largest.

    Family 1
         largest      14103  heap/edited
             66%      13893  heap/draft
             51%      11393  heap/truncated

    In no family
                      12006  heap/other
                       4005  heap/scrap

    Likely fragments
         100% of       4005  heap/scrap
           is in      13893  heap/draft

    Too short to judge
                          6  heap/note

    Too repetitive to judge
                       3500  heap/filler

## How it works

A rolling hash decides where each piece of a file ends, so an edit changes only the pieces around it.
A digest has the file's size, a piece size, and four signatures with one character for each piece.
The first is for that piece size, which is the smallest that fits in 192 characters, and each of the
others doubles it. `seq 1 150 | akin digest -` prints:

    492:16:68EtCSBcGDDTtLBp808WcHCW5:68CvTMLB87W5:TDB87W5:TDB8E  -

- **Similarity** is the share of the longer signature that needs no edit, at the smallest piece size
  that both digests have. Unrelated files seldom score over 15%. Digests with no piece size in
  common are incomparable, which happens when one file is about 8 to 16 times the other, or more.
- **A family** is connected by pairs that share a run of five characters and are at least 50%
  similar. `akin group --min-similarity 30` allows heavier edits. An index of the runs finds the pairs.
- **A fragment** is found in one stretch of a larger file. Below about a quarter of that file, it may
  be missed.

100% doesn't mean identical, as a changed piece keeps its character one time in 64. So check with
`cmp` before you delete anything. Someone who wants to can also forge or hide a likeness.

On four cores, `digest` reads about 1 GB a second on each, with a file to a core. `group` takes about
a second for 100,000 digests, and under 20 s and 3.3 GB for a million, even if they're in huge
families. Its slow case is unrelated files of one size that all share a long passage, since each such
pair has to be compared: 5,000 of those take 5 s.

## What's proved

- Two digests get the same verdict and the same similarity in either order.
- They're incomparable exactly when they have no piece size in common.
- Otherwise `compare` gives a percentage exactly when neither is found too short or repetitive, and
  for equal digests that's 100.
- Every entry that `group` has read is either kept for grouping or set apart, and it's set apart
  exactly when it's found too short or repetitive. Families and fragments are positions in the list
  that's kept. Deciding what's too short or repetitive, and printing the report, are only tested.
- Parsing a line of a listing never panics.

## What's only tested

- Identical files get identical digests, however the reads are divided. The hasher is compared with a
  plain version, and a digest that's written reads back the same.
- The edit distance is the textbook one.
- The families and fragments are those that trying every pair gives, in any order of the digests, and
  each file has its row in the report.
- The built program finds 500 planted families and their fragments, and links no strangers.

Indexes and arithmetic that aren't proved safe are checked as the program runs, and so is the limit
in package.stet, which lets it read just the files that you name and write none.
