// Files whose digests have the same pieces are copies, though padding may give them different
// sizes. They compare alike with every other file, so only the first of them, their original, is
// searched or searched for.
import ./digest { Digest, Level, Signature }
import ./index { FileId }
import ./listing { Entry }

// `of` has an original's copies in order, beginning with itself. For any other file it's empty.
pub data Copies { original: List<FileId>, of: List<List<FileId>> }

pub fn Copies.among(files: [Entry]) -> Copies {
  claim result.fit(files)

  var firsts = Map<(Level, [Signature]), FileId>()
  var original = List<FileId>()
  for file, entry in files {
    invariant are_originals(original, files[..file])
    invariant every pieces, first in firsts {
      first < file
        and original[first] == first
        and pieces.0 == files[first].digest.level
        and pieces.1 == files[first].digest.signatures[..]
    }

    original.push(
      firsts.get_or_insert((entry.digest.level, entry.digest.signatures[..]), u32(file))
    )
  }

  var of = List.filled(files.size, List<FileId>())
  for file, first in original {
    invariant of.size == files.size and are_lists_of(of, original[..file])

    of[first].push(u32(file))
  }

  Copies { original, of }
}

pub spec fn Copies.fit(self, files: [Entry]) -> Bool {
  @of.size == files.size and are_originals(@original, files) and are_lists_of(@of, @original)
}

spec fn are_originals(original: [FileId], files: [Entry]) -> Bool {
  original.size == files.size and every file, first in original {
    first <= file
      and original[first] == first
      and have_same_pieces(files[file].digest, files[first].digest)
  }
}

spec fn are_lists_of(lists: [List<FileId>], original: [FileId]) -> Bool {
  (every file, first in original {
    first < lists.size and any each in lists[first] { each == file }
  })
    and every first, list in lists {
      is_ascending(list) and every file in list { file < original.size and original[file] == first }
    }
}

spec fn is_ascending(files: [FileId]) -> Bool {
  every j in 0..files.size {
    every i in 0..j { files[i] < files[j] }
  }
}

pub spec fn have_same_pieces(a: Digest, b: Digest) -> Bool {
  a.level == b.level and a.signatures == b.signatures
}
