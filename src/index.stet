// Finds the files whose finest signature has a given run, so that other pairs needn't be tried.
import parallel
import ./digest { Signature }
import ./listing { Entry }
import ./runs { Run, run_bits, runs_of }

// A file's position in the list that was indexed.
pub type FileId = u32

pub data Posting { run: Run, file: FileId }

// The positions from `start` up to `end`.
pub data Span { start: Size, end: Size }

// The postings are sorted by run and then by file. Runs are hashes already, so their top bits
// spread them evenly over the buckets, and most lookups touch two cache lines.
pub type Index {
  pub readonly postings: List<Posting>,
  bucket_starts: List<Size>,
  bucket_shift: Int where 0 <= it <= run_bits,
}

pub fn Index.new(entries: [Entry]) -> Index {
  var postings = List<Posting>()
  postings.reserve(entries.sum(entry => entry.digest.signatures[0].size))
  for file, entry in entries {
    for run in runs_of(entry.digest.signatures[0]) {
      postings.push(Posting { run, file: u32(file) })
    }
  }

  parallel.sort_by_int(edit postings, posting => posting.run)

  // A bucket has four to eight postings on average.
  bucket_bits = min(u64(postings.size / 8).bit_width(), run_bits)
  bucket_shift = run_bits - bucket_bits
  var bucket_starts = List.filled((1 << bucket_bits) + 1, Size(0))
  for posting in postings { bucket_starts[Int(posting.run >> bucket_shift) + 1] += 1 }
  for bucket in 1..bucket_starts.size { bucket_starts[bucket] += bucket_starts[bucket - 1] }
  Index { postings, bucket_starts, bucket_shift }
}

// For each of the signature's runs that some of these files have, returns where their postings are.
pub fn Index.lookup(self, signature: Signature, files: Span) -> List<Span> {
  var found = List<Span>()
  if files.start >= files.end { return found }

  // Finding all the buckets first lets their cache misses overlap.
  runs = runs_of(signature)
  buckets = runs.map(run => @bucket_of(run))
  for bucket in buckets { @postings.prefetch(bucket.start) }
  for at, run in runs {
    start = @seek(buckets[at], run, files.start)
    if start == buckets[at].end or @postings[start].run != run { continue }
    end = @seek(buckets[at], run, files.end)
    if start < end { found.push(Span { start, end }) }
  }

  found
}

fn Index.bucket_of(self, run: Run) -> Span {
  bucket = Int(run >> @bucket_shift)
  Span { start: @bucket_starts[bucket], end: @bucket_starts[bucket + 1] }
}

// Returns where a posting for this run and file belongs in its bucket.
inline fn Index.seek(self, bucket: Span, run: Run, file: Size) -> Size {
  key = (Int(run) << 32) + file
  bucket.start + @postings[bucket.start..bucket.end].partition_point(
    posting => (Int(posting.run) << 32) + posting.file < key
  )
}
