// Finds the files whose finest signature has a given run, so that other pairs needn't be tried.
import parallel
import ./digest { Signature }
import ./listing { Entry }
import ./runs { Run, has_run, run_at, run_bits, run_count, runs_of }

// A file's position in the list that was indexed.
pub type FileId = u32

pub data Posting { run: Run, file: FileId }

// The positions from `start` up to `end`.
pub data Span { start: Size, end: Size }

// Runs are hashes already, so their top bits spread them evenly over the buckets, and most lookups
// touch two cache lines.
pub type Index {
  pub readonly postings: List<Posting>,
  bucket_starts: List<Size>,
  bucket_shift: Int where 0 <= it <= run_bits,
}
  claim is_in_order(@postings)
  claim @bucket_starts.size == (1 << (run_bits - @bucket_shift)) + 1
  claim every bucket, start in @bucket_starts {
    is_bucket_start(@postings, @bucket_shift, bucket, start)
  }

// By run, and then by file.
pub spec fn is_in_order(postings: [Posting]) -> Bool {
  every j in 0..postings.size {
    every i in 0..j {
      postings[i].run < postings[j].run
        or (postings[i].run == postings[j].run and postings[i].file <= postings[j].file)
    }
  }
}

spec fn is_bucket_start(postings: [Posting], shift: Int, bucket: Int, start: Int) -> Bool {
  0 <= shift <= run_bits
    and start <= postings.size
    and every at, posting in postings { (at < start) == (posting.run >> shift < bucket) }
}

// There's a posting for each run in each original's finest signature, and for nothing else.
pub spec fn are_postings_of(postings: [Posting], entries: [Entry], original: [FileId]) -> Bool {
  (every posting in postings {
    posting.file < entries.size
      and original.get(posting.file) == posting.file
      and has_run(entries[posting.file].digest.signatures[0], posting.run)
  })
    and every file, entry in entries {
      every at in 0..run_count(entry.digest.signatures[0]) {
        if original.get(file) is some(first) and first == file {
          has_posting(postings, run_at(entry.digest.signatures[0], at), file)
        }
      }
    }
}

pub spec fn has_posting(postings: [Posting], run: Run, file: Int) -> Bool {
  any posting in postings { posting.run == run and posting.file == file }
}

// A file is left out unless it's its own `original`.
pub fn Index.new(entries: [Entry], original: [FileId]) -> Index {
  claim are_postings_of(result.postings, entries, original)

  var postings = postings_of(entries, original)
  parallel.sort_by_int(edit postings, posting => sort_key(posting.run, posting.file))

  // A bucket has four to eight postings on average.
  bucket_bits = min(u64(postings.size / 8).bit_width(), run_bits)
  bucket_shift = run_bits - bucket_bits
  bucket_starts = starts_of_buckets(postings, bucket_shift)
  Index { postings, bucket_starts, bucket_shift }
}

fn postings_of(entries: [Entry], original: [FileId]) -> List<Posting> {
  claim are_postings_of(result, entries, original)

  var postings = List<Posting>()
  postings.reserve(entries.sum(entry => entry.digest.signatures[0].size))
  for file, entry in entries {
    invariant are_postings_of(postings, entries[..file], original)

    if original[file] != file { continue }
    runs = runs_of(entry.digest.signatures[0])
    spec before = postings
    for at, run in runs {
      invariant postings.size == before.size + at and postings[..before.size] == before
      invariant every i in before.size..postings.size {
        postings[i].run == runs[i - before.size] and postings[i].file == file
      }

      postings.push(Posting { run, file: u32(file) })
    }
  }

  postings
}

// The last start is where the last bucket ends.
fn starts_of_buckets(postings: [Posting], shift: Int) -> List<Size> {
  require 0 <= shift <= run_bits
  proved require is_in_order(postings)
  claim result.size == (1 << (run_bits - shift)) + 1
  claim every bucket, start in result { is_bucket_start(postings, shift, bucket, start) }

  var starts = List<Size>()
  starts.reserve((1 << (run_bits - shift)) + 1)
  for at, posting in postings {
    invariant starts.size <= 1 << (run_bits - shift)
    invariant every i in 0..at { postings[i].run >> shift < starts.size }

    starts.grow_to(Int(posting.run >> shift) + 1, at)
  }

  starts.grow_to((1 << (run_bits - shift)) + 1, postings.size)
  starts
}

// For each of the signature's runs that some of these files have, returns where their postings are.
pub fn Index.lookup(self, signature: Signature, files: Span) -> List<Span> {
  require files.end <= 1 << 32
  claim every span in result { has_one_run(@postings, span) }
  claim every at, posting in @postings {
    covers(result, at)
      == (files.start <= posting.file < files.end and has_run(signature, posting.run))
  }

  var found = List<Span>()
  if files.start >= files.end { return found }

  // Finding all the buckets first lets their cache misses overlap.
  runs = runs_of(signature)
  buckets = runs.map(run => @bucket_of(run))
  for bucket in buckets { @postings.prefetch(bucket.start) }
  for done, run in runs {
    if @find(buckets[done], run, files) is some(span) { found.push(span) }
  }

  found
}

pub spec fn covers(spans: [Span], at: Int) -> Bool {
  any span in spans { span.start <= at < span.end }
}

pub spec fn has_one_run(postings: [Posting], span: Span) -> Bool {
  span.start < span.end <= postings.size
    and every at in span.start..span.end { postings[at].run == postings[span.start].run }
}

fn Index.bucket_of(self, run: Run) -> Span {
  claim is_around(@postings, result, run)

  bucket = Int(run >> @bucket_shift)
  Span { start: @bucket_starts[bucket], end: @bucket_starts[bucket + 1] }
}

// All the postings for this run are in the span.
spec fn is_around(postings: [Posting], span: Span, run: Run) -> Bool {
  span.start <= postings.size
    and span.end <= postings.size
    and (every at in 0..span.start { postings[at].run < run })
    and every at in span.end..postings.size { postings[at].run > run }
}

inline fn Index.find(self, bucket: Span, run: Run, files: Span) -> Span? {
  proved require is_around(@postings, bucket, run) and files.start < files.end <= 1 << 32
  claim if result is some(span) { has_one_run(@postings, span) }
  claim every at, posting in @postings {
    (result is some(span) and span.start <= at < span.end)
      == (posting.run == run and files.start <= posting.file < files.end)
  }

  start = @seek(bucket, run, files.start)
  if start == bucket.end or @postings[start].run != run { return none }
  end = @seek(bucket, run, files.end)
  if start < end { Span { start, end } } else { none }
}

// Returns where a posting for this run and file belongs in its bucket.
inline fn Index.seek(self, bucket: Span, run: Run, file: Size) -> Size {
  proved require is_around(@postings, bucket, run) and file <= 1 << 32
  claim bucket.start <= result <= bucket.end
  claim every at, posting in @postings {
    (at < result) == (posting.run < run or (posting.run == run and posting.file < file))
  }

  key = sort_key(run, file)
  bucket.start + @postings[bucket.start..bucket.end].partition_point(
    posting => sort_key(posting.run, posting.file) < key
  )
}

inline fn sort_key(run: Run, file: Size) -> Int { (Int(run) << 32) + file }
