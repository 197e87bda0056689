// A file is likely a fragment of another if they share a run, it has at most three quarters as many
// pieces, and at least three quarters of it is found in one stretch there. Padding may give it more
// bytes than the other has. The other's repeats aren't counted, or filler could make a damaged copy
// the source of the whole draft.
part proofs/fragments

import parallel
import ./catalog { Catalog, PieceCounts, have_run_in_common }
import ./copies { have_same_pieces }
import ./digest { Digest, max_pieces }
import ./index { FileId, Posting, Span }
import ./judge { Percent, compared_with, share_by_edits }
import ./listing { Entry }
import ./runs { count_repeats, repeats_in }

const min_share_found = 75

// Only this many of the files that hold a fragment compete to be named, from the top rank down.
// Otherwise each fragment would be compared with every member of a large family.
const max_rivals = 16

pub data Fragment { part: FileId, whole: FileId, share_found: Percent }

// Each file that some other holds, with the closest of the first 16 that do.
pub spec fn fragments_by_every_pair(files: [Entry]) -> [Fragment] {
  range_list(0, files.size).filter_map(part => closest(first_holders(files, part, files.size)))
}

spec fn closest(rivals: [Fragment]) -> Fragment? {
  rivals.first_where(rival => rivals.all(other => other.share_found <= rival.share_found))
}

// The first 16 files that hold this one, of those before `end`.
spec fn first_holders(files: [Entry], part: Int, end: Int) -> [Fragment] {
  if end <= 0 { return [] }
  earlier = first_holders(files, part, end - 1)
  if earlier.size < 16 and found_in(files, part, end - 1) is some(found) {
    earlier + [found]
  } else {
    earlier
  }
}

spec fn found_in(files: [Entry], part: Int, whole: Int) -> Fragment? {
  opaque

  claim if result is some(found) { found.part == part and found.whole == whole }

  (small, large) = ((try files.get(part)).digest, (try files.get(whole)).digest)
  share_found = try Percent.of(try share_by_edits(small, large))
  if share_found < 75 or not could_hold(large, small) { return none }
  Fragment { part: try u32.of(part), whole: try u32.of(whole), share_found }
}

spec fn could_hold(large: Digest, small: Digest) -> Bool {
  source = compared_with(large, small)
  have_run_in_common(small, large)
    and 4 * compared_with(small, large).size <= 3 * (source.size - repeats_in(source))
}

// Whether one file holds another, and how much of it, depends on their pieces alone. Their bytes,
// their names and their ranks make no difference.
pub proof fn only_pieces_count(
  files: [Entry],
  part: FileId,
  whole: FileId,
  others: [Entry],
  other_part: FileId,
  other_whole: FileId,
) {
  require part < files.size, whole < files.size, other_part < others.size, other_whole < others.size
  require have_same_pieces(files[part].digest, others[other_part].digest)
  require have_same_pieces(files[whole].digest, others[other_whole].digest)
  claim found_in(files, part, whole)?.share_found
    == found_in(others, other_part, other_whole)?.share_found
}

// Returns the fragments in order of rank, each with the file in which most of it is found.
pub fn find(catalog: Catalog) -> List<Fragment> {
  claim result == fragments_by_every_pair(catalog.judged)

  // No file is a fragment of itself, and no two are each a fragment of the other. Someone who
  // deleted the fragments would lose their text.
  claim every found in result { found.part != found.whole }
  claim every a in result {
    every b in result { not (a.whole == b.part and b.whole == a.part) }
  }

  lengths = Lengths.new(catalog.judged, catalog.index.postings)
  searched = parallel.filled_by(catalog.judged.size, file => {
    if catalog.is_original(file) { as_fragment(catalog, lengths, u32(file)) } else { none }
  })

  sources = List.filled_by(searched.size, file => {
    like_its_original(catalog, u32(file), searched[catalog.copies.original[file]])
  })

  // Copy or not, each file now has the answer that trying every pair would give it.
  spec files = catalog.judged
  prove sources
    == range_list(0, files.size).map(part => closest(first_holders(files, part, files.size)))
  sources.filter_map(found => found)
}

// A copy is a fragment of the file that its original is. `for_original` is what was found for that.
fn like_its_original(catalog: Catalog, part: FileId, for_original: Fragment?) -> Fragment? {
  spec files = catalog.judged
  proved require part < files.size
    and for_original == closest(first_holders(files, catalog.copies.original[part], files.size))
  claim result == closest(first_holders(files, part, files.size))

  proof copies_have_the_same_holders(files, part, catalog.copies.original[part], files.size)
  Fragment { ..try for_original, part }
}

// A file's finest level, and its pieces there less its repeats. It's small, so that all of them
// stay cached.
data Length { level: u8, net_pieces: u8 }

fn length_of(digest: Digest) -> Length {
  claim is_length_of(result, digest)

  finest = digest.signatures[0]
  Length { level: u8(digest.level), net_pieces: u8(finest.size - count_repeats(finest)) }
}

fn Length.is_at_most(self, other: Length) -> Bool {
  @level == other.level and @net_pieces <= other.net_pieces
}

// Whether a file of this length is long enough to hold the part, which must have its piece size.
fn Length.has_room_for(self, part: Digest) -> Bool {
  @net_pieces >= fewest_to_hold(part.signatures[Int(@level) - part.level].size)
}

// A fragment has at most three quarters as many pieces as its source.
fn fewest_to_hold(pieces: Size) -> Int { (4 * pieces).ceil_div(3) }

// The index goes by all of a file's pieces, so it also offers files that are too short. For each
// posting, `skip_ahead` counts those in a row that begin with it and are no longer, so that a
// search can pass over them in one step.
type Lengths { of_file: List<Length>, skip_ahead: List<u32> }

fn Lengths.new(files: [Entry], postings: [Posting]) -> Lengths {
  claim result.fit(files, postings)

  of_file = parallel.map(files, entry => length_of(entry.digest))
  var skip_ahead = List.filled(postings.size, u32(1))
  for start in reverse 0..postings.size {
    first = postings[start]
    var end = start + 1
    while postings.get(end) is some(next)
        and next.run == first.run
        and of_file[next.file].is_at_most(of_file[first.file]) {
      end += skip_ahead[end]
    }

    skip_ahead[start] = u32(end - start)
  }

  Lengths { of_file, skip_ahead }
}

fn as_fragment(catalog: Catalog, lengths: Lengths, part: FileId) -> Fragment? {
  require part < catalog.judged.size
  spec files = catalog.judged
  proved require lengths.fit(files, catalog.index.postings)
  claim result == closest(first_holders(files, part, files.size))
  claim if result is some(found) { found.part == part and found.whole < part }

  postings = catalog.index.postings
  spans = possible_holders(catalog, part)
  proof copies_hold_alike(catalog, part)
  var rivals = List<Fragment>(), tried = Set<FileId>()
  for done, span in spans {
    invariant are_holders(files, part, rivals) and fits_tried(catalog, part, rivals, tried)
    invariant every i in 0..done {
      are_settled(catalog, part, rivals, spans[i].start, spans[i].end)
    }

    var at: Int = span.start
    while at < span.end {
      invariant at >= span.start
      invariant are_holders(files, part, rivals) and fits_tried(catalog, part, rivals, tried)
      invariant every i in 0..done {
        are_settled(catalog, part, rivals, spans[i].start, spans[i].end)
      }

      invariant are_settled(catalog, part, rivals, span.start, at)

      whole = postings[at].file

      // Postings and rivals are both in order of rank, so none of the rest would make the list.
      if is_too_late(rivals, whole) {
        prove are_settled(catalog, part, rivals, span.start, span.end)
        break
      }

      if not lengths.of_file[whole].has_room_for(catalog.judged[part].digest) {
        at += lengths.skip_ahead[at]
        continue
      }

      if tried.add(whole) { look_in_copies(catalog, part, whole, edit rivals) }
      at += 1
    }
  }

  prove every whole in 0..files.size { is_settled(files, part, rivals, whole) }
  proof are_the_first_holders(files, part, rivals, files.size)
  rivals.min_by(rival => (-rival.share_found, rival.whole))
}

// Returns postings that could hold the part, including one for each original that does.
fn possible_holders(catalog: Catalog, part: FileId) -> List<Span> {
  require part < catalog.judged.size
  spec files = catalog.judged
  spec postings = catalog.index.postings
  claim every span in result {
    index.has_one_run(postings, span) and every at in span.start..span.end {
      postings[at].file < part
        and catalog.is_original(postings[at].file)
        and have_run_in_common(files[part].digest, files[postings[at].file].digest)
    }
  }

  claim every whole in 0..files.size {
    if catalog.is_original(whole) and found_in(files, part, whole) is not none {
      catalog.lists(result, whole)
    }
  }

  catalog.candidates(part, pieces => PieceCounts {
    fewest: fewest_to_hold(pieces),
    most: max_pieces,
  })
}

fn look_in(catalog: Catalog, part: FileId, whole: FileId) -> Fragment? {
  spec files = catalog.judged
  proved require whole < part < files.size and could_hold(files[whole].digest, files[part].digest)
  claim result == found_in(files, part, whole)

  share_found = try judge.share_found(catalog.judged[part].digest, catalog.judged[whole].digest)
  if share_found < min_share_found { none } else { Fragment { part, whole, share_found } }
}

// The list is full of files that rank at least as high.
fn is_too_late(rivals: [Fragment], whole: FileId) -> Bool {
  rivals.get(max_rivals - 1) is some(last) and whole >= last.whole
}

// What's found in an original is found in each of its copies, and each of them takes a place.
fn look_in_copies(catalog: Catalog, part: FileId, original: FileId, edit rivals: List<Fragment>) {
  spec files = catalog.judged
  proved require original < part < files.size
    and could_hold(files[original].digest, files[part].digest)
  proved require are_holders(files, part, rivals)
  proved require every rival in rivals { catalog.copies.original.get(rival.whole) != original }
  claim are_holders(files, part, rivals) and are_copies_settled(catalog, part, rivals, original)
  claim every rival in rivals {
    (old rivals).has(rival) or catalog.copies.original.get(rival.whole) == original
  }

  claim every whole: Int {
    if is_decided(old rivals, whole) { is_decided(rivals, whole) }
  }

  proof copies_hold_alike(catalog, part)
  found = look_in(catalog, part, original) else return
  wholes = catalog.copies.of[original]
  for done, whole in wholes {
    invariant are_holders(files, part, rivals)
    invariant every rival in rivals { (old rivals).has(rival) or wholes[..done].has(rival.whole) }
    invariant every at in 0..done { is_decided(rivals, wholes[at]) }

    if is_too_late(rivals, whole) { break }
    admit(edit rivals, Fragment { ..found, whole })
  }
}

// Keeps the rivals of highest rank.
fn admit(edit rivals: List<Fragment>, found: Fragment) {
  proved require is_shortlist(rivals) and every rival in rivals { rival.whole != found.whole }
  claim is_shortlist(rivals)
  claim every rival in rivals { rival == found or (old rivals).has(rival) }
  claim is_decided(rivals, found.whole)
  claim every whole: Int {
    if is_decided(old rivals, whole) { is_decided(rivals, whole) }
  }

  at = rivals.partition_point(rival => rival.whole < found.whole)
  rivals.insert(at, found)

  rivals.truncate(max_rivals)
}
