// Finds files and digests them on all cores, and reads listings of digests.
import cores
import fnv
import io
import system
import ./digest { Digest }
import ./hasher { Hasher, is_digest_of }
import ./listing { Entry, Kind }
import ./text { Extractor }
import ./walk

// A batch is printed before the next is begun, so that a long run shows its results as it goes.
const batch_size = 4096

// A line that's longer than this is looked at before the rest of it is read.
const long_line = 64 * 1024

// Only zeros in front of its numbers can make a digest longer than this.
const max_digest_size = 1000

const byte_order_mark = "\u{feff}"

pub type Outcome = digested(Entry) | failed(io.Error)

pub data BadLine { listing: Text, line_number: Int, message: LogLine }

// A file, or standard input if there's no path.
pub data Source { name: Text, path: Path? }

// Which file a source is, whatever it's called, until that file is removed or replaced.
data Identity { device: Int, inode: Int }

// It has no identity if it's missing, which reading it will report. `place` is a hash of its path
// with the links resolved, which stays the same when a save gives it a new identity.
pub type Found { source: Source, identity: Identity?, place: u64?, is_regular: Bool }

fn Found.new(take source: Source, stat: io.Stat?, place: u64?) -> Found {
  Found { source, identity: stat.map(identity_of), place, is_regular: stat?.kind == :file }
}

// Returns the source itself, or if it's a folder, all the regular files below it. Links, pipes and
// devices in a folder are passed over, since reading one could repeat a file or never end.
pub fn expand(take source: Source, on_failure: fn(io.Error)) -> List<Found> {
  stat = stat_of(source)
  place = place_of(source)
  if source.path is some(path) and stat?.kind == :folder {
    prefix = if source.name.ends_with("/") { source.name } else { source.name + "/" }
    return files_below(path, prefix, place, on_failure)
  }

  [Found.new(source, stat, place)]
}

// A pipe may have no path to resolve, and a file can be read even if its whole path can't.
fn place_of(source: Source) -> u64? {
  real_path = io.real_path(try source.path) catch _ { return none }
  fnv.hash_64(real_path.trim_suffix("/"))
}

fn identity_of(stat: io.Stat) -> Identity { Identity { device: stat.device, inode: stat.inode } }

fn files_below(folder: Path, prefix: Str, place: u64?, on_failure: fn(io.Error)) -> List<Found> {
  var files = List<Found>()
  walk.each_file(folder, (below, stat) => {
    source = Source { name: prefix + below, path: walk.path_of(folder, below) }
    files.push(Found.new(source, stat, place.map(start => fnv.hash_64("/{below}", start))))
  }, on_failure)

  files.sort_by(file => file.source.name[..])
  files
}

// A source that was passed over, and the position of the one that was kept for its file.
pub data Alias { source: Source, first: Size }

// Keeps the first source for each file. With two lines in a listing, a file would look like a copy
// of itself, and so like one that's safe to delete.
pub fn without_repeats(
  take files: List<Found>,
  on_failure: fn(io.Error),
) -> (List<Source>, List<Alias>) {
  put_stdin_after_its_name(edit files)
  var sources = List<Source>(), aliases = List<Alias>()
  var by_place = Map<u64, Size>(), by_identity = Map<Identity, Size>()
  for file in take files {
    var suspects = List<Size>()
    if file.place is some(place) and by_place.get(place) is some(at) { suspects.push(at) }
    if file.identity is some(identity) and by_identity.get(identity) is some(at) {
      suspects.push(at)
    }

    if suspects.any(at => sources[at].name == file.source.name) { continue }
    first = suspects.first_where(at => is_same_file(file.source, sources[at])) catch error {
      on_failure(error)
      continue
    }

    if first is some(at) {
      aliases.push(Alias { source: file.source, first: at })
    } else {
      if file.place is some(place) { by_place[place] = sources.size }
      if file.identity is some(identity) { by_identity[identity] = sources.size }
      sources.push(file.source)
    }
  }

  (sources, aliases)
}

// Saving a file under one of its hard links parts them, and then the other has no line. So each
// alias has to be checked again once its file has been read.
pub fn Alias.check(self, sources: [Source]) {
  if not is_same_file(@source, sources[@first]) {
    fail io.Error { path: @source.name, reason: :changed }
  }
}

// Whether the two lead to one file now. Their identities when they were found can't tell, since a
// file that's saved gives up its inode number to the next. A failure names `source`.
pub fn is_same_file(source: Source, other: Source) -> Bool {
  loop {
    (before, theirs, after) = (
      identity_now(source),
      identity_now(other),
      identity_now(source),
    ) catch error {
      fail io.Error { ..error, path: source.name }
    }

    if before == after { return before is not none and before == theirs }
  }
}

fn identity_now(source: Source) -> Identity? { stat_of(source).map(identity_of) }

pub fn stat_of(source: Source) -> io.Stat? { io.stat(source.path else "/dev/stdin") }

// A name says which file a line is for, and stands for the whole of it, where standard input may be
// just its end. A pipe is listed under whichever comes first.
fn put_stdin_after_its_name(edit files: List<Found>) {
  stdin = files.find_where(file => file.source.path is none and file.is_regular) else return
  named = files.find_where(file => {
    file.source.path is not none and file.identity == files[stdin].identity
  }) else return

  if stdin < named { files.insert(named, files.remove(stdin)) }
}

// Drops each name for this file, if it's a regular one.
pub fn leave_out(edit found: List<Found>, take source: Source) {
  unwanted = Found.new(source, stat_of(source), place_of(source))
  if not unwanted.is_regular { return }
  found.retain(file => {
    is_suspect = file.identity == unwanted.identity
      or (file.place is not none and file.place == unwanted.place)
    not (is_suspect and is_same_file(unwanted.source, file.source))
  })
}

// Passes on one outcome for each source, in order.
pub fn digest_each<E>(sources: [Source], kind: Kind, handle: fn(Outcome) fails E) {
  claim if succeeds { pass_on.calls.size == sources.size }

  for start in 0..sources.size by batch_size {
    batch = sources[start..].first_items(batch_size)
    for outcome in cores.map(batch, source => digest_source(source, kind)) {
      pass_on(outcome, handle)
    }
  }
}

// A claim can count the calls of a function, but not those of a parameter.
fn pass_on<E>(outcome: Outcome, handle: fn(Outcome) fails E) { handle(outcome) }

fn digest_source(source: Source, kind: Kind) -> Outcome {
  // A file gets a digest exactly when it's been opened and read to its end.
  claim (result is :digested(_)) == (read_digest returned _)
  claim if result is :digested(entry) {
    any read_digest(_, _) returned digest { entry.digest == digest and entry.kind == kind }
  }

  claim never uses files except [files.read]
  claim every contents: List<u8> {
    if result is :digested(entry)
        and source.path is some(path)
        and io.holds(path.display(), contents) {
      is_digest_of(entry.digest, hashed_part(contents, kind))
    }
  }

  digest = read_digest(io.reader_or_stdin(source.path), kind) catch error { return :failed(error) }
  :digested(Entry { name: listing.escape_name(system.raw_name_bytes(source.name)), digest, kind })
}

spec fn hashed_part(contents: [u8], kind: Kind) -> [u8] {
  match kind {
    :bytes => contents
    :text => text.text_of(contents)
  }
}

fn read_digest(take reader: io.Reader, kind: Kind) -> Digest {
  proved require reader.position() == 0 and reader.end == system.no_limit

  // It's the digest of all the bytes or all the text, however the reads divide them.
  claim every contents: List<u8> {
    if succeeds and io.holds(old reader.name, contents) {
      is_digest_of(result, hashed_part(contents, kind))
    }
  }

  claim if succeeds { io.Reader.fill never failed }

  var hasher = Hasher.new(), extractor = Extractor.new()
  while reader.fill(1) > 0 {
    invariant every contents: List<u8> {
      if io.holds(reader.name, contents) {
        reader.position() <= contents.size
          and contents[..reader.position()] == match kind {
            :bytes => hasher.contents
            :text => extractor.decoder.contents
          }
      }
    }

    invariant if kind is :text { hasher.contents == extractor.text() }

    match kind {
      :bytes => hasher.add(reader.buffered())
      :text => hasher.add(extractor.add(reader.buffered()))
    }

    reader.skip(reader.buffered().size)
  }

  if kind is :text { hasher.add(extractor.finish()) }
  hasher.digest()
}

// Adds the listing's entries, which have to be of the same kind as the first in `entries`.
pub fn read_listing(source: Source, edit entries: List<Entry>) {
  claim if listing.are_of_one_kind(old entries) { listing.are_of_one_kind(entries) }

  var lines = ListingReader.new(source)
  while lines.next_entry(entries.first()?.kind) is some(entry) { entries.push(entry) }
}

// Fails just if `read_listing` would, but keeps no entry.
pub fn check_listing(source: Source) {
  var lines = ListingReader.new(source), kind: Kind? = none
  while lines.next_entry(kind) is some(entry) { kind = entry.kind }
}

type ListingReader { name: Text, reader: io.Reader, line_number: Int = 0 }

fn ListingReader.new(source: Source) -> ListingReader {
  ListingReader { name: source.name, reader: io.reader_or_stdin(source.path) }
}

// Blank lines are passed over. Any other line has to be an entry, of this kind if there is one.
// Every line needs its ending, as a name that's cut short may be another file's.
fn ListingReader.next_entry(edit self, kind: Kind?) -> Entry? {
  claim if succeeds and result is some(entry) and kind is some(wanted) { entry.kind == wanted }

  loop {
    start = @reader.position()
    @line_number += 1
    bytes = try @next_line()
    line = without_marks(bytes, start)
    entry: Entry? = if line.is_empty() { none } else { @parse(line) }
    if entry is some(found) and kind is some(wanted) and found.kind != wanted {
      fail @bad_line("digests of text and of bytes can't be mixed")
    }

    if @reader.position() == start + bytes.size {
      fail @bad_line("the line has no ending, so the listing may have been cut short")
    }

    if entry is not none { return entry }
  }
}

// A name may be of any length, but a file that's no listing may have gigabytes and no line ending.
// So a long line is only read on while it's an entry so far.
fn ListingReader.next_line(edit self) -> List<u8>? {
  var limit = long_line
  loop {
    return @reader.read_until('\n', limit) catch error {
      if error.reason is not :too_large or @reader.buffered().size < limit { fail error }
      so_far = without_marks(@reader.buffered()[..limit].trim_partial_char(), @reader.position())
      if so_far.count(byte => byte != '0') > max_digest_size { _ = @parse(so_far) }
      limit *= 2
      continue
    }
  }
}

// Drops the CR of a CR LF, and the byte-order mark of a line that starts the listing.
fn without_marks(bytes: [u8], start: Int) -> [u8] {
  line = bytes.strip_suffix("\r") else bytes
  if start == 0 { line.strip_prefix(byte_order_mark) else line } else { line }
}

fn ListingReader.parse(self, line: [u8]) -> Entry {
  Entry.parse(line) catch error {
    fail @bad_line(match error {
      listing.Problem(problem) => problem.message
      digest.Problem(problem) => problem.message
    })
  }
}

fn ListingReader.bad_line(self, take message: LogLine) -> BadLine {
  BadLine { listing: @name, line_number: @line_number, message }
}
