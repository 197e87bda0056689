// Reads the entries of a listing, and says which line is at fault if it's damaged.
import io
import ./digest
import ./source { Source }
import ./listing { Entry, Kind }

// A line that's longer than this is looked at before the rest of it is read.
const long_line = 64 * 1024

// A digest is never longer than this, unless its numbers have leading zeros.
const max_digest_size = 1000

const byte_order_mark = "\u{feff}"

pub data BadLine { listing: Text, line_number: Int, message: LogLine }

// Adds the listing's entries, which have to be of the same kind as the first in `entries`.
pub fn read_listing(source: Source, edit entries: List<Entry>) {
  claim if listing.are_of_one_kind(old entries) { listing.are_of_one_kind(entries) }

  var lines = ListingReader.new(source)
  while lines.next_entry(entries.first()?.kind) is some(entry) { entries.push(entry) }
}

// Fails just if `read_listing` would, but keeps no entry.
pub fn check_listing(source: Source) {
  var lines = ListingReader.new(source), kind: Kind? = none
  while lines.next_entry(kind) is some(entry) { kind = entry.kind }
}

type ListingReader { name: Text, reader: io.Reader, line_number: Int = 0 }

fn ListingReader.new(source: Source) -> ListingReader {
  ListingReader { name: source.name, reader: io.reader_or_stdin(source.path) }
}

// Blank lines are passed over. Any other line has to be an entry, of this kind if there is one.
// Every line needs its ending, as a name that's cut short may be another file's.
fn ListingReader.next_entry(edit self, kind: Kind?) -> Entry? {
  claim if succeeds and result is some(entry) and kind is some(wanted) { entry.kind == wanted }

  loop {
    start = @reader.position()
    @line_number += 1
    bytes = try @next_line()
    line = without_marks(bytes, start)
    entry: Entry? = if line.is_empty() { none } else { @parse(line) }
    if entry is some(found) and kind is some(wanted) and found.kind != wanted {
      fail @bad_line("digests of text and of bytes can't be mixed")
    }

    if @reader.position() == start + bytes.size {
      fail @bad_line("the line has no ending, so the listing may have been cut short")
    }

    if entry is not none { return entry }
  }
}

// A name may be of any length, but a file that's no listing may have gigabytes and no line ending.
// So a long line is only read on while it's an entry so far.
fn ListingReader.next_line(edit self) -> List<u8>? {
  var limit = long_line
  loop {
    return @reader.read_until('\n', limit) catch error {
      if error.reason is not :too_large or @reader.buffered().size < limit { fail error }
      so_far = without_marks(@reader.buffered()[..limit].trim_partial_char(), @reader.position())
      if reaches_the_name(so_far) { _ = @parse(so_far) }
      limit *= 2
      continue
    }
  }
}

// Whether this much of a good line would include all of its digest and some of its name, and so
// would parse. Its length can't tell, since a number may have any amount of leading zeros. So only
// the bytes that can't be such zeros are counted.
fn reaches_the_name(line_so_far: [u8]) -> Bool {
  line_so_far.count(byte => byte != '0') > max_digest_size
}

// Drops the CR of a CR LF, and the byte-order mark of a line that starts the listing.
fn without_marks(bytes: [u8], start: Int) -> [u8] {
  line = bytes.strip_suffix("\r") else bytes
  if start == 0 { line.strip_prefix(byte_order_mark) else line } else { line }
}

fn ListingReader.parse(self, line: [u8]) -> Entry {
  Entry.parse(line) catch error {
    fail @bad_line(match error {
      listing.Problem(problem) => problem.message
      digest.Problem(problem) => problem.message
    })
  }
}

fn ListingReader.bad_line(self, take message: LogLine) -> BadLine {
  BadLine { listing: @name, line_number: @line_number, message }
}
