// A listing has one line for each file: its kind's prefix, its digest, two spaces and its name.
must not panic

import ./digest { Digest, written }

// Whether a digest is of a file's bytes or of its text.
pub table Kind | prefix: Str {
  bytes        | ""
  text         | "text:"
}

// The name is as it's written in a listing, so it's one line and is safe to print.
pub data Entry { name: Text, digest: Digest, kind: Kind = :bytes }

pub table Problem | message: LogLine {
  no_name         | "expected a digest, two spaces and a name"
  unprintable     | "the line has bytes that aren't printable text"
}

// Writes the bytes of a backslash, and of anything that can't be printed, as \xNN.
pub fn escape_name(name: [u8]) -> Text {
  var escaped = "", at = 0
  while at < name.size {
    if name.decode_char(at) is some((char, size))
        and char != '\\'
        and not char.is_unsafe_to_print() {
      escaped.push_char(char)
      at += size
    } else {
      escaped.add("\\x{name[at].hex(2)}")
      at += 1
    }
  }

  escaped
}

pub fn Entry.line(self) -> Text {
  claim result == written_line(self) + "\n"

  "{@kind.prefix}{@digest.text()}  {@name}\n"
}

spec fn written_line(entry: Entry) -> [u8] {
  entry.kind.prefix.bytes + written(entry.digest) + "  " + entry.name
}

pub fn Entry.parse(line: [u8]) -> Entry {
  // A line is never read as anything but what was written.
  claim every entry: Entry {
    if succeeds and line == written_line(entry) { result == entry }
  }

  text = line.utf8() else fail Problem.unprintable
  kind: Kind = if text.starts_with(Kind.text.prefix) { :text } else { :bytes }
  (fields, some(name)) = text[kind.prefix.size..].cut_text("  ") else fail Problem.no_name
  prove every entry: Entry {
    if line == written_line(entry) { fields == written(entry.digest) and name == entry.name }
  } by {
    digest.has_no_space(entry.digest)
    prove appears_at(line, "  ", written(entry.digest).size)
  }

  if name.is_empty() { fail Problem.no_name }
  for char in name.chars {
    if char.is_unsafe_to_print() { fail Problem.unprintable }
  }

  Entry { name, digest: Digest.parse(fields), kind }
}

pub spec fn are_of_one_kind(entries: [Entry]) -> Bool {
  every entry in entries { entry.kind == entries[0].kind }
}
