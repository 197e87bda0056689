// Decides whether the FILE of `digest -o` may be replaced.
import io
import ./source { Source }
import ./listing_reader { BadLine }

pub data Refusal { reason: LogLine }

// Refuses a file that's one of the `named` sources, under any name.
pub fn check_not_named(file: Source, named: [Source]) {
  if file.stat()?.kind != :file { return }

  // A name that can't be followed leads to no file, and mustn't stop the rest from being saved.
  if named.any(source => file.is_same_file(source) catch _ { false }) {
    fail Refusal { reason: "it's one of the files to be digested" }
  }
}

// Refuses all but a listing, an empty file, /dev/null and a name that's free.
pub fn check_replaceable(path: Path, name: Str) {
  loop {
    stat = io.stat(path) else return
    if stat.kind is :folder { fail io.error(path, :is_folder) }
    if stat.kind is not :file {
      if io.real_path(path) == "/dev/null" { return }
      fail io.error(path, :not_file)
    }

    if stat.size == 0 { return }
    listing_reader.check_listing(Source { name, path }) catch BadLine(bad) {
      fail Refusal { reason: "it isn't a listing (line {bad.line_number}: {bad.message})" }
    }

    // A long listing takes a while to read, and may have been changed meanwhile.
    if io.stat(path) == stat { return }
  }
}
