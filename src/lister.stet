// Makes the lines of a listing, whether they're to be printed or saved.
import io
import ./aliasing { Alias }
import ./digester
import ./finder
import ./listing { Kind }
import ./messages { note_alias, report_unread, some_files_unread }
import ./source { Source }

// The files to be digested, the other names for them, and the exit code so far.
data Search { sources: List<Source>, aliases: List<Alias>, exit_code: u8 }

// Passes on a line for each file that the `named` sources lead to, other than `left_out`. A file
// that has no line is reported, and so is an alias that has since become another file. Returns the
// exit code.
pub fn each_line<E>(named: [Source], left_out: Source?, kind: Kind, add: fn([u8]) fails E) -> u8 {
  found = search(named, left_out)
  var exit_code = found.exit_code
  digester.digest_each(found.sources, kind, outcome => match outcome {
    :digested(entry) => add(entry.line())
    :failed(error) => exit_code = report_unread(error)
  })

  for alias in found.aliases {
    alias.check(found.sources) catch error { exit_code = report_unread(error) }
  }

  exit_code
}

// Reports what can't be examined, and notes each name that's passed over.
fn search(named: [Source], left_out: Source?) -> Search {
  claim if succeeds {
    result.exit_code == if io.report called { some_files_unread } else { 0 }
  }

  var exit_code: u8 = 0
  var found = finder.find(named, error => { exit_code = report_unread(error) })
  if left_out is some(file) { aliasing.leave_out(edit found, file) }
  (sources, aliases) = aliasing.one_name_each(found, error => { exit_code = report_unread(error) })
  for alias in aliases { note_alias(alias.source, sources[alias.first]) }
  Search { sources, aliases, exit_code }
}
