import cli
import io
import system
import ./digester
import ./aliasing { Alias }
import ./finder { Found }
import ./source { Source }
import ./judge { Percent }
import ./listing { Entry, Kind }
import ./listing_reader { BadLine }
import ./output
import ./report

// Files are only read, but for a listing that's saved in one step, whatever the limits in
// package.stet allow.
claim never uses files except [files.read, io.save_with]
claim never uses io.save_with except [save]
claim never uses save except [save_digests]

// Only the FILE of `digest -o` is ever written, and only once it has passed both checks.
claim before io.save_with(path, _, _) {
  last output.check_replaceable(path, _) returned _
    and (any output.check_not_named(file, _) returned _ { file.path == path })
    and any cli.read<Command>(_, _, _, _, _) returned command {
      command is :digest(_, digesting) and digesting.output?.path() == path
    }
}

// Gives each file a short digest, and finds related files from the digests alone.
type Command =
  | digest(paths: Paths, Digesting)  // print a digest for each file, and each file below a folder
  | compare(listings: Listings)  // say how similar each pair of digests is
  | group(listings: Listings, Grouping)  // sort digests into families, and find fragments

data Digesting {
  text: Bool,               // digest each file's text, whatever its encoding and layout
  output: cli.FileOrDash?,  // save the listing in FILE, whole or not at all
}

data Grouping {
  min_similarity: Percent = 50,  // link two files if they're at least this similar
}

type Paths = List<cli.FileOrDash>
  where it.size > 0, "name a file or a folder, or - for standard input",
    it.count(path => path.text() == "-") <= 1, "standard input can only be read once"

// Files that hold what `digest` printed. With none, standard input is read.
type Listings = List<cli.FileOrDash>

Command is cli.Cli
Digesting is cli.Cli { text as "-t --text", output as "-o --output FILE" }
Grouping is cli.Cli { min_similarity as "-m --min-similarity PERCENT" }

const some_files_unread: u8 = 1
const bad_listing: u8 = 2
const output_lost: u8 = 3

// A file that can't be read is reported, and the rest are still digested.
fn print_digests(paths: Paths, kind: Kind) -> u8 {
  claim (result == 0) == (io.report never called)

  // Success means that every outcome was passed on, and that each one was a digest.
  claim if result == 0 { digester.digest_each returned _ }
  claim if result == 0 {
    every digester.pass_on(outcome, _) returned _ { outcome is :digested(_) }
  }

  var exit_code: u8 = 0
  found = find_files(paths, edit exit_code)
  io.with_stdout(print => add_lines(found, kind, edit exit_code, print)) catch error {
    return report_lost_output(error)
  }

  exit_code
}

// The listing waits in memory, so that a run that's stopped early leaves no unfinished file behind.
fn save_digests(paths: Paths, kind: Kind, file: cli.File) -> u8 {
  claim (result == 0) == (io.report never called)
  claim never uses Stdout
  claim never uses Console

  // Success means that the listing was saved, and that every outcome was a digest.
  claim if result == 0 { io.save_with returned _ }
  claim if result == 0 {
    every digester.pass_on(outcome, _) returned _ { outcome is :digested(_) }
  }

  // It's saved once, when every outcome is in.
  claim io.save_with.calls.size <= 1
  claim before io.save_with(_, _, _) { digester.digest_each returned _ }

  // What's saved has the line of every digest.
  claim before save(_, saved) {
    every digester.pass_on(outcome, _) returned _ {
      if outcome is :digested(entry) { saved.contains(entry.line()) }
    }
  }

  // Errors alone never wipe a listing.
  claim before io.save_with(_, _, _) {
    io.report never called
      or any digester.pass_on(outcome, _) returned _ { outcome is :digested(_) }
  }

  var exit_code: u8 = 0
  listed = Source { name: file.text(), path: file.path() }
  {
    output.check_not_named(listed, paths.map(path => source_of(path)))
    output.check_replaceable(file.path(), file.text())
    var found = find_files(paths, edit exit_code)
    aliasing.leave_out(edit found, listed)
    lines = collect_lines(found, kind, edit exit_code)
    if exit_code == 0 or not lines.is_empty() { save(file, lines) }
  } catch error {
    return report_unsaved(file, match error {
      output.Refusal(refusal) => refusal.reason
      io.Error(failure) => "{failure.reason}"
    })
  }

  exit_code
}

fn collect_lines(take found: List<Found>, kind: Kind, edit exit_code: u8) -> List<u8> {
  claim exit_code == if io.report called { some_files_unread } else { old exit_code }
  claim digester.digest_each returned _
  claim every digester.pass_on(outcome, _) returned _ {
    if outcome is :digested(entry) { result.contains(entry.line()) }
  }

  claim if exit_code == 0 {
    every digester.pass_on(outcome, _) returned _ { outcome is :digested(_) }
  }

  claim result.is_empty() or any digester.pass_on(outcome, _) returned _ { outcome is :digested(_) }

  var lines = List<u8>()
  add_lines(found, kind, edit exit_code, line => lines.extend(line))
  lines
}

// Unlike io.save, this refuses a device, which could be left with part of the listing. The file is
// checked again as late as it can be, since a draft may have been saved there during the run.
fn save(file: cli.File, lines: [u8]) {
  io.save_with(file.path(), add => {
    add(lines)
    output.check_replaceable(file.path(), file.text())
  })
}

// Returns each file that the paths lead to, and reports what can't be examined.
fn find_files(paths: Paths, edit exit_code: u8) -> List<Found> {
  claim exit_code == if io.report called { some_files_unread } else { old exit_code }

  var found = List<Found>()
  for path in paths {
    expanded = finder.expand(source_of(path), error => {
      exit_code = report_unread(error)
    }) catch error {
      exit_code = report_unread(error)
      continue
    }

    found.append(expanded)
  }

  found
}

// Passes on the line for each file, or reports why it has none.
fn add_lines<E>(take found: List<Found>, kind: Kind, edit exit_code: u8, add: fn([u8]) fails E) {
  (sources, aliases) = pass_over_aliases(found, edit exit_code)
  digester.digest_each(sources, kind, outcome => match outcome {
    :digested(entry) => add(entry.line())
    :failed(error) => exit_code = report_unread(error)
  })

  check_aliases(aliases, sources, edit exit_code)
}

fn pass_over_aliases(take found: List<Found>, edit exit_code: u8) -> (List<Source>, List<Alias>) {
  claim exit_code == if io.report called { some_files_unread } else { old exit_code }

  (sources, aliases) = aliasing.one_name_each(found, error => { exit_code = report_unread(error) })
  for alias in aliases {
    (name, first) = (quoted(alias.source.name), quoted(sources[alias.first].name))
    Log.line("akin: {name}: passed over, as it's the same file as {first}")
  }

  (sources, aliases)
}

fn check_aliases(aliases: [Alias], sources: [Source], edit exit_code: u8) {
  claim exit_code == if io.report called { some_files_unread } else { old exit_code }

  for alias in aliases {
    alias.check(sources) catch error { exit_code = report_unread(error) }
  }
}

fn print_comparisons(listings: Listings) -> u8 {
  entries = read_listings(listings) else return bad_listing
  io.with_stdout(print => report.each_comparison(entries, print)) catch error {
    return report_lost_output(error)
  }

  0
}

fn print_groups(listings: Listings, min_similarity: Percent) -> u8 {
  entries = read_listings(listings) else return bad_listing
  text = report.groups(entries, min_similarity)
  io.with_stdout(print => print(text)) catch error { return report_lost_output(error) }

  0
}

// Reports the first fault and returns none, as a report on part of a heap would mislead.
fn read_listings(listings: Listings) -> List<Entry>? {
  claim if result is some(entries) { listing.are_of_one_kind(entries) }

  var entries = List<Entry>(), sources = listings.map(path => source_of(path))
  if sources.is_empty() { sources.push(Source { name: "-", path: none }) }
  for source in sources {
    listing_reader.read_listing(source, edit entries) catch error {
      match error {
        BadLine(bad) => Log.line(
          "akin: {system.unquoted_line(bad.listing)}: line {bad.line_number}: {bad.message}"
        )
        io.Error(reason) => Log.line(message_for(reason))
      }

      return none
    }
  }

  entries
}

fn source_of(path: cli.FileOrDash) -> Source { Source { name: path.text(), path: path.path() } }

fn report_unread(error: io.Error) -> u8 { io.report(some_files_unread, message_for(error)) }

fn message_for(error: io.Error) -> LogLine { "akin: {quoted(error.path)}: {error.reason}" }

// The name as a listing has it. Left to itself, a LogLine would cut it off after 1,000 bytes.
fn quoted(name: Str) -> LogLine {
  system.unquoted_line("\"{listing.escape_name(system.raw_name_bytes(name))}\"")
}

fn report_lost_output(error: io.Error) -> u8 {
  io.report(output_lost, "akin: the output is incomplete: {error}")
}

fn report_unsaved(file: cli.File, reason: LogLine) -> u8 {
  io.report(output_lost, "akin: can't save {quoted(file.text())}: {reason}")
}

fn main() -> u8 {
  command = cli.read<Command>("akin") catch error { return cli.report(error) }
  match command {
    :digest(paths, digesting) => {
      kind: Kind = if digesting.text { :text } else { :bytes }
      file = digesting.output?.file() else return print_digests(paths, kind)
      save_digests(paths, kind, file)
    }
    :compare(listings) => print_comparisons(listings)
    :group(listings, grouping) => print_groups(listings, grouping.min_similarity)
  }
}
