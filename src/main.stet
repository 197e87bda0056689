import cli
import io
import ./digester
import ./judge { Percent }
import ./lister
import ./listing { Entry, Kind }
import ./listing_reader { BadLine }
import ./messages { bad_listing, report_lost_output }
import ./report
import ./saving
import ./source { Source }

// Files are only read, but for a listing that's saved in one step, whatever the limits in
// package.stet allow.
claim never uses files except [files.read, io.save_with]
claim never uses io.save_with except [saving.save]
claim never uses saving.save except [saving.save_digests]

// Only the FILE of `digest -o` is ever written, and only once it has passed both checks.
claim before io.save_with(path, _, _) {
  (last saving.check_replaceable(checked) returned _ and checked.path() == path)
    and (any saving.check_not_named(file, _) returned _ { file.path() == path })
    and any cli.read<Command>(_, _, _, _, _) returned command {
      command is :digest(_, digesting) and digesting.output?.path() == path
    }
}

// Gives each file a short digest, and finds related files from the digests alone.
type Command =
  | digest(paths: Paths, Digesting)  // print a digest for each file, and each file below a folder
  | compare(listings: Listings)  // say how similar each pair of digests is
  | group(listings: Listings, Grouping)  // sort digests into families, and find fragments

data Digesting {
  text: Bool,               // digest each file's text, whatever its encoding and layout
  output: cli.FileOrDash?,  // save the listing in FILE, whole or not at all
}

data Grouping {
  min_similarity: Percent = 50,  // link two files if they're at least this similar
}

type Paths = List<cli.FileOrDash>
  where it.size > 0, "name a file or a folder, or - for standard input",
    it.count(path => path.text() == "-") <= 1, "standard input can only be read once"

// Files that hold what `digest` printed. With none, standard input is read.
type Listings = List<cli.FileOrDash>

Command is cli.Cli
Digesting is cli.Cli { text as "-t --text", output as "-o --output FILE" }
Grouping is cli.Cli { min_similarity as "-m --min-similarity PERCENT" }

fn print_digests(named: [Source], kind: Kind) -> u8 {
  claim (result == 0) == (io.report never called)

  // Success means that every outcome was passed on, and that each one was a digest.
  claim if result == 0 { digester.digest_each returned _ }
  claim if result == 0 {
    every digester.pass_on(outcome, _) returned _ { outcome is :digested(_) }
  }

  var exit_code: u8 = 0
  io.with_stdout(print => { exit_code = lister.each_line(named, none, kind, print) }) catch error {
    return report_lost_output(error)
  }

  exit_code
}

fn print_comparisons(listings: Listings) -> u8 {
  entries = read_listings(listings) else return bad_listing
  io.with_stdout(print => report.each_comparison(entries, print)) catch error {
    return report_lost_output(error)
  }

  0
}

fn print_groups(listings: Listings, min_similarity: Percent) -> u8 {
  entries = read_listings(listings) else return bad_listing
  text = report.groups(entries, min_similarity)
  io.with_stdout(print => print(text)) catch error { return report_lost_output(error) }

  0
}

// Reports the first fault and returns none, as a report on part of a heap would mislead.
fn read_listings(listings: Listings) -> List<Entry>? {
  claim if result is some(entries) { listing.are_of_one_kind(entries) }

  var entries = List<Entry>(), sources = sources_of(listings)
  if sources.is_empty() { sources.push(Source { name: "-", path: none }) }
  for source in sources {
    listing_reader.read_listing(source, edit entries) catch error {
      Log.line(match error {
        BadLine(bad) => messages.message_for_line(bad)
        io.Error(reason) => messages.message_for(reason)
      })

      return none
    }
  }

  entries
}

fn sources_of(paths: [cli.FileOrDash]) -> List<Source> {
  paths.map(path => Source { name: path.text(), path: path.path() })
}

fn main() -> u8 {
  command = cli.read<Command>("akin") catch error { return cli.report(error) }
  match command {
    :digest(paths, digesting) => {
      kind: Kind = if digesting.text { :text } else { :bytes }
      file = digesting.output?.file() else return print_digests(sources_of(paths), kind)
      saving.save_digests(sources_of(paths), kind, file)
    }
    :compare(listings) => print_comparisons(listings)
    :group(listings, grouping) => print_groups(listings, grouping.min_similarity)
  }
}
