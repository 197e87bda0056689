import cli
import io
import ./files { Source }

// Gives each file a short digest, and finds related files from the digests alone.
type Command =
  | digest(paths: Paths)  // print a digest for each file, and each file below a folder

type Paths = List<cli.FileOrDash>
  where it.size > 0, "name a file or a folder, or - for standard input",
    it.count(path => path.text() == "-") <= 1, "standard input can only be read once"

Command is cli.Cli

const some_files_unread: u8 = 1
const output_lost: u8 = 3

// A file that can't be read is reported, and the rest are still digested.
fn print_digests(paths: Paths) -> u8 {
  var exit_code: u8 = 0, sources = List<Source>()
  for path in paths {
    found = files.expand(Source { name: path.text(), path: path.path() }, error => {
      exit_code = report_unread(error)
    }) catch error {
      exit_code = report_unread(error)
      continue
    }

    sources.append(found)
  }

  io.with_stdout(print => files.digest_each(sources, outcome => match outcome {
    :digested(entry) => print(entry.line())
    :failed(error) => exit_code = report_unread(error)
  })) catch error {
    return report_lost_output(error)
  }

  exit_code
}

fn report_unread(error: io.Error) -> u8 { io.report(some_files_unread, "akin: {error}") }

fn report_lost_output(error: io.Error) -> u8 {
  io.report(output_lost, "akin: the output is incomplete: {error}")
}

fn main() -> u8 {
  command = cli.read<Command>("akin") catch error { return cli.report(error) }
  match command {
    :digest(paths) => print_digests(paths)
  }
}
