// Saves a listing as the FILE of `digest -o`, if that may be replaced.
import cli
import io
import ./digester
import ./lister
import ./listing { Kind }
import ./listing_reader { BadLine }
import ./messages { report_unsaved, some_files_unread }
import ./source { Source }

data Refusal { reason: LogLine }

// The listing waits in memory, so that a run that's stopped early leaves no unfinished file behind.
pub fn save_digests(named: [Source], kind: Kind, file: cli.File) -> u8 {
  claim (result == 0) == (io.report never called)
  claim never uses Stdout
  claim never uses Console

  // Success means that the listing was saved, and that every outcome was a digest.
  claim if result == 0 { io.save_with returned _ }
  claim if result == 0 {
    every digester.pass_on(outcome, _) returned _ { outcome is :digested(_) }
  }

  // Only FILE is saved to, and only once it has passed both checks.
  claim before io.save_with(path, _, _) {
    path == file.path()
      and (any check_not_named(checked, _) returned _ { checked.path() == path })
      and (last check_replaceable(latest) returned _ and latest.path() == path)
  }

  // It's saved once, when every outcome is in.
  claim io.save_with.calls.size <= 1
  claim before io.save_with(_, _, _) { digester.digest_each returned _ }

  // What's saved has the line of every digest.
  claim before save(_, saved) {
    every digester.pass_on(outcome, _) returned _ {
      if outcome is :digested(entry) { saved.contains(entry.line()) }
    }
  }

  // Errors alone never wipe a listing.
  claim before io.save_with(_, _, _) {
    io.report never called
      or any digester.pass_on(outcome, _) returned _ { outcome is :digested(_) }
  }

  {
    check_not_named(file, named)
    check_replaceable(file)
    var lines = List<u8>()
    exit_code = collect_lines(named, kind, file, edit lines)
    if exit_code == 0 or not lines.is_empty() { save(file, lines) }
    exit_code
  } catch error {
    report_unsaved(file, match error {
      Refusal(refusal) => refusal.reason
      io.Error(failure) => "{failure.reason}"
    })
  }
}

// Collects the listing, which has no line for its own file. Returns the exit code so far.
fn collect_lines(named: [Source], kind: Kind, file: cli.File, edit lines: List<u8>) -> u8 {
  claim if succeeds {
    result == if io.report called { some_files_unread } else { 0 }
  }

  claim if succeeds { digester.digest_each returned _ }
  claim every digester.pass_on(outcome, _) returned _ {
    if outcome is :digested(entry) { lines.contains(entry.line()) }
  }

  claim if succeeds and result == 0 {
    every digester.pass_on(outcome, _) returned _ { outcome is :digested(_) }
  }

  claim lines == old lines
    or any digester.pass_on(outcome, _) returned _ { outcome is :digested(_) }

  lister.each_line(named, as_source(file), kind, line => lines.extend(line))
}

// Unlike io.save, this refuses a device, which could be left with part of the listing. The file is
// checked again as late as it can be, since a draft may have been saved there during the run.
fn save(file: cli.File, lines: [u8]) {
  io.save_with(file.path(), add => {
    add(lines)
    check_replaceable(file)
  })
}

// Refuses a file that's one of the `named` sources, under any name.
fn check_not_named(file: cli.File, named: [Source]) {
  if io.stat(file.path())?.kind != :file { return }

  // A name that can't be followed leads to no file, and mustn't stop the rest from being saved.
  if named.any(source => as_source(file).is_same_file(source) catch _ { false }) {
    fail Refusal { reason: "it's one of the files to be digested" }
  }
}

// Refuses all but a listing, an empty file, /dev/null and a name that's free.
fn check_replaceable(file: cli.File) {
  path = file.path()
  loop {
    stat = io.stat(path) else return
    if stat.kind is :folder { fail io.error(path, :is_folder) }
    if stat.kind is not :file {
      if io.real_path(path) == "/dev/null" { return }
      fail io.error(path, :not_file)
    }

    if stat.size == 0 { return }
    listing_reader.check_listing(as_source(file)) catch BadLine(bad) {
      fail Refusal { reason: "it isn't a listing (line {bad.line_number}: {bad.message})" }
    }

    // A long listing takes a while to read, and may have been changed meanwhile.
    if io.stat(path) == stat { return }
  }
}

fn as_source(file: cli.File) -> Source { Source { name: file.text(), path: file.path() } }
