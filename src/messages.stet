// The exit codes, and the messages on standard error that go with them.
import cli
import io
import system
import ./listing
import ./listing_reader { BadLine }
import ./source { Source }

pub const some_files_unread: u8 = 1
pub const bad_listing: u8 = 2
const output_lost: u8 = 3
const listing_not_saved: u8 = 3

pub fn report_unread(error: io.Error) -> u8 { io.report(some_files_unread, message_for(error)) }

pub fn report_lost_output(error: io.Error) -> u8 {
  io.report(output_lost, "akin: the output is incomplete: {error}")
}

pub fn report_unsaved(file: cli.File, reason: LogLine) -> u8 {
  io.report(listing_not_saved, "akin: can't save {quoted(file.text())}: {reason}")
}

// This is no error, so it has no exit code.
pub fn note_alias(alias: Source, first: Source) {
  Log.line("akin: {quoted(alias.name)}: passed over, as it's the same file as {quoted(first.name)}")
}

pub fn message_for(error: io.Error) -> LogLine { "akin: {quoted(error.path)}: {error.reason}" }

pub fn message_for_line(bad: BadLine) -> LogLine {
  "akin: {system.unquoted_line(bad.listing)}: line {bad.line_number}: {bad.message}"
}

// The name as a listing has it. Left to itself, a LogLine would cut it off after 1,000 bytes.
fn quoted(name: Str) -> LogLine {
  system.unquoted_line("\"{listing.escape_name(system.raw_name_bytes(name))}\"")
}
