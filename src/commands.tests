// Helpers for the tests that run commands, on a machine from `with_files` in main.tests.
import io
import sim
import server/scenarios { CommandResult, main_host, run_command }
import ./samples { digest_of }

pub const old_listing = "6:16:F:F:F:F  note\n"

pub fn line_for(name: Str, contents: [u8]) -> Text { "{digest_of(contents).text()}  {name}\n" }

pub fn text_line_for(name: Str, text: [u8]) -> Text { "text:" + line_for(name, text) }

pub fn blamed_in(message: Str) -> Text {
  message.split('"').get(1) else panic("an error names its file")
}

// Whether a message is an error about this file, or a folder that it's in. The whole heap may only
// be blamed if it has been renamed.
pub fn blames(message: Str, file: Str, is_heap_renamed: Bool = false) -> Bool {
  path = blamed_in(message).trim_prefix("./")
  not message.contains("passed over")
    and "{file}/".starts_with("{path}/")
    and (path != "heap" or is_heap_renamed)
}

// Runs the command with its first call to the disk failing, then its second, and so on, and passes
// on each result. The last run is the one that makes too few calls to meet its failure.
pub fn fail_each_disk_call(command: Str, check: fn(CommandResult)) {
  var good_calls = 0
  loop {
    main_host().edit_disk(disk => { disk.failing_calls = [good_calls] })
    result = run_command(command)
    unmet = main_host().edit_disk(disk => replace(edit disk.failing_calls, []))
    check(result)
    if not unmet.is_empty() { return }
    good_calls += 1
  }
}

// Every run that's worked on makes fewer file operations than this.
const max_operations = 80

// Runs the command, and does the work just before one of its file operations. The test is repeated
// for each of those, and the result is none in the repeats that are left over.
pub fn run_during_work(command: Str, work: concurrent fn()) -> CommandResult? {
  operation = each(1..=max_operations)
  (result, worked) = sim.pause_at_file_operation(
    operation,
    1m,
    () => run_command(command),
    _ => {
      work()
      true
    },
  )

  if worked is none { return none }
  expect operation < max_operations
  result
}

pub fn on_host(work: fn() fails io.Error) {
  main_host().run_function(() => work() catch error { panic("{error}") })
}
