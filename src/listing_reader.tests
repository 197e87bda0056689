import system { FakeDisk }
import server/scenarios { CommandResult, run_command }
import ./commands { fail_each_disk_call }
import ./main { with_files }
import ./samples { digest_of }

test "a listing that's cut anywhere gives just whole entries, or is refused"
    with Fs, Disk, FileInfo, FileControl = FakeDisk.new() {
  (mark, ending) = (each("", "\u{feff}"), each("\n", "\r\n"))
  entries = ["draft2", "café  1 ", "x"].map(name => Entry { name, digest: digest_of(name) })
  whole = mark + entries.map(entry => entry.line().replace("\n", ending)).join("")
  kept = whole.bytes[..each(0..=whole.size)]
  Fs.files["listing"] = copy kept

  source = Source { name: "listing", path: "listing" }
  var found = List<Entry>()
  if kept.is_empty() or kept.ends_with("\n") {
    read_listing(source, edit found)
    expect found == entries[..kept.count(byte => byte == '\n')]
  } else {
    expect read_listing(source, edit found) fails BadLine { .. }
  }
}

test "a line may be of any length, wherever that divides it"
    with Fs, Disk, FileInfo, FileControl = FakeDisk.new() {
  (mark, ending) = (each("", "\u{feff}"), each("\n", "\r\n"))
  size = each(long_line, 2 * long_line) - each(0..24)
  (zeros, name) = each(("", "é".repeat(size / 2) + "x".repeat(size % 2)), ("0".repeat(size), "x"))
  line = "{zeros}6:16:F:F:F:F  {name}"
  Fs.files["listing"] = concat([mark, line, ending, line, ending])

  var found = List<Entry>()
  read_listing(Source { name: "listing", path: "listing" }, edit found)
  expect found == [Entry.parse(line), Entry.parse(line)]
}

test "a listing that's damaged or missing stops the command" with scenarios {
  with_files([("list", "9:16:A:A:A:A  a\n9:16:A:A:A:A  b\n9:16:A:A")], () => {
    command = each("compare", "group")
    expect run_command("{command} list") == CommandResult {
      exit_code: 2,
      stderr: "akin: list: line 3: expected a digest, two spaces and a name\n",
    }

    expect run_command(command, input: "9:17:A:A:A:A  a") == CommandResult {
      exit_code: 2,
      stderr: "akin: -: line 1: the piece size isn't a power of two from 16 to 2^36\n",
    }

    expect run_command("{command} missing")
      == CommandResult { exit_code: 2, stderr: "akin: \"missing\": no such file or folder\n" }
  })
}

test "a listing that stops in the middle of a name is refused" with scenarios {
  with_files([], () => {
    input = "400:16:ABCDEFGHIJKL:::  draft\n400:16:ABCDEFGHIJKM:::  {each("lett", "letter")}"
    expect run_command(each("compare", "group"), input: input) == CommandResult {
      exit_code: 2,
      stderr: "akin: -: line 2: the line has no ending, so the listing may have been cut short\n",
    }
  })
}

// The listing takes several reads, and what comes before the failure is valid.
test "a listing that can't be read to its end gives no results" with scenarios {
  command = each("compare", "group")
  listing = "9:16:A:A:A:A  a\n9:16:A:A:A:A  b\n" + "\n".repeat(20_000) + "9:16:A:A:A:A  c\n"
  with_files([("list", listing)], () => {
    whole = run_command("{command} list")
    expect whole.exit_code == 0 and whole.stdout.ends_with("c\n")
    var results = List<CommandResult>()
    fail_each_disk_call("{command} list", result => results.push(result))
    expect results.pop() == whole and results.size >= 4
    for result in results {
      expect result
        == CommandResult { exit_code: 2, stderr: "akin: \"list\": the system reported an error\n" }
    }
  })
}
