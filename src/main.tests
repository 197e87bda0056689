// Runs the real main on a simulated machine, and tests the command line.
import system
import server/scenarios { CommandResult, main_host, read_file, run_command, start_command }
import ./commands { line_for }
import ./samples { edited, prose, repeated, seq }

pub fn with_files(contents: [(Str, [u8])], scene: fn()) {
  scenarios.run(main, autostart: false, files: contents, scene)
}

// A file's inode number is its size, so that a test can give one number to files on two disks.
type InodesBySize {}

InodesBySize is FileInfo {
  fn stat(self, at: system.At, follow: Bool) -> FileInfo.stat {
    var answer = FileInfo.stat(at, follow)
    if edit answer is :ok(file) and file.kind is :file { file.inode = file.size }
    answer
  }

  forward stat_of, id_of, open_parent, read_folder, read_names, read_link_in, disk_space
  forward get_attribute, read_attributes, check_access, has_writer_in, real_path_of, take_cause
  forward forget_causes, are_new_files_private
}

fn main_with_inodes_by_size() -> u8 {
  with FileInfo = InodesBySize {} { main() }
}

pub fn with_inodes_by_size(contents: [(Str, [u8])], scene: fn()) {
  scenarios.run(main_with_inodes_by_size, autostart: false, files: contents, scene)
}

test "a file has the same digest under any name, and on standard input" with scenarios {
  draft = prose(1, 20_000)
  with_files([("a", draft), ("b", draft)], () => {
    expected = line_for("b", draft) + line_for("-", draft) + line_for("a", draft)
    expect run_command("digest b - a", input: draft) == CommandResult { stdout: expected }
  })
}

test "standard input isn't split between two readers" with scenarios {
  with_files([], () => {
    result = run_command("digest - -", input: each("one", "one\n"))
    expect result.exit_code == 2 and result.stdout == ""
    expect result.stderr.contains("standard input can only be read once")
  })
}

test "a reader that goes away ends the tool with 141" with scenarios {
  with_files([("a", "one")], () => {
    process = start_command("digest a")
    process.close_output()
    expect process.wait_for_exit(1m) == 141
  })
}

test "compare gives a verdict on each pair, from all of its listings" with scenarios {
  first = "900:16:ABCDEFGHIJKLMNOPQRST:::  whole draft\r\n\n700:16:ABCDEFGHIJKLMNO:::  cut\n"
  second = "9:16:A:A:A:A  tiny\n9000:256:abcdefghijkl:::  large\n"
  with_files([("first", first)], () => {
    result = run_command("compare first -", input: second)
    expect result.exit_code == 0 and result.stderr == ""
    expect result.stdout.lines() == [
      "75%\twhole draft\tcut",
      "too short or repetitive\twhole draft\ttiny",
      "incomparable\twhole draft\tlarge",
      "too short or repetitive\tcut\ttiny",
      "incomparable\tcut\tlarge",
      "incomparable\ttiny\tlarge",
    ]
  })
}

const two_drafts = "900:16:ABCDEFGHIJKLMNOPQRSTU:::  draft\r\n\r\n700:16:ABCDEFGHIJKLMN:::  cut\r\n"
const draft_again = "900:16:ABCDEFGHIJKLMNOPQRSTU:::  draft\n9:256:A:::  crumb\n"

test "compare counts a repeated line each time" with scenarios {
  verdicts: [Str] = [
    "66%\tdraft\tcut",
    "100%\tdraft\tdraft",
    "incomparable\tdraft\tcrumb",
    "66%\tcut\tdraft",
    "incomparable\tcut\tcrumb",
    "incomparable\tdraft\tcrumb",
  ]
  with_files([("first", two_drafts)], () => {
    expect run_command("compare first -", input: draft_again)
      == CommandResult { stdout: verdicts.join("\n") + "\n" }
  })
}

test "group counts a repeated line once, and a name with two digests twice" with scenarios {
  expected = """
    Family 1
         largest        900  draft
             85%        880  draft
             66%        700  cut

    Likely fragments
         100% of        700  cut
           is in        900  draft

    Too short to judge
                          9  crumb

    """
  with_files([("first", two_drafts)], () => {
    input = draft_again + "880:16:ABCDEFGHIJKLMNOPQRxyz:::  draft\n"
    expect run_command("group first -", input: input) == CommandResult { stdout: expected }
  })
}

test "group sorts a heap from its digests alone" with scenarios {
  essay = prose(1, 9000)
  letter = prose(2, 2000)
  heap: [(Str, [u8])] = [
    ("heap/essay", essay),
    ("heap/essay-edited", edited(1, essay, 10)),
    ("heap/essay-cut", essay[..7500]),
    ("heap/scrap", essay[3000..5000]),
    ("heap/letter", letter),
    ("heap/letter-edited", edited(2, letter, 5)),
    ("heap/memo", prose(3, 9000)),
    ("heap/empty", ""),
    ("heap/filler", repeated("lorem ipsum ", 5000)),
  ]
  with_files(heap, () => {
    digests = run_command("digest heap").stdout
    main_host().edit_disk(disk => disk.files.clear())
    expected = """
      Family 1
           largest       9000  heap/essay
               90%       8994  heap/essay-edited
               83%       7500  heap/essay-cut

      Family 2
           largest       2000  heap/letter
               88%       1994  heap/letter-edited

      In no family
                         9000  heap/memo
                         2000  heap/scrap

      Likely fragments
           100% of       2000  heap/scrap
             is in       9000  heap/essay

      Too short to judge
                            0  heap/empty

      Too repetitive to judge
                         5000  heap/filler

      """
    expect run_command("group", input: digests) == CommandResult { stdout: expected }
  })
}

test "the threshold can be set, to a percentage" with scenarios {
  with_files([("list", "400:16:ABCDEFGHIJKL:::  a\n400:16:ABCDEFghijkl:::  b\n")], () => {
    expect run_command("group list").stdout.starts_with("Family 1\n")
    expect run_command("group list --min-similarity 51").stdout.starts_with("In no family\n")
    expect run_command("group list -m 101").exit_code == 2
    expect run_command("group", input: "") == CommandResult {}
  })
}

test "a lower threshold links a rewritten file, but not a stranger" with scenarios {
  listing = """
    9000:256:abcdefghijkl:::  large
    3000:64:ABCDEFGHIJKL::abcdefghijkl:  middle
    1000:16:0123456789+/::ABCDEFGHIJKL:  small
    400:16:mnopqrstuvwxyzMNOPQR:::  letter
    390:16:mnopqrSTUVWXYZ012345:::  rewritten
    380:16:mnopq+/abcdefghijklA:::  stranger

    """
  expected = """
    Family 1
         largest       9000  large
            100%       3000  middle
    incomparable       1000  small

    Family 2
         largest        400  letter
             30%        390  rewritten

    In no family
                        380  stranger

    """
  with_files([], () => {
    expect run_command("group --min-similarity 30", input: listing)
      == CommandResult { stdout: expected }
  })
}

test "sixteen copies outrank a closer source, whatever the threshold" with scenarios {
  names = List.filled_by(16, n => "copy{n.zero_pad(2)}")
  listing = names.map(name => "500:16:ABCDEFGHIJKLMxOPQRST:::  {name}\n").join("")
    + "400:16:ABCDEFGHIJKLMNOPQRST:::  source\n300:16:0CDEFGHIJKLMNO0:::  part\n"
  family = "Family 1\n     largest        500  copy00\n"
    + names[1..].map(name => "        100%        500  {name}\n").join("")
  rest = """
    In no family
                        400  source
                        300  part

    Likely fragments
          92% of        300  part
           is in        500  copy00

    """
  with_files([], () => {
    expect run_command("group -m 100", input: listing)
      == CommandResult { stdout: family + "\n" + rest }
  })
}

test "-o - is standard output" with scenarios {
  with_files([], () => {
    expect run_command("digest -o - -", input: seq(1, 400)) == CommandResult {
      stdout: "1492:16:68EtCSBcGDDTtLBp808WcHCWu/atTEyVuG5vKlfn49mgS5FeFDgEJIs8JMMVNn/9cusMkqh7YIeHeIK4N:68CvTMLB87WHkEyc5vKdn4Xx5FegV1MVNa+h7YIe7TN:TDB87W0V5NhOFes1MVNdhS7TN:TDB8oNhOFes1M1dh8TN  -\n",
    }

    expect read_file("-") is none
  })
}

test "compare and group have no -o" with scenarios {
  with_files([], () => {
    expect run_command("{each("compare", "group")} {each("-o", "--output")} out").exit_code == 2
    expect read_file("out") is none
  })
}
