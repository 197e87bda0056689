// Runs the real main on a simulated machine, and tests the command line.
import system
import server/scenarios { CommandResult, main_host, read_file, run_command, start_command }
import ./commands { line_for }
import ./samples { edited, prose, repeated, seq }

pub fn with_files(contents: [(Str, [u8])], scene: fn()) {
  scenarios.run(main, autostart: false, files: contents, scene)
}

test "a file has the same digest under any name, and on standard input" with scenarios {
  draft = prose(1, 20_000)
  with_files([("a", draft), ("b", draft)], () => {
    expected = line_for("b", draft) + line_for("-", draft) + line_for("a", draft)
    expect run_command("digest b - a", input: draft) == CommandResult { stdout: expected }
  })
}

test "standard input isn't split between two readers" with scenarios {
  with_files([], () => {
    result = run_command("digest - -", input: each("one", "one\n"))
    expect result.exit_code == 2 and result.stdout == ""
    expect result.stderr.contains("standard input can only be read once")
  })
}

// A file's inode number is its size, so that a test can give one number to files on two disks.
type InodesBySize {}

InodesBySize is FileInfo {
  fn stat(self, at: system.At, follow: Bool) -> FileInfo.stat {
    var answer = FileInfo.stat(at, follow)
    if edit answer is :ok(file) and file.kind is :file { file.inode = file.size }
    answer
  }

  forward stat_of, id_of, open_parent, read_folder, read_names, read_link_in, disk_space
  forward get_attribute, read_attributes, check_access, has_writer_in, real_path_of, take_cause
  forward forget_causes, are_new_files_private
}

fn main_with_inodes_by_size() -> u8 {
  with FileInfo = InodesBySize {} { main() }
}

pub fn with_inodes_by_size(contents: [(Str, [u8])], scene: fn()) {
  scenarios.run(main_with_inodes_by_size, autostart: false, files: contents, scene)
}

test "a reader that goes away ends the tool with 141" with scenarios {
  with_files([("a", "one")], () => {
    process = start_command("digest a")
    process.close_output()
    expect process.wait_for_exit(1m) == 141
  })
}

test "compare gives a verdict on each pair, from all of its listings" with scenarios {
  first = "900:16:ABCDEFGHIJKLMNOPQRST:::  whole draft\r\n\n700:16:ABCDEFGHIJKLMNO:::  cut\n"
  second = "9:16:A:A:A:A  tiny\n9000:256:abcdefghijkl:::  large\n"
  with_files([("first", first)], () => {
    result = run_command("compare first -", input: second)
    expect result.exit_code == 0 and result.stderr == ""
    expect result.stdout.lines() == [
      "75%\twhole draft\tcut",
      "too short or repetitive\twhole draft\ttiny",
      "incomparable\twhole draft\tlarge",
      "too short or repetitive\tcut\ttiny",
      "incomparable\tcut\tlarge",
      "incomparable\ttiny\tlarge",
    ]
  })
}

const two_drafts = "900:16:ABCDEFGHIJKLMNOPQRSTU:::  draft\r\n\r\n700:16:ABCDEFGHIJKLMN:::  cut\r\n"
const draft_again = "900:16:ABCDEFGHIJKLMNOPQRSTU:::  draft\n9:256:A:::  crumb\n"

test "compare counts a repeated line each time" with scenarios {
  verdicts: [Str] = [
    "66%\tdraft\tcut",
    "100%\tdraft\tdraft",
    "incomparable\tdraft\tcrumb",
    "66%\tcut\tdraft",
    "incomparable\tcut\tcrumb",
    "incomparable\tdraft\tcrumb",
  ]
  with_files([("first", two_drafts)], () => {
    expect run_command("compare first -", input: draft_again)
      == CommandResult { stdout: verdicts.join("\n") + "\n" }
  })
}

test "group counts a repeated line once, and a name with two digests twice" with scenarios {
  expected = """
    Family 1
         largest        900  draft
             85%        880  draft
             66%        700  cut

    Likely fragments
         100% of        700  cut
           is in        900  draft

    Too short to judge
                          9  crumb

    """
  with_files([("first", two_drafts)], () => {
    input = draft_again + "880:16:ABCDEFGHIJKLMNOPQRxyz:::  draft\n"
    expect run_command("group first -", input: input) == CommandResult { stdout: expected }
  })
}

test "group sorts a heap from its digests alone" with scenarios {
  essay = prose(1, 9000)
  letter = prose(2, 2000)
  heap: [(Str, [u8])] = [
    ("heap/essay", essay),
    ("heap/essay-edited", edited(1, essay, 10)),
    ("heap/essay-cut", essay[..7500]),
    ("heap/scrap", essay[3000..5000]),
    ("heap/letter", letter),
    ("heap/letter-edited", edited(2, letter, 5)),
    ("heap/memo", prose(3, 9000)),
    ("heap/empty", ""),
    ("heap/filler", repeated("lorem ipsum ", 5000)),
  ]
  with_files(heap, () => {
    digests = run_command("digest heap").stdout
    main_host().edit_disk(disk => disk.files.clear())
    expected = """
      Family 1
           largest       9000  heap/essay
               90%       8994  heap/essay-edited
               83%       7500  heap/essay-cut

      Family 2
           largest       2000  heap/letter
               88%       1994  heap/letter-edited

      In no family
                         9000  heap/memo
                         2000  heap/scrap

      Likely fragments
           100% of       2000  heap/scrap
             is in       9000  heap/essay

      Too short to judge
                            0  heap/empty

      Too repetitive to judge
                         5000  heap/filler

      """
    expect run_command("group", input: digests) == CommandResult { stdout: expected }
  })
}

test "the threshold can be set, to a percentage" with scenarios {
  with_files([("list", "400:16:ABCDEFGHIJKL:::  a\n400:16:ABCDEFghijkl:::  b\n")], () => {
    expect run_command("group list").stdout.starts_with("Family 1\n")
    expect run_command("group list --min-similarity 51").stdout.starts_with("In no family\n")
    expect run_command("group list -m 101").exit_code == 2
    expect run_command("group", input: "") == CommandResult {}
  })
}

test "a lower threshold links a rewritten file, but not a stranger" with scenarios {
  listing = """
    9000:256:abcdefghijkl:::  large
    3000:64:ABCDEFGHIJKL::abcdefghijkl:  middle
    1000:16:0123456789+/::ABCDEFGHIJKL:  small
    400:16:mnopqrstuvwxyzMNOPQR:::  letter
    390:16:mnopqrSTUVWXYZ012345:::  rewritten
    380:16:mnopq+/abcdefghijklA:::  stranger

    """
  expected = """
    Family 1
         largest       9000  large
            100%       3000  middle
    incomparable       1000  small

    Family 2
         largest        400  letter
             30%        390  rewritten

    In no family
                        380  stranger

    """
  with_files([], () => {
    expect run_command("group --min-similarity 30", input: listing)
      == CommandResult { stdout: expected }
  })
}

test "sixteen copies outrank a closer source, whatever the threshold" with scenarios {
  names = List.filled_by(16, n => "copy{n.zero_pad(2)}")
  listing = names.map(name => "500:16:ABCDEFGHIJKLMxOPQRST:::  {name}\n").join("")
    + "400:16:ABCDEFGHIJKLMNOPQRST:::  source\n300:16:0CDEFGHIJKLMNO0:::  part\n"
  family = "Family 1\n     largest        500  copy00\n"
    + names[1..].map(name => "        100%        500  {name}\n").join("")
  rest = """
    In no family
                        400  source
                        300  part

    Likely fragments
          92% of        300  part
           is in        500  copy00

    """
  with_files([], () => {
    expect run_command("group -m 100", input: listing)
      == CommandResult { stdout: family + "\n" + rest }
  })
}

fn expect_report(listing: [Str], report: [Str]) {
  with_files([], () => {
    expect run_command("group", input: listing.join("\n") + "\n")
      == CommandResult { stdout: report.join("\n") + "\n" }
  })
}

// The line that a saved listing has for the output of `seq 1 3000`.
const draft_line = "13893:128:TDB8oNhOFes1M1dh8TNN5QRD/+i/23UbtSrty+hRnnCmV2SYgaWTAcCROf8VojYdd1LE9HnrPE1fdxcGCdonmQDPI0caM+97EP8kH4T:VPQ4dx6Ylis3UMn6SYbXOf8Ve1J9Hnh1f5GronoV2uKEWT:VEeM3kM1obDfFJA2Ts24WT:VEeM3kMO0A2d  draft"

test "a stump that's padded past its source's size is a fragment" with scenarios {
  listing: [Str] = [
    draft_line,
    "16384:32:68CvTMLB87WHkEyc5vKdn4Xx5FegV1MVNa+h7YIe7TGAAZN5sB2MV59tRDEwMFKUIXk3mrn68U/CabhpNVkaN6WqbqqxLycOSU0j1PetyAmH8t0w5OThRkhZqZVQRYY4tCFPCcNFE4:TDB87W0V5NhOFes1MVNdhS7TGvN5sSftRDEwMFMF+i/CaRpNVkMJbb/MSnPetyeqThRkhZa9znCcN+4:TDB8oNhOFes1M1dh8TNN5QRD/+i/23UbtSrty+hRnnC+:VPQ4dx6Ylis3UMnR  stump",
  ]
  expect_report(listing, [
    "In no family",
    "                  13893  draft",
    "                  16384  stump",
    "",
    "Likely fragments",
    "     100% of      16384  stump",
    "       is in      13893  draft",
  ])
}

test "a padded stump may head its family, and still be a fragment" with scenarios {
  listing: [Str] = [
    draft_line,
    "16384:64:TDB87W0V5NhOFes1MVNdhS7TGvN5sSftRDEwMFMF+i/CaRpNVkMJbb/MSnPetyeqThRkhZa9znCcN+WVwCUM7SYrDlF0UCqNFWHEbH8bqfd219h/u0T8PCRr5fOuV4oFm3om4e/WsWGdIRLtgCmEgj4NBod:TDB8oNhOFes1M1dh8TNN5QRD/+i/23UbtSrty+hRnnCmV2SYgaWTAcCROf8VojYdd1LEud:VPQ4dx6Ylis3UMn6SYbXOf8Ve1Jv:VEeM3kM1obDfFJv  most",
    "13893:32:68CvTMLB87WHkEyc5vKdn4Xx5FegV1MVNa+h7YIe7TGAAZN5sB2MV59tRDEwMFKUIXk3mrn68U/CabhpNVkaN6WqbqqxLycOSU0j1PetyAmH8t0w5OThRkhZqZVQRYY4tCFPCcNFEG:TDB87W0V5NhOFes1MVNdhS7TGvN5sSftRDEwMFMF+i/CaRpNVkMJbb/MSnPetyeqThRkhZa9znCcN+G:TDB8oNhOFes1M1dh8TNN5QRD/+i/23UbtSrty+hRnnCh:VPQ4dx6Ylis3UMn0  stump",
  ]
  expect_report(listing, [
    "Family 1",
    "     largest      16384  most",
    "         66%      13893  draft",
    "         50%      13893  stump",
    "",
    "Likely fragments",
    "      98% of      16384  most",
    "       is in      13893  draft",
    "     100% of      13893  stump",
    "       is in      13893  draft",
  ])
}

test "a whole copy with padding is no fragment" with scenarios {
  listing: [Str] = [
    draft_line,
    "65536:128:TDB8oNhOFes1M1dh8TNN5QRD/+i/23UbtSrty+hRnnCmV2SYgaWTAcCROf8VojYdd1LE9HnrPE1fdxcGCdonmQDPI0caM+97EP8kH4F:VPQ4dx6Ylis3UMn6SYbXOf8Ve1J9Hnh1f5GronoV2uKEWF:VEeM3kM1obDfFJA2Ts24WF:VEeM3kMO0A2L  padded",
  ]
  expect_report(listing, [
    "Family 1",
    "     largest      65536  padded",
    "         99%      13893  draft",
  ])
}

test "a padded fragment is listed once, though two files hold it" with scenarios {
  listing: [Str] = [
    "13212:64:M2ikE4Wdw24i3oyGugScy0k531/ovzqukNMjJoW2hOBVGF7olTub28HxQU6faLWj2Y/x3SBQ42MmaT1ObynHQbLw4oVVU6waXNf0doSIRWSfDNzutTyWxIt/UUvCkfFD3lHWdxNhK/apMiNK0kWE+tSAraLLX/WZ7gpXscG9xOmxZ1P8vrdpGyg:M2+3rbyG6y81/okwkNMjJggP6m84U6faL+Y/xNMMmad7nHQbLIwaXD0dy2Bze8RxMghkWE+lKaLWWngpXsciFxt/fg:e41/iogHGU6NOMMmGGL2/SlvkB+l0npB5Et/9:e0HynGX/SlvE0npBJ/9  essay",
    "12612:128:FMghkWE+lKaLWWngpXsciFxt/fr7OvtMHPX19D4ljE2+GKDVBlSKQT5lpfHZSEnT0vc+D8Yc7NCirTJXChblV/i4DAJH7Z+YSd91S3w1B:ZkB+l0npB5Et/ZFvlHP4/lfHI5lplT0d+D8P7NCoTJXCQD1G7G943V:ZE0npBJ/Vvj4/lWI5lwbe8P7NCoiXx18GU:ZE0Cm4tgee8yZ9p  review",
    "1048576:32:9g5I3ltHXbdxNha3LXr2QaH21mms3cAFYDVlWrTCAwS0V+p9eVpXAZUOatS3/rLWIXB088LEg/WmB7gTR3/Qscyy9yfTbQqG3Xp84368X1+FZEJh9LA9APo4dpGyhFeMDy+:9j3lHWdxNhK/apMiNK0kWE+tSAraLLX/WZ7gpXscG9xOmxZ1P8vrdpGyB+:FMghkWE+lKaLWWngpXsciFxt/fB+:ZkB+l0npB5Et/k  quote",
  ]
  expect_report(listing, [
    "In no family",
    "                  12612  review",
    "                  13212  essay",
    "                1048576  quote",
    "",
    "Likely fragments",
    "      96% of    1048576  quote",
    "       is in      12612  review",
  ])
}

test "padding doesn't make a fragment of a file that can't be judged" with scenarios {
  listing: [Str] = [draft_line, "16384:16:6mm:6mm:0m:Z  crumb"]
  expect_report(listing, [
    "In no family",
    "                  13893  draft",
    "",
    "Too repetitive to judge",
    "                  16384  crumb",
  ])
}

test "a fragment may have just as many bytes as its source" with scenarios {
  listing: [Str] = ["400:16:ABCDEFGHIJKLMNOPQRST:::  whole", "400:16:0CDEFGxIxKxMN0:::  part"]
  expect_report(listing, [
    "In no family",
    "                    400  whole",
    "                    400  part",
    "",
    "Likely fragments",
    "      75% of        400  part",
    "       is in        400  whole",
  ])
}

test "a file with more bytes has to meet every other condition on a fragment" with scenarios {
  listing: [Str] = [
    "400:16:ABCDEFGHIJKLMNOPQRST:::  whole",
    "900:16:0CDEFGHIJKLMNOP0:::  too-many",
    "900:16:0CDEFGxIxKxMx0:::  too-unlike",
  ]
  expect_report(listing, [
    "Family 1",
    "     largest        900  too-many",
    "         62%        900  too-unlike",
    "         70%        400  whole",
  ])
}

// The stump is the first 16,896 bytes of the draft, and then 1 KB of UNREADABLESECTOR.
test "a whole draft is no fragment of a stump that ends in filler" with scenarios {
  listing: [Str] = [
    "18893:128:TDB8oNhOFes1M1dh8TNN5QRD/+i/23UbtSrty+hRnnCmV2SYgaWTAcCROf8VojYdd1LE9HnrPE1fdxcGCdonmQDPI0caM+97EP8kH4yCBh+PyQvfXjNNZMY2Ld45fdxRJ5lS1NTMISHvS:VPQ4dx6Ylis3UMn6SYbXOf8Ve1J9Hnh1f5GronoV2uKEWbhZfXjNNZ2KfdxRJ5lSEMx1:VEeM3kM1obDfFJA2Ts24WbpjNf2KHJ5lS4:VEeM3kMO0A2Dax/C  draft",
    "17920:128:TDB8oNhOFes1M1dh8TNN5QRD/+i/23UbtSrty+hRnnCmV2SYgaWTAcCROf8VojYdd1LE9HnrPE1fdxcGCdonmQDPI0caM+97EP8kH4yCBh+PyQvfXjNNZMY2Ld45CooooooooooooooooooooooooooooooooooooooooooooooooooooooooooooooZ:VPQ4dx6Ylis3UMn6SYbXOf8Ve1J9Hnh1f5GronoV2uKEWbhZfXjNNZ2Kx:VEeM3kM1obDfFJA2Ts24WbpjNf2Kx:VEeM3kMO0A2DaxX  stump",
  ]
  expect_report(listing, [
    "Family 1",
    "     largest      18893  draft",
    "         65%      17920  stump",
  ])
}

test "a source's repeats aren't counted among its pieces" with scenarios {
  listing: [Str] = [
    "736:16:ABCDEFGHIJKLMNOPQRSTUVWXYZabcdefghyzyzyzyzyzyz:ACEGIKMOQSUWYacegyyyyyy:AEIMQUYcgyyy:AIQYgy  source",
    "496:16:ABCDEFGHIJKLMNOPQRSTUVWXYZabcde:ACEGIKMOQSUWYace:AEIMQUYc:AIQY  thirty-one",
    "480:16:ABCDEFGHIJKLMNOPQRSTUVWXYZabcd:ACEGIKMOQSUWYac:AEIMQUYc:AIQY  thirty",
  ]
  expect_report(listing, [
    "Family 1",
    "     largest        736  source",
    "         67%        496  thirty-one",
    "         65%        480  thirty",
    "",
    "Likely fragments",
    "     100% of        480  thirty",
    "       is in        736  source",
  ])
}

test "-o - is standard output" with scenarios {
  with_files([], () => {
    expect run_command("digest -o - -", input: seq(1, 400)) == CommandResult {
      stdout: "1492:16:68EtCSBcGDDTtLBp808WcHCWu/atTEyVuG5vKlfn49mgS5FeFDgEJIs8JMMVNn/9cusMkqh7YIeHeIK4N:68CvTMLB87WHkEyc5vKdn4Xx5FegV1MVNa+h7YIe7TN:TDB87W0V5NhOFes1MVNdhS7TN:TDB8oNhOFes1M1dh8TN  -\n",
    }

    expect read_file("-") is none
  })
}

test "compare and group have no -o" with scenarios {
  with_files([], () => {
    expect run_command("{each("compare", "group")} {each("-o", "--output")} out").exit_code == 2
    expect read_file("out") is none
  })
}
