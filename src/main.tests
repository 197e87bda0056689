// These tests run the real main on a simulated machine.
import server/scenarios { CommandResult, main_host, run_command, start_command }
import ./samples { digest_of, edited, prose, repeated }

fn with_files(contents: [(Str, [u8])], scene: fn()) {
  scenarios.run(main, autostart: false, files: contents, scene)
}

fn line_for(name: Str, contents: [u8]) -> Text { "{digest_of(contents).text()}  {name}\n" }

test "a file has the same digest under any name, and on standard input" with scenarios {
  draft = prose(1, 20_000)
  with_files([("a", draft), ("b", draft)], () => {
    expected = line_for("b", draft) + line_for("-", draft) + line_for("a", draft)
    expect run_command("digest b - a", input: draft) == CommandResult { stdout: expected }
  })
}

test "standard input isn't split between two readers" with scenarios {
  with_files([], () => {
    result = run_command("digest - -", input: "one")
    expect result.exit_code == 2 and result.stdout == ""
    expect result.stderr.contains("standard input can only be read once")
  })
}

test "a folder stands for all the files below it" with scenarios {
  with_files([("heap/z", "one"), ("heap/old/new\nline", "two")], () => {
    expected = line_for(`heap/old/new\x0aline`, "two") + line_for("heap/z", "one")
    expect run_command("digest {each("heap", "heap/")}") == CommandResult { stdout: expected }
  })
}

test "a file that's reached by two paths isn't its own relative" with scenarios {
  with_files([("heap/only", prose(1, 2000))], () => {
    digests = run_command("digest heap ./heap")
    expect run_command("group", input: digests.stdout).stdout.lines()
      == ["In no family", "                   2000  heap/only"]
    expect digests.exit_code == 0
    expect digests.stderr
      == `akin: "./heap/only": passed over, as it's the same file as "heap/only"` + "\n"
  })
}

test "no file is passed over for being hidden, empty, deep or oddly named" with scenarios {
  names: [Str] = ["heap/ a ", "heap/-", "heap/..b", "heap/.git/c", "heap/{"d/".repeat(40)}e"]
  contents = each("", "one")
  with_files(names.map(name => (name, contents.bytes)), () => {
    expected = names.map(name => line_for(name, contents)).join("")
    expect run_command("digest heap") == CommandResult { stdout: expected }
  })
}

test "what can't be read is reported, and the rest is still digested" with scenarios {
  with_files([("heap/a", "one"), ("heap/locked/b", "two")], () => {
    main_host().edit_disk(disk => { disk.denied = ["heap/locked"] })
    result = run_command("digest missing heap")
    expect result.exit_code == 1 and result.stdout == line_for("heap/a", "one")
    expect result.stderr.lines()
      == [`akin: "heap/locked": access is denied`, `akin: "missing": no such file or folder`]
  })
}

test "a message has the whole of a long path" with scenarios {
  folder = "{"d".repeat(200)}/".repeat(6)
  with_files([("{folder}notes", "one\n")], () => {
    (command, name) = each(
      ("digest", "missing"),
      ("digest ./{folder}notes", "notes"),
      ("group", "missing"),
      ("group", "notes"),
    )

    expect run_command("{command} {folder}{name}").stderr.contains(folder + name)
  })
}

test "a message escapes a name just once" with scenarios {
  with_files([("heap/new\nline", "one")], () => {
    main_host().edit_disk(disk => { disk.denied = ["heap/new\nline"] })
    expect run_command("digest heap").stderr.lines()
      == [`akin: "heap/new\x0aline": access is denied`]
  })
}

// The large file takes several reads, so some of these calls fail when part of it has been hashed.
test "whichever call to the disk fails, a file has its whole digest or an error" with scenarios {
  (large, small) = (prose(1, 30_000), prose(2, 300))
  (large_line, small_line) = (line_for("heap/large", large), line_for("heap/small", small))
  with_files([("heap/large", large), ("heap/small", small)], () => {
    var blamed = Set<Text>()
    for good_calls in 0..100 {
      main_host().edit_disk(disk => { disk.failing_calls = [good_calls] })
      result = run_command("digest heap")
      if result.exit_code == 0 {
        expect result == CommandResult { stdout: large_line + small_line }
        break
      }

      expect result.exit_code == 1 and result.stderr.lines().size == 1
      name = result.stderr.split('"').get(1) else panic("an error names its file")
      blamed.add(name)
      expect result.stdout == match name {
        "heap/large" => small_line
        "heap/small" => large_line
        else => ""
      }
    }

    expect blamed == Set.of(["heap", "heap/.", "heap/large", "heap/small"])
  })
}

test "a reader that goes away ends the tool with 141" with scenarios {
  with_files([("a", "one")], () => {
    process = start_command("digest a")
    process.close_output()
    expect process.wait_for_exit(1m) == 141
  })
}

test "compare gives a verdict on each pair, from all of its listings" with scenarios {
  first = "900:16:ABCDEFGHIJKLMNOPQRST:::  whole draft\r\n\n700:16:ABCDEFGHIJKLMNO:::  cut\n"
  second = "9:16:A:A:A:A  tiny\n9000:256:abcdefghijkl:::  large\n"
  with_files([("first", first)], () => {
    result = run_command("compare first -", input: second)
    expect result.exit_code == 0 and result.stderr == ""
    expect result.stdout.lines() == [
      "75%\twhole draft\tcut",
      "too short or repetitive\twhole draft\ttiny",
      "incomparable\twhole draft\tlarge",
      "too short or repetitive\tcut\ttiny",
      "incomparable\tcut\tlarge",
      "incomparable\ttiny\tlarge",
    ]
  })
}

test "a listing that's damaged or missing stops the command" with scenarios {
  with_files([("list", "9:16:A:A:A:A  a\n9:16:A:A:A:A  b\n9:16:A:A")], () => {
    command = each("compare", "group")
    expect run_command("{command} list") == CommandResult {
      exit_code: 2,
      stderr: "akin: list: line 3: expected a digest, two spaces and a name\n",
    }

    expect run_command(command, input: "9:17:A:A:A:A  a") == CommandResult {
      exit_code: 2,
      stderr: "akin: -: line 1: the piece size isn't a power of two from 16 to 2^36\n",
    }

    expect run_command("{command} missing")
      == CommandResult { exit_code: 2, stderr: "akin: \"missing\": no such file or folder\n" }
  })
}

test "a listing that stops in the middle of a name is refused" with scenarios {
  with_files([], () => {
    input = "400:16:ABCDEFGHIJKL:::  draft\n400:16:ABCDEFGHIJKM:::  letter2\n".trim_suffix("2\n")
    expect run_command(each("compare", "group"), input: input) == CommandResult {
      exit_code: 2,
      stderr: "akin: -: line 2: the line has no ending, so the listing may have been cut short\n",
    }
  })
}

// The listing takes several reads, and what comes before the failure is valid.
test "a listing that can't be read to its end gives no results" with scenarios {
  command = each("compare", "group")
  listing = "9:16:A:A:A:A  a\n9:16:A:A:A:A  b\n" + "\n".repeat(20_000) + "9:16:A:A:A:A  c\n"
  with_files([("list", listing)], () => {
    whole = run_command("{command} list")
    expect whole.exit_code == 0 and whole.stdout.ends_with("c\n")
    var failures = 0
    while failures < 100 {
      main_host().edit_disk(disk => { disk.failing_calls = [failures] })
      result = run_command("{command} list")
      if result == whole { break }
      expect result
        == CommandResult { exit_code: 2, stderr: "akin: \"list\": the system reported an error\n" }
      failures += 1
    }

    expect 4 <= failures < 100
  })
}

test "group sorts a heap from its digests alone" with scenarios {
  essay = prose(1, 9000)
  letter = prose(2, 2000)
  heap: [(Str, [u8])] = [
    ("heap/essay", essay),
    ("heap/essay-edited", edited(1, essay, 10)),
    ("heap/essay-cut", essay[..7500]),
    ("heap/scrap", essay[3000..5000]),
    ("heap/letter", letter),
    ("heap/letter-edited", edited(2, letter, 5)),
    ("heap/memo", prose(3, 9000)),
    ("heap/empty", ""),
    ("heap/filler", repeated("lorem ipsum ", 5000)),
  ]
  with_files(heap, () => {
    digests = run_command("digest heap").stdout
    main_host().edit_disk(disk => disk.files.clear())
    expected = """
      Family 1
           largest       9000  heap/essay
               90%       8994  heap/essay-edited
               83%       7500  heap/essay-cut

      Family 2
           largest       2000  heap/letter
               88%       1994  heap/letter-edited

      In no family
                         9000  heap/memo
                         2000  heap/scrap

      Likely fragments
           100% of       2000  heap/scrap
             is in       9000  heap/essay

      Too short to judge
                            0  heap/empty

      Too repetitive to judge
                         5000  heap/filler

      """
    expect run_command("group", input: digests) == CommandResult { stdout: expected }
  })
}

test "the threshold can be set, to a percentage" with scenarios {
  with_files([("list", "400:16:ABCDEFGHIJKL:::  a\n400:16:ABCDEFghijkl:::  b\n")], () => {
    expect run_command("group list").stdout.starts_with("Family 1\n")
    expect run_command("group list --min-similarity 51").stdout.starts_with("In no family\n")
    expect run_command("group list -m 101").exit_code == 2
    expect run_command("group", input: "") == CommandResult {}
  })
}
