import server/scenarios { CommandResult, main_host, run_command }
import ./commands { line_for }
import ./main { with_files }
import ./samples { seq }

test "a folder stands for all the files below it" with scenarios {
  with_files([("heap/z", "one"), ("heap/old/new\nline", "two")], () => {
    expected = line_for(`heap/old/new\x0aline`, "two") + line_for("heap/z", "one")
    expect run_command("digest {each("heap", "heap/")}") == CommandResult { stdout: expected }
  })
}

test "a folder's files come in order of their whole names, and once each" with scenarios {
  heap: [(Str, [u8])] = [
    ("heap/z", seq(1, 150)),
    ("heap/.hidden", ""),
    (`heap/old/back\slash`, "one\n"),
    ("heap/old-draft", seq(2, 150)),
    ("heap/B side", "two\n"),
  ]
  with_files(heap, () => {
    result = run_command("digest heap/ ./heap/z")
    expect result.exit_code == 0 and result.stderr.contains("passed over")
    expect result.stdout.lines() == [
      "0:16::::  heap/.hidden",
      "4:16:B:B:B:B  heap/B side",
      "490:16:zTrDEtCSBcGDDTtLBp808WcHCW5:1yCvTMLB87W5:dDB87W5:dDB8E  heap/old-draft",
      `4:16:Z:Z:Z:Z  heap/old/back\x5cslash`,
      "492:16:68EtCSBcGDDTtLBp808WcHCW5:68CvTMLB87W5:TDB87W5:TDB8E  heap/z",
    ]
  })
}

test "no file is passed over for being hidden, empty, deep or oddly named" with scenarios {
  names: [Str] = ["heap/ a ", "heap/-", "heap/..b", "heap/.git/c", "heap/{"d/".repeat(40)}e"]
  contents = each("", "one")
  with_files(names.map(name => (name, contents.bytes)), () => {
    expected = names.map(name => line_for(name, contents)).join("")
    expect run_command("digest heap") == CommandResult { stdout: expected }
  })
}

test "what can't be read is reported, and the rest is still digested" with scenarios {
  with_files([("heap/a", "one"), ("heap/locked/b", "two")], () => {
    main_host().edit_disk(disk => { disk.denied = ["heap/locked"] })
    result = run_command("digest missing heap")
    expect result.exit_code == 1 and result.stdout == line_for("heap/a", "one")
    expect result.stderr.lines()
      == [`akin: "heap/locked": access is denied`, `akin: "missing": no such file or folder`]
  })
}
