import file_details
import server/scenarios {
  CommandResult, main_host, read_file, run_command, start_command, write_file,
}
import ./commands {
  blamed_in, fail_each_disk_call, line_for, old_listing, on_host, run_during_work,
}
import ./main { with_files }
import ./samples { seq }

fn numbers() -> Text { seq(1, 400) }

fn edited_numbers() -> Text {
  numbers().replace("150", "150 edited").replace("350", "350 edited")
}

fn not_a_listing(line_number: Int) -> Text {
  "it isn't a listing (line {line_number}: expected a digest, two spaces and a name)"
}

fn refusal_to_save(name: Str, reason: Str) -> CommandResult {
  CommandResult { exit_code: 3, stderr: "akin: can't save \"{name}\": {reason}\n" }
}

test "a listing is saved, renewed despite an error, and kept if a folder is mistyped"
    with scenarios {
  heap: [(Str, [u8])] = [
    ("heap/draft", numbers()),
    ("heap/edited", numbers().replace("150", "150 edited").replace("300", "300 edited")),
    ("heap/note", "hello\n"),
  ]
  of_bytes = """
    Family 1
         largest       1506  heap/edited
             95%       1492  heap/draft

    Too short to judge
                          6  heap/note

    """
  of_text = """
    Compared as text. Sizes count only the text.

    Family 1
         largest       1104  heap/edited
             93%       1092  heap/draft

    """
  with_files(heap, () => {
    expect run_command("digest -o heap.list heap") == CommandResult {}
    expect run_command("group heap.list") == CommandResult { stdout: of_bytes }

    expect run_command("digest --text --output heap.list heap/draft missing heap/edited")
      == CommandResult { exit_code: 1, stderr: "akin: \"missing\": no such file or folder\n" }
    expect run_command("group heap.list") == CommandResult { stdout: of_text }

    expect run_command("digest -o heap.list haep")
      == CommandResult { exit_code: 1, stderr: "akin: \"haep\": no such file or folder\n" }
    expect run_command("compare heap.list")
      == CommandResult { stdout: "93%\theap/draft\theap/edited\n" }
  })
}

test "-o saves just what would be printed, with the same messages and exit code" with scenarios {
  arguments = each("", "-t ") + each("heap", "heap ./heap", "- heap/z", "missing heap", "empty")
  with_files([("heap/z", "one"), ("heap/new\nline", ""), ("list", old_listing.repeat(99))], () => {
    main_host().edit_disk(disk => { disk.folders["empty"] = true })
    printed = run_command("digest {arguments}", input: "two")
    for file in ["list", "new"] {
      expect run_command("digest -o {file} {arguments}", input: "two")
        == CommandResult { ..printed, stdout: "" }
      expect read_file(file) == printed.stdout
    }
  })
}

test "with errors and no digest, a listing is neither replaced nor created" with scenarios {
  paths = each("missing", "empty missing", "locked", "locked/a", "heap")
  with_files([("locked/a", "one"), ("heap/b", "two"), ("list", old_listing)], () => {
    main_host().edit_disk(disk => {
      disk.folders["empty"] = true
      disk.denied = ["locked", "heap/b"]
    })

    printed = run_command("digest {paths}")
    expect printed.exit_code == 1
    expect run_command("digest -o {each("list", "new")} {paths}") == printed
    expect read_file("list") == old_listing and read_file("new") is none
  })
}

test "a listing that can't be saved is named, and no folder is made for it" with scenarios {
  (file, reason) = each(
    ("nowhere/heap.list", "no such file or folder"),
    ("locked/list", "access is denied"),
    ("heap", "it's a folder"),
  )
  with_files([("note", "hello\n"), ("heap/a", "one"), ("locked/list", old_listing)], () => {
    main_host().edit_disk(disk => { disk.denied = ["locked"] })
    expect run_command("digest -o {file} note") == refusal_to_save(file, reason)
    main_host().edit_disk(disk => {
      expect disk.files.size == 3 and not disk.is_folder("nowhere")
    })
  })
}

test "a full disk leaves the old listing, and outranks a file that can't be read" with scenarios {
  with_files([("a", "one"), ("list", old_listing)], () => {
    room = each(0, 5)
    main_host().edit_disk(disk => { disk.free_bytes = room })
    expect run_command("digest -o list a") == refusal_to_save("list", "the disk is full")
    expect run_command("digest -o list a missing").exit_code == 3
    expect read_file("list") == old_listing
    main_host().edit_disk(disk => { expect disk.files.size == 2 })
  })
}

test "forgetting FILE doesn't destroy a draft" with scenarios {
  heap: [(Str, [u8])] = [
    ("heap/draft", numbers()),
    ("heap/edited", edited_numbers()),
    ("heap/other", "5000\n"),
  ]
  with_files(heap, () => {
    expect run_command(
      "digest -o heap/draft {each("heap/edited heap/other", "-")}",
      input: numbers(),
    ) == refusal_to_save("heap/draft", not_a_listing(1))
    expect read_file("heap/draft") == numbers()
  })
}

test "a listing that has a note added is kept" with scenarios {
  notes = line_for("draft", numbers()) + "This is the one to keep.\n"
  with_files([("notes", notes)], () => {
    expect run_command("digest -o notes -", input: "5000\n")
      == refusal_to_save("notes", not_a_listing(2))
    expect read_file("notes") == notes
  })
}

type Damage = nothing | cut | insert(List<u8>) | insert_line(Text) | add_other_kind | windows

fn Damage.applied(self, listing: Str, at: Size) -> List<u8> {
  (before, after) = (listing.bytes[..at], listing.bytes[at..])
  match self {
    :nothing => copy listing.bytes
    :cut => copy before
    :insert(bytes) => concat([before, bytes, after])
    :insert_line(line) => concat([listing, line, "\n", listing])
    :add_other_kind => concat([listing, old_listing, "text:", old_listing])
    :windows => concat(["\u{feff}", listing.replace("\n", "\r\n")])
  }
}

test "-o replaces just what group accepts as a listing" (
  damage: Damage,
  lines: u8,
  at: u8,
  is_text: Bool,
) with scenarios {
  listing = "{if is_text { "text:" } else { "" }}{old_listing}".repeat(lines % 4)
  contents = damage.applied(listing, at % (listing.size + 1))
  with_files([("heap/a", "one"), ("heap/file", contents)], () => {
    is_listing = run_command("group heap/file").exit_code == 0
    result = run_command("digest -o heap/file {each("heap/a", "heap")}")
    if is_listing {
      expect result == CommandResult {} and read_file("heap/file") == line_for("heap/a", "one")
    } else {
      expect result.exit_code == 3 and result.stdout == ""
      expect result.stderr.starts_with(`akin: can't save "heap/file": it isn't a listing`)
      expect scenarios.read_file_bytes("heap/file") == contents
    }
  })
}

test "a draft that's put in FILE's place before the save begins is kept" with scenarios {
  heap: List<(Str, [u8])> = [("heap/a", "one")]
  with_files(heap + each([], [("heap/list", old_listing.bytes)]), () => {
    result = run_during_work("digest -o heap/list heap", () => {
      is_saving =
        main_host().edit_disk(disk => disk.files.any((name, _) => name.starts_with("heap/.")))
      if not is_saving {
        write_file("heap/list", "a draft\n")
        write_file("written", "")
      }
    }) else return

    expect result.exit_code is 0 | 3
    if read_file("written") is not none { expect read_file("heap/list") == "a draft\n" }
  })
}

test "a listing in its heap is renewed, unless it's named" with scenarios {
  heap: [(Str, [u8])] = [
    ("heap/all.list", line_for("heap/draft", numbers()) + line_for("heap/gone", "5000\n")),
    ("heap/draft", numbers()),
    ("heap/edited", edited_numbers()),
  ]
  with_files(heap, () => {
    expect run_command("digest -o heap/all.list heap") == CommandResult {}
    expect run_command("digest -o heap/all.list heap/draft heap/all.list")
      == refusal_to_save("heap/all.list", "it's one of the files to be digested")
    expect read_file("heap/all.list")
      == line_for("heap/draft", numbers()) + line_for("heap/edited", edited_numbers())
    expect run_command("group heap/all.list").stdout.lines()
      == ["Family 1", "     largest       1506  heap/edited", "         95%       1492  heap/draft"]
  })
}

test "-o never replaces a file that's to be digested" with scenarios {
  file = each("heap/old/draft", "./heap/old/../old/draft")
  (paths, reason): (Str, Text) = each(
    (each("heap", ".", "heap/a ./heap/old/"), not_a_listing(1)),
    ("heap/a heap/old/draft", "it's one of the files to be digested"),
  )
  with_files([("heap/a", "one"), ("heap/old/draft", "two")], () => {
    expect run_command("digest {each("", "-t")} -o {file} {paths}") == refusal_to_save(file, reason)
    expect read_file("heap/old/draft") == "two"
  })
}

test "whichever call to the disk fails, -o doesn't replace a draft in the heap" with scenarios {
  with_files([("heap/a", "one"), ("heap/old/draft", "two")], () => {
    fail_each_disk_call("digest -o heap/old/draft heap", result => {
      expect result.exit_code == 3 and read_file("heap/old/draft") == "two"
    })
  })
}

test "a listing in its heap has no line or note under any name, though a copy has" with scenarios {
  (file, paths) = (each("heap/list", "link", "heap/twin"), each("heap", "heap heap/"))
  contents = each("", old_listing)
  with_files([("heap/copy", contents), ("heap/list", contents)], () => {
    on_host(() => {
      file_details.make_hard_link("heap/list", "heap/twin")
      file_details.make_symlink("heap/list", "link")
    })

    result = run_command("digest -o {file} {paths}")
    expect result.exit_code == 0 and not result.stderr.contains("akin:")
    expect read_file(file.replace("link", "heap/list")) == line_for("heap/copy", contents)
  })
}

test "a listing can be created in its heap, and then renewed" with scenarios {
  with_files([("heap/a", "one")], () => {
    for paths in ["heap", "heap", "heap/a"] {
      expect run_command("digest -o heap/list {paths}") == CommandResult {}
      expect read_file("heap/list") == line_for("heap/a", "one")
    }
  })
}

test "a FILE is refused before standard input is read" with scenarios {
  with_files([("heap/draft", "one")], () => {
    expect start_command("digest -o {each("heap/draft", "heap")} -").wait_for_exit(1m) == 3
  })
}

test "a folder is refused as FILE before any PATH is looked at" with scenarios {
  with_files([("heap/note", "hello\n")], () => {
    expect run_command("digest -o heap missing") == refusal_to_save("heap", "it's a folder")
    expect read_file("heap/note") == "hello\n"
    main_host().edit_disk(disk => { expect disk.files.size == 1 })
  })
}

test "a path that can't be followed doesn't stop a listing from being renewed" with scenarios {
  with_files([("a", "one"), ("locked/b", "two"), ("list", old_listing)], () => {
    main_host().edit_disk(disk => { disk.denied = ["locked"] })
    expect run_command("digest -o list {each("locked", "locked/b", "a/b")} a").exit_code == 1
    expect read_file("list") == line_for("a", "one")
  })
}

// A failed read rightly saves a listing of the rest, which is neither of those. So the disk's
// errors have a test of their own, below.
test "a kill or a power cut leaves the old listing or the new" with scenarios {
  heap: List<(Str, [u8])> = [("heap/a", "one"), ("heap/b", "two")]
  with_files(heap + each([], [("list", old_listing.bytes)]), () => {
    scenarios.check_all_or_nothing("digest -o list heap", except: [:error])
  })
}

test "two runs that save to one file leave one whole listing" with scenarios {
  with_files([("a", "one"), ("b", "two"), ("list", old_listing)], () => {
    scenarios.check_concurrent("digest -o list a b", "digest -t -o list b")
  })
}

test "a run that's stopped while it digests leaves no trace" with scenarios {
  with_files([("a", "one"), ("list", old_listing)], () => {
    process = start_command("digest -o {each("list", "new")} a -")
    expect process.wait_for_exit(1m) is none
    process.signal(each(:int, :term, :kill))
    expect process.wait_for_exit(1m) is some(code) and code > 128
    expect read_file("list") == old_listing
    main_host().edit_disk(disk => { expect disk.files.size == 2 })
  })
}

test "whichever call to the disk fails, the listing is whole and the exit code is true"
    with scenarios {
  (a, b) = (line_for("heap/a", "one"), line_for("heap/b", "two"))
  with_files([("heap/a", "one"), ("heap/b", "two"), ("list", old_listing)], () => {
    var failures = List<(Text, Int, Text?)>()
    fail_each_disk_call("digest -o list heap", result => {
      if result.exit_code == 0 {
        expect result == CommandResult {} and read_file("list") == a + b
      } else {
        failures.push((blamed_in(result.stderr), result.exit_code, read_file("list")))
      }

      write_file("list", old_listing)
    })

    // The last call syncs the folder, when the new listing is already in its place.
    expect failures.pop() == ("list", 3, a + b)
    expected: [(Text, Int, Text?)] = [
      ("heap", 1, old_listing),
      ("heap", 1, a + b),
      ("heap/a", 1, b),
      ("heap/b", 1, a),
      ("list", 3, old_listing),
    ]
    expect Set.of(failures) == Set.of(expected)
  })
}
