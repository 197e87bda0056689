import file_details
import io
import server/scenarios { CommandResult, read_file, write_file }
import ./commands {
  blamed_in, blames, fail_each_disk_call, line_for, on_host, run_during_work, text_line_for,
}
import ./main { with_files, with_inodes_by_size }
import ./samples { digest_of, prose, repeated }

// The large file takes several reads, so some of these calls fail when part of it has been hashed.
test "whichever call to the disk fails, a file has its whole digest or an error" with scenarios {
  (large, small) = (prose(1, 30_000), prose(2, 300))
  (command, large_line, small_line) = each(
    ("digest", line_for("heap/large", large), line_for("heap/small", small)),
    (
      "digest -t",
      text_line_for("heap/large", large.replace(" ", "")),
      text_line_for("heap/small", small.replace(" ", "")),
    ),
  )
  with_files([("heap/large", large), ("heap/small", small)], () => {
    var failures = Set<(Text, Text)>()
    fail_each_disk_call("{command} heap", result => {
      if result.exit_code == 0 {
        expect result == CommandResult { stdout: large_line + small_line }
      } else {
        expect result.exit_code == 1 and result.stderr.lines().size == 1
        failures.add((blamed_in(result.stderr), result.stdout))
      }
    })

    // The folder is blamed if it can't be listed, or checked for changes afterwards.
    expected: [(Text, Text)] = [
      ("heap", ""),
      ("heap", large_line + small_line),
      ("heap/large", small_line),
      ("heap/small", large_line),
    ]
    expect failures == Set.of(expected)
  })
}

fn rename(from: Path, to: Path) { on_host(() => io.rename(from, to)) }

// What someone may do to the heap in the test below.
type Work =
  | save_drafts
  | rename_file
  | rename_folder
  | rename_folder_to_sort_later
  | rename_inner_folder
  | rename_heap
  | replace_folder
  | leave_link

fn Work.do(self) {
  match self {
    // As an editor does, this gives a file a new inode, and the next one the number that it had.
    :save_drafts => {
      write_file("heap/a", "aaaaa")
      write_file("heap/z", "z")
    }
    :rename_file => rename("heap/z", "heap/b")
    :rename_folder => rename("heap/old", "heap/new")
    :rename_folder_to_sort_later => rename("heap/old", "heap/renamed")
    :rename_inner_folder => rename("heap/old/deep", "heap/old/deeper")
    :rename_heap => rename("heap", "pile")
    :replace_folder => {
      rename("heap/old", "heap/new")
      on_host(() => io.make_folders("heap/old"))
    }
    :leave_link => {
      rename("heap/old", "heap/new")
      on_host(() => file_details.make_symlink("new", "heap/old"))
    }
  }
}

// The name that a file had before any work.
fn first_name(name: Str) -> Text {
  name
    .replace("/new/", "/old/")
    .replace("/renamed/", "/old/")
    .replace("/deeper/", "/deep/")
    .replace("heap/b", "heap/z")
}

test "whatever is done to the heap, and whenever, each draft has a line or an error"
    with scenarios {
  (work, output) = (each(Work.all), each("", "-o list"))
  heap: [(Str, [u8])] = [
    ("heap/a", "a"),
    ("heap/old/deep/note", "nn"),
    ("heap/old/draft", "ddd"),
    ("heap/z", "zzzz"),
  ]
  with_inodes_by_size(heap, () => {
    result = run_during_work("digest {output} heap", () => work.do()) else return

    // Only the link gives a draft a second name.
    notes = result.stderr.lines().filter(message => message.contains("passed over"))
    for note in notes {
      [_, alias, _, first, _] = note.split('"').list() else panic("a note has two names")
      expect work is :leave_link and alias.replace("/old", "/new") == first
    }

    expect result.exit_code == if result.stderr.lines().size == notes.size { 0 } else { 1 }
    listing = read_file("list") else result.stdout
    for (name, contents) in heap {
      // Each version of a draft has its own letter, some number of times.
      versions = [1, 2, 3, 4, 5].map(size => digest_of(repeated(contents, size)).text())
      lines = listing.lines().filter(line => versions.any(digest => line.starts_with(digest)))
      for line in lines { expect first_name(line).ends_with("  {name}") }
      expect versions.count(digest => listing.contains(digest)) == 1
        or result.stderr.lines().any(message => blames(message, name, work is :rename_heap))
    }
  })
}
