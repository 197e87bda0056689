import file_details
import io
import server/scenarios { CommandResult, main_host, run_command }
import ./commands { blames, line_for, on_host, run_during_work }
import ./main { with_files, with_inodes_by_size }
import ./samples { digest_of, prose }

test "a file that's reached by two paths isn't its own relative" with scenarios {
  with_files([("heap/only", prose(1, 2000))], () => {
    digests = run_command("digest heap ./heap")
    expect run_command("group", input: digests.stdout).stdout.lines()
      == ["In no family", "                   2000  heap/only"]
    expect digests.exit_code == 0
    expect digests.stderr
      == `akin: "./heap/only": passed over, as it's the same file as "heap/only"` + "\n"
  })
}

test "files with one inode number on two devices each get a line, and no note" with scenarios {
  (first, second) = ("one", each("one", "two"))
  paths = each("disks", "{each("disks/a", "disks/a/draft")} {each("disks/b", "disks/b/draft")}")
  contents: [(Str, [u8])] = [("disks/a/draft", first), ("disks/b/draft", second)]
  with_inodes_by_size(contents, () => {
    // On one device they're taken for one file, which shows that their numbers do collide.
    expect run_command("digest {paths}").stdout == line_for("disks/a/draft", first)

    main_host().edit_disk(disk => disk.mount("disks/b"))
    expected = line_for("disks/a/draft", first) + line_for("disks/b/draft", second)
    expect run_command("digest {paths}") == CommandResult { stdout: expected }
  })
}

test "a draft that's reached twice has one line, whenever it's saved" with scenarios {
  paths = each("heap ./heap", "heap heap", "heap/a heap", "heap link", "link heap/a")
  with_files([("heap/a", "old")], () => {
    on_host(() => file_details.make_symlink("heap/a", "link"))
    result =
      run_during_work("digest {paths}", () => on_host(() => io.save("heap/a", "new"))) else return
    expect result.exit_code == 0 and result.stdout.lines().size == 1
  })
}

test "a hard link isn't lost when its file is saved under its other name" with scenarios {
  with_files([("heap/a", "old")], () => {
    on_host(() => file_details.make_hard_link("heap/a", "heap/z"))
    result =
      run_during_work("digest heap", () => on_host(() => io.save("heap/a", "new"))) else return
    expect result.stdout.contains(digest_of("old").text())
      or (result.exit_code == 1 and result.stderr.lines().any(message => blames(message, "heap/z")))
  })
}
