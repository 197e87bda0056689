import server/scenarios { main_host, run_command }
import ./main { with_files }

test "a message has the whole of a long path" with scenarios {
  folder = "{"d".repeat(200)}/".repeat(6)
  with_files([("{folder}notes", "one\n")], () => {
    (command, name) = each(
      ("digest", "missing"),
      ("digest ./{folder}notes", "notes"),
      ("group", "missing"),
      ("group", "notes"),
    )

    expect run_command("{command} {folder}{name}").stderr.contains(folder + name)
  })
}

test "a message escapes a name just once" with scenarios {
  with_files([("heap/new\nline", "one")], () => {
    main_host().edit_disk(disk => { disk.denied = ["heap/new\nline"] })
    expect run_command("digest heap").stderr.lines()
      == [`akin: "heap/new\x0aline": access is denied`]
  })
}
