import system { FakeDisk }
import ./samples { digest_of }

with Fs, Disk, FileInfo, FileControl = FakeDisk.new()

test "a listing that's cut anywhere gives just whole entries, or is refused" {
  (mark, ending) = (each("", "\u{feff}"), each("\n", "\r\n"))
  entries = ["draft2", "café  1 ", "x"].map(name => Entry { name, digest: digest_of(name) })
  whole = mark + entries.map(entry => entry.line().replace("\n", ending)).join("")
  kept = whole.bytes[..each(0..=whole.size)]
  Fs.files["listing"] = copy kept

  source = Source { name: "listing", path: "listing" }
  var found = List<Entry>()
  if kept.is_empty() or kept.ends_with("\n") {
    read_listing(source, edit found)
    expect found == entries[..kept.count(byte => byte == '\n')]
  } else {
    expect read_listing(source, edit found) fails BadLine { .. }
  }
}

test "a line may be of any length, wherever that divides it" {
  (mark, ending) = (each("", "\u{feff}"), each("\n", "\r\n"))
  size = each(long_line, 2 * long_line) - each(0..24)
  (zeros, name) = each(("", "é".repeat(size / 2) + "x".repeat(size % 2)), ("0".repeat(size), "x"))
  line = "{zeros}6:16:F:F:F:F  {name}"
  Fs.files["listing"] = concat([mark, line, ending, line, ending])

  var found = List<Entry>()
  read_listing(Source { name: "listing", path: "listing" }, edit found)
  expect found == [Entry.parse(line), Entry.parse(line)]
}
