test "a name keeps its letters and spaces, and the rest is escaped" {
  expect escape_name("drafts/ café  1.txt") == "drafts/ café  1.txt"
  expect escape_name("a\nb\r\\") == `a\x0ab\x0d\x5c`
  expect escape_name([0x1b, 0xff, 0xe2, 0x80, 0xae]) == `\x1b\xff\xe2\x80\xae`
}

test "different names stay different" (a: List<u8>, b: List<u8>) {
  expect (escape_name(a) == escape_name(b)) == (a == b)
}

test "a line reads back, whatever the file is called" (digest: Digest, first: u8, rest: List<u8>) {
  entry = Entry { name: escape_name(concat([[first], rest])), digest, kind: each(Kind.all) }
  [line] = entry.line().lines() else panic("an entry is one line")
  expect Entry.parse(line) == entry
}

test "a damaged line is refused" {
  expect Entry.parse(each("1:16:A:A:A:A", "1:16:A:A:A:A x", "1:16:A:A:A:A  ")) fails Problem.no_name
  expect Entry.parse(concat(["1:16:A:A:A:A  x", [u8(each(0x1b, 0xff))]])) fails Problem.unprintable
  expect Entry.parse("1:16:A:A:A  x") fails digest.Problem.bad_fields
}

test "only a prefix at the very start of a line makes it a digest of text" {
  expect Entry.parse("text:1:16:A:A:A:A  x")
    == Entry { ..Entry.parse("1:16:A:A:A:A  x"), kind: :text }
  expect Entry.parse("1:16:text:A:A:A  text:x").kind == :bytes
  expect Entry.parse(
    "{each("text:text:", "Text:", " text:", "bytes:")}1:16:A:A:A:A  x"
  ) fails digest.Problem.bad_fields
  expect Entry.parse(each("text:  x", "text:1:16:A:A:A  x")) fails digest.Problem.bad_fields
}
