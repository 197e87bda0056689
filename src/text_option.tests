// Tests `digest --text`, and what the other commands do with its digests.
import server/scenarios { CommandResult, run_command }
import ./commands { text_line_for }
import ./main { with_files }
import ./samples { utf16_bytes }

const wrapped_story = """
  \t"We'll leave at dawn," said the
  ferryman, and he counted the coins twice
  before he put them away. The river had
  risen in the night, and the café by the
  landing stood in a foot of brown water.

  \tNobody on the bank believed that the
  rope would hold. It had been spliced in
  three places since the autumn, and the
  post on the far side leaned a little
  further with every crossing.

  \tThe schoolteacher went first, with her
  books wrapped in oilcloth. After her
  came two brothers and a goat, then a tax
  inspector who hadn't spoken since
  Tuesday, and last of all the miller's
  widow.

  \tHalfway over, the current took the bow
  and swung it round. Somebody began to
  pray, and somebody else told him to bail
  instead. By noon they were drying their
  boots in a barn, and arguing about the
  fare.

  """

fn story() -> Text {
  wrapped_story.split_text("\n\n").map(part => part.trim().replace("\n", " ")).join("\n\n") + "\n"
}

test "a story has one digest of text, however it was saved" with scenarios {
  curly = story().replace(`"We`, "“We").replace(`"`, "”").replace("'", "’")
  heap: [(Str, [u8])] = [
    ("heap/big-endian", utf16_bytes(curly.to_utf16(), true)),
    ("heap/curly", curly.replace("at dawn", "at\u{a0}dawn").replace("ferryman", "ferry\u{ad}man")),
    ("heap/legacy", story().bytes.replace("é", [0xe9]).replace("'", [0x92])),
    ("heap/little-endian", utf16_bytes(wrapped_story.to_utf16(), false)),
    ("heap/padded", story() + "\u{0}".repeat(100)),
    ("heap/plain", story()),
    ("heap/windows", "\u{feff}" + story().replace("\n", "\r\n")),
    ("heap/wrapped", wrapped_story),
  ]
  with_files(heap, () => {
    expected = heap.map(((name, _)) => "{story_text}  {name}\n").join("")
    expect run_command("digest --text heap") == CommandResult { stdout: expected }
  })
}

test "without --text, line endings still count" with scenarios {
  with_files([("plain", story()), ("windows", story().replace("\n", "\r\n"))], () => {
    lines: [Str] = [
      "777:16:jbO984ih55FDEbG5Sa8OlSYH4i9WUrgIyNR01jjynlEI4iJ:jNzE5FL8OlBv0vGZjynl2p:jxFxlBve+2p:jVmve7p  plain",
      "784:16:jbO984ih55FDiFrSa8OlSuip4i9WUrgIyNR017jynlEI4if:jNzE5Fct8Ol9v0vG+jynl2B:jxFnl9ver2B:jVlve9B  windows",
    ]
    expect run_command("digest plain windows") == CommandResult { stdout: lines.join("\n") + "\n" }
  })
}

test "only white space, curly quotes and long runs are changed" with scenarios {
  (name, contents, digest): (Str, Text, Str) = each(
    ("blank", " \t\r\n\u{3000}\u{2028}\u{0}\u{feff}\n", "0:16::::"),
    ("seven", "a{"é".repeat(7)}b", "16:16:bja:H:H:H"),
    ("eight", "a{"é".repeat(8)}b", "18:16:bjm:D:D:D"),
    ("nine", "a{"é".repeat(9)}b", "18:16:bjm:D:D:D"),
    ("spaced", "a{"é \n".repeat(20)}b", "18:16:bjm:D:D:D"),
    ("quotes", "‘'’".repeat(4), "8:16:M:M:M:M"),
    ("upper", "A{"É".repeat(8)}B", "18:16:r4:r4:r4:n"),
    ("kept", "a\u{200b}—\u{1f}😀b", "13:16:sE:sE:D:D"),
  )
  with_files([(name, contents)], () => {
    expect run_command("digest -t {name}") == CommandResult { stdout: "text:{digest}  {name}\n" }
  })
}

test "--text reads standard input, and goes on after an error" with scenarios {
  with_files([], () => {
    input = List.filled_by(150, n => "{n + 1}\r\n").join("")
    expect run_command("digest --text missing -", input: input) == CommandResult {
      exit_code: 1,
      stdout: "text:342:16:shqjDodpcQ5wy9CL3SUL3cPMRd:Cq1r75w9rB3mRd:Cq17y3m3:CP7y/3  -\n",
      stderr: "akin: \"missing\": no such file or folder\n",
    }
  })
}

// Each character takes four bytes, and is shifted so that the reads end inside one.
test "a character is whole even if a read ends inside it" with scenarios {
  text = "abc"[..each(0..4)] + List.filled_by(5000, n => "{Char(u32(0x1_0000 + n))}").join("")
  contents = each(copy text.bytes, utf16_bytes(text.to_utf16(), each(false, true)))
  with_files([("a", contents)], () => {
    expected = text_line_for("a", text) + text_line_for("-", text)
    expect run_command("digest -t a -", input: contents) == CommandResult { stdout: expected }
  })
}

// The text digests of `seq 1 3000`, of an edited copy, and of a short story.
const draft_text = "text:10893:64:Cq17y3mjt9PM98KNn738rvD9yuTCkn5sFGPjhZgH5SoHsiLaCJ2aGTx/Qc9if5fXYsVbeH8GufbeevfY2697OGFg1kKGKMpnq5Xy5om0gQ8bD3NVTJMsDLt6sxaP3NatK68/7IyG2vS+qSAtrd/CkEdRqTaoIOZrG3gGBcB+1Bxd4eVomkhlZ1dwkPtboIu:CP7y/v9P9EhAD5nG9ZgHuJspcx/2W9hbeHXfievf1Gt1kxKpnqfof1D3n1YH08MhkvS+qq4qGdeYvDIwBxdeVomKZxwCt9u:0j86u94uJspc72W9A9ievfekxgPRBnIH08MwvvqNvDKJCmeQt9u:J86ukSOdAUevfExxBnF0YwvvqhmeQt/"
const edited_text = "text:11073:64:Cqvg7y3m2xkt9PM9UKNn7w8rvD9yFqCknosFGPChZgH5joHs+LeCJ2aGkx/Qc9ifCYsVbeH8VfufbeYvfa2697OGFg4KGKjpnq5Xcom0gQ8bsPNVTJMsDt/t6sPaP3NatK6o7IyG2vS+aSAtrd/CK/EdRqTLoIOZrG3NBcB+1Bqd4eVxmkhlIdwkLtboIu:CXg7y/259PBEh6D52GXZgHfJshjx/2WMbeHeafiYvfPGt4xVpnqmof1xn1Yp03MPkvS+aq4qKHde3vDQwBqdeVxmK/wMt9u:Y2Z6EXX4fJshj72WSeRiYvfzxXPRhnIp03MDvva+vDmAumkPt9u:NZ6ttBKVhYvfzxahn90yDvvajmkPt/"
const story_text = "text:630:16:AQlwGbwArFi/S0kqfi9ffRAhIKfroEt1oXlGJA3s:7wG0/SEqf7fTFKUr1xcJhs:iG0/SENdlUr1xcqs:iUSENdle1iqs"

test "compare judges digests of text by the same rules, and has no heading" with scenarios {
  listing: [Str] = [
    "{draft_text}  draft",
    "{draft_text}  windows",
    "{edited_text}  edited",
    "{story_text}  letter",
    "text:10:16:n:n:n:n  airy",
  ]
  verdicts: [Str] = [
    "100%\tdraft\twindows",
    "76%\tdraft\tedited",
    "4%\tdraft\tletter",
    "too short or repetitive\tdraft\tairy",
    "76%\twindows\tedited",
    "4%\twindows\tletter",
    "too short or repetitive\twindows\tairy",
    "4%\tedited\tletter",
    "too short or repetitive\tedited\tairy",
    "too short or repetitive\tletter\tairy",
  ]
  with_files([], () => {
    expect run_command("compare", input: listing.join("\n") + "\n")
      == CommandResult { stdout: verdicts.join("\n") + "\n" }
  })
}

fn refusal_to_mix(listing: Str, line_number: Int) -> CommandResult {
  CommandResult {
    exit_code: 2,
    stderr: "akin: {listing}: line {line_number}: digests of text and of bytes can't be mixed\n",
  }
}

test "the first digest sets the kind for every listing, even of short files" with scenarios {
  command = each("compare", "group")
  files: [(Str, [u8])] = [
    ("texts", "{story_text}  plain\n"),
    ("bytes", "\n6:16:F:F:F:F  note\n"),
    ("empty", "\n"),
  ]
  with_files(files, () => {
    expect run_command("{command} texts bytes") == refusal_to_mix("bytes", 2)
    expect run_command("{command} empty bytes empty texts") == refusal_to_mix("texts", 1)
    expect run_command("{command} empty texts empty texts").exit_code == 0
  })
}

test "one listing can't have both kinds" with scenarios {
  listing: [Str] = [
    "777:16:jbO984ih55FDEbG5Sa8OlSYH4i9WUrgIyNR01jjynlEI4iJ:jNzE5FL8OlBv0vGZjynl2p:jxFxlBve+2p:jVmve7p  plain",
    "781:16:E99RYd4ihSp5co4jQE7akhtSLN5jeNRL/BdEIYr1xe/:E9yxf5co4jwkhRGB6BdHxxe/:Syr4jMk6Byxe/:3SCp  wrapped",
    "{story_text}  plain",
  ]
  with_files([], () => {
    expect run_command(each("compare", "group"), input: listing.join("\n") + "\n")
      == refusal_to_mix("-", 3)
  })
}

test "group judges digests of text by the same rules, and says that it does" with scenarios {
  listing: [Str] = [
    "{draft_text}  draft",
    "{draft_text}  windows",
    "{edited_text}  edited",
    "text:3779:32:Cq1r75w9rB3mR3mM9P2t9d0BzII9sn7cxMOrfBDGMykxldPN2CsOQ7eVVWzAjALhyOE4GbNjBpZrMhHKa5cqoHNWWyH+ao9iJ5KgOtbnET0Lk4NCJ6cFlPyMW5fXaxsANUI:Cq17y3mjt9PM98KNn738rvD9yuTCkn5sFGPjhZgH5SoHsiLaCJ2aGTx/Qc9if5fXYsVt:CP7y/v9P9EhAD5nG9ZgHuJspcx/2W9ht:0j86u94uJspc72W9m  stump",
    "text:10005:64:SJvwBVx6LGh5Sm3OFWCYkxN0dyxaRhjga9d66ZlT/eaW+/H2nHpBouGwmN+QdTjSt4WVZd1Mz+tF97oMtq6lD6fINat9zOLXcmJuksMSmjMvcWSCp+Fa5Y8YVOWEIWjtCy7xtLXvgFEF48ngUzVLKwYwWb:SJW+G13CBLchjzLlTHg+/v87Ahj8VA9RMb6fI3TOZ2kHb2vcWS4ja5YuOWEIzCVxtLXOPFrTYwWb:cW+omVcPem/vt/WNRMbEIFM9b9cSjarcyC9/nwlIWb:ceomyPezvt/9KBuM9b+OEyz/JYWb  other",
    "text:10:16:n:n:n:n  airy",
    "text:3000:16::::  filler",
  ]
  report: [Str] = [
    "Compared as text. Sizes count only the text.",
    "",
    "Family 1",
    "     largest      11073  edited",
    "         76%      10893  draft",
    "         76%      10893  windows",
    "",
    "In no family",
    "                  10005  other",
    "                   3779  stump",
    "",
    "Likely fragments",
    "     100% of       3779  stump",
    "       is in      10893  draft",
    "",
    "Too short to judge",
    "                     10  airy",
    "",
    "Too repetitive to judge",
    "                   3000  filler",
  ]
  with_files([], () => {
    expect run_command("group", input: listing.join("\n") + "\n")
      == CommandResult { stdout: report.join("\n") + "\n" }
  })
}
