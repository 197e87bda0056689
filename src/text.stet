// A file's text is what's left of its characters without the marks of how it was saved: its layout,
// its style of quotes and its padding.
import ./decoder { Decoder, Encoding, chars_of, saved_as }

const max_run = 8

// The text so far ends with `run` copies of `last`.
type Tail { last: Char = ' ', run: Size = 0 }

pub type Extractor { pub readonly decoder: Decoder, tail: Tail = Tail {} }
  claim is_tail_of(@tail, @decoder.chars)

// All the text that `add` has returned.
pub spec fn Extractor.text(self) -> [u8] { in_utf8(tidied(@decoder.chars)) }

pub fn Extractor.new() -> Extractor {
  claim result.decoder.contents.is_empty() and result.text().is_empty()

  Extractor { decoder: Decoder.new() }
}

// Takes the file's next bytes, and returns the next part of its text.
pub fn Extractor.add(edit self, bytes: [u8]) -> Text {
  claim @decoder.contents == old @decoder.contents + bytes
  claim @text() == (old self).text() + result

  before = @decoder.chars
  tidy(@decoder.add(bytes), edit @tail, before)
}

// Returns the rest of the text, when the file ends.
pub fn Extractor.finish(self) -> Text {
  claim @text() + result == text_of(@decoder.contents)

  var tail = copy @tail
  tidy(@decoder.finish(), edit tail, @decoder.chars)
}

fn tidy(chars: [Char], edit tail: Tail, before: ProofOnly<List<Char>>) -> Text {
  proved require is_tail_of(tail, before)
  claim is_tail_of(tail, before + chars)
  claim in_utf8(tidied(before + chars)) == in_utf8(tidied(before)) + result

  var text = ""
  for at, char in chars {
    invariant is_tail_of(tail, before + chars[..at])
    invariant in_utf8(tidied(before + chars[..at])) == in_utf8(tidied(before)) + text

    if is_dropped(char) { continue }
    plain = straightened(char)
    if plain != tail.last { tail = Tail { last: plain } }
    if tail.run < max_run {
      text.push_char(plain)
      tail.run += 1
    }
  }

  text
}

// Saved digests depend on this list, so it doesn't follow a library's idea of white space.
inline fn is_dropped(char: Char) -> Bool {
  u32(char) is 0x00 | 0x09..=0x0d | 0x20 | 0x85 | 0xa0 | 0xad | 0x1680 | 0x2000..=0x200a | 0x2028
    | 0x2029 | 0x202f | 0x205f | 0x3000 | 0xfeff
}

inline fn straightened(char: Char) -> Char {
  match char {
    '‘' | '’' => '\''
    '“' | '”' => '"'
    else => char
  }
}

// What a file's text is, in UTF-8 and in terms of its bytes alone.
pub spec fn text_of(contents: [u8]) -> [u8] { in_utf8(tidied(chars_of(contents))) }

// Two drafts that differ only in white space and the style of their quotes have one text, whichever
// encoding each is saved in.
pub proof fn saving_is_ignored(a: [Char], a_encoding: Encoding, b: [Char], b_encoding: Encoding) {
  require plain_chars(a) == plain_chars(b)
  claim text_of(saved_as(a_encoding, a)) == text_of(saved_as(b_encoding, b))

  decoder.saved_chars_read_back(a_encoding, a)
  decoder.saved_chars_read_back(b_encoding, b)
}

spec fn tidied(chars: [Char]) -> [Char] { with_runs_cut(plain_chars(chars)) }

spec fn plain_chars(chars: [Char]) -> [Char] {
  chars.filter(char => not is_blank(char)).map(char => with_plain_quote(char))
}

spec fn is_tail_of(tail: Tail, chars: [Char]) -> Bool {
  plain = plain_chars(chars)
  tail.run == min(last_run_size(plain), 8) and (plain.is_empty() or plain.last() == tail.last)
}

spec fn is_blank(char: Char) -> Bool {
  point = Int(char)
  [0x0, 0xad, 0xfeff].has(point)
    or [0x20, 0x85, 0xa0, 0x1680, 0x2028, 0x2029, 0x202f, 0x205f, 0x3000].has(point)
    or 0x9 <= point <= 0xd
    or 0x2000 <= point <= 0x200a
}

spec fn with_plain_quote(char: Char) -> Char {
  if 0x2018 <= Int(char) <= 0x2019 { return '\'' }
  if 0x201c <= Int(char) <= 0x201d { '"' } else { char }
}

spec fn with_runs_cut(chars: [Char]) -> [Char] {
  last = chars.last() else return []
  with_runs_cut(chars[..chars.size - 1]) + if last_run_size(chars) <= 8 { [last] } else { [] }
}

spec fn last_run_size(chars: [Char]) -> Int {
  last = chars.last() else return 0
  earlier = chars[..chars.size - 1]
  if earlier.last() == last { last_run_size(earlier) + 1 } else { 1 }
}

spec fn in_utf8(chars: [Char]) -> [u8] { chars.flat_map(char => utf8_of(Int(char))) }
