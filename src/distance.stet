// Edit distance between signatures: the fewest symbols that have to be inserted, deleted or
// replaced. This is Myers's algorithm, which works out 64 rows of the usual table at once.
import ./digest { Signature, Symbol, symbol_count }

// The distance between the whole of one signature and the whole of the other.
pub fn between(a: Signature, b: Signature) -> Int {
  claim if a == b { result == 0 }

  if a == b { return 0 }

  // The shorter one takes fewer words. Breaking ties too makes both orders the very same call.
  if a.size < b.size or (a.size == b.size and a < b) {
    align(a, b, :whole)
  } else {
    align(b, a, :whole)
  }
}

// The distance between `part` and whichever stretch of `whole` is closest to it.
pub fn within(part: Signature, whole: Signature) -> Int { align(part, whole, :best_stretch) }

type Span = whole | best_stretch

fn align(pattern: Signature, text: Signature, span: Span) -> Int {
  match pattern.size {
    0 => if span is :whole { text.size } else { 0 }
    1..=64 => align_in_words<1>(pattern, text, span)
    65..=128 => align_in_words<2>(pattern, text, span)
    else => align_in_words<3>(pattern, text, span)
  }
}

// The table has a row for each symbol of the pattern, and a column for each symbol of the text.
// Neighboring cells differ by at most one, so a column is kept as two bits for each row.
simd fn align_in_words<words>(pattern: [Symbol], text: [Symbol], span: Span) -> Int {
  require 64 * (words - 1) < pattern.size <= 64 * words

  var rows_with = [[u64(0); words]; symbol_count]
  for row, symbol in pattern { rows_with[Int(symbol)][row >> 6] |= u64(1) << (row & 63) }

  last_row = (pattern.size - 1) & 63
  var more_than_above = [~u64(0); words], less_than_above = [u64(0); words]
  var bottom: Int = pattern.size, best: Int = pattern.size
  for symbol in text {
    // The top row counts the text that's skipped, which is free if a stretch may start anywhere.
    var carry_more: u64 = if span is :whole { 1 } else { 0 }, carry_less: u64 = 0
    for word in 0..words {
      more = more_than_above[word]
      less = less_than_above[word]
      matches = rows_with[Int(symbol)][word] | carry_less
      same_as_diagonal = (((matches & more) +% more) ^ more) | matches | less
      more_than_left = less | ~(same_as_diagonal | more)
      less_than_left = more & same_as_diagonal
      if word == words - 1 {
        bottom += Int((more_than_left >> last_row) & 1) - Int((less_than_left >> last_row) & 1)
      }

      shifted_more = (more_than_left <<% 1) | carry_more
      shifted_less = (less_than_left <<% 1) | carry_less
      more_than_above[word] = shifted_less | ~(same_as_diagonal | shifted_more)
      less_than_above[word] = shifted_more & same_as_diagonal
      carry_more = more_than_left >> 63
      carry_less = less_than_left >> 63
    }

    best = min(best, bottom)
  }

  if span is :whole { bottom } else { best }
}
