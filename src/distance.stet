// Edit distance between signatures: the fewest symbols that have to be inserted, deleted or
// replaced. This is Myers's algorithm, which works out 64 rows of the usual table at once.
part proofs/distance

import ./digest { Signature, Symbol, symbol_count }

// The distance between the whole of one signature and the whole of the other.
pub fn between(a: Signature, b: Signature) -> Int {
  claim result == edit_distance(a, b)

  proof is_a_distance(a, b)
  if a == b { return 0 }

  // The shorter one takes fewer words.
  if a.size <= b.size { align(a, b, :whole) } else { align(b, a, :whole) }
}

// The distance between `part` and whichever stretch of `whole` is closest to it.
pub fn within(part: Signature, whole: Signature) -> Int {
  claim result == distance_within(part, whole)

  align(part, whole, :best_stretch)
}

pub spec fn edit_distance(a: [Symbol], b: [Symbol]) -> Int { cell(a, b, :whole, a.size, b.size) }

pub proof fn is_a_distance(a: [Symbol], b: [Symbol]) {
  claim edit_distance(a, b) == edit_distance(b, a)
  claim (edit_distance(a, b) == 0) == (a == b)
  claim (a.size - b.size).abs() <= edit_distance(a, b) <= max(a.size, b.size)

  either_way_round(a, b, a.size, b.size)
  limits_of_a_cell(a, b, a.size, b.size)
  if a.size == b.size { no_edits_just_if_equal(a, b, a.size) }
}

pub spec fn distance_within(part: [Symbol], whole: [Symbol]) -> Int {
  best_up_to(part, whole, :best_stretch, whole.size)
}

// What the pattern is matched against: all of the text, or whichever stretch of it is closest.
type Target = whole | best_stretch

// The textbook table, which has the distance from the first `row` symbols of the pattern to the
// first `column` of the text. For a best stretch, skipping the start of the text is free.
spec fn cell(pattern: [Symbol], text: [Symbol], target: Target, row: Int, column: Int) -> Int {
  decreases row + column
  require row >= 0, column >= 0
  claim result >= 0

  if row == 0 {
    return if target is :whole { column } else { 0 }
  }

  if column == 0 { return row }
  is_match = row <= pattern.size and column <= text.size and pattern[row - 1] == text[column - 1]
  replaced = cell(pattern, text, target, row - 1, column - 1) + if is_match { 0 } else { 1 }
  deleted = cell(pattern, text, target, row - 1, column) + 1
  inserted = cell(pattern, text, target, row, column - 1) + 1
  min(replaced, min(deleted, inserted))
}

// The least cell in the bottom row, up to this column.
spec fn best_up_to(pattern: [Symbol], text: [Symbol], target: Target, column: Int) -> Int {
  require column >= 0

  here = cell(pattern, text, target, pattern.size, column)
  if column == 0 { here } else { min(best_up_to(pattern, text, target, column - 1), here) }
}

fn align(pattern: Signature, text: Signature, target: Target) -> Int {
  claim result
    == if target is :whole { edit_distance(pattern, text) } else { distance_within(pattern, text) }

  match pattern.size {
    0 => if target is :whole { text.size } else { 0 }
    1..=64 => align_in_words<1>(pattern, text, target)
    65..=128 => align_in_words<2>(pattern, text, target)
    else => align_in_words<3>(pattern, text, target)
  }
}

// Neighboring cells differ by at most one. These bits say which of 64 cells in a column are more
// than their neighbors, and which are less.
data Changes { more: u64, less: u64 }

// The table has a row for each symbol of the pattern, and a column for each symbol of the text.
simd fn align_in_words<words>(pattern: [Symbol], text: [Symbol], target: Target) -> Int {
  require 64 * (words - 1) < pattern.size <= 64 * words
  claim result
    == if target is :whole { edit_distance(pattern, text) } else { distance_within(pattern, text) }

  var rows_with = [[u64(0); words]; symbol_count]
  for row, symbol in pattern {
    invariant every each in 0..symbol_count {
      every word in 0..words {
        marks_rows(rows_with[each][word], pattern, each, 64 * word, row)
      }
    }

    proof mark_one_more(rows_with[Int(symbol)][row >> 6], pattern, row)
    rows_with[Int(symbol)][row >> 6] |= u64(1) << (row & 63)
  }

  last_row = (pattern.size - 1) & 63
  var from_above = [Changes { more: ~u64(0), less: 0 }; words]
  var bottom: Int = pattern.size, best: Int = pattern.size

  for column, symbol in text {
    invariant every word in 0..words {
      is_column(from_above[word], pattern, text, target, 64 * word, column)
    }

    invariant bottom == cell(pattern, text, target, pattern.size, column)
    invariant best == best_up_to(pattern, text, target, column)

    // The top row counts the text that's skipped, which is free if a stretch may start anywhere.
    var carry = Changes { more: if target is :whole { 1 } else { 0 }, less: 0 }
    for word in 0..words {
      invariant every each in 0..word {
        is_column(from_above[each], pattern, text, target, 64 * each, column + 1)
      }

      // The carry is the change along the row above this word.
      invariant is_carry(carry, across(pattern, text, target, 64 * word, column))
      invariant bottom == cell(
        pattern,
        text,
        target,
        pattern.size,
        if word == words { column + 1 } else { column },
      )

      matches = rows_with[Int(symbol)][word]
      (next, from_left) = next_column(from_above[word], matches, carry)
      proof follows_the_table(
        pattern,
        text,
        target,
        64 * word,
        column,
        from_above[word],
        matches,
        carry,
        next,
        from_left,
      )
      if word == words - 1 {
        prove change(from_left, last_row) == across(pattern, text, target, pattern.size, column)
        bottom += Int((from_left.more >> last_row) & 1) - Int((from_left.less >> last_row) & 1)
      }

      from_above[word] = next
      carry = Changes { more: from_left.more >> 63, less: from_left.less >> 63 }
    }

    best = min(best, bottom)
  }

  if target is :whole { bottom } else { best }
}

// Returns how the next column's cells differ from those above them, and from those to their left.
// The lowest bit of `carry` has the latter for the row above these 64.
inline fn next_column(from_above: Changes, matches: u64, carry: Changes) -> (Changes, Changes) {
  proved require from_above.more & from_above.less == 0 and carry.more + carry.less <= 1
  claim result.0.more & result.0.less == 0 and result.1.more & result.1.less == 0
  claim every bit in 0..64 {
    is_next_cell(from_above, matches, carry, result.0, result.1, bit)
  }

  Changes { more, less } = from_above
  starts = matches | carry.less
  same_as_diagonal = (((starts & more) +% more) ^ more) | starts | less
  from_left = Changes { more: less | ~(same_as_diagonal | more), less: more & same_as_diagonal }
  shifted_more = (from_left.more <<% 1) | carry.more
  shifted_less = (from_left.less <<% 1) | carry.less
  next = Changes {
    more: shifted_less | ~(same_as_diagonal | shifted_more),
    less: shifted_more & same_as_diagonal,
  }

  (next, from_left)
}
