part of distance

proof fn either_way_round(a: [Symbol], b: [Symbol], row: Int, column: Int) {
  require row >= 0, column >= 0
  decreases row + column
  claim cell(a, b, :whole, row, column) == cell(b, a, :whole, column, row)

  if row > 0 and column > 0 {
    either_way_round(a, b, row - 1, column - 1)
    either_way_round(a, b, row - 1, column)
    either_way_round(a, b, row, column - 1)
  }
}

proof fn limits_of_a_cell(a: [Symbol], b: [Symbol], row: Int, column: Int) {
  require row >= 0, column >= 0
  decreases row + column
  claim (row - column).abs() <= cell(a, b, :whole, row, column) <= max(row, column)

  if row > 0 and column > 0 {
    limits_of_a_cell(a, b, row - 1, column - 1)
    limits_of_a_cell(a, b, row - 1, column)
    limits_of_a_cell(a, b, row, column - 1)
  }
}

proof fn no_edits_just_if_equal(a: [Symbol], b: [Symbol], size: Int) {
  require 0 <= size <= min(a.size, b.size)
  claim (cell(a, b, :whole, size, size) == 0) == every at in 0..size { a[at] == b[at] }

  if size > 0 { no_edits_just_if_equal(a, b, size - 1) }
}

spec fn has_bit(word: u64, bit: Int) -> Bool { 0 <= bit < 64 and (word >> bit) & 1 == 1 }

// How much one of the 64 cells is above its neighbor.
spec fn change(changes: Changes, bit: Int) -> Int {
  (if has_bit(changes.more, bit) { 1 } else { 0 })
    - (if has_bit(changes.less, bit) { 1 } else { 0 })
}

// The bits mark the rows that have this symbol, from `first` on and before `end`.
spec fn marks_rows(bits: u64, pattern: [Symbol], symbol: Int, first: Int, end: Int) -> Bool {
  every bit in 0..64 {
    has_bit(bits, bit)
      == (0 <= first + bit < min(end, pattern.size) and Int(pattern[first + bit]) == symbol)
  }
}

proof fn mark_one_more(bits: u64, pattern: [Symbol], row: Int) {
  require 0 <= row < pattern.size
  claim every bit in 0..64 {
    has_bit(bits | (u64(1) << (row & 63)), bit) == (has_bit(bits, bit) or bit == row & 63)
  }
}

// The changes are those down this column of the table, in the 64 rows after `top`.
spec fn is_column(
  changes: Changes,
  pattern: [Symbol],
  text: [Symbol],
  target: Target,
  top: Int,
  column: Int,
) -> Bool {
  top >= 0 and column >= 0 and changes.more & changes.less == 0 and every bit in 0..64 {
    change(changes, bit)
      == cell(pattern, text, target, top + bit + 1, column)
        - cell(pattern, text, target, top + bit, column)
  }
}

// The change along a row, from this column to the next.
spec fn across(pattern: [Symbol], text: [Symbol], target: Target, row: Int, column: Int) -> Int {
  require row >= 0, column >= 0

  cell(pattern, text, target, row, column + 1) - cell(pattern, text, target, row, column)
}

spec fn is_carry(carry: Changes, amount: Int) -> Bool {
  carry.more + carry.less <= 1 and Int(carry.more) - Int(carry.less) == amount
}

// The table's rule for one cell, in terms of its changes from the cell above it and to its left.
spec fn is_next_cell(
  from_above: Changes,
  matches: u64,
  carry: Changes,
  next: Changes,
  from_left: Changes,
  bit: Int,
) -> Bool {
  left = change(from_above, bit)
  above = if bit == 0 { Int(carry.more) - Int(carry.less) } else { change(from_left, bit - 1) }
  here = min(if has_bit(matches, bit) { 0 } else { 1 }, min(above, left) + 1)
  change(next, bit) == here - above and change(from_left, bit) == here - left
}

proof fn follows_the_table(
  pattern: [Symbol],
  text: [Symbol],
  target: Target,
  top: Int,
  column: Int,
  from_above: Changes,
  matches: u64,
  carry: Changes,
  next: Changes,
  from_left: Changes,
) {
  require top >= 0, 0 <= column < text.size
  require is_column(from_above, pattern, text, target, top, column)
  require marks_rows(matches, pattern, Int(text[column]), top, pattern.size)
  require is_carry(carry, across(pattern, text, target, top, column))
  require next.more & next.less == 0 and from_left.more & from_left.less == 0
  require every bit in 0..64 {
    is_next_cell(from_above, matches, carry, next, from_left, bit)
  }

  claim is_column(next, pattern, text, target, top, column + 1)
  claim every bit in 0..64 {
    change(from_left, bit) == across(pattern, text, target, top + bit + 1, column)
  }

  claim is_carry(
    Changes { more: from_left.more >> 63, less: from_left.less >> 63 },
    across(pattern, text, target, top + 64, column),
  )

  prove every bit in 0..64 {
    change(from_left, bit) == across(pattern, text, target, top + bit + 1, column)
  }
}
