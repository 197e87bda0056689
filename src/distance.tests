import random
import ./digest { parse_signature }

// The bottom row of the textbook table, where skipping a symbol at the start of `text` has a cost.
fn plain_bottom_row(pattern: [Symbol], text: [Symbol], skip_cost: Int) -> List<Int> {
  var above = List.filled_by(text.size + 1, column => column * skip_cost)
  for row, wanted in pattern {
    var cells: List<Int> = [row + 1]
    for column, found in text {
      replaced = above[column] + if wanted == found { 0 } else { 1 }
      cells.push(min(replaced, min(above[column + 1], cells[column]) + 1))
    }

    above = cells
  }

  above
}

fn expect_plain_answers(a: Signature, b: Signature) {
  expect between(a, b) == plain_bottom_row(a, b, 1).last()
  expect within(a, b) == plain_bottom_row(a, b, 0).min()
}

test "each insertion, deletion and replacement counts once" {
  expect between(parse_signature("kitten"), parse_signature("sitting")) == 3
  expect between([], parse_signature("abc")) == 3
  expect within(parse_signature("itten"), parse_signature("xxsittingxx")) == 1
}

test "any two signatures get the plain answers" (a: Signature, b: Signature) {
  expect_plain_answers(a, b)
}

type Length = Int where 0 <= it <= 192
type Variety = Int where 1 <= it <= symbol_count

// With few different symbols, long carries cross from one word to the next.
test "an edited signature gets the plain answers" (seed: Int, size: Length, variety: Variety) {
  var rng = random.new(seed)
  original = List.filled_by(size, _ => Symbol(u8(rng.below(variety))))
  var edited = copy original
  for _ in 0..rng.below(size + 1) {
    edited.remove(rng.below(edited.size))
    if rng.chance(0.7) {
      edited.insert(rng.below(edited.size + 1), u8(rng.below(variety)))
    }
  }

  expect_plain_answers(original, edited)
  expect_plain_answers(edited, original)
}

test "sizes at the edges of a word get the plain answers" {
  var rng = random.new(1)
  a = List.filled_by(each(1, 63, 64, 65, 127, 128, 129, 192), _ => Symbol(u8(rng.below(2))))
  b = List.filled_by(each(0, 64, 129, 192), _ => Symbol(u8(rng.below(2))))
  expect_plain_answers(a, b)
}
