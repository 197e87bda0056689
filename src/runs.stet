// A run is five symbols in a row. Unrelated files hardly ever share one, and relatives share many.
part proofs/runs

import ./digest { Signature, Symbol, symbol_bits }

pub const run_length = 5
pub const run_bits = run_length * symbol_bits

pub type Run = u32 where it < 1 << run_bits

// Returns the run that starts at each position, so there may be repeats.
pub fn runs_of(signature: Signature) -> List<Run> {
  claim result.size == run_count(signature)
  claim every at in 0..result.size { result[at] == run_at(signature, at) }

  var runs = List<Run>(), run: Run = 0
  runs.reserve(signature.size)
  for at, symbol in signature {
    invariant run == run_at(signature, at - run_length)
    invariant runs.size == max(at - run_length + 1, 0)

    spec earlier = run
    run = ((run <<% symbol_bits) | symbol) & ((1 << run_bits) - 1)
    prove run == earlier % (1 << 24) * 64 + symbol
    if at >= run_length - 1 { runs.push(run) }
  }

  runs
}

pub spec fn run_count(signature: [Symbol]) -> Int { max(signature.size - run_length + 1, 0) }

// The five symbols from here on, as the digits of one number.
pub spec fn run_at(signature: [Symbol], at: Int) -> Run {
  digits = range_list(at, at + run_length).map(each => Int(signature.get(each) else 0))
  u32((((digits[0] * 64 + digits[1]) * 64 + digits[2]) * 64 + digits[3]) * 64 + digits[4])
}

pub fn count_repeats(signature: Signature) -> Size {
  claim result == repeats_in(signature)

  // On so few runs, sorting is quicker than a Set.
  var runs = runs_of(signature)
  count = runs.size
  runs.sort()
  runs.dedup()
  proof the_rest_are_repeats(signature, runs)
  count - runs.size
}

// A repeat is a run that came earlier in the signature.
pub spec fn repeats_in(signature: [Symbol]) -> Int {
  opaque

  claim 0 <= result <= run_count(signature)

  range_list(0, run_count(signature)).count(at => is_repeat(signature, at))
}

spec fn is_repeat(signature: [Symbol], at: Int) -> Bool {
  any earlier in 0..at { run_at(signature, earlier) == run_at(signature, at) }
}

pub spec fn has_run(signature: [Symbol], run: Run) -> Bool {
  any at in 0..run_count(signature) { run_at(signature, at) == run }
}

pub spec fn share_a_run(a: [Symbol], b: [Symbol]) -> Bool {
  any at in 0..run_count(a) { has_run(b, run_at(a, at)) }
}

pub proof fn runs_are_equal_as_their_symbols_are(a: [Symbol], i: Size, b: [Symbol], j: Size) {
  require i < run_count(a), j < run_count(b)
  claim (run_at(a, i) == run_at(b, j)) == (a[i..i + 5] == b[j..j + 5])
}

expect runs_of([1, 2, 3, 4]).is_empty()
expect runs_of([63, 0, 0, 0, 1, 2]) == [(63 << 24) + 1, 66]
