// A run is five symbols in a row. Unrelated files hardly ever share one, and relatives share many.
import ./digest { Signature, symbol_bits }

pub const run_length = 5
pub const run_bits = run_length * symbol_bits

pub type Run = u32 where it < 1 << run_bits

// Returns the run that starts at each position, so there may be repeats.
pub fn runs_of(signature: Signature) -> List<Run> {
  var runs = List<Run>(), run: Run = 0
  runs.reserve(signature.size)
  for at, symbol in signature {
    run = ((run <<% symbol_bits) | symbol) & ((1 << run_bits) - 1)
    if at >= run_length - 1 { runs.push(run) }
  }

  runs
}

expect runs_of([1, 2, 3, 4]).is_empty()
expect runs_of([63, 0, 0, 0, 1, 2]) == [(63 << 24) + 1, 66]
