part of runs

// Given each of a signature's runs just once, the number left over is the number of repeats.
proof fn the_rest_are_repeats(signature: [Symbol], different: [Run]) {
  require are_runs_before(different, signature, run_count(signature))
  claim repeats_in(signature) == run_count(signature) - different.size

  spec firsts = first_runs(signature, run_count(signature))
  pigeonhole(firsts, run => run, different)
  pigeonhole(different, run => run, firsts)
}

// The runs before `end` that aren't repeats.
spec fn first_runs(signature: [Symbol], end: Int) -> [Run] {
  require end >= 0
  claim are_runs_before(result, signature, end)
  claim result.size == end - range_list(0, end).count(at => is_repeat(signature, at))

  if end == 0 { return [] }
  first_runs(signature, end - 1)
    + if is_repeat(signature, end - 1) { [] } else { [run_at(signature, end - 1)] }
}

// The list has each run that starts before `end` just once, and nothing else.
spec fn are_runs_before(list: [Run], signature: [Symbol], end: Int) -> Bool {
  list.all_distinct(run => run)
    and (every at in 0..end { list.has(run_at(signature, at)) })
    and every run in list {
      any at in 0..end { run_at(signature, at) == run }
    }
}
