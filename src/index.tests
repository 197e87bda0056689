import random
import ./digest { Digest, Symbol }

// It uses just the lowest and highest symbols, so that runs are often shared.
fn random_signature(edit rng: random.Rng) -> Signature {
  List.filled_by(rng.below(16), _ => Symbol(if rng.chance(0.5) { 0 } else { 63 }))
}

type FileCount = Int where 0 <= it <= 60

test "a lookup finds just the files that have each run" (seed: Int, count: FileCount) {
  var rng = random.new(seed)
  signatures = List.filled_by(count, _ => random_signature(edit rng))
  entries = signatures.map(finest => Entry {
    name: "file",
    digest: Digest { size: 0, level: 4, signatures: [finest, [], [], []] },
  })

  index = Index.new(entries, List.filled_by(count, file => u32(file)))

  wanted = random_signature(edit rng)
  files = Span { start: rng.below(count + 1), end: rng.below(count + 1) }

  var expected = List<Int>()
  for at in 0..wanted.size - 4 {
    for file in files.start..files.end {
      for from in 0..signatures[file].size - 4 {
        if signatures[file][from..from + 5] == wanted[at..at + 5] { expected.push(file) }
      }
    }
  }

  found = index.lookup(wanted, files).flat_map(span => copy index.postings[span.start..span.end])
  expect found.map(posting => Int(posting.file)) == expected
}
