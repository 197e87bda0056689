// The text that the commands print.
import ./judge
import ./listing { Entry }

// Passes on a line for each pair. No name has a tab in it, so tabs divide the fields.
pub fn each_comparison<E>(entries: [Entry], print: fn([u8]) fails E) {
  for at, a in entries {
    for b in entries[at + 1..] {
      verdict = match judge.compare(a.digest, b.digest) {
        :similar(percent) => "{percent}%"
        :incomparable => "incomparable"
        :unjudged => "too short or repetitive"
      }

      print("{verdict}\t{a.name}\t{b.name}\n")
    }
  }
}
