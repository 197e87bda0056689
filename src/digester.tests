import system { FakeDisk }
import ./samples { digest_of }

with Fs, Disk, FileInfo, FileControl = FakeDisk.new()

test "each source has its own outcome, in order, however many batches they make" {
  count = each(0, 1, batch_size, batch_size + 1, 2 * batch_size + 1)
  kind = each(Kind.all)
  contents: [Str] = ["one", "two", "three"]
  for at, word in contents { Fs.files["{at}"] = copy word.bytes }

  // Two sources in five are missing.
  sources = List.filled_by(count, at => Source { name: "source {at}", path: "./{at % 5}" })
  var outcomes = List<Entry?>()
  digest_each(sources, kind, outcome => outcomes.push(match outcome {
    :digested(entry) => entry
    :failed(_) => none
  }))

  expect outcomes == List.filled_by(count, at => {
    contents.get(at % 5).map(word => Entry { name: "source {at}", digest: digest_of(word), kind })
  })
}
