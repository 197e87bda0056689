// Reads files and digests them, on all cores.
import cores
import io
import system
import ./digest { Digest }
import ./source { Source }
import ./hasher { Hasher, is_digest_of }
import ./listing { Entry, Kind }
import ./text { Extractor }

// A batch is printed before the next is begun, so that a long run shows its results as it goes.
const batch_size = 4096

pub type Outcome = digested(Entry) | failed(io.Error)

// Passes on one outcome for each source, in order.
pub fn digest_each<E>(sources: [Source], kind: Kind, handle: fn(Outcome) fails E) {
  claim if succeeds { pass_on.calls.size == sources.size }

  for start in 0..sources.size by batch_size {
    batch = sources[start..].first_items(batch_size)
    for outcome in cores.map(batch, source => digest_source(source, kind)) {
      pass_on(outcome, handle)
    }
  }
}

// A claim can count the calls of a function, but not those of a parameter.
fn pass_on<E>(outcome: Outcome, handle: fn(Outcome) fails E) { handle(outcome) }

fn digest_source(source: Source, kind: Kind) -> Outcome {
  // A file gets a digest exactly when it's been opened and read to its end.
  claim (result is :digested(_)) == (read_digest returned _)
  claim if result is :digested(entry) {
    any read_digest(_, _) returned digest { entry.digest == digest and entry.kind == kind }
  }

  claim never uses files except [files.read]
  claim every contents: List<u8> {
    if result is :digested(entry)
        and source.path is some(path)
        and io.holds(path.display(), contents) {
      is_digest_of(entry.digest, hashed_part(contents, kind))
    }
  }

  digest = read_digest(io.reader_or_stdin(source.path), kind) catch error { return :failed(error) }
  :digested(Entry { name: listing.escape_name(system.raw_name_bytes(source.name)), digest, kind })
}

spec fn hashed_part(contents: [u8], kind: Kind) -> [u8] {
  match kind {
    :bytes => contents
    :text => text.text_of(contents)
  }
}

fn read_digest(take reader: io.Reader, kind: Kind) -> Digest {
  proved require reader.position() == 0 and reader.end == system.no_limit

  // It's the digest of all the bytes or all the text, however the reads divide them.
  claim every contents: List<u8> {
    if succeeds and io.holds(old reader.name, contents) {
      is_digest_of(result, hashed_part(contents, kind))
    }
  }

  claim if succeeds { io.Reader.fill never failed }

  var hasher = Hasher.new(), extractor = Extractor.new()
  while reader.fill(1) > 0 {
    invariant every contents: List<u8> {
      if io.holds(reader.name, contents) {
        reader.position() <= contents.size
          and contents[..reader.position()] == match kind {
            :bytes => hasher.contents
            :text => extractor.decoder.contents
          }
      }
    }

    invariant if kind is :text { hasher.contents == extractor.text() }

    match kind {
      :bytes => hasher.add(reader.buffered())
      :text => hasher.add(extractor.add(reader.buffered()))
    }

    reader.skip(reader.buffered().size)
  }

  if kind is :text { hasher.add(extractor.finish()) }
  hasher.digest()
}
