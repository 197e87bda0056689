// Keeps one name for each file. With two lines in a listing, a file would look like a copy of
// itself, and so like one that's safe to delete.
import io
import ./finder { Found }
import ./source { Identity, Source }

// A source that was passed over, and the position of the one that was kept for its file.
pub data Alias { source: Source, first: Size }

// Two names may be one file if they had the same place or the same identity when they were found.
// This finds such names among those that were added, so that the disk needn't be asked about every
// pair. But only `is_same_file` gives a reason to drop one.
type Suspects { by_place: Map<u64, Size> = Map(), by_identity: Map<Identity, Size> = Map() }

fn Suspects.add(edit self, file: Found, at: Size) {
  if file.place is some(place) { @by_place[place] = at }
  if file.identity is some(identity) { @by_identity[identity] = at }
}

// Returns the positions of the names that may be this file.
fn Suspects.like(self, file: Found) -> List<Size> {
  var positions = List<Size>()
  if file.place is some(place) and @by_place.get(place) is some(at) { positions.push(at) }
  if file.identity is some(identity) and @by_identity.get(identity) is some(at) {
    positions.push(at)
  }

  positions
}

fn Suspects.just(file: Found) -> Suspects {
  var suspects = Suspects {}
  suspects.add(file, 0)
  suspects
}

fn Suspects.may_be(self, file: Found) -> Bool { not @like(file).is_empty() }

// Returns the first source for each file, and the aliases that were passed over.
pub fn one_name_each(
  take files: List<Found>,
  on_failure: fn(io.Error),
) -> (List<Source>, List<Alias>) {
  put_stdin_after_its_name(edit files)
  var sources = List<Source>(), aliases = List<Alias>(), kept = Suspects {}
  for file in take files {
    suspects = kept.like(file)
    if suspects.any(at => sources[at].name == file.source.name) { continue }
    first = suspects.first_where(at => file.source.is_same_file(sources[at])) catch error {
      on_failure(error)
      continue
    }

    if first is some(at) {
      aliases.push(Alias { source: file.source, first: at })
    } else {
      kept.add(file, sources.size)
      sources.push(file.source)
    }
  }

  (sources, aliases)
}

// A name says which file a line is for, and stands for the whole of it, where standard input may be
// just its end. A pipe is listed under whichever comes first.
fn put_stdin_after_its_name(edit files: List<Found>) {
  stdin = files.find_where(file => file.source.path is none and file.is_regular) else return
  input = Suspects.just(files[stdin])
  named = files.find_where(file => file.source.path is not none and input.may_be(file)) else return
  if stdin < named { files.insert(named, files.remove(stdin)) }
}

// Saving a file under one of its hard links parts them, and then the other has no line. So each
// alias has to be checked again once its file has been read.
pub fn Alias.check(self, sources: [Source]) {
  if not @source.is_same_file(sources[@first]) {
    fail io.Error { path: @source.name, reason: :changed }
  }
}

// Drops each name for this file, if it's a regular one.
pub fn leave_out(edit files: List<Found>, take source: Source) {
  unwanted = finder.examine(source)
  if not unwanted.is_regular { return }
  suspect = Suspects.just(unwanted)
  files.retain(file => not (suspect.may_be(file) and unwanted.source.is_same_file(file.source)))
}
