// Finds the files that the command line leads to, and decides which are one file.
import fnv
import io
import ./walk

// A file, or standard input if there's no path.
pub data Source { name: Text, path: Path? }

// Which file a source is, whatever it's called, until that file is removed or replaced.
data Identity { device: Int, inode: Int }

// It has no identity if it's missing, which reading it will report. `place` is a hash of its path
// with the links resolved, which stays the same when a save gives it a new identity.
pub type Found { source: Source, identity: Identity?, place: u64?, is_regular: Bool }

fn Found.new(take source: Source, stat: io.Stat?, place: u64?) -> Found {
  Found { source, identity: stat.map(identity_of), place, is_regular: stat?.kind == :file }
}

// Returns the source itself, or if it's a folder, all the regular files below it. Links, pipes and
// devices in a folder are passed over, since reading one could repeat a file or never end.
pub fn expand(take source: Source, on_failure: fn(io.Error)) -> List<Found> {
  stat = stat_of(source)
  place = place_of(source)
  if source.path is some(path) and stat?.kind == :folder {
    prefix = if source.name.ends_with("/") { source.name } else { source.name + "/" }
    return files_below(path, prefix, place, on_failure)
  }

  [Found.new(source, stat, place)]
}

// A pipe may have no path to resolve, and a file can be read even if its whole path can't.
fn place_of(source: Source) -> u64? {
  real_path = io.real_path(try source.path) catch _ { return none }
  fnv.hash_64(real_path.trim_suffix("/"))
}

fn identity_of(stat: io.Stat) -> Identity { Identity { device: stat.device, inode: stat.inode } }

fn files_below(folder: Path, prefix: Str, place: u64?, on_failure: fn(io.Error)) -> List<Found> {
  var files = List<Found>()
  walk.each_file(folder, (below, stat) => {
    source = Source { name: prefix + below, path: walk.path_of(folder, below) }
    files.push(Found.new(source, stat, place.map(start => fnv.hash_64("/{below}", start))))
  }, on_failure)

  files.sort_by(file => file.source.name[..])
  files
}

// A source that was passed over, and the position of the one that was kept for its file.
pub data Alias { source: Source, first: Size }

// Keeps the first source for each file. With two lines in a listing, a file would look like a copy
// of itself, and so like one that's safe to delete.
pub fn without_repeats(
  take files: List<Found>,
  on_failure: fn(io.Error),
) -> (List<Source>, List<Alias>) {
  put_stdin_after_its_name(edit files)
  var sources = List<Source>(), aliases = List<Alias>()
  var by_place = Map<u64, Size>(), by_identity = Map<Identity, Size>()
  for file in take files {
    var suspects = List<Size>()
    if file.place is some(place) and by_place.get(place) is some(at) { suspects.push(at) }
    if file.identity is some(identity) and by_identity.get(identity) is some(at) {
      suspects.push(at)
    }

    if suspects.any(at => sources[at].name == file.source.name) { continue }
    first = suspects.first_where(at => is_same_file(file.source, sources[at])) catch error {
      on_failure(error)
      continue
    }

    if first is some(at) {
      aliases.push(Alias { source: file.source, first: at })
    } else {
      if file.place is some(place) { by_place[place] = sources.size }
      if file.identity is some(identity) { by_identity[identity] = sources.size }
      sources.push(file.source)
    }
  }

  (sources, aliases)
}

// Saving a file under one of its hard links parts them, and then the other has no line. So each
// alias has to be checked again once its file has been read.
pub fn Alias.check(self, sources: [Source]) {
  if not is_same_file(@source, sources[@first]) {
    fail io.Error { path: @source.name, reason: :changed }
  }
}

// Whether the two lead to one file now. Their identities when they were found can't tell, since a
// file that's saved gives up its inode number to the next. A failure names `source`.
pub fn is_same_file(source: Source, other: Source) -> Bool {
  loop {
    (before, theirs, after) = (
      identity_now(source),
      identity_now(other),
      identity_now(source),
    ) catch error {
      fail io.Error { ..error, path: source.name }
    }

    if before == after { return before is not none and before == theirs }
  }
}

fn identity_now(source: Source) -> Identity? { stat_of(source).map(identity_of) }

pub fn stat_of(source: Source) -> io.Stat? { io.stat(source.path else "/dev/stdin") }

// A name says which file a line is for, and stands for the whole of it, where standard input may be
// just its end. A pipe is listed under whichever comes first.
fn put_stdin_after_its_name(edit files: List<Found>) {
  stdin = files.find_where(file => file.source.path is none and file.is_regular) else return
  named = files.find_where(file => {
    file.source.path is not none and file.identity == files[stdin].identity
  }) else return

  if stdin < named { files.insert(named, files.remove(stdin)) }
}

// Drops each name for this file, if it's a regular one.
pub fn leave_out(edit found: List<Found>, take source: Source) {
  unwanted = Found.new(source, stat_of(source), place_of(source))
  if not unwanted.is_regular { return }
  found.retain(file => {
    is_suspect = file.identity == unwanted.identity
      or (file.place is not none and file.place == unwanted.place)
    not (is_suspect and is_same_file(unwanted.source, file.source))
  })
}
