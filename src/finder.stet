// Finds the files that a path leads to.
import fnv
import io
import ./source { Identity, Source }
import ./walk

// It has no identity if it's missing, which reading it will report. `place` is a hash of its path
// with the links resolved, which stays the same when a save gives it a new identity.
pub data Found { source: Source, identity: Identity?, place: u64?, is_regular: Bool }

fn Found.new(take source: Source, stat: io.Stat?, place: u64?) -> Found {
  Found { source, identity: stat.map(Identity.new), place, is_regular: stat?.kind == :file }
}

// Returns the source itself, even if it's a folder.
pub fn examine(take source: Source) -> Found { Found.new(source, source.stat(), place_of(source)) }

// Returns each file that the sources lead to, and passes on the error for what can't be examined.
pub fn find(named: [Source], on_failure: fn(io.Error)) -> List<Found> {
  var found = List<Found>()
  for source in named {
    expanded = expand(source, on_failure) catch error {
      on_failure(error)
      continue
    }

    found.append(expanded)
  }

  found
}

// Returns the source itself, or if it's a folder, all the regular files below it. Links, pipes and
// devices in a folder are passed over, since reading one could repeat a file or never end.
fn expand(take source: Source, on_failure: fn(io.Error)) -> List<Found> {
  stat = source.stat()
  place = place_of(source)
  if source.path is some(path) and stat?.kind == :folder {
    prefix = if source.name.ends_with("/") { source.name } else { source.name + "/" }
    return files_below(path, prefix, place, on_failure)
  }

  [Found.new(source, stat, place)]
}

fn files_below(folder: Path, prefix: Str, place: u64?, on_failure: fn(io.Error)) -> List<Found> {
  var files = List<Found>()
  walk.each_file(folder, (below, stat) => {
    source = Source { name: prefix + below, path: walk.path_of(folder, below) }
    files.push(Found.new(source, stat, place.map(top => place_below(top, below))))
  }, on_failure)

  files.sort_by(file => file.source.name[..])
  files
}

// A pipe may have no path to resolve, and a file can be read even if its whole path can't. Only the
// root's real path ends in a slash, which `place_below` would double.
fn place_of(source: Source) -> u64? {
  real_path = io.real_path(try source.path) catch _ { return none }
  fnv.hash_64(real_path.trim_suffix("/"))
}

// Returns what `place_of` would for a file below a folder, without asking the disk. The walk
// follows no link, so the file's real path is the folder's, a slash and `below`. And FNV takes one
// byte at a time and has no last step, so continuing a hash is the same as hashing the joined text.
fn place_below(folder: u64, below: Str) -> u64 { fnv.hash_64("/{below}", earlier: folder) }
