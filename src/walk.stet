// Finds the regular files below a folder that someone may be working in. The library's walks pass
// over a folder that's renamed before its turn, and say nothing.
import io

// A folder as it was when it was listed. `below` is its path from the top, where it's empty.
data Listed { below: Text, stat: io.Stat?, names: List<Text> }

// Passes on each file's path below `top`, in no set order. A name that has gone since it was listed
// is passed on with no Stat, since it may have been a file.
pub fn each_file(top: Path, on_file: fn(Str, io.Stat?), on_failure: fn(io.Error)) {
  // What was renamed meanwhile may have been missed under both its names, so a folder that has
  // changed is searched again. That's done just once, as a busy folder may never stand still.
  for folder in search(top, "", Set(), on_file, on_failure) {
    stat = io.stat(path_of(top, folder.below)) catch error {
      on_failure(error)
      continue
    }

    if stat is not none and stat != folder.stat {
      _ = search(top, folder.below, Set.of(folder.names), on_file, on_failure)
    }
  }
}

// Searches `start` and the folders below it, but for the names in `start` that are `known`.
fn search(
  top: Path,
  start: Str,
  known: Set<Text>,
  on_file: fn(Str, io.Stat?),
  on_failure: fn(io.Error),
) -> List<Listed> {
  var listed = List<Listed>(), waiting: List<Text> = [start]
  while waiting.pop() is some(below) {
    var subfolders = List<Text>()
    (folder, stat, names) = open_and_list(path_of(top, below)) catch error {
      on_failure(error)
      continue
    }

    for name in names {
      if below == start and known.has(name) { continue }
      entry = folder.stat(name) catch error {
        on_failure(error)
        continue
      }

      path = if below.is_empty() { name } else { "{below}/{name}" }
      match entry?.kind {
        some(:folder) => subfolders.push(path)
        some(:file) | none => on_file(path, entry)
        else => {}
      }
    }

    waiting.append(subfolders.reversed())
    listed.push(Listed { below, stat, names })
  }

  listed
}

// The Stat comes first, so that any change to the names will show in the next one.
fn open_and_list(path: Path) -> (io.Folder, io.Stat?, List<Text>) {
  folder = io.Folder.open_to_read(path)
  stat = folder.stat()
  names = folder.list_names()
  (folder, stat, names)
}

pub fn path_of(top: Path, below: Str) -> Path {
  if below.is_empty() { return top }
  top.inside(below) else panic("a folder's names are inside it")
}
