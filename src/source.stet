// What's to be read, and how to tell whether two names lead to one file.
import io

// A file, or standard input if there's no path.
pub data Source { name: Text, path: Path? }

// Which file a source is, whatever it's called, until that file is removed or replaced.
pub data Identity { device: Int, inode: Int }

pub fn Identity.new(stat: io.Stat) -> Identity {
  Identity { device: stat.device, inode: stat.inode }
}

pub fn Source.stat(self) -> io.Stat? { io.stat(@path else "/dev/stdin") }

// Whether the two lead to one file now. Their identities when they were found can't tell, since a
// file that's saved gives up its inode number to the next. A failure names this source.
pub fn Source.is_same_file(self, other: Source) -> Bool {
  loop {
    (before, theirs, after) = (@identity(), other.identity(), @identity()) catch error {
      fail io.Error { ..error, path: @name }
    }

    if before == after { return before is not none and before == theirs }
  }
}

fn Source.identity(self) -> Identity? { @stat().map(Identity.new) }
