// A report's bytes, which may be read in any order and more than once.

import io

// A file that's smaller than this is read at once, as a pipe has to be.
const large_file_size = 1 << 20

// A file is read as far as the size that it had when it was opened.
pub type Source = memory(List<u8>) | file(io.File, Size)

pub data Unreadable { reason: io.Error }

// Opens standard input if there's no path.
pub fn open(path: Path?) -> Source {
  (if path is some(named) { open_file(named) } else { open_stdin() }) catch e {
    fail Unreadable { reason: e }
  }
}

fn open_file(path: Path) -> Source {
  reader = io.reader(path)
  if (reader.size() else 0) < large_file_size { return :memory(reader.read_all()) }
  from_file(io.open(path))
}

fn open_stdin() -> Source {
  from_file(io.open_stdin() else return :memory(io.stdin().read_all()))
}

fn from_file(take file: io.File) -> Source {
  size = file.size()
  if size < large_file_size { :memory(file.read_all()) } else { :file(file, size) }
}

pub fn Source.size(self) -> Size {
  match self {
    :memory(bytes) => bytes.size
    :file(_, size) => size
  }
}

// Returns fewer bytes than were asked for only at the end.
pub fn Source.read(self, at: Size, max_bytes: Size) -> List<u8> {
  count = min(max_bytes, @size() - at)
  match self {
    :memory(bytes) => copy bytes[at..at + count]
    :file(file, _) => {
      bytes = file.read_exact(at, count) catch e { fail Unreadable { reason: e } }
      bytes else fail Unreadable { reason: file.error(:changed) }
    }
  }
}
