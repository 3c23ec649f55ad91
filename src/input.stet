// A draft that's read a piece at a time, so that a long one never has to be in memory.
import io
import ./prose { Span }

// A shorter file is read whole, and so is one in /proc or /sys, whose size is wrong.
const min_open_size = 1 << 20

pub type Input = in_memory(List<u8>) | in_file(io.File, io.Stat)

pub fn Input.of(text: [u8]) -> Input { :in_memory(copy text) }

// Returns false for a pipe, which can only be read once, and in order.
pub fn is_long_file(path: Path) -> Bool {
  stat = io.stat(path) catch _ { return false }  // Reading the file will say what's wrong.
  stat is some(found) and found.kind is :file and found.size >= min_open_size
}

pub fn open(path: Path) -> Input {
  if not is_long_file(path) { return :in_memory(io.read(path)) }
  file = io.open(path)
  stat = file.stat()
  :in_file(file, stat)
}

pub fn Input.size(self) -> Size {
  match self {
    :in_memory(text) => text.size
    :in_file(_, stat) => stat.size
  }
}

pub fn Input.read(self, span: Span) -> List<u8> {
  require span.end <= @size()

  match self {
    :in_memory(text) => copy span.of(text)
    :in_file(file, _) => file.read_exact(span.start, span.size()) else fail @changed_error()
  }
}

// Fails if the pieces that have been read may come from different versions of the file.
pub fn Input.fail_if_changed(self) {
  if self is :in_file(file, stat) and file.stat() != stat { fail @changed_error() }
}

pub fn Input.changed_error(self) -> io.Error {
  :in_file(file, _) = self else panic("a draft in memory can't change")
  file.error(:changed)
}
