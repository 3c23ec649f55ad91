// A draft that's read a piece at a time, so that a long one never has to be in memory.
import io
import tasks
import ./prose { Span }

// A shorter file is read whole, and so is one in /proc or /sys, whose size is wrong.
const min_open_size = 1 << 20

const search_size = 1 << 17

pub type Input = in_memory(List<u8>) | in_file(io.File, SizedStat)

pub type SizedStat = io.Stat where 0 <= it.size <= Size.max_items()

pub fn Input.of(text: [u8]) -> Input { :in_memory(copy text) }

// Returns false for a pipe, which can only be read once, and in order.
fn is_long_file(path: Path) -> Bool {
  stat = io.stat(path) catch _ { return false }  // Reading the file will say what's wrong.
  stat is some(found) and found.kind is :file and found.size >= min_open_size
}

pub fn open(path: Path) -> Input {
  if not is_long_file(path) { return :in_memory(io.read(path)) }
  open_file(path)
}

pub fn open_pair(first: Path, second: Path) -> (Input, Input) {
  // Two readers of one pipe would each get only a part of its text.
  if not is_long_file(first) and io.is_same_file(first, second) {
    text = io.read(first)
    return (Input.of(text), Input.of(text))
  }

  // Drafts that are read whole are read side by side, since one writer may be filling two pipes.
  // That takes tasks, as there may be only one core.
  var texts: List<List<u8>?> =
    tasks.map([first, second], path => if is_long_file(path) { none } else { some(io.read(path)) })
  (keep_or_open(texts[0].take(), first), keep_or_open(texts[1].take(), second))
}

fn keep_or_open(take text: List<u8>?, path: Path) -> Input {
  :in_memory(text else return open_file(path))
}

fn open_file(path: Path) -> Input {
  file = io.open(path)
  stat = SizedStat.of(file.stat()) else fail file.error(:too_large)
  :in_file(file, stat)
}

// Reads an open file into memory, trying again until it holds still.
pub fn Input.load(edit self) {
  if self is :in_file(file, _) { self = :in_memory(file.read_all()) }
}

pub fn Input.size(self) -> Size {
  match self {
    :in_memory(text) => text.size
    :in_file(_, stat) => stat.size
  }
}

// The draft has these contents. For an open file, that means that every read has agreed with them.
pub spec fn Input.holds(self, contents: [u8]) -> Bool {
  match self {
    :in_memory(text) => text == contents
    :in_file(file, stat) => stat.size == contents.size and io.holds(file.name, contents)
  }
}

pub fn Input.read(self, span: Span) -> List<u8> {
  require span.end <= @size()
  claim if succeeds { result.size == span.end - span.start }
  claim every contents: List<u8> {
    if succeeds and @holds(contents) { result == contents[span.start..span.end] }
  }

  claim if self is :in_memory(_) { succeeds }

  match self {
    :in_memory(text) => copy span.of(text)
    :in_file(file, _) => file.read_exact(span.start, span.size()) else fail @changed_error()
  }
}

// Like `read`, but uses a list's memory again.
pub fn Input.read_over(self, span: Span, edit piece: List<u8>) {
  require span.end <= @size()
  claim every contents: List<u8> {
    if succeeds and @holds(contents) { piece == contents[span.start..span.end] }
  }

  piece.truncate(span.size())
  piece.grow_to(span.size(), 0)
  match self {
    :in_memory(text) => piece.copy_from(span.of(text))
    :in_file(file, _) => if file.read_at(span.start, edit piece) < piece.size {
      fail @changed_error()
    }
  }
}

// Returns where a part of the draft first has a probe.
pub fn Input.find(self, probe: [u8], part: Span) -> Size? {
  for start in part.start..part.end by search_size {
    piece = @read(Span { start, end: min(start + search_size + probe.size, part.end) })
    if piece.find_bytes(probe) is some(at) { return start + at }
  }

  none
}

// Fails if the pieces that have been read may come from different versions of the file.
pub fn Input.fail_if_changed(self) {
  if self is :in_file(file, stat) and file.stat() != stat { fail @changed_error() }
}

fn Input.changed_error(self) -> io.Error {
  :in_file(file, _) = self else panic("a draft in memory can't change")
  file.error(:changed)
}
