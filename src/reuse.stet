// Finds deleted text that came back elsewhere, and what changed in it. This only reads the edit
// list, and only the marked-up copy uses its answer.
import ./compare { within }
import ./edits { Edit }
import ./gap { Gap }
import ./prose { Span }
import ./ties

const min_piece_words = 8

// A deleted piece and an inserted one, each as a draft of its own. `list` turns one into the other.
pub type Pair {
  pub readonly place: Gap,  // where the pieces are in the drafts that they came from
  pub readonly first: List<u8>,
  pub readonly second: List<u8>,
  pub readonly list: List<Edit>,
}

pub type Reuse {
  pub readonly pairs: List<Pair> = [],  // in the second draft's order
  departures: List<Gap> = [],           // their places, in the first draft's order
}

pub fn Reuse.empty() -> Reuse { Reuse {} }

// `list` has to turn `first` into `second`.
pub fn find(first: [u8], list: [Edit], second: [u8]) -> Reuse {
  (deleted, inserted) = pieces(first, list, second)
  var pairs = List<Pair>()
  for found in ties.matches(first, deleted, second, inserted) {
    place = Gap { first: deleted[found.deleted], second: inserted[found.inserted] }
    pair = Pair.of(first, place, second)
    if pair.keeps_half() { pairs.push(pair) }
  }

  departures = pairs.map(pair => pair.place).sorted_by(place => place.first.start)
  Reuse { pairs, departures }
}

// Takes some bytes of the first draft, and returns the places of the pairs that left from there.
pub fn Reuse.departures_in(self, span: Span) -> [Gap] {
  within(span, @departures, place => place.first.start)
}

// Takes some bytes of the second draft.
pub fn Reuse.arrivals_in(self, span: Span) -> [Pair] {
  within(span, @pairs, pair => pair.place.second.start)
}

// Returns the deleted pieces and the inserted ones.
fn pieces(first: [u8], list: [Edit], second: [u8]) -> (List<Span>, List<Span>) {
  var deleted = List<Span>(), inserted = List<Span>(), first_at: Size = 0, second_at: Size = 0
  for step in list {
    (first_end, second_end) = (first_at + step.read_size(), second_at + step.written_size())
    if step is :delete(_) {
      add_pieces(first, Span { start: first_at, end: first_end }, edit deleted)
    } else if step is :insert(_) {
      add_pieces(second, Span { start: second_at, end: second_end }, edit inserted)
    }

    (first_at, second_at) = (first_end, second_end)
  }

  (deleted, inserted)
}

fn add_pieces(draft: [u8], changed: Span, edit found: List<Span>) {
  // Most changes are too short to have one.
  if changed.size() < min_piece_words { return }

  var parts = List<Span>()
  prose.add_paragraphs(draft, changed, edit parts)
  for part in parts {
    if prose.count_words(part.of(draft)) >= min_piece_words { found.push(part) }
  }
}

fn Pair.of(first: [u8], place: Gap, second: [u8]) -> Pair {
  (ours, theirs) = (as_draft(place.first.of(first)), as_draft(place.second.of(second)))
  list = compare.compare(ours, theirs) catch _ { panic("nothing is left out of a piece") }
  Pair { place, first: ours, second: theirs, list }
}

// A piece's first word may start with U+FEFF, which mustn't be taken for a byte-order mark. So each
// piece gets a real one.
fn as_draft(piece: [u8]) -> List<u8> { concat(["\u{feff}", piece]) }

// Returns true if at least half of the words of each piece stay.
fn Pair.keeps_half(self) -> Bool {
  var deleted = 0, inserted = 0
  for step in @list {
    if step is :delete(text) { deleted += prose.count_words(text) }
    if step is :insert(text) { inserted += prose.count_words(text) }
  }

  staying = prose.count_words(prose.body(@first).of(@first)) - deleted
  staying >= max(deleted, inserted)
}
