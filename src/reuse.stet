// Finds deleted text that came back elsewhere, and what changed in it. This only reads the edit
// list, and only the marked-up copy uses its answer.
import parallel
import ./boundaries { units_from }
import ./compare
import ./edits { Edit }
import ./gap { Gap }
import ./ordered { within }
import ./prose { Grain, Span }
import ./steps
import ./ties

const min_piece_words = 8

// A deleted piece and an inserted one, each as a draft of its own. `list` turns one into the other.
pub type Pair {
  pub readonly place: Gap,  // where the pieces are in the drafts that they came from
  pub readonly first: List<u8>,
  pub readonly second: List<u8>,
  pub readonly list: List<Edit>,
}
  // Rule 13 of NOTES.md: the list passes over all of the old piece, and writes just the new one. It
  // only keeps, deletes and inserts, and never splits a word.
  claim edits.keeps_the_rules(@first, @list, @second)
  claim every step in @list { step is :keep(_) | :delete(_) | :insert(_) }

pub type Reuse {
  pub readonly pairs: List<Pair> = [],  // in the second draft's order
  departures: List<Gap> = [],           // their places, in the first draft's order
}
  // Rule 14: no text is in two pairs, and both of a pair's marks go by the same place.
  claim every j in 0..@pairs.size {
    every i in 0..j { are_apart(@pairs[i].place, @pairs[j].place) }
  }
  claim is_permutation(@departures, @pairs.map(pair => pair.place))

pub fn Reuse.empty() -> Reuse { Reuse {} }

// `list` has to turn `first` into `second`.
pub fn find(first: [u8], list: [Edit], second: [u8]) -> Reuse {
  claim every pair in result.pairs { pair.is_from(first, second) }

  (deleted, inserted) = pieces(first, list, second)
  var pairs = List<Pair>()
  matches = ties.matches(first, deleted, second, inserted)
  for done, found in matches {
    invariant every pair in pairs {
      every later in matches[done..] {
        are_apart(pair.place, Gap {
          first: deleted[later.deleted],
          second: inserted[later.inserted],
        })
      }
    }

    place = Gap { first: deleted[found.deleted], second: inserted[found.inserted] }
    pair = Pair.of(first, place, second)
    if pair.keeps_half() { pairs.push(pair) }
  }

  departures = pairs.map(pair => pair.place).sorted_by(place => place.first.start)
  Reuse { pairs, departures }
}

// The same for a list that does so in lower case. The pairs then have their text in lower case too.
pub fn find_in_any_case(first: [u8], list: [Edit], second: [u8]) -> Reuse {
  (ours, theirs) = parallel.both_complete(() => first.lower_ascii(), () => second.lower_ascii())
  find(ours, list, theirs)
}

// Takes some bytes of the first draft, and returns the places of the pairs that left from there.
pub fn Reuse.departures_in(self, span: Span) -> [Gap] {
  within(span, @departures, place => place.first.start)
}

// Takes some bytes of the second draft.
pub fn Reuse.arrivals_in(self, span: Span) -> [Pair] {
  within(span, @pairs, pair => pair.place.second.start)
}

// Returns the deleted pieces and the inserted ones.
fn pieces(first: [u8], list: [Edit], second: [u8]) -> (List<Span>, List<Span>) {
  claim are_in_order(result.0) and are_in_order(result.1)

  var deleted = List<Span>(), inserted = List<Span>()
  for (step, place) in steps.of(list) {
    if step is :delete(_) { add_pieces(first, place.first, edit deleted) }
    if step is :insert(_) { add_pieces(second, place.second, edit inserted) }
  }

  (deleted, inserted)
}

fn add_pieces(draft: [u8], changed: Span, edit found: List<Span>) {
  proved require are_in_order(found) and every piece in found { piece.end <= changed.start }
  claim are_in_order(found) and every piece in found { piece.end <= changed.end }

  // Most changes are too short to have one.
  if changed.size() < min_piece_words { return }

  var parts = List<Span>()
  prose.add_paragraphs(draft, changed, edit parts)
  proof units_are_in_order(:paragraph, draft[..changed.end], changed.start)
  for part in parts {
    if prose.count_words(part.of(draft)) >= min_piece_words { found.push(part) }
  }
}

fn Pair.of(first: [u8], place: Gap, second: [u8]) -> Pair {
  claim result.place == place and result.is_from(first, second)

  (ours, theirs) = (as_draft(place.first.of(first)), as_draft(place.second.of(second)))
  list = compare.compare(ours, theirs) catch _ { panic("nothing is left out of a piece") }
  if list.any(step => step is :cut(_) | :paste(_)) { panic("a piece has no paragraphs to move") }
  Pair { place, first: ours, second: theirs, list }
}

// A piece's first word may start with U+FEFF, which mustn't be taken for a byte-order mark. So each
// piece gets a real one.
fn as_draft(piece: [u8]) -> List<u8> { concat(["\u{feff}", piece]) }

// Takes some bytes of a pair's own drafts, and returns where the drafts that it came from have
// them.
pub fn Pair.in_drafts(self, part: Gap) -> Gap {
  Gap {
    first: moved_by(part.first, @place.first.end - @first.size),
    second: moved_by(part.second, @place.second.end - @second.size),
  }
}

fn moved_by(span: Span, shift: Int) -> Span {
  Span { start: span.start + shift, end: span.end + shift }
}

// Returns true if at least half of the words of each piece stay.
fn Pair.keeps_half(self) -> Bool {
  var deleted = 0, inserted = 0
  for step in @list {
    if step is :delete(text) { deleted += prose.count_words(text) }
    if step is :insert(text) { inserted += prose.count_words(text) }
  }

  staying = prose.count_words(prose.body(@first).of(@first)) - deleted
  staying >= max(deleted, inserted)
}

// After its byte-order mark, each of a pair's drafts is the text at its place in these.
pub spec fn Pair.is_from(self, first: [u8], second: [u8]) -> Bool {
  is_copy_of(@first, first, @place.first) and is_copy_of(@second, second, @place.second)
}

spec fn is_copy_of(piece: [u8], draft: [u8], span: Span) -> Bool {
  span.end <= draft.size and piece == [0xef, 0xbb, 0xbf] + draft[span.start..span.end]
}

// The places share no text in either draft, and come in this order in the second.
spec fn are_apart(one: Gap, other: Gap) -> Bool {
  (one.first.end <= other.first.start or other.first.end <= one.first.start)
    and one.second.end <= other.second.start
}

spec fn are_in_order(spans: [Span]) -> Bool {
  every j in 0..spans.size {
    every i in 0..j { spans[i].end <= spans[j].start }
  }
}

proof fn units_are_in_order(grain: Grain, text: [u8], from: Int) {
  require 0 <= from <= text.size <= Size.largest()
  decreases text.size - from
  claim are_in_order(units_from(grain, text, from))
  claim every unit in units_from(grain, text, from) { from <= unit.start and unit.end <= text.size }

  start = boundaries.spaces_end(text, from)
  if start < text.size {
    units_are_in_order(grain, text, boundaries.unit_end(grain, text, start))
  }
}
