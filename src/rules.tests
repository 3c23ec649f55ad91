// The rules of NOTES.md that can be judged from an edit list alone. This calls none of the
// program's code, and none of the plain comparison's matching.
import ./edits { Edit }
import ./plain_prose
import ./prose { Span }

// What a list does with the bytes of one draft.
data Side {
  draft: [u8],
  edges: List<Int> = [],  // where each edit ends
  kept: List<Span> = [],
  changed: List<Span> = [],  // deleted or inserted
  moved: List<Span> = [],
}

// Takes the drafts with their own letters, even if the list ignores case.
pub fn check(first: [u8], list: [Edit], second: [u8]) {
  var ours = Side { draft: first }, theirs = Side { draft: second }, sources = List<Span>()
  for step in list {
    match step {
      :keep(size) => {
        ours.kept.push(ours.advance(size))
        theirs.kept.push(theirs.advance(size))
      }
      :delete(text) => ours.changed.push(ours.advance(text.size))
      :insert(text) => theirs.changed.push(theirs.advance(text.size))
      :cut(size) => ours.moved.push(ours.advance(size))
      :paste(source) => {
        theirs.moved.push(theirs.advance(source.end - source.start))
        sources.push(source)
      }
    }
  }

  for (side, other) in [(ours, theirs), (theirs, ours)] {
    check_words_are_whole(side)
    check_lone_paragraphs_are_unchanged(side, other)
  }

  check_moves_are_identical_paragraphs(ours, sources, theirs)
  check_no_word_replaces_itself(first, list, second)
  check_moves_pass_something(ours, sources, theirs)
  check_copies_are_paired(ours, theirs)
}

// Rule 2.
fn check_words_are_whole(side: Side) {
  for word in side.words() {
    expect not side.edges.any(edge => word.start < edge < word.end)
  }
}

// Rule 3. `sources` has where each paste came from.
fn check_moves_are_identical_paragraphs(ours: Side, sources: [Span], theirs: Side) {
  for side in [ours, theirs] {
    paragraphs = side.paragraphs()
    for span in side.moved {
      expect paragraphs.any(paragraph => paragraph.start == span.start)
      expect paragraphs.any(paragraph => paragraph.end == span.end)
    }
  }

  expect sources.map(span => ours.text(span)) == theirs.moved.map(span => theirs.text(span))
  expect sources.sorted_by(source => source.start) == ours.moved
}

// Rule 4.
fn check_lone_paragraphs_are_unchanged(side: Side, other: Side) {
  (paragraphs, others) = (side.paragraphs(), other.paragraphs())
  for paragraph in paragraphs {
    here = paragraphs.count(span => side.text(span) == side.text(paragraph))
    there = others.count(span => other.text(span) == side.text(paragraph))
    if here == 1 and there == 1 {
      expect not side.changed.any(span => span.start < paragraph.end and paragraph.start < span.end)
    }
  }
}

// Rule 10.
fn check_no_word_replaces_itself(first: [u8], list: [Edit], second: [u8]) {
  // A byte-order mark that's added or removed is an edit by itself, and has no words.
  bom_edits = Int(plain_prose.body(first).start != plain_prose.body(second).start)
  for change in list[bom_edits..].split_where(step => step is :keep(_)) {
    [:delete(deleted), :insert(inserted)] = change else continue
    (before, after) = (plain_prose.words_of(deleted), plain_prose.words_of(inserted))
    expect before.is_empty() or (before.first() != after.first() and before.last() != after.last())
  }
}

// Rule 17. Here a word is known by its place among its draft's words.
fn check_moves_pass_something(ours: Side, sources: [Span], theirs: Side) {
  (our_words, their_words) = (ours.words(), theirs.words())
  var stayed = List<(Int, Int)>()
  for k, span in ours.kept {
    for i, word in our_words {
      if span.start <= word.start < span.end {
        stayed.push((i, count_before(their_words, word.start - span.start + theirs.kept[k].start)))
      }
    }
  }

  (our_paragraphs, their_paragraphs) = (ours.paragraphs_by_words(), theirs.paragraphs_by_words())
  for k, source in sources {
    from = count_before(our_words, source.start)
    to = count_before(their_words, theirs.moved[k].start)
    passed = stayed.filter(((i, j)) => (i < from) != (j < to))
    expect passed.any(((i, j)) => {
      var length = 0
      while length < 4 and passed.has((i + length, j + length)) { length += 1 }
      length == 4 or [1, 2, 3].any(size => {
        size <= length and our_paragraphs.has((i, size)) and their_paragraphs.has((j, size))
      })
    })
  }
}

// Rule 18.
fn check_copies_are_paired(ours: Side, theirs: Side) {
  gaining = theirs.paragraphs_with_changed_words()
  expect ours.paragraphs_with_changed_words().filter(text => gaining.has(text)) == []
}

// Returns the next `size` bytes.
fn Side.advance(edit self, size: Int) -> Span {
  start = @edges.last() else 0
  @edges.push(start + size)
  Span { start, end: start + size }
}

fn Side.text(self, span: Span) -> [u8] { @draft[span.start..span.end] }

fn Side.words(self) -> List<Span> { plain_prose.words(@draft, plain_prose.body(@draft)) }

fn Side.paragraphs(self) -> List<Span> { plain_prose.paragraphs(@draft, plain_prose.body(@draft)) }

fn Side.paragraphs_with_changed_words(self) -> List<[u8]> {
  words = @changed.flat_map(span => plain_prose.words(@draft, span))
  @paragraphs()
    .filter(span => words.any(word => span.start <= word.start < span.end))
    .map(span => @text(span))
}

// Returns each paragraph's first word, and how many it has.
fn Side.paragraphs_by_words(self) -> List<(Int, Int)> {
  words = @words()
  @paragraphs().map(span => {
    start = count_before(words, span.start)
    (start, count_before(words, span.end) - start)
  })
}

fn count_before(words: [Span], at: Int) -> Int { words.count(word => word.start < at) }
