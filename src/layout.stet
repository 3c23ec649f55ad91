// Lays out the passages of the marked-up copy, and counts what they show.
import parallel
import ./changes { Change, Changes }
import ./codes
import ./lines { Lines }
import ./omissions { Omitted }
import ./prose { Span }
import ./reuse { Pair, Reuse }
import ./sections
import ./steps
import ./style { Mark, Style, no_color }

pub data Totals {
  deleted_words: Size = 0,
  inserted_words: Size = 0,
  moved_paragraphs: Size = 0,
  hidden_changes: Size = 0,
}

// What all the cores read.
pub type Layout {
  first: [u8],
  second: [u8],
  first_lines: Lines,
  second_lines: Lines,
  style: Style,
  shown: [Change],
  hidden_count: Size,
  arrivals: Map<Size, Size>,  // from where a move starts in the first draft, to where in the second
  reused: read Reuse,
}

// A part of the copy.
type Page { layout: read Layout, totals: Totals = Totals {}, text: List<u8> = [] }

pub fn Layout.new(
  first: [u8],
  second: [u8],
  omitted: Omitted,
  found: Changes,
  reused: Reuse,
  style: Style,
) -> Layout {
  Layout {
    first,
    second,
    first_lines: Lines.of(first, omitted.first),
    second_lines: Lines.of(second, omitted.second),
    style,
    shown: found.shown,
    hidden_count: found.hidden_count,
    arrivals: Map.of_pairs(found.arrivals),
    reused,
  }
}

// Returns the passages that start at each batch of changes, and the totals for all of them.
pub fn Layout.passages(self, batch_size: Size) -> (List<List<u8>>, Totals) {
  require batch_size > 0

  pages = parallel.filled_by(@shown.size.ceil_div(batch_size), batch => {
    var page = Page { layout: self }
    page.add_passages(batch * batch_size, min((batch + 1) * batch_size, @shown.size))
    (take page.text, page.totals)
  })

  var parts = List<List<u8>>(), totals = Totals { hidden_changes: @hidden_count }
  for (text, of_page) in take pages {
    parts.push(text)
    totals.deleted_words += of_page.deleted_words
    totals.inserted_words += of_page.inserted_words
    totals.moved_paragraphs += of_page.moved_paragraphs
    totals.hidden_changes += of_page.hidden_changes
  }

  (parts, totals)
}

// Returns the second draft's text between a change and the one before. There may be only one of
// them.
fn Layout.text_before(self, i: Size) -> [u8] {
  start = @shown.get(i - 1)?.place.second.end else prose.bom_size(@second)
  end = @shown.get(i)?.place.second.start else @second.size
  @second[start..end]
}

fn Layout.continues_passage(self, i: Size) -> Bool {
  0 < i < @shown.size and @style.fits_whole(@text_before(i))
}

// Adds each passage whose first change is in this range, however far it goes on.
fn Page.add_passages(edit self, from: Size, to: Size) {
  var next = from
  while next < to and @layout.continues_passage(next) { next += 1 }
  while next < to {
    @start_passage(@layout.shown[next], @layout.text_before(next))
    loop {
      @add_change(@layout.shown[next])
      next += 1
      if not @layout.continues_passage(next) { break }
      @add_text(@layout.text_before(next))
    }

    @end_passage(@layout.text_before(next))
  }
}

fn Page.start_passage(edit self, change: Change, before: [u8]) {
  context = prose.last_words(before, @layout.style.context_words)
  first_line = @layout.first_lines.number_at(change.place.first.start)
  second_line = @layout.second_lines.number_at(change.place.second.start)
  @text.extend("@@ line {first_line} → {second_line} @@\n")
  if prose.has_words(before[..before.size - context.size]) { @text.extend("… ") }
  @add_text(context)
}

fn Page.end_passage(edit self, after: [u8]) {
  context = prose.first_words(after, @layout.style.context_words)
  @add_text(context)
  if prose.has_words(after[context.size..]) { @text.extend(" …") }
  while @text.last() == '\n' { _ = @text.pop() }
  @text.extend("\n\n")
}

// Returns true if some of a change's text went somewhere else, or came from there.
fn Layout.has_moved_or_reused(self, change: Change) -> Bool {
  change.edits.any(step => step is :cut(_) | :paste(_))
    or not @reused.departures_in(change.place.first).is_empty()
    or not @reused.arrivals_in(change.place.second).is_empty()
}

fn Page.add_change(edit self, change: Change) {
  // The spaces that only go with moved or reused text aren't worth a mark of their own.
  marks_spaces = @layout.style.shows_spaces
    or not @layout.has_moved_or_reused(change)
    or change.joins_or_splits(@layout.first, @layout.second)

  if @layout.style.shows_spaces and change.bom is some(mark) {
    @add_marked(mark, "\u{feff}", marks_spaces)
  }

  for (step, place) in steps.of(change.edits, change.place.first.start, change.place.second.start) {
    match step {
      :keep(_) => panic("a change has no kept stretch")
      :delete(_) => @add_deletion(place.first, marks_spaces)
      :insert(_) => @add_insertion(place.second, marks_spaces)
      :cut(_) => {
        @totals.moved_paragraphs += count_paragraphs(place.first.of(@layout.first))
        line = @layout.second_lines.number_at(@layout.arrivals[place.first.start])
        @add_move(:moved_away, "moved to line {line}: ", place.first)
      }
      :paste(source) => {
        line = @layout.first_lines.number_at(source.start)
        @add_move(:moved_here, "moved from line {line}: ", source)
      }
    }
  }
}

// Adds a whole deletion, which may have pieces that were reused elsewhere.
fn Page.add_deletion(edit self, span: Span, marks_spaces: Bool) {
  var at = span.start
  for place in @layout.reused.departures_in(span) {
    @mark_and_count(:deleted, @layout.first[at..place.first.start], marks_spaces)
    line = @layout.second_lines.number_at(place.second.start)
    @add_move(:moved_away, "reused at line {line}: ", place.first)
    at = place.first.end
  }

  @mark_and_count(:deleted, @layout.first[at..span.end], marks_spaces)
}

// Adds a whole insertion, which may have pieces that were reused from elsewhere.
fn Page.add_insertion(edit self, span: Span, marks_spaces: Bool) {
  var at = span.start
  for pair in @layout.reused.arrivals_in(span) {
    @mark_and_count(:inserted, @layout.second[at..pair.place.second.start], marks_spaces)
    @add_arrival(pair)
    at = pair.place.second.end
  }

  @mark_and_count(:inserted, @layout.second[at..span.end], marks_spaces)
}

// Adds a pair's new text, with the pair's own changes.
fn Page.add_arrival(edit self, pair: Pair) {
  @open(:moved_here)
  @text.extend("reused from line {@layout.first_lines.number_at(pair.place.first.start)}: ")

  found = changes.in_section(
    pair.first,
    sections.whole(pair.list),
    pair.second,
    @layout.style.shows_spaces,
  )
  @totals.hidden_changes += found.hidden_count

  // The text comes from the drafts, since the pair's own may be in lower case.
  var at = pair.place.second.start
  for change in found.shown {
    place = pair.in_drafts(change.place)
    @add_shortened(@layout.second[at..place.second.start])
    @mark_and_count(:deleted, place.first.of(@layout.first), marks_spaces: true)
    @mark_and_count(:inserted, place.second.of(@layout.second), marks_spaces: true)
    if @layout.style.has_color { @text.extend(Mark.moved_here.color) }
    at = place.second.end
  }

  @add_shortened(@layout.second[at..pair.place.second.end])
  @close(:moved_here)
}

// Marks some text as deleted or inserted, and counts its words.
fn Page.mark_and_count(edit self, mark: Mark, text: [u8], marks_spaces: Bool) {
  require mark is :deleted | :inserted

  edit total = if mark is :deleted { @totals.deleted_words } else { @totals.inserted_words }
  total += prose.count_words(text)
  @add_marked(mark, text, marks_spaces)
}

fn count_paragraphs(text: [u8]) -> Size {
  var paragraphs = List<Span>()
  prose.add_paragraphs(text, Span { start: 0, end: text.size }, edit paragraphs)
  paragraphs.size
}

fn Page.add_marked(edit self, mark: Mark, text: [u8], marks_spaces: Bool) {
  if text.is_empty() { return }
  has_words = prose.has_words(text)
  if not (has_words or marks_spaces) {
    @add_text(text)
    return
  }

  @open(mark)
  if has_words {
    codes.add_text(text, edit @text, is_changed: true)
  } else {
    @text.extend(codes.pictures_of(text))
  }

  @close(mark)
  if not has_words and mark is :inserted { @text.extend("\n".repeat(prose.count_newlines(text))) }
}

fn Page.add_move(edit self, mark: Mark, label: Str, source: Span) {
  @open(mark)
  @text.extend(label)
  @add_shortened(source.of(@layout.first))
  @close(mark)
}

fn Page.add_shortened(edit self, text: [u8]) {
  if @layout.style.fits_whole(text) {
    @add_text(text)
  } else {
    @add_text(prose.first_words(text, @layout.style.context_words))
    @text.extend(if @layout.style.context_words > 0 { " … " } else { "…" })
    @add_text(prose.last_words(text, @layout.style.context_words))
  }
}

fn Page.open(edit self, mark: Mark) {
  if @layout.style.has_color { @text.extend(mark.color) }
  @text.extend(mark.open)
}

fn Page.close(edit self, mark: Mark) {
  @text.extend(mark.close)
  if @layout.style.has_color { @text.extend(no_color) }
}

fn Page.add_text(edit self, text: [u8]) { codes.add_text(text, edit @text) }
