// Writes the marked-up copy: each change, with a few words of the second draft around it.
import ./edits { Edit }
import ./gap { Gap }
import ./omissions { Omitted }
import ./prose { Span }

pub data Style { context_words: Size, shows_spaces: Bool = false, has_color: Bool = false }

table Mark   | open: Str | close: Str | color: Str {
  deleted    | "[-"      | "-]"       | "\u{1b}[31m"
  inserted   | "\{+"     | "+}"       | "\u{1b}[32m"
  moved_away | "[~"      | "~]"       | "\u{1b}[36m"
  moved_here | "\{~"     | "~}"       | "\u{1b}[36m"
}

const no_color = "\u{1b}[0m"

// The edits between two kept stretches, the bytes that they cover and the lines that they start on.
data Change { edits: [Edit], place: Gap, first_line: Int, second_line: Int }

data MoveLines { from: Int = 0, to: Int = 0 }
data Totals { deleted_words: Size = 0, inserted_words: Size = 0, moved_paragraphs: Size = 0 }

type Page {
  first: [u8],
  style: Style,
  moves: Map<Size, MoveLines>,  // by where the move starts in the first draft
  totals: Totals = Totals {},
  text: Text = "",
}

// `list` has to turn `first` into `second`.
pub fn render(
  first: [u8],
  list: [Edit],
  second: [u8],
  style: Style,
  omitted: Omitted = Omitted {},
) -> Text {
  require list.sum(step => step.read_size()) == first.size
  require list.sum(step => step.written_size()) == second.size

  (changes, moves) = locate(first, list, second, omitted)
  if changes.is_empty() { return "The drafts are identical.\n" }

  shown = changes.filter(change => style.shows_spaces or not change.is_spacing(first, second))
  var page = Page { first, style, moves }
  for i, change in shown {
    previous = shown.get(i - 1)
    between = second[(previous?.place.second.end else 0)..change.place.second.start]
    if previous is not none and style.fits_whole(between) {
      page.add_text(between)
    } else {
      if previous is not none { page.end_passage(between) }
      page.start_passage(change, between)
    }

    page.add_change(change)
  }

  if shown.last() is some(last) { page.end_passage(second[last.place.second.end..]) }
  page.add_summary(changes.size - shown.size)
  page.text
}

fn locate(
  first: [u8],
  list: [Edit],
  second: [u8],
  omitted: Omitted,
) -> (List<Change>, Map<Size, MoveLines>) {
  var changes = List<Change>(), moves = Map<Size, MoveLines>()
  var first_at: Size = 0, second_at: Size = 0, first_line = 1, second_line = 1
  for group in list.chunks_by(step => step is :keep(_)) {
    place = Gap {
      first: Span { start: first_at, end: first_at + group.sum(step => step.read_size()) },
      second: Span { start: second_at, end: second_at + group.sum(step => step.written_size()) },
    }

    if group[0] is not :keep(_) {
      changes.push(Change { edits: group, place, first_line, second_line })
    }

    for step in group {
      if step is :cut(_) {
        moves.get_or_insert(first_at, MoveLines {}).from = first_line
      }

      if step is :paste(source) {
        moves.get_or_insert(source.start, MoveLines {}).to = second_line
      }

      newlines_read = prose.count_newlines(first[first_at..first_at + step.read_size()])
        + omitted.first.before(first_at + step.read_size()).newlines
        - omitted.first.before(first_at).newlines
      first_line += newlines_read
      second_line += if step is :keep(_) {
        newlines_read
      } else {
        prose.count_newlines(second[second_at..second_at + step.written_size()])
      }

      first_at += step.read_size()
      second_at += step.written_size()
    }
  }

  (changes, moves)
}

// Such a change leaves the words and the paragraphs as they were, as when lines are wrapped anew.
fn Change.is_spacing(self, first: [u8], second: [u8]) -> Bool {
  not prose.has_words(@place.first.of(first))
    and not prose.has_words(@place.second.of(second))
    and prose.is_at_blank_line(first, @place.first.start)
      == prose.is_at_blank_line(second, @place.second.start)
}

// Returns true if the context at a text's start and the context at its end leave out no word.
fn Style.fits_whole(self, text: [u8]) -> Bool {
  rest = text[prose.first_words(text, @context_words).size..]
  not prose.has_words(rest[prose.first_words(rest, @context_words).size..])
}

fn Page.start_passage(edit self, change: Change, before: [u8]) {
  context = prose.last_words(before, @style.context_words)
  @text.add("@@ line {change.first_line} → {change.second_line} @@\n")
  if prose.has_words(before[..before.size - context.size]) { @text.add("… ") }
  @add_text(context)
}

fn Page.end_passage(edit self, after: [u8]) {
  context = prose.first_words(after, @style.context_words)
  @add_text(context)
  if prose.has_words(after[context.size..]) { @text.add(" …") }
  while @text.ends_with("\n") { _ = @text.pop() }
  @text.add("\n\n")
}

fn Page.add_change(edit self, change: Change) {
  has_move = change.edits.any(step => step is :cut(_) | :paste(_))
  var at = change.place.first.start
  for step in change.edits {
    match step {
      :keep(_) => panic("a change has no kept stretch")
      :delete(text) => {
        @totals.deleted_words += prose.count_words(text)
        @add_marked(:deleted, text, has_move)
      }
      :insert(text) => {
        @totals.inserted_words += prose.count_words(text)
        @add_marked(:inserted, text, has_move)
      }
      :cut(size) => {
        @totals.moved_paragraphs += count_paragraphs(@first[at..at + size])
        @add_move(:moved_away, "to line {@moves[at].to}", Span { start: at, end: at + size })
      }
      :paste(source) => @add_move(:moved_here, "from line {@moves[source.start].from}", source)
    }

    at += step.read_size()
  }
}

fn count_paragraphs(text: [u8]) -> Size {
  var paragraphs = List<Span>()
  prose.add_paragraphs(text, Span { start: 0, end: text.size }, edit paragraphs)
  paragraphs.size
}

fn Page.add_marked(edit self, mark: Mark, text: [u8], is_beside_move: Bool) {
  has_words = prose.has_words(text)

  // The blank lines that go with a moved paragraph aren't worth a mark of their own.
  if is_beside_move and not has_words and not @style.shows_spaces {
    @add_text(text)
    return
  }

  @open(mark)
  if has_words { @add_text(text) } else { @text.add(text.map(picture_of).join("")) }
  @close(mark)
  if not has_words and mark is :inserted { @text.add("\n".repeat(prose.count_newlines(text))) }
}

table picture_of(space: u8) -> Text {
  '\n' => "↵"
  '\r' => "␍"
  '\t' => "⇥"
  else => "␣"
}

fn Page.add_move(edit self, mark: Mark, direction: Str, source: Span) {
  text = source.of(@first)
  @open(mark)
  @text.add("moved {direction}: ")
  if @style.fits_whole(text) {
    @add_text(text)
  } else {
    @add_text(prose.first_words(text, @style.context_words))
    @text.add(if @style.context_words > 0 { " … " } else { "…" })
    @add_text(prose.last_words(text, @style.context_words))
  }

  @close(mark)
}

fn Page.open(edit self, mark: Mark) {
  if @style.has_color { @text.add(mark.color) }
  @text.add(mark.open)
}

fn Page.close(edit self, mark: Mark) {
  @text.add(mark.close)
  if @style.has_color { @text.add(no_color) }
}

// A draft mustn't be able to send commands to the reader's terminal.
fn Page.add_text(edit self, text: [u8]) {
  for char in text.replace("\r\n", "\n").into_text_lossy().chars {
    @text.push_char(match char {
      '\n' | '\t' => char
      '\r' | '\u{b}' | '\u{c}' => ' '
      else => if char.is_unsafe_to_print() { '\u{fffd}' } else { char }
    })
  }
}

fn Page.add_summary(edit self, hidden_changes: Size) {
  @text.add("{@totals.deleted_words.with_noun("word", "words")} deleted, ")
  @text.add("{@totals.inserted_words.with_noun("word", "words")} inserted, ")
  @text.add("{@totals.moved_paragraphs.with_noun("paragraph", "paragraphs")} moved.\n")
  if hidden_changes > 0 {
    @text.add("Only the spacing changed in {hidden_changes.with_noun("place", "places")}. ")
    @text.add("To see where, add --spaces.\n")
  }
}
