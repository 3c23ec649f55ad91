// Finds the gaps in which only the spacing differs, and the spaces that changed.
//
// A sentence is one token if both drafts have it equally often, but they may have it in different
// places, where the other draft has the same words wrapped in another way. If the search matches
// those two tokens, it leaves the words between the two places in gaps.
import ./gap { Gap, TokenGap }
import ./omissions { Needed, Omissions, Omitted }
import ./prose { Span }
import ./tokens { Tokens }

// Either one gap, or several along with the tokens between them, which then have the same words.
pub data Passage { gap: TokenGap, has_same_words: Bool }

// Goes through one draft's tokens a word at a time. A paragraph that's one token has to stay or
// move as it is, so that's read all at once.
type Reader { text: [u8], omissions: read Omissions, token: Size, done: Size = 0 }

// A word, or a whole paragraph. `marker` says which one a word is, if any.
data Item { text: [u8], is_paragraph: Bool, marker: Size? }

// Fails if the answer depends on text that has been left out.
pub fn passages(tokens: Tokens, gaps: [TokenGap], omitted: Omitted) -> List<Passage> {
  var found = List<Passage>(), needed = List<Size>(), rest = gaps
  while rest.first() is some(opening) {
    var ours = Reader { text: tokens.first, omissions: omitted.first, token: opening.first.start }
    var theirs = Reader {
      text: tokens.second,
      omissions: omitted.second,
      token: opening.second.start,
    }

    (passed, is_back_in_step) = follow(tokens, rest, edit ours, edit theirs, edit needed)

    // Gaps that were passed aren't followed again, or text that repeats would take quadratic time.
    count = max(passed, 1)
    if is_back_in_step {
      found.push(Passage { gap: opening.up_to(ours.token, theirs.token), has_same_words: true })
    } else {
      for gap in rest[..count] { found.push(Passage { gap, has_same_words: false }) }
    }

    rest = rest[count..]
  }

  if not needed.is_empty() {
    fail Needed { markers: needed.sorted().map(number => omitted.first.markers[number]) }
  }

  found
}

// Reads both drafts for as long as they agree. Returns how many gaps either one got to the end of,
// and whether they got to the end of the last of those together.
fn follow(
  tokens: Tokens,
  gaps: [TokenGap],
  edit ours: Reader,
  edit theirs: Reader,
  edit needed: List<Size>,
) -> (Size, Bool) {
  for i, gap in gaps {
    while ours.token < gap.first.end and theirs.token < gap.second.end {
      (one, other) = (ours.next(tokens), theirs.next(tokens))
      if one != other {
        if (one.marker else other.marker) is some(number) { needed.push(number) }
        return (i, false)
      }
    }

    if ours.token == gap.first.end and theirs.token == gap.second.end { return (i + 1, true) }
  }

  (gaps.size, false)
}

fn Reader.next(edit self, tokens: Tokens) -> Item {
  (whole, is_paragraph) = (tokens.span(@token), tokens.is_paragraph(@token))
  start = whole.start + @done
  var end = whole.end, marker: Size? = none
  if not is_paragraph {
    end = start + prose.first_words(@text[start..whole.end], 1).size
    if not @omissions.markers_in(Span { start, end }).is_empty() {
      marker = @omissions.count_before(start)
    }
  }

  (@token, @done) = if end == whole.end { (@token + 1, 0) } else { (@token, end - whole.start) }
  Item { text: @text[prose.skip_spaces(@text, start)..end], is_paragraph, marker }
}

// Takes a gap whose sides have the same words, and adds the spaces around them that differ.
pub fn add_spaces_between_words(first: [u8], second: [u8], gap: Gap, edit changes: List<Gap>) {
  var rest = gap
  loop {
    spaces = rest.up_to(
      prose.skip_spaces(first[..rest.first.end], rest.first.start),
      prose.skip_spaces(second[..rest.second.end], rest.second.start),
    )

    if spaces.first.of(first) != spaces.second.of(second) { changes.push(spaces) }
    if spaces.first.end == rest.first.end { return }
    size = prose.first_words(first[spaces.first.end..], 1).size
    rest = rest.starting_at(spaces.first.end + size, spaces.second.end + size)
  }
}

// Takes `count` equal tokens from these on, and adds the spaces between them that differ.
pub fn add_spaces_between_tokens(
  tokens: Tokens,
  first: Size,
  second: Size,
  count: Size,
  edit changes: List<Gap>,
) {
  for i in 1..count {
    size = tokens.size(first + i - 1)
    ours = Span { start: tokens.start(first + i - 1) + size, end: tokens.start(first + i) }
    theirs = Span { start: tokens.start(second + i - 1) + size, end: tokens.start(second + i) }
    are_same = if (ours.size() == 1) & (theirs.size() == 1) {
      tokens.first[ours.start] == tokens.second[theirs.start]
    } else {
      ours.of(tokens.first) == theirs.of(tokens.second)
    }

    if not are_same { changes.push(Gap { first: ours, second: theirs }) }
  }
}
