// Works out the edit list that turns one draft into another. Here, a Gap's spans count bytes.
import ./align
import ./edits { Edit }
import ./gap { Gap }
import ./prose { Span }
import ./stretches
import ./tokens { Tokens }

pub fn compare(first: [u8], second: [u8]) -> List<Edit> {
  claim edits.fits(first, result) and edits.written(first, result) == second
  claim edits.keeps_words_whole(first, result, second)

  list = propose(first, second)
  if not edits.is_sound(first, list, second) { panic("the comparison made a wrong edit list") }
  list
}

fn propose(first: [u8], second: [u8]) -> List<Edit> {
  middle = tokens.changed_middle(first, second)
  cut = tokens.cut(first, second, middle)
  changes = find_changes(first, second, middle, cut, align.find_gaps(cut, first))

  var list = List<Edit>(), at: Size = 0
  for wide in changes {
    change = narrowed(first, second, wide)
    if change.first.start > at { list.push(:keep(change.first.start - at)) }
    if change.first.size() > 0 { list.push(:delete(copy change.first.of(first))) }
    if change.second.size() > 0 { list.push(:insert(copy change.second.of(second))) }
    at = change.first.end
  }

  if first.size > at { list.push(:keep(first.size - at)) }
  list
}

// Returns the places where the text differs between one token that stays and the next. Some of them
// differ only in their spaces.
fn find_changes(first: [u8], second: [u8], middle: Gap, cut: Tokens, skipped: [Gap]) -> List<Gap> {
  var changes = List<Gap>(), rest = middle
  var first_token: Size = 0, second_token = cut.first_count, next_skip: Size = 0
  loop {
    if skipped.get(next_skip) is some(skip) and skip.first.start == first_token {
      (first_token, second_token) = (skip.first.end, skip.second.end)
      next_skip += 1
    }

    if first_token == cut.first_count { break }
    (in_first, in_second) = (cut.spans[first_token], cut.spans[second_token])
    between = rest.up_to(in_first.start, in_second.start)
    if between.first.of(first) != between.second.of(second) { changes.push(between) }
    rest = rest.starting_at(in_first.end, in_second.end)
    first_token += 1
    second_token += 1
  }

  if rest.first.of(first) != rest.second.of(second) { changes.push(rest) }
  changes
}

// Leaves out what the two sides of a change start and end with, short of cutting a word.
fn narrowed(first: [u8], second: [u8], change: Gap) -> Gap {
  var prefix = stretches.common_prefix(change.first.of(first), change.second.of(second))
  while prose.is_mid_word(first, change.first.start + prefix)
      or prose.is_mid_word(second, change.second.start + prefix) {
    prefix -= 1
  }

  rest = change.without(prefix, 0)
  var suffix = stretches.common_suffix(rest.first.of(first), rest.second.of(second))
  while prose.is_mid_word(first, rest.first.end - suffix)
      or prose.is_mid_word(second, rest.second.end - suffix) {
    suffix -= 1
  }

  rest.without(0, suffix)
}
