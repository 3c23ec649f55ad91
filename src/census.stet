// Counts the copies of each paragraph in two drafts.
import ./cutting { into_paragraphs }
import ./gap { Gap }
import ./keys { are_balanced, token_keys }
import ./numbering
import ./prose { Span }
import ./stretches
import ./tokens { Tokens }

// Where each draft has some paragraphs that the other has too, in order.
pub data Shared { first: List<Span> = [], second: List<Span> = [] }

pub data Census {
  paragraphs: Tokens,
  is_balanced: List<Bool>,  // for each of those, whether both drafts have it equally often
  shared: Shared,           // all that both drafts have, however often
}

// Counts only the paragraphs that may have changed.
pub fn Census.of_middle(first: [u8], second: [u8]) -> Census {
  Census.of(into_paragraphs(first, second, changed_middle(first, second), numbering.new_seed()))
}

pub fn Census.of_all(first: [u8], second: [u8]) -> Census {
  Census.of(into_paragraphs(first, second, bodies_of(first, second), numbering.new_seed()))
}

pub fn Census.of(take paragraphs: Tokens) -> Census {
  keys = token_keys(paragraphs, paragraphs.everything())
  shared = in_both(paragraphs, keys)
  is_balanced = are_balanced(keys, paragraphs.first_count)
  Census { paragraphs, is_balanced, shared }
}

// Returns the paragraphs that both drafts have equally often.
pub fn Census.balanced(self) -> Shared {
  var found = Shared {}
  for i, is_balanced in @is_balanced {
    edit spans = if i < @paragraphs.first_count { found.first } else { found.second }
    if is_balanced { spans.push(@paragraphs.span(i)) }
  }

  found
}

// Takes the same drafts in another case. The counts still go by the letters that they had.
pub fn Census.in_another_case(take self, first: [u8], second: [u8]) -> Census {
  Census { paragraphs, is_balanced, shared } = take self
  Census { paragraphs: paragraphs.in_another_case(first, second), is_balanced, shared }
}

fn in_both(paragraphs: Tokens, keys: [u32]) -> Shared {
  first_count = paragraphs.first_count
  var shared = Shared {}, is_in_second = List.filled(first_count, false)
  for i in first_count..keys.size {
    if keys[i] >= first_count { continue }
    is_in_second[keys[i]] = true
    shared.second.push(paragraphs.span(i))
  }

  for i in 0..first_count {
    if is_in_second[keys[i]] { shared.first.push(paragraphs.span(i)) }
  }

  shared
}

fn bodies_of(first: [u8], second: [u8]) -> Gap {
  Gap { first: prose.body(first), second: prose.body(second) }
}

// Returns what's left of the drafts without their byte-order marks, and without the identical
// paragraphs at their starts and ends.
pub fn changed_middle(first: [u8], second: [u8]) -> Gap {
  bodies = bodies_of(first, second)
  (ours, theirs) = (bodies.first.of(first), bodies.second.of(second))
  head_size = prose.after_last_blank_line(ours[..stretches.common_prefix(ours, theirs)])
  suffix = ours.last_items(stretches.common_suffix(ours[head_size..], theirs[head_size..]))
  bodies.without(head_size, suffix.size - prose.before_first_blank_line(suffix))
}
