// Works out what changed between two drafts, apart from the case of the letters A to Z.
import parallel
import ./census { Census, Shared }
import ./compare { Comparer }
import ./edits { Edit }
import ./omissions { Needed, Omitted }
import ./ordered { overlapping }
import ./prose { Span }
import ./steps

pub data Drafts { first: [u8], second: [u8] }

// `lower` has the drafts in lower case, and the list is for those. A paragraph only moves if its
// `own` letters are the same. Markers are treated as in `compare.compare`.
pub fn find_edits(
  own: Drafts,
  lower: Drafts,
  omitted: Omitted = Omitted {},
  batch_size: Size = compare.usual_batch_size,
) -> List<Edit> {
  require batch_size > 0
  claim if succeeds { edits.is_right(lower.first, result, lower.second) }

  comparer = Comparer { first: own.first, second: own.second, omitted, batch_size }
  var proposal = comparer.propose(Census.of_middle(lower.first, lower.second))
  if needs_exact_paragraphs(own, lower, proposal.list, omitted) is some(exact) {
    whole = exact.balanced()
    texts = parallel.map(
      [(lower.first, own.first, whole.first[..]), (lower.second, own.second, whole.second[..])],
      ((text, own_text, spans)) => with_own_letters(text, own_text, spans),
    )

    proposal = comparer.propose(exact.in_another_case(texts[0], texts[1]))
  }

  proposal.checked(lower.first, lower.second)
}

// In lower case, a paragraph can be mistaken for a copy in another case. If that has spoiled the
// list, this returns a census by the drafts' own letters.
fn needs_exact_paragraphs(own: Drafts, lower: Drafts, list: [Edit], omitted: Omitted) -> Census? {
  if not list.any(step => step is :delete(_) | :insert(_)) { return none }
  exact = Census.of_all(own.first, own.second)

  // One that was left whole so that it could move, and then couldn't, wasn't searched for words
  // that stay (rules 9 and 10 of NOTES.md).
  if not changed_among(Census.of_all(lower.first, lower.second).balanced(), lower, list)
      .is_empty() {
    return exact
  }

  // A copy may have taken the place of one that each draft has once (rule 4).
  identical = exact.balanced()
  changed = changed_among(identical, own, list)
  if changed.is_empty() { return none }

  // A marker can stand for more copies of a short paragraph.
  if not omitted.first.markers.is_empty() { fail Needed { markers: copy omitted.first.markers } }

  var counts = Map<[u8], Int>()
  for span in identical.first { counts.increment(span.of(own.first)) }
  if changed.any(paragraph => counts[paragraph] == 1) { exact } else { none }
}

// Returns the text of those paragraphs that the list deletes or inserts any part of.
fn changed_among(paragraphs: Shared, drafts: Drafts, list: [Edit]) -> List<[u8]> {
  var found = List<[u8]>()
  for (step, place) in steps.of(list) {
    if step is :delete(_) {
      for span in overlapping(place.first, paragraphs.first) { found.push(span.of(drafts.first)) }
    } else if step is :insert(_) {
      for span in overlapping(place.second, paragraphs.second) {
        found.push(span.of(drafts.second))
      }
    }
  }

  found
}

fn with_own_letters(lower: [u8], own: [u8], spans: [Span]) -> List<u8> {
  var text = copy lower
  for span in spans { text[span.start..span.end].copy_from(span.of(own)) }
  text
}
