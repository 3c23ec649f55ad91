// Works out what changed between two drafts, apart from the case of the letters A to Z.
import ./compare { Drafts }
import ./edits { Edit }
import ./omissions { Omitted }

// `lower` has the drafts in lower case, and the list is for those. A paragraph only moves if its
// `own` letters are the same. Markers are treated as in `compare.compare`.
pub fn find_edits(
  own: Drafts,
  lower: Drafts,
  omitted: Omitted = Omitted {},
  batch_size: Size = compare.usual_batch_size,
) -> List<Edit> {
  require batch_size > 0
  claim if succeeds { edits.is_right(lower.first, result, lower.second) }

  (list, marks) = compare.propose(lower.first, lower.second, own, omitted, batch_size)
  if not edits.is_sound(lower.first, list, lower.second, marks) {
    panic("the comparison made a wrong edit list")
  }

  list
}
