// Makes the marked-up copy: each change, with a few words around it, and then a summary.
import ./changes
import ./edits { Edit }
import ./layout { Layout, Totals }
import ./omissions { Omitted }
import ./reuse { Reuse }
import ./style { Style }

// A core writes the passages that start at this many changes at a time.
const usual_batch_size = 256

// Returns the copy in parts, which are UTF-8. `list` has to turn `first` into `second`, or to do
// so in lower case if the style ignores case.
pub fn render(
  first: [u8],
  list: [Edit],
  second: [u8],
  style: Style,
  omitted: Omitted = Omitted {},
  batch_size: Size = usual_batch_size,
) -> List<List<u8>> {
  require batch_size > 0

  found = changes.find(first, list, second, style.shows_spaces, section_size: 8 * batch_size)
  if found.is_empty() {
    verdict = if style.ignores_case and first != second {
      "differ only in case"
    } else {
      "are identical"
    }

    return ["The drafts {verdict}.\n".into_bytes()]
  }

  reused = if not style.shows_reuse {
    Reuse.empty()
  } else if style.ignores_case {
    reuse.find_in_any_case(first, list, second)
  } else {
    reuse.find(first, list, second)
  }

  var (parts, totals) =
    Layout.new(first, second, omitted, found, reused, style).passages(batch_size)
  pair_count: Size? = if style.shows_reuse { reused.pairs.size } else { none }
  parts.push(summary(totals, pair_count).into_bytes())
  parts
}

fn summary(totals: Totals, pair_count: Size?) -> Text {
  var text = "{totals.deleted_words.with_noun("word", "words")} deleted, "
  text += "{totals.inserted_words.with_noun("word", "words")} inserted, "
  text += "{totals.moved_paragraphs.with_noun("paragraph", "paragraphs")} moved"
  if pair_count is some(count) { text += ", {count.with_noun("piece", "pieces")} reused" }
  text += ".\n"
  if totals.hidden_changes > 0 {
    text += "Only the spacing changed in {totals.hidden_changes.with_noun("place", "places")}. "
    text += "To see where, add --spaces.\n"
  }

  text
}
