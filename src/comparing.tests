// Compares two drafts for a test, with or without regard to case.
import ./caseless { Drafts }
import ./compare
import ./edits { Edit }
import ./markup
import ./plain_compare
import ./plain_prose { lower }
import ./rules
import ./style { Style }

pub fn list_of(
  first: [u8],
  second: [u8],
  ignores_case: Bool,
  batch_size: Size = compare.usual_batch_size,
) -> List<Edit> {
  require batch_size > 0

  if not ignores_case {
    return compare.compare(first, second, batch_size: batch_size)
  }

  (ours, theirs) = (lower(first), lower(second))
  caseless.find_edits(
    Drafts { first, second },
    Drafts { first: ours, second: theirs },
    batch_size: batch_size,
  )
}

// Rule 1, or rule 16 if case is ignored.
fn check_applies(first: [u8], list: [Edit], second: [u8], ignores_case: Bool) {
  if ignores_case {
    expect edits.apply(lower(first), list) == lower(second)
  } else {
    expect edits.apply(first, list) == second
  }
}

// Returns the whole comparison in one string, with what's kept as the second draft has it.
pub fn shown(first: Str, second: Str, ignores_case: Bool = false) -> Text {
  list = list_of(first, second, ignores_case)
  check_applies(first, list, second, ignores_case)

  var text = "", first_at = 0, second_at = 0
  for step in list {
    passed = first[first_at..first_at + step.read_size()]
    written = second[second_at..second_at + step.written_size()]
    text += match step {
      :keep(_) => "{written}"
      :delete(_) => "[{passed}]"
      :insert(_) => "({written})"
      :cut(_) => "[~{passed}]"
      :paste(_) => "(~{written})"
    }

    (first_at, second_at) = (first_at + passed.size, second_at + written.size)
  }

  text
}

// Returns the marked-up copy.
pub fn marked(first: [u8], second: [u8], style: Style = Style { context_words: 2 }) -> Text {
  list = list_of(first, second, style.ignores_case)
  page = markup.render(first, list, second, style).flatten()
  expect markup.render(first, list, second, style, batch_size: 1).flatten() == page
  page.into_text() else panic("the copy isn't UTF-8")
}

pub fn check_rules(first: [u8], second: [u8], ignores_case: Bool = false) {
  list = list_of(first, second, ignores_case)
  check_applies(first, list, second, ignores_case)
  rules.check(first, list, second)

  // Rules 5 and 8.
  plain = if ignores_case {
    plain_compare.compare_ignoring_case(first, second)
  } else {
    plain_compare.compare(first, second)
  }

  expect list == plain
  expect list == list_of(first, second, ignores_case, batch_size: 1)
}
