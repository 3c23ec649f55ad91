// Compares two drafts by way of their abridged forms.
import ./abridge { Abridged, Settings }
import ./caseless { Drafts }
import ./compare
import ./edit_file
import ./edits { Edit }
import ./excerpts { Excerpts, Texts }
import ./input { Input }
import ./list_format
import ./markup
import ./style { Style }
import ./tracing

// After this many comparisons that needed text which had been left out, all of it is put back.
const max_tries = 3

// `list` turns one abridged draft into the other. If case is ignored, it does so in lower case.
pub type Comparison { abridged: Abridged, list: List<Edit>, pub readonly ignores_case: Bool }
  // Traced back to the full drafts, it keeps rules 1 to 3 for those.
  claim holds_for(
    @abridged.drafts.text.full,
    tracing.traced(@list, @abridged.drafts.text.omitted.first),
    @ignores_case,
  )

pub spec fn holds_for(drafts: Texts, list: [Edit], ignores_case: Bool) -> Bool {
  if ignores_case {
    // Rule 16: what's kept or moved is whole words that differ in nothing but case.
    edits.keeps_the_rules(drafts.in_lower_case().first, list, drafts.in_lower_case().second)
  } else {
    edits.keeps_the_rules(drafts.first, list, drafts.second)
  }
}

pub spec fn Comparison.full_drafts(self) -> Texts { @abridged.drafts.text.full }

pub spec fn Comparison.full_list(self) -> [Edit] {
  tracing.traced(@list, @abridged.drafts.text.omitted.first)
}

pub fn Comparison.of(first: Input, second: Input, settings: Settings) -> Comparison {
  claim never uses files except [files.read]
  claim if succeeds { result.ignores_case == settings.ignores_case }
  claim every full: (List<u8>, List<u8>) {
    if succeeds and first.holds(full.0) and second.holds(full.1) {
      result.full_drafts() == Texts { first: full.0, second: full.1 }
        and holds_for(
          Texts { first: full.0, second: full.1 },
          result.full_list(),
          settings.ignores_case,
        )
    }
  }

  var abridged = abridge.read(first, second, settings), tries = 0
  loop {
    invariant abridged.drafts.were_read_from(first, second)

    drafts = abridged.drafts.text
    list = find_edits(drafts, settings.ignores_case) catch needed {
      tries += 1
      markers = if tries < max_tries { needed.markers } else { copy drafts.omitted.first.markers }
      abridged.restore(first, second, markers)
      continue
    }

    return Comparison { abridged, list, ignores_case: settings.ignores_case }
  }
}

fn find_edits(drafts: Excerpts, ignores_case: Bool) -> List<Edit> {
  claim if succeeds {
    holds_for(drafts.full, tracing.traced(result, drafts.omitted.first), ignores_case)
  }

  if not ignores_case {
    return carried_over(drafts, compare.compare(drafts.first, drafts.second, drafts.omitted))
  }

  lower = drafts.in_lower_case()
  carried_over(lower, caseless.find_edits(text_of(drafts), text_of(lower), drafts.omitted))
}

fn text_of(drafts: Excerpts) -> Drafts { Drafts { first: drafts.first, second: drafts.second } }

fn carried_over(drafts: Excerpts, take list: List<Edit>) -> List<Edit> {
  proved require edits.is_right(drafts.first, list, drafts.second)
  claim edits.keeps_the_rules(
    drafts.full.first,
    tracing.traced(result, drafts.omitted.first),
    drafts.full.second,
  )

  if not tracing.carries_over(drafts, list) {
    panic("the edit list isn't right for the full drafts")
  }

  list
}

// Returns true if the drafts are identical, or if they differ only in case and that's ignored.
pub fn Comparison.are_same(self) -> Bool {
  spec drafts = @full_drafts()
  claim if result and not @ignores_case { drafts.first == drafts.second }
  claim if result { drafts.first.lower_ascii() == drafts.second.lower_ascii() }

  proof edits.keeping_changes_nothing(
    if @ignores_case { drafts.in_lower_case().first } else { drafts.first },
    @full_list(),
  )

  @list.all(step => step is :keep(_))
}

// A list that ignores case wouldn't give the second draft, so it's never saved (rule 1).
pub fn Comparison.saved_list(self) -> List<List<u8>> {
  require not @ignores_case
  claim result.flat_map(piece => piece) == list_format.file_of(@abridged.prints, @full_list())

  edit_file.encode(@abridged.prints, @list, @abridged.drafts.text.omitted)
}

// The style can't have more context than the settings did, and has to treat case as they did.
pub fn Comparison.marked_up(self, style: Style) -> List<List<u8>> {
  drafts = @abridged.drafts.text
  markup.render(drafts.first, @list, drafts.second, style, drafts.omitted)
}
