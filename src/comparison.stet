// Compares two drafts by way of their abridged forms.
import ./abridge { Abridged, Settings }
import ./compare
import ./edits { Edit }
import ./excerpts { Texts }
import ./input { Input }
import ./list_format
import ./markup { Style }
import ./edit_file
import ./tracing

// After this many comparisons that needed text which had been left out, all of it is put back.
const max_tries = 3

// `list` turns one abridged draft into the other.
pub type Comparison { abridged: Abridged, list: List<Edit> }
  // Traced back to the full drafts, it keeps rules 1 to 3 for those.
  claim edits.keeps_the_rules(
    @abridged.drafts.text.full.first,
    tracing.traced(@list, @abridged.drafts.text.omitted.first),
    @abridged.drafts.text.full.second,
  )

pub spec fn Comparison.full_drafts(self) -> Texts { @abridged.drafts.text.full }

pub spec fn Comparison.full_list(self) -> [Edit] {
  tracing.traced(@list, @abridged.drafts.text.omitted.first)
}

pub fn Comparison.of(first: Input, second: Input, settings: Settings) -> Comparison {
  claim never uses files except [files.read]
  claim every full: (List<u8>, List<u8>) {
    if succeeds and first.holds(full.0) and second.holds(full.1) {
      result.full_drafts() == Texts { first: full.0, second: full.1 }
        and edits.keeps_the_rules(full.0, result.full_list(), full.1)
    }
  }

  var abridged = abridge.read(first, second, settings), tries = 0
  loop {
    invariant abridged.drafts.were_read_from(first, second)

    drafts = abridged.drafts.text
    list = compare.compare(drafts.first, drafts.second, drafts.omitted) catch needed {
      tries += 1
      markers = if tries < max_tries { needed.markers } else { copy drafts.omitted.first.markers }
      abridged.restore(first, second, markers)
      continue
    }

    if not tracing.carries_over(drafts, list) {
      panic("the edit list isn't right for the full drafts")
    }

    return Comparison { abridged, list }
  }
}

pub fn Comparison.are_identical(self) -> Bool {
  claim if result { @full_drafts().first == @full_drafts().second }

  proof edits.keeping_changes_nothing(@full_drafts().first, @full_list())
  @list.all(step => step is :keep(_))
}

pub fn Comparison.saved_list(self) -> List<List<u8>> {
  claim result.flat_map(piece => piece) == list_format.file_of(@abridged.prints, @full_list())

  edit_file.encode(@abridged.prints, @list, @abridged.drafts.text.omitted)
}

// The style can't have more context than the settings did.
pub fn Comparison.marked_up(self, style: Style) -> List<List<u8>> {
  drafts = @abridged.drafts.text
  markup.render(drafts.first, @list, drafts.second, style, drafts.omitted)
}
