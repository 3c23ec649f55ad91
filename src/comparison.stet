// Compares two drafts by way of their abridged forms.
import ./abridge { Abridged, Settings }
import ./compare
import ./edits { Edit }
import ./input { Input }
import ./markup { Style }
import ./edit_file

// After this many comparisons that needed text which had been left out, all of it is put back.
const max_tries = 3

// `list` turns one abridged draft into the other.
pub type Comparison { abridged: Abridged, list: List<Edit> }

pub fn Comparison.of(first: Input, second: Input, settings: Settings) -> Comparison {
  var abridged = abridge.read(first, second, settings), tries = 0
  loop {
    drafts = abridged.drafts.text
    list = compare.compare(drafts.first, drafts.second, drafts.omitted) catch needed {
      tries += 1
      markers = if tries < max_tries { needed.markers } else { copy drafts.omitted.first.markers }
      abridged.restore(first, second, markers)
      continue
    }

    return Comparison { abridged, list }
  }
}

pub fn Comparison.are_identical(self) -> Bool { @list.all(step => step is :keep(_)) }

pub fn Comparison.saved_list(self) -> List<List<u8>> {
  edit_file.encode(@abridged.prints, @list, @abridged.drafts.text.omitted)
}

// The style can't have more context than the settings did.
pub fn Comparison.marked_up(self, style: Style) -> List<List<u8>> {
  drafts = @abridged.drafts.text
  markup.render(drafts.first, @list, drafts.second, style, drafts.omitted)
}
