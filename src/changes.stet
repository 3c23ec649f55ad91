// Groups the edits of a list into the changes that the marked-up copy shows or counts.
import parallel
import ./edits { Edit }
import ./gap { Gap }
import ./prose
import ./sections { Section }
import ./steps
import ./style { Mark }

// The edits between two kept stretches, and the bytes that they cover. Those leave out a byte-order
// mark, and `bom` says if one was deleted or inserted.
pub data Change { edits: [Edit], place: Gap, bom: Mark? = none }

pub data Changes {
  shown: List<Change> = [],
  hidden_count: Size = 0,             // how many others only affect spacing
  arrivals: List<(Size, Size)> = [],  // where each move starts in the first draft and in the second
}

pub fn Changes.is_empty(self) -> Bool { @shown.is_empty() and @hidden_count == 0 }

// A core takes about `section_size` edits at a time.
pub fn find(
  first: [u8],
  list: [Edit],
  second: [u8],
  shows_spaces: Bool,
  section_size: Size,
) -> Changes {
  require section_size > 0

  parts = sections.of(list, section_size)
  if (parts.last()?.place.first.end else 0, parts.last()?.place.second.end else 0)
      != (first.size, second.size) {
    panic("the edit list doesn't cover the drafts")
  }

  var all = Changes {}
  for found in parallel.map(parts, section => {
    in_section(first, section, second, shows_spaces)
  }) {
    all.shown.extend(found.shown)
    all.hidden_count += found.hidden_count
    all.arrivals.extend(found.arrivals)
  }

  all
}

pub fn in_section(first: [u8], section: Section, second: [u8], shows_spaces: Bool) -> Changes {
  var found = Changes {}, start: Size = 0, covered: Gap? = none
  for i, (step, place) in steps.of(
    section.edits, section.place.first.start, section.place.second.start,
  ) {
    if step is :keep(_) {
      (start, covered) = (i + 1, none)
      continue
    }

    if step is :paste(source) { found.arrivals.push((source.start, place.second.start)) }
    so_far = (covered else place).up_to(place.first.end, place.second.end)
    covered = so_far
    if section.edits.get(i + 1) is none | some(:keep(_)) {
      change = Change.of(section.edits[start..i + 1], so_far, first, second)
      if shows_spaces or not change.is_spacing(first, second) {
        found.shown.push(change)
      } else {
        found.hidden_count += 1
      }
    }
  }

  found
}

// A byte-order mark that came or went has to be the first edit, with no other text.
fn Change.of(edits: [Edit], place: Gap, first: [u8], second: [u8]) -> Change {
  (first_start, second_start) = (prose.bom_size(first), prose.bom_size(second))
  if place.first.start >= first_start and place.second.start >= second_start {
    return Change { edits, place }
  }

  Change {
    edits: edits[1..],
    place: place.starting_at(first_start, second_start),
    bom: if edits[0] is :delete(_) { Mark.deleted } else { Mark.inserted },
  }
}

// Such a change leaves the words and the paragraphs as they were, as when lines are wrapped anew.
fn Change.is_spacing(self, first: [u8], second: [u8]) -> Bool {
  not prose.has_words(@place.first.of(first))
    and not prose.has_words(@place.second.of(second))
    and not @joins_or_splits(first, second)
}

// The words on the two sides of such a change share a paragraph in just one of the drafts.
pub fn Change.joins_or_splits(self, first: [u8], second: [u8]) -> Bool {
  prose.parts_paragraphs(first, @place.first) != prose.parts_paragraphs(second, @place.second)
}
