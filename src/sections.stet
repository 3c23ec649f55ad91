// Divides an edit list between its changes, so that cores can go through it side by side.
import parallel
import ./edits { Edit, position }
import ./gap { Gap }
import ./prose { Span }

pub const usual_size = 2048

// Some edits in a row, where they are in the list, and the bytes that they cover in each draft.
pub data Section { range: Span, edits: [Edit], place: Gap }

// Each section but the last has at least `size` edits, and ends with a kept stretch.
pub fn of(list: [Edit], size: Size) -> List<Section> {
  require size > 0
  claim divide(result.map(section => section.range), list.size)
  claim every section in result { section.is_part_of(list) }

  var parts = List<Span>(), start: Size = 0
  while start < list.size {
    invariant start <= list.size and divide(parts, start)

    var end = min(start + size, list.size)
    while end < list.size and list[end - 1] is not :keep(_) { end += 1 }
    parts.push(Span { start, end })
    start = end
  }

  sizes = parallel.map(parts, part => sizes_of(list[part.start..part.end]))
  var sections = List<Section>(), first_at: Size = 0, second_at: Size = 0
  for i, part in parts {
    invariant first_at == position(list[..end_of(parts, i)])
    invariant sections.map(section => section.range) == parts[..i]

    proof edits.positions_add_up(list, part.start, part.end)
    first = Span { start: first_at, end: first_at + sizes[i].0 }
    second = Span { start: second_at, end: second_at + sizes[i].1 }
    sections.push(Section {
      range: part,
      edits: list[part.start..part.end],
      place: Gap { first, second },
    })

    (first_at, second_at) = (first.end, second.end)
  }

  sections
}

// All of a list, as one section.
pub fn whole(list: [Edit]) -> Section {
  (first_size, second_size) = sizes_of(list)
  Section {
    range: Span { start: 0, end: list.size },
    edits: list,
    place: Gap {
      first: Span { start: 0, end: first_size },
      second: Span { start: 0, end: second_size },
    },
  }
}

fn sizes_of(part: [Edit]) -> (Size, Size) {
  claim result.0 == position(part)

  var first: Size = 0, second: Size = 0
  for step in part {
    (first, second) = (first + step.read_size(), second + step.written_size())
  }

  (first, second)
}

pub spec fn Section.is_part_of(self, list: [Edit]) -> Bool {
  @range.end <= list.size
    and @edits == list[@range.start..@range.end]
    and @place.first.start == position(list[..@range.start])
}

// The spans follow one another from 0 to `size`.
pub spec fn divide(spans: [Span], size: Int) -> Bool {
  end_of(spans, spans.size) == size
    and every i, span in spans { span.start == end_of(spans, i) and span.end <= size }
}

// Where the first `count` spans end.
pub spec fn end_of(spans: [Span], count: Int) -> Int { spans.get(count - 1)?.end else 0 }
