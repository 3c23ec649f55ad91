// Divides an edit list between its changes, so that cores can go through it side by side.
import parallel
import ./edits { Edit }
import ./gap { Gap }
import ./prose { Span }

pub const usual_size = 2048

// Some edits in a row, and the bytes that they cover in each draft.
pub data Section { edits: [Edit], place: Gap }

// Each section but the last has at least `size` edits, and ends with a kept stretch.
pub fn of(list: [Edit], size: Size) -> List<Section> {
  require size > 0

  var parts = List<[Edit]>(), start: Size = 0
  while start < list.size {
    var end = min(start + size, list.size)
    while end < list.size and list[end - 1] is not :keep(_) { end += 1 }
    parts.push(list[start..end])
    start = end
  }

  sizes = parallel.map(parts, part => {
    var first: Size = 0, second: Size = 0
    for step in part {
      (first, second) = (first + step.read_size(), second + step.written_size())
    }

    (first, second)
  })

  var sections = List<Section>(), first_at: Size = 0, second_at: Size = 0
  for i, part in parts {
    first = Span { start: first_at, end: first_at + sizes[i].0 }
    second = Span { start: second_at, end: second_at + sizes[i].1 }
    sections.push(Section { edits: part, place: Gap { first, second } })
    (first_at, second_at) = (first.end, second.end)
  }

  sections
}
