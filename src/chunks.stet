// Divides two drafts into pairs of chunks that are likely to have the same text. A poor choice only
// costs time and memory.
import ./gap { Gap }
import ./input { Input }
import ./prose { Span }

// The second draft is searched for a probe, which is this many bytes from where a chunk of the
// first ends.
const probe_size = 48

// It's searched this far on each side of where they're expected.
const usual_reach = 2048

pub type Chunks {
  chunk_size: Size,
  count: Size = 0,
  first_at: Size = 0,
  second_at: Size = 0,
  offset: Int = 0,   // how much later the second draft had the last probe that was found
  misses: Size = 0,  // how many haven't been found since
} where chunk_size > 0

pub fn Chunks.new(chunk_size: Size) -> Chunks {
  require chunk_size > 0

  Chunks { chunk_size }
}

// Returns the next pair, and its number.
pub fn Chunks.next(edit self, first: Input, second: Input) -> (Size, Gap)? {
  if @first_at == first.size() and @second_at == second.size() { return none }

  first_end = min(@first_at + @chunk_size, first.size())
  second_end = if first_end == first.size() {
    min(@second_at + 2 * @chunk_size, second.size())
  } else {
    @find_offset(first, second, first_end)
    (first_end + @offset).clamp(@second_at, second.size())
  }

  place = Gap {
    first: Span { start: @first_at, end: first_end },
    second: Span { start: @second_at, end: second_end },
  }

  (@first_at, @second_at, @count) = (first_end, second_end, @count + 1)
  (@count - 1, place)
}

fn Chunks.find_offset(edit self, first: Input, second: Input, at: Size) {
  probe = first.read(Span { start: at, end: min(at + probe_size, first.size()) })

  // The search goes further after a miss, but less and less often, as the drafts may be unrelated.
  reach = if @misses.is_power_of_two() {
    16 * usual_reach * min(@misses, 1 << 16).pow(2)
  } else {
    usual_reach
  }

  around = Span {
    start: (at + @offset - reach).clamp(0, second.size()),
    end: (at + @offset + reach).clamp(0, second.size()),
  }

  if second.find(probe, around) is some(found) {
    (@offset, @misses) = (found - at, 0)
  } else {
    @misses += 1
  }
}
