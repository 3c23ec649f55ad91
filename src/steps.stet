// Walks an edit list, and keeps track of where each edit is in the two drafts.
import ./edits { Edit }
import ./gap { Gap }
import ./prose { Span }

// Gives each edit, with the bytes that it passes over and those that it writes.
pub type Steps { rest: [Edit], first_at: Size, second_at: Size }

// Takes some edits in a row, and where they start in each draft.
pub fn of(list: [Edit], first_at: Size = 0, second_at: Size = 0) -> Steps {
  Steps { rest: list, first_at, second_at }
}

pub Steps is Iterator {
  inline fn next(edit self) -> (read Edit, Gap)? {
    step = try @rest.first()
    place = Gap {
      first: Span { start: @first_at, end: @first_at + step.read_size() },
      second: Span { start: @second_at, end: @second_at + step.written_size() },
    }

    (@rest, @first_at, @second_at) = (@rest[1..], place.first.end, place.second.end)
    (step, place)
  }
}
