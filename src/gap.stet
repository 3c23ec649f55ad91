import ./prose { Span }

// A part of the first draft, and the part of the second that stands in its place. The unit says
// what the spans count, so that one kind of gap can't be passed for the other.
pub data GapIn<Unit> { first: Span, second: Span }

pub data ByteUnit {}
pub data TokenUnit {}

pub type Gap = GapIn<ByteUnit>
pub type TokenGap = GapIn<TokenUnit>

pub fn GapIn.is_empty(self) -> Bool { @first.size() == 0 and @second.size() == 0 }

pub fn GapIn.is_one_sided(self) -> Bool { @first.size() == 0 or @second.size() == 0 }

// Returns the position that has this place, if those of the first side come before the second's.
pub inline fn GapIn.item(self, place: Size) -> Size {
  if place < @first.size() { @first.start + place } else { @second.start + place - @first.size() }
}

pub fn GapIn.swapped(self) -> GapIn<Unit> { GapIn { first: @second, second: @first } }

pub fn GapIn.starting_at(self, first: Size, second: Size) -> GapIn<Unit> {
  GapIn { first: Span { ..@first, start: first }, second: Span { ..@second, start: second } }
}

pub fn GapIn.up_to(self, first: Size, second: Size) -> GapIn<Unit> {
  GapIn { first: Span { ..@first, end: first }, second: Span { ..@second, end: second } }
}

// Takes a prefix and a suffix of these sizes off both sides.
pub fn GapIn.without(self, prefix: Size, suffix: Size) -> GapIn<Unit> {
  GapIn {
    first: Span { start: @first.start + prefix, end: @first.end - suffix },
    second: Span { start: @second.start + prefix, end: @second.end - suffix },
  }
}
