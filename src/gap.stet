import ./prose { Span }

// A part of the first draft, and the part of the second that stands in its place.
pub data Gap { first: Span, second: Span }

pub fn Gap.is_empty(self) -> Bool { @first.size() == 0 and @second.size() == 0 }

pub fn Gap.is_one_sided(self) -> Bool { @first.size() == 0 or @second.size() == 0 }

// Returns the position that has this place, if those of the first side come before the second's.
pub inline fn Gap.item(self, place: Size) -> Size {
  if place < @first.size() { @first.start + place } else { @second.start + place - @first.size() }
}

pub fn Gap.swapped(self) -> Gap { Gap { first: @second, second: @first } }

pub fn Gap.starting_at(self, first: Size, second: Size) -> Gap {
  Gap { first: Span { ..@first, start: first }, second: Span { ..@second, start: second } }
}

pub fn Gap.up_to(self, first: Size, second: Size) -> Gap {
  Gap { first: Span { ..@first, end: first }, second: Span { ..@second, end: second } }
}

// Takes a prefix and a suffix of these sizes off both sides.
pub fn Gap.without(self, prefix: Size, suffix: Size) -> Gap {
  Gap {
    first: Span { start: @first.start + prefix, end: @first.end - suffix },
    second: Span { start: @second.start + prefix, end: @second.end - suffix },
  }
}
