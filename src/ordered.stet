// Finds a run of items by binary search, in a list that's in order.
import ./prose { Span }

// Passes over the items that come before the run, and returns those that come before its end.
pub inline fn run_of<T>(items: [T], is_before: fn(T) -> Bool, is_before_end: fn(T) -> Bool) -> [T] {
  later = items[items.partition_point(is_before)..]
  later[..later.partition_point(is_before_end)]
}

// Returns the items that start inside a span.
pub fn within<T>(span: Span, items: [T], start_of: pure fn(T) -> Size) -> [T] {
  run_of(items, item => start_of(item) < span.start, item => start_of(item) < span.end)
}

// Returns those of some spans that share a position with another. They can't overlap each other.
pub fn overlapping(span: Span, spans: [Span]) -> [Span] {
  run_of(spans, other => other.end <= span.start, other => other.start < span.end)
}
