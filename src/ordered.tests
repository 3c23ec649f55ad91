test "a search finds the spans that a filter does" {
  spans = [(1, 3), (3, 4), (6, 9)].map(((start, end)) => Span { start, end })
  start = each(0..10)
  span = Span { start, end: start + each(1..10) }
  expect within(span, spans, it => it.start)
    == spans.filter(it => span.start <= it.start < span.end)
  expect overlapping(span, spans)
    == spans.filter(it => max(it.start, span.start) < min(it.end, span.end))
}
