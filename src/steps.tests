test "each edit comes with its place in both drafts" {
  list: List<Edit> = [
    :keep(2),
    :cut(3),
    :delete(['a']),
    :insert(['b', 'c']),
    :paste(Span { start: 12, end: 15 }),
  ]

  expect of(list, 10, 20)
      .map(((_, at)) => (at.first.start, at.first.end, at.second.start, at.second.end))
    == [(10, 12, 20, 22), (12, 15, 22, 22), (15, 16, 22, 22), (16, 16, 22, 24), (16, 16, 24, 27)]
}
