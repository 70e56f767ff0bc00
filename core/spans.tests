type Small = u32 where it <= 24

fn span_of(ends: (Small, Small)) -> Span {
  Span { start: min(ends.0, ends.1), end: max(ends.0, ends.1) }
}

test "a set has just the offsets that were added, in the fewest spans" (
  added: List<(Small, Small)>,
  asked: (Small, Small),
) {
  var set = SpanSet.new(), marks = List.filled(24, false)
  for span in added.map(span_of) {
    set.add(span)
    marks[span.start..span.end].fill(true)
  }

  var found = List.filled(24, false)
  for span in set.spans { found[span.start..span.end].fill(true) }
  expect found == marks
  expect set.spans.size == marks.chunks_by(is_marked => is_marked).count(run => run[0])

  span = span_of(asked)
  expect set.overlaps(span) == marks[span.start..span.end].has(true)
  expect set.size() == marks.count(is_marked => is_marked)

  var rest = copy span, gaps = SpanSet.new()
  while set.first_gap(rest) is some(gap) {
    expect not marks[gap.start..gap.end].has(true)
    gaps.add(gap)
    rest.start = gap.end
  }

  var joined = copy set
  joined.add_all(gaps)
  set.add(span)
  expect joined.spans == set.spans
}
