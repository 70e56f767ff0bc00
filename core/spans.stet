// A set of a column's offsets, kept as the fewest spans.
import ./count { plus }
import ./layout { Span }

pub type SpanSet { pub readonly spans: List<Span> = [] }
  claim every span in @spans { span.start < span.end }
  claim every j in 0..@spans.size {
    every i in 0..j { @spans[i].end < @spans[j].start }
  }

pub spec fn SpanSet.has(self, at: Int) -> Bool {
  any span in @spans { span.has(at) }
}

pub spec fn SpanSet.is_below(self, end: Int) -> Bool {
  every span in @spans { span.end <= end }
}

pub fn SpanSet.new() -> SpanSet {
  claim result.spans.is_empty()

  SpanSet {}
}

pub fn SpanSet.add(edit self, span: Span) {
  claim every at: Int { @has(at) == ((old self).has(at) or span.has(at)) }
  claim every end: Int {
    if (old self).is_below(end) and span.end <= end { @is_below(end) }
  }

  if span.size() == 0 { return }

  // The spans from first up to last touch the new one, and are joined to it.
  first = @spans.partition_point(other => other.end < span.start)
  last = @spans.partition_point(other => other.start <= span.end)
  if first == last { return @spans.insert(first, span) }
  @spans[first] = Span {
    start: min(span.start, @spans[first].start),
    end: max(span.end, @spans[last - 1].end),
  }

  @spans.remove_range(first + 1, last)
}

pub fn SpanSet.add_all(edit self, other: SpanSet) {
  claim every at: Int { @has(at) == ((old self).has(at) or other.has(at)) }
  claim every end: Int {
    if (old self).is_below(end) and other.is_below(end) { @is_below(end) }
  }

  for span in other.spans { @add(span) }
}

// How many offsets it has.
pub fn SpanSet.size(self) -> Int {
  claim result >= 0

  var size = 0
  for span in @spans { size = plus(size, span.size()) }
  size
}

// Returns the first stretch of a span that has none of its offsets.
pub fn SpanSet.first_gap(self, within: Span) -> Span? {
  claim if result is some(gap) {
    within.start <= gap.start < gap.end <= within.end
      and every at in Int(gap.start)..gap.end { not @has(at) }
  }

  claim every at in Int(within.start)..(result?.start else within.end) { @has(at) }

  next = @spans.partition_point(span => span.start <= within.start)
  start = if next == 0 { within.start } else { max(within.start, @spans[next - 1].end) }
  end = if next == @spans.size { within.end } else { min(within.end, @spans[next].start) }
  if start < end { Span { start, end } } else { none }
}

pub fn SpanSet.overlaps(self, span: Span) -> Bool {
  claim result == any at in Int(span.start)..span.end { @has(at) }

  next = @spans.get(@spans.partition_point(other => other.end <= span.start)) else return false
  first = max(next.start, span.start)
  prove @has(first)
  first < min(next.end, span.end)
}

pub proof fn an_overlap_has_an_offset(set: SpanSet) {
  claim every span in set.spans {
    every part: Span {
      if span.overlaps(part) { set.has(max(span.start, part.start)) }
    }
  }
}
