// A set of a column's offsets, kept as the fewest spans.
import ./layout { Span }

pub type SpanSet { pub readonly spans: List<Span> = [] }
  claim every span in @spans { span.start < span.end }
  claim every j in 0..@spans.size {
    every i in 0..j { @spans[i].end < @spans[j].start }
  }

pub spec fn SpanSet.has(self, at: Int) -> Bool {
  any span in @spans { span.has(at) }
}

pub spec fn SpanSet.is_below(self, end: Int) -> Bool {
  every span in @spans { span.end <= end }
}

pub fn SpanSet.new() -> SpanSet {
  claim result.spans.is_empty()

  SpanSet {}
}

pub fn SpanSet.add(edit self, span: Span) {
  claim every at: Int { @has(at) == ((old self).has(at) or span.has(at)) }
  claim every end: Int {
    if (old self).is_below(end) and span.end <= end { @is_below(end) }
  }

  if span.size() == 0 { return }

  // The spans from first up to last touch the new one, and are joined to it.
  first = @spans.partition_point(other => other.end < span.start)
  last = @spans.partition_point(other => other.start <= span.end)
  if first == last { return @spans.insert(first, span) }
  @spans[first] = Span {
    start: min(span.start, @spans[first].start),
    end: max(span.end, @spans[last - 1].end),
  }

  @spans.remove_range(first + 1, last)
}

pub fn SpanSet.overlaps(self, span: Span) -> Bool {
  claim result == any other in @spans { other.overlaps(span) }

  next = @spans.get(@spans.partition_point(other => other.end <= span.start)) else return false
  max(next.start, span.start) < min(next.end, span.end)
}
