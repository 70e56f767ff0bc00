// What has to be worked out for a column of a missing drive. Each of a column's bytes is a sum of
// shares, one from each data column. A drive that's only unplugged still has most of them.
part terms/shortfall

import ./field { multiply }
import ./field
import ./layout { Layout, Span }
import ./parity { DataColumn, byte_at, p_of, q_of }
import ./parity
import ./spans { SpanSet }
import ./spans

// The column lacks every share at the offsets in `afresh`. `shares` has, for each data column so
// far, the offsets at which it lacks that one's.
pub data Shortfall { afresh: SpanSet = SpanSet.new(), shares: List<SpanSet> = [] }

// What a blank drive lacks.
pub fn Shortfall.everything(layout: Layout) -> Shortfall {
  claim result.is_below(layout.column_size)
  claim every at in 0..Int(layout.column_size) { result.afresh.has(at) }

  var afresh = SpanSet.new()
  afresh.add(Span.whole_column(layout))
  Shortfall { afresh }
}

// Returns all of the offsets at which it lacks a data column's share.
pub fn Shortfall.offsets(self, column: DataColumn) -> SpanSet {
  claim every at: Int { result.has(at) == @lacks(column, at) }
  claim every part: Span {
    if any span in result.spans { span.overlaps(part) } { @lacks_any(column, part) }
  }

  claim every end: Int {
    if @is_below(end) { result.is_below(end) }
  }

  var offsets = copy @afresh
  if @shares.get(column) is some(share) { offsets.add_all(share) }
  proof spans.an_overlap_has_an_offset(offsets)
  offsets
}

// Whether it lacks a data column's share anywhere in a span.
pub fn Shortfall.overlaps(self, column: DataColumn, span: Span) -> Bool {
  claim result == @lacks_any(column, span)

  @afresh.overlaps(span) or (@shares.get(column) is some(share) and share.overlaps(span))
}

// How many times a data column counts toward another column's bytes, or its own.
pub fn weight_in(layout: Layout, column: Size, data_column: DataColumn) -> u8 {
  if column == data_column or column == layout.p_column() { return 1 }
  if column == layout.q_column() { parity.weight_in_q(data_column) } else { 0 }
}
