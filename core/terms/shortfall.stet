// The words that the claims about a shortfall use, and their lemmas. None of this is compiled.
part of shortfall

pub spec fn is_left_out(shares: [SpanSet], column: Int, at: Int) -> Bool {
  0 <= column < shares.size and shares[column].has(at)
}

pub spec fn Shortfall.lacks(self, column: Int, at: Int) -> Bool {
  @afresh.has(at) or is_left_out(@shares, column, at)
}

pub spec fn Shortfall.lacks_any(self, column: Int, span: Span) -> Bool {
  any at in Int(span.start)..span.end { @lacks(column, at) }
}

pub spec fn Shortfall.is_below(self, end: Int) -> Bool {
  @afresh.is_below(end) and every share in @shares { share.is_below(end) }
}

// The sum of the shares that a column's byte doesn't lack.
pub spec fn Shortfall.held(self, layout: Layout, columns: [List<u8>], column: Size, at: Int) -> u8 {
  if @afresh.has(at) {
    0
  } else {
    held_of(layout, columns, @shares, column, at, layout.data_columns)
  }
}

// What the first n data columns add to a column's byte.
pub spec fn share_of(layout: Layout, columns: [List<u8>], column: Int, at: Int, n: Int) -> u8 {
  if column == layout.p_column() { return p_of(columns, at, n) }
  if column == layout.q_column() { return q_of(columns, at, n) }
  if column < n { byte_at(columns, column, at) } else { 0 }
}

// The same, without the shares that are left out.
pub spec fn held_of(
  layout: Layout,
  columns: [List<u8>],
  shares: [SpanSet],
  column: Size,
  at: Int,
  n: Int,
) -> u8 {
  if not 0 < n <= 255 { return 0 }
  held_of(layout, columns, shares, column, at, n - 1)
    ^ one_held(layout, columns, shares, column, at, n - 1)
}

pub spec fn one_held(
  layout: Layout,
  columns: [List<u8>],
  shares: [SpanSet],
  column: Size,
  at: Int,
  from: DataColumn,
) -> u8 {
  weight = weight_in(layout, column, from)
  if weight == 0 or is_left_out(shares, from, at) { return 0 }
  multiply(weight, byte_at(columns, from, at))
}

pub proof fn a_share_is_added(
  layout: Layout,
  columns: [List<u8>],
  column: Size,
  at: Int,
  from: DataColumn,
) {
  require from < layout.data_columns
  claim share_of(layout, columns, column, at, from + 1)
    == (share_of(layout, columns, column, at, from)
      ^ one_held(layout, columns, [], column, at, from))

  field.zero_and_one(byte_at(columns, from, at))
}

pub proof fn all_are_held(
  layout: Layout,
  columns: [List<u8>],
  shares: [SpanSet],
  column: Size,
  at: Int,
  n: Int,
) {
  require 0 <= n <= layout.data_columns, shares.is_empty()
  claim held_of(layout, columns, shares, column, at, n) == share_of(layout, columns, column, at, n)

  if n == 0 { return }
  all_are_held(layout, columns, shares, column, at, n - 1)
  a_share_is_added(layout, columns, column, at, n - 1)
}

// A change to bytes whose shares are left out makes no difference.
pub proof fn the_same_is_held(
  layout: Layout,
  was: [List<u8>],
  now: [List<u8>],
  shares: [SpanSet],
  column: Size,
  at: Int,
  n: Int,
) {
  require 0 <= n <= layout.data_columns
  require every from in 0..n {
    weight_in(layout, column, from) == 0
      or is_left_out(shares, from, at)
      or byte_at(now, from, at) == byte_at(was, from, at)
  }

  claim held_of(layout, now, shares, column, at, n) == held_of(layout, was, shares, column, at, n)

  if n > 0 {
    the_same_is_held(layout, was, now, shares, column, at, n - 1)
  }
}

// Leaving out more of one data column changes the sum by just that column's share.
pub proof fn one_is_left_out(
  layout: Layout,
  columns: [List<u8>],
  was: [SpanSet],
  now: [SpanSet],
  column: Size,
  at: Int,
  from: DataColumn,
  n: Int,
) {
  spec change = one_held(layout, columns, was, column, at, from)
    ^ one_held(layout, columns, now, column, at, from)

  require 0 <= n <= layout.data_columns
  require every other in 0..n {
    other == from or is_left_out(now, other, at) == is_left_out(was, other, at)
  }

  claim held_of(layout, columns, now, column, at, n)
    == (held_of(layout, columns, was, column, at, n) ^ if from < n { change } else { 0 })

  if n == 0 { return }
  one_is_left_out(layout, columns, was, now, column, at, from, n - 1)
  earlier = held_of(layout, columns, was, column, at, n - 1)
  last = one_held(layout, columns, was, column, at, n - 1)
  parity.xor_moves(earlier, last, change)
  parity.xor_cancels(earlier, last, one_held(layout, columns, now, column, at, n - 1))
}

// Whether a byte is the sum of the shares that a column lacks, of those of the first n data
// columns.
pub spec fn Shortfall.is_made_up_by(
  self,
  byte: u8,
  layout: Layout,
  columns: [List<u8>],
  column: Size,
  at: Int,
  n: Int,
) -> Bool {
  held = if @afresh.has(at) { 0 } else { held_of(layout, columns, @shares, column, at, n) }
  (held ^ byte) == share_of(layout, columns, column, at, n)
}

pub proof fn one_is_made_up(
  shortfall: Shortfall,
  was: u8,
  now: u8,
  layout: Layout,
  columns: [List<u8>],
  column: Size,
  at: Int,
  from: DataColumn,
) {
  spec weight = weight_in(layout, column, from)

  require from < layout.data_columns,
    shortfall.is_made_up_by(was, layout, columns, column, at, from)
  require now
    == if weight != 0 and shortfall.lacks(from, at) {
      was ^ multiply(weight, byte_at(columns, from, at))
    } else {
      was
    }

  claim shortfall.is_made_up_by(now, layout, columns, column, at, from + 1)

  a_share_is_added(layout, columns, column, at, from)
  held = if shortfall.afresh.has(at) {
    0
  } else {
    held_of(layout, columns, shortfall.shares, column, at, from)
  }

  parity.xor_moves(held, was, one_held(layout, columns, [], column, at, from))
}

pub proof fn one_more_is_lacking(
  was: Shortfall,
  now: Shortfall,
  layout: Layout,
  columns: [List<u8>],
  column: Size,
  at: Int,
  from: DataColumn,
) {
  spec held = was.held(layout, columns, column, at)

  require from < layout.data_columns, now.afresh.has(at) == was.afresh.has(at)
  require now.lacks(from, at) or not was.lacks(from, at)
  require every other: Int {
    other == from or is_left_out(now.shares, other, at) == is_left_out(was.shares, other, at)
  }

  claim now.held(layout, columns, column, at)
    == if now.lacks(from, at) and not was.lacks(from, at) {
      held ^ multiply(weight_in(layout, column, from), byte_at(columns, from, at))
    } else {
      held
    }

  one_is_left_out(layout, columns, was.shares, now.shares, column, at, from, layout.data_columns)
  field.zero_and_one(byte_at(columns, from, at))
}
