// The words that a record's claims use, and their lemmas. None of this is compiled.
part of unplugged

pub spec fn OutageRecord.on_drive(self) -> [u8] { @stored }

pub spec fn OutageRecord.size(self) -> Int { @blank_size else @stored.size }

pub spec fn OutageRecord.last_seen(self) -> [List<u8>] { @seen }

// What it will hold at an offset once it's plugged in, before its shortfall is added.
pub spec fn OutageRecord.byte(self, at: Int) -> u8 {
  if @shortfall.afresh.has(at) { return 0 }
  after_folds(if @blank_size is none { @stored.get(at) else 0 } else { 0 }, @folds, at)
}

spec fn after_folds(byte: u8, folds: [Fold], at: Int) -> u8 {
  last = folds.last() else return byte
  before = after_folds(byte, folds[..folds.size - 1], at)
  if last.span.has(at) {
    before ^ multiply(last.factor, last.bytes[at - last.span.start])
  } else {
    before
  }
}

// Whether it has recorded all that's needed to end up as one of a stripe's columns.
pub spec fn OutageRecord.leads_to(
  self,
  layout: Layout,
  columns: [List<u8>],
  column: Size,
  was_damaged: Bool,
) -> Bool {
  columns.get(column) is some(right)
    and @size() == right.size
    and (was_damaged
      or (@has_its_shares(layout, column)
        and @lacks_each_change(layout, columns, column)
        and every at, byte in right { @stale.has(at) or @byte(at) == byte }))
}

// Whether its bytes are made of just the shares that it doesn't lack.
pub spec fn OutageRecord.has_its_shares(self, layout: Layout, column: Size) -> Bool {
  opaque

  every at in 0..@size() { @byte(at) == @shortfall.held(layout, @seen, column, at) }
}

// Whether it lacks the share of each byte that has changed.
spec fn OutageRecord.lacks_each_change(
  self,
  layout: Layout,
  columns: [List<u8>],
  column: Size,
) -> Bool {
  every from in 0..layout.data_columns {
    every at: Int {
      (from != column and column < layout.data_columns)
        or @shortfall.lacks(from, at)
        or byte_at(columns, from, at) == byte_at(@seen, from, at)
    }
  }
}

// Whether it has recorded each byte that its column depends on, and that differs in `now`.
pub spec fn OutageRecord.expects(
  self,
  layout: Layout,
  was: [List<u8>],
  now: [List<u8>],
  column: Size,
) -> Bool {
  every from in 0..layout.drive_count() {
    every at: Int {
      if byte_at(now, from, at) != byte_at(was, from, at) {
        (from != column or @stale.has(at))
          and (from >= layout.data_columns
            or (from != column and column < layout.data_columns)
            or @shortfall.lacks(from, at))
      }
    }
  }
}

pub proof fn it_leads_to_what_it_expects(
  record: OutageRecord,
  layout: Layout,
  was: [List<u8>],
  now: [List<u8>],
  column: Size,
  was_damaged: Bool,
) {
  require column < layout.drive_count(), column < now.size, now[column].size == record.size()
  require record.leads_to(layout, was, column, was_damaged)
  require was_damaged or record.expects(layout, was, now, column)
  claim record.leads_to(layout, now, column, was_damaged)
}

// Whether it's a later record of the same columns, and still has its shares.
pub spec fn OutageRecord.follows(self, before: OutageRecord) -> Bool {
  @size() == before.size() and identical(@seen, before.seen) and every layout: Layout {
    every column: Size {
      if before.has_its_shares(layout, column) { @has_its_shares(layout, column) }
    }
  }
}

pub proof fn only_its_shortfall_is_missing(
  record: OutageRecord,
  layout: Layout,
  columns: [List<u8>],
  column: Size,
) {
  require record.leads_to(layout, columns, column, false)
  claim every at in 0..record.size() {
    record.byte(at) == record.shortfall.held(layout, columns, column, at)
  } by {
    if not record.shortfall.afresh.has(at) {
      shortfalls.the_same_is_held(
        layout, record.seen, columns, record.shortfall.shares, column, at, layout.data_columns,
      )
    }
  }
}

// Whether it has missed nothing since the stripe had these columns, and it had these bytes.
pub spec fn OutageRecord.is_up_to_date(self, bytes: [u8], columns: [List<u8>]) -> Bool {
  @size() == bytes.size
    and identical(@seen, columns)
    and @shortfall.shares.is_empty()
    and @shortfall.afresh.spans.is_empty()
    and every at, byte in bytes { @byte(at) == byte }
}

pub proof fn it_starts_with_every_share(
  record: OutageRecord,
  layout: Layout,
  columns: [List<u8>],
  column: Size,
) {
  require column < layout.drive_count(), columns.size == layout.drive_count()
  require record.is_up_to_date(columns[column], columns), has_parity(columns, layout.data_columns)
  claim record.has_its_shares(layout, column)

  prove every at in 0..record.size() {
    record.byte(at) == record.shortfall.held(layout, columns, column, at)
  } by {
    shortfalls.all_are_held(
      layout, columns, record.shortfall.shares, column, at, layout.data_columns,
    )
  }
}

// Whether a change starts from the bytes whose shares it has at a place.
pub spec fn OutageRecord.has_seen(self, place: Place, change: Change) -> Bool {
  every at in Int(place.span.start)..place.span.end {
    @shortfall.lacks(place.column, at)
      or change.starts_from(byte_at(@seen, place.column, at), at - place.span.start)
  }
}

// Whether a byte can be what's at an index of a message's place, just before a change.
pub spec fn Change.starts_from(self, byte: u8, index: Int) -> Bool {
  match self {
    :put => byte == 0
    :delete(message) => message.get(index) == byte
    :drop => true
  }
}

pub spec fn Change.fits(self, place: Place) -> Bool {
  if self is :delete(message) { message.size == place.span.size() } else { true }
}
