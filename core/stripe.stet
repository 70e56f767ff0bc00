// Records which message is where in a stripe, and its checksums. Every other byte of the stripe's
// data columns is zero.
part proofs/stripe

import ./checksum { are_alike, checksum_of, chunk_size, is_chunk_of }
import ./checksum
import ./layout { Offset, Place, Span }
import ./parity { DataColumn }

pub type MessageId = distinct Int

// A live message, and where it is in its stripe.
pub data Resident { id: MessageId, column: DataColumn, span: Span }

pub fn Resident.place_in(self, stripe: Size) -> Place {
  Place { stripe, column: @column, span: @span }
}

// A deleted message's entry stays, with an empty span, so that deleting doesn't shift the others.
data Entry { id: MessageId, span: Span, first_checksum: u64 }

// `filled` is where the last message ends, even if it has been deleted. For each block of the
// column that the entries have reached, `first_in_block` has the index of the first one that
// reached it. With small messages, searching all of the entries would cost more cache misses than
// fetching the bytes does.
//
// Most messages have one chunk, whose checksum is in the entry. No two later chunks start within
// chunk_size of each other, so `later_checksums` has each by its offset divided by that.
//
// `given` has the true bytes of each message in turn, even a deleted one. Only proofs see it.
type Column {
  entries: List<Entry> = [],
  first_in_block: List<u32> = [],
  later_checksums: List<u64> = [],
  filled: Offset = 0,
  given: ProofOnly<List<u8>> = proof_only([]),
}
  // The entries are in order, and none is on top of another.
  claim every j in 0..@entries.size {
    every i in 0..j { @entries[i].span.end <= @entries[j].span.start }
  }
  claim @entries.size <= @filled, every entry in @entries { entry.span.end <= @filled }
  // The index has every block, and is right about each.
  claim (@first_in_block.size - 1) * block_size < @filled <= @first_in_block.size * block_size
  claim every first in @first_in_block { first < @entries.size }
  claim every block, first in @first_in_block {
    every i, entry in @entries {
      (i >= first or entry.span.end <= block * block_size)
        and (i <= first or entry.span.start > block * block_size)
    }
  }
  // Each chunk's checksum is that of its true bytes.
  claim @given.size == @filled and @later_checksums.size <= Int(@filled).ceil_div(chunk_size)
  claim every entry in @entries { has_checksums(entry, @later_checksums, @given) }

spec fn has_checksums(entry: Entry, later: [u64], given: [u8]) -> Bool {
  entry.span.end <= given.size and every chunk: Span {
    if is_chunk_of(chunk, entry.span) {
      if chunk.start == entry.span.start {
        entry.first_checksum == checksum_of(given[chunk.start..chunk.end])
      } else {
        later.get(chunk.start / chunk_size) == checksum_of(given[chunk.start..chunk.end])
      }
    }
  }
}

const block_size = 1024

pub type Stripe {
  columns: List<Column>,
  pub readonly live_bytes: Size = 0,
  pub readonly deleted_bytes: Size = 0,
} where columns.size <= 255
  claim @live_bytes == @columns.sum(column => column.live_bytes())
  claim @live_bytes + @deleted_bytes == @columns.sum(column => Int(column.filled))

pub spec fn Stripe.width(self) -> Int { @columns.size }

// How much of a column has been given to messages, including those that were deleted since.
pub spec fn Stripe.filled(self, column: Int) -> Int {
  if 0 <= column < @columns.size { @columns[column].filled } else { 0 }
}

pub spec fn Stripe.holds(self, resident: Resident) -> Bool {
  resident.column < @columns.size
    and resident.span.start < resident.span.end
    and any entry in @columns[resident.column].entries {
      entry.id == resident.id and entry.span == resident.span
    }
}

// Whether a byte belongs to a live message.
pub spec fn Stripe.is_live(self, column: Int, at: Int) -> Bool {
  0 <= column < @columns.size
    and any entry in @columns[column].entries { entry.span.start <= at < entry.span.end }
}

// The true bytes of all the messages that a column has been given.
pub spec fn Stripe.given(self, column: Int) -> [u8] {
  claim result.size == @filled(column)

  if 0 <= column < @columns.size { @columns[column].given } else { [] }
}

pub spec fn Stripe.is_vacant(self) -> Bool {
  every resident: Resident { not @holds(resident) } and every column: Int {
    every at: Int { not @is_live(column, at) }
  }
}

spec fn Column.live_bytes(self) -> Int { @entries.sum(entry => entry.span.end - entry.span.start) }

pub fn Stripe.new(data_columns: Size) -> Stripe {
  require data_columns <= 255
  claim result.width() == data_columns and result.live_bytes == 0 and result.deleted_bytes == 0
  claim every column: Int { result.filled(column) == 0 }
  claim result.is_vacant()

  Stripe { columns: List.filled(data_columns, Column {}) }
}

// Records a message, which starts where the column's last one ended. `meant` is its true bytes.
pub fn Stripe.add(
  edit self,
  id: MessageId,
  column: DataColumn,
  span: Span,
  message: [u8],
  meant: ProofOnly<List<u8>>,
) {
  proved require column < @width() and @filled(column) == span.start < span.end
  proved require message.size == span.size() and are_alike(message, meant)
  claim every c: Int {
    @given(c) == if c == column { (old self).given(c) + meant } else { (old self).given(c) }
  }

  claim @width() == (old self).width()
  claim @live_bytes == old @live_bytes + span.size() and @deleted_bytes == old @deleted_bytes
  claim every c: Int {
    @filled(c) == if c == column { span.end } else { (old self).filled(c) }
  }

  claim every other: Resident {
    @holds(other) == ((old self).holds(other) or other == Resident { id, column, span })
  }

  claim every c: Int {
    every at: Int {
      @is_live(c, at)
        == ((old self).is_live(c, at) or (c == column and span.start <= at < span.end))
    }
  }

  @columns[column].push(id, span, message, meant)
  @live_bytes += span.size()
}

pub fn Stripe.remove(edit self, id: MessageId, column: DataColumn, span: Span) {
  proved require @holds(Resident { id, column, span })
  claim @width() == (old self).width()
  claim @live_bytes == old @live_bytes - span.size()
    and @deleted_bytes == old @deleted_bytes + span.size()
  claim every c: Int {
    @filled(c) == (old self).filled(c) and @given(c) == (old self).given(c)
  }

  claim every other: Resident {
    @holds(other) == ((old self).holds(other) and other != Resident { id, column, span })
  }

  claim every c: Int {
    every at: Int {
      @is_live(c, at)
        == ((old self).is_live(c, at) and not (c == column and span.start <= at < span.end))
    }
  }

  index = @columns[column].first_after(span.start)
  @columns[column].entries[index].span = Span { start: span.start, end: span.start }
  @live_bytes -= span.size()
  @deleted_bytes += span.size()
}

pub fn Stripe.without(self, residents: [Resident]) -> Stripe {
  proved require is_in_order(residents) and every resident in residents { @holds(resident) }
  claim result.is_without(self, residents)
  claim result.live_bytes == @live_bytes - residents.sum(resident => resident.span.size())

  var rest = copy self
  for resident in residents { rest.remove(resident.id, resident.column, resident.span) }

  rest
}

// Whether it's another stripe with just these messages deleted.
pub spec fn Stripe.is_without(self, whole: Stripe, gone: [Resident]) -> Bool {
  @width() == whole.width()
    and every column: Int {
      @filled(column) == whole.filled(column) and @given(column) == whole.given(column)
    }
    and every resident: Resident {
      @holds(resident) == (whole.holds(resident) and not gone.has(resident))
    }
    and every column: Int {
      every at: Int {
        @is_live(column, at)
          == (whole.is_live(column, at)
            and not any resident in gone { resident.column == column and resident.span.has(at) })
      }
    }
}

// The live messages, column by column.
pub fn Stripe.residents(self) -> List<Resident> {
  claim every resident in result { @holds(resident) }
  claim every resident: Resident {
    if @holds(resident) { result.has(resident) }
  }

  claim is_in_order(result)
  claim result.sum(resident => resident.span.size()) == @live_bytes

  var found = List<Resident>()
  for number, column in @columns {
    invariant every r in found { r.column < number and @holds(r) }
    invariant every r: Resident {
      if r.column < number and @holds(r) { found.has(r) }
    }

    invariant is_in_order(found)
    invariant found.sum(resident => resident.span.size())
      == @columns[..number].sum(c => c.live_bytes())

    spec earlier = found
    for i, entry in column.entries {
      invariant every r in found {
        if r.column == number {
          every k in i..column.entries.size { r.span.end <= column.entries[k].span.start }
        }
      }

      invariant every r in earlier { found.has(r) }
      invariant every e in column.entries[..i] {
        if e.span.start < e.span.end {
          found.has(Resident { id: e.id, column: number, span: e.span })
        }
      }

      invariant found.sum(resident => resident.span.size())
        == earlier.sum(resident => resident.span.size())
          + column.entries[..i].sum(e => e.span.end - e.span.start)

      if entry.span.size() > 0 {
        found.push(Resident { id: entry.id, column: number, span: entry.span })
      }
    }
  }

  found
}

pub spec fn is_in_order(residents: [Resident]) -> Bool {
  every j, later in residents {
    every i in 0..j {
      residents[i].column < later.column
        or (residents[i].column == later.column and residents[i].span.end <= later.span.start)
    }
  }
}

pub fn Stripe.checksum(self, resident: Resident, chunk: Span) -> u64 {
  proved require @holds(resident) and is_chunk_of(chunk, resident.span)
  claim result == checksum_of(@given(resident.column)[chunk.start..chunk.end])

  column = @columns[resident.column]
  if chunk.start > resident.span.start { return column.later_checksums[chunk.start / chunk_size] }
  column.entries[column.first_after(chunk.start)].first_checksum
}

// Says that every column is about to be searched at an offset, so that their cache misses overlap.
pub fn Stripe.prefetch(self, offset: Size) {
  for column in 0..@columns.size { @prefetch_entry(column, offset) }
}

pub fn Stripe.prefetch_entry(self, column: DataColumn, offset: Size) {
  proved require column < @width()

  if @columns[column].first_in_block.get(offset / block_size) is some(first) {
    @columns[column].entries.prefetch(first)
  }
}

// Returns the first stretch of a span that holds live messages. Neighbors are joined into one.
pub fn Stripe.first_run(self, column: DataColumn, within: Span) -> Span? {
  proved require column < @width()
  claim if result is some(run) { within.start <= run.start < run.end <= within.end }
  claim if result is some(run) {
    every at in Int(run.start)..run.end { @is_live(column, at) }
  }

  claim if result is some(run) { run.end == within.end or not @is_live(column, run.end) }
  claim every at in Int(within.start)..(result?.start else within.end) { not @is_live(column, at) }

  if within.size() == 0 { return none }
  entries = @columns[column].entries
  var start = within.start, end = within.start
  for i in @columns[column].first_after(within.start)..entries.size {
    invariant within.start <= start <= end <= within.end

    // Nothing before start is live.
    invariant every at in Int(within.start)..start { not @is_live(column, at) }

    // Everything from there up to end is.
    invariant every at in Int(start)..end { @is_live(column, at) }
    invariant every k in 0..i { min(entries[k].span.end, within.end) <= end }
    invariant every k in i..entries.size { end <= entries[k].span.end }

    span = entries[i].span
    if span.start >= within.end { break }
    if span.start > end {
      if start < end { break }
      start = span.start
    }

    end = min(span.end, within.end)
  }

  if start < end { Span { start, end } } else { none }
}

// Returns the first live message that has a byte in a span. It may reach past either end.
pub fn Stripe.first_resident(self, column: DataColumn, within: Span) -> Resident? {
  proved require column < @width()
  claim if result is some(resident) {
    @holds(resident) and resident.column == column and resident.span.overlaps(within)
  }

  claim if result is some(resident) { resident.span.end <= @filled(column) }

  claim every at in Int(within.start)..(result?.span.start else within.end) {
    not @is_live(column, at)
  }

  if within.size() == 0 { return none }
  entries = @columns[column].entries
  for i in @columns[column].first_after(within.start)..entries.size {
    Entry { id, span, .. } = entries[i]
    if span.start >= within.end { break }
    if span.size() > 0 { return Resident { id, column, span } }
  }

  none
}

// Returns the live messages that have a byte in a span of any column.
pub fn Stripe.residents_at(self, span: Span) -> List<Resident> {
  claim every resident: Resident {
    result.has(resident) == (@holds(resident) and resident.span.overlaps(span))
  }

  if span.size() == 0 { return [] }
  var found = List<Resident>()
  for number, column in @columns {
    invariant every r: Resident {
      found.has(r) == (r.column < number and @holds(r) and r.span.overlaps(span))
    }

    spec earlier = found
    for i in column.first_after(span.start)..column.entries.size {
      invariant every r in found { r.column <= number and @holds(r) and r.span.overlaps(span) }
      invariant every r in earlier { found.has(r) }
      invariant every e in column.entries[..i] {
        if e.span.overlaps(span) {
          found.has(Resident { id: e.id, column: number, span: e.span })
        }
      }

      entry = column.entries[i]
      if entry.span.start >= span.end { break }
      if entry.span.size() > 0 {
        found.push(Resident { id: entry.id, column: number, span: entry.span })
      }
    }
  }

  found
}

fn Column.push(edit self, id: MessageId, span: Span, message: [u8], meant: ProofOnly<List<u8>>) {
  proved require @filled == span.start < span.end
  proved require message.size == span.size() and are_alike(message, meant)
  claim @entries == old @entries + [Entry { id, span, first_checksum: checksum.of_chunk(meant, 0) }]
  claim @filled == span.end and @given == old @given + meant

  add_later_checksums(edit @later_checksums, span.start / chunk_size, message)
  @first_in_block.grow_to(Int(span.end).ceil_div(block_size), u32(@entries.size))
  @entries.push(Entry { id, span, first_checksum: checksum.of(message.first_items(chunk_size)) })
  @filled = span.end
  @given = proof_only(@given + meant)

  proof checksums_are_added(@entries[@entries.size - 1], @later_checksums, old @given, meant)
}

// Adds the checksums of a message's chunks other than the first, which would be at first_slot.
fn add_later_checksums(edit later: List<u64>, first_slot: Size, message: [u8]) {
  spec count = message.size.ceil_div(chunk_size)
  proved require message.size > 0 and later.size <= first_slot + 1
  proved require first_slot + count <= u32.max_value()
  claim (old later).is_prefix_of(later) and later.size <= first_slot + count
  claim every number in 1..count {
    later.get(first_slot + number) == checksum.of_chunk(message, number)
  }

  for number in 1..message.size.ceil_div(chunk_size) {
    invariant (old later).is_prefix_of(later) and later.size <= first_slot + number

    later.grow_to(first_slot + number, 0)
    start = number * chunk_size
    later.push(checksum.of(message[start..min(start + chunk_size, message.size)]))
  }
}

// The index of the first entry that ends after an offset.
fn Column.first_after(self, offset: Size) -> Size {
  claim result <= @entries.size
  claim every i, entry in @entries { (entry.span.end > offset) == (i >= result) }

  block = offset / block_size
  low = Int(@first_in_block.get(block) else return @entries.size)
  high = if @first_in_block.get(block + 1) is some(next) { Int(next) + 1 } else { @entries.size }
  low + @entries[low..high].partition_point(entry => entry.span.end <= offset)
}
