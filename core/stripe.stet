// Records which message is where in a stripe. Every other byte of its data columns is zero.
import ./layout { Span }
import ./parity { DataColumn }

pub type MessageId = distinct Int

// A deleted message's entry stays, with an empty span, so that deleting doesn't shift the others.
pub data Entry { id: MessageId, span: Span }

// The entries are in the order of their offsets. For each block of the column that they've reached,
// `first_in_block` has the index of the first one that reached it. With small messages, searching
// all of the entries would cost more cache misses than fetching the bytes does.
type Column { entries: List<Entry> = [], first_in_block: List<u32> = [] }

const block_size = 1024

pub type Stripe {
  columns: List<Column>,
  pub readonly live_bytes: Size = 0,
  pub readonly deleted_bytes: Size = 0,
}

pub fn Stripe.new(data_columns: Size) -> Stripe {
  Stripe { columns: List.filled(data_columns, Column {}) }
}

pub fn Stripe.add(edit self, id: MessageId, column: DataColumn, span: Span) {
  require span.size() > 0
  require (@columns[column].entries.last()?.span.end else 0) <= span.start

  @columns[column].push(Entry { id, span })
  @live_bytes += span.size()
}

pub fn Stripe.remove(edit self, column: DataColumn, span: Span) {
  edit entry = @columns[column].entries_after(span.start)[0]
  if entry.span != span { panic("only a live message is removed") }
  entry.span = Span { start: span.start, end: span.start }
  @live_bytes -= span.size()
  @deleted_bytes += span.size()
}

// The live messages, column by column.
pub fn Stripe.residents(self) -> List<Entry> {
  @columns.flat_map(column => column.entries.filter(entry => entry.span.size() > 0))
}

// Says that every column is about to be searched at an offset, so that their cache misses overlap.
pub fn Stripe.prefetch(self, offset: Size) {
  for column in @columns {
    if column.first_in_block.get(offset / block_size) is some(first) {
      column.entries.prefetch(first)
    }
  }
}

// Visits each stretch of a span that holds live messages, in order. Neighbors are joined into one.
pub fn Stripe.each_run(self, column: DataColumn, within: Span, visit: fn(Span)) {
  var start = within.start, end = within.start
  for entry in @columns[column].entries_after(within.start) {
    if entry.span.start >= within.end { break }
    if entry.span.start > end {
      if start < end { visit(Span { start, end }) }
      start = entry.span.start
    }

    end = min(entry.span.end, within.end)
  }

  if start < end { visit(Span { start, end }) }
}

// Whether any byte of a span belongs to a live message.
pub fn Stripe.holds_any(self, column: DataColumn, within: Span) -> Bool {
  var found = false
  @each_run(column, within, _ => { found = true })
  found
}

fn Column.push(edit self, entry: Entry) {
  @first_in_block.grow_to(Int(entry.span.end).ceil_div(block_size), u32(@entries.size))
  @entries.push(entry)
}

// The entries that end after an offset.
fn Column.entries_after(self, offset: Size) -> edit [Entry] {
  block = offset / block_size
  low = Int(@first_in_block.get(block) else return @entries[@entries.size..])
  high = if @first_in_block.get(block + 1) is some(next) { Int(next) + 1 } else { @entries.size }
  @entries[low + @entries[low..high].partition_point(entry => entry.span.end <= offset)..]
}
