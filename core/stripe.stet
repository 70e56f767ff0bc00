// Records which message is where in a stripe. Every other byte of its data columns is zero.
import ./layout { Span }
import ./parity { DataColumn }

pub type MessageId = distinct Int

// A deleted message's entry stays, with an empty span, so that deleting doesn't shift the others.
pub data Entry { id: MessageId, span: Span }

// Each column's entries are in the order of their offsets.
pub type Stripe {
  columns: List<List<Entry>>,
  pub readonly live_bytes: Size = 0,
  pub readonly deleted_bytes: Size = 0,
}

pub fn Stripe.new(data_columns: Size) -> Stripe {
  Stripe { columns: List.filled(data_columns, []) }
}

pub fn Stripe.add(edit self, id: MessageId, column: DataColumn, span: Span) {
  require span.size() > 0
  require (@columns[column].last()?.span.end else 0) <= span.start

  @columns[column].push(Entry { id, span })
  @live_bytes += span.size()
}

pub fn Stripe.remove(edit self, column: DataColumn, span: Span) {
  edit entry = @columns[column][@first_ending_after(column, span.start)]
  if entry.span != span { panic("only a live message is removed") }
  entry.span = Span { start: span.start, end: span.start }
  @live_bytes -= span.size()
  @deleted_bytes += span.size()
}

// The live messages, column by column.
pub fn Stripe.residents(self) -> List<Entry> {
  @columns.flat_map(entries => entries.filter(entry => entry.span.size() > 0))
}

// Visits each stretch of a span that holds live messages, in order. Neighbors are joined into one.
pub fn Stripe.each_run(self, column: DataColumn, within: Span, visit: fn(Span)) {
  var start = within.start, end = within.start
  for entry in @columns[column][@first_ending_after(column, within.start)..] {
    if entry.span.start >= within.end { break }
    if entry.span.start > end {
      if start < end { visit(Span { start, end }) }
      start = entry.span.start
    }

    end = min(entry.span.end, within.end)
  }

  if start < end { visit(Span { start, end }) }
}

// Whether any byte of a span belongs to a live message.
pub fn Stripe.holds_any(self, column: DataColumn, within: Span) -> Bool {
  var found = false
  @each_run(column, within, _ => { found = true })
  found
}

fn Stripe.first_ending_after(self, column: DataColumn, offset: Size) -> Int {
  @columns[column].partition_point(entry => entry.span.end <= offset)
}
