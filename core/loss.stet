// Which bytes are beyond repair. P and Q can make up for two unknown bytes at each offset of a
// stripe. A byte that's in no live message is known to be zero, even on a drive that's missing.
import ./drives { Drives }
import ./layout { Offset, Place, Span }
import ./parity { DataColumn }
import ./stripe { Stripe }

// Whether a column is missing, and holds parity or a live message's byte at an offset.
pub spec fn is_unknown(
  drives: Drives,
  stripe: Stripe,
  number: Size,
  column: Size,
  at: Int,
) -> Bool {
  not drives.has(number, column)
    and (column >= drives.layout.data_columns or stripe.is_live(column, at))
}

// A message's byte is lost if its drive is missing, and two other columns are unknown at its
// offset.
pub spec fn is_lost_at(
  drives: Drives,
  stripe: Stripe,
  number: Size,
  column: Size,
  at: Int,
) -> Bool {
  not drives.has(number, column) and any second in 0..drives.layout.drive_count() {
    any first in 0..second {
      first != column
        and second != column
        and is_unknown(drives, stripe, number, first, at)
        and is_unknown(drives, stripe, number, second, at)
    }
  }
}

pub spec fn has_lost_byte(drives: Drives, stripe: Stripe, place: Place) -> Bool {
  any at in Int(place.span.start)..place.span.end {
    is_lost_at(drives, stripe, place.stripe, place.column, at)
  }
}

// Whether none of a stripe's messages is lost.
pub spec fn is_intact(drives: Drives, stripe: Stripe, number: Size) -> Bool {
  every column in 0..drives.layout.data_columns {
    every at: Int {
      if stripe.is_live(column, at) { not is_lost_at(drives, stripe, number, column, at) }
    }
  }
}

// Cuts a place wherever a run of messages starts in another missing column. So whatever is unknown
// anywhere in a piece is unknown at its first byte, and a recipe for that byte serves for the rest.
pub fn pieces(drives: Drives, stripe: Stripe, place: Place) -> List<Span> {
  proved require stripe.width() == drives.layout.data_columns and place.span.size() > 0
  claim terminates

  var cuts: List<Offset> = [place.span.end]
  for column in 0..drives.layout.data_columns {
    if column == place.column or drives.has(place.stripe, column) { continue }
    cuts.append(run_starts(stripe, column, place.span))
  }

  cuts.sort()
  var spans = List<Span>(), start = place.span.start
  for end in cuts {
    if end > start { spans.push(Span { start, end }) }
    start = end
  }

  spans
}

fn run_starts(stripe: Stripe, column: DataColumn, within: Span) -> List<Offset> {
  proved require column < stripe.width()
  claim terminates

  var starts = List<Offset>(), rest = within
  while stripe.first_run(column, rest) is some(run) {
    decreases Int(rest.end) - rest.start

    starts.push(run.start)
    rest.start = run.end
  }

  starts
}
