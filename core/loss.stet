// Which bytes are lost. That depends only on which drives are missing, and never on damage. P and Q
// can make up for two unknown bytes at each offset of a stripe. A byte that's in no live message is
// known to be zero, even on a drive that's missing.
part proofs/loss

import ./drives { Drives }
import ./drives as drive_laws
import ./layout { Offset, Place, Span }
import ./parity { DataColumn }
import ./stripe as records
import ./stripe { Resident, Stripe }

// Whether a column is missing, and holds parity or a live message's byte at an offset.
pub spec fn is_unknown(
  drives: Drives,
  stripe: Stripe,
  number: Size,
  column: Size,
  at: Int,
) -> Bool {
  not drives.has(number, column)
    and (column >= drives.layout.data_columns or stripe.is_live(column, at))
}

// A message's byte is lost if its drive is missing, and two other columns are unknown at its
// offset.
pub spec fn is_lost_at(
  drives: Drives,
  stripe: Stripe,
  number: Size,
  column: Size,
  at: Int,
) -> Bool {
  not drives.has(number, column) and any second in 0..drives.layout.drive_count() {
    any first in 0..second {
      first != column
        and second != column
        and is_unknown(drives, stripe, number, first, at)
        and is_unknown(drives, stripe, number, second, at)
    }
  }
}

pub spec fn has_lost_byte(drives: Drives, stripe: Stripe, place: Place) -> Bool {
  any at in Int(place.span.start)..place.span.end {
    is_lost_at(drives, stripe, place.stripe, place.column, at)
  }
}

// Whether each missing column that's live anywhere at a place is live at its first byte. Then a
// recipe for that byte serves for the rest.
pub spec fn is_worst_at_start(drives: Drives, stripe: Stripe, place: Place) -> Bool {
  every column in 0..drives.layout.data_columns {
    column == place.column
      or drives.has(place.stripe, column)
      or stripe.is_live(column, place.span.start)
      or every at in Int(place.span.start)..place.span.end { not stripe.is_live(column, at) }
  }
}

// Cuts a place wherever a run of messages starts in another missing column.
pub fn pieces(drives: Drives, stripe: Stripe, place: Place) -> List<Span> {
  proved require stripe.width() == drives.layout.data_columns and place.span.size() > 0
  claim are_pieces_of(result, place.span.start, place.span.end)
  claim every span in result { is_worst_at_start(drives, stripe, Place { ..place, span }) }
  claim terminates

  var cuts: List<Offset> = [place.span.end]
  for column in 0..drives.layout.data_columns {
    invariant every other in 0..column {
      other == place.column
        or drives.has(place.stripe, other)
        or has_run_starts(cuts, stripe, other, place.span.start, place.span.end)
    }

    if column == place.column or drives.has(place.stripe, column) { continue }
    cuts.append(run_starts(stripe, column, place.span))
  }

  cut_at(place.span, cuts)
}

// Whether the spans follow one another from start up to end, and none is empty.
pub spec fn are_pieces_of(spans: [Span], start: Int, end: Int) -> Bool {
  (spans.first()?.start else end) == start
    and (spans.last()?.end else start) == end
    and every i in 1..spans.size { spans[i - 1].end == spans[i].start }
    and every span in spans { start <= span.start < span.end <= end }
}

fn cut_at(whole: Span, cuts: [Offset]) -> List<Span> {
  proved require cuts.has(whole.end) and every cut in cuts { whole.start <= cut <= whole.end }
  claim are_pieces_of(result, whole.start, whole.end)
  claim every span in result {
    every cut in cuts { not span.start < cut < span.end }
  }

  ends = cuts.sorted()
  var spans = List<Span>(), start = whole.start
  for turn, end in ends {
    invariant start == if turn == 0 { whole.start } else { ends[turn - 1] }
    invariant are_pieces_of(spans, whole.start, start)

    if end > start { spans.push(Span { start, end }) }
    start = end
  }

  spans
}

// Whether a column never turns live between start and end without passing one of the cuts.
spec fn has_run_starts(cuts: [Offset], stripe: Stripe, column: Int, start: Int, end: Int) -> Bool {
  every at in start..end {
    every from in start..at {
      if stripe.is_live(column, at) and not stripe.is_live(column, from) {
        any cut in cuts { from < cut <= at }
      }
    }
  }
}

fn run_starts(stripe: Stripe, column: DataColumn, within: Span) -> List<Offset> {
  proved require column < stripe.width()
  claim every start in result { within.has(start) }
  claim has_run_starts(result, stripe, column, within.start, within.end)
  claim terminates

  var starts = List<Offset>(), rest = within
  while stripe.first_run(column, rest) is some(run) {
    decreases Int(rest.end) - rest.start
    invariant within.start <= rest.start and rest.end == within.end
    invariant has_run_starts(starts, stripe, column, within.start, rest.start)

    starts.push(run.start)
    rest.start = run.end
  }

  starts
}
