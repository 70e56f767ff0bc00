// Takes lost messages out of their stripe's parity. Their bytes aren't known, so they can't be
// folded out as a deleted message's are. P and Q are worked out afresh at their offsets instead,
// from the messages that are kept.
import ./drives { Drives, Transfer }
import ./field
import ./layout { Offset, Place, Span }
import ./loss
import ./parity { byte_at, p_of, q_of, weight_in_q }
import ./repair { is_sound }
import ./repair
import ./stripe { Resident, Stripe }

// What a span of P and Q is to hold.
data Patch { span: Span, p: List<u8>, q: List<u8> }

// Leaves a stripe's columns as if they had only ever held `kept`, which is `stripe` without `lost`.
pub fn drop_from_parity(
  edit drives: Drives,
  stripe: Stripe,
  kept: Stripe,
  number: Size,
  lost: [Resident],
  edit meter: Transfer,
) {
  (p, q) = (drives.layout.p_column(), drives.layout.q_column())
  spec after = kept_columns(drives, kept, number)

  // A kept message may have to be worked out from the old parity, so every read comes first.
  var patches = List<Patch>()
  if drives.has(number, p) or drives.has(number, q) {
    for span in covered_spans(lost) {
      patches.push(new_parity(drives, stripe, kept, number, span, edit meter))
    }
  }

  for patch in patches {
    drives.write(number, p, patch.span, patch.p, edit meter)
    drives.write(number, q, patch.span, patch.q, edit meter)
  }

  drives.revise_missing(number, proof_only(after))
}

// A stripe's data columns with zeros in place of all but these messages, and then their P and Q.
spec fn kept_columns(drives: Drives, kept: Stripe, number: Int) -> [List<u8>] {
  (n, offsets) = (drives.layout.data_columns, range_list(0, drives.layout.column_size))
  columns = range_list(0, n).map(column => {
    offsets.map(at => if kept.is_live(column, at) {
      drives.byte(number, column, at)
    } else {
      u8(0)
    })
  })

  columns + [offsets.map(at => p_of(columns, at, n)), offsets.map(at => q_of(columns, at, n))]
}

// Returns the offsets that the messages cover, each once. Every span is inside one message.
fn covered_spans(residents: [Resident]) -> List<Span> {
  var spans = List<Span>(), reached: Offset = 0
  for resident in residents.sorted_by(resident => resident.span.start) {
    if resident.span.end <= reached { continue }
    spans.push(Span { start: max(reached, resident.span.start), end: resident.span.end })
    reached = resident.span.end
  }

  spans
}

fn new_parity(
  drives: Drives,
  stripe: Stripe,
  kept: Stripe,
  number: Size,
  span: Span,
  edit meter: Transfer,
) -> Patch {
  var p = List.filled(span.size(), u8(0)), q = List.filled(span.size(), u8(0))
  for column in 0..drives.layout.data_columns {
    bytes = kept_bytes(drives, stripe, kept, Place { stripe: number, column, span }, edit meter)
    field.add_multiple(edit p, 1, bytes)
    field.add_multiple(edit q, weight_in_q(column), bytes)
  }

  Patch { span, p, q }
}

// Returns the bytes at a place, with zeros in place of all but the kept messages. Those are worked
// out from `stripe`, since the lost ones are still in the parity.
fn kept_bytes(
  drives: Drives,
  stripe: Stripe,
  kept: Stripe,
  place: Place,
  edit meter: Transfer,
) -> List<u8> {
  claim terminates

  start = place.span.start
  var bytes = List.filled(place.span.size(), u8(0)), rest = place.span
  while kept.first_run(place.column, rest) is some(span) {
    decreases Int(rest.end) - rest.start

    edit run = bytes[span.start - start..span.end - start]
    if drives.read(place.stripe, place.column, span, edit meter) is some(stored) {
      run.copy_from(stored)
    } else {
      run.copy_from(repair.recover(drives, stripe, Place { ..place, span }, edit meter) else never)
    }

    rest.start = span.end
  }

  bytes
}
