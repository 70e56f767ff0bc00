// Takes lost messages out of their stripe's parity. Their bytes aren't known, so they can't be
// folded out as a deleted message's are. P and Q are worked out afresh at their offsets instead,
// from the messages that are kept.
part terms/dropping

import ./checking { can_keep, kept_byte }
import ./drives { Drives, Transfer }
import ./field { multiply }
import ./field
import ./layout { Offset, Place, Span }
import ./parity { byte_at, p_of, q_of, weight_in_q }
import ./parity
import ./repair { is_sound }
import ./repair
import ./stripe { Resident, Stripe }

// What a span of P and Q is to hold.
data Patch { span: Span, p: List<u8>, q: List<u8> }

// Leaves a stripe's columns as if they had only ever held `kept`, which is `stripe` without `lost`.
pub fn drop_from_parity(
  edit drives: Drives,
  stripe: Stripe,
  kept: Stripe,
  number: Size,
  lost: [Resident],
  edit meter: Transfer,
) {
  proved require is_sound(drives, stripe, number) and can_keep(drives, stripe, kept, number)
  proved require kept.is_without(stripe, lost)
  proved require every resident in lost {
    resident.span.end <= drives.layout.column_size and not drives.has(number, resident.column)
  }

  claim is_sound(drives, kept, number) and drives.differs_only_in(old drives, number)
  claim every column in 0..drives.layout.data_columns {
    every at: Int {
      if kept.is_live(column, at) {
        drives.byte(number, column, at) == (old drives).byte(number, column, at)
      }
    }
  }

  claim before Drives.read(_, n, _, span, _) { n == number and is_inside_one(span, lost) }
  claim before Drives.write(_, n, _, span) { n == number and is_inside_one(span, lost) }

  layout = drives.layout
  spec columns = kept_data(drives, kept, number)
  if drives.has(number, layout.p_column()) or drives.has(number, layout.q_column()) {
    // A kept message may have to be worked out from the old parity, so every read comes first.
    patches = new_patches(drives, stripe, kept, number, lost, edit meter)
    prove every at in 0..Int(layout.column_size) {
      has_parity_of(drives, number, columns, at) or any patch in patches { patch.span.has(at) }
    } by {
      if not any resident in lost { resident.span.has(at) } {
        parity_stands(drives, stripe, kept, number, at)
      }
    }

    write_patches(edit drives, number, patches, proof_only(columns), edit meter)
  }

  // The lost messages were all on missing drives, so there's nothing to zero.
  spec revised = with_parity(columns, layout.column_size)
  proof with_parity_has_parity(columns, layout.column_size)
  prove every column, bytes in revised {
    if drives.has(number, column) { bytes == drives.columns(number)[column] }
  } by {
    prove every at in 0..Int(layout.column_size) {
      bytes[at] == drives.byte(number, column, at)
    } by {
      if column < layout.data_columns {
        prove byte_at(columns, column, at) == kept_byte(old drives, kept, number, column, at)
      } else {
        prove has_parity_of(drives, number, columns, at)
      }
    }
  }

  drives.revise_missing(number, proof_only(revised))
}

fn new_patches(
  drives: Drives,
  stripe: Stripe,
  kept: Stripe,
  number: Size,
  lost: [Resident],
  edit meter: Transfer,
) -> List<Patch> {
  proved require is_sound(drives, stripe, number) and can_keep(drives, stripe, kept, number)
  proved require every resident in lost { resident.span.end <= drives.layout.column_size }
  claim every patch in result {
    is_inside_one(patch.span, lost)
      and patch.is_parity_of(kept_data(drives, kept, number), drives.layout.data_columns)
  }

  claim every resident in lost {
    every at in Int(resident.span.start)..resident.span.end {
      any patch in result { patch.span.has(at) }
    }
  }

  claim before Drives.read(_, n, _, span, _) { n == number and is_inside_one(span, lost) }

  var patches = List<Patch>()
  spans = covered_spans(lost)
  for turn, span in spans {
    invariant patches.size == turn and every k in 0..turn { patches[k].span == spans[k] }

    patches.push(new_patch(drives, stripe, kept, number, span, edit meter))
  }

  patches
}

fn write_patches(
  edit drives: Drives,
  number: Size,
  patches: [Patch],
  columns: ProofOnly<List<List<u8>>>,
  edit meter: Transfer,
) {
  proved require drives.is_allocated(number)
  proved require every patch in patches {
    patch.span.end <= drives.layout.column_size
      and patch.is_parity_of(columns, drives.layout.data_columns)
  }

  claim has_same_data(drives, old drives, number)
  claim every at: Int {
    if has_parity_of(old drives, number, columns, at)
        or any patch in patches { patch.span.has(at) } {
      has_parity_of(drives, number, columns, at)
    }
  }

  for turn, patch in patches {
    invariant has_same_data(drives, old drives, number)
    invariant every at: Int {
      if has_parity_of(old drives, number, columns, at)
          or any k in 0..turn { patches[k].span.has(at) } {
        has_parity_of(drives, number, columns, at)
      }
    }

    (span, layout) = (patch.span, drives.layout)
    drives.write(number, layout.p_column(), span, patch.p, proof_only(patch.p), edit meter)
    drives.write(number, layout.q_column(), span, patch.q, proof_only(patch.q), edit meter)
  }
}

// Returns the offsets that the messages cover, each once.
fn covered_spans(residents: [Resident]) -> List<Span> {
  claim every span in result { is_inside_one(span, residents) }
  claim every resident in residents {
    every at in Int(resident.span.start)..resident.span.end {
      any span in result { span.has(at) }
    }
  }

  by_start = residents.sorted_by(resident => resident.span.start)
  var spans = List<Span>(), reached: Offset = 0
  for turn, resident in by_start {
    invariant reached == 0 or any k in 0..turn { by_start[k].span.end == reached }
    invariant every k in 0..turn {
      every at in Int(by_start[k].span.start)..by_start[k].span.end {
        any span in spans { span.has(at) }
      }
    }

    if resident.span.end <= reached { continue }
    spans.push(Span { start: max(reached, resident.span.start), end: resident.span.end })
    reached = resident.span.end
  }

  spans
}

fn new_patch(
  drives: Drives,
  stripe: Stripe,
  kept: Stripe,
  number: Size,
  span: Span,
  edit meter: Transfer,
) -> Patch {
  spec columns = kept_data(drives, kept, number)
  proved require is_sound(drives, stripe, number) and can_keep(drives, stripe, kept, number)
  proved require span.end <= drives.layout.column_size
  claim result.span == span and result.is_parity_of(columns, drives.layout.data_columns)
  claim before Drives.read(_, n, _, part, _) {
    n == number and span.start <= part.start and part.end <= span.end
  }

  prove every byte: u8 { multiply(1, byte) == byte }
  var p = List.filled(span.size(), u8(0)), q = List.filled(span.size(), u8(0))
  for column in 0..drives.layout.data_columns {
    invariant every i, byte in p { byte == p_of(columns, span.start + i, column) }
    invariant every i, byte in q { byte == q_of(columns, span.start + i, column) }

    bytes = kept_bytes(drives, stripe, kept, Place { stripe: number, column, span }, edit meter)
    field.add_multiple(edit p, 1, bytes)
    field.add_multiple(edit q, weight_in_q(column), bytes)
  }

  Patch { span, p, q }
}

// Returns the bytes at a place, with zeros in place of all but the kept messages. Those are worked
// out from `stripe`, since the lost ones are still in the parity.
fn kept_bytes(
  drives: Drives,
  stripe: Stripe,
  kept: Stripe,
  place: Place,
  edit meter: Transfer,
) -> List<u8> {
  proved require is_sound(drives, stripe, place.stripe) and place.is_inside(drives.layout)
  proved require can_keep(drives, stripe, kept, place.stripe)
  claim result.size == place.span.size()
  claim every i, byte in result {
    byte == kept_byte(drives, kept, place.stripe, place.column, place.span.start + i)
  }

  claim before Drives.read(_, number, _, span, _) {
    number == place.stripe and place.span.start <= span.start and span.end <= place.span.end
  }

  claim terminates

  start = place.span.start
  var bytes = List.filled(place.span.size(), u8(0)), rest = place.span
  while kept.first_run(place.column, rest) is some(span) {
    decreases Int(rest.end) - rest.start
    invariant every i in 0..rest.start - start {
      bytes[i] == kept_byte(drives, kept, place.stripe, place.column, start + i)
    }

    invariant every i in rest.start - start..bytes.size { bytes[i] == 0 }

    edit run = bytes[span.start - start..span.end - start]
    if drives.read(place.stripe, place.column, span, edit meter) is some(stored) {
      run.copy_from(stored)
    } else {
      run.copy_from(repair.recover(drives, stripe, Place { ..place, span }, edit meter) else never)
    }

    rest.start = span.end
  }

  bytes
}
