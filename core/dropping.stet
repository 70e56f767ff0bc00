// Takes lost messages out of their stripe's parity. Their bytes aren't known, so they can't be
// folded out as a deleted message's are. P and Q are worked out afresh at their offsets instead,
// from the checked bytes of the messages that are kept.
part terms/dropping

import ./checking { Flaw, are_flaws_of, can_keep, kept_byte }
import ./checking
import ./drives { Drives }
import ./field
import ./fresh_parity { Patch, has_parity_of, kept_data }
import ./fresh_parity
import ./layout { Offset, Span }
import ./parity { byte_at, p_of, q_of, weight_in_q }
import ./parity
import ./repair { is_sound }
import ./stripe { Resident, Stripe }
import ./transfer { Transfer }

// Leaves a stripe's columns as if they had only ever held `kept`, which is `stripe` without `lost`.
// Returns the flaws that it finds in the kept messages.
//
// A flawed chunk goes into the parity as it was fetched, and every other is corrected. So the new
// parity agrees with the drives, and any neighbor that could be worked out still can be.
pub fn drop_all(
  edit drives: Drives,
  stripe: Stripe,
  kept: Stripe,
  number: Size,
  lost: [Resident],
  edit meter: Transfer,
) -> List<Flaw> {
  proved require is_sound(drives, stripe, number) and can_keep(drives, stripe, kept, number)
  proved require kept.is_without(stripe, lost)
  proved require every resident in lost {
    resident.place_in(number).is_inside(drives.layout)
      and not (drives.is_undamaged() and drives.has(number, resident.column))
  }

  claim are_flaws_of(result, kept, drives)
  claim is_sound(drives, kept, number) and drives.differs_only_in(old drives, number)
  claim every column in 0..drives.layout.data_columns {
    every at: Int {
      if kept.is_live(column, at) {
        drives.byte(number, column, at) == (old drives).byte(number, column, at)
      }
    }
  }

  claim before Drives.read(_, n, _, span, _) {
    not (old drives).is_undamaged()
      or (n == number and checking.is_beside(span, kept, lost.map(resident => resident.span)))
  }

  claim before Drives.write(_, n, _, span) { n == number and is_inside_one(span, lost) }
  claim before Drives.correct { not (old drives).is_undamaged() }
  claim before Drives.zero(_, n, _, span, _) { n == number and is_inside_one(span, lost) }

  layout = drives.layout
  spec columns = kept_data(drives, kept, number)
  var flaws = List<Flaw>(), patches = List<Patch>()
  if drives.has(number, layout.p_column()) or drives.has(number, layout.q_column()) {
    // A kept message may have to be worked out from the old parity, so every read comes first.
    patches = fresh_parity.work_out(
      edit drives,
      stripe,
      kept,
      number,
      covered_spans(lost),
      edit flaws,
      edit meter,
    )
    prove every at in 0..Int(layout.column_size) {
      has_parity_of(drives, number, columns, at) or any patch in patches { patch.span.has(at) }
    } by {
      if not any resident in lost { resident.span.has(at) } {
        fresh_parity.parity_stands(drives, stripe, kept, number, at)
      }
    }
  }

  record_drops(edit drives, number, lost)
  write_patches(edit drives, number, patches, proof_only(columns), edit meter)
  zero_those_present(edit drives, number, lost, edit meter)
  spec revised = with_parity(columns, layout.column_size)
  proof with_parity_has_parity(columns, layout.column_size)
  prove every column, bytes in revised {
    if drives.is_undamaged() and drives.has(number, column) {
      bytes == drives.columns(number)[column]
    }
  } by {
    prove every at in 0..Int(layout.column_size) {
      bytes[at] == drives.byte(number, column, at)
    } by {
      if column < layout.data_columns {
        prove byte_at(columns, column, at) == kept_byte(old drives, kept, number, column, at)
      } else {
        prove has_parity_of(drives, number, columns, at)
      }
    }
  }

  prove every column, bytes in revised {
    not drives.is_undamaged() or every at, byte in bytes {
      byte == drives.byte(number, column, at) or drives.expects_change(number, column, at)
    }
  } by {
    if drives.is_undamaged() {
      prove every at, byte in bytes {
        byte == drives.byte(number, column, at) or drives.expects_change(number, column, at)
      } by {
        if column < layout.data_columns {
          prove byte_at(columns, column, at) == kept_byte(old drives, kept, number, column, at)
        } else if not any resident in lost { resident.span.has(at) } {
          fresh_parity.parity_stands(old drives, stripe, kept, number, at)
          prove has_parity_of(drives, number, columns, at)
        }
      }
    }
  }

  drives.revise_missing(number, proof_only(revised))
  flaws
}

// Going by offset lets a record grow at its end, so that few of its spans have to be shifted.
fn record_drops(edit drives: Drives, number: Size, lost: [Resident]) {
  proved require drives.is_allocated(number)
  proved require every resident in lost { resident.place_in(number).is_inside(drives.layout) }
  claim drives.differs_only_in(old drives, number)
  claim identical(drives.columns(number), (old drives).columns(number))
  claim every resident in lost { drives.has_recorded(resident.place_in(number)) }

  by_start = lost.sorted_by(resident => resident.span.start)
  for turn, resident in by_start {
    invariant every k in 0..turn { drives.has_recorded(by_start[k].place_in(number)) }

    drives.record_change(resident.place_in(number), :drop)
  }
}

fn zero_those_present(edit drives: Drives, number: Size, lost: [Resident], edit meter: Transfer) {
  proved require drives.is_allocated(number)
  proved require every resident in lost {
    resident.place_in(number).is_inside(drives.layout)
      and drives.has_recorded(resident.place_in(number))
      and not (drives.is_undamaged() and drives.has(number, resident.column))
  }

  claim drives.differs_only_in(old drives, number) and drives.is_allocated(number)
  claim not drives.is_undamaged() or identical(drives, old drives)

  for resident in lost {
    invariant drives.differs_only_in(old drives, number) and drives.is_allocated(number)
    invariant not drives.is_undamaged() or identical(drives, old drives)
    invariant drives.keeps_records(old drives)

    if drives.has(number, resident.column) {
      drives.zero(number, resident.column, resident.span, edit meter)
    }
  }
}

fn write_patches(
  edit drives: Drives,
  number: Size,
  patches: [Patch],
  columns: ProofOnly<List<List<u8>>>,
  edit meter: Transfer,
) {
  proved require drives.is_allocated(number)
  proved require every patch in patches {
    drives.can_change(number, drives.layout.p_column(), patch.span)
      and (not drives.is_undamaged() or patch.is_parity_of(columns, drives.layout.data_columns))
  }

  claim has_same_data(drives, old drives, number) and drives.keeps_records(old drives)
  claim every at: Int {
    if has_parity_of(old drives, number, columns, at)
        or any patch in patches { patch.span.has(at) } {
      not drives.is_undamaged() or has_parity_of(drives, number, columns, at)
    }
  }

  for turn, patch in patches {
    invariant drives.keeps_records(old drives)
    invariant every at: Int {
      if has_parity_of(old drives, number, columns, at)
          or any k in 0..turn { patches[k].span.has(at) } {
        not drives.is_undamaged() or has_parity_of(drives, number, columns, at)
      }
    }

    (span, layout) = (patch.span, drives.layout)
    drives.write(number, layout.p_column(), span, patch.p, proof_only(patch.p), edit meter)
    drives.write(number, layout.q_column(), span, patch.q, proof_only(patch.q), edit meter)
  }
}

// Returns the offsets that the messages cover, each once.
fn covered_spans(residents: [Resident]) -> List<Span> {
  claim every span in result { is_inside_one(span, residents) }
  claim every resident in residents {
    every at in Int(resident.span.start)..resident.span.end {
      any span in result { span.has(at) }
    }
  }

  by_start = residents.sorted_by(resident => resident.span.start)
  var spans = List<Span>(), reached: Offset = 0
  for turn, resident in by_start {
    invariant reached == 0 or any k in 0..turn { by_start[k].span.end == reached }
    invariant every k in 0..turn {
      every at in Int(by_start[k].span.start)..by_start[k].span.end {
        any span in spans { span.has(at) }
      }
    }

    if resident.span.end <= reached { continue }
    spans.push(Span { start: max(reached, resident.span.start), end: resident.span.end })
    reached = resident.span.end
  }

  spans
}
