// Works out P and Q afresh, from the checked bytes of a stripe's messages. A drop writes them in
// place of the old parity, and a scrub corrects the old parity by them.
part terms/fresh_parity

import ./checking { Flaw, are_flaws_of, can_keep, kept_byte }
import ./checking
import ./drives { Drives }
import ./field { multiply }
import ./field
import ./layout { Span }
import ./parity { DataColumn, byte_at, p_of, q_of, weight_in_q }
import ./repair { is_sound }
import ./stripe { Resident, Stripe }
import ./transfer { Transfer }

// What a span of P and Q is to hold.
pub data Patch { span: Span, p: List<u8>, q: List<u8> }
  where p.size == span.size() and q.size == span.size()

// Works out P and Q at some spans, as if the stripe had only its `kept` messages. Each message is
// read once, so that all of the patches agree about it.
pub fn work_out(
  edit drives: Drives,
  stripe: Stripe,
  kept: Stripe,
  number: Size,
  spans: [Span],
  edit flaws: List<Flaw>,
  edit meter: Transfer,
) -> List<Patch> {
  spec columns = kept_data(old drives, kept, number)
  proved require is_sound(drives, stripe, number) and can_keep(drives, stripe, kept, number)
  proved require flaws.is_empty() and every span in spans { span.end <= drives.layout.column_size }
  claim drives.is_corrected_from(old drives) and are_flaws_of(flaws, kept, drives)
  claim result.size == spans.size and every k, patch in result { patch.span == spans[k] }
  claim if drives.is_undamaged() {
    every patch in result { patch.is_parity_of(columns, drives.layout.data_columns) }
  }

  claim before Drives.read(_, n, _, span, _) {
    not (old drives).is_undamaged() or (n == number and checking.is_beside(span, kept, spans))
  }

  claim before Drives.correct { not (old drives).is_undamaged() }

  var patches = spans.map(span => Patch.of_zeros(span))
  for column in 0..drives.layout.data_columns {
    invariant patches.size == spans.size and every k, patch in patches { patch.span == spans[k] }
    invariant if drives.is_undamaged() {
      every patch in patches { patch.is_parity_of(columns, column) }
    }

    bytes =
      checking.read_column(edit drives, stripe, kept, number, column, spans, edit flaws, edit meter)
    for edit patch in patches { patch.add(column, bytes) }
  }

  patches
}

fn Patch.of_zeros(span: Span) -> Patch {
  Patch { span, p: List.filled(span.size(), 0), q: List.filled(span.size(), 0) }
}

// Adds the share of a data column, given all of its bytes.
fn Patch.add(edit self, column: DataColumn, bytes: [u8]) {
  proved require @span.end <= bytes.size
  claim @span == old @span and every at in Int(@span.start)..@span.end {
    i = at - @span.start
    @p[i] == ((old @p)[i] ^ bytes[at])
      and @q[i] == ((old @q)[i] ^ multiply(weight_in_q(column), bytes[at]))
  }

  field.add_multiple(edit @p, 1, bytes[@span.start..@span.end])
  field.add_multiple(edit @q, weight_in_q(column), bytes[@span.start..@span.end])
}
