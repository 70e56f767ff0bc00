// Works out a column of a missing drive, from the checked bytes of its stripe's messages.
import ./checking { Flaw, Mode }
import ./checking
import ./drives { Drives, Transfer }
import ./field
import ./layout { Layout, Span }
import ./parity { DataColumn, p_of, q_of }
import ./parity
import ./repair { is_sound }
import ./stripe { Stripe }

// Returns a missing column, which is right at the spans that are asked for. That's of no use if it
// adds any flaws.
pub fn recover_column(
  edit drives: Drives,
  stripe: Stripe,
  number: Size,
  missing: Size,
  spans: [Span],
  edit flaws: List<Flaw>,
  edit meter: Transfer,
  mode: Mode = :correcting,
) -> List<u8> {
  proved require is_sound(drives, stripe, number)
  proved require every column in 0..drives.layout.data_columns {
    if column == missing or missing >= drives.layout.data_columns {
      checking.can_read(drives, stripe, stripe, number, column, spans)
    }
  }

  proved require missing < drives.layout.drive_count() and flaws.is_empty()
  claim drives.is_corrected_from(old drives) and checking.are_flaws_of(flaws, stripe, drives)
  claim if mode is :read_only { identical(drives, old drives) }
  claim result.size == drives.layout.column_size and every at, byte in result {
    if drives.is_undamaged() and is_in_any(spans, at) { byte == drives.byte(number, missing, at) }
  }

  layout = drives.layout
  spec columns = drives.columns(number)
  var sum = List.filled(layout.column_size, u8(0))
  for column in 0..layout.data_columns {
    invariant drives.is_corrected_from(old drives)
    invariant checking.are_flaws_of(flaws, stripe, drives)

    // The columns so far have added their shares, which in the end make up the missing column.
    invariant if drives.is_undamaged() {
      every at, byte in sum {
        not is_in_any(spans, at) or byte == share_of(layout, columns, missing, at, column)
      }
    }

    weight = weight_in(layout, missing, column)
    if weight != 0 {
      bytes = checking.read_column(
        edit drives,
        stripe,
        stripe,
        number,
        column,
        spans,
        edit flaws,
        edit meter,
        mode,
      )
      field.add_multiple(edit sum, weight, bytes)
    }

    prove every at, byte in sum {
      not drives.is_undamaged()
        or not is_in_any(spans, at)
        or byte == share_of(layout, columns, missing, at, column + 1)
    } by {
      field.zero_and_one(drives.byte(number, column, at))
    }
  }

  sum
}

// Returns just the bytes at some spans of a column, so that the rest needn't be kept.
pub fn pieces_of(column: [u8], spans: [Span]) -> List<List<u8>> {
  proved require every span in spans { span.end <= column.size }
  claim result.size == spans.size and every k, span in spans {
    result[k].size == span.size()
      and every at in Int(span.start)..span.end { result[k][at - span.start] == column[at] }
  }

  spans.map(span => copy column[span.start..span.end])
}

pub spec fn is_in_any(spans: [Span], at: Int) -> Bool {
  any span in spans { span.has(at) }
}

// What the first n data columns add to a column's byte.
spec fn share_of(layout: Layout, columns: [List<u8>], column: Int, at: Int, n: Int) -> u8 {
  if column == layout.p_column() { return p_of(columns, at, n) }
  if column == layout.q_column() { return q_of(columns, at, n) }
  if column < n { parity.byte_at(columns, column, at) } else { 0 }
}

// How many times a data column counts toward another column's bytes, or its own.
fn weight_in(layout: Layout, column: Size, data_column: DataColumn) -> u8 {
  if column == data_column or column == layout.p_column() { return 1 }
  if column == layout.q_column() { parity.weight_in_q(data_column) } else { 0 }
}
