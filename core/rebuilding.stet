// Works out a column of a missing drive, from the checked bytes of its stripe's messages.
import ./checking { Flaw, Mode }
import ./checking
import ./drives { Drives }
import ./field { multiply }
import ./field
import ./layout { Span }
import ./loss { has_lost_byte }
import ./repair { is_sound }
import ./shortfall as shortfalls
import ./shortfall { Shortfall, held_of, share_of, weight_in }
import ./spans { SpanSet }
import ./stripe { Resident, Stripe }
import ./transfer { Transfer }

// Returns the sum of the shares that a missing column lacks, at each of its offsets. That's of no
// use if it adds any flaws.
pub fn recover_column(
  edit drives: Drives,
  stripe: Stripe,
  number: Size,
  missing: Size,
  shortfall: Shortfall,
  edit flaws: List<Flaw>,
  edit meter: Transfer,
  mode: Mode = :correcting,
) -> List<u8> {
  spec columns = (old drives).columns(number)
  proved require is_sound(drives, stripe, number) and shortfall.is_below(drives.layout.column_size)
  proved require every resident: Resident {
    if stripe.holds(resident)
        and resident.place_in(number).affects(drives.layout, missing)
        and shortfall.lacks_any(resident.column, resident.span) {
      not has_lost_byte(drives, stripe, resident.place_in(number))
    }
  }

  proved require missing < drives.layout.drive_count() and flaws.is_empty()
  claim drives.is_corrected_from(old drives) and checking.are_flaws_of(flaws, stripe, drives)
  claim if mode is :read_only { identical(drives, old drives) }
  claim result.size == drives.layout.column_size and every at, byte in result {
    if drives.is_undamaged() {
      (shortfall.held(drives.layout, columns, missing, at) ^ byte)
        == drives.byte(number, missing, at)
    }
  }

  layout = drives.layout
  var sum = List.filled(layout.column_size, u8(0))
  for column in 0..layout.data_columns {
    invariant drives.is_corrected_from(old drives)
    invariant checking.are_flaws_of(flaws, stripe, drives)

    // The columns so far have added their shares, which in the end make up the missing column.
    invariant if drives.is_undamaged() {
      every at, byte in sum {
        shortfall.is_made_up_by(byte, layout, columns, missing, at, column)
      }
    }

    spec before = sum
    weight = weight_in(layout, missing, column)
    if weight != 0 {
      offsets = shortfall.offsets(column)
      bytes = checking.read_column(
        edit drives,
        stripe,
        stripe,
        number,
        column,
        offsets.spans,
        edit flaws,
        edit meter,
        mode,
      )
      add_at(edit sum, weight, bytes, offsets)
    }

    prove every at, byte in sum {
      if drives.is_undamaged() {
        shortfall.is_made_up_by(byte, layout, columns, missing, at, column + 1)
      }
    } by {
      shortfalls.one_is_made_up(shortfall, before[at], byte, layout, columns, missing, at, column)
    }
  }

  sum
}

// Adds a multiple of a column's bytes to a sum, at just some offsets.
fn add_at(edit sum: [u8], weight: u8, bytes: [u8], offsets: SpanSet) {
  proved require sum.size == bytes.size and offsets.is_below(sum.size)
  claim every at, byte in sum {
    byte
      == if offsets.has(at) { (old sum)[at] ^ multiply(weight, bytes[at]) } else { (old sum)[at] }
  }

  for span in offsets.spans {
    field.add_multiple(edit sum[span.start..span.end], weight, bytes[span.start..span.end])
  }
}

// Returns just the bytes at some spans of a column, so that the rest needn't be kept.
pub fn pieces_of(column: [u8], spans: [Span]) -> List<List<u8>> {
  proved require every span in spans { span.end <= column.size }
  claim result.size == spans.size and every k, span in spans {
    result[k].size == span.size()
      and every at in Int(span.start)..span.end { result[k][at - span.start] == column[at] }
  }

  spans.map(span => copy column[span.start..span.end])
}
