// The words that the claims about fresh parity use, and their lemmas. None of this is compiled.
part of fresh_parity

// A stripe's data columns, with zeros in place of all but the kept messages.
pub spec fn kept_data(drives: Drives, kept: Stripe, number: Int) -> [List<u8>] {
  opaque

  claim result.size == drives.layout.data_columns
  claim every bytes in result { bytes.size == drives.layout.column_size }
  claim every column in 0..drives.layout.data_columns {
    every at in 0..Int(drives.layout.column_size) {
      byte_at(result, column, at) == kept_byte(drives, kept, number, column, at)
    }
  }

  range_list(0, drives.layout.data_columns).map(column => {
    range_list(0, drives.layout.column_size).map(at => kept_byte(drives, kept, number, column, at))
  })
}

// Whether a patch has the P and Q of the first n of these columns.
pub spec fn Patch.is_parity_of(self, columns: [List<u8>], n: Int) -> Bool {
  every at in Int(@span.start)..@span.end {
    @p[at - @span.start] == p_of(columns, at, n) and @q[at - @span.start] == q_of(columns, at, n)
  }
}

// Whether a stripe's P and Q are those of these data columns at an offset.
pub spec fn has_parity_of(drives: Drives, number: Int, columns: [List<u8>], at: Int) -> Bool {
  n = drives.layout.data_columns
  drives.byte(number, n, at) == p_of(columns, at, n)
    and drives.byte(number, n + 1, at) == q_of(columns, at, n)
}

pub proof fn same_bytes_have_same_sums(a: [List<u8>], b: [List<u8>], at: Int, n: Int) {
  require 0 <= n <= 255
  require every column in 0..n { byte_at(a, column, at) == byte_at(b, column, at) }
  claim p_of(a, at, n) == p_of(b, at, n) and q_of(a, at, n) == q_of(b, at, n)

  if n > 0 { same_bytes_have_same_sums(a, b, at, n - 1) }
}

// Where every message is kept, the parity is already right.
pub proof fn parity_stands(drives: Drives, stripe: Stripe, kept: Stripe, number: Size, at: Int) {
  require is_sound(drives, stripe, number), 0 <= at < drives.layout.column_size
  require every column in 0..drives.layout.data_columns {
    kept.is_live(column, at) == stripe.is_live(column, at)
  }

  claim has_parity_of(drives, number, kept_data(drives, kept, number), at)

  n = drives.layout.data_columns
  same_bytes_have_same_sums(drives.columns(number), kept_data(drives, kept, number), at, n)
}

// So a patch agrees with the drives there.
pub proof fn a_patch_stands(
  drives: Drives,
  stripe: Stripe,
  kept: Stripe,
  number: Size,
  left_out: [Resident],
  patch: Patch,
) {
  spec n = drives.layout.data_columns

  require is_sound(drives, stripe, number), kept.is_without(stripe, left_out)
  require patch.span == Span.whole_column(drives.layout)
  require patch.is_parity_of(kept_data(drives, kept, number), n)

  claim every at in 0..Int(drives.layout.column_size) {
    (patch.p[at] == drives.byte(number, n, at) and patch.q[at] == drives.byte(number, n + 1, at))
      or any resident in left_out { resident.span.has(at) }
  } by {
    if not any resident in left_out { resident.span.has(at) } {
      parity_stands(drives, stripe, kept, number, at)
    }
  }
}
