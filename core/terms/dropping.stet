// The words that the claims about dropping use, and their lemmas. None of this is compiled.
part of dropping

pub spec fn is_inside_one(span: Span, residents: [Resident]) -> Bool {
  any resident in residents { resident.span.covers(span) }
}

// Some data columns, followed by their P and their Q.
spec fn with_parity(columns: [List<u8>], size: Int) -> [List<u8>] {
  opaque

  require size >= 0
  claim result.size == columns.size + 2
  claim every column, bytes in columns { result[column] == bytes }
  claim result[columns.size].size == size and result[columns.size + 1].size == size
  claim every at in 0..size {
    result[columns.size][at] == p_of(columns, at, columns.size)
      and result[columns.size + 1][at] == q_of(columns, at, columns.size)
  }

  p = range_list(0, size).map(at => p_of(columns, at, columns.size))
  q = range_list(0, size).map(at => q_of(columns, at, columns.size))
  columns + [p, q]
}

spec fn has_same_data(after: Drives, before: Drives, number: Int) -> Bool {
  after.differs_only_in(before, number)
    and after.is_allocated(number)
    and every column in 0..before.layout.data_columns {
      every at: Int {
        after.byte(number, column, at) == before.byte(number, column, at)
      }
    }
}

proof fn with_parity_has_parity(columns: [List<u8>], size: Int) {
  require columns.size <= 255, size >= 0, every bytes in columns { bytes.size == size }
  claim parity.has_parity(with_parity(columns, size), columns.size)

  all = with_parity(columns, size)
  prove every at: Int { parity.has_parity_at(all, at, columns.size) } by {
    fresh_parity.same_bytes_have_same_sums(all, columns, at, columns.size)
    if not 0 <= at < size { zeros_have_no_sums(columns, at, columns.size) }
  }
}

proof fn zeros_have_no_sums(columns: [List<u8>], at: Int, n: Int) {
  require 0 <= n <= 255
  require every column in 0..n { byte_at(columns, column, at) == 0 }
  claim p_of(columns, at, n) == 0 and q_of(columns, at, n) == 0

  if n == 0 { return }
  zeros_have_no_sums(columns, at, n - 1)
  field.zero_and_one(weight_in_q(n - 1))
}
