// What follows from the number of drives that are missing.
part of drives

pub proof fn none_missing(drives: Drives) {
  require drives.missing_count() == 0
  claim every stripe: Size {
    every column: Size { drives.has(stripe, column) }
  }
}

// A stripe can only lose three columns by losing three drives.
pub proof fn three_lost_columns(drives: Drives, stripe: Size, a: Size, b: Size, c: Size) {
  require a != b, b != c, a != c, max(a, max(b, c)) < drives.layout.drive_count()
  claim drives.has(stripe, a)
    or drives.has(stripe, b)
    or drives.has(stripe, c)
    or drives.missing_count() > 2

  three_gaps(
    drives.gaps(),
    drives.layout.drive_of(stripe, a),
    drives.layout.drive_of(stripe, b),
    drives.layout.drive_of(stripe, c),
  )
}

proof fn three_gaps(gaps: [Bool], a: Int, b: Int, c: Int) {
  require a != b, b != c, a != c, 0 <= a < gaps.size, 0 <= b < gaps.size, 0 <= c < gaps.size
  claim if gaps[a] and gaps[b] and gaps[c] { gaps.count(is_gap => is_gap) > 2 }
}
