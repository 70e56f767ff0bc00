// What follows from the number of drives that are missing.
part of drives

pub proof fn none_missing(drives: Drives) {
  require drives.missing_count() == 0
  claim every stripe: Size {
    every column: Size { drives.has(stripe, column) }
  }
}

// Three of a stripe's columns are only missing if three drives are.
pub proof fn three_missing_columns(drives: Drives, stripe: Size, a: Size, b: Size, c: Size) {
  require a != b, b != c, a != c, max(a, max(b, c)) < drives.layout.drive_count()
  claim drives.has(stripe, a)
    or drives.has(stripe, b)
    or drives.has(stripe, c)
    or drives.missing_count() > 2

  three_are_counted(
    drives.states(),
    drives.layout.drive_of(stripe, a),
    drives.layout.drive_of(stripe, b),
    drives.layout.drive_of(stripe, c),
  )
}

proof fn three_are_counted(states: [State], a: Int, b: Int, c: Int) {
  require a != b, b != c, a != c, 0 <= a < states.size, 0 <= b < states.size, 0 <= c < states.size
  claim states[a] is :present
    or states[b] is :present
    or states[c] is :present
    or states.count(state => state is not :present) > 2
}
