// Adds up counts of bytes and messages. This is the package's only call of `panic`.

// Nothing limits how much traffic a store sees, but 2^63 bytes is 29 years at 10 GB a second.
pub fn plus(total: Int, more: Int) -> Int {
  claim result == total + more

  total.checked_add(more) else panic("a count fits in an Int")
}
