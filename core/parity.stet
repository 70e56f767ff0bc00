// What the two parity columns hold, and how to get a lost data column back from them.
//
// At each offset in a stripe, where D(i) is the byte in data column i:
//
//   P = D(0) +     D(1) +     D(2) + …
//   Q = D(0) + 2 * D(1) + 4 * D(2) + …
import ./field

// Each data column needs a power of two of its own, so a stripe can have 255 of them.
pub type DataColumn = field.Exponent

// What a data column is multiplied by in Q. In P, it's 1.
pub fn weight_in_q(column: DataColumn) -> u8 { field.power_of_two(column) }

// A byte of a stripe's columns, where any that's outside them counts as zero.
pub spec fn byte_at(columns: [List<u8>], column: Int, at: Int) -> u8 {
  if 0 <= column < columns.size and 0 <= at < columns[column].size {
    columns[column][at]
  } else {
    0
  }
}

// A lost column is p * P + q * Q, plus weight(i) * D(i) for each surviving column i, which cancels
// that column's share of the parity.
pub data Recipe { p: u8, q: u8 }

// How many times a data column occurs in p * P + q * Q.
pub fn Recipe.weight(self, column: DataColumn) -> u8 {
  @p ^ field.multiply(@q, weight_in_q(column))
}

// Returns a recipe that counts the wanted column once, and uses nothing else that's lost. It
// prefers P alone, which needs no multiplying. Returns none if more than two columns are lost in
// all.
pub fn recipe_for(
  wanted: DataColumn,
  also_lost: [DataColumn],
  has_p: Bool,
  has_q: Bool,
) -> Recipe? {
  require not also_lost.has(wanted)
  claim (result is none) == (1 + also_lost.size + Int(not has_p) + Int(not has_q) > 2)
  claim if result is some(recipe) { (has_p or recipe.p == 0) and (has_q or recipe.q == 0) }
  claim if result is some(recipe) { recipe.weight(wanted) == 1 }
  claim if result is some(recipe) {
    every other in also_lost { recipe.weight(other) == 0 }
  }

  match also_lost {
    [] if has_p => Recipe { p: 1, q: 0 }
    [] if has_q => Recipe { p: 0, q: field.inverse(weight_in_q(wanted)) }
    [other] if has_p and has_q => {
      q = field.inverse(weight_in_q(wanted) ^ weight_in_q(other))
      proof field.distributes(q, weight_in_q(wanted), weight_in_q(other))
      Recipe { p: field.multiply(q, weight_in_q(other)), q }
    }
    else => none
  }
}
