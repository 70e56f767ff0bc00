// What the two parity columns hold, and how to get a missing data column back from them.
//
// At each offset in a stripe, where D(i) is the byte in data column i:
//
//   P = D(0) +     D(1) +     D(2) + …
//   Q = D(0) + 2 * D(1) + 4 * D(2) + …
part proofs/parity

import ./field { multiply }
import ./field

// Each data column needs a power of two of its own, so a stripe can have 255 of them.
pub type DataColumn = field.Exponent

// What a data column is multiplied by in Q. In P, it's 1.
pub fn weight_in_q(column: DataColumn) -> u8 { field.power_of_two(column) }

// A byte of a stripe's columns, where any that's outside them counts as zero.
pub spec fn byte_at(columns: [List<u8>], column: Int, at: Int) -> u8 {
  if 0 <= column < columns.size and 0 <= at < columns[column].size {
    columns[column][at]
  } else {
    0
  }
}

// P and Q at an offset, for the first n columns.
pub spec fn p_of(columns: [List<u8>], at: Int, n: Int) -> u8 {
  if not 0 < n <= 255 { return 0 }
  p_of(columns, at, n - 1) ^ byte_at(columns, n - 1, at)
}

pub spec fn q_of(columns: [List<u8>], at: Int, n: Int) -> u8 {
  if not 0 < n <= 255 { return 0 }
  q_of(columns, at, n - 1) ^ multiply(weight_in_q(n - 1), byte_at(columns, n - 1, at))
}

// Whether n data columns are followed by their P and their Q.
pub spec fn has_parity(columns: [List<u8>], n: Int) -> Bool {
  opaque

  every at: Int { has_parity_at(columns, at, n) }
}

pub spec fn has_parity_at(columns: [List<u8>], at: Int, n: Int) -> Bool {
  byte_at(columns, n, at) == p_of(columns, at, n)
    and byte_at(columns, n + 1, at) == q_of(columns, at, n)
}

// A missing column is p * P + q * Q, plus weight(i) * D(i) for each surviving column i, which
// cancels that column's share of the parity.
pub data Recipe { p: u8, q: u8 }

// How many times a data column occurs in p * P + q * Q.
pub fn Recipe.weight(self, column: DataColumn) -> u8 { @p ^ multiply(@q, weight_in_q(column)) }

pub spec fn Recipe.mix(self, p: u8, q: u8) -> u8 { multiply(@p, p) ^ multiply(@q, q) }

// The sum that a recipe makes of the first n data columns, other than the one that's wanted.
pub spec fn survivors(columns: [List<u8>], at: Int, n: Int, recipe: Recipe, wanted: Int) -> u8 {
  if not 0 < n <= 255 { return 0 }
  earlier = survivors(columns, at, n - 1, recipe, wanted)
  if n - 1 == wanted {
    earlier
  } else {
    earlier ^ multiply(recipe.weight(n - 1), byte_at(columns, n - 1, at))
  }
}

// Returns a recipe that counts the wanted column once, and uses nothing else that's missing. It
// prefers P alone, which needs no multiplying. Returns none if more than two columns are
// missing in all.
pub fn recipe_for(
  wanted: DataColumn,
  also_missing: [DataColumn],
  has_p: Bool,
  has_q: Bool,
) -> Recipe? {
  require not also_missing.has(wanted)
  claim (result is none) == (1 + also_missing.size + Int(not has_p) + Int(not has_q) > 2)
  claim if result is some(recipe) { (has_p or recipe.p == 0) and (has_q or recipe.q == 0) }
  claim if result is some(recipe) { recipe.weight(wanted) == 1 }
  claim if result is some(recipe) {
    every other in also_missing { recipe.weight(other) == 0 }
  }

  match also_missing {
    [] if has_p => Recipe { p: 1, q: 0 }
    [] if has_q => Recipe { p: 0, q: field.inverse(weight_in_q(wanted)) }
    [other] if has_p and has_q => {
      q = field.inverse(weight_in_q(wanted) ^ weight_in_q(other))
      proof field.distributes(q, weight_in_q(wanted), weight_in_q(other))
      Recipe { p: multiply(q, weight_in_q(other)), q }
    }
    else => none
  }
}
