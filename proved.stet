// Proves that a recipe gives back the lost byte, for any stripe. Users can't import this file.
//
// Each offset in a stripe is coded by itself, so `row` is one byte from each data column.
import ./core/field { multiply }
import ./core/field
import ./core/parity { DataColumn, Recipe, recipe_for, weight_in_q }

// These three cover the first n columns.
spec fn p_of(row: [u8], n: Int) -> u8 {
  if not 0 < n <= min(row.size, 255) { return 0 }
  p_of(row, n - 1) ^ row[n - 1]
}

spec fn q_of(row: [u8], n: Int) -> u8 {
  if not 0 < n <= min(row.size, 255) { return 0 }
  q_of(row, n - 1) ^ multiply(weight_in_q(n - 1), row[n - 1])
}

// The sum that a recipe makes of the data columns, without reading any that are lost.
spec fn survivors(row: [u8], n: Int, recipe: Recipe, wanted: Int, also_lost: [DataColumn]) -> u8 {
  if not 0 < n <= min(row.size, 255) { return 0 }
  earlier = survivors(row, n - 1, recipe, wanted, also_lost)
  if n - 1 == wanted or also_lost.has(n - 1) { return earlier }
  earlier ^ multiply(recipe.weight(n - 1), row[n - 1])
}

spec fn rebuilt(row: [u8], n: Int, recipe: Recipe, wanted: Int, also_lost: [DataColumn]) -> u8 {
  multiply(recipe.p, p_of(row, n))
    ^ multiply(recipe.q, q_of(row, n))
    ^ survivors(row, n, recipe, wanted, also_lost)
}

pub proof fn a_recipe_gives_back_the_lost_byte(
  row: [u8],
  wanted: DataColumn,
  also_lost: [DataColumn],
  has_p: Bool,
  has_q: Bool,
) {
  require wanted < row.size <= 255, also_lost.size <= 255, not also_lost.has(wanted)
  claim if recipe_for(wanted, also_lost, has_p, has_q) is some(recipe) {
    rebuilt(row, row.size, recipe, wanted, also_lost) == row[wanted]
  }

  if recipe_for(wanted, also_lost, has_p, has_q) is some(recipe) {
    only_the_wanted_column_is_left(row, row.size, recipe, wanted, also_lost)
  }
}

// Each column adds a share to p * P + q * Q. A survivor's is added a second time, which cancels it,
// another lost column's is zero, and the wanted column's is its own byte.
proof fn only_the_wanted_column_is_left(
  row: [u8],
  n: Int,
  recipe: Recipe,
  wanted: DataColumn,
  also_lost: [DataColumn],
) {
  require 0 <= n <= row.size <= 255, not also_lost.has(wanted)
  require recipe.weight(wanted) == 1, every other in also_lost { recipe.weight(other) == 0 }
  claim rebuilt(row, n, recipe, wanted, also_lost) == if wanted < n { row[wanted] } else { 0 }

  if n == 0 { return }
  only_the_wanted_column_is_left(row, n - 1, recipe, wanted, also_lost)
  byte = row[n - 1]
  share = multiply(recipe.weight(n - 1), byte)
  (p, q) = (p_of(row, n - 1), q_of(row, n - 1))
  mixed = multiply(recipe.p, p) ^ multiply(recipe.q, q)
  a_column_adds_its_share(recipe.p, recipe.q, p, q, weight_in_q(n - 1), byte)
  prove (multiply(recipe.p, p_of(row, n)) ^ multiply(recipe.q, q_of(row, n))) == (mixed ^ share)
  earlier = survivors(row, n - 1, recipe, wanted, also_lost)
  xor_regroups(mixed, share, earlier, share)
  xor_regroups(mixed, share, earlier, 0)
  field.zero_and_one(byte)
  if n - 1 == wanted {
    prove share == byte
    prove survivors(row, n, recipe, wanted, also_lost) == earlier
    prove (mixed ^ earlier) == 0
  } else if also_lost.has(n - 1) {
    prove share == 0
    prove survivors(row, n, recipe, wanted, also_lost) == earlier
  } else {
    prove survivors(row, n, recipe, wanted, also_lost) == (earlier ^ share)
  }
}

proof fn a_column_adds_its_share(of_p: u8, of_q: u8, p: u8, q: u8, in_q: u8, byte: u8) {
  claim (multiply(of_p, p ^ byte) ^ multiply(of_q, q ^ multiply(in_q, byte)))
    == (multiply(of_p, p) ^ multiply(of_q, q) ^ multiply(of_p ^ multiply(of_q, in_q), byte))

  field.distributes(of_p, p, byte)
  field.distributes(of_q, q, multiply(in_q, byte))
  field.associates(of_q, in_q, byte)
  field.distributes(of_p, multiply(of_q, in_q), byte)
}

proof fn xor_regroups(a: u8, b: u8, c: u8, d: u8) {
  claim ((a ^ b) ^ (c ^ d)) == ((a ^ c) ^ (b ^ d)) by bits
}
