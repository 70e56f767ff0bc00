// Why the parity can be kept up to date one column at a time, and why a recipe works.
part of parity

pub proof fn zeros_have_parity(columns: [List<u8>], n: Int) {
  require 0 <= n <= 255
  require every column: Int {
    every at: Int { byte_at(columns, column, at) == 0 }
  }

  claim has_parity(columns, n)
}

// Adding `change` to one column's byte adds it to P, and its multiple to Q.
pub proof fn sums_follow_a_change(
  before: [List<u8>],
  after: [List<u8>],
  at: Int,
  n: Int,
  column: DataColumn,
  change: u8,
) {
  require 0 <= n <= 255
  require every other in 0..n {
    other == column or byte_at(after, other, at) == byte_at(before, other, at)
  }

  require byte_at(after, column, at) == (byte_at(before, column, at) ^ change)
  claim p_of(after, at, n)
    == if column < n { p_of(before, at, n) ^ change } else { p_of(before, at, n) }
  claim q_of(after, at, n)
    == if column < n {
      q_of(before, at, n) ^ multiply(weight_in_q(column), change)
    } else {
      q_of(before, at, n)
    }

  if n == 0 { return }
  sums_follow_a_change(before, after, at, n - 1, column, change)
  byte = byte_at(before, n - 1, at)
  field.distributes(weight_in_q(column), byte, change)
  xor_moves(p_of(before, at, n - 1), byte, change)
  xor_moves(
    q_of(before, at, n - 1),
    multiply(weight_in_q(n - 1), byte),
    multiply(weight_in_q(column), change),
  )
}

// With the survivors' shares added a second time, the wanted byte is all that's left of the parity.
pub proof fn a_recipe_gives_back_the_wanted_byte(
  columns: [List<u8>],
  at: Int,
  n: Int,
  recipe: Recipe,
  wanted: DataColumn,
) {
  require 0 <= n <= 255, recipe.weight(wanted) == 1
  claim (recipe.mix(p_of(columns, at, n), q_of(columns, at, n))
      ^ survivors(columns, at, n, recipe, wanted))
    == if wanted < n { byte_at(columns, wanted, at) } else { 0 }

  if n == 0 { return }
  a_recipe_gives_back_the_wanted_byte(columns, at, n - 1, recipe, wanted)
  byte = byte_at(columns, n - 1, at)
  share = multiply(recipe.weight(n - 1), byte)
  (p, q) = (p_of(columns, at, n - 1), q_of(columns, at, n - 1))
  mixed = recipe.mix(p, q)
  a_column_adds_its_share(recipe.p, recipe.q, p, q, weight_in_q(n - 1), byte)
  prove recipe.mix(p_of(columns, at, n), q_of(columns, at, n)) == (mixed ^ share)
  earlier = survivors(columns, at, n - 1, recipe, wanted)
  xor_regroups(mixed, share, earlier, share)
  xor_regroups(mixed, share, earlier, 0)
  field.zero_and_one(byte)
  if n - 1 == wanted {
    prove survivors(columns, at, n, recipe, wanted) == earlier
  } else {
    prove survivors(columns, at, n, recipe, wanted) == (earlier ^ share)
  }
}

proof fn a_column_adds_its_share(of_p: u8, of_q: u8, p: u8, q: u8, in_q: u8, byte: u8) {
  claim (multiply(of_p, p ^ byte) ^ multiply(of_q, q ^ multiply(in_q, byte)))
    == (multiply(of_p, p) ^ multiply(of_q, q) ^ multiply(of_p ^ multiply(of_q, in_q), byte))

  field.distributes(of_p, p, byte)
  field.distributes(of_q, q, multiply(in_q, byte))
  field.associates(of_q, in_q, byte)
  field.distributes(of_p, multiply(of_q, in_q), byte)
}

proof fn xor_regroups(a: u8, b: u8, c: u8, d: u8) {
  claim ((a ^ b) ^ (c ^ d)) == ((a ^ c) ^ (b ^ d)) by bits
}

pub proof fn xor_moves(a: u8, b: u8, c: u8) {
  claim (a ^ (b ^ c)) == ((a ^ b) ^ c) and ((a ^ c) ^ b) == ((a ^ b) ^ c) by bits
}

pub proof fn xor_cancels(a: u8, b: u8, c: u8) { claim ((a ^ b) ^ (b ^ c)) == (a ^ c) by bits }
