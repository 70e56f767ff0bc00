// Works out the true bytes of a chunk that has failed its checksum.
//
// P and Q can make up for the chunk's own column and one other. Nothing says which other column is
// damaged in this span, if any is, so each is tried in turn, until a guess passes the checksum.
import ./checksum { checksum_of }
import ./checksum
import ./drives { Drives, Transfer }
import ./field
import ./layout { Place, Span }
import ./parity { DataColumn, Recipe, recipe_for, weight_in_q }
import ./repair { is_sound }
import ./repair
import ./stripe { Stripe }

// What's left of a span of P and Q once all of the other readable columns are taken out of them.
data Remainder { p: List<u8>, q: List<u8> } where p.size == q.size

// Returns bytes for a place that have the expected checksum, or none if it's beyond repair.
pub fn true_bytes(
  drives: Drives,
  stripe: Stripe,
  place: Place,
  expected: u64,
  edit meter: Transfer,
) -> List<u8>? {
  proved require is_sound(drives, stripe, place.stripe) and place.is_inside(drives.layout)
  claim if result is some(bytes) {
    bytes.size == place.span.size() and checksum_of(bytes) == expected
  }

  claim before Drives.read(_, number, _, span, _) { may_read(drives, place, number, span) }
  claim terminates

  has_p = drives.has(place.stripe, drives.layout.p_column())
  has_q = drives.has(place.stripe, drives.layout.q_column())
  also_lost = repair.other_lost_columns(drives, stripe, place)
  recipe = try recipe_for(place.column, also_lost, has_p, has_q)
  remainder = remainder_at(drives, stripe, place, edit meter)
  if remainder.guess(recipe, expected) is some(bytes) { return bytes }

  // If another column is missing, there's no parity to spare for one that's damaged.
  if not (has_p and has_q and also_lost.is_empty()) { return none }
  without_p = recipe_for(place.column, [], false, true) else never
  if remainder.guess(without_p, expected) is some(bytes) { return bytes }

  for suspect in 0..drives.layout.data_columns {
    if suspect == place.column or stripe.first_run(suspect, place.span) is none { continue }
    without_suspect = recipe_for(place.column, [suspect], true, true) else never
    bytes = remainder.guess(without_suspect, expected) else continue
    if not drives.has(place.stripe, place.column) { return bytes }

    // Matching damage to P and Q can look just like damage to a neighbor. That's three columns,
    // which is refused. NOTES.md has an open question about this.
    blamed = first_difference(bytes, remainder.p) else continue
    offset = place.span.start + blamed
    if is_damaged_at(drives, stripe, place.stripe, suspect, offset, edit meter) { return bytes }
  }

  none
}

// Whether a read is inside a place's range, or may be of a neighbor's chunk, to check its damage.
pub spec fn may_read(drives: Drives, place: Place, number: Int, span: Span) -> Bool {
  number == place.stripe
    and (place.span.covers(span)
      or (drives.has(place.stripe, place.column) and span.size() <= checksum.chunk_size))
}

// A parity column that's missing counts as zeros, and no recipe uses it.
fn remainder_at(drives: Drives, stripe: Stripe, place: Place, edit meter: Transfer) -> Remainder {
  proved require is_sound(drives, stripe, place.stripe) and place.is_inside(drives.layout)
  claim result.p.size == place.span.size()

  (layout, span) = (drives.layout, place.span)
  zeros = List.filled(span.size(), u8(0))
  var p = copy (drives.read(place.stripe, layout.p_column(), span, edit meter) else zeros)
  var q = copy (drives.read(place.stripe, layout.q_column(), span, edit meter) else zeros)
  for column in 0..layout.data_columns {
    if column == place.column or not drives.has(place.stripe, column) { continue }
    var bytes = copy zeros
    repair.add_live_bytes(edit bytes, 1, drives, stripe, Place { ..place, column }, edit meter)
    field.add_multiple(edit p, 1, bytes)
    field.add_multiple(edit q, weight_in_q(column), bytes)
  }

  Remainder { p, q }
}

// Returns what a recipe gives, if that has the expected checksum.
fn Remainder.guess(self, recipe: Recipe, expected: u64) -> List<u8>? {
  claim if result is some(bytes) { bytes.size == @p.size and checksum_of(bytes) == expected }

  var bytes = List.filled(@p.size, u8(0))
  field.add_multiple(edit bytes, recipe.p, @p)
  field.add_multiple(edit bytes, recipe.q, @q)
  if checksum.of(bytes) == expected { bytes } else { none }
}

fn first_difference(a: [u8], b: [u8]) -> Size? {
  proved require a.size == b.size
  claim if result is some(i) { i < a.size }

  for i, byte in a {
    if byte != b[i] { return i }
  }

  none
}

// Whether an offset of a column is in a chunk that fails its checksum.
fn is_damaged_at(
  drives: Drives,
  stripe: Stripe,
  number: Size,
  column: DataColumn,
  offset: Size,
  edit meter: Transfer,
) -> Bool {
  proved require is_sound(drives, stripe, number)
  proved require column < drives.layout.data_columns and offset < drives.layout.column_size

  byte = Span { start: u32(offset), end: u32(offset + 1) }
  resident = stripe.first_resident(column, byte) else return false
  chunk = checksum.chunk_at(resident.span, offset)
  stored = drives.read(number, column, chunk, edit meter) else return false
  checksum.of(stored) != stripe.checksum(resident, chunk)
}
