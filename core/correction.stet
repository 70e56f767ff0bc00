// Works out the true bytes of a chunk that has failed its checksum.
//
// P and Q can make up for the chunk's own column and one other. Nothing says which other column is
// damaged in this span, if any is, so each is tried in turn, until a guess passes the checksum. One
// more guess allows for any number of damaged columns, with no two at the same offset.
import ./checksum { checksum_of }
import ./checksum
import ./drives { Drives }
import ./field
import ./layout { Place, Span }
import ./parity { DataColumn, Recipe, recipe_for, weight_in_q }
import ./repair { Plan, is_sound }
import ./repair
import ./stripe { Stripe }
import ./transfer { Transfer }

// What's left of a span of P and Q once all of the other readable columns are taken out of them.
data Remainder { p: List<u8>, q: List<u8> } where p.size == q.size

// Returns bytes for a place that have the expected checksum, or none if it's beyond repair. The
// place is a chunk of `message`, and `fetched` has the bytes that failed.
pub fn true_bytes(
  drives: Drives,
  stripe: Stripe,
  place: Place,
  message: Span,
  fetched: [u8],
  expected: u64,
  edit meter: Transfer,
) -> List<u8>? {
  require fetched.size == place.span.size()
  proved require is_sound(drives, stripe, place.stripe) and place.is_inside(drives.layout)
  proved require message.size() > 0 and message.end <= drives.layout.column_size
  claim if result is some(bytes) {
    bytes.size == place.span.size() and checksum_of(bytes) == expected
  }

  claim before Drives.read(_, number, _, span, _) {
    number == place.stripe and place.span.covers(span)
  }

  claim terminates

  has_p = drives.has(place.stripe, drives.layout.p_column())
  has_q = drives.has(place.stripe, drives.layout.q_column())
  also_missing = repair.other_missing_columns(drives, stripe, place)
  usual = recipe_for(place.column, also_missing, has_p, has_q)
  plans = earlier_plans(drives, stripe, Place { ..place, span: message })
  if usual is none and plans.is_empty() { return none }
  remainder = remainder_at(drives, stripe, place, edit meter)
  if usual is some(recipe) and remainder.guess(recipe, expected) is some(bytes) { return bytes }
  for plan in plans {
    if remainder.guess_in_pieces(place.span, plan, expected) is some(bytes) { return bytes }
  }

  // If another column is missing, there's no parity to spare for one that's damaged.
  if not (has_p and has_q and also_missing.is_empty()) { return none }
  if remainder.guess_by_offset(place.column, fetched, expected) is some(bytes) { return bytes }
  without_p = recipe_for(place.column, [], false, true) else never
  if remainder.guess(without_p, expected) is some(bytes) { return bytes }

  for suspect in 0..drives.layout.data_columns {
    if suspect == place.column or stripe.first_run(suspect, place.span) is none { continue }
    without_suspect = recipe_for(place.column, [suspect], true, true) else never
    if remainder.guess(without_suspect, expected) is some(bytes) { return bytes }
  }

  none
}

// Returns how a message would be worked out if the drives that were plugged back in were missing
// again: first just the latest, then the last two, and so on. Parity can make up for more columns
// that are missing than that are damaged, so otherwise a damaged drive's return could cost it.
fn earlier_plans(drives: Drives, stripe: Stripe, message: Place) -> List<Plan> {
  proved require stripe.width() == drives.layout.data_columns and message.is_inside(drives.layout)
  proved require message.span.size() > 0

  if drives.plugged_back_in.is_empty() { return [] }
  var earlier = drives.empty_stand_in(), plans = List<Plan>()
  for drive in reverse drives.plugged_back_in {
    earlier.destroy(drive)
    if earlier.has(message.stripe, message.column) { continue }
    plans.push(repair.plan(earlier, stripe, message) else break)
  }

  plans
}

// A parity column that's missing counts as zeros, and no recipe uses it.
fn remainder_at(drives: Drives, stripe: Stripe, place: Place, edit meter: Transfer) -> Remainder {
  proved require is_sound(drives, stripe, place.stripe) and place.is_inside(drives.layout)
  claim result.p.size == place.span.size()

  (layout, span) = (drives.layout, place.span)
  zeros = List.filled(span.size(), u8(0))
  var p = copy (drives.read(place.stripe, layout.p_column(), span, edit meter) else zeros)
  var q = copy (drives.read(place.stripe, layout.q_column(), span, edit meter) else zeros)
  for column in 0..layout.data_columns {
    if column == place.column or not drives.has(place.stripe, column) { continue }
    var bytes = copy zeros
    repair.add_live_bytes(edit bytes, 1, drives, stripe, Place { ..place, column }, edit meter)
    field.add_multiple(edit p, 1, bytes)
    field.add_multiple(edit q, weight_in_q(column), bytes)
  }

  Remainder { p, q }
}

// Returns what a recipe gives, if that has the expected checksum.
fn Remainder.guess(self, recipe: Recipe, expected: u64) -> List<u8>? {
  claim if result is some(bytes) { bytes.size == @p.size and checksum_of(bytes) == expected }

  var bytes = List.filled(@p.size, u8(0))
  field.add_multiple(edit bytes, recipe.p, @p)
  field.add_multiple(edit bytes, recipe.q, @q)
  if checksum.of(bytes) == expected { bytes } else { none }
}

// Does the same with a plan for the whole message, given the chunk that the remainder is of.
fn Remainder.guess_in_pieces(self, chunk: Span, plan: Plan, expected: u64) -> List<u8>? {
  proved require @p.size == chunk.size()
  claim if result is some(bytes) { bytes.size == @p.size and checksum_of(bytes) == expected }

  var bytes = List.filled(@p.size, u8(0))
  for (span, recipe) in plan {
    start = Int(max(span.start, chunk.start)) - chunk.start
    end = Int(min(span.end, chunk.end)) - chunk.start
    if start >= end { continue }
    field.add_multiple(edit bytes[start..end], recipe.p, @p[start..end])
    field.add_multiple(edit bytes[start..end], recipe.q, @q[start..end])
  }

  if checksum.of(bytes) == expected { bytes } else { none }
}

// Does the same on the guess that no offset has two damaged columns. Damage to any one other column
// makes P and Q disagree about the wanted byte. So where they agree they're right, and elsewhere
// the fetched byte is.
fn Remainder.guess_by_offset(self, column: DataColumn, fetched: [u8], expected: u64) -> List<u8>? {
  proved require fetched.size == @p.size
  claim if result is some(bytes) { bytes.size == @p.size and checksum_of(bytes) == expected }

  var disagreement = copy @q, bytes = copy fetched
  field.add_multiple(edit disagreement, weight_in_q(column), @p)
  for at in 0..bytes.size {
    bytes[at] = if disagreement[at] == 0 { @p[at] } else { bytes[at] }
  }

  if checksum.of(bytes) == expected { bytes } else { none }
}
