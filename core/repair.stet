// Works out what a missing drive held, from the drives that are left. Nothing here is checked, so
// the bytes are only right if there's no damage.
//
// Only the matching span of each column is fetched, and of a data column, only the parts of it that
// hold messages. The rest is known to be zeros, even on a drive that's missing.
import ./drives { Drives }
import ./drives as drive_laws
import ./field { multiply }
import ./field
import ./layout { Place, Span }
import ./loss { has_lost_byte }
import ./loss
import ./parity { DataColumn, Recipe, survivors }
import ./parity
import ./protection { is_at, is_protected }
import ./stripe { Stripe }
import ./transfer { Transfer }

// What a repair relies on: the parity is right, the checksums are of the messages' true bytes, and
// a byte that's in no live message is zero.
pub spec fn is_sound(drives: Drives, stripe: Stripe, number: Int) -> Bool {
  is_protected(drives, number)
    and stripe.width() == drives.layout.data_columns
    and every column in 0..drives.layout.data_columns {
      stripe.filled(column) <= drives.layout.column_size
    }
    and every column in 0..drives.layout.data_columns {
      every at: Int {
        if stripe.is_live(column, at) {
          stripe.given(column).get(at) == drives.byte(number, column, at)
        } else {
          drives.byte(number, column, at) == 0
        }
      }
    }
}

// Whether these are a place's bytes, unless there has been damage.
pub spec fn is_fetched(drives: Drives, place: Place, bytes: [u8]) -> Bool {
  bytes.size == place.span.size() and (not drives.is_undamaged() or is_at(drives, place, bytes))
}

// Returns the bytes at a place without reading its own drive, or none if any of them is lost.
pub fn recover(drives: Drives, stripe: Stripe, place: Place, edit meter: Transfer) -> List<u8>? {
  proved require is_sound(drives, stripe, place.stripe) and place.is_inside(drives.layout)
  proved require not drives.has(place.stripe, place.column) and place.span.size() > 0
  claim if result is some(bytes) { is_fetched(drives, place, bytes) }
  claim (result is none) == has_lost_byte(drives, stripe, place)
  claim if result is none { drives.missing_count() > 2 and meter == old meter }
  claim meter.bytes_written == old meter.bytes_written
  claim before Drives.read(_, number, _, span, _) {
    number == place.stripe and place.span.start <= span.start and span.end <= place.span.end
  }

  stripe.prefetch(place.span.start)
  for column in 0..drives.layout.drive_count() { drives.prefetch(place.stripe, column, place.span) }

  // With up to two drives missing, one recipe always serves for the whole place.
  if choose_recipe(drives, stripe, place) is some(recipe) {
    return follow_recipe(drives, stripe, place, recipe, edit meter)
  }

  // This comes before any read, so that a refusal causes no traffic.
  if finds_lost_byte(drives, stripe, place) { return none }

  var bytes = List<u8>()
  spans = loss.pieces(drives, stripe, place)
  for turn, span in spans {
    invariant place.span.start + bytes.size == (spans.get(turn)?.start else place.span.end)
    invariant if drives.is_undamaged() {
      every i, byte in bytes {
        byte == drives.byte(place.stripe, place.column, place.span.start + i)
      }
    }

    piece = Place { ..place, span }
    recipe = choose_recipe(drives, stripe, piece) else never
    bytes.append(follow_recipe(drives, stripe, piece, recipe, edit meter))
  }

  bytes
}

// A recipe for each piece of a place.
pub type Plan = List<(Span, Recipe)>

// Returns the recipes that `recover` follows, or none if any byte is lost. This touches no drive.
pub fn plan(drives: Drives, stripe: Stripe, place: Place) -> Plan? {
  proved require stripe.width() == drives.layout.data_columns and place.is_inside(drives.layout)
  proved require not drives.has(place.stripe, place.column) and place.span.size() > 0

  if choose_recipe(drives, stripe, place) is some(recipe) { return [(place.span, recipe)] }
  var pieces = Plan()
  for span in loss.pieces(drives, stripe, place) {
    pieces.push((span, try choose_recipe(drives, stripe, Place { ..place, span })))
  }

  pieces
}

// Whether any byte at a place is lost. This touches no drive.
pub fn finds_lost_byte(drives: Drives, stripe: Stripe, place: Place) -> Bool {
  proved require stripe.width() == drives.layout.data_columns and place.is_inside(drives.layout)
  proved require place.span.size() > 0
  claim result == has_lost_byte(drives, stripe, place)
  claim if result { drives.missing_count() > 2 }

  if drives.has(place.stripe, place.column) { return false }
  spans = loss.pieces(drives, stripe, place)
  for turn, span in spans {
    invariant every at in Int(place.span.start)..(spans.get(turn)?.start else place.span.end) {
      not loss.is_lost_at(drives, stripe, place.stripe, place.column, at)
    }

    if choose_recipe(drives, stripe, Place { ..place, span }) is none { return true }
  }

  false
}

fn follow_recipe(
  drives: Drives,
  stripe: Stripe,
  place: Place,
  recipe: Recipe,
  edit meter: Transfer,
) -> List<u8> {
  proved require is_sound(drives, stripe, place.stripe) and place.is_inside(drives.layout)
  proved require can_follow(drives, stripe, place, recipe)
  claim is_fetched(drives, place, result)
  claim meter.bytes_written == old meter.bytes_written
  claim before Drives.read(_, number, _, span, _) {
    number == place.stripe and place.span.start <= span.start and span.end <= place.span.end
  }

  layout = drives.layout
  var sum = mixed_parity(drives, place, recipe, edit meter)
  spec columns = drives.columns(place.stripe)
  spec mixed = sum
  for column in 0..layout.data_columns {
    invariant if drives.is_undamaged() {
      every i, byte in sum {
        byte == (mixed[i] ^ survivors(columns, place.span.start + i, column, recipe, place.column))
      }
    }

    if column == place.column { continue }
    spec before = sum
    add_live_bytes(
      edit sum,
      recipe.weight(column),
      drives,
      stripe,
      Place { ..place, column },
      edit meter,
    )
    prove every i, byte in sum {
      not drives.is_undamaged()
        or byte
          == (mixed[i] ^ survivors(columns, place.span.start + i, column + 1, recipe, place.column))
    } by {
      parity.xor_moves(
        mixed[i],
        survivors(columns, place.span.start + i, column, recipe, place.column),
        multiply(recipe.weight(column), drives.byte(place.stripe, column, place.span.start + i)),
      )
    }
  }

  prove every at in Int(place.span.start)..place.span.end {
    not drives.is_undamaged()
      or sum[at - place.span.start] == drives.byte(place.stripe, place.column, at)
  } by {
    prove parity.has_parity_at(columns, at, layout.data_columns)
    parity.a_recipe_gives_back_the_wanted_byte(
      columns, at, layout.data_columns, recipe, place.column,
    )
  }

  sum
}

// Whether the live bytes at a place can all be read. That's so if it has none.
spec fn is_readable(drives: Drives, stripe: Stripe, place: Place) -> Bool {
  drives.has(place.stripe, place.column)
    or every at in Int(place.span.start)..place.span.end { not stripe.is_live(place.column, at) }
}

// Whether a recipe gives the bytes at a place, and needs nothing that's missing.
spec fn can_follow(drives: Drives, stripe: Stripe, place: Place, recipe: Recipe) -> Bool {
  recipe.weight(place.column) == 1
    and has_its_parity(drives, place.stripe, recipe)
    and every column in 0..drives.layout.data_columns {
      column == place.column
        or recipe.weight(column) == 0
        or is_readable(drives, stripe, Place { ..place, column })
    }
}

fn choose_recipe(drives: Drives, stripe: Stripe, place: Place) -> Recipe? {
  spec layout = drives.layout
  proved require stripe.width() == layout.data_columns and place.is_inside(layout)
  proved require not drives.has(place.stripe, place.column)
  claim result is not none or drives.missing_count() > 2
  claim if result is some(recipe) { can_follow(drives, stripe, place, recipe) }
  claim result is none or not has_lost_byte(drives, stripe, place)
  claim if result is none and loss.is_worst_at_start(drives, stripe, place) {
    loss.is_lost_at(drives, stripe, place.stripe, place.column, place.span.start)
  }

  also_missing = other_missing_columns(drives, stripe, place)
  (p, q) = (drives.layout.p_column(), drives.layout.q_column())
  proof {
    drive_laws.three_missing_columns(drives, place.stripe, place.column, p, q)
    if also_missing.size > 0 {
      drive_laws.three_missing_columns(drives, place.stripe, place.column, also_missing[0], p)
      drive_laws.three_missing_columns(drives, place.stripe, place.column, also_missing[0], q)
    }

    if also_missing.size > 1 {
      drive_laws.three_missing_columns(
        drives,
        place.stripe,
        place.column,
        also_missing[0],
        also_missing[1],
      )
    }
  }

  parity.recipe_for(
    place.column,
    also_missing,
    drives.has(place.stripe, p),
    drives.has(place.stripe, q),
  )
}

// Returns the other data columns that are missing, and have live bytes at a place's offsets.
pub inline fn other_missing_columns(
  drives: Drives,
  stripe: Stripe,
  place: Place,
) -> List<DataColumn> {
  proved require stripe.width() == drives.layout.data_columns
  claim not result.has(place.column)

  var also_missing = List<DataColumn>()
  for column in 0..drives.layout.data_columns {
    invariant every missing in also_missing {
      missing < column and missing != place.column and not drives.has(place.stripe, missing)
    }

    invariant every missing in also_missing {
      not is_readable(drives, stripe, Place { ..place, column: missing })
    }

    invariant every other in 0..column {
      other == place.column
        or also_missing.has(other)
        or is_readable(drives, stripe, Place { ..place, column: other })
    }

    if column == place.column or drives.has(place.stripe, column) { continue }
    if stripe.first_run(column, place.span) is not none { also_missing.push(column) }
  }

  also_missing
}

spec fn has_its_parity(drives: Drives, stripe: Size, recipe: Recipe) -> Bool {
  (recipe.p == 0 or drives.has(stripe, drives.layout.p_column()))
    and (recipe.q == 0 or drives.has(stripe, drives.layout.q_column()))
}

// Returns the part of a recipe that comes from P and Q.
fn mixed_parity(drives: Drives, place: Place, recipe: Recipe, edit meter: Transfer) -> List<u8> {
  spec n = drives.layout.data_columns
  proved require drives.is_allocated(place.stripe) and place.is_inside(drives.layout)
  proved require has_its_parity(drives, place.stripe, recipe)
  claim result.size == place.span.size() and meter.bytes_written == old meter.bytes_written
  claim every i, byte in result {
    not drives.is_undamaged()
      or byte == recipe.mix(
        drives.byte(place.stripe, n, place.span.start + i),
        drives.byte(place.stripe, n + 1, place.span.start + i),
      )
  }

  var sum = List.filled(place.span.size(), u8(0))
  add_stored(
    edit sum,
    recipe.p,
    drives,
    place.stripe,
    drives.layout.p_column(),
    place.span,
    edit meter,
  )
  add_stored(
    edit sum,
    recipe.q,
    drives,
    place.stripe,
    drives.layout.q_column(),
    place.span,
    edit meter,
  )
  sum
}

// Whether a multiple of a column's bytes, starting at an offset, has been added to a sum.
spec fn is_added(
  before: [u8],
  after: [u8],
  weight: u8,
  drives: Drives,
  stripe: Int,
  column: Int,
  start: Int,
) -> Bool {
  after.size == before.size and every i, byte in after {
    not drives.is_undamaged()
      or byte == (before[i] ^ multiply(weight, drives.byte(stripe, column, start + i)))
  }
}

// Adds a multiple of a span of a column. Nothing is fetched if the weight is zero.
inline fn add_stored(
  edit sum: [u8],
  weight: u8,
  drives: Drives,
  stripe: Size,
  column: Size,
  span: Span,
  edit meter: Transfer,
) {
  proved require drives.covers(stripe, column, span) and sum.size == span.size()
  proved require weight == 0 or drives.has(stripe, column)
  claim is_added(old sum, sum, weight, drives, stripe, column, span.start)
  claim meter.bytes_written == old meter.bytes_written

  prove every byte: u8 { multiply(0, byte) == 0 }
  if weight == 0 { return }
  bytes = drives.read(stripe, column, span, edit meter) else never
  field.add_multiple(edit sum, weight, bytes)
}

// Does the same for a data column, and fetches only its live messages.
pub fn add_live_bytes(
  edit sum: [u8],
  weight: u8,
  drives: Drives,
  stripe: Stripe,
  place: Place,
  edit meter: Transfer,
) {
  proved require is_sound(drives, stripe, place.stripe) and place.is_inside(drives.layout)
  proved require sum.size == place.span.size()
    and (weight == 0 or is_readable(drives, stripe, place))
  claim is_added(old sum, sum, weight, drives, place.stripe, place.column, place.span.start)
  claim terminates
  claim meter.bytes_written == old meter.bytes_written

  prove every byte: u8 { multiply(0, byte) == 0 }
  proof field.zero_and_one(weight)
  if weight == 0 { return }
  start = place.span.start
  var rest = place.span
  while stripe.first_run(place.column, rest) is some(run) {
    decreases Int(rest.end) - rest.start
    invariant every i in 0..rest.start - start {
      not drives.is_undamaged()
        or sum[i]
          == ((old sum)[i] ^ multiply(weight, drives.byte(place.stripe, place.column, start + i)))
    }

    invariant every i in rest.start - start..sum.size { sum[i] == (old sum)[i] }

    add_stored(
      edit sum[run.start - start..run.end - start],
      weight,
      drives,
      place.stripe,
      place.column,
      run,
      edit meter,
    )
    rest.start = run.end
  }
}
