// Works out what a missing drive held, from the drives that are left.
//
// Only the matching span of each column is fetched, and of a data column, only the parts of it that
// hold messages. The rest is known to be zeros, even on a drive that's missing.
import ./drives { Drives, Transfer }
import ./field
import ./layout { Layout, Place, Span }
import ./parity { DataColumn }
import ./stripe { Stripe }

// Returns the bytes at a place without reading its own drive, or none if too much else is missing.
pub fn recover(drives: Drives, stripe: Stripe, place: Place, edit meter: Transfer) -> List<u8>? {
  layout = drives.layout
  stripe.prefetch(place.span.start)
  for column in 0..layout.drive_count() { drives.prefetch(place.stripe, column, place.span) }

  var also_lost = List<DataColumn>()
  for column in 0..layout.data_columns {
    if column == place.column or drives.has(place.stripe, column) { continue }
    if stripe.first_run(column, place.span) is not none { also_lost.push(column) }
  }

  has_p = drives.has(place.stripe, layout.p_column())
  has_q = drives.has(place.stripe, layout.q_column())
  recipe = try parity.recipe_for(place.column, also_lost, has_p, has_q)

  var sum = List.filled(place.span.size(), u8(0))
  for (column, weight) in [(layout.p_column(), recipe.p), (layout.q_column(), recipe.q)] {
    if weight == 0 { continue }
    bytes = drives.read(place.stripe, column, place.span, edit meter)
      else panic("a recipe uses no lost parity")
    field.add_multiple(edit sum, weight, bytes)
  }

  for column in 0..layout.data_columns {
    weight = recipe.weight(column)
    if column == place.column or weight == 0 { continue }
    var rest = place.span
    while stripe.first_run(column, rest) is some(run) {
      rest.start = run.end
      bytes =
        drives.read(place.stripe, column, run, edit meter) else panic("a recipe cancels lost data")
      field.add_multiple(
        edit sum[run.start - place.span.start..run.end - place.span.start],
        weight,
        bytes,
      )
    }
  }

  sum
}

// Returns all that a missing column held. At most one other drive may be missing.
pub fn recover_column(
  drives: Drives,
  stripe: Stripe,
  number: Size,
  missing: Size,
  edit meter: Transfer,
) -> List<u8> {
  layout = drives.layout
  var sum = List.filled(layout.column_size, u8(0))
  for column in 0..layout.data_columns {
    weight = weight_in(layout, missing, column)
    if weight == 0 { continue }
    var rest = Span { start: 0, end: layout.column_size }
    while stripe.first_run(column, rest) is some(span) {
      rest.start = span.end
      if drives.read(number, column, span, edit meter) is some(bytes) {
        field.add_multiple(edit sum[span.start..span.end], weight, bytes)
      } else {
        bytes = recover(drives, stripe, Place { stripe: number, column, span }, edit meter)
          else panic("parity makes up for two missing drives")
        field.add_multiple(edit sum[span.start..span.end], weight, bytes)
      }
    }
  }

  sum
}

// How many times a data column counts toward another column's bytes, or its own.
fn weight_in(layout: Layout, column: Size, data_column: DataColumn) -> u8 {
  if column == data_column or column == layout.p_column() { return 1 }
  if column == layout.q_column() { parity.weight_in_q(data_column) } else { 0 }
}
