// What follows from a stripe's claims, for the modules that can't see its entries.
part of stripe

pub proof fn no_live_bytes_means_vacant(stripe: Stripe) {
  claim if stripe.live_bytes == 0 { stripe.is_vacant() }

  if stripe.live_bytes == 0 {
    prove every column in stripe.columns { column.live_bytes() >= 0 }
    prove every column in stripe.columns { column.live_bytes() == 0 }
    prove every column in stripe.columns {
      every entry in column.entries { entry.span.start == entry.span.end }
    }
  }
}

pub proof fn residents_are_apart(stripe: Stripe, a: Resident, b: Resident) {
  require stripe.holds(a), stripe.holds(b)
  claim a == b or a.column != b.column or a.span.end <= b.span.start or b.span.end <= a.span.start
}

pub proof fn nothing_is_past_the_fill(stripe: Stripe) {
  claim every resident: Resident {
    if stripe.holds(resident) { resident.span.end <= stripe.filled(resident.column) }
  }

  claim every column: Int {
    every at: Int {
      if stripe.is_live(column, at) { at < stripe.filled(column) }
    }
  }
}

pub proof fn used_bytes_fit(stripe: Stripe, column_size: Int) {
  require every column in 0..stripe.width() { stripe.filled(column) <= column_size }
  claim stripe.live_bytes + stripe.deleted_bytes <= stripe.width() * column_size

  prove every i, column in stripe.columns { column.filled <= column_size } by {
    prove stripe.filled(i) <= column_size
  }

  sum_bounds(stripe.columns, column => Int(column.filled), 0, column_size)
}

pub proof fn used_bytes_are_the_fills(stripe: Stripe, fills: [Size]) {
  require fills.size == stripe.width(),
    every column, bytes in fills { bytes == stripe.filled(column) }
  claim stripe.live_bytes + stripe.deleted_bytes == fills.sum()

  prove every n in 0..=fills.size {
    fills[..n].sum() == stripe.columns[..n].sum(column => Int(column.filled))
  }
}

pub proof fn a_live_byte_has_a_resident(stripe: Stripe, column: DataColumn, at: Int) {
  require every resident: Resident {
    not (stripe.holds(resident) and resident.column == column and resident.span.has(at))
  }

  claim not stripe.is_live(column, at)

  if column < stripe.width() {
    prove every entry in stripe.columns[column].entries { not entry.span.has(at) } by {
      prove stripe.holds(Resident { id: entry.id, column, span: entry.span })
    }
  }
}
