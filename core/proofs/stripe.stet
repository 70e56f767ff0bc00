// What follows from a stripe's claims, for the modules that can't see its entries.
part of stripe

pub proof fn no_live_bytes_means_vacant(stripe: Stripe) {
  claim if stripe.live_bytes == 0 { stripe.is_vacant() }
}

pub proof fn a_live_byte_has_a_resident(stripe: Stripe, column: DataColumn, at: Int) {
  require every resident: Resident {
    not (stripe.holds(resident) and resident.column == column and resident.span.has(at))
  }

  claim not stripe.is_live(column, at)

  if column < stripe.width() {
    prove every entry in stripe.columns[column].entries { not entry.span.has(at) } by {
      prove stripe.holds(Resident { id: entry.id, column, span: entry.span })
    }
  }
}
