// What follows from a stripe's claims, for the modules that can't see its entries.
part of stripe

pub proof fn no_live_bytes_means_vacant(stripe: Stripe) {
  claim if stripe.live_bytes == 0 { stripe.is_vacant() }

  if stripe.live_bytes == 0 {
    prove every column in stripe.columns { column.live_bytes() >= 0 }
    prove every column in stripe.columns { column.live_bytes() == 0 }
    prove every column in stripe.columns {
      every entry in column.entries { entry.span.start == entry.span.end }
    }
  }
}

pub proof fn residents_are_apart(stripe: Stripe, a: Resident, b: Resident) {
  require stripe.holds(a), stripe.holds(b)
  claim a == b or a.column != b.column or a.span.end <= b.span.start or b.span.end <= a.span.start
}

pub proof fn nothing_is_past_the_fill(stripe: Stripe) {
  claim every resident: Resident {
    if stripe.holds(resident) { resident.span.end <= stripe.filled(resident.column) }
  }

  claim every column: Int {
    every at: Int {
      if stripe.is_live(column, at) { at < stripe.filled(column) }
    }
  }
}
