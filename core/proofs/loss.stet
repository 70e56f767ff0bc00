// What follows from the meaning of a lost byte.
part of loss

// Rebuilding a drive or taking messages away never loses a byte.
pub proof fn no_more_is_lost(
  drives: Drives,
  stripe: Stripe,
  was: Drives,
  whole: Stripe,
  place: Place,
) {
  require drives.layout == was.layout
  require every column: Size {
    drives.has(place.stripe, column) or not was.has(place.stripe, column)
  }

  require every column: Int {
    every at: Int { whole.is_live(column, at) or not stripe.is_live(column, at) }
  }

  claim has_lost_byte(was, whole, place) or not has_lost_byte(drives, stripe, place)
}

pub proof fn whole_messages_have_no_lost_bytes(
  drives: Drives,
  stripe: Stripe,
  kept: Stripe,
  number: Size,
) {
  require every resident: Resident {
    if kept.holds(resident) { not has_lost_byte(drives, stripe, resident.place_in(number)) }
  }

  claim every column in 0..drives.layout.data_columns {
    every at: Int {
      if kept.is_live(column, at) { not is_lost_at(drives, stripe, number, column, at) }
    }
  } by {
    if is_lost_at(drives, stripe, number, column, at) {
      records.a_live_byte_has_a_resident(kept, column, at)
    }
  }
}

pub proof fn a_loss_takes_three_drives(drives: Drives, stripe: Stripe, place: Place) {
  require place.is_inside(drives.layout)
  claim drives.missing_count() > 2 or not has_lost_byte(drives, stripe, place)

  prove every second in 0..drives.layout.drive_count() {
    every first in 0..second {
      if first != place.column and second != place.column {
        drives.has(place.stripe, place.column)
          or drives.has(place.stripe, first)
          or drives.has(place.stripe, second)
          or drives.missing_count() > 2
      }
    }
  } by {
    drive_laws.three_missing_columns(drives, place.stripe, place.column, first, second)
  }
}
