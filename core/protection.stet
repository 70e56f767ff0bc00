// Changes a data column and its stripe's parity together. Parity is a sum, so only the message's
// own span of P and Q changes, and no other data column is read.
import ./drives { Drives, Transfer }
import ./layout { Place }
import ./parity

// Writes a message to a place that holds zeros.
pub fn write(edit drives: Drives, place: Place, message: [u8], edit meter: Transfer) {
  drives.write(place.stripe, place.column, place.span, message, edit meter)
  fold_into_parity(edit drives, place, message, edit meter)
}

// Undoes `write`. Adding the same bytes to the parity again leaves it as if the place held zeros.
pub fn erase(edit drives: Drives, place: Place, message: [u8], edit meter: Transfer) {
  drives.zero(place.stripe, place.column, place.span, edit meter)
  fold_into_parity(edit drives, place, message, edit meter)
}

fn fold_into_parity(edit drives: Drives, place: Place, message: [u8], edit meter: Transfer) {
  layout = drives.layout
  for (column, weight) in [
    (layout.p_column(), u8(1)),
    (layout.q_column(), parity.weight_in_q(place.column)),
  ] {
    drives.fold(place.stripe, column, place.span, weight, message, edit meter)
  }
}
