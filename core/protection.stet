// Changes a data column and its stripe's parity together. Parity is a sum, so only the message's
// own span of P and Q changes, and no other data column is read.
import ./drives { Drives }
import ./field { multiply }
import ./field
import ./layout { Place }
import ./parity { has_parity, weight_in_q }
import ./parity
import ./transfer { Transfer }

// Whether a stripe is on the drives, with P and Q equal to the sums of its data columns.
pub spec fn is_protected(drives: Drives, stripe: Int) -> Bool {
  drives.is_allocated(stripe) and has_parity(drives.columns(stripe), drives.layout.data_columns)
}

// Whether the bytes at a place are these, or would be if its drive were there.
pub spec fn is_at(drives: Drives, place: Place, bytes: [u8]) -> Bool {
  bytes.size == place.span.size() and every at in Int(place.span.start)..place.span.end {
    drives.byte(place.stripe, place.column, at) == bytes[at - place.span.start]
  }
}

pub spec fn is_blank(drives: Drives, place: Place) -> Bool {
  every at in Int(place.span.start)..place.span.end {
    drives.byte(place.stripe, place.column, at) == 0
  }
}

// Whether one place is all that has changed in the data columns.
pub spec fn changes_only(before: Drives, after: Drives, place: Place) -> Bool {
  after.differs_only_in(before, place.stripe) and every column in 0..before.layout.data_columns {
    every at: Int {
      (column == place.column and place.span.has(at))
        or after.byte(place.stripe, column, at) == before.byte(place.stripe, column, at)
    }
  }
}

// The bytes of a place's span in P and Q, leaving out a drive that's missing.
pub spec fn parity_bytes(drives: Drives, place: Place) -> Int {
  drives.bytes_reached(place.stripe, drives.layout.p_column(), place.span)
    + drives.bytes_reached(place.stripe, drives.layout.q_column(), place.span)
}

// The same, along with the place itself.
pub spec fn changed_bytes(drives: Drives, place: Place) -> Int {
  drives.bytes_reached(place.stripe, place.column, place.span) + parity_bytes(drives, place)
}

// Writes a message to a place that holds zeros. `meant` is its true bytes.
pub fn write(
  edit drives: Drives,
  place: Place,
  message: [u8],
  meant: ProofOnly<List<u8>>,
  edit meter: Transfer,
) {
  proved require place.is_inside(drives.layout) and is_protected(drives, place.stripe)
  proved require is_blank(drives, place) and message.size == place.span.size()
  proved require drives.can_stand_for(message, meant)
  claim is_at(drives, place, meant) and changes_only(old drives, drives, place)
  claim is_protected(drives, place.stripe)
  claim meter.is_up_by(old meter, parity_bytes(old drives, place), changed_bytes(old drives, place))

  drives.record_change(place, :put)
  drives.write(place.stripe, place.column, place.span, message, meant, edit meter)
  fold_into_parity(edit drives, place, message, meant, edit meter)
  proof parity_is_kept(old drives, drives, place, meant)
}

// Undoes `write`. Adding the same bytes to the parity again leaves it as if the place held zeros.
pub fn erase(
  edit drives: Drives,
  place: Place,
  message: [u8],
  meant: ProofOnly<List<u8>>,
  edit meter: Transfer,
) {
  proved require place.is_inside(drives.layout) and is_protected(drives, place.stripe)
  proved require is_at(drives, place, meant) and drives.can_stand_for(message, meant)
  claim is_blank(drives, place) and changes_only(old drives, drives, place)
  claim is_protected(drives, place.stripe)
  claim meter.is_up_by(old meter, parity_bytes(old drives, place), changed_bytes(old drives, place))

  drives.record_change(place, :delete(message))
  drives.zero(place.stripe, place.column, place.span, edit meter)
  fold_into_parity(edit drives, place, message, meant, edit meter)
  proof parity_is_kept(old drives, drives, place, meant)
}

fn fold_into_parity(
  edit drives: Drives,
  place: Place,
  message: [u8],
  meant: ProofOnly<List<u8>>,
  edit meter: Transfer,
) {
  proved require place.is_inside(drives.layout) and drives.is_allocated(place.stripe)
  proved require message.size == place.span.size() and drives.can_stand_for(message, meant)
  proved require drives.has_recorded(place)
  claim drives.differs_only_in(old drives, place.stripe) and drives.is_allocated(place.stripe)
  claim every column in 0..drives.layout.data_columns {
    every at: Int {
      drives.byte(place.stripe, column, at) == (old drives).byte(place.stripe, column, at)
    }
  }

  claim every at: Int {
    is_folded(old drives, drives, place, at, added(place, meant, at))
  }

  claim meter.is_up_by(old meter, parity_bytes(old drives, place), parity_bytes(old drives, place))

  layout = drives.layout
  Place { stripe, column, span } = place
  drives.fold(stripe, layout.p_column(), span, 1, message, meant, edit meter)
  drives.fold(stripe, layout.q_column(), span, weight_in_q(column), message, meant, edit meter)
  proof field.zero_and_one(weight_in_q(column))
  prove every byte: u8 { multiply(1, byte) == byte } by { field.zero_and_one(byte) }
}

// The byte that a message adds to its column at an offset.
spec fn added(place: Place, message: [u8], at: Int) -> u8 {
  message.get(at - place.span.start) else 0
}

spec fn is_folded(before: Drives, after: Drives, place: Place, at: Int, byte: u8) -> Bool {
  (p, q) = (before.layout.p_column(), before.layout.q_column())
  after.byte(place.stripe, p, at) == (before.byte(place.stripe, p, at) ^ byte)
    and after.byte(place.stripe, q, at)
      == (before.byte(place.stripe, q, at) ^ multiply(weight_in_q(place.column), byte))
}

// Writing a message over zeros and zeroing it both add its bytes, so one proof serves for both.
proof fn parity_is_kept(before: Drives, after: Drives, place: Place, message: [u8]) {
  require place.is_inside(before.layout),
    is_protected(before, place.stripe),
    changes_only(before, after, place)
  require message.size == place.span.size()
  require (is_blank(before, place) and is_at(after, place, message))
    or (is_at(before, place, message) and is_blank(after, place))
  require every at: Int {
    is_folded(before, after, place, at, added(place, message, at))
  }

  claim has_parity(after.columns(place.stripe), before.layout.data_columns)

  n = before.layout.data_columns
  prove every at: Int { parity.has_parity_at(after.columns(place.stripe), at, n) } by {
    prove is_folded(before, after, place, at, added(place, message, at))
    prove after.byte(place.stripe, place.column, at)
        == (before.byte(place.stripe, place.column, at) ^ added(place, message, at)) by {
      cases place.span.has(at)
    }

    parity.sums_follow_a_change(
      before.columns(place.stripe),
      after.columns(place.stripe),
      at,
      n,
      place.column,
      added(place, message, at),
    )
  }
}
