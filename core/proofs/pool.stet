// What follows from a pool's claims.
part of pool

pub proof fn what_a_stripe_has_left(pool: Pool, number: Size) {
  claim if pool.stripes.get(number) is some(some(stripe)) {
    left = pool.drives.layout.stripe_capacity() - stripe.live_bytes - stripe.deleted_bytes
    left >= 0 and (pool.is_closed(number) or left == pool.room())
  }
}

pub proof fn bytes_are(pool: Pool, place: Place, bytes: [u8]) {
  require is_at(pool.drives, place, bytes)
  claim pool.bytes_at(place) == bytes
}

// A message lies whole in one data column of a protected stripe.
pub proof fn a_message_is_in_a_column(pool: Pool, id: MessageId, place: Place) {
  require pool.holds(id, place)
  claim place.is_inside(pool.drives.layout)
    and place.span.size() > 0
    and protection.is_protected(pool.drives, place.stripe)
}

// No message is on top of another.
pub proof fn messages_are_apart(
  pool: Pool,
  id: MessageId,
  place: Place,
  other: MessageId,
  at: Place,
) {
  require pool.holds(id, place), pool.holds(other, at)
  claim (id == other and place == at)
    or place.stripe != at.stripe
    or place.column != at.column
    or place.span.end <= at.span.start
    or at.span.end <= place.span.start
}
