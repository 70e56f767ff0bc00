// What follows from a pool's claims.
part of pool

pub proof fn what_a_stripe_has_left(pool: Pool, number: Size) {
  claim if pool.stripes.get(number) is some(some(stripe)) {
    left = pool.drives.layout.stripe_capacity() - stripe.live_bytes - stripe.deleted_bytes
    left >= 0 and (pool.is_closed(number) or left == pool.room())
  }
}

pub proof fn bytes_are(pool: Pool, place: Place, bytes: [u8]) {
  require is_at(pool.drives, place, bytes)
  claim pool.bytes_at(place) == bytes
}

// A message lies whole in one data column of a protected stripe.
pub proof fn a_message_is_in_a_column(pool: Pool, id: MessageId, place: Place) {
  require pool.holds(id, place)
  claim place.is_inside(pool.drives.layout)
    and place.span.size() > 0
    and protection.is_protected(pool.drives, place.stripe)
}

// No message is on top of another.
pub proof fn messages_are_apart(
  pool: Pool,
  id: MessageId,
  place: Place,
  other: MessageId,
  at: Place,
) {
  require pool.holds(id, place), pool.holds(other, at)
  claim (id == other and place == at)
    or place.stripe != at.stripe
    or place.column != at.column
    or place.span.end <= at.span.start
    or at.span.end <= place.span.start
}

// Dropping a stripe's lost messages neither loses nor saves another.
proof fn lost_bytes_are_kept(before: Pool, after: Pool, listed: Set<MessageId>, number: Size) {
  require after.has_dropped(before, listed, number), after.has_same_drives(before)
  require before.stripes.get(number) is some(some(whole))
    and after.stripes.get(number) is some(some(kept))
    and every column: Int {
      every at: Int { whole.is_live(column, at) or not kept.is_live(column, at) }
    }

  require every other: Int {
    other == number or identical(after.stripes.get(other), before.stripes.get(other))
  }

  claim after.keeps_lost_bytes(before)

  prove every id: MessageId {
    every place: Place {
      if after.holds(id, place) { after.has_lost_byte(place) == before.has_lost_byte(place) }
    }
  } by {
    if after.stripes[place.stripe] is some(now) and before.stripes[place.stripe] is some(was) {
      loss.no_more_is_lost(after.drives, now, before.drives, was, place)
      if place.stripe != number {
        loss.no_more_is_lost(before.drives, was, after.drives, now, place)
      }
    }
  }
}

// Which bytes are lost depends only on which drives are missing, and where the messages are.
pub proof fn corrections_lose_nothing(before: Pool, after: Pool) {
  require after.is_corrected_from(before)
  claim every place: Place { after.has_lost_byte(place) == before.has_lost_byte(place) } by {
    if before.stripes.get(place.stripe) is some(some(stripe)) {
      loss.no_more_is_lost(after.drives, stripe, before.drives, stripe, place)
      loss.no_more_is_lost(before.drives, stripe, after.drives, stripe, place)
    }
  }
}

pub proof fn a_loss_takes_three_drives(pool: Pool, place: Place) {
  require place.is_inside(pool.drives.layout)
  claim pool.drives.missing_count() > 2 or not pool.has_lost_byte(place)

  if pool.stripes.get(place.stripe) is some(some(stripe)) {
    loss.a_loss_takes_three_drives(pool.drives, stripe, place)
  }
}
