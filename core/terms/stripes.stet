// The words that a store's claims use. None of this is compiled.
part of stripes

// The true bytes of the message that has an id, even if its drive is missing or damaged, or none if
// there's none.
pub spec fn Store.message(self, id: MessageId) -> [u8]? { message_in(@pool, @places, id) }

// Whether a message, or the lack of one, is as it was before, and in the same place.
pub spec fn Store.keeps(self, before: Store, id: MessageId) -> Bool {
  @message(id) == before.message(id)
    and @locate(id) == before.locate(id)
    and @size_of(id) == before.size_of(id)
}

// What a stripe's columns would hold if their drives were there and undamaged. P and Q are the last
// two.
pub spec fn Store.columns(self, stripe: Int) -> [List<u8>] { @pool.drives.columns(stripe) }

// Whether no byte has ever been damaged.
pub spec fn Store.is_undamaged(self) -> Bool { @pool.drives.is_undamaged() }

pub spec fn Store.has_given_out(self, id: MessageId) -> Bool { id < @next_id }

pub spec fn Store.missing_count(self) -> Int { @pool.drives.missing_count() }

pub spec fn Store.is_missing(self, drive: Int) -> Bool {
  @pool.drives.states().get(drive) is some(:unplugged | :failed)
}

pub spec fn Store.is_unplugged(self, drive: Int) -> Bool {
  @pool.drives.states().get(drive) is some(:unplugged)
}

// Whether every other drive is there, unplugged or failed, just as it was.
spec fn Store.keeps_other_drives(self, before: Store, drive: Int) -> Bool {
  every other: Int {
    other == drive
      or (@is_missing(other) == before.is_missing(other)
        and @is_unplugged(other) == before.is_unplugged(other))
  }
}

// Whether the drive that has a message is missing.
pub spec fn Store.needs_repair(self, id: MessageId) -> Bool {
  @places.get(id) is some(some(place)) and not @pool.drives.has(place.stripe, place.column)
}

// Whether any of a message's bytes is lost. core/loss.stet says when a byte is.
pub spec fn Store.has_lost_byte(self, id: MessageId) -> Bool {
  @places.get(id) is some(some(place)) and @pool.has_lost_byte(place)
}

// Whether a message has a lost byte, or is listed as beyond repair.
pub spec fn Store.is_lost(self, id: MessageId) -> Bool {
  @places.get(id) is some(some(place)) and @pool.is_lost_given(@pool.beyond_repair, id, place)
}

// Whether a message is lost, and an unplugged drive needs it or another lost one in its stripe.
pub spec fn Store.is_in_the_way(self, id: MessageId, drive: Int) -> Bool {
  @is_lost(id)
    and @places.get(id) is some(some(place))
    and @pool.needs_a_lost_message_in(drive, place.stripe)
}

spec fn Store.is_lost_in(self, id: MessageId, numbers: [Size]) -> Bool {
  @is_lost(id) and @places.get(id) is some(some(place)) and numbers.has(place.stripe)
}

pub spec fn Store.has_no_lost_bytes(self) -> Bool {
  every id: MessageId { not @has_lost_byte(id) }
}

// Whether every other message is lost just if it was before.
spec fn Store.keeps_other_losses(self, before: Store, id: MessageId) -> Bool {
  every other: MessageId { other == id or @is_lost(other) == before.is_lost(other) }
}

pub spec fn Store.has_lost_nothing(self) -> Bool {
  every id: MessageId { not @is_lost(id) }
}

// Whether a message has bytes from start up to end, and any of those is lost.
pub spec fn Store.is_lost_between(self, id: MessageId, start: Int, end: Int) -> Bool {
  @places.get(id) is some(some(place))
    and 0 <= start <= end <= place.span.size()
    and @pool.has_lost_byte(Place {
      ..place,
      span: Span { start: u32(place.span.start + start), end: u32(place.span.start + end) },
    })
}

spec fn Store.is_in_a_lost_message(self, stripe: Size, span: Span) -> Bool {
  @pool.is_in_a_lost_message(@pool.beyond_repair, stripe, span)
}

// Whether the lost messages of some stripes are gone, and all else is as it was.
spec fn Store.has_dropped(self, before: Store, listed: Set<MessageId>, numbers: [Int]) -> Bool {
  @layout == before.layout
    and @next_id == before.next_id
    and @traffic == Traffic { ..before.traffic, repair: @traffic.repair }
    and @pool.stripes.size == before.pool.stripes.size
    and @pool.has_same_drives(before.pool)
    and @pool.keeps_messages(before.pool)
    and @pool.keeps_lost_bytes(before.pool)
    and every id: MessageId {
      if before.places.get(id) is some(some(place))
          and numbers.has(place.stripe)
          and before.pool.is_lost_given(listed, id, place) {
        not @places.has(id)
      } else {
        @places.get(id) == before.places.get(id)
      }
    }
}

// Whether nothing has changed but the traffic and any damage.
spec fn Store.is_corrected_from(self, before: Store) -> Bool {
  identical(self, Store { ..before, pool: @pool, traffic: @traffic })
    and @pool.is_corrected_from(before.pool)
}

// Whether a read of a message may cause repair traffic.
spec fn Store.may_repair(self, id: MessageId) -> Bool { @needs_repair(id) or not @is_undamaged() }

// A read corrects only its own message, and only if there has been damage.
spec fn Store.may_correct(self, id: MessageId, stripe: Int, column: Int, span: Span) -> Bool {
  not @is_undamaged() and @is_its_span(id, stripe, span) and @locate(id)?.column == column
}

// Whether a column is a message's own, or the message has to be worked out from the others.
spec fn Store.needs_column(self, id: MessageId, column: Int) -> Bool {
  @may_repair(id) or @locate(id)?.column == column
}

spec fn Traffic.is_after_get(self, before: Traffic, fetched: Int, is_repair: Bool) -> Bool {
  self == Traffic { ..before, gets: @gets, repair: @repair }
    and @gets.is_up_by(before.gets, fetched, 0)
    and (is_repair or @repair == before.repair)
}

spec fn Traffic.is_after_consolidating(self, before: Traffic) -> Bool {
  self == Traffic { ..before, consolidation: @consolidation, repair: @repair }
}

// A byte that's moved is read and written in a data column, in P and in Q.
spec fn Traffic.is_after_moving(self, before: Traffic, bytes: Int) -> Bool {
  self == Traffic { ..before, consolidation: @consolidation }
    and @consolidation.is_up_by(before.consolidation, 3 * bytes, 3 * bytes)
}

spec fn Space.adds_up_to(self, total: Int) -> Bool {
  @live_bytes + @deleted_bytes + @unfilled_bytes + @free_bytes + @parity_bytes == total
}

spec fn are_all_held(pool: Pool, places: Places) -> Bool {
  every id, place_if_any in places {
    if place_if_any is some(place) { pool.holds(id, place) }
  }
}

// Whether `places` has each of the pool's messages. A stripe that's being emptied is left out,
// since it still has the copies that were left behind.
spec fn are_all_located(pool: Pool, places: Places, emptying: Int) -> Bool {
  every id: MessageId {
    every place: Place {
      if pool.holds(id, place) and place.stripe != emptying {
        places.get(id) is some(some(found)) and found == place
      }
    }
  }
}

spec fn total_size(places: Places) -> Int {
  places.values()
    .sum(place_if_any => if place_if_any is some(place) { place.span.size() } else { 0 })
}

spec fn message_in(pool: Pool, places: Places, id: MessageId) -> [u8]? {
  place = (try places.get(id)) else return []
  pool.bytes_at(place)
}

// The bytes of a message, and of its span in P and Q, that are on drives which aren't missing.
spec fn Store.own_bytes(self, id: MessageId) -> Int {
  if @places.get(id) is some(some(place)) {
    @pool.drives.bytes_reached(place.stripe, place.column, place.span)
  } else {
    0
  }
}

spec fn Store.parity_bytes(self, id: MessageId) -> Int {
  if @places.get(id) is some(some(place)) {
    protection.parity_bytes(@pool.drives, place)
  } else {
    0
  }
}

// The bytes of the chunks that a message's bytes from start up to end are in.
spec fn Store.chunk_bytes(self, id: MessageId, start: Int, end: Int) -> Int {
  size = @size_of(id) else 0
  if not 0 <= start < end <= size { return 0 }
  min(size, end.ceil_div(4096) * 4096) - start / 4096 * 4096
}

// Whether a span of a stripe is inside a message's bytes, and those from start up to end.
spec fn Store.is_within(
  self,
  id: MessageId,
  start: Int,
  end: Int,
  stripe: Int,
  span: Span,
) -> Bool {
  @places.get(id) is some(some(place))
    and stripe == place.stripe
    and place.span.covers(span)
    and place.span.start + start <= span.start
    and span.end <= place.span.start + end
}

spec fn Store.is_its_span(self, id: MessageId, stripe: Int, span: Span) -> Bool {
  @is_within(id, 0, @size_of(id) else 0, stripe, span)
}

// Whether every message still has its bytes, in a stripe that's protected as all of a pool's are.
spec fn has_only_moved(before: Pool, after: Pool, was: Places, now: Places, from: Int) -> Bool {
  are_all_held(after, now)
    and are_all_located(after, now, from)
    and total_size(now) == total_size(was)
    and after.has_same_drives(before)
    and after.keeps_closed_stripes(before)
    and every id: MessageId {
      message_in(after, now, id) == message_in(before, was, id) and now.has(id) == was.has(id)
    }
}
