// The words that a pool's claims use. None of this is compiled.
part of pool

spec fn is_packing(packer: Packer, stripe: Stripe, layout: Layout) -> Bool {
  packer.column_size == layout.column_size
    and packer.filled.size == layout.data_columns
    and every column, bytes in packer.filled { bytes == stripe.filled(column) }
}

// Whether a place has a live message with this id.
pub spec fn Pool.holds(self, id: MessageId, place: Place) -> Bool {
  @stripes.get(place.stripe) is some(some(stripe))
    and stripe.holds(Resident { id, column: place.column, span: place.span })
}

pub spec fn Pool.is_in_use(self, number: Int) -> Bool { @stripes.get(number) is some(some(_)) }

pub spec fn Pool.has_lost_byte(self, place: Place) -> Bool {
  @stripes.get(place.stripe) is some(some(stripe)) and loss.has_lost_byte(@drives, stripe, place)
}

pub spec fn Pool.has_no_lost_bytes(self) -> Bool {
  every id: MessageId {
    every place: Place {
      if @holds(id, place) { not @has_lost_byte(place) }
    }
  }
}

// Whether a message has a lost byte, and a share that an unplugged drive lacks.
pub spec fn Pool.needs_lost_bytes(self, drive: Int) -> Bool {
  any id: MessageId {
    any place: Place {
      @holds(id, place) and @has_lost_byte(place) and @is_needed_by(drive, place)
    }
  }
}

// Whether an unplugged drive needs any of a stripe's lost messages.
pub spec fn Pool.needs_a_lost_message_in(self, drive: Int, number: Int) -> Bool {
  any id: MessageId {
    any place: Place {
      place.stripe == number
        and @holds(id, place)
        and @is_lost_given(@beyond_repair, id, place)
        and @is_needed_by(drive, place)
    }
  }
}

pub spec fn Pool.is_needed_by(self, drive: Int, place: Place) -> Bool {
  place.affects(@drives.layout, column_at(@drives.layout, place.stripe, drive))
    and @drives.lacks_any(drive, place)
}

// Whether each message that's left has a lost byte just if it did before.
pub spec fn Pool.keeps_lost_bytes(self, before: Pool) -> Bool {
  every id: MessageId {
    every place: Place {
      if @holds(id, place) { @has_lost_byte(place) == before.has_lost_byte(place) }
    }
  }
}

// Whether a message is lost, given those that are listed as beyond repair.
pub spec fn Pool.is_lost_given(self, listed: Set<MessageId>, id: MessageId, place: Place) -> Bool {
  listed.has(id) or @has_lost_byte(place)
}

// Whether these are a stripe's lost messages, each once.
pub spec fn Pool.are_the_lost_in(
  self,
  listed: Set<MessageId>,
  number: Size,
  residents: [Resident],
) -> Bool {
  records.is_in_order(residents) and every resident: Resident {
    residents.has(resident)
      == (@holds(resident.id, resident.place_in(number))
        and @is_lost_given(listed, resident.id, resident.place_in(number)))
  }
}

// Whether a stripe's lost messages are gone, and the others are where they were.
pub spec fn Pool.has_dropped(self, before: Pool, listed: Set<MessageId>, number: Int) -> Bool {
  every id: MessageId {
    every place: Place {
      @holds(id, place)
        == (before.holds(id, place)
          and not (place.stripe == number and before.is_lost_given(listed, id, place)))
    }
  }
}

// Whether a span of a stripe is inside the byte range of a lost message.
pub spec fn Pool.is_in_a_lost_message(
  self,
  listed: Set<MessageId>,
  number: Size,
  span: Span,
) -> Bool {
  any resident: Resident {
    @holds(resident.id, resident.place_in(number))
      and @is_lost_given(listed, resident.id, resident.place_in(number))
      and resident.span.covers(span)
  }
}

// Whether a span of a stripe is inside the byte range of a message that shares an offset with a
// lost one. With damage, any span will do.
pub spec fn Pool.is_beside_a_lost_message(self, number: Size, span: Span) -> Bool {
  not @drives.is_undamaged() or any resident: Resident {
    @holds(resident.id, resident.place_in(number))
      and resident.span.covers(span)
      and any lost: Resident {
        @holds(lost.id, lost.place_in(number))
          and @has_lost_byte(lost.place_in(number))
          and lost.span.overlaps(resident.span)
      }
  }
}

pub spec fn Pool.is_closed(self, number: Int) -> Bool {
  @is_in_use(number) and not (@open is some(open) and open.number == number)
}

pub spec fn Pool.live_bytes_in(self, number: Int) -> Int {
  if @stripes.get(number) is some(some(stripe)) { stripe.live_bytes } else { 0 }
}

pub spec fn Pool.live_bytes(self) -> Int {
  @stripes.sum(slot => if slot is some(stripe) { Int(stripe.live_bytes) } else { 0 })
}

pub spec fn Pool.bytes_to_scrub(self, number: Int) -> Int {
  if number >= 0 and @is_in_use(number) { @drives.stripe_bytes(number) } else { 0 }
}

// The bytes that the open stripe can still give to messages.
pub spec fn Pool.room(self) -> Int {
  if @open is some(open) { @drives.layout.stripe_capacity() - open.packer.filled.sum() } else { 0 }
}

pub spec fn Pool.is_open_below(self, number: Int) -> Bool {
  @open is some(open) and open.number < number
}

pub spec fn Pool.has_same_drives(self, before: Pool) -> Bool {
  @drives.layout == before.drives.layout
    and @drives.has_same_bays(before.drives)
    and @drives.is_undamaged() == before.drives.is_undamaged()
}

pub spec fn Pool.bytes_at(self, place: Place) -> [u8] {
  claim is_at(@drives, place, result)

  @drives.bytes_at(place)
}

// Whether bytes have the checksums of the message at a place. With no damage, they're the message.
pub spec fn Pool.is_checked(self, place: Place, bytes: [u8]) -> Bool {
  are_alike(bytes, @bytes_at(place)) and @drives.can_stand_for(bytes, @bytes_at(place))
}

pub spec fn Pool.has_read(self, number: Size, residents: [Resident], messages: [List<u8>]) -> Bool {
  messages.size == residents.size
    and every i, resident in residents { @is_checked(resident.place_in(number), messages[i]) }
}

// Whether reading a message may fetch a span of a column, when it's checking the bytes at `place`.
pub spec fn Pool.may_read(self, place: Place, number: Int, column: Int, span: Span) -> Bool {
  number == place.stripe
    and place.span.covers(span)
    and (column == place.column
      or not @drives.has(place.stripe, place.column)
      or not @drives.is_undamaged())
}

pub spec fn Pool.may_correct(self, place: Place, number: Int, column: Int, span: Span) -> Bool {
  not @drives.is_undamaged()
    and number == place.stripe
    and column == place.column
    and place.span.covers(span)
}

// Whether the bytes at a place are the same as before.
pub spec fn Pool.keeps(self, before: Pool, place: Place) -> Bool {
  every at in Int(place.span.start)..place.span.end {
    @drives.byte(place.stripe, place.column, at)
      == before.drives.byte(place.stripe, place.column, at)
  }
}

// Whether each message that's in both pools has the same bytes in each.
pub spec fn Pool.keeps_messages(self, before: Pool) -> Bool {
  every id: MessageId {
    every place: Place {
      if @holds(id, place) and before.holds(id, place) { @keeps(before, place) }
    }
  }
}

pub spec fn Pool.keeps_closed_stripes(self, before: Pool) -> Bool {
  every number: Int {
    if before.is_closed(number) {
      @is_closed(number) and identical(@stripes[number], before.stripes[number])
    }
  }
}

// Whether nothing has changed but which drives are missing, and which bytes are damaged.
pub spec fn Pool.has_same_contents(self, before: Pool) -> Bool {
  @drives.layout == before.drives.layout
    and identical(@stripes, before.stripes)
    and every number: Int {
      identical(@drives.columns(number), before.drives.columns(number))
    }
}

// Whether nothing has changed but damage, and what's known of it.
pub spec fn Pool.is_corrected_from(self, before: Pool) -> Bool {
  @drives.is_corrected_from(before.drives)
    and identical(self, Pool { ..before, drives: @drives, beyond_repair: @beyond_repair })
    and (not @drives.is_undamaged() or identical(self, before))
}

// Whether one message has been added, and the others are where they were.
pub spec fn Pool.has_gained(self, before: Pool, id: MessageId, place: Place) -> Bool {
  every other: MessageId {
    every at: Place {
      @holds(other, at) == (before.holds(other, at) or (other == id and at == place))
    }
  }
}

// Whether a place shares no offset of its stripe with a message that's listed as beyond repair.
pub spec fn Pool.is_clear(self, place: Place) -> Bool {
  every id: MessageId {
    every other: Place {
      if @holds(id, other) and @beyond_repair.has(id) and other.stripe == place.stripe {
        not other.span.overlaps(place.span)
      }
    }
  }
}

// Whether a message has been stored in new space, and all else is as it was.
pub spec fn Pool.has_added(self, before: Pool, id: MessageId, place: Place, bytes: [u8]) -> Bool {
  is_at(@drives, place, bytes)
    and @has_gained(before, id, place)
    and not before.holds(id, place)
    and not before.is_closed(place.stripe)
    and @keeps_messages(before)
    and @has_same_drives(before)
    and @keeps_closed_stripes(before)
    and @live_bytes() == before.live_bytes() + bytes.size
}

pub spec fn Pool.is_thin(self, number: Int, below: Percent) -> Bool {
  @is_closed(number) and @live_bytes_in(number) * 100 < @drives.layout.stripe_capacity() * below
}

// Whether one stripe is emptier than another, or is as empty and has a lower number.
pub spec fn Pool.goes_before(self, a: Int, b: Int) -> Bool {
  @live_bytes_in(a) < @live_bytes_in(b) or (@live_bytes_in(a) == @live_bytes_in(b) and a < b)
}

pub spec fn Pool.is_emptiest_first(self, numbers: [Size]) -> Bool {
  every j in 0..numbers.size {
    every i in 0..j { @goes_before(numbers[i], numbers[j]) }
  }
}

// Whether these are a stripe's live messages, each once.
pub spec fn Pool.has_residents(self, number: Size, residents: [Resident]) -> Bool {
  records.is_in_order(residents)
    and every resident in residents { @holds(resident.id, resident.place_in(number)) }
    and every id: MessageId {
      every place: Place {
        if @holds(id, place) and place.stripe == number {
          residents.has(Resident { id, column: place.column, span: place.span })
        }
      }
    }
}

spec fn Pool.has_clear_room(self, size: Size) -> Bool {
  open = @open else return false
  spot = open.packer.spot_for(size) else return false
  span = Span { start: u32(spot.offset), end: u32(spot.offset + size) }
  @is_clear(Place { stripe: open.number, column: spot.column, span })
}

spec fn Pool.has_same_messages(self, before: Pool) -> Bool {
  every id: MessageId {
    every place: Place { @holds(id, place) == before.holds(id, place) }
  }
    and @keeps_messages(before)
    and @live_bytes() == before.live_bytes()
}
