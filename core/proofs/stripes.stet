// What's true of every store, and the lemmas that its methods use.
part of stripes

// P and Q are always the sums of the data columns.
pub proof fn the_parity_is_right(store: Store, stripe: Int) {
  claim parity.has_parity(store.columns(stripe), store.layout.data_columns)

  if not store.pool.is_in_use(stripe) {
    parity.zeros_have_parity(store.columns(stripe), store.layout.data_columns)
  }
}

// A byte of a data column is zero unless it's in a live message. So a deleted message leaves no
// trace, even in the parity, and nor does the old copy of one that was moved.
pub proof fn all_else_is_zero(store: Store, stripe: Size, column: Size, at: Size) {
  require column < store.layout.data_columns
  require every id: MessageId {
    if store.locate(id) is some(found) {
      found.stripe != stripe
        or found.column != column
        or not found.offset <= at < found.offset + found.size
    }
  }

  claim parity.byte_at(store.columns(stripe), column, at) == 0

  if store.pool.stripes.get(stripe) is some(some(record)) {
    prove every resident: Resident {
      not (record.holds(resident) and resident.column == column and resident.span.has(at))
    } by {
      prove store.pool.holds(resident.id, resident.place_in(stripe))
      prove store.locate(resident.id) is some(found) and found.offset == resident.span.start
    }

    records.a_live_byte_has_a_resident(record, column, at)
  }
}

pub proof fn a_message_is_whole_in_one_column(store: Store, id: MessageId) {
  claim (store.locate(id) is not none) == (store.message(id) is some(message) and message.size > 0)
  claim if store.locate(id) is some(found) {
    found.column < store.layout.data_columns
      and found.offset + found.size <= store.layout.column_size
      and store.message(id)
        == store.columns(found.stripe)[found.column][found.offset..found.offset + found.size]
  }

  if store.places.get(id) is some(some(place)) {
    pools.a_message_is_in_a_column(store.pool, id, place)
  }
}

pub proof fn no_message_is_on_another(store: Store, first: MessageId, second: MessageId) {
  require first != second
  claim if store.locate(first) is some(a) and store.locate(second) is some(b) {
    a.stripe != b.stripe
      or a.column != b.column
      or a.offset + a.size <= b.offset
      or b.offset + b.size <= a.offset
  }
}

pub proof fn a_loss_takes_three_drives(store: Store, id: MessageId) {
  claim if store.has_lost_byte(id) { store.needs_repair(id) and store.missing_count() > 2 }

  if store.places.get(id) is some(some(place)) {
    pools.a_loss_takes_three_drives(store.pool, place)
  }
}

proof fn others_are_kept(before: Pool, after: Pool, was: Places, now: Places, id: MessageId) {
  require are_all_held(before, was), are_all_held(after, now), after.keeps_messages(before)
  require every other: MessageId { other == id or now.get(other) == was.get(other) }
  claim every other: MessageId {
    other == id or message_in(after, now, other) == message_in(before, was, other)
  }
}
