// What follows from a stripe's claims, for the modules that can't see its entries.
part of stripe

pub proof fn no_live_bytes_means_vacant(stripe: Stripe) {
  claim if stripe.live_bytes == 0 { stripe.is_vacant() }
}

pub proof fn a_live_byte_has_a_resident(stripe: Stripe, column: DataColumn, at: Int) {
  require every resident: Resident {
    not (stripe.holds(resident) and resident.column == column and resident.span.has(at))
  }

  claim not stripe.is_live(column, at)

  if column < stripe.width() {
    prove every entry in stripe.columns[column].entries { not entry.span.has(at) } by {
      prove stripe.holds(Resident { id: entry.id, column, span: entry.span })
    }
  }
}

proof fn checksums_are_added(entry: Entry, later: [u64], given: [u8], message: [u8]) {
  require given.size == entry.span.start, message.size == entry.span.size()
  require entry.first_checksum == checksum.of_chunk(message, 0)
  require every number in 1..message.size.ceil_div(chunk_size) {
    later.get(entry.span.start / chunk_size + number) == checksum.of_chunk(message, number)
  }

  claim has_checksums(entry, later, given + message)

  prove every chunk: Span {
    if is_chunk_of(chunk, entry.span) {
      sum = checksum_of((given + message)[chunk.start..chunk.end])
      if chunk.start == entry.span.start {
        entry.first_checksum == sum
      } else {
        later.get(chunk.start / chunk_size) == sum
      }
    }
  } by {
    // Each chunk of the column is the chunk with the same number in the message.
    number = (chunk.start - entry.span.start) / chunk_size
    start = number * chunk_size
    prove (given + message)[chunk.start..chunk.end]
      == message[start..min(start + chunk_size, message.size)]
  }
}
