// The words that the claims about checking use, and their lemmas. None of this is compiled.
part of checking

// Whether each whole chunk in a span's bytes, up to an offset, has the checksum of its true bytes.
pub spec fn passes(bytes: [u8], span: Span, stripe: Stripe, resident: Resident, end: Int) -> Bool {
  given = stripe.given(resident.column)
  bytes.size == span.size() and span.end <= given.size and every chunk: Span {
    if is_chunk_of(chunk, resident.span) and span.covers(chunk) and chunk.end <= end {
      checksum_of(bytes[chunk.start - span.start..chunk.end - span.start])
        == checksum_of(given[chunk.start..chunk.end])
    }
  }
}

// Whether every message of `kept` is one that `stripe` has, and that has no lost byte.
pub spec fn can_keep(drives: Drives, stripe: Stripe, kept: Stripe, number: Size) -> Bool {
  kept.width() == stripe.width() and every resident: Resident {
    if kept.holds(resident) {
      stripe.holds(resident) and not has_lost_byte(drives, stripe, resident.place_in(number))
    }
  }
}

// The same, for just those in one column that reach into some spans.
pub spec fn can_read(
  drives: Drives,
  stripe: Stripe,
  kept: Stripe,
  number: Size,
  column: Int,
  spans: [Span],
) -> Bool {
  kept.width() == stripe.width() and every resident: Resident {
    if kept.holds(resident)
        and resident.column == column
        and any span in spans { span.overlaps(resident.span) } {
      stripe.holds(resident) and not has_lost_byte(drives, stripe, resident.place_in(number))
    }
  }
}

pub spec fn kept_byte(drives: Drives, kept: Stripe, number: Int, column: Int, at: Int) -> u8 {
  if kept.is_live(column, at) { drives.byte(number, column, at) } else { 0 }
}

// Whether a span of a column's bytes has the kept messages, unless there has been damage.
pub spec fn has_kept_bytes(
  bytes: [u8],
  drives: Drives,
  kept: Stripe,
  number: Int,
  column: Int,
  span: Span,
) -> Bool {
  not drives.is_undamaged() or every at, byte in bytes {
    if span.has(at) { byte == kept_byte(drives, kept, number, column, at) }
  }
}

spec fn Findings.is_clean(self) -> Bool { @recovered.is_empty() and @flawed.is_empty() }

spec fn Findings.is_inside(self, span: Span) -> Bool {
  every chunk in @recovered { span.covers(chunk) } and every chunk in @flawed { span.covers(chunk) }
}

pub spec fn Flaw.is_in(self, stripe: Stripe) -> Bool {
  stripe.holds(@resident) and @resident.span.covers(@chunk)
}

// Whether the flaws are all in a stripe's messages. There are none without damage.
pub spec fn are_flaws_of(flaws: [Flaw], stripe: Stripe, drives: Drives) -> Bool {
  every flaw in flaws {
    flaw.is_in(stripe) and flaw.chunk.end <= drives.layout.column_size and not drives.is_undamaged()
  }
}

// Whether a span is inside the byte range of a message that reaches into one of some others.
pub spec fn is_beside(part: Span, stripe: Stripe, spans: [Span]) -> Bool {
  any resident: Resident {
    stripe.holds(resident)
      and resident.span.covers(part)
      and any span in spans { span.overlaps(resident.span) }
  }
}

pub proof fn a_message_that_passes_is_alike(
  bytes: [u8],
  drives: Drives,
  stripe: Stripe,
  number: Size,
  resident: Resident,
) {
  require is_sound(drives, stripe, number), stripe.holds(resident)
  require passes(bytes, resident.span, stripe, resident, resident.span.end)
  claim checksum.are_alike(bytes, drives.bytes_at(resident.place_in(number)))

  message = drives.bytes_at(resident.place_in(number))
  given = stripe.given(resident.column)
  first = resident.span.start
  prove every at in Int(first)..resident.span.end { given[at] == message[at - first] }

  prove every n: Int { checksum.of_chunk(bytes, n) == checksum.of_chunk(message, n) } by {
    start = n * checksum.chunk_size
    if 0 <= start < bytes.size {
      end = min(start + checksum.chunk_size, bytes.size)
      chunk = Span { start: u32(first + start), end: u32(first + end) }
      prove is_chunk_of(chunk, resident.span) and resident.span.covers(chunk)
    }
  }
}
