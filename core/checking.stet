// Checks the bytes of messages against their checksums, and corrects those that fail.
import ./checksum { checksum_of, chunk_at, is_chunk_of }
import ./checksum
import ./correction
import ./drives { Drives, Transfer }
import ./layout { Place, Span }
import ./loss { has_lost_byte }
import ./repair { is_fetched, is_sound }
import ./repair
import ./stripe { Resident, Stripe }

// Returns what to fetch in order to check part of a message. That's its chunks, unless the rest of
// one has a lost byte.
pub fn span_to_fetch(drives: Drives, stripe: Stripe, place: Place, wanted: Span) -> Span {
  proved require stripe.width() == drives.layout.data_columns and place.is_inside(drives.layout)
  proved require wanted.size() > 0 and place.span.covers(wanted)
  claim result.covers(wanted) and checksum.chunks_around(place.span, wanted).covers(result)
  claim result == checksum.chunks_around(place.span, wanted) or has_lost_byte(drives, stripe, place)
  claim has_lost_byte(drives, stripe, Place { ..place, span: result })
    == has_lost_byte(drives, stripe, Place { ..place, span: wanted })

  chunks = checksum.chunks_around(place.span, wanted)
  if drives.has(place.stripe, place.column) { return chunks }
  before = Place { ..place, span: Span { start: chunks.start, end: wanted.start } }
  after = Place { ..place, span: Span { start: wanted.end, end: chunks.end } }
  is_lost_before = before.span.size() > 0 and repair.is_lost(drives, stripe, before)
  is_lost_after = after.span.size() > 0 and repair.is_lost(drives, stripe, after)
  Span {
    start: if is_lost_before { wanted.start } else { chunks.start },
    end: if is_lost_after { wanted.end } else { chunks.end },
  }
}

// Checks each whole chunk in the bytes that were fetched for a span of a message. One that fails is
// corrected, both there and on its drive. Returns the chunks that are beyond repair.
pub fn check(
  edit bytes: [u8],
  edit drives: Drives,
  stripe: Stripe,
  number: Size,
  resident: Resident,
  span: Span,
  edit meter: Transfer,
) -> List<Span> {
  spec place = Place { stripe: number, column: resident.column, span }
  proved require is_sound(drives, stripe, number) and stripe.holds(resident)
  proved require resident.place_in(number).is_inside(drives.layout)
  proved require resident.span.covers(span) and is_fetched(drives, place, bytes)
  claim drives.is_corrected_from(old drives)
  claim if drives.is_undamaged() {
    result.is_empty() and bytes == old bytes and meter == old meter
  }

  claim every chunk in result { span.covers(chunk) }
  claim if result.is_empty() { passes(bytes, span, stripe, resident, span.end) }
  claim terminates

  var flawed = List<Span>(), at = span.start
  while at < span.end {
    decreases Int(resident.span.end) - at
    invariant drives.is_corrected_from(old drives) and span.start <= at
    invariant if drives.is_undamaged() {
      flawed.is_empty() and bytes == old bytes and meter == old meter
    }

    invariant at == span.start or at == resident.span.end or chunk_at(resident.span, at).start == at
    invariant if flawed.is_empty() { passes(bytes, span, stripe, resident, at) }

    chunk = chunk_at(resident.span, at)
    at = chunk.end
    if not span.covers(chunk) { continue }
    edit fetched = bytes[chunk.start - span.start..chunk.end - span.start]
    expected = stripe.checksum(resident, chunk)
    if checksum.of(fetched) == expected { continue }

    damaged = Place { stripe: number, column: resident.column, span: chunk }
    if correction.true_bytes(drives, stripe, damaged, expected, edit meter) is some(right) {
      fetched.copy_from(right)
      drives.correct(number, resident.column, chunk, right, edit meter)
    } else {
      flawed.push(chunk)
    }
  }

  flawed
}

// Whether each whole chunk in a span's bytes, up to an offset, has the checksum of its true bytes.
pub spec fn passes(bytes: [u8], span: Span, stripe: Stripe, resident: Resident, end: Int) -> Bool {
  given = stripe.given(resident.column)
  bytes.size == span.size() and span.end <= given.size and every chunk: Span {
    if is_chunk_of(chunk, resident.span) and span.covers(chunk) and chunk.end <= end {
      checksum_of(bytes[chunk.start - span.start..chunk.end - span.start])
        == checksum_of(given[chunk.start..chunk.end])
    }
  }
}
