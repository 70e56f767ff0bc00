// Checks the bytes of messages against their checksums, and corrects those that fail.
part terms/checking

import ./checksum { checksum_of, chunk_at, is_chunk_of }
import ./checksum
import ./correction
import ./drives { Drives }
import ./layout { Place, Span }
import ./loss { has_lost_byte }
import ./parity { DataColumn }
import ./repair { is_fetched, is_sound }
import ./repair
import ./stripe { Resident, Stripe }
import ./transfer { Transfer }

// A chunk of a message that's beyond repair.
pub data Flaw { resident: Resident, chunk: Span }

// Whether the true bytes of a damaged chunk are also written to its drive. Plugging a drive in
// reads as a rebuild does, but has to leave the others alone. So the functions that those two share
// take the drives as `edit`, and claim not to change them when they're `read_only`.
pub type Mode = correcting | read_only

// The chunks that failed their checksums, by whether their true bytes could be worked out.
data Findings { recovered: List<Span> = [], flawed: List<Span> = [] }

// Returns what to fetch in order to check part of a message. That's its chunks, unless the rest of
// one has a lost byte.
pub fn span_to_fetch(drives: Drives, stripe: Stripe, place: Place, wanted: Span) -> Span {
  proved require stripe.width() == drives.layout.data_columns and place.is_inside(drives.layout)
  proved require wanted.size() > 0 and place.span.covers(wanted)
  claim result.covers(wanted) and checksum.chunks_around(place.span, wanted).covers(result)
  claim result == checksum.chunks_around(place.span, wanted) or has_lost_byte(drives, stripe, place)
  claim has_lost_byte(drives, stripe, Place { ..place, span: result })
    == has_lost_byte(drives, stripe, Place { ..place, span: wanted })

  chunks = checksum.chunks_around(place.span, wanted)
  if drives.has(place.stripe, place.column) { return chunks }
  before = Place { ..place, span: Span { start: chunks.start, end: wanted.start } }
  after = Place { ..place, span: Span { start: wanted.end, end: chunks.end } }
  is_lost_before = before.span.size() > 0 and repair.finds_lost_byte(drives, stripe, before)
  is_lost_after = after.span.size() > 0 and repair.finds_lost_byte(drives, stripe, after)
  Span {
    start: if is_lost_before { wanted.start } else { chunks.start },
    end: if is_lost_after { wanted.end } else { chunks.end },
  }
}

// Checks each whole chunk in the bytes that were fetched for a span of a message. One that fails is
// corrected there, and by default on its drive too. Returns the chunks that are beyond repair.
pub fn check(
  edit bytes: [u8],
  edit drives: Drives,
  stripe: Stripe,
  number: Size,
  resident: Resident,
  span: Span,
  edit meter: Transfer,
  mode: Mode = :correcting,
) -> List<Span> {
  spec place = Place { stripe: number, column: resident.column, span }
  proved require is_sound(drives, stripe, number) and stripe.holds(resident)
  proved require resident.place_in(number).is_inside(drives.layout)
  proved require resident.span.covers(span) and is_fetched(drives, place, bytes)
  claim drives.is_corrected_from(old drives)
  claim if mode is :read_only { identical(drives, old drives) }
  claim if drives.is_undamaged() {
    result.is_empty() and bytes == old bytes and meter == old meter
  }

  claim every chunk in result { span.covers(chunk) }
  claim if result.is_empty() { passes(bytes, span, stripe, resident, span.end) }
  claim before Drives.read(_, n, _, part, _) {
    not (old drives).is_undamaged() and n == number and span.covers(part)
  }

  claim before Drives.correct(_, n, column, part) {
    not (old drives).is_undamaged()
      and n == number
      and column == resident.column
      and span.covers(part)
  }

  claim terminates

  found = examine(edit bytes, drives, stripe, number, resident, span, edit meter)
  if mode is :read_only { return found.flawed }
  for chunk in found.recovered {
    right = bytes[chunk.start - span.start..chunk.end - span.start]
    drives.correct(number, resident.column, chunk, right, edit meter)
  }

  found.flawed
}

// Does the same, but corrects only the bytes that were fetched.
fn examine(
  edit bytes: [u8],
  drives: Drives,
  stripe: Stripe,
  number: Size,
  resident: Resident,
  span: Span,
  edit meter: Transfer,
) -> Findings {
  spec place = Place { stripe: number, column: resident.column, span }
  proved require is_sound(drives, stripe, number) and stripe.holds(resident)
  proved require resident.place_in(number).is_inside(drives.layout)
  proved require resident.span.covers(span) and is_fetched(drives, place, bytes)
  claim if drives.is_undamaged() {
    result.is_clean() and bytes == old bytes and meter == old meter
  }

  claim result.is_inside(span)
  claim if result.flawed.is_empty() { passes(bytes, span, stripe, resident, span.end) }
  claim before Drives.read(_, n, _, part, _) {
    not drives.is_undamaged() and n == number and span.covers(part)
  }

  claim terminates

  var found = Findings {}, at = span.start
  while at < span.end {
    decreases Int(resident.span.end) - at
    invariant span.start <= at and found.is_inside(span)
    invariant if drives.is_undamaged() {
      found.is_clean() and bytes == old bytes and meter == old meter
    }

    invariant if found.flawed.is_empty() { passes(bytes, span, stripe, resident, at) }

    chunk = chunk_at(resident.span, at)
    at = chunk.end
    if not span.covers(chunk) { continue }
    edit fetched = bytes[chunk.start - span.start..chunk.end - span.start]
    expected = stripe.checksum(resident, chunk)
    if checksum.of(fetched) == expected { continue }

    damaged = Place { stripe: number, column: resident.column, span: chunk }
    if correction.true_bytes(drives, stripe, damaged, resident.span, fetched, expected, edit meter)
        is some(right) {
      fetched.copy_from(right)
      found.recovered.push(chunk)
    } else {
      found.flawed.push(chunk)
    }
  }

  found
}

// Returns a data column with the checked bytes of each `kept` message that reaches into the spans,
// and zeros elsewhere. A chunk that's beyond repair is left as it was fetched, and added to
// `flaws`. `stripe` has all of the messages that are in the parity.
pub fn read_column(
  edit drives: Drives,
  stripe: Stripe,
  kept: Stripe,
  number: Size,
  column: DataColumn,
  spans: [Span],
  edit flaws: List<Flaw>,
  edit meter: Transfer,
  mode: Mode = :correcting,
) -> List<u8> {
  proved require is_sound(drives, stripe, number)
    and can_read(drives, stripe, kept, number, column, spans)
  proved require column < drives.layout.data_columns and are_flaws_of(flaws, kept, drives)
  claim result.size == drives.layout.column_size
  claim drives.is_corrected_from(old drives) and are_flaws_of(flaws, kept, drives)
  claim if mode is :read_only { identical(drives, old drives) }
  claim every span in spans { has_kept_bytes(result, drives, kept, number, column, span) }
  claim before Drives.read(_, n, _, part, _) {
    not (old drives).is_undamaged() or (n == number and is_beside(part, kept, spans))
  }

  claim before Drives.correct { not (old drives).is_undamaged() }
  claim terminates

  var bytes = List.filled(drives.layout.column_size, u8(0)), latest = Span { start: 0, end: 0 }
  for turn, span in spans {
    invariant drives.is_corrected_from(old drives) and are_flaws_of(flaws, kept, drives)
    invariant every at, byte in bytes { byte == 0 or kept.is_live(column, at) }
    invariant has_kept_bytes(bytes, drives, kept, number, column, latest)

    var rest = span
    while kept.first_resident(column, rest) is some(resident) {
      decreases Int(rest.end) - rest.start
      invariant drives.is_corrected_from(old drives) and are_flaws_of(flaws, kept, drives)
      invariant every k in 0..turn {
        has_kept_bytes(bytes, drives, kept, number, column, spans[k])
      }

      invariant span.start <= rest.start and rest.end == span.end
      invariant has_kept_bytes(bytes, drives, kept, number, column, Span {
        ..span,
        end: rest.start,
      })

      rest.start = min(resident.span.end, rest.end)

      // A message may reach into several spans in a row.
      if resident.span == latest { continue }
      latest = resident.span
      edit message = bytes[latest.start..latest.end]
      fetch_into(edit message, drives, stripe, number, resident, edit meter)
      flawed = check(edit message, edit drives, stripe, number, resident, latest, edit meter, mode)
      for chunk in flawed { flaws.push(Flaw { resident, chunk }) }
    }
  }

  bytes
}

// Whether a message can be read whole.
pub fn can_recover(
  drives: Drives,
  stripe: Stripe,
  number: Size,
  resident: Resident,
  edit meter: Transfer,
) -> Bool {
  proved require is_sound(drives, stripe, number) and stripe.holds(resident)
  proved require resident.place_in(number).is_inside(drives.layout)
  proved require not has_lost_byte(drives, stripe, resident.place_in(number))

  var bytes = List.filled(resident.span.size(), u8(0))
  fetch_into(edit bytes, drives, stripe, number, resident, edit meter)
  examine(edit bytes, drives, stripe, number, resident, resident.span, edit meter).flawed.is_empty()
}

// Fetches a whole message unchecked, from its own drive or else from the others.
fn fetch_into(
  edit bytes: [u8],
  drives: Drives,
  stripe: Stripe,
  number: Size,
  resident: Resident,
  edit meter: Transfer,
) {
  proved require is_sound(drives, stripe, number) and stripe.holds(resident)
  proved require resident.place_in(number).is_inside(drives.layout)
  proved require not has_lost_byte(drives, stripe, resident.place_in(number))
  proved require bytes.size == resident.span.size()
  claim is_fetched(drives, resident.place_in(number), bytes)
  claim before Drives.read(_, n, _, part, _) { n == number and resident.span.covers(part) }

  if drives.read(number, resident.column, resident.span, edit meter) is some(stored) {
    bytes.copy_from(stored)
  } else {
    bytes.copy_from(
      repair.recover(drives, stripe, resident.place_in(number), edit meter) else never
    )
  }
}
