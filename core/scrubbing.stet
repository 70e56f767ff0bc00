// Checks every byte of a stripe, and corrects what it can. The stripe is fetched once and corrected
// in memory, where it's stripe 0 of its own drives, so that only the bytes that changed are
// written.
import ./checking { Flaw, are_flaws_of, can_keep }
import ./checking
import ./checksum { chunk_at }
import ./drives { Drives }
import ./fresh_parity
import ./layout { Span }
import ./parity { DataColumn }
import ./repair { is_sound }
import ./stripe { Resident, Stripe }
import ./transfer { Transfer }

// `uncheckable` has just the messages with a lost byte, and `kept` has the others. Adds to each
// drive's count of corrected bytes, and returns the flaws that are left.
pub fn scrub(
  edit drives: Drives,
  stripe: Stripe,
  kept: Stripe,
  number: Size,
  uncheckable: [Resident],
  edit corrected: [Int],
  edit meter: Transfer,
) -> List<Flaw> {
  proved require can_scrub(drives, stripe, kept, number, uncheckable)
  proved require corrected.size == drives.layout.drive_count()
  claim drives.is_corrected_from(old drives) and are_flaws_of(result, kept, drives)
  claim meter.is_up_by(
    old meter,
    drives.stripe_bytes(number),
    corrected.sum() - (old corrected).sum(),
  )
  claim not drives.is_undamaged() or corrected == old corrected

  var fetched = drives.fetch_stripe(number, edit meter)
  for column in 0..drives.layout.data_columns { zero_gaps(edit fetched, stripe, column) }
  flaws = correct_all(edit fetched, stripe, kept, uncheckable)
  drives.write_back(number, fetched, edit corrected, edit meter)
  flaws
}

pub spec fn can_scrub(
  drives: Drives,
  stripe: Stripe,
  kept: Stripe,
  number: Size,
  uncheckable: [Resident],
) -> Bool {
  is_sound(drives, stripe, number)
    and can_keep(drives, stripe, kept, number)
    and kept.is_without(stripe, uncheckable)
    and every resident in uncheckable { resident.span.end <= drives.layout.column_size }
}

// Zeroes each byte of a data column that's in no live message.
fn zero_gaps(edit fetched: Drives, stripe: Stripe, column: DataColumn) {
  proved require is_sound(fetched, stripe, 0) and column < fetched.layout.data_columns
  claim fetched.is_corrected_from(old fetched)
  claim terminates

  var rest = Span.whole_column(fetched.layout), in_memory = Transfer {}
  while rest.size() > 0 {
    decreases Int(rest.end) - rest.start

    run = stripe.first_run(column, rest) else Span { start: rest.end, end: rest.end }
    gap = Span { start: rest.start, end: run.start }
    fetched.correct(0, column, gap, List.filled(gap.size(), u8(0)), edit in_memory)
    rest.start = run.end
  }
}

// Correcting one chunk can bring another back inside the limit, so this goes on until a pass finds
// just the flaws that the last one did. That pass has changed nothing, so later calls will find
// what it found. It takes only a few, since `retry_flaws` follows each chain of corrections to its
// end.
fn correct_all(
  edit fetched: Drives,
  stripe: Stripe,
  kept: Stripe,
  uncheckable: [Resident],
) -> List<Flaw> {
  proved require can_scrub(fetched, stripe, kept, 0, uncheckable)
  claim fetched.is_corrected_from(old fetched) and are_flaws_of(result, kept, fetched)

  var flaws = correct_once(edit fetched, stripe, kept, uncheckable)
  while not (flaws.is_empty() and uncheckable.is_empty()) {
    retry_flaws(edit fetched, stripe, kept, flaws)
    found = correct_once(edit fetched, stripe, kept, uncheckable)
    if found == flaws { break }
    flaws = found
  }

  flaws
}

// Tries each flaw again, and once more whenever a chunk that shares its offsets has been corrected.
// Nothing else can help it, since the parity at those offsets is left as it is.
fn retry_flaws(edit fetched: Drives, stripe: Stripe, kept: Stripe, flaws: [Flaw]) {
  proved require is_sound(fetched, stripe, 0) and can_keep(fetched, stripe, kept, 0)
  proved require are_flaws_of(flaws, kept, fetched)
  claim fetched.is_corrected_from(old fetched)

  var waiting = copy flaws, stuck = Set<Flaw>()
  while not waiting.is_empty() {
    invariant fetched.is_corrected_from(old fetched) and every flaw in waiting { flaw.is_in(kept) }

    for flaw in replace(edit waiting, []) {
      if not retry(edit fetched, stripe, flaw) {
        stuck.add(flaw)
        continue
      }

      for neighbor in chunks_at(kept, flaw.chunk) {
        if stuck.swap_remove(neighbor) { waiting.push(neighbor) }
      }
    }
  }
}

// Returns whether a chunk is now right on its drive.
fn retry(edit fetched: Drives, stripe: Stripe, flaw: Flaw) -> Bool {
  proved require is_sound(fetched, stripe, 0) and flaw.is_in(stripe)
  claim fetched.is_corrected_from(old fetched)

  Flaw { resident, chunk } = flaw
  var in_memory = Transfer {}
  var bytes = copy (fetched.read(0, resident.column, chunk, edit in_memory) else return false)
  checking.check(edit bytes, edit fetched, stripe, 0, resident, chunk, edit in_memory).is_empty()
}

// Returns each chunk that has a byte at a span's offsets, as the flaw that it would be.
fn chunks_at(stripe: Stripe, span: Span) -> List<Flaw> {
  claim every flaw in result { flaw.is_in(stripe) }

  var chunks = List<Flaw>()
  for resident in stripe.residents_at(span) {
    var at = max(span.start, resident.span.start)
    while at < min(span.end, resident.span.end) {
      chunk = chunk_at(resident.span, at)
      chunks.push(Flaw { resident, chunk })
      at = chunk.end
    }
  }

  chunks
}

// Corrects each message that can be, and then the parity wherever every message's bytes are known.
fn correct_once(
  edit fetched: Drives,
  stripe: Stripe,
  kept: Stripe,
  uncheckable: [Resident],
) -> List<Flaw> {
  proved require can_scrub(fetched, stripe, kept, 0, uncheckable)
  claim fetched.is_corrected_from(old fetched) and are_flaws_of(result, kept, fetched)

  layout = fetched.layout
  var flaws = List<Flaw>(), in_memory = Transfer {}
  patches = fresh_parity.work_out(
    edit fetched,
    stripe,
    kept,
    0,
    [Span.whole_column(layout)],
    edit flaws,
    edit in_memory,
  )
  unknown = uncheckable.map(resident => resident.span) + flaws.map(flaw => flaw.chunk)
  proof if fetched.is_undamaged() {
    fresh_parity.a_patch_stands(fetched, stripe, kept, 0, uncheckable, patches[0])
    prove every k, resident in uncheckable { unknown[k] == resident.span }
  }

  correct_parity(edit fetched, layout.p_column(), patches[0].p, unknown)
  correct_parity(edit fetched, layout.q_column(), patches[0].q, unknown)
  flaws
}

// Sets P or Q to the sums that were worked out, other than at the offsets of unknown bytes.
fn correct_parity(edit fetched: Drives, column: Size, sums: [u8], unknown: [Span]) {
  proved require fetched.covers(0, column, Span.whole_column(fetched.layout))
  proved require sums.size == fetched.layout.column_size
  proved require every span in unknown { span.end <= sums.size }
  proved require if fetched.is_undamaged() {
    every at, byte in sums {
      byte == fetched.byte(0, column, at) or any span in unknown { span.has(at) }
    }
  }

  claim fetched.is_corrected_from(old fetched)

  whole = Span.whole_column(fetched.layout)
  var in_memory = Transfer {}, right = copy sums
  stored = fetched.read(0, column, whole, edit in_memory) else return
  for turn, span in unknown {
    invariant if fetched.is_undamaged() {
      every at, byte in right {
        byte == stored[at] or any k in turn..unknown.size { unknown[k].has(at) }
      }
    }

    right[span.start..span.end].copy_from(stored[span.start..span.end])
  }

  fetched.correct(0, column, whole, right, edit in_memory)
}
