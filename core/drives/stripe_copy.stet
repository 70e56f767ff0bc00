// A scrub's copy of a stripe, which is fetched whole, corrected in memory, and written back.
part of drives

// Fetches all of a stripe, and returns it as stripe 0 of drives that are only in memory.
pub fn Drives.fetch_stripe(self, stripe: Size, edit meter: Transfer) -> Drives {
  proved require @is_allocated(stripe)
  claim result.is_copy_of(self, stripe) and meter.is_up_by(old meter, @stripe_bytes(stripe), 0)

  var bays = List<Bay>()
  for column in 0..@layout.drive_count() {
    // An importer's proof needs these spelled out.
    invariant meter.is_up_by(old meter, @bytes_in_first(column, stripe), 0) and bays.size == column
    invariant every c, bay in bays { (bay is :present(_)) == @has(stripe, c) }

    if @read(stripe, column, Span.whole_column(@layout), edit meter) is some(region) {
      bays.push(:present(Drive { regions: [copy region] }))
    } else {
      bays.push(:failed)
    }
  }

  // Stripe 0 has each column on the drive of the same number.
  prove every c in 0..@layout.drive_count() {
    @layout.drive_of(0, c) == c and layouts.column_at(@layout, 0, c) == c
  }

  Drives {
    layout: @layout,
    drives: bays,
    plugged_back_in: @plugged_back_in.map(drive => @layout.column_on(stripe, drive)),
    image: proof_only([@image[stripe]]),
    was_damaged: @was_damaged,
  }
}

// Writes the bytes of a fetched stripe that have changed since, and adds them to each drive's
// count. The drives still hold what was fetched, so they stand in for a second copy to compare
// with.
pub fn Drives.write_back(
  edit self,
  stripe: Size,
  fetched: Drives,
  edit counts: [Int],
  edit meter: Transfer,
) {
  proved require @is_allocated(stripe) and fetched.is_copy_of(self, stripe)
  proved require counts.size == @layout.drive_count()
  claim @is_corrected_from(old self) and (not @is_undamaged() or counts == old counts)
  claim meter.is_up_by(old meter, 0, counts.sum() - (old counts).sum())

  for column in 0..@layout.drive_count() {
    right = fetched.region(0, column) else continue
    changed = differences(right, @region(stripe, column) else never)
    drive = @layout.drive_of(stripe, column)
    counts[drive] = plus(counts[drive], changed.size)
    spec before = meter
    for turn, at in changed {
      invariant @is_corrected_from(old self) and meter.is_up_by(before, 0, turn)

      @correct(stripe, column, Span { start: at, end: at + 1 }, right[at..=at], edit meter)
    }
  }
}

// Returns the offsets at which two columns differ.
fn differences(a: [u8], b: [u8]) -> List<Offset> {
  proved require a.size == b.size and a.size <= u32.max_value()
  claim every at in result { at < a.size and a[at] != b[at] }

  if a == b { return [] }
  var offsets = List<Offset>()
  for at, byte in a {
    if byte != b[at] { offsets.push(u32(at)) }
  }

  offsets
}
