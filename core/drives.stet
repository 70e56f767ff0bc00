// Simulated drives, which are addressed by stripe and column. Each access is counted in a Transfer
// that the caller passes, which has to be one that the store reports. A change to a missing drive
// is skipped, and lives on in the stripe's other columns. The drive may only be unplugged, so
// every change has to go to `record_change` first.
part drives/unplugging, drives/stripe_copy, terms/drives, proofs/drives

import ./count { plus }
import ./field { multiply }
import ./field
import ./layout { Layout, Offset, Place, Span }
import ./layout as layouts
import ./parity { byte_at, has_parity }
import ./parity
import ./shortfall { Shortfall }
import ./spans { SpanSet }
import ./transfer { Transfer }
import ./unplugged { Change, OutageRecord }
import ./unplugged

// A drive has a region for each stripe, by its number.
type Drive { regions: List<List<u8>> = [] }

// While it's unplugged, each region is inside a record of what it has missed.
type Bay = present(Drive) | unplugged(List<OutageRecord>) | failed

// `image` has each stripe's columns as they would be if no drive had ever failed or been damaged,
// and each message that was dropped had been deleted. Only proofs see it, or `was_damaged`.
pub type Drives {
  pub readonly layout: Layout,
  drives: List<Bay>,
  // Latest last. This is kept only for `correction.earlier_plans`, which tries a damaged message
  // as if these drives were missing again.
  pub readonly plugged_back_in: List<Size> = [],
  image: ProofOnly<List<List<List<u8>>>> = proof_only([]),
  was_damaged: ProofOnly<Bool> = proof_only(false),
} where drives.size == layout.drive_count()
  claim every drive in @plugged_back_in { drive < @layout.drive_count() }
  claim every columns in @image { columns.size == @layout.drive_count() }
  // A drive that's there holds just what it should, unless there has been damage.
  claim every number, bay in @drives {
    if bay is :present(drive) {
      matches(drive.regions, @image, @layout, number, @was_damaged)
    }
  }
  // One that's unplugged has a record of everywhere that it doesn't.
  claim every number, bay in @drives {
    if bay is :unplugged(records) { can_match(records, @image, @layout, number, @was_damaged) }
  }

pub fn Drives.new(layout: Layout) -> Drives {
  claim result.layout == layout and result.stripe_count() == 0 and result.missing_count() == 0
  claim result.is_undamaged()

  Drives { layout, drives: List.filled(layout.drive_count(), Bay.present(Drive {})) }
}

pub fn Drives.destroy(edit self, drive: Size) {
  require drive < @layout.drive_count()
  claim @layout == old @layout and identical(@image, old @image)
  claim @has_switched(old self, drive, :failed)
  claim @is_undamaged() == (old self).is_undamaged()

  @drives[drive] = :failed
}

// Changes one byte behind the store's back, and keeps no record of that.
pub fn Drives.damage(edit self, stripe: Size, column: Size, offset: Size, mask: u8) {
  proved require @is_allocated(stripe) and column < @layout.drive_count()
  proved require offset < @layout.column_size and @has(stripe, column)
  claim @layout == old @layout and identical(@image, old @image)
  claim @has_same_bays(old self) and not @is_undamaged()

  @was_damaged = proof_only(true)
  :present(drive) = edit @drives[@layout.drive_of(stripe, column)] else never
  drive.regions[stripe][offset] ^= mask
}

// Replaces a missing drive with one that has been written with these regions.
pub fn Drives.install(edit self, drive: Size, take regions: List<List<u8>>, edit meter: Transfer) {
  require drive < @layout.drive_count()
  proved require regions.size == @stripe_count()
  proved require every stripe, region in regions {
    @columns(stripe).get(layouts.column_at(@layout, stripe, drive)) is some(bytes)
      and region.size == bytes.size
      and (not @is_undamaged() or region == bytes)
  }

  claim @layout == old @layout and identical(@image, old @image)
  claim @has_switched(old self, drive, :present)
  claim @is_undamaged() == (old self).is_undamaged()

  for region in regions { meter.bytes_written = plus(meter.bytes_written, region.size) }
  @drives[drive] = :present(Drive { regions })
}

pub fn Drives.is_missing(self, drive: Size) -> Bool {
  require drive < @layout.drive_count()
  claim result == (@states()[drive] is not :present)

  @drives[drive] is not :present(_)
}

pub fn Drives.is_unplugged(self, drive: Size) -> Bool {
  require drive < @layout.drive_count()
  claim result == (@states()[drive] is :unplugged)

  @drives[drive] is :unplugged(_)
}

pub fn Drives.missing_count(self) -> Int {
  claim result == @states().count(state => state is not :present)

  @drives.count(bay => bay is not :present(_))
}

// Whether a column's drive is there.
pub fn Drives.has(self, stripe: Size, column: Size) -> Bool {
  not @is_missing(@layout.drive_of(stripe, column))
}

// Gives a stripe a region of zeros on each drive. The parity of zeros is zeros.
pub fn Drives.allocate(edit self, stripe: Size) {
  proved require stripe <= @stripe_count()
  claim @differs_only_in(old self, stripe) and @is_allocated(stripe)
  claim every column: Int {
    every at: Int { @byte(stripe, column, at) == 0 }
  }

  @reset(stripe, @layout.column_size)
}

// Discards a stripe's regions, as a trim command does. That moves no bytes.
pub fn Drives.release(edit self, stripe: Size) {
  proved require stripe < @stripe_count()
  claim @differs_only_in(old self, stripe) and @is_released(stripe)

  @reset(stripe, 0)
}

pub fn Drives.region(self, stripe: Size, column: Size) -> [u8]? {
  proved require stripe < @stripe_count() and column < @layout.drive_count()
  claim (result is not none) == @has(stripe, column)
  claim if result is some(bytes) { bytes.size == @columns(stripe)[column].size }
  claim if result is some(bytes) and @is_undamaged() { bytes == @columns(stripe)[column] }

  :present(drive) = @drives[@layout.drive_of(stripe, column)] else return none
  drive.regions[stripe][..]
}

// Says that a span is about to be used, so that the waits for several columns' memory overlap.
pub fn Drives.prefetch(self, stripe: Size, column: Size, span: Span) {
  proved require @covers(stripe, column, span)

  region = @region(stripe, column) else return
  for at in Int(span.start)..min(Int(span.end), Int(span.start) + 256) by 64 { region.prefetch(at) }
}

pub fn Drives.read(self, stripe: Size, column: Size, span: Span, edit meter: Transfer) -> [u8]? {
  proved require @covers(stripe, column, span)
  claim (result is not none) == @has(stripe, column)
  claim if result is some(bytes) { bytes.size == span.size() }
  claim if result is some(bytes) and @is_undamaged() {
    every i, byte in bytes { byte == @byte(stripe, column, span.start + i) }
  }

  claim meter.is_up_by(old meter, @bytes_reached(stripe, column, span), 0)

  region = try @region(stripe, column)
  meter.bytes_read = plus(meter.bytes_read, span.size())
  region[span.start..span.end]
}

// `meant` is what the bytes would be if there had been no damage.
pub fn Drives.write(
  edit self,
  stripe: Size,
  column: Size,
  span: Span,
  bytes: [u8],
  meant: ProofOnly<List<u8>>,
  edit meter: Transfer,
) {
  require bytes.size == span.size()
  proved require @can_change(stripe, column, span) and @can_stand_for(bytes, meant)
  claim @differs_only_at(old self, stripe, column, span) and @keeps_records(old self)
  claim every at in Int(span.start)..span.end {
    @byte(stripe, column, at) == meant[at - span.start]
  }

  claim meter.is_up_by(old meter, 0, @bytes_reached(stripe, column, span))

  proof layouts.column_at_undoes_drive_of(@layout, stripe, column)
  @image = proof_only(overwritten(@image, stripe, column, span, meant))
  :present(drive) = edit @drives[@layout.drive_of(stripe, column)] else return
  meter.bytes_written = plus(meter.bytes_written, span.size())
  drive.regions[stripe][span.start..span.end].copy_from(bytes)
}

// Writes what a span should have held all along.
pub fn Drives.correct(
  edit self,
  stripe: Size,
  column: Size,
  span: Span,
  bytes: [u8],
  edit meter: Transfer,
) {
  require bytes.size == span.size()
  proved require @covers(stripe, column, span)
  proved require if @is_undamaged() { bytes == @columns(stripe)[column][span.start..span.end] }
  claim @is_corrected_from(old self)
  claim meter.is_up_by(old meter, 0, @bytes_reached(stripe, column, span))

  :present(drive) = edit @drives[@layout.drive_of(stripe, column)] else return
  meter.bytes_written = plus(meter.bytes_written, span.size())
  drive.regions[stripe][span.start..span.end].copy_from(bytes)
}

pub fn Drives.zero(edit self, stripe: Size, column: Size, span: Span, edit meter: Transfer) {
  proved require @can_change(stripe, column, span)
  claim @differs_only_at(old self, stripe, column, span) and @keeps_records(old self)
  claim every at in Int(span.start)..span.end { @byte(stripe, column, at) == 0 }
  claim meter.is_up_by(old meter, 0, @bytes_reached(stripe, column, span))

  proof layouts.column_at_undoes_drive_of(@layout, stripe, column)
  @image = proof_only(overwritten(@image, stripe, column, span, repeated_byte(0, span.size())))
  :present(drive) = edit @drives[@layout.drive_of(stripe, column)] else return
  meter.bytes_written = plus(meter.bytes_written, span.size())
  drive.regions[stripe][span.start..span.end].fill(0)
}

// Adds factor times a place's bytes to its parity. A real drive would have to read that and write
// it back.
pub fn Drives.fold(
  edit self,
  stripe: Size,
  column: Size,
  span: Span,
  factor: u8,
  bytes: [u8],
  meant: ProofOnly<List<u8>>,
  edit meter: Transfer,
) {
  require bytes.size == span.size()
  proved require @can_change(stripe, column, span) and @can_stand_for(bytes, meant)
  claim @differs_only_at(old self, stripe, column, span) and @keeps_records(old self)
  claim every at in Int(span.start)..span.end {
    @byte(stripe, column, at)
      == ((old self).byte(stripe, column, at) ^ multiply(factor, meant[at - span.start]))
  }

  claim meter.is_up_by(
    old meter,
    @bytes_reached(stripe, column, span),
    @bytes_reached(stripe, column, span),
  )

  proof layouts.column_at_undoes_drive_of(@layout, stripe, column)
  spec sum = folded(@image[stripe][column][span.start..span.end], factor, meant)
  @image = proof_only(overwritten(@image, stripe, column, span, sum))
  :present(drive) = edit @drives[@layout.drive_of(stripe, column)] else return
  meter.bytes_read = plus(meter.bytes_read, span.size())
  meter.bytes_written = plus(meter.bytes_written, span.size())
  field.add_multiple(edit drive.regions[stripe][span.start..span.end], factor, bytes)
}

// Gives a stripe a region of zeros, of this size, on each drive.
fn Drives.reset(edit self, stripe: Size, size: u32) {
  proved require stripe <= @stripe_count()
  claim @differs_only_in(old self, stripe) and @columns(stripe).size == @layout.drive_count()
  claim every bytes in @columns(stripe) { bytes == repeated_byte(0, size) }

  spec zeros = range_list(0, @layout.drive_count()).map(_ => repeated_byte(0, size))
  @image = proof_only(
    if stripe < @image.size { @image.with_item_at(stripe, zeros) } else { @image + [zeros] }
  )
  proof parity.zeros_have_parity(zeros, @layout.data_columns)
  for number, edit bay in @drives {
    match edit bay {
      :present(drive) => {
        drive.regions.grow_to(stripe + 1, [])
        drive.regions[stripe] = List.filled(size, 0)
      }
      :unplugged(records) => {
        records.grow_to(stripe + 1, OutageRecord.new([], proof_only([])))
        records[stripe].miss_reset(size, proof_only(zeros))
        proof unplugged.it_starts_with_every_share(
          records[stripe],
          @layout,
          zeros,
          layouts.column_at(@layout, stripe, number),
        )
      }
      :failed => {}
    }
  }
}
