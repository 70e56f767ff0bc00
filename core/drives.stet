// Simulated drives, which are addressed by stripe and column. Each access is counted in a Transfer
// that the caller passes, which has to be one that the store reports. A change to a missing drive
// is skipped, and lives on in the stripe's other columns. If it's only unplugged, that's recorded.
part terms/drives, proofs/drives

import ./count { plus }
import ./field { multiply }
import ./field
import ./layout { Layout, Offset, Place, Span }
import ./layout as layouts
import ./parity { byte_at, has_parity }
import ./parity
import ./shortfall { Shortfall }
import ./spans { SpanSet }
import ./transfer { Transfer }
import ./unplugged { Region, byte_or_zero }
import ./unplugged

// A drive has a region for each stripe, by its number.
type Drive { regions: List<List<u8>> = [] }

type Bay = present(Drive) | unplugged(List<Region>) | failed

// `image` has each stripe's columns as they would be if no drive had ever failed or been damaged,
// and each message that was dropped had been deleted. Only proofs see it, or `was_damaged`.
pub type Drives {
  pub readonly layout: Layout,
  drives: List<Bay>,
  // The drives that have been plugged back in, latest last.
  pub readonly returned: List<Size> = [],
  image: ProofOnly<List<List<List<u8>>>> = proof_only([]),
  was_damaged: ProofOnly<Bool> = proof_only(false),
} where drives.size == layout.drive_count()
  claim every drive in @returned { drive < @layout.drive_count() }
  claim every columns in @image { columns.size == @layout.drive_count() }
  // A drive that's there holds just what it should, unless there has been damage.
  claim every number, bay in @drives {
    if bay is :present(drive) {
      matches(drive.regions, @image, @layout, number, @was_damaged)
    }
  }
  // One that's unplugged has a record of everywhere that it doesn't.
  claim every number, bay in @drives {
    if bay is :unplugged(regions) { can_match(regions, @image, @layout, number, @was_damaged) }
  }

pub fn Drives.new(layout: Layout) -> Drives {
  claim result.layout == layout and result.stripe_count() == 0 and result.missing_count() == 0
  claim result.is_undamaged()

  Drives { layout, drives: List.filled(layout.drive_count(), Bay.present(Drive {})) }
}

// Returns drives that hold nothing, and of which the same ones are missing.
pub fn Drives.outline(self) -> Drives {
  claim result.layout == @layout

  drives = @drives.map(bay => if bay is :present(_) { Bay.present(Drive {}) } else { Bay.failed })
  Drives { layout: @layout, drives }
}

pub fn Drives.destroy(edit self, drive: Size) {
  require drive < @layout.drive_count()
  claim @layout == old @layout and identical(@image, old @image)
  claim @has_switched(old self, drive, :failed)
  claim @is_undamaged() == (old self).is_undamaged()

  @drives[drive] = :failed
}

pub fn Drives.unplug(edit self, drive: Size) {
  proved require drive < @layout.drive_count() and not @is_missing(drive)
  proved require every stripe in 0..@stripe_count() {
    has_parity(@columns(stripe), @layout.data_columns)
  }

  claim @layout == old @layout and identical(@image, old @image)
  claim @has_switched(old self, drive, :unplugged)
  claim @is_undamaged() == (old self).is_undamaged()

  :present(pulled) = replace(edit @drives[drive], :failed) else never
  var regions = List<Region>()
  for stripe, stored in take pulled.regions {
    invariant can_match(regions, @image[..stripe], @layout, drive, @was_damaged)

    region = Region.new(stored, proof_only(@image[stripe]))
    proof if not @was_damaged {
      unplugged.it_starts_with_every_share(
        region,
        @layout,
        @image[stripe],
        layouts.column_at(@layout, stripe, drive),
      )
    }

    regions.push(region)
  }

  @drives[drive] = :unplugged(regions)
}

// `patches` has what the drive lacks in each stale span of each stripe.
pub fn Drives.plug_in(edit self, drive: Size, patches: [List<List<u8>>], edit meter: Transfer) {
  proved require drive < @layout.drive_count() and @is_unplugged(drive)
  proved require patches.size == @stripe_count()
  proved require every stripe, bytes in patches { @are_patches(drive, stripe, bytes) }
  claim @layout == old @layout and identical(@image, old @image)
  claim @has_switched(old self, drive, :present)
  claim @is_undamaged() == (old self).is_undamaged()

  :unplugged(pulled) = replace(edit @drives[drive], :failed) else never
  var regions = List<List<u8>>()
  for stripe, region in take pulled { regions.push(region.plug_in(patches[stripe], edit meter)) }
  @drives[drive] = :present(Drive { regions })
  @returned.retain(other => other != drive)
  @returned.push(drive)
}

// Changes one byte behind the store's back, and keeps no record of that.
pub fn Drives.damage(edit self, stripe: Size, column: Size, offset: Size, mask: u8) {
  proved require @is_allocated(stripe) and column < @layout.drive_count()
  proved require offset < @layout.column_size and @has(stripe, column)
  claim @layout == old @layout and identical(@image, old @image)
  claim @has_same_bays(old self) and not @is_undamaged()

  @was_damaged = proof_only(true)
  :present(drive) = edit @drives[@layout.drive_of(stripe, column)] else never
  drive.regions[stripe][offset] ^= mask
}

// Replaces a missing drive with one that has been written with these regions.
pub fn Drives.install(edit self, drive: Size, take regions: List<List<u8>>, edit meter: Transfer) {
  require drive < @layout.drive_count()
  proved require regions.size == @stripe_count()
  proved require every stripe, region in regions {
    @columns(stripe).get(layouts.column_at(@layout, stripe, drive)) is some(bytes)
      and region.size == bytes.size
      and (not @is_undamaged() or region == bytes)
  }

  claim @layout == old @layout and identical(@image, old @image)
  claim @has_switched(old self, drive, :present)
  claim @is_undamaged() == (old self).is_undamaged()

  for region in regions { meter.bytes_written = plus(meter.bytes_written, region.size) }
  @drives[drive] = :present(Drive { regions })
}

pub fn Drives.is_missing(self, drive: Size) -> Bool {
  require drive < @layout.drive_count()
  claim result == (@states()[drive] is not :present)

  @drives[drive] is not :present(_)
}

pub fn Drives.is_unplugged(self, drive: Size) -> Bool {
  require drive < @layout.drive_count()
  claim result == (@states()[drive] is :unplugged)

  @drives[drive] is :unplugged(_)
}

pub fn Drives.missing_count(self) -> Int {
  claim result == @states().count(state => state is not :present)

  @drives.count(bay => bay is not :present(_))
}

// Where an unplugged drive has missed changes to a stripe. This touches no drive.
pub fn Drives.stale(self, drive: Size, stripe: Size) -> read SpanSet {
  proved require drive < @layout.drive_count() and @is_unplugged(drive)
  proved require stripe < @stripe_count()
  claim result.spans == @stale_spans(drive, stripe)
  claim every place: Place {
    if place.stripe == stripe and @lacks_any(drive, place) { not result.spans.is_empty() }
  }

  claim if @is_released(stripe) { result.spans.is_empty() }
  claim result.is_below(@columns(stripe)[layouts.column_at(@layout, stripe, drive)].size)

  :unplugged(regions) = @drives[drive] else never
  regions[stripe].stale
}

// What has to be worked out to bring an unplugged drive up to date with a stripe.
pub fn Drives.shortfall(self, drive: Size, stripe: Size) -> read Shortfall {
  spec column = layouts.column_at(@layout, stripe, drive)
  proved require drive < @layout.drive_count() and @is_unplugged(drive) and @is_allocated(stripe)
  claim result.is_below(@layout.column_size)
  claim every place: Place {
    if place.stripe == stripe {
      @lacks_any(drive, place) == result.lacks_any(place.column, place.span)
    }
  }

  claim if @is_undamaged() {
    every at in 0..Int(@layout.column_size) {
      @unpatched_byte(drive, stripe, at) == result.held(@layout, @columns(stripe), column, at)
    }
  }

  :unplugged(regions) = @drives[drive] else never
  proof if @is_undamaged() {
    unplugged.only_its_shortfall_is_missing(regions[stripe], @layout, @columns(stripe), column)
  }

  regions[stripe].shortfall
}

// Whether a column's drive is there.
pub fn Drives.has(self, stripe: Size, column: Size) -> Bool {
  not @is_missing(@layout.drive_of(stripe, column))
}

// Gives a stripe a region of zeros on each drive. The parity of zeros is zeros.
pub fn Drives.allocate(edit self, stripe: Size) {
  proved require stripe <= @stripe_count()
  claim @differs_only_in(old self, stripe) and @is_allocated(stripe)
  claim every column: Int {
    every at: Int { @byte(stripe, column, at) == 0 }
  }

  @reset(stripe, @layout.column_size)
}

// Discards a stripe's regions, as a trim command does. That moves no bytes.
pub fn Drives.release(edit self, stripe: Size) {
  proved require stripe < @stripe_count()
  claim @differs_only_in(old self, stripe) and @is_released(stripe)

  @reset(stripe, 0)
}

pub fn Drives.region(self, stripe: Size, column: Size) -> [u8]? {
  proved require stripe < @stripe_count() and column < @layout.drive_count()
  claim (result is not none) == @has(stripe, column)
  claim if result is some(bytes) { bytes.size == @columns(stripe)[column].size }
  claim if result is some(bytes) and @is_undamaged() { bytes == @columns(stripe)[column] }

  :present(drive) = @drives[@layout.drive_of(stripe, column)] else return none
  drive.regions[stripe][..]
}

// Says that a span is about to be used, so that the waits for several columns' memory overlap.
pub fn Drives.prefetch(self, stripe: Size, column: Size, span: Span) {
  proved require @covers(stripe, column, span)

  region = @region(stripe, column) else return
  for at in Int(span.start)..min(Int(span.end), Int(span.start) + 256) by 64 { region.prefetch(at) }
}

pub fn Drives.read(self, stripe: Size, column: Size, span: Span, edit meter: Transfer) -> [u8]? {
  proved require @covers(stripe, column, span)
  claim (result is not none) == @has(stripe, column)
  claim if result is some(bytes) { bytes.size == span.size() }
  claim if result is some(bytes) and @is_undamaged() {
    every i, byte in bytes { byte == @byte(stripe, column, span.start + i) }
  }

  claim meter.is_up_by(old meter, @bytes_reached(stripe, column, span), 0)

  region = try @region(stripe, column)
  meter.bytes_read = plus(meter.bytes_read, span.size())
  region[span.start..span.end]
}

// Has each unplugged drive with a place's parity do without its share, so that it can be changed.
// `bytes` is what it holds, or none if that's zeros.
pub fn Drives.leave_out(edit self, place: Place, bytes: [u8]?) {
  proved require @is_allocated(place.stripe) and place.is_inside(@layout)
  proved require @stands_at(place, bytes)
  claim @layout == old @layout and identical(@image, old @image)
  claim @has_same_bays(old self) and @is_undamaged() == (old self).is_undamaged()
  claim @has_left_out(place.stripe, place.column, place.span)

  @leave_out_of(@layout.p_column(), place, bytes)
  @leave_out_of(@layout.q_column(), place, bytes)
}

fn Drives.leave_out_of(edit self, column: Size, place: Place, bytes: [u8]?) {
  proved require @is_allocated(place.stripe) and place.is_inside(@layout)
  proved require @layout.data_columns <= column < @layout.drive_count() and @stands_at(place, bytes)
  claim @layout == old @layout and identical(@image, old @image)
  claim @has_same_bays(old self) and @is_undamaged() == (old self).is_undamaged()
  claim every drive, bay in @drives {
    if layouts.column_at(@layout, place.stripe, drive) == column {
      bay.has_left_out(place.stripe, place.column, place.span)
    } else {
      identical(bay, (old @drives)[drive])
    }
  }

  proof layouts.column_at_undoes_drive_of(@layout, place.stripe, column)
  :unplugged(regions) = edit @drives[@layout.drive_of(place.stripe, column)] else return
  regions[place.stripe].leave_out(@layout, column, place.column, place.span, bytes)
}

// `meant` is what the bytes would be if there had been no damage.
pub fn Drives.write(
  edit self,
  stripe: Size,
  column: Size,
  span: Span,
  bytes: [u8],
  meant: ProofOnly<List<u8>>,
  edit meter: Transfer,
) {
  require bytes.size == span.size()
  proved require @can_overwrite(stripe, column, span) and @can_stand_for(bytes, meant)
  claim @differs_only_at(old self, stripe, column, span)
  claim @still_leaves_out(old self, stripe, span)
  claim every at in Int(span.start)..span.end {
    @byte(stripe, column, at) == meant[at - span.start]
  }

  claim meter.is_up_by(old meter, 0, @bytes_reached(stripe, column, span))

  proof layouts.column_at_undoes_drive_of(@layout, stripe, column)
  @image = proof_only(overwritten(@image, stripe, column, span, meant))
  edit bay = @drives[@layout.drive_of(stripe, column)]
  :present(drive) = edit bay else return bay.miss_change(stripe, span)
  meter.bytes_written = plus(meter.bytes_written, span.size())
  drive.regions[stripe][span.start..span.end].copy_from(bytes)
}

// Writes what a span should have held all along.
pub fn Drives.correct(
  edit self,
  stripe: Size,
  column: Size,
  span: Span,
  bytes: [u8],
  edit meter: Transfer,
) {
  require bytes.size == span.size()
  proved require @covers(stripe, column, span)
  proved require if @is_undamaged() { bytes == @columns(stripe)[column][span.start..span.end] }
  claim @is_corrected_from(old self)
  claim meter.is_up_by(old meter, 0, @bytes_reached(stripe, column, span))

  proof layouts.column_at_undoes_drive_of(@layout, stripe, column)
  :present(drive) = edit @drives[@layout.drive_of(stripe, column)] else return
  meter.bytes_written = plus(meter.bytes_written, span.size())
  drive.regions[stripe][span.start..span.end].copy_from(bytes)
}

pub fn Drives.zero(edit self, stripe: Size, column: Size, span: Span, edit meter: Transfer) {
  proved require @can_overwrite(stripe, column, span)
  claim @differs_only_at(old self, stripe, column, span)
  claim @still_leaves_out(old self, stripe, span)
  claim every at in Int(span.start)..span.end { @byte(stripe, column, at) == 0 }
  claim meter.is_up_by(old meter, 0, @bytes_reached(stripe, column, span))

  proof layouts.column_at_undoes_drive_of(@layout, stripe, column)
  @image = proof_only(overwritten(@image, stripe, column, span, repeated_byte(0, span.size())))
  edit bay = @drives[@layout.drive_of(stripe, column)]
  :present(drive) = edit bay else return bay.miss_change(stripe, span)
  meter.bytes_written = plus(meter.bytes_written, span.size())
  drive.regions[stripe][span.start..span.end].fill(0)
}

// Adds factor times a place's bytes to its parity. A real drive would have to read that and write
// it back. An unplugged one has nothing to record, since the place has been left out of it.
pub fn Drives.fold(
  edit self,
  stripe: Size,
  column: Size,
  span: Span,
  factor: u8,
  bytes: [u8],
  meant: ProofOnly<List<u8>>,
  edit meter: Transfer,
) {
  require bytes.size == span.size()
  proved require @covers(stripe, column, span) and @can_stand_for(bytes, meant)
  proved require column >= @layout.data_columns
    and any from: Int { @has_left_out(stripe, from, span) }
  claim @differs_only_at(old self, stripe, column, span)
  claim @still_leaves_out(old self, stripe, span)
  claim every at in Int(span.start)..span.end {
    @byte(stripe, column, at)
      == ((old self).byte(stripe, column, at) ^ multiply(factor, meant[at - span.start]))
  }

  claim meter.is_up_by(
    old meter,
    @bytes_reached(stripe, column, span),
    @bytes_reached(stripe, column, span),
  )

  proof layouts.column_at_undoes_drive_of(@layout, stripe, column)
  spec sum = folded(@image[stripe][column][span.start..span.end], factor, meant)
  @image = proof_only(overwritten(@image, stripe, column, span, sum))
  :present(drive) = edit @drives[@layout.drive_of(stripe, column)] else return
  meter.bytes_read = plus(meter.bytes_read, span.size())
  meter.bytes_written = plus(meter.bytes_written, span.size())
  field.add_multiple(edit drive.regions[stripe][span.start..span.end], factor, bytes)
}

fn Bay.miss_change(edit self, stripe: Size, span: Span) {
  proved require if self is :unplugged(regions) {
    stripe < regions.size and span.end <= regions[stripe].size()
  }

  if edit self is :unplugged(regions) { regions[stripe].miss_change(span) }
}

// Fetches all of a stripe, and returns it as stripe 0 of drives that are only in memory.
pub fn Drives.fetch_stripe(self, stripe: Size, edit meter: Transfer) -> Drives {
  proved require @is_allocated(stripe)
  claim result.is_copy_of(self, stripe) and meter.is_up_by(old meter, @stripe_bytes(stripe), 0)

  var bays = List<Bay>()
  for column in 0..@layout.drive_count() {
    // An importer's proof needs these spelled out.
    invariant meter.is_up_by(old meter, @bytes_in_first(column, stripe), 0) and bays.size == column
    invariant every c, bay in bays { (bay is :present(_)) == @has(stripe, c) }

    if @read(stripe, column, Span.whole_column(@layout), edit meter) is some(region) {
      bays.push(:present(Drive { regions: [copy region] }))
    } else {
      bays.push(:failed)
    }
  }

  // Stripe 0 has each column on the drive of the same number.
  prove every c in 0..@layout.drive_count() {
    @layout.drive_of(0, c) == c and layouts.column_at(@layout, 0, c) == c
  }

  Drives {
    layout: @layout,
    drives: bays,
    returned: @returned.map(drive => @layout.column_on(stripe, drive)),
    image: proof_only([@image[stripe]]),
    was_damaged: @was_damaged,
  }
}

// Writes the bytes of a fetched stripe that have changed since, and adds them to each drive's
// count. The drives still hold what was fetched, so they stand in for a second copy to compare
// with.
pub fn Drives.write_back(
  edit self,
  stripe: Size,
  fetched: Drives,
  edit counts: [Int],
  edit meter: Transfer,
) {
  proved require @is_allocated(stripe) and fetched.is_copy_of(self, stripe)
  proved require counts.size == @layout.drive_count()
  claim @is_corrected_from(old self) and (not @is_undamaged() or counts == old counts)
  claim meter.is_up_by(old meter, 0, counts.sum() - (old counts).sum())

  for column in 0..@layout.drive_count() {
    invariant @is_corrected_from(old self) and (not @is_undamaged() or counts == old counts)

    right = fetched.region(0, column) else continue
    changed = differences(right, @region(stripe, column) else never)
    drive = @layout.drive_of(stripe, column)
    counts[drive] = plus(counts[drive], changed.size)
    spec before = meter
    for turn, at in changed {
      invariant @is_corrected_from(old self) and meter.is_up_by(before, 0, turn)

      @correct(stripe, column, Span { start: at, end: at + 1 }, right[at..=at], edit meter)
    }
  }
}

// Returns the offsets at which two columns differ.
fn differences(a: [u8], b: [u8]) -> List<Offset> {
  proved require a.size == b.size and a.size <= u32.max_value()
  claim every at in result { at < a.size and a[at] != b[at] }

  if a == b { return [] }
  var offsets = List<Offset>()
  for at, byte in a {
    if byte != b[at] { offsets.push(u32(at)) }
  }

  offsets
}

// Says what a stripe's missing drives are to hold, now that the messages at some places are gone.
// That touches no drive, so the columns have to agree with those that are there, unless there has
// been damage.
pub fn Drives.revise_missing(
  edit self,
  stripe: Size,
  places: [Place],
  take columns: ProofOnly<List<List<u8>>>,
) {
  proved require @is_allocated(stripe) and columns.size == @layout.drive_count()
  proved require every place in places { place.is_inside(@layout) }
  proved require every column, bytes in columns {
    bytes.size == @layout.column_size
      and (not @has(stripe, column) or @can_stand_for(@columns(stripe)[column], bytes))
  }

  proved require every column, bytes in columns {
    not @is_undamaged() or every at, byte in bytes {
      byte == @byte(stripe, column, at) or is_changed(@layout, column, at, places)
    }
  }

  claim @differs_only_in(old self, stripe) and identical(@columns(stripe), columns)

  for drive, edit bay in @drives {
    :unplugged(regions) = edit bay else continue
    column = @layout.column_on(stripe, drive)
    miss_changes(edit regions[stripe], @layout, column, places)
  }

  @image = proof_only(@image.with_item_at(stripe, columns))
}

fn miss_changes(edit region: Region, layout: Layout, column: Size, places: [Place]) {
  proved require every place in places { place.span.end <= region.size() }
  claim region.size() == (old region).size() and region.on_drive() == (old region).on_drive()
  claim region.follows(old region)
    and identical(region.shortfall.shares, old region.shortfall.shares)
  claim every at: Int {
    region.stale.has(at) or region.byte(at) == (old region).byte(at)
  }

  claim every at: Int {
    if (old region).stale.has(at) or is_changed(layout, column, at, places) { region.stale.has(at) }
  }

  claim every at: Int {
    if (old region).shortfall.afresh.has(at) or is_changed(layout, column, at, places) {
      region.shortfall.afresh.has(at)
    }
  }

  for place in places {
    if place.affects(layout, column) { region.miss_change(place.span) }
  }
}

// Gives a stripe a region of zeros, of this size, on each drive.
fn Drives.reset(edit self, stripe: Size, size: u32) {
  proved require stripe <= @stripe_count()
  claim @differs_only_in(old self, stripe) and @columns(stripe).size == @layout.drive_count()
  claim every bytes in @columns(stripe) { bytes == repeated_byte(0, size) }

  spec zeros = range_list(0, @layout.drive_count()).map(_ => repeated_byte(0, size))
  @image = proof_only(
    if stripe < @image.size { @image.with_item_at(stripe, zeros) } else { @image + [zeros] }
  )
  proof parity.zeros_have_parity(zeros, @layout.data_columns)
  for number, edit bay in @drives {
    match edit bay {
      :present(drive) => {
        drive.regions.grow_to(stripe + 1, [])
        drive.regions[stripe] = List.filled(size, 0)
      }
      :unplugged(regions) => {
        regions.grow_to(stripe + 1, Region.new([], proof_only([])))
        regions[stripe].miss_reset(size, proof_only(zeros))
        proof unplugged.it_starts_with_every_share(
          regions[stripe],
          @layout,
          zeros,
          layouts.column_at(@layout, stripe, number),
        )
      }
      :failed => {}
    }
  }
}
