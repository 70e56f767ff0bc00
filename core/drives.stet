// Simulated drives, which are addressed by stripe and column. Each access is counted in a Transfer
// that the caller passes, which has to be one that the store reports. A change to a missing drive
// is skipped, and lives on in the stripe's other columns. If it's only unplugged, that's recorded.
import ./count { plus }
import ./field { multiply }
import ./field
import ./layout { Layout, Offset, Place, Span }
import ./layout as layouts
import ./parity { byte_at, has_parity }
import ./parity
import ./shortfall { Shortfall }
import ./spans { SpanSet }
import ./transfer { Transfer }
import ./unplugged { Region, byte_or_zero }
import ./unplugged

// A drive has a region for each stripe, by its number.
type Drive { regions: List<List<u8>> = [] }

type Bay = present(Drive) | unplugged(List<Region>) | failed

// `image` has each stripe's columns as they would be if no drive had ever failed or been damaged,
// and each message that was dropped had been deleted. Only proofs see it, or `was_damaged`.
pub type Drives {
  pub readonly layout: Layout,
  drives: List<Bay>,
  // The drives that have been plugged back in, latest last.
  pub readonly returned: List<Size> = [],
  image: ProofOnly<List<List<List<u8>>>> = proof_only([]),
  was_damaged: ProofOnly<Bool> = proof_only(false),
} where drives.size == layout.drive_count()
  claim every drive in @returned { drive < @layout.drive_count() }
  claim every columns in @image { columns.size == @layout.drive_count() }
  // A drive that's there holds just what it should, unless there has been damage.
  claim every number, bay in @drives {
    if bay is :present(drive) {
      matches(drive.regions, @image, @layout, number, @was_damaged)
    }
  }
  // One that's unplugged has a record of everywhere that it doesn't.
  claim every number, bay in @drives {
    if bay is :unplugged(regions) { can_match(regions, @image, @layout, number, @was_damaged) }
  }

spec fn matches(
  regions: [List<u8>],
  image: [List<List<u8>>],
  layout: Layout,
  drive: Int,
  was_damaged: Bool,
) -> Bool {
  regions.size == image.size and every stripe, region in regions {
    image[stripe].get(layouts.column_at(layout, stripe, drive)) is some(bytes)
      and region.size == bytes.size
      and (was_damaged or region == bytes)
  }
}

spec fn can_match(
  regions: [Region],
  image: [List<List<u8>>],
  layout: Layout,
  drive: Int,
  was_damaged: Bool,
) -> Bool {
  regions.size == image.size and every stripe, region in regions {
    region.leads_to(layout, image[stripe], layouts.column_at(layout, stripe, drive), was_damaged)
  }
}

// Whether no byte has ever been damaged.
pub spec fn Drives.is_undamaged(self) -> Bool { not @was_damaged }

pub spec fn Drives.stripe_count(self) -> Int { @image.size }

// What a stripe's columns hold, or would hold if their drives were there.
pub spec fn Drives.columns(self, stripe: Int) -> [List<u8>] {
  if 0 <= stripe < @image.size { @image[stripe] } else { [] }
}

pub spec fn Drives.byte(self, stripe: Int, column: Int, at: Int) -> u8 {
  byte_at(@columns(stripe), column, at)
}

pub spec fn Drives.is_allocated(self, stripe: Int) -> Bool {
  @columns(stripe).size == @layout.drive_count()
    and every bytes in @columns(stripe) { bytes.size == @layout.column_size }
}

pub spec fn Drives.is_released(self, stripe: Int) -> Bool {
  every bytes in @columns(stripe) { bytes.size == 0 }
}

pub spec fn Drives.covers(self, stripe: Int, column: Int, span: Span) -> Bool {
  @is_allocated(stripe) and 0 <= column < @layout.drive_count() and span.end <= @layout.column_size
}

// Whether each drive is missing.
pub spec fn Drives.gaps(self) -> [Bool] { @drives.map(bay => bay is not :present(_)) }

// Whether each drive is unplugged.
pub spec fn Drives.loose(self) -> [Bool] { @drives.map(bay => bay is :unplugged(_)) }

// What's on an unplugged drive for a stripe. It has nothing for one that's newer.
pub spec fn Drives.out_of_reach(self, drive: Int, stripe: Int) -> [u8] {
  if @drives.get(drive) is some(:unplugged(regions)) and 0 <= stripe < regions.size {
    regions[stripe].on_drive()
  } else {
    []
  }
}

// Whether no unplugged drive's bytes have changed, other than those of one.
pub spec fn Drives.spares_unplugged(self, before: Drives, but: Int) -> Bool {
  every drive: Int {
    every stripe: Int {
      drive == but or @out_of_reach(drive, stripe) == before.out_of_reach(drive, stripe)
    }
  }
}

// Whether the same drives are missing, each for the same reason, and with the same bytes.
pub spec fn Drives.has_same_bays(self, before: Drives) -> Bool {
  identical(@gaps(), before.gaps())
    and identical(@loose(), before.loose())
    and @spares_unplugged(before, -1)
}

pub spec fn Drives.differs_only_in(self, before: Drives, stripe: Int) -> Bool {
  @layout == before.layout
    and @has_same_bays(before)
    and @is_undamaged() == before.is_undamaged()
    and @stripe_count() == max(before.stripe_count(), stripe + 1)
    and every other: Int {
      other == stripe or identical(@columns(other), before.columns(other))
    }
}

pub fn Drives.new(layout: Layout) -> Drives {
  claim result.layout == layout and result.stripe_count() == 0 and result.missing_count() == 0
  claim result.is_undamaged()

  Drives { layout, drives: List.filled(layout.drive_count(), Bay.present(Drive {})) }
}

// Returns drives that hold nothing, and of which the same ones are missing.
pub fn Drives.outline(self) -> Drives {
  claim result.layout == @layout

  drives = @drives.map(bay => if bay is :present(_) { Bay.present(Drive {}) } else { Bay.failed })
  Drives { layout: @layout, drives }
}

pub fn Drives.destroy(edit self, drive: Size) {
  require drive < @layout.drive_count()
  claim @layout == old @layout and identical(@image, old @image)
  claim @gaps() == (old self).gaps().with_item_at(drive, true)
  claim @spares_unplugged(old self, drive)
  claim @loose() == (old self).loose().with_item_at(drive, false)
  claim @is_undamaged() == (old self).is_undamaged()

  @drives[drive] = :failed
}

pub fn Drives.unplug(edit self, drive: Size) {
  proved require drive < @layout.drive_count() and not @is_missing(drive)
  proved require every stripe in 0..@stripe_count() {
    has_parity(@columns(stripe), @layout.data_columns)
  }

  claim @layout == old @layout and identical(@image, old @image)
  claim @gaps() == (old self).gaps().with_item_at(drive, true)
  claim @spares_unplugged(old self, drive)
  claim @loose() == (old self).loose().with_item_at(drive, true)
  claim @is_undamaged() == (old self).is_undamaged()

  :present(pulled) = replace(edit @drives[drive], :failed) else never
  var regions = List<Region>()
  for stripe, stored in take pulled.regions {
    invariant can_match(regions, @image[..stripe], @layout, drive, @was_damaged)

    region = Region.new(stored, proof_only(@image[stripe]))
    proof if not @was_damaged {
      unplugged.it_starts_with_every_share(
        region,
        @layout,
        @image[stripe],
        layouts.column_at(@layout, stripe, drive),
      )
    }

    regions.push(region)
  }

  @drives[drive] = :unplugged(regions)
}

// `patches` has what the drive lacks in each stale span of each stripe.
pub fn Drives.plug_in(edit self, drive: Size, patches: [List<List<u8>>], edit meter: Transfer) {
  proved require drive < @layout.drive_count() and @is_unplugged(drive)
  proved require patches.size == @stripe_count()
  proved require every stripe, bytes in patches { @are_patches(drive, stripe, bytes) }
  claim @layout == old @layout and identical(@image, old @image)
  claim @gaps() == (old self).gaps().with_item_at(drive, false)
  claim @spares_unplugged(old self, drive)
  claim @loose() == (old self).loose().with_item_at(drive, false)
  claim @is_undamaged() == (old self).is_undamaged()

  :unplugged(pulled) = replace(edit @drives[drive], :failed) else never
  var regions = List<List<u8>>()
  for stripe, region in take pulled { regions.push(region.plug_in(patches[stripe], edit meter)) }
  @drives[drive] = :present(Drive { regions })
  @returned.retain(other => other != drive)
  @returned.push(drive)
}

// Whether these are what an unplugged drive lacks in each of its stale spans of a stripe.
pub spec fn Drives.are_patches(self, drive: Int, stripe: Int, patches: [List<u8>]) -> Bool {
  column = layouts.column_at(@layout, stripe, drive)
  patches.size == @stale_spans(drive, stripe).size
    and every k, span in @stale_spans(drive, stripe) {
      patches[k].size == span.size()
        and (not @is_undamaged() or every at in Int(span.start)..span.end {
          (@unpatched_byte(drive, stripe, at) ^ patches[k][at - span.start])
            == @byte(stripe, column, at)
        })
    }
}

pub spec fn Drives.stale_spans(self, drive: Int, stripe: Int) -> [Span] {
  if @drives.get(drive) is some(:unplugged(regions)) and 0 <= stripe < regions.size {
    regions[stripe].stale.spans
  } else {
    []
  }
}

pub spec fn Drives.unpatched_byte(self, drive: Int, stripe: Int, at: Int) -> u8 {
  if @drives.get(drive) is some(:unplugged(regions)) and 0 <= stripe < regions.size {
    regions[stripe].byte(at)
  } else {
    0
  }
}

// Whether an unplugged drive lacks the share of any byte at a place.
pub spec fn Drives.lacks_any(self, drive: Int, place: Place) -> Bool {
  @drives.get(drive) is some(:unplugged(regions))
    and place.stripe < regions.size
    and regions[place.stripe].shortfall.lacks_any(place.column, place.span)
}

// Changes one byte behind the store's back, and keeps no record of that.
pub fn Drives.damage(edit self, stripe: Size, column: Size, offset: Size, mask: u8) {
  proved require @is_allocated(stripe) and column < @layout.drive_count()
  proved require offset < @layout.column_size and @has(stripe, column)
  claim @layout == old @layout and identical(@image, old @image)
  claim @has_same_bays(old self) and not @is_undamaged()

  @was_damaged = proof_only(true)
  :present(drive) = edit @drives[@layout.drive_of(stripe, column)] else never
  drive.regions[stripe][offset] ^= mask
}

// Replaces a missing drive with one that has been written with these regions.
pub fn Drives.install(edit self, drive: Size, take regions: List<List<u8>>, edit meter: Transfer) {
  require drive < @layout.drive_count()
  proved require regions.size == @stripe_count()
  proved require every stripe, region in regions {
    @columns(stripe).get(layouts.column_at(@layout, stripe, drive)) is some(bytes)
      and region.size == bytes.size
      and (not @is_undamaged() or region == bytes)
  }

  claim @layout == old @layout and identical(@image, old @image)
  claim @gaps() == (old self).gaps().with_item_at(drive, false)
  claim @spares_unplugged(old self, drive)
  claim @loose() == (old self).loose().with_item_at(drive, false)
  claim @is_undamaged() == (old self).is_undamaged()

  for region in regions { meter.bytes_written = plus(meter.bytes_written, region.size) }
  @drives[drive] = :present(Drive { regions })
}

pub fn Drives.is_missing(self, drive: Size) -> Bool {
  require drive < @layout.drive_count()
  claim result == @gaps()[drive]

  @drives[drive] is not :present(_)
}

pub fn Drives.is_unplugged(self, drive: Size) -> Bool {
  require drive < @layout.drive_count()
  claim result == @loose()[drive] and (not result or @gaps()[drive])

  @drives[drive] is :unplugged(_)
}

pub fn Drives.missing_count(self) -> Int {
  claim result == @gaps().count(is_gap => is_gap)

  @drives.count(bay => bay is not :present(_))
}

// Where an unplugged drive has missed changes to a stripe. This touches no drive.
pub fn Drives.stale(self, drive: Size, stripe: Size) -> read SpanSet {
  proved require drive < @layout.drive_count() and @is_unplugged(drive)
  proved require stripe < @stripe_count()
  claim result.spans == @stale_spans(drive, stripe)
  claim every place: Place {
    if place.stripe == stripe and @lacks_any(drive, place) { not result.spans.is_empty() }
  }

  claim if @is_released(stripe) { result.spans.is_empty() }
  claim result.is_below(@columns(stripe)[layouts.column_at(@layout, stripe, drive)].size)

  :unplugged(regions) = @drives[drive] else never
  regions[stripe].stale
}

// What has to be worked out to bring an unplugged drive up to date with a stripe.
pub fn Drives.shortfall(self, drive: Size, stripe: Size) -> read Shortfall {
  spec column = layouts.column_at(@layout, stripe, drive)
  proved require drive < @layout.drive_count() and @is_unplugged(drive) and @is_allocated(stripe)
  claim result.is_below(@layout.column_size)
  claim every place: Place {
    if place.stripe == stripe {
      @lacks_any(drive, place) == result.lacks_any(place.column, place.span)
    }
  }

  claim if @is_undamaged() {
    every at in 0..Int(@layout.column_size) {
      @unpatched_byte(drive, stripe, at) == result.held(@layout, @columns(stripe), column, at)
    }
  }

  :unplugged(regions) = @drives[drive] else never
  proof if @is_undamaged() {
    unplugged.only_its_shortfall_is_missing(regions[stripe], @layout, @columns(stripe), column)
  }

  regions[stripe].shortfall
}

// Whether a column's drive is there.
pub fn Drives.has(self, stripe: Size, column: Size) -> Bool {
  not @is_missing(@layout.drive_of(stripe, column))
}

pub proof fn none_missing(drives: Drives) {
  require drives.missing_count() == 0
  claim every stripe: Size {
    every column: Size { drives.has(stripe, column) }
  }
}

// A stripe can only lose three columns by losing three drives.
pub proof fn three_lost_columns(drives: Drives, stripe: Size, a: Size, b: Size, c: Size) {
  require a != b, b != c, a != c, max(a, max(b, c)) < drives.layout.drive_count()
  claim drives.has(stripe, a)
    or drives.has(stripe, b)
    or drives.has(stripe, c)
    or drives.missing_count() > 2

  three_gaps(
    drives.gaps(),
    drives.layout.drive_of(stripe, a),
    drives.layout.drive_of(stripe, b),
    drives.layout.drive_of(stripe, c),
  )
}

proof fn three_gaps(gaps: [Bool], a: Int, b: Int, c: Int) {
  require a != b, b != c, a != c, 0 <= a < gaps.size, 0 <= b < gaps.size, 0 <= c < gaps.size
  claim if gaps[a] and gaps[b] and gaps[c] { gaps.count(is_gap => is_gap) > 2 }
}

// Gives a stripe a region of zeros on each drive. The parity of zeros is zeros.
pub fn Drives.allocate(edit self, stripe: Size) {
  proved require stripe <= @stripe_count()
  claim @differs_only_in(old self, stripe) and @is_allocated(stripe)
  claim every column: Int {
    every at: Int { @byte(stripe, column, at) == 0 }
  }

  @reset(stripe, @layout.column_size)
}

// Discards a stripe's regions, as a trim command does. That moves no bytes.
pub fn Drives.release(edit self, stripe: Size) {
  proved require stripe < @stripe_count()
  claim @differs_only_in(old self, stripe) and @is_released(stripe)

  @reset(stripe, 0)
}

pub fn Drives.region(self, stripe: Size, column: Size) -> [u8]? {
  proved require stripe < @stripe_count() and column < @layout.drive_count()
  claim (result is not none) == @has(stripe, column)
  claim if result is some(bytes) { bytes.size == @columns(stripe)[column].size }
  claim if result is some(bytes) and @is_undamaged() { bytes == @columns(stripe)[column] }

  :present(drive) = @drives[@layout.drive_of(stripe, column)] else return none
  drive.regions[stripe][..]
}

// Says that a span is about to be used, so that the waits for several columns' memory overlap.
pub fn Drives.prefetch(self, stripe: Size, column: Size, span: Span) {
  proved require @covers(stripe, column, span)

  region = @region(stripe, column) else return
  for at in Int(span.start)..min(Int(span.end), Int(span.start) + 256) by 64 { region.prefetch(at) }
}

pub fn Drives.read(self, stripe: Size, column: Size, span: Span, edit meter: Transfer) -> [u8]? {
  proved require @covers(stripe, column, span)
  claim (result is not none) == @has(stripe, column)
  claim if result is some(bytes) { bytes.size == span.size() }
  claim if result is some(bytes) and @is_undamaged() {
    every i, byte in bytes { byte == @byte(stripe, column, span.start + i) }
  }

  claim meter.is_up_by(old meter, @bytes_reached(stripe, column, span), 0)

  region = try @region(stripe, column)
  meter.bytes_read = plus(meter.bytes_read, span.size())
  region[span.start..span.end]
}

// The bytes that an access moves, which is none if its drive is missing.
pub spec fn Drives.bytes_reached(self, stripe: Size, column: Size, span: Span) -> Int {
  if @has(stripe, column) { span.size() } else { 0 }
}

// Whether a span of one column is all that has changed.
pub spec fn Drives.differs_only_at(
  self,
  before: Drives,
  stripe: Int,
  column: Int,
  span: Span,
) -> Bool {
  @differs_only_in(before, stripe) and @is_allocated(stripe) and every c: Int {
    every at: Int {
      (c == column and span.has(at)) or @byte(stripe, c, at) == before.byte(stripe, c, at)
    }
  }
}

pub spec fn Drives.bytes_at(self, place: Place) -> [u8] {
  claim result.size == place.span.size() and every at in Int(place.span.start)..place.span.end {
    @byte(place.stripe, place.column, at) == result[at - place.span.start]
  }

  range_list(0, place.span.size()).map(i => @byte(place.stripe, place.column, place.span.start + i))
}

// Whether bytes that came from the drives are the true ones, as far as a proof can tell.
pub spec fn Drives.can_stand_for(self, bytes: [u8], meant: [u8]) -> Bool {
  bytes.size == meant.size and (not @is_undamaged() or bytes == meant)
}

// Has each unplugged drive with a place's parity do without its share, so that it can be changed.
// `bytes` is what it holds, or none if that's zeros.
pub fn Drives.leave_out(edit self, place: Place, bytes: [u8]?) {
  proved require @is_allocated(place.stripe) and place.is_inside(@layout)
  proved require @stands_at(place, bytes)
  claim @layout == old @layout and identical(@image, old @image)
  claim @has_same_bays(old self) and @is_undamaged() == (old self).is_undamaged()
  claim @has_left_out(place.stripe, place.column, place.span)

  @leave_out_of(@layout.p_column(), place, bytes)
  @leave_out_of(@layout.q_column(), place, bytes)
}

pub spec fn Drives.stands_at(self, place: Place, bytes: [u8]?) -> Bool {
  (bytes is none or bytes?.size == place.span.size())
    and (not @is_undamaged() or every at in Int(place.span.start)..place.span.end {
      @byte(place.stripe, place.column, at) == byte_or_zero(bytes, at - place.span.start)
    })
}

fn Drives.leave_out_of(edit self, column: Size, place: Place, bytes: [u8]?) {
  proved require @is_allocated(place.stripe) and place.is_inside(@layout)
  proved require @layout.data_columns <= column < @layout.drive_count() and @stands_at(place, bytes)
  claim @layout == old @layout and identical(@image, old @image)
  claim @has_same_bays(old self) and @is_undamaged() == (old self).is_undamaged()
  claim every drive, bay in @drives {
    if layouts.column_at(@layout, place.stripe, drive) == column {
      bay.has_left_out(place.stripe, place.column, place.span)
    } else {
      identical(bay, (old @drives)[drive])
    }
  }

  proof layouts.column_at_undoes_drive_of(@layout, place.stripe, column)
  :unplugged(regions) = edit @drives[@layout.drive_of(place.stripe, column)] else return
  regions[place.stripe].leave_out(@layout, column, place.column, place.span, bytes)
}

// Whether no unplugged parity depends on a span of a data column.
pub spec fn Drives.has_left_out(self, stripe: Int, column: Int, span: Span) -> Bool {
  every drive, bay in @drives {
    layouts.column_at(@layout, stripe, drive) < @layout.data_columns
      or bay.has_left_out(stripe, column, span)
  }
}

spec fn Bay.has_left_out(self, stripe: Int, column: Int, span: Span) -> Bool {
  :unplugged(regions) = self else return true
  0 <= stripe < regions.size and every at in Int(span.start)..span.end {
    regions[stripe].stale.has(at) and regions[stripe].shortfall.lacks(column, at)
  }
}

pub spec fn Drives.still_leaves_out(self, before: Drives, stripe: Int, span: Span) -> Bool {
  every from: Int {
    if before.has_left_out(stripe, from, span) { @has_left_out(stripe, from, span) }
  }
}

// Whether a span can be overwritten without leaving an unplugged drive's record wrong.
pub spec fn Drives.can_overwrite(self, stripe: Int, column: Int, span: Span) -> Bool {
  @covers(stripe, column, span)
    and (column >= @layout.data_columns
      or not @is_undamaged()
      or @has_left_out(stripe, column, span))
}

// `meant` is what the bytes would be if there had been no damage.
pub fn Drives.write(
  edit self,
  stripe: Size,
  column: Size,
  span: Span,
  bytes: [u8],
  meant: ProofOnly<List<u8>>,
  edit meter: Transfer,
) {
  require bytes.size == span.size()
  proved require @can_overwrite(stripe, column, span) and @can_stand_for(bytes, meant)
  claim @differs_only_at(old self, stripe, column, span)
  claim @still_leaves_out(old self, stripe, span)
  claim every at in Int(span.start)..span.end {
    @byte(stripe, column, at) == meant[at - span.start]
  }

  claim meter.is_up_by(old meter, 0, @bytes_reached(stripe, column, span))

  proof layouts.column_at_undoes_drive_of(@layout, stripe, column)
  @image = proof_only(overwritten(@image, stripe, column, span, meant))
  edit bay = @drives[@layout.drive_of(stripe, column)]
  :present(drive) = edit bay else return bay.miss_change(stripe, span)
  meter.bytes_written = plus(meter.bytes_written, span.size())
  drive.regions[stripe][span.start..span.end].copy_from(bytes)
}

// Writes what a span should have held all along.
pub fn Drives.correct(
  edit self,
  stripe: Size,
  column: Size,
  span: Span,
  bytes: [u8],
  edit meter: Transfer,
) {
  require bytes.size == span.size()
  proved require @covers(stripe, column, span)
  proved require if @is_undamaged() { bytes == @columns(stripe)[column][span.start..span.end] }
  claim @is_corrected_from(old self)
  claim meter.is_up_by(old meter, 0, @bytes_reached(stripe, column, span))

  proof layouts.column_at_undoes_drive_of(@layout, stripe, column)
  :present(drive) = edit @drives[@layout.drive_of(stripe, column)] else return
  meter.bytes_written = plus(meter.bytes_written, span.size())
  drive.regions[stripe][span.start..span.end].copy_from(bytes)
}

// Whether nothing has changed but damage.
pub spec fn Drives.is_corrected_from(self, before: Drives) -> Bool {
  @layout == before.layout
    and @has_same_bays(before)
    and identical(@image, before.image)
    and @is_undamaged() == before.is_undamaged()
    and (not @is_undamaged() or identical(self, before))
}

pub fn Drives.zero(edit self, stripe: Size, column: Size, span: Span, edit meter: Transfer) {
  proved require @can_overwrite(stripe, column, span)
  claim @differs_only_at(old self, stripe, column, span)
  claim @still_leaves_out(old self, stripe, span)
  claim every at in Int(span.start)..span.end { @byte(stripe, column, at) == 0 }
  claim meter.is_up_by(old meter, 0, @bytes_reached(stripe, column, span))

  proof layouts.column_at_undoes_drive_of(@layout, stripe, column)
  @image = proof_only(overwritten(@image, stripe, column, span, repeated_byte(0, span.size())))
  edit bay = @drives[@layout.drive_of(stripe, column)]
  :present(drive) = edit bay else return bay.miss_change(stripe, span)
  meter.bytes_written = plus(meter.bytes_written, span.size())
  drive.regions[stripe][span.start..span.end].fill(0)
}

// Adds factor times a place's bytes to its parity. A real drive would have to read that and write
// it back. An unplugged one has nothing to record, since the place has been left out of it.
pub fn Drives.fold(
  edit self,
  stripe: Size,
  column: Size,
  span: Span,
  factor: u8,
  bytes: [u8],
  meant: ProofOnly<List<u8>>,
  edit meter: Transfer,
) {
  require bytes.size == span.size()
  proved require @covers(stripe, column, span) and @can_stand_for(bytes, meant)
  proved require column >= @layout.data_columns
    and any from: Int { @has_left_out(stripe, from, span) }
  claim @differs_only_at(old self, stripe, column, span)
  claim @still_leaves_out(old self, stripe, span)
  claim every at in Int(span.start)..span.end {
    @byte(stripe, column, at)
      == ((old self).byte(stripe, column, at) ^ multiply(factor, meant[at - span.start]))
  }

  claim meter.is_up_by(
    old meter,
    @bytes_reached(stripe, column, span),
    @bytes_reached(stripe, column, span),
  )

  proof layouts.column_at_undoes_drive_of(@layout, stripe, column)
  spec sum = folded(@image[stripe][column][span.start..span.end], factor, meant)
  @image = proof_only(overwritten(@image, stripe, column, span, sum))
  :present(drive) = edit @drives[@layout.drive_of(stripe, column)] else return
  meter.bytes_read = plus(meter.bytes_read, span.size())
  meter.bytes_written = plus(meter.bytes_written, span.size())
  field.add_multiple(edit drive.regions[stripe][span.start..span.end], factor, bytes)
}

fn Bay.miss_change(edit self, stripe: Size, span: Span) {
  proved require if self is :unplugged(regions) {
    stripe < regions.size and span.end <= regions[stripe].size()
  }

  if edit self is :unplugged(regions) { regions[stripe].miss_change(span) }
}

// Fetches all of a stripe, and returns it as stripe 0 of drives that are only in memory.
pub fn Drives.fetch_stripe(self, stripe: Size, edit meter: Transfer) -> Drives {
  proved require @is_allocated(stripe)
  claim result.is_copy_of(self, stripe) and meter.is_up_by(old meter, @stripe_bytes(stripe), 0)

  var bays = List<Bay>()
  for column in 0..@layout.drive_count() {
    // An importer's proof needs these spelled out.
    invariant meter.is_up_by(old meter, @bytes_in_first(column, stripe), 0) and bays.size == column
    invariant every c, bay in bays { (bay is :present(_)) == @has(stripe, c) }

    if @read(stripe, column, Span.whole_column(@layout), edit meter) is some(region) {
      bays.push(:present(Drive { regions: [copy region] }))
    } else {
      bays.push(:failed)
    }
  }

  // Stripe 0 has each column on the drive of the same number.
  prove every c in 0..@layout.drive_count() {
    @layout.drive_of(0, c) == c and layouts.column_at(@layout, 0, c) == c
  }

  Drives {
    layout: @layout,
    drives: bays,
    returned: @returned.map(drive => @layout.column_on(stripe, drive)),
    image: proof_only([@image[stripe]]),
    was_damaged: @was_damaged,
  }
}

pub spec fn Drives.is_copy_of(self, whole: Drives, stripe: Size) -> Bool {
  @layout == whole.layout
    and @is_undamaged() == whole.is_undamaged()
    and identical(@columns(0), whole.columns(stripe))
    and every column in 0..@layout.drive_count() { @has(0, column) == whole.has(stripe, column) }
}

// The bytes that a stripe has on the drives that are there.
pub spec fn Drives.stripe_bytes(self, stripe: Size) -> Int {
  @bytes_in_first(@layout.drive_count(), stripe)
}

spec fn Drives.bytes_in_first(self, columns: Int, stripe: Size) -> Int {
  range_list(0, columns).sum(column => {
    if 0 <= column < @layout.drive_count() and @has(stripe, column) {
      Int(@layout.column_size)
    } else {
      0
    }
  })
}

// Writes the bytes of a fetched stripe that have changed since, and adds them to each drive's
// count. The drives still hold what was fetched, so they stand in for a second copy to compare
// with.
pub fn Drives.write_back(
  edit self,
  stripe: Size,
  fetched: Drives,
  edit counts: [Int],
  edit meter: Transfer,
) {
  proved require @is_allocated(stripe) and fetched.is_copy_of(self, stripe)
  proved require counts.size == @layout.drive_count()
  claim @is_corrected_from(old self) and (not @is_undamaged() or counts == old counts)
  claim meter.is_up_by(old meter, 0, counts.sum() - (old counts).sum())

  for column in 0..@layout.drive_count() {
    invariant @is_corrected_from(old self) and (not @is_undamaged() or counts == old counts)

    right = fetched.region(0, column) else continue
    changed = differences(right, @region(stripe, column) else never)
    drive = @layout.drive_of(stripe, column)
    counts[drive] = plus(counts[drive], changed.size)
    spec before = meter
    for turn, at in changed {
      invariant @is_corrected_from(old self) and meter.is_up_by(before, 0, turn)

      @correct(stripe, column, Span { start: at, end: at + 1 }, right[at..=at], edit meter)
    }
  }
}

// Returns the offsets at which two columns differ.
fn differences(a: [u8], b: [u8]) -> List<Offset> {
  proved require a.size == b.size and a.size <= u32.max_value()
  claim every at in result { at < a.size and a[at] != b[at] }

  if a == b { return [] }
  var offsets = List<Offset>()
  for at, byte in a {
    if byte != b[at] { offsets.push(u32(at)) }
  }

  offsets
}

// Says what a stripe's missing drives are to hold, now that the messages at some places are gone.
// That touches no drive, so the columns have to agree with those that are there, unless there has
// been damage.
pub fn Drives.revise_missing(
  edit self,
  stripe: Size,
  places: [Place],
  take columns: ProofOnly<List<List<u8>>>,
) {
  proved require @is_allocated(stripe) and columns.size == @layout.drive_count()
  proved require every place in places { place.is_inside(@layout) }
  proved require every column, bytes in columns {
    bytes.size == @layout.column_size
      and (not @has(stripe, column) or @can_stand_for(@columns(stripe)[column], bytes))
  }

  proved require every column, bytes in columns {
    not @is_undamaged() or every at, byte in bytes {
      byte == @byte(stripe, column, at) or is_changed(@layout, column, at, places)
    }
  }

  claim @differs_only_in(old self, stripe) and identical(@columns(stripe), columns)

  for drive, edit bay in @drives {
    :unplugged(regions) = edit bay else continue
    column = @layout.column_on(stripe, drive)
    miss_changes(edit regions[stripe], @layout, column, places)
  }

  @image = proof_only(@image.with_item_at(stripe, columns))
}

fn miss_changes(edit region: Region, layout: Layout, column: Size, places: [Place]) {
  proved require every place in places { place.span.end <= region.size() }
  claim region.size() == (old region).size() and region.on_drive() == (old region).on_drive()
  claim region.follows(old region)
    and identical(region.shortfall.shares, old region.shortfall.shares)
  claim every at: Int {
    region.stale.has(at) or region.byte(at) == (old region).byte(at)
  }

  claim every at: Int {
    if (old region).stale.has(at) or is_changed(layout, column, at, places) { region.stale.has(at) }
  }

  claim every at: Int {
    if (old region).shortfall.afresh.has(at) or is_changed(layout, column, at, places) {
      region.shortfall.afresh.has(at)
    }
  }

  for place in places {
    if place.affects(layout, column) { region.miss_change(place.span) }
  }
}

// Whether a byte of a column depends on what's at any of some places.
pub spec fn is_changed(layout: Layout, column: Size, at: Int, places: [Place]) -> Bool {
  any place in places { place.affects(layout, column) and place.span.has(at) }
}

// Gives a stripe a region of zeros, of this size, on each drive.
fn Drives.reset(edit self, stripe: Size, size: u32) {
  proved require stripe <= @stripe_count()
  claim @differs_only_in(old self, stripe) and @columns(stripe).size == @layout.drive_count()
  claim every bytes in @columns(stripe) { bytes == repeated_byte(0, size) }

  spec zeros = range_list(0, @layout.drive_count()).map(_ => repeated_byte(0, size))
  @image = proof_only(
    if stripe < @image.size { @image.with_item_at(stripe, zeros) } else { @image + [zeros] }
  )
  proof parity.zeros_have_parity(zeros, @layout.data_columns)
  for number, edit bay in @drives {
    match edit bay {
      :present(drive) => {
        drive.regions.grow_to(stripe + 1, [])
        drive.regions[stripe] = List.filled(size, 0)
      }
      :unplugged(regions) => {
        regions.grow_to(stripe + 1, Region.new([], proof_only([])))
        regions[stripe].miss_reset(size, proof_only(zeros))
        proof unplugged.it_starts_with_every_share(
          regions[stripe],
          @layout,
          zeros,
          layouts.column_at(@layout, stripe, number),
        )
      }
      :failed => {}
    }
  }
}

spec fn overwritten(
  image: [List<List<u8>>],
  stripe: Int,
  column: Int,
  span: Span,
  bytes: [u8],
) -> [List<List<u8>>] {
  require 0 <= stripe < image.size,
    0 <= column < image[stripe].size,
    span.end <= image[stripe][column].size

  was = image[stripe][column]
  image.with_item_at(
    stripe,
    image[stripe].with_item_at(column, was[..span.start] + bytes + was[span.end..]),
  )
}

spec fn folded(sum: [u8], factor: u8, bytes: [u8]) -> [u8] {
  require sum.size == bytes.size
  claim result.size == sum.size
    and every i, byte in result { byte == (sum[i] ^ multiply(factor, bytes[i])) }

  range_list(0, sum.size).map(i => sum[i] ^ multiply(factor, bytes[i]))
}
