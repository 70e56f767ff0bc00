// The words that the drives' claims use. None of this is compiled.
part of drives

spec fn matches(
  regions: [List<u8>],
  image: [List<List<u8>>],
  layout: Layout,
  drive: Int,
  was_damaged: Bool,
) -> Bool {
  regions.size == image.size and every stripe, region in regions {
    image[stripe].get(layouts.column_at(layout, stripe, drive)) is some(bytes)
      and region.size == bytes.size
      and (was_damaged or region == bytes)
  }
}

spec fn can_match(
  records: [OutageRecord],
  image: [List<List<u8>>],
  layout: Layout,
  drive: Int,
  was_damaged: Bool,
) -> Bool {
  records.size == image.size and every stripe, record in records {
    record.leads_to(layout, image[stripe], layouts.column_at(layout, stripe, drive), was_damaged)
  }
}

// Whether no byte has ever been damaged.
pub spec fn Drives.is_undamaged(self) -> Bool { not @was_damaged }

pub spec fn Drives.stripe_count(self) -> Int { @image.size }

// What a stripe's columns hold, or would hold if their drives were there.
pub spec fn Drives.columns(self, stripe: Int) -> [List<u8>] {
  if 0 <= stripe < @image.size { @image[stripe] } else { [] }
}

pub spec fn Drives.byte(self, stripe: Int, column: Int, at: Int) -> u8 {
  byte_at(@columns(stripe), column, at)
}

pub spec fn Drives.is_allocated(self, stripe: Int) -> Bool {
  @columns(stripe).size == @layout.drive_count()
    and every bytes in @columns(stripe) { bytes.size == @layout.column_size }
}

pub spec fn Drives.is_released(self, stripe: Int) -> Bool {
  every bytes in @columns(stripe) { bytes.size == 0 }
}

pub spec fn Drives.covers(self, stripe: Int, column: Int, span: Span) -> Bool {
  @is_allocated(stripe) and 0 <= column < @layout.drive_count() and span.end <= @layout.column_size
}

// A drive that's unplugged or has failed is missing.
pub spec type State = present | unplugged | failed

spec fn Bay.state(self) -> State {
  match self {
    :present(_) => :present
    :unplugged(_) => :unplugged
    :failed => :failed
  }
}

pub spec fn Drives.states(self) -> [State] { @drives.map(bay => bay.state()) }

// What's on an unplugged drive for a stripe. It has nothing for one that's newer.
pub spec fn Drives.out_of_reach(self, drive: Int, stripe: Int) -> [u8] {
  if @drives.get(drive) is some(:unplugged(records)) and 0 <= stripe < records.size {
    records[stripe].on_drive()
  } else {
    []
  }
}

// Whether no unplugged drive's bytes have changed, other than those of one.
pub spec fn Drives.spares_unplugged(self, before: Drives, but: Int) -> Bool {
  every drive: Int {
    every stripe: Int {
      drive == but or @out_of_reach(drive, stripe) == before.out_of_reach(drive, stripe)
    }
  }
}

// Whether the same drives are missing, each for the same reason, and with the same bytes.
pub spec fn Drives.has_same_bays(self, before: Drives) -> Bool {
  identical(@states(), before.states()) and @spares_unplugged(before, -1)
}

// The same, but for one drive, which is now in this state.
pub spec fn Drives.has_switched(self, before: Drives, drive: Int, state: State) -> Bool {
  0 <= drive < before.states().size
    and @states() == before.states().with_item_at(drive, state)
    and @spares_unplugged(before, drive)
}

pub spec fn Drives.differs_only_in(self, before: Drives, stripe: Int) -> Bool {
  @layout == before.layout
    and @has_same_bays(before)
    and @is_undamaged() == before.is_undamaged()
    and @stripe_count() == max(before.stripe_count(), stripe + 1)
    and every other: Int {
      other == stripe or identical(@columns(other), before.columns(other))
    }
}

// Whether these are what an unplugged drive lacks in each of its stale spans of a stripe.
pub spec fn Drives.are_patches(self, drive: Int, stripe: Int, patches: [List<u8>]) -> Bool {
  column = layouts.column_at(@layout, stripe, drive)
  patches.size == @stale_spans(drive, stripe).size
    and every k, span in @stale_spans(drive, stripe) {
      patches[k].size == span.size()
        and (not @is_undamaged() or every at in Int(span.start)..span.end {
          (@unpatched_byte(drive, stripe, at) ^ patches[k][at - span.start])
            == @byte(stripe, column, at)
        })
    }
}

pub spec fn Drives.stale_spans(self, drive: Int, stripe: Int) -> [Span] {
  if @drives.get(drive) is some(:unplugged(records)) and 0 <= stripe < records.size {
    records[stripe].stale.spans
  } else {
    []
  }
}

pub spec fn Drives.unpatched_byte(self, drive: Int, stripe: Int, at: Int) -> u8 {
  if @drives.get(drive) is some(:unplugged(records)) and 0 <= stripe < records.size {
    records[stripe].byte(at)
  } else {
    0
  }
}

// Whether an unplugged drive lacks the share of any byte at a place.
pub spec fn Drives.lacks_any(self, drive: Int, place: Place) -> Bool {
  @drives.get(drive) is some(:unplugged(records))
    and place.stripe < records.size
    and records[place.stripe].shortfall.lacks_any(place.column, place.span)
}

// The bytes that an access moves, which is none if its drive is missing.
pub spec fn Drives.bytes_reached(self, stripe: Size, column: Size, span: Span) -> Int {
  if @has(stripe, column) { span.size() } else { 0 }
}

// Whether a span of one column is all that has changed.
pub spec fn Drives.differs_only_at(
  self,
  before: Drives,
  stripe: Int,
  column: Int,
  span: Span,
) -> Bool {
  @differs_only_in(before, stripe) and @is_allocated(stripe) and every c: Int {
    every at: Int {
      (c == column and span.has(at)) or @byte(stripe, c, at) == before.byte(stripe, c, at)
    }
  }
}

pub spec fn Drives.bytes_at(self, place: Place) -> [u8] {
  claim result.size == place.span.size() and every at in Int(place.span.start)..place.span.end {
    @byte(place.stripe, place.column, at) == result[at - place.span.start]
  }

  range_list(0, place.span.size()).map(i => @byte(place.stripe, place.column, place.span.start + i))
}

// Whether bytes that came from the drives are the true ones, as far as a proof can tell.
pub spec fn Drives.can_stand_for(self, bytes: [u8], meant: [u8]) -> Bool {
  bytes.size == meant.size and (not @is_undamaged() or bytes == meant)
}

pub spec fn Drives.can_record(self, place: Place, change: Change) -> Bool {
  @is_allocated(place.stripe)
    and place.is_inside(@layout)
    and change.fits(place)
    and (not @is_undamaged() or every at in Int(place.span.start)..place.span.end {
      change.starts_from(@byte(place.stripe, place.column, at), at - place.span.start)
    })
}

// Whether no unplugged drive depends on the bytes at a place any more.
pub spec fn Drives.has_recorded(self, place: Place) -> Bool {
  opaque

  every drive, bay in @drives {
    not place.affects(@layout, layouts.column_at(@layout, place.stripe, drive))
      or bay.has_recorded(place)
  }
}

spec fn Bay.has_recorded(self, place: Place) -> Bool {
  :unplugged(records) = self else return true
  place.stripe < records.size and every at in Int(place.span.start)..place.span.end {
    records[place.stripe].stale.has(at) and records[place.stripe].shortfall.lacks(place.column, at)
  }
}

pub spec fn Drives.keeps_records(self, before: Drives) -> Bool {
  every place: Place {
    if before.has_recorded(place) { @has_recorded(place) }
  }
}

// Whether a byte can change without leaving an unplugged drive's record wrong.
pub spec fn Drives.expects_change(self, stripe: Int, column: Size, at: Int) -> Bool {
  any place: Place {
    @has_recorded(place)
      and place.stripe == stripe
      and place.affects(@layout, column)
      and place.span.has(at)
  }
}

// The same, for all of a span.
pub spec fn Drives.can_change(self, stripe: Int, column: Size, span: Span) -> Bool {
  @covers(stripe, column, span) and any place: Place {
    @has_recorded(place)
      and place.stripe == stripe
      and place.affects(@layout, column)
      and place.span.covers(span)
  }
}

// Whether nothing has changed but damage.
pub spec fn Drives.is_corrected_from(self, before: Drives) -> Bool {
  @layout == before.layout
    and @has_same_bays(before)
    and identical(@image, before.image)
    and @is_undamaged() == before.is_undamaged()
    and (not @is_undamaged() or identical(self, before))
}

pub spec fn Drives.is_copy_of(self, whole: Drives, stripe: Size) -> Bool {
  @layout == whole.layout
    and @is_undamaged() == whole.is_undamaged()
    and identical(@columns(0), whole.columns(stripe))
    and every column in 0..@layout.drive_count() { @has(0, column) == whole.has(stripe, column) }
}

// The bytes that a stripe has on the drives that are there.
pub spec fn Drives.stripe_bytes(self, stripe: Size) -> Int {
  @bytes_in_first(@layout.drive_count(), stripe)
}

spec fn Drives.bytes_in_first(self, columns: Int, stripe: Size) -> Int {
  range_list(0, columns).sum(column => {
    if 0 <= column < @layout.drive_count() and @has(stripe, column) {
      Int(@layout.column_size)
    } else {
      0
    }
  })
}

spec fn overwritten(
  image: [List<List<u8>>],
  stripe: Int,
  column: Int,
  span: Span,
  bytes: [u8],
) -> [List<List<u8>>] {
  require 0 <= stripe < image.size,
    0 <= column < image[stripe].size,
    span.end <= image[stripe][column].size

  was = image[stripe][column]
  image.with_item_at(
    stripe,
    image[stripe].with_item_at(column, was[..span.start] + bytes + was[span.end..]),
  )
}

spec fn folded(sum: [u8], factor: u8, bytes: [u8]) -> [u8] {
  require sum.size == bytes.size
  claim result.size == sum.size
    and every i, byte in result { byte == (sum[i] ^ multiply(factor, bytes[i])) }

  range_list(0, sum.size).map(i => sum[i] ^ multiply(factor, bytes[i]))
}
