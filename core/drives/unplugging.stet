// Unplugs a drive, keeps a record of what it misses, and plugs it back in.
part of drives

pub fn Drives.unplug(edit self, drive: Size) {
  proved require drive < @layout.drive_count() and not @is_missing(drive)
  proved require every stripe in 0..@stripe_count() {
    has_parity(@columns(stripe), @layout.data_columns)
  }

  claim @layout == old @layout and identical(@image, old @image)
  claim @has_switched(old self, drive, :unplugged)
  claim @is_undamaged() == (old self).is_undamaged()

  :present(pulled) = replace(edit @drives[drive], :failed) else never
  var records = List<OutageRecord>()
  for stripe, region in take pulled.regions {
    invariant can_match(records, @image[..stripe], @layout, drive, @was_damaged)

    record = OutageRecord.new(region, proof_only(@image[stripe]))
    proof if not @was_damaged {
      unplugged.it_starts_with_every_share(
        record,
        @layout,
        @image[stripe],
        layouts.column_at(@layout, stripe, drive),
      )
    }

    records.push(record)
  }

  @drives[drive] = :unplugged(records)
}

// Tells each unplugged drive that it's about to miss a change to the message at a place. This has
// to come before the change is written. `OutageRecord.miss` says what each kind leaves behind.
pub fn Drives.record_change(edit self, place: Place, change: Change) {
  proved require @can_record(place, change)
  claim @layout == old @layout and identical(@image, old @image)
  claim @has_same_bays(old self) and @is_undamaged() == (old self).is_undamaged()
  claim @has_recorded(place) and @keeps_records(old self)

  @record_for(place.column, place, change)
  @record_for(@layout.p_column(), place, change)
  @record_for(@layout.q_column(), place, change)
}

fn Drives.record_for(edit self, column: Size, place: Place, change: Change) {
  proved require column < @layout.drive_count() and @can_record(place, change)
  proved require place.affects(@layout, column)
  claim @layout == old @layout and identical(@image, old @image)
  claim @has_same_bays(old self) and @is_undamaged() == (old self).is_undamaged()
  claim @keeps_records(old self)
  claim every drive, bay in @drives {
    if layouts.column_at(@layout, place.stripe, drive) == column {
      bay.has_recorded(place)
    } else {
      identical(bay, (old @drives)[drive])
    }
  }

  proof layouts.column_at_undoes_drive_of(@layout, place.stripe, column)
  :unplugged(records) = edit @drives[@layout.drive_of(place.stripe, column)] else return
  records[place.stripe].miss(@layout, column, place, change)
}

// Tells the proofs what a stripe's missing drives are to hold after a drop, and does nothing as the
// program runs. The columns have to agree with those that are there, unless there has been damage.
pub fn Drives.revise_missing(edit self, stripe: Size, take columns: ProofOnly<List<List<u8>>>) {
  proved require @is_allocated(stripe) and columns.size == @layout.drive_count()
  proved require every column, bytes in columns {
    bytes.size == @layout.column_size
      and (not @has(stripe, column) or @can_stand_for(@columns(stripe)[column], bytes))
  }

  proved require every column, bytes in columns {
    not @is_undamaged() or every at, byte in bytes {
      byte == @byte(stripe, column, at) or @expects_change(stripe, column, at)
    }
  }

  claim @differs_only_in(old self, stripe) and identical(@columns(stripe), columns)

  // These steps save a search that's too long for an importer's release.
  prove every column in 0..columns.size {
    every at: Int {
      @was_damaged
        or byte_at(columns, column, at) == @byte(stripe, column, at)
        or @expects_change(stripe, column, at)
    }
  }

  prove every drive, bay in @drives {
    if bay is :unplugged(records) {
      records[stripe].leads_to(
        @layout,
        columns,
        layouts.column_at(@layout, stripe, drive),
        @was_damaged,
      )
    }
  } by {
    if bay is :unplugged(records) {
      column = layouts.column_at(@layout, stripe, drive)
      unplugged.it_leads_to_what_it_expects(
        records[stripe],
        @layout,
        @columns(stripe),
        columns,
        column,
        @was_damaged,
      )
    }
  }

  @image = proof_only(@image.with_item_at(stripe, columns))
}

// Where an unplugged drive has missed changes to a stripe. This touches no drive.
pub fn Drives.stale(self, drive: Size, stripe: Size) -> read SpanSet {
  proved require drive < @layout.drive_count() and @is_unplugged(drive)
  proved require stripe < @stripe_count()
  claim result.spans == @stale_spans(drive, stripe)
  claim every place: Place {
    if place.stripe == stripe and @lacks_any(drive, place) { not result.spans.is_empty() }
  }

  claim if @is_released(stripe) { result.spans.is_empty() }
  claim result.is_below(@columns(stripe)[layouts.column_at(@layout, stripe, drive)].size)

  :unplugged(records) = @drives[drive] else never
  records[stripe].stale
}

// What has to be worked out to bring an unplugged drive up to date with a stripe.
pub fn Drives.shortfall(self, drive: Size, stripe: Size) -> read Shortfall {
  spec column = layouts.column_at(@layout, stripe, drive)
  proved require drive < @layout.drive_count() and @is_unplugged(drive) and @is_allocated(stripe)
  claim result.is_below(@layout.column_size)
  claim every place: Place {
    if place.stripe == stripe {
      @lacks_any(drive, place) == result.lacks_any(place.column, place.span)
    }
  }

  claim if @is_undamaged() {
    every at in 0..Int(@layout.column_size) {
      @unpatched_byte(drive, stripe, at) == result.held(@layout, @columns(stripe), column, at)
    }
  }

  :unplugged(records) = @drives[drive] else never
  proof if @is_undamaged() {
    unplugged.only_its_shortfall_is_missing(records[stripe], @layout, @columns(stripe), column)
  }

  records[stripe].shortfall
}

// `patches` has what the drive lacks in each stale span of each stripe.
pub fn Drives.plug_in(edit self, drive: Size, patches: [List<List<u8>>], edit meter: Transfer) {
  proved require drive < @layout.drive_count() and @is_unplugged(drive)
  proved require patches.size == @stripe_count()
  proved require every stripe, bytes in patches { @are_patches(drive, stripe, bytes) }
  claim @layout == old @layout and identical(@image, old @image)
  claim @has_switched(old self, drive, :present)
  claim @is_undamaged() == (old self).is_undamaged()

  :unplugged(pulled) = replace(edit @drives[drive], :failed) else never
  var regions = List<List<u8>>()
  for stripe, record in take pulled { regions.push(record.plug_in(patches[stripe], edit meter)) }
  @drives[drive] = :present(Drive { regions })
  @plugged_back_in.retain(other => other != drive)
  @plugged_back_in.push(drive)
}

// Returns drives that hold nothing, and of which the same ones are missing. This is only for
// `correction.earlier_plans`, which fails more of them to see how a message would be worked out.
pub fn Drives.empty_stand_in(self) -> Drives {
  claim result.layout == @layout

  drives = @drives.map(bay => if bay is :present(_) { Bay.present(Drive {}) } else { Bay.failed })
  Drives { layout: @layout, drives }
}
