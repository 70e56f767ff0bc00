// Takes drives away, and brings them back by a rebuild or by plugging them in.
part of pool

pub fn Pool.fail_drive(edit self, drive: Size) {
  require drive < @drives.layout.drive_count()
  claim @has_same_contents(old self) and @drives.has_switched(old @drives, drive, :failed)
  claim @drives.is_undamaged() == (old @drives).is_undamaged()

  @drives.destroy(drive)
}

pub fn Pool.unplug_drive(edit self, drive: Size) {
  proved require drive < @drives.layout.drive_count() and not @drives.is_missing(drive)
  claim @has_same_contents(old self) and @drives.is_undamaged() == (old @drives).is_undamaged()
  claim @drives.has_switched(old @drives, drive, :unplugged)

  prove every number in 0..@stripes.size {
    parity.has_parity(@drives.columns(number), @drives.layout.data_columns)
  } by {
    if not @is_in_use(number) {
      parity.zeros_have_parity(@drives.columns(number), @drives.layout.data_columns)
    }
  }

  @drives.unplug(drive)
}

// If it finds messages beyond repair, it lists them, leaves the drive missing, and returns the
// lowest of their ids.
pub fn Pool.rebuild_drive(edit self, drive: Size, edit meter: Transfer) -> MessageId? {
  require drive < @drives.layout.drive_count()
  proved require @has_no_lost_bytes()
  claim @has_same_contents(old self) and @drives.is_undamaged() == (old @drives).is_undamaged()
  claim if result is none {
    @drives.has_switched(old @drives, drive, :present)
  } else {
    @is_corrected_from(old self) and not @drives.is_undamaged()
  }

  claim if result is some(id) {
    @beyond_repair.has(id)
  } else {
    identical(@beyond_repair, old @beyond_repair)
  }

  claim @has_no_lost_bytes()

  // The drive counts as missing until it's complete, so that nothing is worked out from its blanks.
  everything = Shortfall.everything(@drives.layout)
  var regions = List.filled(@stripes.size, List<u8>())
  for number, slot in @stripes {
    invariant @drives.is_corrected_from(old @drives)

    stripe = slot else continue
    column = @drives.layout.column_on(number, drive)
    var flaws = List<Flaw>()
    regions[number] = rebuilding.recover_column(
      edit @drives,
      stripe,
      number,
      column,
      everything,
      edit flaws,
      edit meter,
    )
    if flaws.is_empty() { continue }
    found = flaws.map(flaw => flaw.resident.id)
    @beyond_repair.extend(found)
    return found.min()
  }

  @drives.install(drive, regions, edit meter)
  none
}

// If it finds messages beyond repair, it lists them, leaves the drive unplugged, and returns the
// lowest of their ids. It goes through every stripe even so, to find all that keep the drive out.
pub fn Pool.plug_in_drive(edit self, drive: Size, edit meter: Transfer) -> MessageId? {
  proved require drive < @drives.layout.drive_count() and @drives.is_unplugged(drive)
  proved require not @needs_lost_bytes(drive)
  claim @has_same_contents(old self) and @drives.is_undamaged() == (old @drives).is_undamaged()
  claim if result is some(id) {
    @is_corrected_from(old self)
      and identical(@drives, old @drives)
      and not @drives.is_undamaged()
      and @beyond_repair.has(id)
  } else {
    @drives.has_switched(old @drives, drive, :present)
      and identical(@beyond_repair, old @beyond_repair)
  }

  claim before Drives.plug_in(_, number) { number == drive }
  claim if result is not none { Drives.plug_in never called }

  // The drive is left alone until all that it missed is known. So are the others, since a message
  // that's past the limit can be readable only because a neighbor's damage cancels out.
  var patches = List.filled(@stripes.size, List<List<u8>>()), found = List<MessageId>()
  for number, slot in @stripes {
    invariant found.is_empty() or not @drives.is_undamaged()
    invariant identical(@drives, old @drives) and patches.size == @stripes.size
    invariant every done, bytes in patches {
      if done < number { (old @drives).are_patches(drive, done, bytes) } else { bytes.is_empty() }
    }

    stripe = slot else continue
    spans = copy @drives.stale(drive, number).spans
    if spans.is_empty() { continue }
    prove every span in spans { span.end <= @drives.layout.column_size }
    column = @drives.layout.column_on(number, drive)
    shortfall = copy @drives.shortfall(drive, number)
    var flaws = List<Flaw>()
    bytes = rebuilding.recover_column(
      edit @drives,
      stripe,
      number,
      column,
      shortfall,
      edit flaws,
      edit meter,
      :read_only,
    )
    found.append(flaws.map(flaw => flaw.resident.id))
    pieces = rebuilding.pieces_of(bytes, spans)

    // These save a long search.
    prove every k, span in spans {
      every at in Int(span.start)..span.end {
        not @drives.is_undamaged()
          or (@drives.unpatched_byte(drive, number, at) ^ pieces[k][at - span.start])
            == @drives.byte(number, column, at)
      }
    }

    prove (old @drives).are_patches(drive, number, pieces)
    patches[number] = pieces
  }

  if not found.is_empty() {
    @beyond_repair.extend(found)
    return found.min()
  }

  @drives.plug_in(drive, patches, edit meter)
  none
}
