// Works out the traffic that each call should cause, from the plain version's messages alone.
import stripes { Traffic, Transfer }
import ./plain { Kept, Plain }

pub type Kind = put | delete | drop

pub data Change { kind: Kind, id: Int, kept: Kept }

// `unplugged` has some of the missing drives, each with the changes that have been made without it.
pub data Meter {
  missing: Set<Int> = Set(),
  unplugged: Map<Int, List<Change>> = Map(),
  traffic: Traffic = Traffic {},
}

pub fn Meter.fail_drive(edit self, drive: Int) {
  @missing.add(drive)
  @unplugged.swap_remove(drive)
}

pub fn Meter.unplug(edit self, drive: Int) {
  if not @missing.has(drive) { @unplugged[drive] = [] }
  @missing.add(drive)
}

pub fn Meter.restore(edit self, drive: Int) {
  @missing.swap_remove(drive)
  @unplugged.swap_remove(drive)
}

// Each changed offset is written once. Parity is read first, unless there was a drop at that
// offset. Each message that's needed is read once. Returns false if such a message is lost.
pub fn Meter.plug_in(edit self, plain: Plain, drive: Int) -> Bool {
  var cost = Transfer {}
  for stripe, _ in plain.filled {
    var is_written = List.filled(plain.column_size, false), is_fresh = copy is_written
    for change in @missed(plain, drive, stripe) {
      (start, end) = (change.kept.offset, change.kept.offset + change.kept.bytes.size)
      is_written[start..end].fill(true)
      if change.kind is :drop or not has_parity(plain, drive, stripe) {
        is_fresh[start..end].fill(true)
      }
    }

    cost.bytes_written += is_written.count(is_so => is_so)
    cost.bytes_read += is_written.count(is_so => is_so) - is_fresh.count(is_so => is_so)
  }

  for kept in @needed_by(plain, drive) {
    if @is_lost(plain, kept, 0, kept.bytes.size) { return false }
    cost.bytes_read += @cost_of_reading(plain, kept)
  }

  @traffic.repair = plus(@traffic.repair, cost)
  @restore(drive)
  true
}

// An unplugged drive needs each message whose put it missed, and each that its parity covers at the
// offsets of a drop that it missed.
pub fn Meter.needed_by(self, plain: Plain, drive: Int) -> List<Kept> {
  plain.messages.filter_map((id, kept) => {
    is_needed = @missed(plain, drive, kept.stripe).any(change => match change.kind {
      :put => change.id == id
      :delete => false
      :drop => has_parity(plain, drive, kept.stripe) and kept.is_beside(change.kept)
    })

    if is_needed { copy kept } else { none }
  })
}

pub fn Meter.stripes_keeping_out(self, plain: Plain, drive: Int) -> List<Int> {
  if not @unplugged.has(drive) { return [] }
  @needed_by(plain, drive)
    .filter(kept => @is_lost(plain, kept, 0, kept.bytes.size))
    .map(kept => kept.stripe)
}

// The changes to an unplugged drive's column of a stripe.
pub fn Meter.missed(self, plain: Plain, drive: Int, stripe: Int) -> List<Change> {
  @unplugged[drive].filter(change => {
    change.kept.stripe == stripe
      and (has_parity(plain, drive, stripe)
        or change.kept.column == column_on(plain, drive, stripe))
  })
}

fn column_on(plain: Plain, drive: Int, stripe: Int) -> Int {
  (drive - stripe).floor_mod(plain.data_columns + 2)
}

fn has_parity(plain: Plain, drive: Int, stripe: Int) -> Bool {
  column_on(plain, drive, stripe) >= plain.data_columns
}

// A drive may be refused only if it missed a drop, or the put of a message that's now lost.
pub fn Meter.may_refuse(self, plain: Plain, drive: Int) -> Bool {
  @unplugged[drive].any(change => match change.kind {
    :put =>
      plain.messages.has(change.id) and @is_lost(plain, change.kept, 0, change.kept.bytes.size)
    :delete => false
    :drop => true
  })
}

// A stripe's changes no longer matter once it has been released.
pub fn Meter.forget_released(edit self, plain: Plain) {
  for _, edit changes in @unplugged {
    changes.retain(change => plain.filled.has(change.kept.stripe))
  }
}

fn Meter.record(edit self, kind: Kind, id: Int, kept: Kept) {
  for _, edit changes in @unplugged { changes.push(Change { kind, id, kept }) }
}

pub fn Meter.is_missing(self, plain: Plain, stripe: Int, column: Int) -> Bool {
  @missing.has((stripe + column) % (plain.data_columns + 2))
}

// A byte is lost if its drive is missing, and at least two other missing columns hold parity, or a
// live message's byte, at the same offset.
pub fn Meter.is_lost(self, plain: Plain, kept: Kept, start: Int, end: Int) -> Bool {
  if start == end or not @is_missing(plain, kept.stripe, kept.column) { return false }
  var others = List.filled(plain.column_size, @missing_parities(plain, kept.stripe))
  for _, other in plain.messages {
    if other.stripe != kept.stripe or other.column == kept.column { continue }
    if not @is_missing(plain, other.stripe, other.column) { continue }
    for i in 0..other.bytes.size { others[other.offset + i] += 1 }
  }

  others[kept.offset + start..kept.offset + end].any(count => count >= 2)
}

fn Meter.missing_parities(self, plain: Plain, stripe: Int) -> Int {
  [plain.data_columns, plain.data_columns + 1].count(column => @is_missing(plain, stripe, column))
}

pub fn Meter.put(edit self, plain: Plain, id: Int) {
  kept = plain.messages[id]
  @traffic.puts = plus(@traffic.puts, @cost_of_change(plain, kept))
  @record(:put, id, kept)
}

// A read takes in the rest of the 4 KiB chunk at each end, unless that has a lost byte.
pub fn Meter.fetched_range(self, plain: Plain, kept: Kept, start: Int, end: Int) -> (Int, Int) {
  if start == end { return (start, end) }
  (from, to) = (start - start % 4096, min(end.round_up(4096), kept.bytes.size))
  (
    if @is_lost(plain, kept, from, start) { start } else { from },
    if @is_lost(plain, kept, end, to) { end } else { to },
  )
}

pub fn Meter.get(edit self, plain: Plain, kept: Kept, start: Int, end: Int) {
  if start == end { return }
  if @is_missing(plain, kept.stripe, kept.column) {
    @traffic.repair.bytes_read += @cost_of_repair(
      plain,
      kept.stripe,
      kept.column,
      kept.offset + start,
      kept.offset + end,
    )
  } else {
    @traffic.gets.bytes_read += end - start
  }
}

// A message has to be read, or worked out, before it can be taken out of the parity.
pub fn Meter.delete(edit self, plain: Plain, id: Int) {
  kept = plain.messages[id]
  size = kept.bytes.size
  if size == 0 { return }
  if @is_missing(plain, kept.stripe, kept.column) {
    @get(plain, kept, 0, size)
  } else {
    @traffic.deletes.bytes_read += size
  }

  @traffic.deletes = plus(@traffic.deletes, @cost_of_change(plain, kept))
  @record(:delete, id, kept)
}

// At each offset that a lost message covers, the parity that's there is written afresh. That takes
// one read of each other message that has a byte at any of them.
pub fn Meter.drop(edit self, plain: Plain, lost: [Int]) {
  for id in lost { @record(:drop, id, plain.messages[id]) }
  for stripe, _ in plain.filled {
    parities = 2 - @missing_parities(plain, stripe)
    if parities == 0 { continue }
    var is_covered = List.filled(plain.column_size, false)
    for kept in lost.map(id => plain.messages[id]) {
      if kept.stripe == stripe {
        is_covered[kept.offset..kept.offset + kept.bytes.size].fill(true)
      }
    }

    @traffic.repair.bytes_written += parities * is_covered.count(is_so => is_so)
    for id, kept in plain.messages {
      if kept.stripe != stripe or lost.has(id) { continue }
      if is_covered[kept.offset..kept.offset + kept.bytes.size].has(true) {
        @traffic.repair.bytes_read += @cost_of_reading(plain, kept)
      }
    }
  }
}

// Each byte is read and written once in a data column, in P and in Q.
pub fn Meter.consolidate(edit self, bytes_moved: Int) {
  moving = Transfer { bytes_read: 3 * bytes_moved, bytes_written: 3 * bytes_moved }
  @traffic.consolidation = plus(@traffic.consolidation, moving)
}

// A data column needs only its own messages, and a parity column needs all of the stripe's.
// Each is read by itself, as a get would.
pub fn Meter.rebuild(edit self, plain: Plain, drive: Int) {
  if not @missing.has(drive) { return }
  for stripe, _ in plain.filled {
    @traffic.repair.bytes_written += plain.column_size
    column = column_on(plain, drive, stripe)
    for _, kept in plain.messages {
      if kept.stripe == stripe and (kept.column == column or column >= plain.data_columns) {
        @traffic.repair.bytes_read += @cost_of_reading(plain, kept)
      }
    }
  }

  @restore(drive)
}

fn Meter.cost_of_reading(self, plain: Plain, kept: Kept) -> Int {
  if not @is_missing(plain, kept.stripe, kept.column) { return kept.bytes.size }
  @cost_of_repair(plain, kept.stripe, kept.column, kept.offset, kept.offset + kept.bytes.size)
}

// The message's column is written, and each parity column is read and written, if they're there.
fn Meter.cost_of_change(self, plain: Plain, kept: Kept) -> Transfer {
  if kept.bytes.is_empty() { return Transfer {} }
  own = Int(not @is_missing(plain, kept.stripe, kept.column))
  parities = 2 - @missing_parities(plain, kept.stripe)
  Transfer {
    bytes_read: parities * kept.bytes.size,
    bytes_written: (own + parities) * kept.bytes.size,
  }
}

// If two other missing columns matter to a range, it's worked out in pieces. A new piece begins
// wherever a run of messages does in one of them.
fn Meter.cost_of_repair(self, plain: Plain, stripe: Int, wanted: Int, start: Int, end: Int) -> Int {
  var cuts = Set.of([start, end]), others = Set<Int>()
  for column in 0..plain.data_columns {
    if column == wanted or not @is_missing(plain, stripe, column) { continue }
    for (from, to) in plain.runs(stripe, column) {
      if to <= start or from >= end { continue }
      others.add(column)
      cuts.add(max(from, start))
    }
  }

  edges = if others.size < 2 { [start, end][..] } else { cuts.keys().sorted()[..] }
  var cost = 0
  for i in 1..edges.size {
    cost += @cost_of_piece(plain, stripe, wanted, edges[i - 1], edges[i])
  }

  cost
}

// A repair reads one parity column in place of each missing one that matters, and otherwise only
// the live bytes at the same offsets.
fn Meter.cost_of_piece(self, plain: Plain, stripe: Int, wanted: Int, start: Int, end: Int) -> Int {
  var cost = end - start
  for column in 0..plain.data_columns {
    live = plain.runs(stripe, column).sum(((from, to)) => max(0, min(end, to) - max(start, from)))
    if column == wanted or live == 0 { continue }
    cost += if @is_missing(plain, stripe, column) { end - start } else { live }
  }

  cost
}

fn plus(a: Transfer, b: Transfer) -> Transfer {
  Transfer {
    bytes_read: a.bytes_read + b.bytes_read,
    bytes_written: a.bytes_written + b.bytes_written,
  }
}
