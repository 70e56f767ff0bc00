// Works out the traffic that each call should cause, from the plain version alone.
import stripes { Traffic, Transfer }
import ./plain { Kept, Plain }

pub data Meter { traffic: Traffic = Traffic {} }

// Each changed offset is written once. Parity is read first, unless there was a drop at that
// offset. Each message that's needed is read once.
pub fn Meter.plug_in(edit self, plain: Plain, drive: Int) {
  var cost = Transfer {}
  for stripe, _ in plain.filled {
    var is_written = List.filled(plain.column_size, false), is_fresh = copy is_written
    for change in plain.missed(drive, stripe) {
      (start, end) = (change.kept.offset, change.kept.offset + change.kept.bytes.size)
      is_written[start..end].fill(true)
      if change.kind is :drop or not plain.has_parity_on(stripe, drive) {
        is_fresh[start..end].fill(true)
      }
    }

    cost.bytes_written += is_written.count(is_so => is_so)
    cost.bytes_read += is_written.count(is_so => is_so) - is_fresh.count(is_so => is_so)
  }

  for kept in plain.needed_by(drive) { cost.bytes_read += cost_of_reading(plain, kept) }
  @traffic.repair = plus(@traffic.repair, cost)
}

pub fn Meter.put(edit self, plain: Plain, kept: Kept) {
  @traffic.puts = plus(@traffic.puts, cost_of_change(plain, kept))
}

// A read takes in the rest of the 4 KiB chunk at each end, unless that has a lost byte.
pub fn fetched_range(plain: Plain, kept: Kept, start: Int, end: Int) -> (Int, Int) {
  if start == end { return (start, end) }
  (from, to) = (start - start % 4096, min(end.round_up(4096), kept.bytes.size))
  (
    if plain.has_lost_byte_between(kept, from, start) { start } else { from },
    if plain.has_lost_byte_between(kept, end, to) { end } else { to },
  )
}

pub fn Meter.get(edit self, plain: Plain, kept: Kept, start: Int, end: Int) {
  if start == end { return }
  if plain.is_missing(kept.stripe, kept.column) {
    @traffic.repair.bytes_read += cost_of_repair(
      plain,
      kept.stripe,
      kept.column,
      kept.offset + start,
      kept.offset + end,
    )
  } else {
    @traffic.gets.bytes_read += end - start
  }
}

// A message has to be read, or worked out, before it can be taken out of the parity.
pub fn Meter.delete(edit self, plain: Plain, kept: Kept) {
  size = kept.bytes.size
  if size == 0 { return }
  if plain.is_missing(kept.stripe, kept.column) {
    @get(plain, kept, 0, size)
  } else {
    @traffic.deletes.bytes_read += size
  }

  @traffic.deletes = plus(@traffic.deletes, cost_of_change(plain, kept))
}

// At each offset that a lost message covers, the parity that's there is written afresh. That takes
// one read of each other message that has a byte at any of them.
pub fn Meter.drop(edit self, plain: Plain, lost: [Int]) {
  for stripe, _ in plain.filled {
    parities = 2 - plain.missing_parities(stripe)
    if parities == 0 { continue }
    var is_covered = List.filled(plain.column_size, false)
    for kept in lost.map(id => plain.messages[id]) {
      if kept.stripe == stripe {
        is_covered[kept.offset..kept.offset + kept.bytes.size].fill(true)
      }
    }

    @traffic.repair.bytes_written += parities * is_covered.count(is_so => is_so)
    for id, kept in plain.messages {
      if kept.stripe != stripe or lost.has(id) { continue }
      if is_covered[kept.offset..kept.offset + kept.bytes.size].has(true) {
        @traffic.repair.bytes_read += cost_of_reading(plain, kept)
      }
    }
  }
}

// Each byte is read and written once in a data column, in P and in Q.
pub fn Meter.consolidate(edit self, bytes_moved: Int) {
  moving = Transfer { bytes_read: 3 * bytes_moved, bytes_written: 3 * bytes_moved }
  @traffic.consolidation = plus(@traffic.consolidation, moving)
}

// A data column needs only its own messages, and a parity column needs all of the stripe's.
// Each is read by itself, as a get would.
pub fn Meter.rebuild(edit self, plain: Plain, drive: Int) {
  if not plain.missing.has(drive) { return }
  for stripe, _ in plain.filled {
    @traffic.repair.bytes_written += plain.column_size
    column = plain.column_on(stripe, drive)
    for _, kept in plain.messages {
      if kept.stripe == stripe and (kept.column == column or column >= plain.data_columns) {
        @traffic.repair.bytes_read += cost_of_reading(plain, kept)
      }
    }
  }
}

fn cost_of_reading(plain: Plain, kept: Kept) -> Int {
  if not plain.is_missing(kept.stripe, kept.column) { return kept.bytes.size }
  cost_of_repair(plain, kept.stripe, kept.column, kept.offset, kept.offset + kept.bytes.size)
}

// The message's column is written, and each parity column is read and written, if they're there.
fn cost_of_change(plain: Plain, kept: Kept) -> Transfer {
  if kept.bytes.is_empty() { return Transfer {} }
  own = Int(not plain.is_missing(kept.stripe, kept.column))
  parities = 2 - plain.missing_parities(kept.stripe)
  Transfer {
    bytes_read: parities * kept.bytes.size,
    bytes_written: (own + parities) * kept.bytes.size,
  }
}

// If two other missing columns matter to a range, it's worked out in pieces. A new piece begins
// wherever a run of messages does in one of them.
fn cost_of_repair(plain: Plain, stripe: Int, wanted: Int, start: Int, end: Int) -> Int {
  var cuts = Set.of([start, end]), others = Set<Int>()
  for column in 0..plain.data_columns {
    if column == wanted or not plain.is_missing(stripe, column) { continue }
    for (from, to) in plain.runs(stripe, column) {
      if to <= start or from >= end { continue }
      others.add(column)
      cuts.add(max(from, start))
    }
  }

  edges = if others.size < 2 { [start, end][..] } else { cuts.keys().sorted()[..] }
  var cost = 0
  for i in 1..edges.size {
    cost += cost_of_piece(plain, stripe, wanted, edges[i - 1], edges[i])
  }

  cost
}

// A repair reads one parity column in place of each missing one that matters, and otherwise only
// the live bytes at the same offsets.
fn cost_of_piece(plain: Plain, stripe: Int, wanted: Int, start: Int, end: Int) -> Int {
  var cost = end - start
  for column in 0..plain.data_columns {
    live = plain.runs(stripe, column).sum(((from, to)) => max(0, min(end, to) - max(start, from)))
    if column == wanted or live == 0 { continue }
    cost += if plain.is_missing(stripe, column) { end - start } else { live }
  }

  cost
}

fn plus(a: Transfer, b: Transfer) -> Transfer {
  Transfer {
    bytes_read: a.bytes_read + b.bytes_read,
    bytes_written: a.bytes_written + b.bytes_written,
  }
}
