// A slow, plain version of the store, which shares no code with it. It keeps each message beside
// its position, and works out everything else from scratch, including the parity, which bytes are
// lost, and what keeps a drive out.

pub data Kept { bytes: List<u8>, stripe: Int, column: Int, offset: Int }

// Whether two messages share an offset of a stripe.
pub fn Kept.is_beside(self, other: Kept) -> Bool {
  @stripe == other.stripe
    and max(@offset, other.offset) < min(@offset + @bytes.size, other.offset + other.bytes.size)
}

pub type Kind = put | delete | drop

pub data Change { kind: Kind, id: Int, kept: Kept }

pub data Plain {
  data_columns: Int,
  column_size: Int,
  messages: Map<Int, Kept> = Map(),     // An empty message is in stripe -1.
  filled: Map<Int, List<Int>> = Map(),  // For each stripe in use, the bytes taken in each column.
  open: Int = -1,
  released: List<Int> = [],
  beyond_repair: List<Int> = [],  // It has to be told these, since it sees no damage.
  missing: Set<Int> = Set(),
  // Some of the missing drives, each with the changes that have been made without it.
  unplugged: Map<Int, List<Change>> = Map(),
}

pub fn Plain.put(edit self, id: Int, bytes: [u8]) {
  if bytes.is_empty() {
    @messages[id] = Kept { bytes, stripe: -1, column: 0, offset: 0 }
    return
  }

  if @open == -1 or @next_place(bytes) is none {
    @open = @released.pop() else @filled.size
    @filled[@open] = List.filled(@data_columns, 0)
  }

  kept = @next_place(bytes) else panic("it fits")
  @filled[@open][kept.column] += bytes.size
  @messages[id] = kept
  @record(:put, id)
}

// That's in the fullest column with room, unless it would be beside a message that's beyond repair.
fn Plain.next_place(self, bytes: [u8]) -> Kept? {
  offset = try @filled[@open].filter(taken => taken + bytes.size <= @column_size).max()
  column = @filled[@open].find(offset) else panic("it came from this list")
  kept = Kept { bytes, stripe: @open, column, offset }
  if @beyond_repair.any(id => @messages[id].is_beside(kept)) { none } else { kept }
}

pub fn Plain.delete(edit self, id: Int) {
  @record(:delete, id)
  @remove(id)
}

pub fn Plain.drop(edit self, ids: [Int]) {
  // The order only decides which stripe's number is the first to be used again.
  for id in ids.sorted_by(id => @messages[id].stripe) {
    @record(:drop, id)
    @remove(id)
  }
}

fn Plain.remove(edit self, id: Int) {
  stripe = @messages[id].stripe
  @messages.swap_remove(id)
  if stripe == -1 or @live_bytes(stripe) > 0 { return }
  if stripe == @open { @filled[stripe].fill(0) } else { @release(stripe) }
}

// Empties each thin stripe if that would tie up less space, on a copy with nothing beyond repair.
pub fn Plain.consolidate(
  edit self,
  below_percent: Int,
  max_stripes: Int?,
  passed_over: [Int] = [],
) -> List<Int> {
  var emptied = List<Int>()
  thin = @filled.keys()
    .filter(stripe => stripe != @open and 100 * @live_bytes(stripe) < below_percent * @capacity())
    .sorted_by(stripe => (@live_bytes(stripe), stripe))

  for stripe in thin {
    if emptied.size == max_stripes { break }
    if passed_over.has(stripe) { continue }
    var trial = Plain { ..self, beyond_repair: [] }
    trial.empty(stripe)
    if trial.tied_up_bytes() < @tied_up_bytes() {
      @empty(stripe)
      emptied.push(stripe)
    }
  }

  emptied
}

fn Plain.empty(edit self, stripe: Int) {
  leaving = @messages.entry_list().filter(entry => entry.value.stripe == stripe)
  for entry in leaving.sorted_by(entry => (entry.value.column, entry.value.offset)) {
    @put(entry.key, entry.value.bytes)
  }

  @release(stripe)
}

// What each column of a stripe should hold, ending with P and Q.
pub fn Plain.columns(self, stripe: Int) -> List<List<u8>> {
  zeros = List.filled(@column_size, u8(0))
  var columns = List.filled(@data_columns, zeros), p = copy zeros, q = copy zeros
  for _, kept in @messages {
    if kept.stripe != stripe { continue }
    for i, byte in kept.bytes { columns[kept.column][kept.offset + i] = byte }
  }

  for column in reverse columns {
    for i, byte in column {
      p[i] ^= byte
      q[i] = doubled(q[i]) ^ byte
    }
  }

  columns + [p, q]
}

// Where each unbroken stretch of messages in a column starts and ends.
pub fn Plain.runs(self, stripe: Int, column: Int) -> List<(Int, Int)> {
  var runs = List<(Int, Int)>()
  residents = @messages.values().filter(kept => kept.stripe == stripe and kept.column == column)
  for kept in residents.sorted_by(kept => kept.offset) {
    if runs.last()?.1 != kept.offset { runs.push((kept.offset, kept.offset)) }
    runs[runs.size - 1].1 += kept.bytes.size
  }

  runs
}

// How many bytes from start up to end in a stripe's data columns belong to messages.
pub fn Plain.live_bytes_between(self, stripe: Int, start: Int, end: Int) -> Int {
  @messages.values().filter(kept => kept.stripe == stripe).sum(kept => {
    max(0, min(end, kept.offset + kept.bytes.size) - max(start, kept.offset))
  })
}

pub fn Plain.live_bytes(self, stripe: Int) -> Int { @live_bytes_between(stripe, 0, @column_size) }
pub fn Plain.capacity(self) -> Int { @data_columns * @column_size }

pub fn Plain.free_bytes(self) -> Int {
  if @open == -1 { 0 } else { @capacity() - @filled[@open].sum() }
}

fn Plain.tied_up_bytes(self) -> Int { @filled.size * @capacity() - @free_bytes() }

fn Plain.release(edit self, stripe: Int) {
  @filled.swap_remove(stripe)
  @released.push(stripe)
  @forget_changes(stripe)
}

pub fn Plain.fail_drive(edit self, drive: Int) {
  @missing.add(drive)
  @unplugged.swap_remove(drive)
}

pub fn Plain.unplug(edit self, drive: Int) {
  if not @missing.has(drive) { @unplugged[drive] = [] }
  @missing.add(drive)
}

// Rebuilds a drive, or plugs it in.
pub fn Plain.restore(edit self, drive: Int) {
  @missing.swap_remove(drive)
  @unplugged.swap_remove(drive)
}

pub fn Plain.drive_count(self) -> Int { @data_columns + 2 }

pub fn Plain.column_on(self, stripe: Int, drive: Int) -> Int {
  (drive - stripe).floor_mod(@drive_count())
}

pub fn Plain.has_parity_on(self, stripe: Int, drive: Int) -> Bool {
  @column_on(stripe, drive) >= @data_columns
}

pub fn Plain.is_missing(self, stripe: Int, column: Int) -> Bool {
  @missing.has((stripe + column) % @drive_count())
}

pub fn Plain.missing_parities(self, stripe: Int) -> Int {
  [@data_columns, @data_columns + 1].count(column => @is_missing(stripe, column))
}

// A byte is lost if its drive is missing, and at least two other missing columns hold parity, or a
// live message's byte, at the same offset.
pub fn Plain.has_lost_byte_between(self, kept: Kept, start: Int, end: Int) -> Bool {
  if start == end or not @is_missing(kept.stripe, kept.column) { return false }
  var others = List.filled(@column_size, @missing_parities(kept.stripe))
  for _, other in @messages {
    if other.stripe != kept.stripe or other.column == kept.column { continue }
    if not @is_missing(other.stripe, other.column) { continue }
    for i in 0..other.bytes.size { others[other.offset + i] += 1 }
  }

  others[kept.offset + start..kept.offset + end].any(count => count >= 2)
}

pub fn Plain.has_lost_byte(self, kept: Kept) -> Bool {
  @has_lost_byte_between(kept, 0, kept.bytes.size)
}

// The changes to an unplugged drive's column of a stripe.
pub fn Plain.missed(self, drive: Int, stripe: Int) -> List<Change> {
  @unplugged[drive].filter(change => {
    change.kept.stripe == stripe
      and (@has_parity_on(stripe, drive) or change.kept.column == @column_on(stripe, drive))
  })
}

// An unplugged drive needs each message whose put it missed, and each that its parity covers at the
// offsets of a drop that it missed.
pub fn Plain.needed_by(self, drive: Int) -> List<Kept> {
  @messages.filter_map((id, kept) => {
    is_needed = @missed(drive, kept.stripe).any(change => match change.kind {
      :put => change.id == id
      :delete => false
      :drop => @has_parity_on(kept.stripe, drive) and kept.is_beside(change.kept)
    })

    if is_needed { copy kept } else { none }
  })
}

pub fn Plain.stripes_keeping_out(self, drive: Int) -> List<Int> {
  if not @unplugged.has(drive) { return [] }
  @needed_by(drive).filter(kept => @has_lost_byte(kept)).map(kept => kept.stripe)
}

// A drive may be refused only if it missed a drop, or the put of a message that's now lost.
pub fn Plain.may_refuse(self, drive: Int) -> Bool {
  @unplugged[drive].any(change => match change.kind {
    :put => @messages.has(change.id) and @has_lost_byte(change.kept)
    :delete => false
    :drop => true
  })
}

fn Plain.record(edit self, kind: Kind, id: Int) {
  kept = @messages[id]
  for _, edit changes in @unplugged { changes.push(Change { kind, id, kept }) }
}

fn Plain.forget_changes(edit self, stripe: Int) {
  for _, edit changes in @unplugged { changes.retain(change => change.kept.stripe != stripe) }
}

fn doubled(byte: u8) -> u8 {
  u8(if byte < 128 { 2 * Int(byte) } else { (2 * Int(byte)) ^ 0x11d })
}
