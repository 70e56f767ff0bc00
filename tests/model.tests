// Runs the same steps on the store and on the plain version, and compares them after each.
import random
import stripes {
  ColumnSize, DriveMissing, Layout, MessageId, Percent, Space, Store, TooLarge, TooManyMissing,
}
import ./plain { Plain }
import ./plain_traffic { Meter, fetched_range }

type Width = Int where 1 <= it <= 5
type Height = u32 where 1 <= it <= 40
type Narrow = Int where 1 <= it <= 3
type Tall = u32 where 1024 <= it <= 3200

// A step's number picks a size, a live message or a drive.
type Step =
  | put(u16)
  | delete(u8)
  | get(u8, u16, u16)
  | fail_drive(u8)
  | unplug(u8)
  | plug_in(u8)
  | drop_lost
  | drop_lost_for(u8)
  | rebuild(u8)
  | consolidate(Percent, u8?)

type Pair { store: Store, plain: Plain, meter: Meter = Meter {}, rng: random.Rng = random.new(1) }

fn Pair.new(width: Width, height: ColumnSize) -> Pair {
  Pair {
    store: Store.new(Layout { data_columns: width, column_size: height }),
    plain: Plain { data_columns: width, column_size: height },
  }
}

test "any steps leave the store like the plain version" (
  width: Width,
  height: Height,
  steps: List<Step>,
) {
  var pair = Pair.new(width, height)
  for step in steps { pair.take_step(step) }
  expect_survival(pair)
}

// Generated lists are short, and soon lose three drives. This builds up stripes and thins them out.
test "a long run leaves the store like the plain version" (
  width: Width,
  height: Height,
  seed: u32,
) {
  set_time_limit(120s)
  run_long(Pair.new(width, height), seed, 160, [256])
}

// A column's index has a block for each 1,024 bytes. Here some blocks hold many messages, and some
// messages cover several blocks.
test "the store matches the plain version with columns of several blocks" (
  width: Narrow,
  height: Tall,
  seed: u32,
) {
  set_time_limit(120s)
  run_long(Pair.new(width, height), seed, 80, [40, 400, 400, 1100, 3200])
}

// A message is checked in chunks of 4 KiB, and here some have several.
test "the store matches the plain version with messages of several chunks" (seed: u32) {
  set_time_limit(120s)
  run_long(Pair.new(2, 9000), seed, 30, [400, 9000, 9000])
}

// The other runs soon rebuild a drive. This one waits until the end.
test "the store matches the plain version while two drives stay missing" (height: Tall, seed: u32) {
  set_time_limit(120s)
  var pair = Pair.new(3, height), rng = random.new(seed)
  for turn in 0..60 {
    pick = u8(rng.below(256))
    pair.take_step(match turn % 4 {
      0 if pair.plain.missing.size < 2 => :fail_drive(pick)
      0 => :delete(pick)
      1 => :get(pick, u16(rng.below(65_536)), u16(rng.below(65_536)))
      else => :put(u16(rng.below(1100)))
    })
  }

  for drive in pair.plain.missing.keys() { pair.take_step(:rebuild(u8(drive))) }
  expect_survival(pair)
}

// Deleting about half of the messages leaves holes, so that some survive a third failure.
test "the store matches the plain version through three or more failures" (
  width: Width,
  height: Height,
  seed: u32,
) {
  set_time_limit(120s)
  var pair = Pair.new(width, height), rng = random.new(seed)
  for _ in 0..3 { pair.run_through_failures(edit rng) }
  expect_survival(pair)
}

test "columns of several blocks match the plain version through three or more failures" (
  height: Tall,
  seed: u32,
) {
  set_time_limit(120s)
  var pair = Pair.new(3, height), rng = random.new(seed)
  pair.run_through_failures(edit rng)
  expect_survival(pair)
}

// No drive fails here, so whatever is done meanwhile, all can come back, the last one out first.
test "the store matches the plain version as drives are unplugged and plugged back in" (
  width: Width,
  height: Height,
  seed: u32,
) {
  set_time_limit(120s)
  var pair = Pair.new(width, height), rng = random.new(seed), pulled = List<u8>()
  for turn in 0..120 {
    pick = u8(rng.below(256))
    drive = u8(rng.below(width + 2))
    pair.take_step(match rng.below(12) {
      0 | 1 if not pulled.has(drive) => {
        pulled.push(drive)
        :unplug(drive)
      }
      2 | 3 => :plug_in(pulled.last() else drive)
      4 => :plug_in(drive)
      5 if pick < 64 => :drop_lost
      5 if pick < 128 => :drop_lost_for(drive)
      5 => :consolidate(100, none)
      else => if rng.below(100) < if turn % 60 < 35 { 80 } else { 30 } {
        :put(u16(pick))
      } else {
        :delete(pick)
      }
    })

    pulled.retain(other => pair.plain.missing.has(other))
  }

  for drive in reverse pulled { pair.take_step(:plug_in(drive)) }
  expect pair.store.missing_drives().is_empty()
  expect_survival(pair)
}

test "failures during an outage cost mail only where a drive missed a put or a drop" (
  width: Width,
  height: Height,
  seed: u32,
) {
  set_time_limit(120s)
  var pair = Pair.new(width, height), rng = random.new(seed)
  pair.run_through_outage(edit rng)
  var drives = pair.plain.unplugged.keys()
  rng.shuffle(edit drives)

  // The steps after a failure give up mail only in stripes where a drive missed a put or a drop.
  spared = pair.plain.messages.keys().filter(id => {
    stripe = pair.plain.messages[id].stripe
    drives.all(drive => pair.plain.missed(drive, stripe).all(change => change.kind is :delete))
  })

  pair.recover(drives)
  expect spared.all(id => pair.plain.messages.has(id))
  expect_survival(pair)
}

// These are README.md's steps after a failure, without the scrub.
fn Pair.recover(edit self, take waiting: List<Int>) {
  while waiting.first() is some(first) {
    for drive in waiting { @take_step(:plug_in(u8(drive))) }
    if @plain.unplugged.size == waiting.size { @take_step(:drop_lost_for(u8(first))) }
    waiting.retain(drive => @plain.unplugged.has(drive))
  }

  @take_step(:drop_lost)
  for drive in @plain.missing.keys() { @take_step(:rebuild(u8(drive))) }
  expect @store.missing_drives().is_empty()
}

// Up to three drives are unplugged, and then up to two fail, with a few changes after each.
fn Pair.run_through_outage(edit self, edit rng: random.Rng) {
  for _ in 0..30 { @take_step(:put(u16(rng.below(256)))) }
  unplugged = rng.between(1, 3)
  for turn in 0..unplugged + rng.between(1, 2) {
    drive = u8(rng.below(256))
    @take_step(if turn < unplugged { :unplug(drive) } else { :fail_drive(drive) })
    for _ in 0..rng.below(8) {
      pick = u8(rng.below(256))
      @take_step(match rng.below(16) {
        0 => :drop_lost
        1 => :drop_lost_for(pick)
        2..=8 => :put(u16(pick))
        else => :delete(pick)
      })
    }
  }
}

fn Pair.run_through_failures(edit self, edit rng: random.Rng) {
  for _ in 0..16 {
    limit = if rng.below(4) == 0 { @plain.column_size } else { @plain.column_size / 4 + 1 }
    @take_step(:put(u16(rng.between(0, limit))))
  }

  for _ in 0..@plain.messages.size / 2 { @take_step(:delete(u8(rng.below(256)))) }
  while @plain.missing.size < 3 or rng.below(3) == 0 { @take_step(:fail_drive(u8(rng.below(256)))) }
  for id in @plain.messages.keys() { @get_whole(id) }
  for _ in 0..4 {
    @take_step(:get(u8(rng.below(256)), u16(rng.below(65_536)), u16(rng.below(65_536))))
    @take_step(if rng.below(2) == 0 { :delete(u8(rng.below(256))) } else { :put(1) })
  }

  @rebuild_all(edit rng)
  @take_step(:drop_lost)
  for id in @plain.messages.keys() { @get_whole(id) }
  @rebuild_all(edit rng)
  expect @store.missing_drives().is_empty()
}

fn Pair.rebuild_all(edit self, edit rng: random.Rng) {
  var drives = @plain.missing.keys()
  rng.shuffle(edit drives)
  for drive in drives {
    @take_step(:rebuild(u8(drive)))
    @take_step(:put(u16(rng.below(65_536))))
  }
}

// Each message's size is drawn from below one of the limits.
fn run_long(take pair: Pair, seed: u32, turns: Int, size_limits: [Int]) {
  var rng = random.new(seed)
  for turn in 0..turns {
    pick = u8(rng.below(256))
    size = u16(rng.below(size_limits[rng.below(size_limits.size)]))
    put_share = if turn % 80 < 45 { 80 } else { 15 }
    pair.take_step(match rng.below(12) {
      0 if pair.plain.missing.size < 2 => :fail_drive(pick)
      1 | 2 => :rebuild(u8(pair.plain.missing.keys().first() else 0))
      3 => :consolidate(rng.between(30, 100), if pick < 64 { pick % 3 } else { none })
      4 => :get(pick, u16(rng.below(65_536)), u16(rng.below(65_536)))
      else => if rng.below(100) < put_share { :put(size) } else { :delete(pick) }
    })
  }

  expect_survival(pair)
}

fn Pair.take_step(edit self, step: Step) {
  drive_count = @plain.drive_count()
  match step {
    :put(pick) => @put(Int(pick) % (@plain.column_size + 2))
    :delete(pick) => if @live_id(pick) is some(id) { @delete(id) }
    :get(pick, a, b) => if @live_id(pick) is some(id) {
      limit = @plain.messages[id].bytes.size + 1
      @get(id, min(a % limit, b % limit), max(a % limit, b % limit))
      @get_whole(id)
    }
    :fail_drive(pick) => {
      @store.fail_drive(pick % drive_count)
      @plain.fail_drive(pick % drive_count)
    }
    :unplug(pick) => {
      @store.unplug_drive(pick % drive_count)
      @plain.unplug(pick % drive_count)
    }
    :plug_in(pick) => @plug_in(pick % drive_count)
    :drop_lost => @expect_drop(@lost_ids(), @store.drop_lost())
    :drop_lost_for(pick) => @drop_lost_for(pick % drive_count)
    :rebuild(pick) => @rebuild(pick % drive_count)
    :consolidate(percent, limit) => @consolidate(percent, limit.map(n => Size(n)))
  }

  expect @store.unplugged_drives() == @plain.unplugged.keys().sorted()
  expect @store.missing_drives() == @plain.missing.keys().sorted()
  expect @store.lost_messages().map(id => Int(id)) == @lost_ids()
  expect @store.traffic == @meter.traffic
  expect_same_drives(self)
  expect_same_space(self)
}

fn Pair.live_id(self, pick: u8) -> Int? {
  ids = @plain.messages.keys()
  if ids.is_empty() { none } else { ids[pick % ids.size] }
}

fn Pair.put(edit self, size: Int) {
  message = @rng.bytes(size)
  if size > @plain.column_size {
    expect @store.put(message) fails TooLarge { .. }
  } else if @plain.missing.size > 2 {
    expect @store.put(message) fails TooManyMissing {}
  } else {
    id = Int(@store.put(message))
    expect not @plain.messages.has(id)
    @plain.put(id, message)
    @meter.put(@plain, @plain.messages[id])
  }
}

fn Pair.delete(edit self, id: Int) {
  kept = @plain.messages[id]
  if @plain.has_lost_byte(kept) {
    expect @store.delete(MessageId(id)) fails TooManyMissing {}
  } else {
    expect @store.delete(MessageId(id)) and @store.get(MessageId(id)) is none
    @meter.delete(@plain, kept)
    @plain.delete(id)
  }
}

fn Pair.get(edit self, id: Int, start: Int, end: Int) {
  kept = @plain.messages[id]
  if @plain.has_lost_byte_between(kept, start, end) {
    expect @store.get_range(MessageId(id), start, end) fails TooManyMissing {}
    return
  }

  before = @store.traffic.repair.bytes_read
  expect @store.get_range(MessageId(id), start, end) == kept.bytes[start..end]
  (from, to) = fetched_range(@plain, kept, start, end)
  @meter.get(@plain, kept, from, to)

  // A repair reads one parity column in place of each missing one, and otherwise only live bytes.
  fetched = @store.traffic.repair.bytes_read - before
  expect fetched <= (to - from) * @plain.data_columns
  expect fetched
    <= (to - from) + @plain.live_bytes_between(kept.stripe, kept.offset + from, kept.offset + to)
}

fn Pair.get_whole(edit self, id: Int) {
  kept = @plain.messages[id]
  if @plain.has_lost_byte(kept) {
    expect @store.get(MessageId(id)) fails TooManyMissing {}
  } else {
    expect @store.get(MessageId(id)) == kept.bytes
    @meter.get(@plain, kept, 0, kept.bytes.size)
  }
}

fn Pair.drop_lost_for(edit self, drive: Int) {
  stripes = @plain.stripes_keeping_out(drive)
  lost = @lost_ids().filter(id => stripes.has(@plain.messages[id].stripe))
  @expect_drop(lost, @store.drop_lost_for(drive))
  if @plain.unplugged.has(drive) {
    var trial = copy @store
    trial.plug_in_drive(drive)
  }
}

fn Pair.expect_drop(edit self, lost: [Int], dropped: [MessageId]) {
  expect dropped.map(id => Int(id)) == lost
  for id in dropped { expect @store.get(id) is none }
  @meter.drop(@plain, lost)
  @plain.drop(lost)
}

fn Pair.rebuild(edit self, drive: Int) {
  if @plain.missing.has(drive) and not @lost_ids().is_empty() {
    expect @store.rebuild_drive(drive) fails TooManyMissing {}
  } else {
    @store.rebuild_drive(drive)
    @meter.rebuild(@plain, drive)
    @plain.restore(drive)
  }
}

fn Pair.plug_in(edit self, drive: Int) {
  if not @plain.missing.has(drive) {
    @store.plug_in_drive(drive)
  } else if not @plain.unplugged.has(drive) {
    expect @store.plug_in_drive(drive) fails DriveMissing { drive }
  } else if not @plain.stripes_keeping_out(drive).is_empty() {
    expect @store.plug_in_drive(drive) fails TooManyMissing {}
    expect @plain.may_refuse(drive)
  } else {
    @store.plug_in_drive(drive)
    @meter.plug_in(@plain, drive)
    @plain.restore(drive)
  }
}

fn Pair.consolidate(edit self, percent: Percent, limit: Size?) {
  if not @plain.missing.is_empty() {
    expect @store.consolidate(percent, limit) fails DriveMissing { .. }
    return
  }

  before = @store.space()
  messages = @plain.messages.values()
  done = @store.consolidate(percent, limit)
  expect done.emptied == @plain.consolidate(percent, limit)
  moved = messages.filter(kept => kept.stripe >= 0 and done.emptied.has(kept.stripe))
  expect done.messages_moved == moved.size
  expect done.bytes_moved == moved.sum(kept => Int(kept.bytes.size))
  @meter.consolidate(done.bytes_moved)
  expect @store.space().stripes <= before.stripes
  if not done.emptied.is_empty() {
    expect @store.space().wasted_bytes() < before.wasted_bytes()
    expect_survival(self)
  }
}

fn Pair.lost_ids(self) -> List<Int> {
  @plain.messages.keys().filter(id => @plain.has_lost_byte(@plain.messages[id])).sorted()
}

fn expect_same_drives(pair: Pair) {
  for stripe in pair.plain.released { expect pair.store.peek(stripe, 0) is none }
  for stripe, _ in pair.plain.filled {
    for column, bytes in pair.plain.columns(stripe) {
      found = pair.store.peek(stripe, column)
      if pair.plain.is_missing(stripe, column) {
        expect found is none
      } else {
        expect found == bytes[..]
      }
    }
  }
}

fn expect_same_space(pair: Pair) {
  plain = pair.plain
  live_bytes = plain.messages.values().sum(kept => Int(kept.bytes.size))
  taken = plain.filled.values().sum(columns => columns.sum())
  expect pair.store.space() == Space {
    messages: plain.messages.size,
    stripes: plain.filled.size,
    live_bytes,
    deleted_bytes: taken - live_bytes,
    unfilled_bytes: plain.filled.size * plain.capacity() - taken - plain.free_bytes(),
    free_bytes: plain.free_bytes(),
    parity_bytes: plain.filled.size * 2 * plain.column_size,
  }
}

// Reads every message with each pair of drives missing that includes those that are missing now.
fn expect_survival(pair: Pair) {
  for second in 0..pair.plain.drive_count() {
    for first in 0..second {
      if not pair.plain.missing.all(drive => drive == first or drive == second) { continue }
      var store = copy pair.store
      store.fail_drive(first)
      store.fail_drive(second)
      for id, kept in pair.plain.messages { expect store.get(MessageId(id)) == kept.bytes }
    }
  }
}
