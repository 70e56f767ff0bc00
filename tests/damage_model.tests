// Takes a store through steps that include damage. The plain version never sees any, so it says
// what every byte should be, and so which messages are safe. Past the limit, the store may recover
// a message or not, and the plain version follows what it says is lost.
import random
import stripes { BeyondRepair, ColumnSize, Layout, MessageId, Store, TooManyMissing }
import ./plain { Kept, Plain }

type Width = Int where 1 <= it <= 4
type Height = u32 where 2 <= it <= 16

// A stripe, a column and an offset.
type Byte = (Int, Int, Int)

// A call's number is a message's id, a drive or a stripe.
type Call =
  | put
  | get(Int)
  | delete(Int)
  | drop_lost
  | drop_lost_for(Int)
  | rebuild(Int)
  | consolidate
  | scrub(Int)

// How often each kind of harm is done, compared with the others.
data Harms { failures: Int, unpluggings: Int, damage: Int }

const without_outages = Harms { failures: 1, unpluggings: 0, damage: 5 }
const with_outages = Harms { failures: 2, unpluggings: 5, damage: 5 }

// `promised` has the messages that have been safe at some point since the last damage or failure.
// `ruined` has those that were found beyond repair, and that no call can have recovered since.
type Trial {
  store: Store,
  plain: Plain,
  rng: random.Rng,
  promised: Set<Int> = Set(),
  ruined: Set<Int> = Set(),
  damaged_when_unplugged: Map<Int, Set<Byte>> = Map(),
}

test "damage is never served and never spreads, and can all be got rid of" (
  width: Width,
  height: Height,
  seed: u32,
) {
  set_time_limit(120s)
  run(Trial.new(width, height, seed), without_outages, rounds: 3, steps: 25)
}

test "damage to messages of several chunks is never served and never spreads" (seed: u32) {
  set_time_limit(120s)
  run(Trial.new(2, 8300, seed), without_outages, rounds: 1, steps: 8)
}

test "damage in an outage never spreads, and a drive's return never costs a message" (
  width: Width,
  height: Height,
  seed: u32,
) {
  set_time_limit(120s)
  run(Trial.new(width, height, seed), with_outages, rounds: 2, steps: 40)
}

test "damage to messages of several chunks is never served or spread in an outage" (seed: u32) {
  set_time_limit(120s)
  run(Trial.new(2, 8300, seed), with_outages, rounds: 1, steps: 8)
}

test "the return of many damaged drives costs no message" (seed: u32) {
  set_time_limit(120s)
  for round in 0..10 {
    var trial = Trial.with_holes_and_damage(u32.wrap(Int(seed) + round))
    while trial.plain.missing.size < 4 { trial.widen_outage() }
    trial.recover()
  }
}

test "a message that's beyond repair stays listed through any calls in an outage" (seed: u32) {
  set_time_limit(120s)
  var trial = Trial.with_holes_and_damage(seed)
  _ = trial.scrub(none)
  while trial.plain.missing.size < 4 {
    trial.widen_outage()
    trial.make_a_call()
  }

  trial.recover()
}

test "one bad byte at each of any offsets costs no message" (
  width: Width,
  height: Height,
  seed: u32,
) {
  set_time_limit(120s)
  run_scattered(width, height, seed, 16)
}

test "one bad byte at each of any offsets costs no message of several chunks" (seed: u32) {
  set_time_limit(120s)
  run_scattered(2, 8300, seed, 3)
}

fn run_scattered(width: Width, height: ColumnSize, seed: u32, steps: Int) {
  var trial = Trial.new(width, height, seed), rng = random.new(seed)
  for _ in 0..steps { trial.put() }
  for stripe in trial.plain.filled.keys() {
    for offset in Set.of(List.filled_by(rng.below(40), _ => rng.below(height))) {
      trial.store.damage(stripe, rng.below(width + 2), offset, u8(rng.between(1, 255)))
    }
  }

  for _ in 0..steps { trial.make_a_call() }
  expect trial.lost().is_empty()
  trial.recover()
}

fn run(take trial: Trial, harms: Harms, rounds: Int, steps: Int) {
  for _ in 0..rounds {
    for _ in 0..steps / 2 { trial.put() }
    for _ in 0..steps {
      if trial.rng.below(3) == 0 { trial.do_harm(harms) } else { trial.make_a_call() }
      if trial.rng.choice(trial.store.unplugged_drives()) is some(drive)
          and trial.rng.below(6) == 0 {
        trial.plug_in(drive)
      }
    }

    trial.recover()
  }
}

fn Trial.new(width: Width, height: ColumnSize, seed: u32) -> Trial {
  Trial {
    store: Store.new(Layout { data_columns: width, column_size: height }),
    plain: Plain { data_columns: width, column_size: height },
    rng: random.new(seed),
  }
}

// Holes leave messages that have to be worked out in pieces, with three or more drives missing.
fn Trial.with_holes_and_damage(seed: u32) -> Trial {
  var trial = Trial.new(4, 16, seed)
  for _ in 0..20 { trial.put() }
  for id in trial.plain.messages.keys() {
    if trial.rng.below(3) == 0 { trial.delete(id) }
  }

  for _ in 0..8 { trial.damage() }
  trial
}

// Unplugs a drive, which may be missing already, and sometimes gives it a put to miss.
fn Trial.widen_outage(edit self) {
  @unplug(@rng.below(@plain.drive_count()))
  if @rng.below(4) == 0 { @put() }
}

fn Trial.do_harm(edit self, harms: Harms) {
  @promised.clear()
  drive = @rng.below(@plain.drive_count())
  roll = @rng.below(harms.failures + harms.unpluggings + harms.damage)
  if roll < harms.failures {
    @store.fail_drive(drive)
    @plain.fail_drive(drive)
  } else if roll < harms.failures + harms.unpluggings {
    @unplug(drive)
  } else {
    @damage()
  }
}

fn Trial.unplug(edit self, drive: Int) {
  @promised.clear()
  if not @plain.missing.has(drive) { @damaged_when_unplugged[drive] = @damaged() }
  @store.unplug_drive(drive)
  @plain.unplug(drive)
}

// Masks of 1 at neighboring offsets often cancel out, or pass for damage to another column.
fn Trial.damage(edit self) {
  drive_count = @plain.drive_count()
  stripe = @rng.choice(@plain.filled.keys()) else return
  near = @rng.below(@plain.column_size)
  for _ in 0..@rng.between(1, 5) {
    column = @rng.below(drive_count)
    offset = (near + @rng.below(2) * @rng.below(5000)) % @plain.column_size
    mask = if @rng.below(4) == 0 { u8(@rng.below(256)) } else { 1 }
    if not @plain.is_missing(stripe, column) { @store.damage(stripe, column, offset, mask) }
  }
}

fn Trial.choose_call(edit self) -> Call {
  live = @rng.choice(@plain.messages.keys())
  unplugged = @rng.choice(@store.unplugged_drives())
  match @rng.below(10) {
    0 | 1 if live is some(id) => :delete(id)
    2 | 3 if live is some(id) => :get(id)
    4 if unplugged is some(drive) and @rng.below(2) == 0 => :drop_lost_for(drive)
    4 => :drop_lost
    5 => :rebuild(@rng.choice(@plain.missing.keys()) else 0)
    6 => :consolidate
    7 => :scrub(@rng.below(3))
    else => :put
  }
}

fn Trial.make_a_call(edit self) {
  damaged = @damaged()
  for id, kept in @plain.messages {
    if @is_safe(kept, damaged) { @promised.add(id) }
  }

  listed = @lost()
  call = @choose_call()
  match call {
    :put => @put()
    :get(id) => @get(id)
    :delete(id) => @delete(id)
    :drop_lost => @drop_lost()
    :drop_lost_for(drive) => _ = @drop_lost_for(drive)
    :rebuild(drive) => @rebuild(drive)
    :consolidate => @consolidate()
    :scrub(stripe) => _ = @scrub(stripe)
  }

  @follow_list(may_recover: call is :get(_))
  found = @lost().filter(lost => not listed.has(lost))
  expect not found.any(lost => @promised.has(lost))
  var reader = copy @store
  for promised in @promised {
    if @plain.messages.get(promised) is some(kept) {
      expect reader.get(MessageId(promised)) == kept.bytes
    }
  }

  // A drop that finds a message beyond repair can't know what parity to write beside it.
  for (stripe, column, offset) in @damaged() {
    expect damaged.has((stripe, column, offset))
      or (call is :drop_lost | :drop_lost_for(_)
        and not found.is_empty()
        and column >= @plain.data_columns)
  }
}

// A message that was found beyond repair stays listed until it's recovered or given up. Only a get
// or a scrub may recover one, and only if it can then be read.
fn Trial.follow_list(edit self, may_recover: Bool) {
  @ruined.retain(id => @plain.messages.has(id))
  if may_recover and not @ruined.is_empty() { @ruined = @ruined.difference(@readable()) }
  lost = @lost()
  expect @ruined.all(id => lost.has(id))
  @ruined.extend(lost.filter(id => not @plain.has_lost_byte(@plain.messages[id])))
}

// These are README.md's steps after a failure.
fn Trial.recover(edit self) {
  loop {
    waiting = @store.unplugged_drives()
    for drive in waiting { @plug_in(drive) }
    if @store.unplugged_drives() != waiting { continue }
    corrected = @scrub(none)
    refused = waiting.first() else break
    if corrected > 0 { continue }

    // A user may also give up on the drives that are still out, and rebuild them.
    if @rng.below(4) == 0 { break }
    expect not @drop_lost_for(refused).is_empty()
  }

  var again = copy @store
  expect again.scrub().corrected.sum() == 0 and again.lost_messages() == @store.lost_messages()
  @drop_lost()
  for drive in @plain.missing.keys() {
    @store.rebuild_drive(drive)
    @plain.restore(drive)
  }

  expect @damaged().is_empty() and @lost().is_empty()
}

fn Trial.put(edit self) {
  if @plain.missing.size > 2 { return }
  limit = if @rng.below(3) == 0 { @plain.column_size } else { @plain.column_size / 2 }
  message = @rng.bytes(@rng.between(1, limit))
  @plain.beyond_repair = @lost()
  @plain.put(Int(@store.put(message)), message)
}

fn Trial.get(edit self, id: Int) {
  kept = @plain.messages[id]
  start = @rng.below(2) * @rng.below(kept.bytes.size)
  end = kept.bytes.size - @rng.below(2) * @rng.below(kept.bytes.size - start)
  was_listed = @lost().has(id)
  found = @store.get_range(MessageId(id), start, end) catch e {
    match e {
      TooManyMissing(_) => expect @plain.has_lost_byte_between(kept, start, end)
      BeyondRepair(refusal) => expect refusal.id == MessageId(id) and not @promised.has(id)
      else => expect false
    }

    expect @lost().has(id)
    return
  }

  expect not @plain.has_lost_byte_between(kept, start, end)
  if @plain.has_lost_byte(kept) { return }
  expect found == kept.bytes[start..end]
  expect @lost().has(id) == (was_listed and end - start < kept.bytes.size)
  if @store.peek(kept.stripe, kept.column) is some(column) {
    expect column[kept.offset + start..kept.offset + end] == kept.bytes[start..end]
  }
}

fn Trial.delete(edit self, id: Int) {
  _ = @store.delete(MessageId(id)) catch e {
    expect (e is TooManyMissing(_)) == @plain.has_lost_byte(@plain.messages[id])
    expect @lost().has(id) and not @promised.has(id)
    return
  }

  @plain.delete(id)
}

fn Trial.drop_lost(edit self) {
  lost = @lost()
  expect @store.drop_lost().map(id => Int(id)) == lost
  @plain.drop(lost)
}

// It gives up all of a stripe's lost messages or none, and none for a drive that could be plugged
// in.
fn Trial.drop_lost_for(edit self, drive: Int) -> List<Int> {
  var other = copy @store
  other.plug_in_drive(drive) catch _ {}
  lost = @lost()
  dropped = @store.drop_lost_for(drive).map(id => Int(id))
  expect dropped.is_empty() or other.unplugged_drives().has(drive)
  stripes = dropped.map(id => @plain.messages[id].stripe)
  expect dropped == lost.filter(id => stripes.has(@plain.messages[id].stripe))
  @plain.drop(dropped)
  dropped
}

fn Trial.rebuild(edit self, drive: Int) {
  was_refusable = @plain.missing.has(drive) and not @lost().is_empty()
  @store.rebuild_drive(drive) catch e {
    expect (e is TooManyMissing(_)) == @plain.messages.any((_, kept) => @plain.has_lost_byte(kept))
    if e is BeyondRepair(refusal) { expect @store.lost_messages().first() == refusal.id }
    expect @store.missing_drives().has(drive)
    return
  }

  expect not was_refusable
  @plain.restore(drive)
}

// Whether or not it's refused, it costs no message, even one that's past the limit. The only new
// damage is what the drive had when it was unplugged.
fn Trial.plug_in(edit self, drive: Int) {
  (damaged, listed, readable) = (@damaged(), @lost(), @readable())
  @store.plug_in_drive(drive) catch e {
    match e {
      TooManyMissing(_) => expect @plain.messages.any((_, kept) => @plain.has_lost_byte(kept))
      BeyondRepair(refusal) =>
        expect @lost().has(Int(refusal.id)) and not readable.has(Int(refusal.id))
      else => expect false
    }

    expect @store.unplugged_drives().has(drive) and @readable() == readable
    expect @damaged() == damaged
    return
  }

  @plain.restore(drive)
  @follow_list(may_recover: false)
  expect @readable().has_all(readable) and @lost().all(id => listed.has(id))
  expect damaged.union(@damaged_when_unplugged[drive]).has_all(@damaged())
}

// Each is read from a copy of its own, so that no correction helps or hinders another.
fn Trial.readable(self) -> Set<Int> {
  var ids = Set<Int>()
  for id, kept in @plain.messages {
    var reader = copy @store
    found = reader.get(MessageId(id)) catch _ { continue }
    expect found == kept.bytes
    ids.add(id)
  }

  ids
}

fn Trial.consolidate(edit self) {
  if not @plain.missing.is_empty() { return }
  limit = @rng.between(1, 3)
  emptied = @store.consolidate(100, limit).emptied
  @plain.beyond_repair = @lost()
  expect emptied == @plain.consolidate(100, limit, @lost().map(id => @plain.messages[id].stripe))
}

// Returns how many bytes it corrected.
fn Trial.scrub(edit self, stripe: Int?) -> Int {
  (before, traffic) = (@damaged(), @store.traffic.scrubs)
  done = @store.scrub(stripe)
  @follow_list(may_recover: true)
  corrected = before.difference(@damaged())
  drive_count = @plain.drive_count()
  for drive, count in done.corrected {
    expect count == corrected.count(byte => (byte.0 + byte.1) % drive_count == drive)
  }

  scrubbed = @plain.filled.keys().filter(number => stripe is none or stripe == number)
  expect done.lost.map(id => Int(id))
    == @lost().filter(id => scrubbed.has(@plain.messages[id].stripe))
  expect @store.traffic.scrubs.bytes_written - traffic.bytes_written == corrected.size
  expect @store.traffic.scrubs.bytes_read - traffic.bytes_read
    == scrubbed.size * (drive_count - @plain.missing.size) * @plain.column_size

  // All that's left is at the offsets of messages that are lost.
  for (number, _, offset) in @damaged() {
    expect not scrubbed.has(number) or done.lost.any(id => {
      kept = @plain.messages[Int(id)]
      kept.stripe == number and 0 <= offset - kept.offset < kept.bytes.size
    })
  }

  corrected.size
}

// A message is safe if its own drive has its bytes undamaged, or if at most two columns of its
// stripe, counting its own, are missing or damaged within its byte range. With no drive missing,
// it's also safe if no offset in that range has more than one damaged column.
fn Trial.is_safe(self, kept: Kept, damaged: Set<Byte>) -> Bool {
  near = damaged.keys()
    .filter(byte => byte.0 == kept.stripe and 0 <= byte.2 - kept.offset < kept.bytes.size)
  bad = List.filled_by(@plain.drive_count(), column => {
    @plain.is_missing(kept.stripe, column) or near.any(byte => byte.1 == column)
  })

  is_scattered = @plain.missing.is_empty() and Set.of(near.map(byte => byte.2)).size == near.size
  not bad[kept.column] or bad.count(is_bad => is_bad) <= 2 or is_scattered
}

fn Trial.damaged(self) -> Set<Byte> {
  var damaged = Set<Byte>()
  for stripe, _ in @plain.filled {
    for column, right in @plain.columns(stripe) {
      stored = @store.peek(stripe, column)
      expect (stored is none) == @plain.is_missing(stripe, column)
      if stored is some(bytes) and bytes != right {
        for offset, byte in bytes {
          if byte != right[offset] { damaged.add((stripe, column, offset)) }
        }
      }
    }
  }

  damaged
}

fn Trial.lost(self) -> List<Int> { @store.lost_messages().map(id => Int(id)) }
