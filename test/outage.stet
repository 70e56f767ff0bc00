// Unplugs three drives under a large store and plugs them back in: first with nothing changed, and
// then after puts and deletes. Its argument, if any, is the number of messages.
import random
import stripes { MessageId, Store }

// A message is a stretch of one pool of random bytes, so it can be checked without keeping a copy.
data Sent { id: MessageId, start: Size, size: Size }

fn main() -> u8 {
  count = match Env.args() {
    [] => 100_000
    [a] if a.to_int() is some(n) and n >= 10_000 => n
    else => {
      Log.line("usage: outage [COUNT], where COUNT is at least 10,000")
      return 2
    }
  }

  var store = Store.new(), rng = random.new(1), sent = List<Sent>()
  pool = rng.bytes(2 * Int(store.layout.column_size))
  for _ in 0..count { sent.push(send(edit store, pool, edit rng)) }

  traffic = store.traffic
  for drive in 0..3 { store.unplug_drive(drive) }
  if store.lost_messages().is_empty() { panic("three missing drives lost nothing") }
  plug_in_three(edit store, "with nothing missed")
  if store.traffic != traffic { panic("plugging in caused traffic") }
  read_all_without_two(copy store, sent, pool)

  // One message in a hundred is put with two drives out, and about as many deleted with three.
  rng.shuffle(edit sent)
  for drive in 0..2 { store.unplug_drive(drive) }
  for _ in 0..count / 100 { sent.push(send(edit store, pool, edit rng)) }
  store.unplug_drive(2)
  lost = Set.of(store.lost_messages())
  for message in sent[..count / 100] {
    if not lost.has(message.id) { _ = store.delete(message.id) }
  }

  sent.retain(message => store.size_of(message.id) is not none)
  plug_in_three(edit store, "after puts and deletes")
  repair = store.traffic.repair
  if repair.bytes_read + repair.bytes_written > store.space().live_bytes / 20 {
    panic("catching up took too much traffic")
  }

  if store.scrub().corrected.sum() != 0 { panic("a drive was left out of date") }
  read_all_without_two(store, sent, pool)
  0
}

// These average about 3 KB, and a few are fifty times that.
fn send(edit store: Store, pool: [u8], edit rng: random.Rng) -> Sent {
  size = (1800.0 * rng.normal().exp()).to_int_clamped(1, store.layout.column_size)
  start = rng.below(store.layout.column_size)
  Sent { id: store.put(pool[start..start + size]), start, size }
}

fn plug_in_three(edit store: Store, phase: Str) {
  (start, before) = (Clock.monotonic(), store.traffic.repair)
  for drive in reverse 0..3 { store.plug_in_drive(drive) }
  seconds = (Clock.monotonic() - start).float_seconds()
  fetched = store.traffic.repair.bytes_read - before.bytes_read
  written = store.traffic.repair.bytes_written - before.bytes_written
  Console.print("plug in {phase}: {seconds.to_fixed(3)} s, {fetched} read, {written} written")
  if not store.lost_messages().is_empty() { panic("a message is still lost") }
}

fn read_all_without_two(take store: Store, sent: [Sent], pool: [u8]) {
  store.fail_drive(4)
  store.fail_drive(7)
  for message in sent {
    if store.get(message.id) != pool[message.start..message.start + message.size] {
      panic("a message read back wrong")
    }
  }
}
