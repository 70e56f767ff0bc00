// Fails one drive of a large store and damages another, then rebuilds, scrubs and checks every
// byte. Its argument, if any, is the number of messages.
import random
import stripes { MessageId, Store }

// A message is a stretch of one pool of random bytes, so it can be checked without keeping a copy.
data Sent { id: MessageId, start: Size, size: Size }

const failed_drive = 2
const damaged_drive = 5

fn main() -> u8 {
  count = match Env.args() {
    [] => 100_000
    [a] if a.to_int() is some(n) and n >= 10_000 => n
    else => {
      Log.line("usage: silent_damage [COUNT], where COUNT is at least 10,000")
      return 2
    }
  }

  var store = Store.new(), rng = random.new(1)
  column_size = Int(store.layout.column_size)
  pool = rng.bytes(2 * column_size)
  largest = Sent { id: store.put(pool[..column_size]), start: 0, size: column_size }
  middle = column_size / 2 - 50
  if store.get_range(largest.id, middle, middle + 100) != pool[middle..middle + 100] {
    panic("a range read back wrong")
  }

  if store.traffic.gets.bytes_read > 8292 { panic("a part read fetched too much") }

  var sent = List<Sent>()
  for _ in 0..count {
    // These average about 3 KB, and a few are fifty times that.
    size = (1800.0 * rng.normal().exp()).to_int_clamped(1, column_size)
    start = rng.below(column_size)
    sent.push(Sent { id: store.put(pool[start..start + size]), start, size })
  }

  stripe_count = store.space().stripes
  rng.shuffle(edit sent)
  for message in sent.split_off(count / 2) {
    if not store.delete(message.id) { panic("a live message wasn't found") }
  }

  sent.push(largest)
  undamaged = copy store
  store.fail_drive(failed_drive)
  for _ in 0..count / 10 {
    stripe = rng.below(stripe_count)
    column = (damaged_drive - stripe).floor_mod(store.layout.drive_count())
    store.damage(stripe, column, rng.below(column_size), u8(rng.between(1, 255)))
  }

  timed("rebuild a drive", () => store.rebuild_drive(failed_drive))
  timed("get every message", () => read_all(edit store, sent, pool))
  done = timed("scrub", () => store.scrub())
  Console.print("  {done.corrected} bytes were corrected, of {store.traffic.scrubs.bytes_read}")
  if not done.lost.is_empty() { panic("a message was lost") }
  if done.corrected.sum() != done.corrected[damaged_drive] { panic("the damage had spread") }
  for stripe in 0..stripe_count {
    for column in 0..store.layout.drive_count() {
      if store.peek(stripe, column) != undamaged.peek(stripe, column) { panic("damage is left") }
    }
  }

  again = timed("scrub with no damage", () => store.scrub())
  if again.corrected.sum() != 0 { panic("a second scrub corrected something") }
  0
}

fn read_all(edit store: Store, sent: [Sent], pool: [u8]) {
  for message in sent {
    if store.get(message.id) != pool[message.start..message.start + message.size] {
      panic("a message read back wrong")
    }
  }
}

fn timed<T, E>(phase: Str, work: fn() -> T fails E) -> T fails E {
  start = Clock.monotonic()
  done = work()
  Console.print("{phase}: {(Clock.monotonic() - start).float_seconds().to_fixed(3)} s")
  done
}
