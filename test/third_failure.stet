// Fails three drives under a large store, drops what's lost, rebuilds them, and checks every other
// message. Its argument, if any, is the number of messages.
import random
import stripes { MessageId, Store }

// A message is a stretch of one pool of random bytes, so it can be checked without keeping a copy.
data Sent { id: MessageId, start: Size, size: Size }

fn main() -> u8 {
  count = match Env.args() {
    [] => 100_000
    [a] if a.to_int() is some(n) and n >= 10_000 => n
    else => {
      Log.line("usage: third_failure [COUNT], where COUNT is at least 10,000")
      return 2
    }
  }

  var store = Store.new(), rng = random.new(1), sent = List<Sent>()
  pool = rng.bytes(2 * Int(store.layout.column_size))
  for _ in 0..count {
    // These average about 3 KB, and a few are fifty times that.
    size = (1800.0 * rng.normal().exp()).to_int_clamped(1, store.layout.column_size)
    start = rng.below(store.layout.column_size)
    sent.push(Sent { id: store.put(pool[start..start + size]), start, size })
  }

  rng.shuffle(edit sent)
  for message in sent.split_off(count / 2) {
    if not store.delete(message.id) { panic("a live message wasn't found") }
  }

  for drive in [1, 2, 6] { store.fail_drive(drive) }
  lost = timed("list the lost messages", () => store.lost_messages())
  Console.print("  {lost.size} of {sent.size} are lost")
  if lost.is_empty() or refused(edit store, sent, pool) != lost {
    panic("the lost messages aren't those that get refuses")
  }

  if timed("drop them", () => store.drop_lost()) != lost { panic("the wrong ones were dropped") }
  if lost.any(id => store.size_of(id) is not none) { panic("a dropped message is still there") }
  dropped = Set.of(lost)
  sent.retain(message => not dropped.has(message.id))
  read_all(edit store, sent, pool)

  timed("rebuild three drives", () => {
    for drive in store.missing_drives() { store.rebuild_drive(drive) }
  })

  read_all(edit store, sent, pool)
  store.fail_drive(0)
  store.fail_drive(5)
  read_all(edit store, sent, pool)
  0
}

fn read_all(edit store: Store, sent: [Sent], pool: [u8]) {
  if not refused(edit store, sent, pool).is_empty() { panic("a message that was kept is lost") }
}

// Checks each message that can be read, and returns the ids of the others, lowest first.
fn refused(edit store: Store, sent: [Sent], pool: [u8]) -> List<MessageId> {
  var ids = List<MessageId>()
  for message in sent {
    found = store.get(message.id) catch _ {
      ids.push(message.id)
      continue
    }

    if found != pool[message.start..message.start + message.size] {
      panic("a message read back wrong")
    }
  }

  ids.sorted()
}

fn timed<T, E>(phase: Str, work: fn() -> T fails E) -> T fails E {
  start = Clock.monotonic()
  done = work()
  Console.print("{phase}: {(Clock.monotonic() - start).float_seconds().to_fixed(3)} s")
  done
}
