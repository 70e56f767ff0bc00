// Takes millions of messages through every call, checks each byte that comes back, and prints how
// long each phase took. Its arguments, if any, are the number of messages and their typical size.
import random
import stripes { MessageId, Store }

// A message is a stretch of one pool of random bytes, so it can be checked without keeping a copy.
data Sent { id: MessageId, start: u32, size: u32 }

fn main() -> u8 {
  (count, typical_size) = match Env.args() {
    [] => (2_000_000, 200)
    [a, b] if a.to_int() is some(n) and n >= 100 and b.to_int() is some(size) and size > 0 =>
      (n, size)
    else => {
      Log.line("usage: millions [COUNT TYPICAL_SIZE], where COUNT is at least 100")
      return 2
    }
  }

  var store = Store.new(), rng = random.new(1)
  pool = rng.bytes(2 * Int(store.layout.column_size))

  // Most messages are near the typical size, and a few are a hundred times that.
  var sent = List.filled_by(count, _ => {
    size = (F64(typical_size) * rng.normal().exp()).to_int_clamped(1, store.layout.column_size)
    Sent { id: 0, start: u32(rng.below(store.layout.column_size)), size: u32(size) }
  })

  timed("put", copy sent, () => {
    for edit message in sent { message.id = store.put(message.bytes(pool)) }
  })

  print_space(store)
  rng.shuffle(edit sent)
  timed("get", sent, () => read_all(edit store, sent, pool))

  store.fail_drive(3)
  store.fail_drive(7)
  on_missing = sent.filter(message => store.locate(message.id)?.drive is some(3 | 7))
  timed("get from a missing drive", on_missing, () => read_all(edit store, on_missing, pool))
  use_while_missing(edit store, edit sent, pool, edit rng)
  timed("rebuild two drives", on_missing, () => {
    store.rebuild_drive(3)
    store.rebuild_drive(7)
  })

  unwanted = sent.split_off(count / 3)
  timed("delete", unwanted, () => {
    for message in unwanted {
      if not store.delete(message.id) { panic("a live message wasn't found") }
    }
  })

  print_space(store)
  timed("consolidate", sent, () => { _ = store.consolidate() })
  print_space(store)

  // Only the stripe that was open can still be thin.
  space = store.space()
  if space.wasted_bytes() > space.live_bytes / 5 + store.layout.stripe_capacity() {
    panic("consolidation left too much waste")
  }

  store.fail_drive(4)
  store.fail_drive(9)
  read_all(edit store, sent, pool)
  if unwanted.any(message => store.size_of(message.id) is not none) { panic("a message came back") }
  0
}

fn Sent.bytes(self, pool: [u8]) -> [u8] { pool[@start..@start + @size] }

fn read_all(edit store: Store, sent: [Sent], pool: [u8]) {
  for message in sent {
    found = store.get(message.id) else panic("a live message wasn't found")
    if found != message.bytes(pool) { panic("a message read back wrong") }
  }
}

// Replaces one message in twenty, and reads part of its neighbor in the list. Some are on the
// missing drives, so the rebuild has to give back bytes that were never written there.
fn use_while_missing(edit store: Store, edit sent: [Sent], pool: [u8], edit rng: random.Rng) {
  for i in 1..sent.size by 20 {
    if not store.delete(sent[i].id) { panic("a live message wasn't found") }
    if store.get(sent[i].id) is not none { panic("a message came back") }
    sent[i].start = u32(rng.below(store.layout.column_size))
    sent[i].id = store.put(sent[i].bytes(pool))
    read_all(edit store, sent[i..=i], pool)

    neighbor = sent[i - 1]
    start = rng.below(neighbor.size)
    end = rng.between(start + 1, neighbor.size)
    found = store.get_range(neighbor.id, start, end) else panic("a live message wasn't found")
    if found != neighbor.bytes(pool)[start..end] { panic("a range read back wrong") }
  }
}

fn timed<E>(phase: Str, messages: [Sent], work: fn() fails E) fails E {
  start = Clock.monotonic()
  work()
  seconds = (Clock.monotonic() - start).float_seconds()
  each = (seconds * 1e9 / F64(messages.size)).to_fixed(0)
  rate = (F64(messages.sum(message => Int(message.size))) / seconds / 1e6).to_fixed(0)
  Console.print("{phase}: {seconds.to_fixed(2)} s, {each} ns a message, {rate} MB/s")
}

fn print_space(store: Store) {
  space = store.space()
  Console.print(
    "  {space.stripes} stripes, {space.live_bytes.with_commas()} bytes live, {space.wasted_bytes().with_commas()} wasted"
  )
}
