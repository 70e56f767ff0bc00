// Fails a drive while two others are unplugged under a large store: first after deletes, and then
// after puts. Its argument, if any, is the number of messages.
import random
import stripes { MessageId, Store }

// A message is a stretch of one pool of random bytes, so it can be checked without keeping a copy.
data Sent { id: MessageId, stripe: Size, start: Size, size: Size }

fn main() -> u8 {
  count = match Env.args() {
    [] => 100_000
    [a] if a.to_int() is some(n) and n >= 10_000 => n
    else => {
      Log.line("usage: failure_in_outage [COUNT], where COUNT is at least 10,000")
      return 2
    }
  }

  var store = Store.new(), rng = random.new(1), sent = List<Sent>()
  pool = rng.bytes(100_000)
  for _ in 0..count {
    sent.push(send(edit store, pool, rng.between(1500, 4500), edit rng))
  }

  rng.shuffle(edit sent)
  for drive in 0..2 { store.unplug_drive(drive) }
  fail_after_deletes(copy store, sent, pool)

  var changed = Set<Size>()
  for _ in 0..count / 100 {
    message = send(edit store, pool, 3000, edit rng)
    changed.add(message.stripe)
    sent.push(message)
  }

  store.fail_drive(2)
  start = Clock.monotonic()
  given_up = Set.of(recover(edit store))
  Console.print("gave up {given_up.size} messages in {Clock.monotonic() - start}")
  if sent.any(message => given_up.has(message.id) and not changed.has(message.stripe)) {
    panic("mail was given up in a stripe that took no put")
  }

  read_all_without_two(store, sent.filter(message => not given_up.has(message.id)), pool)
  0
}

fn send(edit store: Store, pool: [u8], size: Size, edit rng: random.Rng) -> Sent {
  start = rng.below(pool.size - size)
  id = store.put(pool[start..start + size])
  Sent { id, stripe: store.locate(id)?.stripe else panic("it isn't empty"), start, size }
}

fn fail_after_deletes(take store: Store, sent: [Sent], pool: [u8]) {
  for message in sent[..sent.size / 100] { _ = store.delete(message.id) }
  store.fail_drive(2)
  for drive in 0..2 { store.plug_in_drive(drive) }
  if not recover(edit store).is_empty() { panic("a delete cost another message") }
  read_all_without_two(store, sent[sent.size / 100..], pool)
}

// These are README.md's steps after a failure. Returns the messages that they give up.
fn recover(edit store: Store) -> List<MessageId> {
  var given_up = List<MessageId>()
  loop {
    waiting = store.unplugged_drives()
    for drive in waiting {
      store.plug_in_drive(drive) catch _ {}
    }

    if store.unplugged_drives() != waiting { continue }
    corrected = store.scrub().corrected.sum()
    refused = waiting.first() else break
    if corrected == 0 { given_up.append(store.drop_lost_for(refused)) }
  }

  given_up.append(store.drop_lost())
  for drive in store.missing_drives() { store.rebuild_drive(drive) }
  given_up
}

fn read_all_without_two(take store: Store, sent: [Sent], pool: [u8]) {
  store.fail_drive(4)
  store.fail_drive(7)
  for message in sent {
    if store.get(message.id) != pool[message.start..message.start + message.size] {
      panic("a message read back wrong")
    }
  }
}
