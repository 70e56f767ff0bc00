// Fails a drive while two others are unplugged under a large store: first after deletes, and then
// after puts. Its argument, if any, is the number of messages.
import random
import stripes { MessageId, Store }
import ./support/mail { Sent, delete_all, read_all_without, send }
import ./support/script { message_count, timed }

fn main() -> u8 {
  count = message_count("failure_in_outage") else return 2
  var store = Store.new(), rng = random.new(1), sent = List<Sent>()
  pool = rng.bytes(100_000)
  for _ in 0..count {
    sent.push(send(edit store, pool, rng.between(1500, 4500), edit rng))
  }

  rng.shuffle(edit sent)
  for drive in 0..2 { store.unplug_drive(drive) }
  fail_after_deletes(copy store, sent, pool)

  var changed = Set<Size>()
  for _ in 0..count / 100 {
    message = send(edit store, pool, 3000, edit rng)
    changed.add(message.location(store).stripe)
    sent.push(message)
  }

  spared = sent.filter(message => not changed.has(message.location(store).stripe))
  store.fail_drive(2)
  given_up = Set.of(timed("recover", () => recover(edit store)))
  Console.print("  {given_up.size} messages were given up")
  if spared.any(message => given_up.has(message.id)) {
    panic("mail was given up in a stripe that took no put")
  }

  read_all_without(store, [4, 7], sent.filter(message => not given_up.has(message.id)), pool)
  0
}

fn fail_after_deletes(take store: Store, sent: [Sent], pool: [u8]) {
  delete_all(edit store, sent[..sent.size / 100])
  store.fail_drive(2)
  for drive in 0..2 { store.plug_in_drive(drive) }
  if not recover(edit store).is_empty() { panic("a delete cost another message") }
  read_all_without(store, [4, 7], sent[sent.size / 100..], pool)
}

// These are README.md's steps after a failure. Returns the messages that they give up.
fn recover(edit store: Store) -> List<MessageId> {
  var given_up = List<MessageId>()
  loop {
    waiting = store.unplugged_drives()
    for drive in waiting {
      store.plug_in_drive(drive) catch _ {}
    }

    if store.unplugged_drives() != waiting { continue }
    corrected = store.scrub().corrected.sum()
    refused = waiting.first() else break
    if corrected == 0 { given_up.append(store.drop_lost_for(refused)) }
  }

  given_up.append(store.drop_lost())
  for drive in store.missing_drives() { store.rebuild_drive(drive) }
  given_up
}
