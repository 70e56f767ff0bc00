// Unplugs three drives under a large store and plugs them back in: first with nothing changed, and
// then after puts and deletes. Its argument, if any, is the number of messages.
import random
import stripes { Store }
import ./support/mail { delete_all, new_pool, read_all_without, send_many }
import ./support/script { message_count, timed }

fn main() -> u8 {
  count = message_count("outage") else return 2
  var store = Store.new(), rng = random.new(1)
  pool = new_pool(store.layout, edit rng)
  var sent = send_many(edit store, pool, count, edit rng)

  traffic = store.traffic
  for drive in 0..3 { store.unplug_drive(drive) }
  if store.lost_messages().is_empty() { panic("three missing drives lost nothing") }
  plug_in_three(edit store, "with nothing missed")
  if store.traffic != traffic { panic("plugging in caused traffic") }
  read_all_without(copy store, [4, 7], sent, pool)

  // One message in a hundred is put with two drives out, and about as many deleted with three.
  rng.shuffle(edit sent)
  for drive in 0..2 { store.unplug_drive(drive) }
  sent.append(send_many(edit store, pool, count / 100, edit rng))
  store.unplug_drive(2)
  lost = Set.of(store.lost_messages())
  delete_all(edit store, sent[..count / 100].filter(message => not lost.has(message.id)))
  sent.retain(message => store.size_of(message.id) is not none)
  plug_in_three(edit store, "after puts and deletes")
  repair = store.traffic.repair
  if repair.bytes_read + repair.bytes_written > store.space().live_bytes / 20 {
    panic("catching up took too much traffic")
  }

  if store.scrub().corrected.sum() != 0 { panic("a drive was left out of date") }
  read_all_without(store, [4, 7], sent, pool)
  0
}

fn plug_in_three(edit store: Store, phase: Str) {
  before = store.traffic.repair
  timed("plug in {phase}", () => {
    for drive in reverse 0..3 { store.plug_in_drive(drive) }
  })

  fetched = store.traffic.repair.bytes_read - before.bytes_read
  written = store.traffic.repair.bytes_written - before.bytes_written
  Console.print("  {fetched} bytes were read, and {written} written")
  if not store.lost_messages().is_empty() { panic("a message is still lost") }
}
