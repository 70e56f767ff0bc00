// Fails one drive of a large store and damages another, then rebuilds, scrubs and checks every
// byte. Its argument, if any, is the number of messages.
import random
import stripes { Store }
import ./support/mail { Sent, delete_all, new_pool, read_all, send_many }
import ./support/script { message_count, timed }

const failed_drive = 2
const damaged_drive = 5

fn main() -> u8 {
  count = message_count("silent_damage") else return 2
  var store = Store.new(), rng = random.new(1)
  column_size = Int(store.layout.column_size)
  pool = new_pool(store.layout, edit rng)
  largest = Sent { id: store.put(pool[..column_size]), start: 0, size: store.layout.column_size }
  middle = column_size / 2 - 50
  if store.get_range(largest.id, middle, middle + 100) != pool[middle..middle + 100] {
    panic("a range read back wrong")
  }

  if store.traffic.gets.bytes_read > 8292 { panic("a part read fetched too much") }

  var sent = send_many(edit store, pool, count, edit rng)
  stripe_count = store.space().stripes
  rng.shuffle(edit sent)
  delete_all(edit store, sent.split_off(count / 2))
  sent.push(largest)
  undamaged = copy store
  store.fail_drive(failed_drive)
  for _ in 0..count / 10 {
    stripe = rng.below(stripe_count)
    column = (damaged_drive - stripe).floor_mod(store.layout.drive_count())
    store.damage(stripe, column, rng.below(column_size), u8(rng.between(1, 255)))
  }

  timed("rebuild a drive", () => store.rebuild_drive(failed_drive))
  timed("get every message", () => read_all(edit store, sent, pool))
  done = timed("scrub", () => store.scrub())
  Console.print("  {done.corrected} bytes were corrected, of {store.traffic.scrubs.bytes_read}")
  if not done.lost.is_empty() { panic("a message was lost") }
  if done.corrected.sum() != done.corrected[damaged_drive] { panic("the damage had spread") }
  for stripe in 0..stripe_count {
    for column in 0..store.layout.drive_count() {
      if store.peek(stripe, column) != undamaged.peek(stripe, column) { panic("damage is left") }
    }
  }

  again = timed("scrub with no damage", () => store.scrub())
  if again.corrected.sum() != 0 { panic("a second scrub corrected something") }
  0
}
