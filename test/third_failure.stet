// Fails three drives under a large store, drops what's lost, rebuilds them, and checks every other
// message. Its argument, if any, is the number of messages.
import random
import stripes { Store }
import ./support/mail { delete_all, new_pool, read_all, read_all_without, refused, send_many }
import ./support/script { message_count, timed }

fn main() -> u8 {
  count = message_count("third_failure") else return 2
  var store = Store.new(), rng = random.new(1)
  pool = new_pool(store.layout, edit rng)
  var sent = send_many(edit store, pool, count, edit rng)
  rng.shuffle(edit sent)
  delete_all(edit store, sent.split_off(count / 2))

  for drive in [1, 2, 6] { store.fail_drive(drive) }
  lost = timed("list the lost messages", () => store.lost_messages())
  Console.print("  {lost.size} of {sent.size} are lost")
  if lost.is_empty() or refused(edit store, sent, pool) != lost {
    panic("the lost messages aren't those that get refuses")
  }

  if timed("drop them", () => store.drop_lost()) != lost { panic("the wrong ones were dropped") }
  if lost.any(id => store.size_of(id) is not none) { panic("a dropped message is still there") }
  dropped = Set.of(lost)
  sent.retain(message => not dropped.has(message.id))
  read_all(edit store, sent, pool)

  timed("rebuild three drives", () => {
    for drive in store.missing_drives() { store.rebuild_drive(drive) }
  })

  read_all(edit store, sent, pool)
  read_all_without(store, [0, 5], sent, pool)
  0
}
