// Takes millions of messages through every call, checks each byte that comes back, and prints how
// long each phase took. Its arguments, if any, are the number of messages and their typical size.
import random
import stripes { Store }
import ./support/mail {
  Sent, delete_all, draft, draw_size, new_pool, read_all, read_all_without, send,
}
import ./support/script { Parameter, numbers_given, time_of }

const parameters = [
  Parameter { name: "COUNT", usual: 2_000_000, least: 100 },
  Parameter { name: "TYPICAL_SIZE", usual: 200, least: 1 },
]

fn main() -> u8 {
  given = numbers_given("millions", parameters) else return 2
  (count, typical_size) = (given[0], given[1])
  var store = Store.new(), rng = random.new(1)
  pool = new_pool(store.layout, edit rng)
  var sent = List.filled_by(
    count,
    _ => draft(pool, draw_size(store.layout, edit rng, typical_size), edit rng),
  )

  print_rate("put", copy sent, () => {
    for edit message in sent { message.id = store.put(message.bytes(pool)) }
  })

  print_space(store)
  rng.shuffle(edit sent)
  print_rate("get", sent, () => read_all(edit store, sent, pool))

  store.fail_drive(3)
  store.fail_drive(7)
  on_missing = sent.filter(message => store.locate(message.id)?.drive is some(3 | 7))
  print_rate("get from a missing drive", on_missing, () => read_all(edit store, on_missing, pool))
  use_while_missing(edit store, edit sent, pool, edit rng)
  print_rate("rebuild two drives", on_missing, () => {
    store.rebuild_drive(3)
    store.rebuild_drive(7)
  })

  unwanted = sent.split_off(count / 3)
  print_rate("delete", unwanted, () => delete_all(edit store, unwanted))
  print_space(store)
  print_rate("consolidate", sent, () => { _ = store.consolidate() })
  print_space(store)

  // Only the stripe that was open can still be thin.
  space = store.space()
  if space.wasted_bytes() > space.live_bytes / 5 + store.layout.stripe_capacity() {
    panic("consolidation left too much waste")
  }

  if unwanted.any(message => store.size_of(message.id) is not none) { panic("a message came back") }
  read_all_without(store, [4, 9], sent, pool)
  0
}

// Replaces one message in twenty, and reads part of its neighbor in the list. Some are on the
// missing drives, so the rebuild has to give back bytes that were never written there.
fn use_while_missing(edit store: Store, edit sent: [Sent], pool: [u8], edit rng: random.Rng) {
  for i in 1..sent.size by 20 {
    delete_all(edit store, sent[i..=i])
    if store.get(sent[i].id) is not none { panic("a message came back") }
    sent[i] = send(edit store, pool, sent[i].size, edit rng)
    read_all(edit store, sent[i..=i], pool)

    neighbor = sent[i - 1]
    start = rng.below(neighbor.size)
    end = rng.between(start + 1, neighbor.size)
    found = store.get_range(neighbor.id, start, end) else panic("a live message wasn't found")
    if found != neighbor.bytes(pool)[start..end] { panic("a range read back wrong") }
  }
}

fn print_rate<E>(phase: Str, messages: [Sent], work: fn() fails E) fails E {
  seconds = time_of(work).float_seconds()
  each = (seconds * 1e9 / F64(messages.size)).to_fixed(0)
  rate = (F64(messages.sum(message => Int(message.size))) / seconds / 1e6).to_fixed(0)
  Console.print("{phase}: {seconds.to_fixed(2)} s, {each} ns a message, {rate} MB/s")
}

fn print_space(store: Store) {
  space = store.space()
  Console.print(
    "  {space.stripes} stripes, {space.live_bytes.with_commas()} bytes live, {space.wasted_bytes().with_commas()} wasted"
  )
}
