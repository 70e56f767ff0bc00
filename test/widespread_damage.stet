// Damages every message of a large store, and times the scrub. Its argument, if any, is the number
// of messages.
import random
import stripes { Location, MessageId, Store }

// A message is a stretch of one pool of random bytes, so it can be checked without keeping a copy.
data Sent { id: MessageId, start: Size, location: Location }

// Where each message is damaged, and how many in a thousand a scrub has to recover.
table Pattern | recovered: Int {
  first_byte  | 866
  last_byte   | 770
}

fn main() -> u8 {
  count = match Env.args() {
    [] => 100_000
    [a] if a.to_int() is some(n) and n >= 10_000 => n
    else => {
      Log.line("usage: widespread_damage [COUNT], where COUNT is at least 10,000")
      return 2
    }
  }

  var store = Store.new(), rng = random.new(1)
  pool = rng.bytes(100_000)
  sent = List.filled_by(count, _ => send(edit store, pool, rng.between(165, 495), edit rng))
  for pattern in Pattern.all {
    var damaged = copy store
    for message in sent { damage(edit damaged, message.location, pattern, edit rng) }
    start = Clock.monotonic()
    lost = Set.of(damaged.scrub().lost)
    took = Clock.monotonic() - start
    Console.print("{pattern.name}: recovered {count - lost.size} in {took}")
    if took > 100us * count { panic("the scrub took too long") }
    if (count - lost.size) * 1000 < count * pattern.recovered { panic("too few were recovered") }
    read_all(damaged, sent, lost, pool)
  }

  0
}

fn send(edit store: Store, pool: [u8], size: Size, edit rng: random.Rng) -> Sent {
  start = rng.below(pool.size - size)
  id = store.put(pool[start..start + size])
  Sent { id, start, location: store.locate(id) else panic("it isn't empty") }
}

fn damage(edit store: Store, location: Location, pattern: Pattern, edit rng: random.Rng) {
  Location { stripe, column, offset, size, .. } = location
  at = match pattern {
    :first_byte => offset
    :last_byte => offset + size - 1
  }

  store.damage(stripe, column, at, u8(rng.between(1, 255)))
}

// Just the messages that aren't lost can be read, so the scrub didn't stop short.
fn read_all(take store: Store, sent: [Sent], lost: Set<MessageId>, pool: [u8]) {
  for message in sent {
    found = store.get(message.id) catch _ { none }
    if lost.has(message.id) {
      if found is not none { panic("a message that could be recovered was listed") }
    } else if found != pool[message.start..message.start + message.location.size] {
      panic("a message read back wrong")
    }
  }
}
