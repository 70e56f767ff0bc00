// Scrubs large stores with damage on every drive: first scattered, and then in each message. Its
// argument, if any, is the number of messages.
import random
import stripes { Layout, Location, Store }
import ./support/mail { read_all, refused, send }
import ./support/script { message_count, time_of }

data Byte { stripe: Int, column: Int, offset: Int }

// Which byte of each message is damaged. The inner end is nearer to the middle of the column.
type Pattern = first_byte | last_byte | inner_end | outer_end | either_end | any_byte

fn main() -> u8 {
  count = message_count("widespread_damage") else return 2
  var rng = random.new(1)
  pool = rng.bytes(100_000)
  scatter_and_scrub(count, pool)
  time_scrubs(count, pool, [:first_byte, :last_byte], [0])

  // A chain of corrections stays in its stripe, so a store with one full stripe shows the rest.
  time_scrubs(count / 10, pool, Pattern.all, [0, -1, 1])
  0
}

// The limit follows a healthy scrub's time, to allow for the machine and the build. These take
// up to 80 times as long, and a pass for each link of a chain would take about 10,000.
fn time_scrubs(count: Size, pool: [u8], patterns: [Pattern], partners: [Int]) {
  var store = Store.new(), rng = random.new(3)
  sent = List.filled_by(count, _ => send(edit store, pool, rng.between(165, 495), edit rng))
  limit = time_of(() => { _ = store.scrub() }) * 1000
  for pattern in patterns {
    bytes =
      sent.map(message => byte_to_damage(message.location(store), pattern, store.layout, edit rng))
    for partner in partners {
      var damaged = copy store
      damage(edit damaged, bytes, partner, edit rng)
      took = time_of(() => { _ = damaged.scrub() })
      lost = damaged.lost_messages()
      Console.print("{pattern.name}, partner {partner}: lost {lost.size}, in {took} of {limit}")
      if took > limit { panic("the scrub took too long") }
      if partner == 0 and lost.size * 100 > count { panic("too few were recovered") }

      // Just the messages that aren't lost can be read, so the scrub didn't stop short.
      if refused(edit damaged, sent, pool) != lost {
        panic("the lost messages aren't those that get refuses")
      }
    }
  }
}

// No two of the bad bytes are at the same offset of a stripe.
fn scatter_and_scrub(count: Int, pool: [u8]) {
  var store = Store.new(), rng = random.new(2), offsets = Set<(Int, Int)>()
  sent = List.filled_by(count, _ => send(edit store, pool, rng.between(1500, 4500), edit rng))
  stripe_count = store.space().stripes
  while offsets.size < count / 10 {
    offsets.add((rng.below(stripe_count), rng.below(store.layout.column_size)))
  }

  for (stripe, offset) in offsets {
    store.damage(stripe, rng.below(store.layout.drive_count()), offset, u8(rng.between(1, 255)))
  }

  done = store.scrub()
  Console.print("scattered: corrected {done.corrected.sum()} and lost {done.lost.size}")
  if done.corrected.sum() != offsets.size or not done.lost.is_empty() { panic("damage is left") }
  read_all(edit store, sent, pool)
}

// A partner of -1 or 1 damages a second column at each offset: that of the bad byte before or
// after. Then a message can only be corrected once its neighbor has been.
fn damage(edit store: Store, take bytes: List<Byte>, partner: Int, edit rng: random.Rng) {
  bytes.sort_by(byte => (byte.stripe, byte.offset))

  // A third bad column would end the chain.
  if partner != 0 { bytes.dedup_by(byte => (byte.stripe, byte.offset)) }
  for turn, byte in bytes {
    store.damage(byte.stripe, byte.column, byte.offset, u8(rng.between(1, 255)))
    if partner != 0 and bytes.get(turn + partner) is some(other) {
      store.damage(byte.stripe, other.column, byte.offset, u8(rng.between(1, 255)))
    }
  }
}

fn byte_to_damage(
  location: Location,
  pattern: Pattern,
  layout: Layout,
  edit rng: random.Rng,
) -> Byte {
  (first, last) = (location.offset, location.offset + location.size - 1)
  is_low = first < layout.column_size / 2
  offset = match pattern {
    :first_byte => first
    :last_byte => last
    :inner_end => if is_low { last } else { first }
    :outer_end => if is_low { first } else { last }
    :either_end => if rng.below(2) == 0 { first } else { last }
    :any_byte => rng.between(first, last)
  }

  Byte { stripe: location.stripe, column: location.column, offset }
}
