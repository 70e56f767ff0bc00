// The messages that the scripts in test/ send, and the checks that they come back.
import random
import stripes { Layout, Location, MessageId, Store }

// A message is a stretch of one pool of random bytes, so it can be checked without keeping a copy.
pub data Sent { id: MessageId, start: u32, size: u32 }

pub fn Sent.bytes(self, pool: [u8]) -> [u8] { pool[@start..@start + @size] }

pub fn Sent.location(self, store: Store) -> Location {
  store.locate(@id) else panic("a live message wasn't found")
}

// Returns enough bytes to draw a layout's largest messages from.
pub fn new_pool(layout: Layout, edit rng: random.Rng) -> List<u8> {
  rng.bytes(2 * Int(layout.column_size))
}

// Most sizes are near the typical one, and a few are a hundred times that. The default averages
// about 3 KB.
pub fn draw_size(layout: Layout, edit rng: random.Rng, typical: Size = 1800) -> Size {
  (F64(typical) * rng.normal().exp()).to_int_clamped(1, layout.column_size)
}

// Returns a message that has no id yet.
pub fn draft(pool: [u8], size: Size, edit rng: random.Rng) -> Sent {
  Sent { id: 0, start: u32(rng.below(pool.size - size)), size: u32(size) }
}

pub fn send(edit store: Store, pool: [u8], size: Size, edit rng: random.Rng) -> Sent {
  message = draft(pool, size, edit rng)
  Sent { ..message, id: store.put(message.bytes(pool)) }
}

// Sends messages that average about 3 KB.
pub fn send_many(edit store: Store, pool: [u8], count: Size, edit rng: random.Rng) -> List<Sent> {
  List.filled_by(count, _ => send(edit store, pool, draw_size(store.layout, edit rng), edit rng))
}

pub fn delete_all(edit store: Store, sent: [Sent]) {
  for message in sent {
    if not store.delete(message.id) { panic("a live message wasn't found") }
  }
}

// Checks each message that can be read, and returns the ids of the others, lowest first.
pub fn refused(edit store: Store, sent: [Sent], pool: [u8]) -> List<MessageId> {
  var ids = List<MessageId>()
  for message in sent {
    found = store.get(message.id) catch _ {
      ids.push(message.id)
      continue
    }

    if found != message.bytes(pool) { panic("a message read back wrong") }
  }

  ids.sorted()
}

pub fn read_all(edit store: Store, sent: [Sent], pool: [u8]) {
  if not refused(edit store, sent, pool).is_empty() { panic("a message that was kept is lost") }
}

pub fn read_all_without(take store: Store, drives: [Int], sent: [Sent], pool: [u8]) {
  for drive in drives { store.fail_drive(drive) }
  read_all(edit store, sent, pool)
}
