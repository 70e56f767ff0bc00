import random
import ./layout { Layout }
import ./parity { DataColumn }
import ./pool { Pool }
import ./stripe { MessageId }

// One stripe, with a message of 8 bytes in each of its three data columns.
fn full_pool() -> (Pool, List<List<u8>>) {
  var pool = Pool.new(Layout { data_columns: 3, column_size: 8 }), meter = Transfer {}
  var rng = random.new(1)
  messages = List.filled_by(3, _ => rng.bytes(8))
  for id, message in messages {
    _ = pool.add(MessageId(id), message, proof_only(message), edit meter)
  }

  (pool, messages)
}

fn corrected(pool: Pool, column: DataColumn, message: [u8]) -> List<u8>? {
  var meter = Transfer {}
  stripe = pool.stripes[0] else panic("stripe 0 is in use")
  place = Place { stripe: 0, column, span: Span { start: 0, end: 8 } }
  fetched = pool.drives.region(0, column) else [u8(0); 8][..]
  true_bytes(pool.drives, stripe, place, place.span, fetched, checksum.of(message), edit meter)
}

test "a chunk is worked out with its own column and any other missing or damaged" {
  var (pool, messages) = full_pool()
  own = each(0..3)
  other = (own + each(1..5)) % 5
  if each(true, false) { pool.fail_drive(own) } else { pool.damage(0, own, 3, 1) }
  if each(true, false) { pool.fail_drive(other) } else { pool.damage(0, other, each(3, 7), 1) }
  expect corrected(pool, own, messages[own]) == messages[own]
}

test "with two others damaged, a guess passes only until one shares the chunk's own bad offset" {
  var (pool, messages) = full_pool()
  pool.damage(0, 0, 0, 1)
  (first, second) = each((1, 2), (1, 3), (1, 4), (2, 3), (2, 4), (3, 4))
  pool.damage(0, first, 1, 1)
  pool.damage(0, second, 2, 1)
  expect corrected(pool, 0, messages[0]) == messages[0]
  pool.damage(0, first, 0, 1)
  expect corrected(pool, 0, messages[0]) is none
}

test "the same damage to P and Q is corrected as if it were damage to column 0" {
  var (pool, messages) = full_pool()
  for column in [1, 3, 4] { pool.damage(0, column, 5, 1) }
  expect corrected(pool, 1, messages[1]) == messages[1]
}
