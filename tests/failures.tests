import random
import stripes { Layout, MessageId, NoSuchDrive, Store, TooManyMissing, Transfer }
import ./helpers { small_store, text_of }

// Stripe 0 has each column on the drive of the same number:
//
//   0  aaabbbbccc
//   1  dddddeeeee
//   2  ffff
fn one_stripe() -> (Store, List<MessageId>) {
  var store = small_store()
  ids = ["aaa", "bbbb", "ccc", "ddddd", "eeeee", "ffff"].map(text => store.put(text))
  (store, ids)
}

test "every message reads back with any two drives missing" {
  var store = small_store(), rng = random.new(1)
  messages = List.filled_by(40, i => rng.bytes(i % 11))
  ids = messages.map(message => store.put(message))
  store.fail_drive(each(0..5))
  store.fail_drive(each(0..5))
  for i, id in ids { expect store.get(id) == messages[i] }
}

test "the widest stripe survives the failure of its outermost columns" {
  var store = Store.new(Layout { data_columns: 255, column_size: 2 }), rng = random.new(1)
  messages = List.filled_by(255, _ => rng.bytes(2))
  ids = messages.map(message => store.put(message))
  store.fail_drive(each(0, 254))
  store.fail_drive(each(1, 253, 255, 256))
  for i, id in ids { expect store.get(id) == messages[i] }
}

test "a repair fetches only the matching bytes of P and of live neighbors" {
  var (store, ids) = one_stripe()
  store.fail_drive(0)
  expect text_of(edit store, ids[1]) == "bbbb"
  expect store.traffic.repair == Transfer { bytes_read: 4 + 4 + 1 }
  expect store.traffic.gets == Transfer {}

  _ = store.delete(ids[3])
  expect store.get_range(ids[1], 1, 3)?.utf8_lossy() == "bb"

  // The whole message is worked out, since it's a single chunk.
  expect store.traffic.repair == Transfer { bytes_read: 9 + 4 + 2 + 1 }
}

test "puts and deletes go on with two drives missing" {
  var (store, ids) = one_stripe()
  store.fail_drive(each(0..5))
  store.fail_drive(each(0..5))
  expect store.delete(ids[1]) and store.delete(ids[5])
  added = ["gggggg", "hhhhhhhhhh"].map(text => store.put(text))
  expect (ids + added).filter_map(id => text_of(edit store, id))
    == ["aaa", "ccc", "ddddd", "eeeee", "gggggg", "hhhhhhhhhh"]
}

test "with three drives missing, what's lost is reported and the rest is served" {
  var (store, ids) = one_stripe()
  for drive in [0, 2, 4] { store.fail_drive(drive) }
  expect store.missing_drives() == [0, 2, 4]
  expect store.get(ids[0]) fails TooManyMissing {}
  expect store.delete(ids[0]) fails TooManyMissing {}
  expect store.size_of(ids[0]) == 3
  expect store.put("new") fails TooManyMissing {}
  expect text_of(edit store, ids[3]) == "ddddd"

  // Column 2 held nothing at this message's offsets, so P is enough.
  expect text_of(edit store, ids[2]) == "ccc"
}

test "with three drives missing, a message is pieced together from different drives" {
  var store = small_store()
  ids = ["ten bytes!", "aaaaa", "bbbbb", "ccccc", "ddddd"].map(text => store.put(text))
  expect store.delete(ids[1]) and store.delete(ids[4])
  for drive in 0..3 { store.fail_drive(drive) }

  // Column 2 matters to its first half, and column 1 to its second.
  expect text_of(edit store, ids[0]) == "ten bytes!"
  expect store.traffic.repair == Transfer { bytes_read: 10 + 10 }
  expect store.get_range(ids[0], 0, 5)?.utf8_lossy() == "ten b"
  expect store.get_range(ids[0], 5, 10)?.utf8_lossy() == "ytes!"
  expect store.delete(ids[0])
  expect ids.filter_map(id => text_of(edit store, id)) == ["bbbbb", "ccccc"]
}

test "only a drive that exists can fail or be rebuilt" {
  var store = small_store()
  drive = each(-1, 5)
  expect store.fail_drive(drive) fails NoSuchDrive { drive }
  expect store.rebuild_drive(drive) fails NoSuchDrive { drive }
}

test "rebuilt drives hold just what they would have if they'd never failed" {
  var store = small_store(), rng = random.new(1)
  ids = List.filled_by(40, i => store.put(rng.bytes(i % 11)))
  var healthy = copy store
  (first, second) = (each(0..5), each(0..5))
  store.fail_drive(first)
  store.fail_drive(second)

  // These empty some stripes, leave holes in others, and open new ones.
  for i, id in ids {
    if i < 12 or i % 3 == 0 { expect store.delete(id) and healthy.delete(id) }
  }

  for size in [9, 10, 8, 3] {
    message = rng.bytes(size)
    expect store.put(message) == healthy.put(message)
  }

  store.rebuild_drive(first)
  store.rebuild_drive(second)
  expect store.missing_drives().is_empty()
  for stripe in 0..12 {
    for column in 0..5 {
      expect store.peek(stripe, column) == healthy.peek(stripe, column)
    }
  }
}

test "a rebuild reads only what matches the drive's live messages" {
  var (store, ids) = one_stripe()
  _ = store.delete(ids[3])
  store.fail_drive(1)
  store.rebuild_drive(1)
  expect store.traffic.repair == Transfer { bytes_read: 5 + 5, bytes_written: 10 }
  expect store.peek(0, 1) == [0, 0, 0, 0, 0, 'e', 'e', 'e', 'e', 'e']

  store.rebuild_drive(1)
  expect store.traffic.repair == Transfer { bytes_read: 5 + 5, bytes_written: 10 }
}

test "a rebuild is refused while a message is lost" {
  var (store, _) = one_stripe()
  for drive in 0..3 { store.fail_drive(drive) }
  expect store.rebuild_drive(0) fails TooManyMissing {}
  expect store.missing_drives() == [0, 1, 2]
}
