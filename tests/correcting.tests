// Gets and deletes of damaged messages.
import random
import stripes { BeyondRepair, Layout, MessageId, Scrub, Store, TooManyMissing, Transfer }
import ./helpers {
  damage_tails, expect_same_columns, fail_drives, four_messages, ruin_message_3, text_of,
}

test "a read returns the true bytes, and corrects the drive" {
  var store = four_messages()
  store.damage(0, 1, 5, 1)
  expect text_of(edit store, 2) == "abcd"
  expect store.traffic.repair == Transfer {}

  expect store.get_range(3, 0, 2)?.utf8_lossy() == "ef"
  expect store.traffic.gets == Transfer { bytes_read: 4 + 6 }
  expect store.traffic.repair == Transfer { bytes_read: 3 * 6, bytes_written: 6 }
  expect store.peek(0, 1)?.utf8_lossy() == "abcdefghij"
}

test "a delete folds the true bytes out of the parity" {
  var store = four_messages(), undamaged = four_messages()
  store.damage(0, 0, 2, 1)
  expect store.delete(1) and undamaged.delete(1)
  expect_same_columns(store, undamaged)
  expect store.traffic.deletes == undamaged.traffic.deletes

  fail_drives(edit store, [1, 2])
  expect text_of(edit store, 2) == "abcd" and text_of(edit store, 3) == "efghij"
  expect text_of(edit store, 4) == "WXYZ"
}

test "a message that's worked out for a missing drive is checked" {
  var store = four_messages()
  store.fail_drive(0)
  store.damage(0, each(1..5), each(0..10), 1)
  expect text_of(edit store, 1) == "0123456789"
}

test "damage outside a message's range doesn't count against it" {
  var store = four_messages()
  for column in 0..5 { store.damage(0, column, 3, 1) }
  store.damage(0, 1, 5, 1)
  store.damage(0, each(0, 2, 3, 4), 6, 1)
  expect text_of(edit store, 3) == "efghij"
}

test "bytes that pass the checksum are returned, even past the limit" {
  var store = four_messages()
  damage_tails(edit store, [1, 3, 4])
  expect text_of(edit store, 3) == "efghij"
  expect store.traffic.repair == Transfer { bytes_read: 18, bytes_written: 6 }
  expect store.lost_messages().is_empty()
  expect store.scrub() == Scrub { corrected: [0, 0, 0, 6, 6], lost: [] }
  expect_same_columns(store, four_messages())
}

test "a message that's beyond repair is refused, and the traffic is still counted" {
  var store = four_messages()
  ruin_message_3(edit store)
  damaged = copy store
  expect store.get(3) fails BeyondRepair { id: 3 }
  expect store.traffic.gets == Transfer { bytes_read: 6 }

  // That's its range of P, Q and column 0.
  expect store.traffic.repair == Transfer { bytes_read: 3 * 6 }

  expect store.get_range(3, 0, 1) fails BeyondRepair { id: 3 }
  expect store.delete(3) fails BeyondRepair { id: 3 }
  expect store.traffic.deletes == Transfer { bytes_read: 6 }
  expect_same_columns(store, damaged)
  expect text_of(edit store, 1) == "0123456789" and text_of(edit store, 2) == "abcd"
  expect text_of(edit store, 4) == "WXYZ"
}

test "a part read fetches only the chunks that it touches" {
  var store = Store.new(), rng = random.new(1)
  _ = store.put("first")
  message = rng.bytes(256 * 1024 - 5)
  id = store.put(message)
  (start, end, fetched) =
    each((131_022, 131_122, 8192), (4096, 8192, 4096), (262_100, 262_139, 4091), (7, 7, 0))
  store.damage(0, 0, 5 + 20_000, 1)
  expect store.get_range(id, start, end) == message[start..end]
  expect store.traffic.gets == Transfer { bytes_read: fetched }
  expect store.traffic.repair == Transfer {}
}

test "a part of a lost message is checked, unless its chunk has a lost byte" {
  var store = Store.new(Layout { data_columns: 3, column_size: 9000 }), rng = random.new(1)
  message = rng.bytes(9000)
  for bytes in [message[..], rng.bytes(8999), rng.bytes(10)] { _ = store.put(bytes) }
  store.damage(0, 1, 20, 1)
  store.damage(0, 1, 5000, 1)
  fail_drives(edit store, [0, 2, 4])
  expect store.get_range(1, 9, 11) fails TooManyMissing {}
  expect store.get_range(1, 30, 4096) == message[30..4096]
  expect store.get_range(1, 20, 21) == [message[20] ^ 1]
  expect store.get_range(1, 30, 4097) fails BeyondRepair { id: 1 }
}

test "the widest stripe recovers from damage to two of its data columns" {
  var store = Store.new(Layout { data_columns: 255, column_size: 2 }), rng = random.new(1)
  messages = List.filled_by(255, _ => rng.bytes(2))
  ids = messages.map(message => store.put(message))
  store.damage(0, each(0, 254), 0, 1)
  store.damage(0, each(1, 253), 0, 0x80)
  for i, id in ids { expect store.get(id) == messages[i] }
}

test "bad bytes in three columns are recovered if each is at an offset of its own" {
  var store = four_messages(), undamaged = four_messages()
  for column in 0..3 { store.damage(0, column, column, 1) }
  id = MessageId(each(1..=4))
  match each(0..3) {
    0 => expect store.get(id) == undamaged.get(id)
    1 => expect store.delete(id) and undamaged.delete(id)
    else => expect store.scrub() == Scrub { corrected: [1, 1, 1, 0, 0], lost: [] }
  }

  expect store.scrub().lost.is_empty()
  expect_same_columns(store, undamaged)
}
