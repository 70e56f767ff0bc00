import random
import stripes { BeyondRepair, Layout, Scrub, Store, Traffic, Transfer }
import ./helpers {
  damage_tails, expect_same_columns, expect_survival, fail_drives, four_messages, ruin_message_3,
  small_store, unplug_drives,
}

test "a scrub corrects messages, empty space and parity" {
  var store = four_messages()
  undamaged = copy store
  for (column, offset) in [(1, 1), (2, 7), (3, 0), (4, 9)] { store.damage(0, column, offset, 1) }
  expect store.scrub() == Scrub { corrected: [0, 1, 1, 1, 1], lost: [] }
  expect_same_columns(store, undamaged)
  expect store.traffic.scrubs == Transfer { bytes_read: 50, bytes_written: 4 }

  expect store.scrub() == Scrub { corrected: [0, 0, 0, 0, 0], lost: [] }
  expect store.traffic
    == Traffic { ..undamaged.traffic, scrubs: Transfer { bytes_read: 100, bytes_written: 4 } }
}

test "a scrub, a drop and the rebuilds recover from two failures and damage" {
  var store = four_messages()
  fail_drives(edit store, [0, 3])
  damage_tails(edit store, [1])
  if each(true, false) { expect store.rebuild_drive(0) fails BeyondRepair { id: 1 } }
  expect store.missing_drives() == [0, 3]
  expect store.scrub() == Scrub { corrected: [0, 0, 0, 0, 0], lost: [1, 3] }
  expect store.traffic.scrubs == Transfer { bytes_read: 30 }
  expect store.drop_lost() == [1, 3]
  store.rebuild_drive(0)
  store.rebuild_drive(3)
  expect_survival(store, [(2, "abcd"), (4, "WXYZ")])
}

test "a scrub of one stripe counts by drive, and reports only that stripe's lost messages" {
  var store = four_messages()
  expect store.put("ten bytes!") == 5
  ruin_message_3(edit store)
  expect store.scrub(0).lost == [3]
  store.damage(0, 0, 0, 1)
  store.damage(1, 4, 0, 1)
  expect store.scrub(1) == Scrub { corrected: [1, 0, 0, 0, 0], lost: [] }
  expect store.lost_messages() == [3] and store.peek(0, 0)?.first() == '1'
}

test "a scrub does nothing for a stripe that isn't in use" {
  var store = small_store()
  ids = List.filled_by(4, _ => store.put("ten bytes!"))
  for id in ids[..3] { expect store.delete(id) }
  expect store.scrub(each(-1, 0, 2)) == Scrub { corrected: [0, 0, 0, 0, 0], lost: [] }
  expect store.traffic.scrubs == Transfer {}
}

test "a scrub takes a message that it recovers off the list" {
  var store = four_messages()
  ruin_message_3(edit store)
  expect store.get(3) fails BeyondRepair { id: 3 }
  damage_tails(edit store, [3])
  expect store.scrub() == Scrub { corrected: [0, 6, 0, 0, 6], lost: [] }
  expect store.lost_messages().is_empty()
}

test "a scrub leaves a message that's beyond repair listed while it also has a lost byte" {
  var store = four_messages()
  ruin_message_3(edit store)
  expect store.get(3) fails BeyondRepair { id: 3 }
  unplug_drives(edit store, [1, 3, 4])
  expect store.scrub().lost == [2, 3]
  for drive in [4, 3, 1] { store.plug_in_drive(drive) }
  expect store.lost_messages() == [3]
}

test "a scrub goes back to a message once its neighbors are corrected" {
  var store = four_messages()
  for (column, offset) in [(0, 9), (2, 0), (3, 9), (4, 6)] { store.damage(0, column, offset, 1) }
  expect store.get(1) fails BeyondRepair { id: 1 }

  // Parity can't be corrected under message 1, which has three other columns against it.
  expect store.scrub() == Scrub { corrected: [0, 0, 1, 0, 0], lost: [1] }
  store.damage(0, 4, 6, 1)
  store.damage(0, 2, 0, 1)
  expect store.scrub() == Scrub { corrected: [1, 0, 1, 1, 0], lost: [] }
  expect_same_columns(store, four_messages())
}

test "a scrub corrects the rest of a message, and its parity, when one chunk is beyond repair" {
  var store = Store.new(Layout { data_columns: 1, column_size: 9000 }), rng = random.new(1)
  id = store.put(rng.bytes(9000))
  for (column, offset) in [(0, 10), (1, 10), (2, 12)] { store.damage(0, column, offset, 1) }
  store.damage(0, 0, 5000, 1)
  store.damage(0, 2, 8500, 1)
  expect store.scrub() == Scrub { corrected: [1, 0, 1], lost: [id] }
}

test "a scrub reports the messages that have a lost byte, and keeps their parity" {
  var store = four_messages()
  fail_drives(edit store, [0, 1, 2])
  undamaged = copy store
  expect store.scrub() == Scrub { corrected: [0, 0, 0, 0, 0], lost: [1, 2, 4] }
  expect_same_columns(store, undamaged)
}
