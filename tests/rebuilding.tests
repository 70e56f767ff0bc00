// Rebuilds of a store that's damaged.
import stripes { BeyondRepair, TooManyMissing, Transfer }
import ./helpers { damage_tails, expect_same_columns, fail_drives, four_messages, ruin_message_3 }

test "a data column is rebuilt from its messages' true bytes" {
  var store = four_messages()
  store.fail_drive(0)
  store.damage(0, each(1..5), 5, 1)
  store.rebuild_drive(0)
  expect store.peek(0, 0)?.utf8_lossy() == "0123456789"
}

test "a parity column is rebuilt from true bytes, and the messages that it used are corrected" {
  var store = four_messages()
  drive = each(3, 4)
  store.fail_drive(drive)
  store.damage(0, 1, 5, 1)
  store.rebuild_drive(drive)
  expect_same_columns(store, four_messages())
}

test "damage to empty space isn't copied into parity" {
  var store = four_messages()
  store.fail_drive(3)
  store.damage(0, 2, 7, 1)
  store.rebuild_drive(3)
  expect store.peek(0, 3) == four_messages().peek(0, 3)
}

test "a rebuild that finds a message beyond repair is refused, and its traffic is counted" {
  var store = four_messages()
  fail_drives(edit store, [0, 3])
  damage_tails(edit store, [1])
  expect store.rebuild_drive(0) fails BeyondRepair { id: 1 }
  expect store.missing_drives() == [0, 3] and store.lost_messages() == [1]
  expect store.traffic.repair == Transfer { bytes_read: 2 * (10 + 10 + 4) }
}

test "a rebuild is refused while a message is listed, even one that it doesn't need" {
  var store = four_messages()
  ruin_message_3(edit store)
  expect store.get(3) fails BeyondRepair { id: 3 }
  store.rebuild_drive(2)
  store.fail_drive(2)
  traffic = store.traffic
  expect store.rebuild_drive(2) fails BeyondRepair { id: 3 }
  expect store.traffic == traffic

  // Now missing drives alone would explain it.
  fail_drives(edit store, [3, 4])
  expect store.lost_messages() == [3, 4]
  expect store.rebuild_drive(2) fails TooManyMissing {}
  store.fail_drive(1)
  expect store.get(3) fails TooManyMissing {}
}
