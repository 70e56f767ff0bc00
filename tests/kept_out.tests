// Giving up just the mail that keeps an unplugged drive out.
import stripes { BeyondRepair, NoSuchDrive, Store, TooManyMissing }
import ./helpers {
  expect_same_columns, expect_survival, fail_drives, four_messages, four_texts, ruin_message_3,
  text_of,
}

// Drive 0 has stripe 1's Q, and misses message 6, which goes to drive 2.
fn with_a_missed_put() -> Store {
  var store = four_messages()
  expect store.put("ABCDEFGHIJ") == 5
  store.unplug_drive(0)
  expect store.put("new") == 6
  store
}

test "only the lost messages of the stripes that keep a drive out are given up" {
  var store = with_a_missed_put()
  fail_drives(edit store, [2, 4])
  expect store.lost_messages() == [1, 4, 6]
  expect store.plug_in_drive(0) fails TooManyMissing {}
  before = copy store
  expect store.drop_lost_for(2).is_empty() and store.drop_lost_for(3).is_empty()
  expect store.traffic == before.traffic

  expect store.drop_lost_for(0) == [6]
  expect store.lost_messages() == [1, 4] and store.get(6) is none
  expect_same_columns(store, before)
  store.plug_in_drive(0)
  expect store.lost_messages().is_empty()
  for drive in [2, 4] { store.rebuild_drive(drive) }
  expect_survival(store, four_texts + [(5, "ABCDEFGHIJ")])
}

test "nothing is given up for a drive that could be plugged in, or doesn't exist" {
  var store = with_a_missed_put()
  fail_drives(edit store, [1, 4])
  traffic = store.traffic
  expect store.drop_lost_for(0).is_empty()
  for drive in [-1, 5] {
    expect store.drop_lost_for(drive) fails NoSuchDrive { drive }
  }

  expect store.lost_messages() == [1, 2, 3, 5] and store.traffic == traffic
}

// With Q missing, this leaves message 6 beyond repair. Doing it again puts that right.
fn ruin_message_6(edit store: Store) {
  store.damage(1, 1, 0, 1)
  store.damage(1, 3, 0, 2)
}

test "a message that's beyond repair in another stripe stays, and stays listed" {
  var store = with_a_missed_put()
  ruin_message_3(edit store)
  ruin_message_6(edit store)
  expect store.get(3) fails BeyondRepair { id: 3 }
  expect store.drop_lost_for(0).is_empty()
  expect store.plug_in_drive(0) fails BeyondRepair { id: 6 }
  expect store.drop_lost_for(0) == [6] and store.lost_messages() == [3]
  store.plug_in_drive(0)
}

test "a listed message that can now be read doesn't keep a drive out" {
  var store = with_a_missed_put()
  ruin_message_6(edit store)
  expect store.plug_in_drive(0) fails BeyondRepair { id: 6 }
  ruin_message_6(edit store)
  expect store.drop_lost_for(0).is_empty() and store.lost_messages() == [6]
  store.plug_in_drive(0)
  expect text_of(edit store, 6) == "new"
}

test "one refusal finds every damaged stripe that keeps a drive out" {
  var store = with_a_missed_put()
  expect store.put("ten bytes!") == 7 and store.locate(store.put("and again!"))?.stripe == 2
  ruin_message_6(edit store)
  store.damage(2, 0, 0, 1)
  store.damage(2, 4, 0, 2)
  expect store.plug_in_drive(0) fails BeyondRepair { id: 6 }
  expect store.drop_lost_for(0) == [6, 8]
  store.plug_in_drive(0)
}

test "a drive that missed a drop is kept out until the lost message beside that is given up" {
  var store = four_messages()
  store.unplug_drive(3)
  fail_drives(edit store, [2, 4])
  expect store.drop_lost() == [4]
  store.fail_drive(0)
  expect store.plug_in_drive(3) fails TooManyMissing {}
  expect store.drop_lost_for(3) == [1]

  store.plug_in_drive(3)
  expect store.peek(0, 3)?.utf8_lossy() == "abcdefghij" and store.lost_messages().is_empty()
  expect text_of(edit store, 2) == "abcd" and text_of(edit store, 3) == "efghij"
}
