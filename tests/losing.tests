import stripes { Layout, Location, MessageId, Space, Store, TooManyMissing, Traffic, Transfer }
import ./helpers { expect_survival, fail_drives, four_messages, small_store, text_of }

test "a lost message is listed, and only its lost bytes are refused" {
  var store = four_messages()
  fail_drives(edit store, [0, 1, 2])
  expect store.lost_messages() == [1, 2, 4]
  expect text_of(edit store, 3) == "efghij"
  expect store.get_range(1, 4, 10)?.utf8_lossy() == "456789"
  expect store.get_range(1, 2, 2) == []

  (traffic, space) = (store.traffic, store.space())
  expect store.get_range(1, 3, 10) fails TooManyMissing {}
  expect store.get(1) fails TooManyMissing {}
  expect store.delete(1) fails TooManyMissing {}
  expect store.rebuild_drive(0) fails TooManyMissing {}
  expect store.lost_messages() == [1, 2, 4]
  expect store.traffic == traffic and store.space() == space
}

test "a call that's refused for a message's last byte hasn't fetched the others" {
  var store = small_store()
  ids = ["0123456789", "aaaaaaaaa", "b", "ccccccccc", "d"].map(text => store.put(text))
  expect store.delete(ids[3])
  fail_drives(edit store, [0, 1, 2])
  expect store.lost_messages() == [ids[0], ids[2], ids[4]]

  traffic = store.traffic
  expect store.get(ids[0]) fails TooManyMissing {}
  expect store.delete(ids[0]) fails TooManyMissing {}
  expect store.traffic == traffic
  expect store.get_range(ids[0], 0, 9)?.utf8_lossy() == "012345678"
}

test "missing parity counts toward a loss, but is no loss itself" {
  expect lost_without([1, 2, 3]) == [2, 4]
  expect lost_without([2, 3, 4]) == [4]
  expect lost_without([0, 1]).is_empty()
}

fn lost_without(drives: [Int]) -> List<MessageId> {
  var store = four_messages()
  fail_drives(edit store, drives)
  store.lost_messages()
}

test "three drives are rebuilt if no offset has lost three bytes" {
  var store = small_store()
  for text in ["0123456789", "aaaaa", "bbbbb", "ccccc", "ddddd"] { _ = store.put(text) }
  expect store.delete(3) and store.delete(4)
  fail_drives(edit store, [0, 1, 2])
  expect store.lost_messages().is_empty()
  expect text_of(edit store, 1) == "0123456789"

  first = each(0..3)
  for turn in 0..3 { store.rebuild_drive((first + turn) % 3) }
  expect_survival(store, [(1, "0123456789"), (2, "aaaaa"), (5, "ddddd")])
}

test "an empty store takes puts again once only two drives are missing" {
  var store = Store.new()
  fail_drives(edit store, [0, 1, 2])
  expect store.put("new") fails TooManyMissing {}
  store.rebuild_drive(0)
  expect store.traffic == Traffic {}
  expect store.put("new") == 1
}

test "dropping keeps a message that shares offsets with a lost one's readable part" {
  var store = four_messages()
  fail_drives(edit store, [0, 1, 2])
  (traffic, place) = (store.traffic, store.locate(3))
  expect store.drop_lost() == [1, 2, 4]
  expect store.traffic
    == Traffic { ..traffic, repair: Transfer { bytes_read: 6 + 6, bytes_written: 10 + 10 } }

  expect store.lost_messages().is_empty() and store.missing_drives() == [0, 1, 2]
  expect store.get(1) is none and store.locate(1) is none and not store.delete(1)
  expect text_of(edit store, 3) == "efghij" and store.locate(3) == place
  expect store.peek(0, 3) == [0, 0, 0, 0, 'e', 'f', 'g', 'h', 'i', 'j']
  expect store.space() == Space {
    messages: 1,
    stripes: 1,
    live_bytes: 6,
    deleted_bytes: 18,
    free_bytes: 6,
    parity_bytes: 20,
  }

  store.rebuild_drive(0)
  expect store.put("new") == 5
  expect store.locate(5) == Location { stripe: 0, column: 2, drive: 2, offset: 4, size: 3 }
  store.rebuild_drive(1)
  store.rebuild_drive(2)
  expect_survival(store, [(3, "efghij"), (5, "new")])
}

test "dropping does nothing if no message is lost" {
  var store = four_messages()
  fail_drives(edit store, [0, 1])
  (traffic, space) = (store.traffic, store.space())
  expect store.drop_lost().is_empty()
  expect store.traffic == traffic and store.space() == space
}

test "a store carries on after all of its drives fail" {
  var store = four_messages()
  expect store.put("") == 5
  fail_drives(edit store, [0, 1, 2, 3, 4])
  expect store.drop_lost() == [1, 2, 3, 4]
  expect text_of(edit store, 5) == ""

  store.rebuild_drive(0)
  store.rebuild_drive(1)
  expect store.put("new") fails TooManyMissing {}
  store.rebuild_drive(2)
  expect store.put("new") == 6
  expect store.locate(6) == Location { stripe: 0, column: 0, drive: 0, offset: 0, size: 3 }
  store.rebuild_drive(3)
  store.rebuild_drive(4)
  expect_survival(store, [(5, ""), (6, "new")])
}

test "a closed stripe is released if all of its messages are dropped" {
  var store = four_messages()
  expect store.put("ten bytes!") == 5
  expect store.delete(3)
  fail_drives(edit store, [0, 1, 2])
  expect store.drop_lost() == [1, 2, 4]
  expect store.peek(0, 3) is none
  expect text_of(edit store, 5) == "ten bytes!"
  expect store.space()
    == Space { messages: 1, stripes: 1, live_bytes: 10, free_bytes: 20, parity_bytes: 20 }
}

test "a drop releases stripes in order, so the highest number is the first to be used again" {
  var store = Store.new(Layout { data_columns: 1, column_size: 10 })
  for _ in 0..3 { _ = store.put("ten bytes!") }
  fail_drives(edit store, [0, 1, 2])
  expect store.drop_lost() == [1, 2, 3]
  for drive in 0..3 { store.rebuild_drive(drive) }
  expect List.filled_by(3, _ => store.locate(store.put("ten bytes!"))?.stripe) == [2, 1, 0]
}
