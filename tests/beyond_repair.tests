// How a message that's beyond repair is listed, recovered or dropped.
import stripes { BeyondRepair, Layout, Scrub, Store, Traffic, Transfer }
import ./helpers {
  damage_tails, expect_same_columns, expect_survival, fail_drives, four_messages, four_texts,
  four_texts_without, ruin_message_3, small_store, text_of,
}

fn with_message_3_listed() -> Store {
  var store = four_messages()
  ruin_message_3(edit store)
  expect store.lost_messages().is_empty()
  match each(0..3) {
    0 => expect store.get(3) fails BeyondRepair { id: 3 }
    1 => expect store.get_range(3, 5, 6) fails BeyondRepair { id: 3 }
    else => expect store.delete(3) fails BeyondRepair { id: 3 }
  }

  expect store.lost_messages() == [3]
  store
}

test "dropping a message that's beyond repair is like deleting it undamaged" {
  var store = with_message_3_listed(), undamaged = four_messages()
  expect store.delete(3) fails BeyondRepair { id: 3 }
  traffic = store.traffic
  expect store.drop_lost() == [3] and undamaged.delete(3)
  expect_same_columns(store, undamaged)
  expect store.lost_messages().is_empty() and store.space() == undamaged.space()
  expect store.traffic == Traffic {
    ..traffic,
    repair: Transfer { bytes_read: traffic.repair.bytes_read + 10, bytes_written: 3 * 6 },
  }

  expect_survival(store, four_texts_without(3))
}

test "a message that's beyond repair stays listed until a whole get or a delete recovers it" {
  var store = with_message_3_listed()
  damage_tails(edit store, [4], 3)
  expect store.get_range(3, 0, 5)?.utf8_lossy() == "efghi"
  expect store.lost_messages() == [3]
  match each(0..3) {
    0 => expect text_of(edit store, 3) == "efghij"
    1 => expect store.get_range(3, 0, 6)?.utf8_lossy() == "efghij"
    else => expect store.delete(3)
  }

  expect store.lost_messages().is_empty() and store.drop_lost().is_empty()
}

test "a listed message stays listed when a drive returns, until a scrub recovers it" {
  var store = four_messages()
  for column in 0..3 { store.damage(0, column, column, 1) }
  store.unplug_drive(4)
  expect store.get(2) fails BeyondRepair { id: 2 }
  store.plug_in_drive(4)
  expect store.lost_messages() == [2]
  expect store.scrub() == Scrub { corrected: [1, 1, 1, 0, 0], lost: [] }
  expect store.lost_messages().is_empty()
}

test "a drop gives up a listed message without trying it again" {
  var store = with_message_3_listed()
  ruin_message_3(edit store)
  expect store.drop_lost() == [3] and store.get(3) is none
}

test "a drop works from the true bytes of the messages that it keeps" {
  var store = with_message_3_listed(), undamaged = four_messages()
  damage_tails(edit store, [4], 3)
  store.damage(0, 0, 1, 1)
  expect store.drop_lost() == [3] and undamaged.delete(3)
  expect_same_columns(store, undamaged)
}

test "another message that a drop finds beyond repair joins the list, and harms no safe one" {
  var store = Store.new(Layout { data_columns: 3, column_size: 10 })
  for text in ["0123456789", "abcdefghij", "safe", "tail"] { _ = store.put(text) }
  for column in 0..2 { store.damage(0, column, 9, 1) }
  store.damage(0, 3, 9, 2)
  store.damage(0, 1, 2, 1)
  store.fail_drive(2)
  expect store.get(1) fails BeyondRepair { id: 1 }

  // Message 3 has only its own column and column 1 against it.
  expect store.drop_lost() == [1] and store.lost_messages() == [2]
  expect store.size_of(2) == 10 and text_of(edit store, 3) == "safe"
  expect store.drop_lost() == [2]
  store.rebuild_drive(2)
  expect_survival(store, [(3, "safe"), (4, "tail")])
}

// Message 1 is alone in stripe 0, and message 5 in stripe 1, which is open.
fn with_message_5_listed() -> Store {
  var store = small_store()
  ids = ["keep", "aaaaaa", "bbbbbbbbbb", "cccccccccc", "0123456789"].map(text => store.put(text))
  for id in ids[1..4] { expect store.delete(id) }
  for (column, mask) in [(0, 1), (3, 2), (4, 5)] { store.damage(1, column, 0, u8(mask)) }
  expect store.scrub().lost == [5]
  store
}

test "no message is moved beside one that's beyond repair" {
  var store = with_message_5_listed()
  expect store.consolidate().emptied == [0] and store.lost_messages() == [5]
  fail_drives(edit store, [each(0..5), each(0..5)])
  expect text_of(edit store, 1) == "keep"
}

test "no message is put beside one that's beyond repair" {
  var store = with_message_5_listed()
  id = store.put("new")
  expect store.lost_messages() == [5]
  fail_drives(edit store, [each(0..5), each(0..5)])
  expect text_of(edit store, id) == "new"
}

test "a stripe stays open to messages that keep clear of one that's beyond repair" {
  var store = small_store()
  for (_, text) in four_texts[..3] { _ = store.put(text) }
  ruin_message_3(edit store)
  expect store.get(3) fails BeyondRepair { id: 3 }
  expect ["WXYZ", "!"].map(text => store.locate(store.put(text))?.stripe) == [0, 1]
}
