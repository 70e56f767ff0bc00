import stripes { Consolidation, DriveMissing, Layout, MessageId, Store, Transfer }
import ./helpers {
  expect_survival, four_messages, four_texts_without, ruin_message_3, small_store, text_of,
}

// Fills one stripe for each count with messages of two bytes, and deletes all but that many of
// them. The last stripe is the open one. Returns the messages that are left.
fn thinned(counts: [Int]) -> (Store, Map<MessageId, Text>) {
  var store = small_store(), texts = Map<MessageId, Text>()
  ids = List.filled_by(15 * counts.size, n => store.put(n.zero_pad(2)))
  for n, id in ids {
    if n % 15 < counts[n / 15] { texts[id] = n.zero_pad(2) } else { _ = store.delete(id) }
  }

  (store, texts)
}

test "the emptiest stripes go first, and fuller ones and the open one stay" {
  var (store, texts) = thinned([5, 8, 1, 7, 3, 2])
  expect store.consolidate()
    == Consolidation { emptied: [2, 4, 0, 3], messages_moved: 16, bytes_moved: 32 }
  expect store.space().stripes == 4
  expect store.traffic.consolidation == Transfer { bytes_read: 3 * 32, bytes_written: 3 * 32 }

  store.fail_drive(each(0..5))
  store.fail_drive(each(0..5))
  for id, text in texts { expect text_of(edit store, id) == text }
}

test "the caller sets how thin a stripe has to be, and how many to take" {
  var (store, _) = thinned([5, 8, 1, 7, 3, 15])
  expect store.consolidate(0).emptied.is_empty()
  expect store.consolidate(max_stripes: 0).emptied.is_empty()
  expect store.consolidate(20).emptied == [2]
  expect store.consolidate(max_stripes: 1).emptied == [4]
  expect store.consolidate(100).emptied == [0, 3, 1]
}

test "a stripe that's passed over for packing badly doesn't hold up the next" {
  var store = Store.new(Layout { data_columns: 1, column_size: 10 })
  _ = ["six by", "ten bytes!", "four", "two", "six by"].map(text => store.put(text))

  // The open stripe has 4 bytes left. Stripe 0 has one message of 6, and stripe 2 has 4 and 3.
  expect store.consolidate(100).emptied == [2]
}

test "a stripe that's passed over waits for the next call, even if it becomes worth emptying" {
  var store = Store.new(Layout { data_columns: 1, column_size: 10 })
  _ = ["six by", "ten bytes!", "four", "two", "seven b", "1", "six by"].map(text => store.put(text))
  var one_at_a_time = copy store

  // Stripes 0, 2 and 3 hold 6, 7 and 8 bytes. Emptying stripe 2 makes room for stripe 0's message.
  expect store.consolidate(100).emptied == [2, 3]
  expect store.consolidate(100).emptied == [0]
  expect one_at_a_time.consolidate(100, 1).emptied == [2]
  expect one_at_a_time.consolidate(100, 1).emptied == [0]
}

test "messages of just over half a column aren't moved in circles" {
  var store = small_store()
  for _ in 0..12 { _ = store.put("six by") }
  expect store.consolidate(100) == Consolidation {}
}

test "nothing is moved while a drive is missing" {
  var (store, _) = thinned([1, 1, 1])
  before = store.space()
  store.fail_drive(3)
  expect store.consolidate() fails DriveMissing { drive: 3 }
  expect store.space() == before
  store.rebuild_drive(3)
  expect store.consolidate().emptied == [0, 1]
}

// Stripe 0 is closed, and has messages 2, 3 and 4.
fn one_thin_stripe() -> Store {
  var store = four_messages()
  expect store.put("ten bytes!") == 5 and store.delete(1)
  store
}

test "a damaged message is moved as its true bytes" {
  var store = one_thin_stripe()
  store.damage(0, 1, 5, 1)
  expect store.consolidate().emptied == [0]
  expect store.traffic.consolidation == Transfer { bytes_read: 3 * 14, bytes_written: 3 * 14 }
  expect store.traffic.repair == Transfer { bytes_read: 2 * 6, bytes_written: 6 }
  expect_survival(store, four_texts_without(1) + [(5, "ten bytes!")])
}

test "nothing is moved out of a stripe with a message that's beyond repair" {
  var store = one_thin_stripe()
  ruin_message_3(edit store)
  ids: List<MessageId> = [2, 3, 4]
  (places, space) = (ids.map(id => store.locate(id)), store.space())
  expect store.consolidate() == Consolidation {}
  expect ids.map(id => store.locate(id)) == places and store.space() == space
  expect store.traffic.consolidation == Transfer { bytes_read: 4 + 6 }
  expect store.lost_messages() == [3]

  // Now that it's listed, its stripe isn't even read.
  traffic = store.traffic
  expect store.consolidate() == Consolidation {} and store.traffic == traffic
}

test "a stripe with a message that's beyond repair doesn't count toward max_stripes" {
  var (store, _) = thinned([1, 2, 3, 15])
  for column in [0, 3, 4] { store.damage(0, column, 0, 1) }
  expect store.consolidate(max_stripes: 1).emptied == [1]
}
