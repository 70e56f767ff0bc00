// Plugging in a drive that has missed changes.
import stripes { BeyondRepair, Location, MessageId, Store, TooManyMissing, Transfer }
import ./helpers {
  expect_same_columns, expect_survival, fail_drives, four_messages, four_texts, four_texts_without,
  ruin_message_3, small_store, text_of, traffic_of_plugging_in, unplug_drives,
}

// The new message goes to offsets 4 and 5 of column 2.
fn put_and_delete(edit store: Store) { expect store.put("!?") == 5 and store.delete(2) }

test "plugging in writes only the offsets that changed, and reads only the new message" {
  var store = four_messages(), steady = four_messages()
  (drive, bytes_read, bytes_written) =
    each((0, 0, 0), (1, 0, 4), (2, 3 * 2, 2), (3, 6 + 2, 6), (4, 6 + 2, 6))
  store.unplug_drive(drive)
  put_and_delete(edit store)
  put_and_delete(edit steady)
  expect traffic_of_plugging_in(edit store, drive) == Transfer { bytes_read, bytes_written }
  expect_same_columns(store, steady)
}

test "a stripe that was released and used again keeps none of its old bytes" {
  var store = four_messages(), steady = four_messages()
  drive = each(0..5)
  store.unplug_drive(drive)
  reuse_stripe_0(edit store)
  reuse_stripe_0(edit steady)
  store.plug_in_drive(drive)
  for stripe in 0..2 { expect_same_columns(store, steady, stripe) }
}

fn reuse_stripe_0(edit store: Store) {
  for _ in 0..3 { _ = store.put("ten bytes!") }
  for id in 1..=4 { expect store.delete(MessageId(id)) }
  expect store.locate(store.put("new"))?.stripe == 0
}

test "a drive that missed a drop has no trace of what was dropped" {
  var store = four_messages(), steady = four_messages()
  drives = each([1, 3, 4], [0, 1, 3], [0, 1, 2])
  unplug_drives(edit store, drives)
  for id in store.drop_lost() { expect steady.delete(id) }
  for drive in drives { store.plug_in_drive(drive) }
  expect_same_columns(store, steady)
}

test "plugging in is refused while a message that it needs is lost, and that changes nothing" {
  var store = four_messages()
  store.unplug_drive(2)
  expect store.put("!?") == 5
  unplug_drives(edit store, [3, 4])
  traffic = store.traffic
  expect store.plug_in_drive(2) fails TooManyMissing {}
  expect store.traffic == traffic and store.unplugged_drives() == [2, 3, 4]

  for drive in [4, 2, 3] { store.plug_in_drive(drive) }
  expect store.peek(0, 2)?.utf8_lossy() == "WXYZ!?\0\0\0\0"
}

test "lost messages that a drive doesn't need don't keep it out" {
  var store = four_messages()
  ruin_message_3(edit store)
  expect store.get(3) fails BeyondRepair { id: 3 }
  store.unplug_drive(2)
  expect store.delete(4)
  fail_drives(edit store, [0, 3, 4])
  expect traffic_of_plugging_in(edit store, 2) == Transfer { bytes_written: 4 }
  expect store.lost_messages() == [1, 3]
}

test "plugging in is refused if a message that it needs is beyond repair, until that's dropped" {
  var store = four_messages()
  store.unplug_drive(2)
  expect store.put("!?") == 5
  store.damage(0, 3, 4, 1)
  store.damage(0, 4, 5, 1)
  expect store.plug_in_drive(2) fails BeyondRepair { id: 5 }
  expect store.unplugged_drives() == [2] and store.drop_lost() == [5]
  store.plug_in_drive(2)
  expect_same_columns(store, four_messages())
}

test "plugging in doesn't copy another drive's damage" {
  var store = four_messages(), steady = four_messages()
  drive = each(2, 3, 4)
  store.unplug_drive(drive)
  put_and_delete(edit store)
  put_and_delete(edit steady)
  store.damage(0, 0, 5, 1)
  store.plug_in_drive(drive)
  expect store.peek(0, drive) == steady.peek(0, drive)
}

test "a message that's only readable because damage cancels out still is after a plugging in" {
  var store = four_messages()
  store.unplug_drive(4)
  put_and_delete(edit store)
  for column in [0, 1, 3] { store.damage(0, column, 5, 1) }
  store.plug_in_drive(4)
  (id, text) = each((1, "0123456789"), (3, "efghij"))
  expect text_of(edit store, MessageId(id)) == text
}

// Each of the three has the parity of a stripe whose deleted message lay beside two lost ones.
test "deletes with three drives unplugged don't leave each one waiting for another" {
  var store = small_store()
  ids = List.filled_by(15, n => store.put("message {n}!".first_bytes(10)))
  var steady = copy store
  unplug_drives(edit store, [0, 1, 2])
  lost = store.lost_messages()
  for id in ids.filter(id => not lost.has(id)) { expect store.delete(id) and steady.delete(id) }

  first = each(0..3)
  for turn in 0..3 { store.plug_in_drive((first + turn) % 3) }
  for stripe in 0..5 { expect_same_columns(store, steady, stripe) }
  expect store.lost_messages().is_empty() and store.space().messages == lost.size
}

fn expect_texts(take store: Store, messages: [(MessageId, Str)]) {
  expect store.lost_messages().is_empty() and store.space().messages == messages.size
  for (id, text) in messages { expect text_of(edit store, id) == text }
}

test "a delete doesn't keep a drive out once others have failed" {
  var store = four_messages()
  (unplugged, failed) = each(([3][..], [0, 1][..]), ([3, 4][..], [0][..]), ([4, 3][..], [0][..]))
  unplug_drives(edit store, unplugged)
  expect store.delete(4)
  fail_drives(edit store, failed)
  for drive in unplugged { store.plug_in_drive(drive) }
  expect_texts(store, four_texts_without(4))
}

test "a delete doesn't keep a drive out once the deleted message's neighbor is damaged" {
  var store = four_messages()
  store.unplug_drive(3)
  expect store.delete(4)
  store.fail_drive(4)
  store.damage(0, 0, 9, 1)
  store.plug_in_drive(3)
  expect_texts(store, four_texts_without(4))
}

test "a put that can be read doesn't keep a drive out, though its neighbor is lost" {
  var store = four_messages()
  expect store.delete(3)
  store.unplug_drive(3)
  expect store.put("!?") == 5
  fail_drives(edit store, [0, 1])
  store.plug_in_drive(3)
  expect_texts(store, four_texts_without(3) + [(5, "!?")])
}

test "a put that was deleted again doesn't keep a drive out" {
  var store = four_messages()
  store.unplug_drive(3)
  expect store.put("!?") == 5 and store.delete(5)
  fail_drives(edit store, [0, 1])
  store.plug_in_drive(3)
  expect_texts(store, four_texts)
}

test "a delete that a drive has caught up with isn't folded out again in its next outage" {
  var store = four_messages()
  for id in [4, 2] {
    store.unplug_drive(3)
    expect store.delete(MessageId(id))
    expect traffic_of_plugging_in(edit store, 3) == Transfer { bytes_read: 4, bytes_written: 4 }
  }

  expect store.scrub().corrected == [0, 0, 0, 0, 0]
  fail_drives(edit store, [0, 4])
  expect_texts(store, [(1, "0123456789"), (3, "efghij")])
}

test "a damaged message that was deleted is folded out of returning parity as its true bytes" {
  var store = four_messages()
  store.unplug_drive(3)
  store.damage(0, 2, 1, 1)
  expect store.delete(4)
  store.plug_in_drive(3)
  expect store.scrub().corrected == [0, 0, 0, 0, 0]
  fail_drives(edit store, [0, 4])
  expect text_of(edit store, 1) == "0123456789"
}

test "parity catches up with an open stripe that was emptied and started over" {
  var store = four_messages()
  store.unplug_drive(3)
  for id in 1..=4 { expect store.delete(MessageId(id)) }
  expect store.locate(store.put("new"))
    == Location { stripe: 0, column: 0, drive: 0, offset: 0, size: 3 }
  expect traffic_of_plugging_in(edit store, 3) == Transfer { bytes_read: 13, bytes_written: 10 }
  expect store.peek(0, 3)?.utf8_lossy() == "new\0\0\0\0\0\0\0"
}

test "parity keeps its damage at the offsets of a delete that it missed" {
  var store = four_messages()
  store.damage(0, 3, 1, 1)
  store.unplug_drive(3)
  expect store.delete(4)
  store.plug_in_drive(3)
  expect store.scrub().corrected == [0, 0, 0, 1, 0]
}

test "a data column keeps its damage, other than at the offsets of a put that it missed" {
  var store = four_messages()
  for offset in [5, 8] { store.damage(0, 2, offset, 1) }
  store.unplug_drive(2)
  expect store.put("!?") == 5
  store.plug_in_drive(2)
  expect store.scrub().corrected == [0, 0, 1, 0, 0]
}
