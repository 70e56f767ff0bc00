// A drive that's unplugged is missing, until it's plugged in, failed or rebuilt.
import stripes { DriveMissing, NoSuchDrive, Scrub, TooManyMissing, Transfer }
import ./helpers {
  expect_survival, four_messages, four_texts, text_of, traffic_of_plugging_in, unplug_drives,
}

test "an unplugged drive is missing for every call, until it's plugged in" {
  var store = four_messages()
  store.unplug_drive(1)
  if each(true, false) { store.unplug_drive(1) }
  expect store.missing_drives() == [1] and store.unplugged_drives() == [1]
  expect store.peek(0, 1) is none
  expect store.damage(0, 1, 0, 1) fails DriveMissing { drive: 1 }
  expect store.consolidate() fails DriveMissing { drive: 1 }
  expect store.traffic == four_messages().traffic
  expect text_of(edit store, 3) == "efghij"
  expect store.traffic.repair == Transfer { bytes_read: 12 }

  traffic = store.traffic
  store.plug_in_drive(1)
  expect store.traffic == traffic and store.peek(0, 1)?.utf8_lossy() == "abcdefghij"
  expect store.missing_drives().is_empty() and store.unplugged_drives().is_empty()
}

test "three unplugged drives lose messages, until one is plugged in" {
  var store = four_messages()
  unplug_drives(edit store, [3, 0, 1])
  expect store.unplugged_drives() == [0, 1, 3] and store.lost_messages() == [1, 2, 3]
  expect text_of(edit store, 4) == "WXYZ"
  expect store.put("more") fails TooManyMissing {}
  expect store.rebuild_drive(0) fails TooManyMissing {}
  expect store.unplugged_drives() == [0, 1, 3]

  expect traffic_of_plugging_in(edit store, 1) == Transfer {} and store.lost_messages().is_empty()
  for (id, text) in four_texts { expect text_of(edit store, id) == text }
  for drive in [0, 3] {
    expect traffic_of_plugging_in(edit store, drive) == Transfer {}
  }

  expect store.scrub() == Scrub { corrected: [0, 0, 0, 0, 0], lost: [] }
}

test "a drive that has failed isn't unplugged, whichever came first" {
  var store = four_messages()
  store.fail_drive(0)
  unplug_drives(edit store, [0, 2])
  store.fail_drive(2)
  expect store.missing_drives() == [0, 2] and store.unplugged_drives().is_empty()
  for drive in [0, 2] {
    expect store.plug_in_drive(drive) fails DriveMissing { drive }
  }

  expect traffic_of_plugging_in(edit store, 4) == Transfer {}
  for drive in [-1, 5] {
    expect store.unplug_drive(drive) fails NoSuchDrive { drive }
    expect store.plug_in_drive(drive) fails NoSuchDrive { drive }
  }

  expect store.missing_drives() == [0, 2]
  store.rebuild_drive(0)
  store.rebuild_drive(2)
  expect_survival(store, four_texts)
}

test "rebuilding an unplugged drive replaces it" {
  var store = four_messages(), failed = four_messages()
  store.unplug_drive(1)
  store.rebuild_drive(1)
  expect store.missing_drives().is_empty() and store.unplugged_drives().is_empty()
  expect store.peek(0, 1)?.utf8_lossy() == "abcdefghij"

  failed.fail_drive(1)
  failed.rebuild_drive(1)
  expect store.traffic == failed.traffic
}

test "a drive comes back with its damage" {
  var store = four_messages()
  store.damage(0, 1, 5, 1)
  store.unplug_drive(1)
  store.plug_in_drive(1)
  expect store.peek(0, 1)?.utf8_lossy() == "abcdegghij"
  expect text_of(edit store, 3) == "efghij"
  expect store.peek(0, 1)?.utf8_lossy() == "abcdefghij"
}

// Message 1 is worked out in two pieces, since columns 1 and 2 are live at different offsets. With
// its drive back, it has damage and two missing columns against it.
test "a message that could be worked out without its damaged drive still can be once that's back" {
  var store = four_messages()
  expect store.delete(2)
  store.damage(0, 0, 5, 1)
  unplug_drives(edit store, [0, 1, 2])
  expect text_of(edit store, 1) == "0123456789"

  expect traffic_of_plugging_in(edit store, 0) == Transfer {}
  if each(true, false) {
    expect store.scrub() == Scrub { corrected: [1, 0, 0, 0, 0], lost: [] }
  }

  expect text_of(edit store, 1) == "0123456789"
}

test "a message stays readable as one damaged drive after another is plugged in" {
  var store = four_messages()
  expect store.delete(2)
  for (column, offset) in [(0, 0), (1, 5), (2, 2)] { store.damage(0, column, offset, 1) }
  drives = each([0, 1, 2], [2, 1, 0], [1, 0, 2])
  unplug_drives(edit store, drives)
  for drive in drives {
    store.plug_in_drive(drive)
    var reader = copy store
    expect text_of(edit reader, 1) == "0123456789"
  }
}
