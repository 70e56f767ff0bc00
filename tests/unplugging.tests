// A drive that's unplugged is missing, until it's plugged in, failed or rebuilt.
import stripes { DriveMissing, NoSuchDrive, TooManyMissing, Transfer }
import ./helpers { expect_survival, four_messages, text_of, unplug_drives }

test "an unplugged drive is missing for every call" {
  var store = four_messages()
  store.unplug_drive(1)
  if each(true, false) { store.unplug_drive(1) }
  expect store.missing_drives() == [1] and store.unplugged_drives() == [1]
  expect store.peek(0, 1) is none
  expect store.damage(0, 1, 0, 1) fails DriveMissing { drive: 1 }
  expect store.consolidate() fails DriveMissing { drive: 1 }
  expect store.traffic == four_messages().traffic
  expect text_of(edit store, 3) == "efghij"
  expect store.traffic.repair == Transfer { bytes_read: 12 }
}

test "three unplugged drives lose messages, as three that have failed do" {
  var store = four_messages()
  unplug_drives(edit store, [3, 0, 1])
  expect store.unplugged_drives() == [0, 1, 3] and store.lost_messages() == [1, 2, 3]
  expect text_of(edit store, 4) == "WXYZ"
  expect store.put("more") fails TooManyMissing {}
  expect store.rebuild_drive(0) fails TooManyMissing {}
  expect store.unplugged_drives() == [0, 1, 3]
}

test "a drive that has failed isn't unplugged, whichever came first" {
  var store = four_messages()
  store.fail_drive(0)
  unplug_drives(edit store, [0, 2])
  store.fail_drive(2)
  expect store.missing_drives() == [0, 2] and store.unplugged_drives().is_empty()
  for drive in [-1, 5] { expect store.unplug_drive(drive) fails NoSuchDrive { drive } }
  store.rebuild_drive(0)
  store.rebuild_drive(2)
  expect_survival(store, [(1, "0123456789"), (2, "abcd"), (3, "efghij"), (4, "WXYZ")])
}

test "rebuilding an unplugged drive replaces it" {
  var store = four_messages(), failed = four_messages()
  store.unplug_drive(1)
  store.rebuild_drive(1)
  expect store.missing_drives().is_empty() and store.unplugged_drives().is_empty()
  expect store.peek(0, 1)?.utf8_lossy() == "abcdefghij"

  failed.fail_drive(1)
  failed.rebuild_drive(1)
  expect store.traffic == failed.traffic
}
