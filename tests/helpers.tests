import stripes { Layout, MessageId, Store, Traffic, Transfer }

// Five drives, with stripes of 30 bytes.
pub fn small_store() -> Store { Store.new(Layout { data_columns: 3, column_size: 10 }) }

// What `four_messages` holds, by id.
pub const four_texts: List<(MessageId, Str)> = [
  (1, "0123456789"),
  (2, "abcd"),
  (3, "efghij"),
  (4, "WXYZ"),
]

pub fn four_texts_without(gone: MessageId) -> List<(MessageId, Str)> {
  four_texts.filter(((id, _)) => id != gone)
}

// They're all in stripe 0. P is on drive 3, and Q on drive 4.
//
//   0  0123456789
//   1  abcdefghij
//   2  WXYZ
pub fn four_messages() -> Store {
  var store = small_store()
  for (id, text) in four_texts { expect store.put(text) == id }
  store
}

pub fn fail_drives(edit store: Store, drives: [Int]) {
  for drive in drives { store.fail_drive(drive) }
}

pub fn unplug_drives(edit store: Store, drives: [Int]) {
  for drive in drives { store.unplug_drive(drive) }
}

// Plugs a drive in, and returns the traffic that it took, which has to be repair traffic.
pub fn traffic_of_plugging_in(edit store: Store, drive: Int) -> Transfer {
  before = store.traffic
  store.plug_in_drive(drive)
  repair = store.traffic.repair
  expect store.traffic == Traffic { ..before, repair }
  Transfer {
    bytes_read: repair.bytes_read - before.repair.bytes_read,
    bytes_written: repair.bytes_written - before.repair.bytes_written,
  }
}

// Damages offsets 4 to 9 of columns of stripe 0, which is where message 3 is.
pub fn damage_tails(edit store: Store, columns: [Int], mask: u8 = 1) {
  for column in columns {
    for offset in 4..=9 { store.damage(0, column, offset, mask) }
  }
}

// Leaves message 3 beyond repair. With one mask throughout, it would pass for damage to two
// columns.
pub fn ruin_message_3(edit store: Store) {
  damage_tails(edit store, [1, 3])
  damage_tails(edit store, [4], 3)
}

pub fn expect_same_columns(store: Store, other: Store, stripe: Int = 0) {
  for column in 0..store.layout.drive_count() {
    expect store.peek(stripe, column) == other.peek(stripe, column)
  }
}

pub fn text_of(edit store: Store, id: MessageId) -> Text? { (try store.get(id)).utf8_lossy() }

// Expects just these messages to be live, whichever two drives fail.
pub fn expect_survival(store: Store, messages: [(MessageId, Str)]) {
  expect store.missing_drives().is_empty() and store.space().messages == messages.size
  for second in 0..store.layout.drive_count() {
    for first in 0..second {
      var failed = copy store
      failed.fail_drive(first)
      failed.fail_drive(second)
      for (id, text) in messages { expect text_of(edit failed, id) == text }
    }
  }
}
