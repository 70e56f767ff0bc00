import stripes { Layout, Location, MessageId, OutOfRange, Store, TooLarge, Transfer }
import ./helpers { small_store, text_of }

test "messages of uneven size share a stripe, each whole in one column" {
  var store = small_store()
  texts = ["hello", "old friend", "how", "are you", "today?"]
  ids = texts.map(text => store.put(text))
  expect ids.map(id => store.locate(id)) == [
    Location { stripe: 0, column: 0, drive: 0, offset: 0, size: 5 },
    Location { stripe: 0, column: 1, drive: 1, offset: 0, size: 10 },
    Location { stripe: 0, column: 0, drive: 0, offset: 5, size: 3 },
    Location { stripe: 0, column: 2, drive: 2, offset: 0, size: 7 },
    Location { stripe: 1, column: 0, drive: 1, offset: 0, size: 6 },
  ]

  for i, id in ids { expect text_of(edit store, id) == texts[i] }
}

test "parity matches a stripe that was worked out by hand" {
  var store = Store.new(Layout { data_columns: 3, column_size: 3 })
  _ = store.put([0x01, 0x02, 0x03])
  _ = store.put([0x80, 0x10])
  _ = store.put([0x40, 0xff])
  expect store.peek(0, 3) == [0xc1, 0xed, 0x03]
  expect store.peek(0, 4) == [0x01, 0xf9, 0x03]
  expect store.peek(0, 5) is none and store.peek(1, 0) is none and store.peek(-1, 0) is none
}

test "a message that's larger than a column is refused" {
  var store = small_store()
  expect store.put("eleven byte") fails TooLarge { size: 11, column_size: 10 }
  expect store.peek(0, 0) is none
}

test "an empty message is kept, in no stripe" {
  var store = small_store()
  id = store.put("")
  expect text_of(edit store, id) == "" and store.size_of(id) == 0
  expect store.get_range(id, 0, 0) is some(bytes) and bytes.is_empty()
  expect store.locate(id) is none and store.peek(0, 0) is none
}

test "an id that was never given out finds nothing" {
  var store = small_store()
  _ = store.put("hello")
  id = MessageId(each(-1, 0, 2))
  expect store.get(id) is none and store.get_range(id, 0, 0) is none
  expect store.size_of(id) is none and store.locate(id) is none
}

test "a range can't reach into a neighbor" {
  var store = small_store()
  _ = store.put("abc")
  id = store.put("defg")
  _ = store.put("hij")
  expect store.get_range(id, 1, 3)?.utf8_lossy() == "ef"
  (start, end) = each((-1, 2), (0, 5), (3, 2), (Int.min_value(), Int.max_value()))
  expect store.get_range(id, start, end) fails OutOfRange { size: 4 }
}

test "a put touches its span of three columns, and a get its span of one" {
  var store = small_store()
  _ = store.put("abc")
  id = store.put("defg")
  expect store.traffic.puts == Transfer { bytes_read: 2 * 7, bytes_written: 3 * 7 }
  _ = store.get(id)
  _ = store.get_range(id, 1, 3)
  expect store.traffic.gets == Transfer { bytes_read: 4 + 4 }  // A part read takes its chunk.
}
