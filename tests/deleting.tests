import stripes { Transfer }
import ./helpers { small_store, text_of }

test "after a deletion, the drives are as if the message had been zeros" {
  texts = ["hello", "old friend", "how", "are you", "ok"]
  deleted = each(0..5)
  var store = small_store(), with_zeros = small_store()
  ids = texts.map(text => store.put(text))
  for i, text in texts {
    _ = with_zeros.put(if i == deleted { List.filled(text.size, u8(0)) } else { copy text.bytes })
  }

  expect store.delete(ids[deleted])
  for column in 0..5 {
    expect store.peek(0, column) is some(bytes) and with_zeros.peek(0, column) == bytes
  }
}

test "a deleted message's id finds nothing, even after its space is used again" {
  var store = small_store()
  first = store.put(each("hello", ""))
  expect store.delete(first)
  second = store.put("world")
  expect store.locate(second)?.offset == 0
  expect store.get(first) is none and store.locate(first) is none and not store.delete(first)
  expect text_of(edit store, second) == "world"
}

test "a deletion touches the message's span of its own column, P and Q" {
  var store = small_store()
  ids = ["hello", "old friend", "how", "are you"].map(text => store.put(text))
  _ = store.delete(ids[2])
  expect store.traffic.deletes == Transfer { bytes_read: 3 * 3, bytes_written: 3 * 3 }
}

test "a closed stripe is released with its last message, and its number is used again" {
  var store = small_store()
  ids = List.filled_by(6, _ => store.put("ten bytes!"))
  for id in ids[..2] { _ = store.delete(id) }
  expect store.peek(0, 0) is not none
  _ = store.delete(ids[2])
  expect store.peek(0, 0) is none
  expect store.locate(store.put("new"))?.stripe == 0
}
