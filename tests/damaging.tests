import stripes { DriveMissing, MessageId, NoSuchByte }
import ./helpers { four_messages }

test "damage shows in a peek, and nowhere else" {
  var store = four_messages()
  (traffic, space) = (store.traffic, store.space())
  store.damage(0, 1, 5, 1)
  expect store.peek(0, 1)?.utf8_lossy() == "abcdegghij"
  expect store.lost_messages().is_empty()
  expect store.traffic == traffic and store.space() == space

  store.damage(0, 1, 5, 1)
  store.damage(0, 1, 6, 0)
  expect store.peek(0, 1)?.utf8_lossy() == "abcdefghij"
}

test "only a byte that exists can be damaged" {
  var store = four_messages()
  (stripe, column, offset) =
    each((1, 0, 0), (-1, 0, 0), (0, 5, 0), (0, -1, 0), (0, 0, 10), (0, 0, -1))
  expect store.damage(stripe, column, offset, 1) fails NoSuchByte { stripe, column, offset }
}

test "no byte can be damaged on a missing drive, or in a stripe that was released" {
  var store = four_messages()
  expect store.put("ten bytes!") == 5
  store.fail_drive(0)
  expect store.damage(1, 4, 0, 1) fails DriveMissing { drive: 0 }
  for id in 1..=4 { expect store.delete(MessageId(id)) }
  expect store.damage(0, 1, 0, 1) fails NoSuchByte { .. }
}
