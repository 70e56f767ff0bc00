import stripes { Space }
import ./helpers { small_store }

test "wasted space is what was deleted, and what a closed stripe left unfilled" {
  var store = small_store()
  expect store.space() == Space {}
  ids = ["seven b", "eight by", "nine byte", "four", ""].map(text => store.put(text))
  _ = store.delete(ids[1])
  expect store.space() == Space {
    messages: 4,
    stripes: 2,
    live_bytes: 7 + 9 + 4,
    deleted_bytes: 8,
    unfilled_bytes: 3 + 2 + 1,
    free_bytes: 30 - 4,
    parity_bytes: 2 * 20,
  }

  expect store.space().wasted_bytes() == 14 and store.space().total_bytes() == 2 * 50
}

test "once everything is deleted, only an empty open stripe is left" {
  var store = small_store()
  ids = List.filled_by(20, _ => store.put("six by"))
  for id in ids { _ = store.delete(id) }
  expect store.space() == Space { stripes: 1, free_bytes: 30, parity_bytes: 20 }
}
