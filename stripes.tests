// Consolidation is one call to its users, so only a test in here can stop it partway.
test "two drives can fail after any message of a stripe has been moved" {
  var store = Store.new(Layout { data_columns: 3, column_size: 10 })
  texts = ["aaa", "bbbb", "ccc", "ddddd", "eeeee", "ffff", "gggggggggg", "hhhhhhhhhh", "iiiiiii"]
  ids = texts.map(text => store.put(text))
  for resident in store.stripe(0).residents().first_items(each(1..=6)) { store.move(resident.id) }

  store.fail_drive(each(0..5))
  store.fail_drive(each(0..5))
  for i, id in ids { expect store.get(id)?.utf8_lossy() == texts[i] }
}
