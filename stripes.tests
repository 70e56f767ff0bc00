// Consolidation is one call to its users, so only a test in here can stop it partway.
test "two drives can fail after any message of a stripe has been moved" {
  var store = Store.new(Layout { data_columns: 3, column_size: 10 })
  texts = ["aaa", "bbbb", "ccc", "ddddd", "eeeee", "ffff", "gggggggggg", "hhhhhhhhhh", "iiiiiii"]
  ids = texts.map(text => store.put(text))
  var pool = copy store.pool, places = copy store.places, meter = Transfer {}, repairs = Transfer {}
  for resident in pool.residents(0).first_items(each(1..=6)) {
    message = texts[Int(resident.id) - 1]
    move(edit pool, edit places, resident.id, resident.place_in(0), message, edit meter)
  }

  pool.fail_drive(each(0..5))
  pool.fail_drive(each(0..5))
  for i, id in ids {
    place = places[id] else panic("none of these messages is empty")
    expect pool.read(id, place, place.span, edit meter, edit repairs)?.utf8_lossy() == texts[i]
  }
}

// `peek` doesn't show a released stripe, so this looks at the drives themselves.
test "a message that was moved and then deleted has no copy left on any drive" {
  var store = Store.new(Layout { data_columns: 2, column_size: 10 })
  ids = ["secret", "ten bytes!", "other"].map(text => store.put(text))
  _ = store.delete(ids[1])
  expect store.consolidate().emptied == [0]
  expect store.delete(ids[0])
  for column in 0..4 {
    expect store.pool.drives.region(0, column) is some(old_bytes) and old_bytes.is_empty()
    expect store.pool.drives.region(1, column) is some(bytes) and not bytes.contains("secret")
  }
}

test "each failure says what went wrong" {
  expect "{TooLarge { size: 11, column_size: 10 }}"
    == "a message of 11 bytes is larger than the column_size of 10"
  expect "{OutOfRange { size: 4 }}" == "the range isn't inside the message's 4 bytes"
  expect "{TooManyMissing {}}" == "more than two drives are missing"
  expect "{BeyondRepair { id: 3 }}" == "message 3 is damaged beyond repair"
  expect "{DriveMissing { drive: 3 }}"
    == "drive 3 is missing: plug it in if it's only unplugged, or else rebuild it"
  expect "{NoSuchDrive { drive: -1 }}" == "there's no drive -1"
  expect "{NoSuchByte { stripe: 1, column: 2, offset: 3 }}"
    == "there's no byte at offset 3 of column 2 in stripe 1"
}
