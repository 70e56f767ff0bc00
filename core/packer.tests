test "a message goes in the fullest column that has room for all of it" {
  var packer = Packer.new(3, 10)
  expect packer.place(6) == Spot { column: 0, offset: 0 }
  expect packer.place(7) == Spot { column: 1, offset: 0 }
  expect packer.place(3) == Spot { column: 1, offset: 7 }
  expect packer.place(2) == Spot { column: 0, offset: 6 }
  expect packer.place(10) == Spot { column: 2, offset: 0 }
  expect packer.room() == 2
}

test "a message isn't split, even if the columns have room for it between them" {
  var packer = Packer.new(2, 10)
  _ = packer.place(6)
  _ = packer.place(6)
  expect packer.place(5) is none and packer.room() == 8
}
