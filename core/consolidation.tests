test "thin stripes are taken emptiest first, and equals in the order given" {
  fills = List.filled_by(6, stripe => Fill { stripe, live_bytes: [14, 3, 15, 30, 3, 1][stripe] })
  expect thin_stripes(fills, 30, 50).map(fill => fill.stripe) == [5, 1, 4, 0]
  expect thin_stripes(fills, 30, 100).map(fill => fill.stripe) == [5, 1, 4, 0, 2]
  expect thin_stripes(fills, 30, 0).is_empty() and thin_stripes([], 30, 50).is_empty()
}

test "a stripe is worth emptying only if that leaves more room" {
  var open = Packer.new(1, 10)
  _ = open.place(6)
  expect is_worth_emptying(open, [4])
  expect is_worth_emptying(open, [5]) and is_worth_emptying(open, [4, 5])
  expect not is_worth_emptying(open, [6])
  expect not is_worth_emptying(open, [6, 5])
}
