fn runs(stripe: Stripe, start: u32, end: u32) -> List<(u32, u32)> {
  var found = List<(u32, u32)>()
  stripe.each_run(0, Span { start, end }, run => found.push((run.start, run.end)))
  found
}

test "runs join neighbors, skip deleted messages, and stop at the span's ends" {
  var stripe = Stripe.new(1)
  for i in 0..5 {
    stripe.add(MessageId(i), 0, Span { start: u32(3 * i), end: u32(3 * i + 3) })
  }

  stripe.remove(0, Span { start: 6, end: 9 })
  expect runs(stripe, 0, 20) == [(0, 6), (9, 15)]
  expect runs(stripe, 4, 10) == [(4, 6), (9, 10)]
  expect runs(stripe, 7, 13) == [(9, 13)]
  expect not stripe.holds_any(0, Span { start: 6, end: 9 })
  expect not stripe.holds_any(0, Span { start: 15, end: 20 })
  expect stripe.holds_any(0, Span { start: 5, end: 9 })
}
