test "an access touches only its span, and is counted" {
  var drives = Drives.new(Layout { data_columns: 2, column_size: 4 }), meter = Transfer {}
  drives.allocate(0)
  drives.allocate(1)
  drives.write(1, 2, Span { start: 1, end: 3 }, [5, 6], proof_only([5, 6]), edit meter)
  drives.fold(1, 2, Span { start: 2, end: 4 }, 2, [1, 4], proof_only([1, 4]), edit meter)
  expect drives.read(1, 2, Span { start: 0, end: 4 }, edit meter) == [0, 5, 4, 8]
  expect meter == Transfer { bytes_read: 6, bytes_written: 4 }
  expect drives.region(0, 2) == [0, 0, 0, 0] and drives.region(1, 1) == [0, 0, 0, 0]
}

test "an unplugged drive has no traffic, and a record of what it missed since a stripe's reset" {
  var drives = Drives.new(Layout { data_columns: 2, column_size: 8 }), meter = Transfer {}
  drives.allocate(0)
  drives.unplug(1)
  for stripe in 1..=2 { drives.allocate(stripe) }
  drives.record_change(Place { stripe: 0, column: 1, span: Span { start: 1, end: 3 } }, :put)
  drives.write(0, 1, Span { start: 1, end: 3 }, [5, 6], proof_only([5, 6]), edit meter)
  drives.record_change(Place { stripe: 0, column: 1, span: Span { start: 3, end: 4 } }, :drop)
  drives.zero(0, 1, Span { start: 3, end: 4 }, edit meter)
  drives.record_change(Place { stripe: 2, column: 1, span: Span { start: 6, end: 8 } }, :put)
  drives.fold(2, 3, Span { start: 6, end: 8 }, 2, [1, 4], proof_only([1, 4]), edit meter)
  expect drives.read(0, 1, Span { start: 0, end: 4 }, edit meter) is none and meter == Transfer {}
  expect drives.stale(1, 0).spans == [Span { start: 1, end: 4 }]

  drives.release(0)
  expect drives.stale(1, 0).spans.is_empty()
  expect drives.stale(1, 2).spans == [Span { start: 6, end: 8 }]
}

test "parity moves to the next drive with each stripe" {
  layout = Layout { data_columns: 2 }
  expect List.filled_by(5, stripe => layout.drive_of(stripe, layout.p_column())) == [2, 3, 0, 1, 2]
}
