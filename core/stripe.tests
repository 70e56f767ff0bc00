import random

fn Stripe.add_zeros(edit self, id: MessageId, span: Span) {
  zeros = List.filled(span.size(), u8(0))
  @add(id, 0, span, zeros, proof_only(zeros))
}

fn runs(stripe: Stripe, start: u32, end: u32) -> List<(u32, u32)> {
  var found = List<(u32, u32)>(), rest = Span { start, end }
  while stripe.first_run(0, rest) is some(run) {
    found.push((run.start, run.end))
    rest.start = run.end
  }

  found
}

test "runs join neighbors, skip deleted messages, and stop at the span's ends" {
  var stripe = Stripe.new(1)
  for i in 0..5 {
    stripe.add_zeros(MessageId(i), Span { start: u32(3 * i), end: u32(3 * i + 3) })
  }

  stripe.remove(2, 0, Span { start: 6, end: 9 })
  expect runs(stripe, 0, 20) == [(0, 6), (9, 15)]
  expect runs(stripe, 4, 10) == [(4, 6), (9, 10)]
  expect runs(stripe, 7, 13) == [(9, 13)]
  expect runs(stripe, 6, 9).is_empty()
  expect runs(stripe, 15, 20).is_empty()
  expect runs(stripe, 5, 9) == [(5, 6)]

  expect stripe.first_resident(0, Span { start: 5, end: 20 })?.span == Span { start: 3, end: 6 }
  expect stripe.first_resident(0, Span { start: 6, end: 10 })?.id == 3
  expect stripe.first_resident(0, Span { start: 6, end: 9 }) is none
  expect stripe.first_resident(0, Span { start: 4, end: 4 }) is none
}

// The sizes put entries' ends on, beside and well beyond the ends of blocks.
test "the index of blocks finds what a search of all the entries would" (messages: [(u8, Bool)]) {
  var stripe = Stripe.new(1), offsets: List<u32> = [0], end: u32 = 0
  for (pick, is_deleted) in messages {
    span = Span { start: end, end: end + [u32(1), 511, 512, 1024, 2500][pick % 5] }
    stripe.add_zeros(1, span)
    if is_deleted { stripe.remove(1, 0, span) }
    end = span.end
    offsets.extend([end - 1, end, end + 1, (span.start + end) / 2, end + 1024])
  }

  column = stripe.columns[0]
  for offset in offsets {
    expect column.entries[column.first_after(offset)..]
      == column.entries.filter(entry => entry.span.end > offset)
  }
}

// The sizes put the chunks of neighbors as close together as they can be.
test "each chunk keeps its own checksum" (picks: List<u8>) {
  var stripe = Stripe.new(1), rng = random.new(1), column = List<u8>()
  for id, pick in picks.first_items(12) {
    message = rng.bytes([1, 4095, 4096, 4097, 8192, 8193][pick % 6])
    span = Span { start: u32(column.size), end: u32(column.size + message.size) }
    stripe.add(MessageId(id), 0, span, message, proof_only(message))
    if pick >= 192 { stripe.remove(MessageId(id), 0, span) }
    column.extend(message)
  }

  for resident in stripe.residents() {
    for number, bytes in column[resident.span.start..resident.span.end].chunks(4096) {
      chunk = checksum.chunk_at(resident.span, resident.span.start + 4096 * number + bytes.size - 1)
      expect column[chunk.start..chunk.end] == bytes
      expect stripe.checksum(resident, chunk) == checksum.of(bytes)
    }
  }
}
