// What a drive holds for a stripe while it's unplugged, and what it has missed.
part terms/unplugged

import ./count { plus }
import ./field { multiply }
import ./field
import ./layout { Layout, Span }
import ./parity { DataColumn, byte_at, has_parity }
import ./shortfall as shortfalls
import ./shortfall { Shortfall, held_of, weight_in }
import ./spans { SpanSet }
import ./transfer { Transfer }

// A multiple of some bytes, to be added to a span.
data Fold { span: Span, factor: u8, bytes: List<u8> } where bytes.size == span.size()

// `stored` is the drive's region, so it's out of reach. The rest is in memory. If the stripe has
// been opened or released since, the region is to be cleared to `blank_size` zeros. The `folds`
// come after that, and take deleted messages out of parity. `shortfall` is what's then left to work
// out, and `stale` has the offsets of all of the changes.
//
// `seen` has the stripe's columns as of when the region was last up to date. Only proofs see it.
pub type OutageRecord {
  stored: List<u8>,
  blank_size: u32? = none,
  folds: List<Fold> = [],
  pub readonly shortfall: Shortfall = Shortfall {},
  pub readonly stale: SpanSet = SpanSet.new(),
  seen: ProofOnly<List<List<u8>>>,
}
  claim @stale.is_below(@blank_size else @stored.size)
  claim @shortfall.is_below(@blank_size else @stored.size)
  claim every from: Int {
    every at: Int { @stale.has(at) or not @shortfall.lacks(from, at) }
  }
  claim every fold in @folds { fold.span.end <= (@blank_size else @stored.size) }
  claim every pub method except [plug_in] { identical(@stored, old @stored) }

pub fn OutageRecord.new(
  take stored: List<u8>,
  take columns: ProofOnly<List<List<u8>>>,
) -> OutageRecord {
  claim result.is_up_to_date(stored, columns) and result.stale.spans.is_empty()
  claim result.on_drive() == stored

  OutageRecord { stored, seen: columns }
}

pub fn OutageRecord.miss_reset(edit self, size: u32, take columns: ProofOnly<List<List<u8>>>) {
  claim @is_up_to_date(repeated_byte(0, size), columns)

  @blank_size = size
  @folds = []
  @shortfall = Shortfall {}
  @stale = SpanSet.new()
  @seen = columns
}

// Records that a span was overwritten, so that its bytes have to be worked out afresh.
pub fn OutageRecord.miss_change(edit self, span: Span) {
  proved require span.end <= @size()
  claim @follows(old self) and identical(@shortfall.shares, old @shortfall.shares)
  claim every at: Int { span.has(at) or @byte(at) == (old self).byte(at) }
  claim every at: Int { @stale.has(at) == ((old @stale).has(at) or span.has(at)) }
  claim every at: Int {
    @shortfall.afresh.has(at) == ((old @shortfall).afresh.has(at) or span.has(at))
  }

  @stale.add(span)
  @shortfall.afresh.add(span)
}

// Records that a parity column is to do without a data column's share of a span. `bytes` is what
// the data column has there, or none if that's zeros. They're kept only where the drive has their
// share, so a message that was put and then deleted without it leaves nothing behind.
pub fn OutageRecord.leave_out(
  edit self,
  layout: Layout,
  column: Size,
  from: DataColumn,
  span: Span,
  bytes: [u8]?,
) {
  proved require span.end <= @size() and from < layout.data_columns
  proved require if bytes is some(message) { message.size == span.size() }
  claim @size() == (old self).size() and identical(@last_seen(), (old self).last_seen())
  claim every at: Int { span.has(at) or @byte(at) == (old self).byte(at) }
  claim every at: Int { @stale.has(at) == ((old @stale).has(at) or span.has(at)) }
  claim every other: Int {
    every at: Int {
      @shortfall.lacks(other, at)
        == ((old @shortfall).lacks(other, at) or (other == from and span.has(at)))
    }
  }

  claim if (old self).has_its_shares(layout, column) and (old self).has_seen(from, span, bytes) {
    @has_its_shares(layout, column)
  }

  @record_left_out(from, span, weight_in(layout, column, from), bytes)
  proof if (old self).has_its_shares(layout, column) and (old self).has_seen(from, span, bytes) {
    prove every at in 0..@size() { @byte(at) == @shortfall.held(layout, @seen, column, at) } by {
      prove (old self).byte(at) == (old @shortfall).held(layout, @seen, column, at)
      shortfalls.one_more_is_lacking(old @shortfall, @shortfall, layout, @seen, column, at, from)
      field.zero_and_one(weight_in(layout, column, from))
    }
  }
}

fn OutageRecord.record_left_out(edit self, from: DataColumn, span: Span, factor: u8, bytes: [u8]?) {
  proved require span.end <= @size()
  proved require if bytes is some(message) { message.size == span.size() }
  claim identical(self, OutageRecord {
    ..old self,
    folds: @folds,
    shortfall: @shortfall,
    stale: @stale,
  })

  claim identical(@shortfall.afresh, old @shortfall.afresh)
  claim every at: Int { @stale.has(at) == ((old @stale).has(at) or span.has(at)) }
  claim every other: Int {
    every at: Int {
      shortfalls.is_left_out(@shortfall.shares, other, at)
        == (shortfalls.is_left_out(old @shortfall.shares, other, at)
          or (other == from and span.has(at)))
    }
  }

  claim every at: Int {
    @byte(at)
      == if bytes is some(message) and span.has(at) and not (old @shortfall).lacks(from, at) {
        (old self).byte(at) ^ multiply(factor, message[at - span.start])
      } else {
        (old self).byte(at)
      }
  }

  @shortfall.shares.grow_to(from + 1, SpanSet.new())
  if bytes is some(message) {
    add_folds(edit @folds, span, factor, message, @shortfall.shares[from])
  }

  @shortfall.shares[from].add(span)
  @stale.add(span)
}

// Adds folds for a multiple of a span's bytes, other than at some offsets.
fn add_folds(edit folds: List<Fold>, span: Span, factor: u8, bytes: [u8], skipped: SpanSet) {
  proved require bytes.size == span.size()
  claim (old folds).is_prefix_of(folds)
  claim every k in (old folds).size..folds.size { folds[k].span.end <= span.end }
  claim every byte: u8 {
    every at: Int {
      after_folds(byte, folds, at)
        == if span.has(at) and not skipped.has(at) {
          after_folds(byte, old folds, at) ^ multiply(factor, bytes[at - span.start])
        } else {
          after_folds(byte, old folds, at)
        }
    }
  }

  claim terminates

  var rest = span
  while skipped.first_gap(rest) is some(gap) {
    decreases Int(rest.end) - rest.start
    invariant every byte: u8 {
      every at: Int {
        after_folds(byte, folds, at)
          == if span.start <= at < rest.start and not skipped.has(at) {
            after_folds(byte, old folds, at) ^ multiply(factor, bytes[at - span.start])
          } else {
            after_folds(byte, old folds, at)
          }
      }
    }

    folds.push(Fold {
      span: gap,
      factor,
      bytes: bytes[gap.start - span.start..gap.end - span.start],
    })

    rest.start = gap.end
  }
}

// Brings it up to date, given its shortfall's bytes for each stale span, and returns what it holds.
// Each stale offset is written once, and is read first unless it's worked out afresh.
pub fn OutageRecord.plug_in(take self, patches: [List<u8>], edit meter: Transfer) -> List<u8> {
  proved require patches.size == @stale.spans.size
  proved require every k, span in @stale.spans { patches[k].size == span.size() }
  claim result.size == (old self).size()
  claim every at, byte in result { (old @stale).has(at) or byte == (old self).byte(at) }
  claim every k, span in (old @stale).spans {
    every at in Int(span.start)..span.end {
      result[at] == ((old self).byte(at) ^ patches[k][at - span.start])
    }
  }

  var bytes = if @blank_size is some(size) { List.filled(size, u8(0)) } else { take @stored }
  for fold in @folds {
    field.add_multiple(edit bytes[fold.span.start..fold.span.end], fold.factor, fold.bytes)
  }

  clear(edit bytes, @shortfall.afresh)
  prove every at, byte in bytes { byte == (old self).byte(at) }
  add_patches(edit bytes, @stale, patches)
  meter.bytes_read = plus(meter.bytes_read, @stale.size() - @shortfall.afresh.size())
  meter.bytes_written = plus(meter.bytes_written, @stale.size())
  bytes
}

fn clear(edit bytes: [u8], offsets: SpanSet) {
  proved require offsets.is_below(bytes.size)
  claim every at, byte in bytes {
    byte == if offsets.has(at) { 0 } else { (old bytes)[at] }
  }

  for span in offsets.spans { bytes[span.start..span.end].fill(0) }
}

fn add_patches(edit bytes: [u8], offsets: SpanSet, patches: [List<u8>]) {
  proved require offsets.is_below(bytes.size) and patches.size == offsets.spans.size
  proved require every k, span in offsets.spans { patches[k].size == span.size() }
  claim every at, byte in bytes { offsets.has(at) or byte == (old bytes)[at] }
  claim every k, span in offsets.spans {
    every at in Int(span.start)..span.end {
      bytes[at] == ((old bytes)[at] ^ patches[k][at - span.start])
    }
  }

  prove every byte: u8 { multiply(1, byte) == byte }
  for turn, span in offsets.spans {
    invariant every at, byte in bytes {
      byte == (old bytes)[at] or any k in 0..turn { offsets.spans[k].has(at) }
    }

    field.add_multiple(edit bytes[span.start..span.end], 1, patches[turn])
  }
}
