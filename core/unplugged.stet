// What a drive holds for a stripe while it's unplugged, and what it has missed.
// `OutageRecord.miss` says what a put, a delete and a drop each leave behind.
part terms/unplugged

import ./count { plus }
import ./field { multiply }
import ./field
import ./layout { Layout, Place, Span }
import ./parity { byte_at, has_parity }
import ./shortfall as shortfalls
import ./shortfall { Shortfall, is_left_out, weight_in }
import ./spans { SpanSet }
import ./transfer { Transfer }

// What happens to a message. A delete has its bytes, but those of one that's dropped aren't known.
pub type Change = put | delete([u8]) | drop

// A multiple of some bytes, to be added to a span.
data Fold { span: Span, factor: u8, bytes: List<u8> } where bytes.size == span.size()

// Plugging the drive in starts from `stored`, or from zeros if there's a `blank_size`. It then adds
// the `folds`, and works out the `shortfall`. All but `stored` is in memory.
pub type OutageRecord {
  stored: List<u8>,         // The drive's region, which is out of reach.
  blank_size: u32? = none,  // The region's new size, if its stripe has been opened or released.
  folds: List<Fold> = [],   // The deleted messages that are still in its parity.
  pub readonly shortfall: Shortfall = Shortfall {},
  // Every offset of the shortfall, whichever share it lacks. Plugging in writes each just once, and
  // this saves it from merging a set for each data column.
  pub readonly stale: SpanSet = SpanSet.new(),
  seen: ProofOnly<List<List<u8>>>,  // The stripe's columns when the region was last up to date.
}
  claim @stale.is_below(@blank_size else @stored.size)
  claim @shortfall.is_below(@blank_size else @stored.size)
  claim every at: Int {
    @stale.has(at) == any from: Int { @shortfall.lacks(from, at) }
  }
  claim every fold in @folds { fold.span.end <= (@blank_size else @stored.size) }
  claim every pub method except [plug_in] { identical(@stored, old @stored) }

pub fn OutageRecord.new(
  take stored: List<u8>,
  take columns: ProofOnly<List<List<u8>>>,
) -> OutageRecord {
  claim result.is_up_to_date(stored, columns) and result.stale.spans.is_empty()
  claim result.on_drive() == stored

  OutageRecord { stored, seen: columns }
}

// Records that the stripe was opened or released, which leaves nothing of any earlier change.
pub fn OutageRecord.miss_reset(edit self, size: u32, take columns: ProofOnly<List<List<u8>>>) {
  claim @is_up_to_date(repeated_byte(0, size), columns)

  @blank_size = size
  @folds = []
  @shortfall = Shortfall {}
  @stale = SpanSet.new()
  @seen = columns
}

// Records that a column has missed a change to the message at a place. It's that message's own
// column, or else P or Q.
pub fn OutageRecord.miss(edit self, layout: Layout, column: Size, place: Place, change: Change) {
  proved require place.is_inside(layout) and place.span.end <= @size() and change.fits(place)
  claim @size() == (old self).size() and identical(@last_seen(), (old self).last_seen())
  claim every at: Int { place.span.has(at) or @byte(at) == (old self).byte(at) }
  claim every at: Int {
    @stale.has(at) == ((old @stale).has(at) or place.span.has(at))
  }

  claim every from: Int {
    every at: Int {
      @shortfall.lacks(from, at)
        == ((old @shortfall).lacks(from, at)
          or (place.span.has(at)
            and (from == place.column or column == place.column or change is :drop)))
    }
  }

  claim if (old self).has_its_shares(layout, column) and (old self).has_seen(place, change) {
    @has_its_shares(layout, column)
  }

  // The message's own column is overwritten, by the message after a put and otherwise by zeros.
  if column == place.column { return @start_afresh(place.span) }

  match change {
    // Parity lacks the new message's share. That's read when the drive returns, if it's still live.
    :put => @leave_out(place)

    // Parity has a share that has to come out. The message will be gone by then, so it's kept here.
    :delete(message) => {
      @fold_out(place, weight_in(layout, column, place.column), message)
      @leave_out(place)
    }

    // Parity has a share that nobody knows, so it's worked out again from the other messages.
    :drop => return @start_afresh(place.span)
  }

  proof if (old self).has_its_shares(layout, column) and (old self).has_seen(place, change) {
    prove every at in 0..@size() { @byte(at) == @shortfall.held(layout, @seen, column, at) } by {
      prove (old self).byte(at) == (old @shortfall).held(layout, @seen, column, at)
      shortfalls.one_more_is_lacking(
        old @shortfall,
        @shortfall,
        layout,
        @seen,
        column,
        at,
        place.column,
      )
      field.zero_and_one(weight_in(layout, column, place.column))
    }
  }
}

// Gives up the bytes of a span, so that they lack every share.
fn OutageRecord.start_afresh(edit self, span: Span) {
  proved require span.end <= @size()
  claim @follows(old self) and identical(@shortfall.shares, old @shortfall.shares)
  claim identical(@stored, old @stored)
  claim every at: Int { span.has(at) or @byte(at) == (old self).byte(at) }
  claim every at: Int { @stale.has(at) == ((old @stale).has(at) or span.has(at)) }
  claim every at: Int {
    @shortfall.afresh.has(at) == ((old @shortfall).afresh.has(at) or span.has(at))
  }

  @stale.add(span)
  @shortfall.afresh.add(span)
}

// Has a parity column lack the share of the bytes at a place.
fn OutageRecord.leave_out(edit self, place: Place) {
  proved require place.span.end <= @size()
  claim identical(self, OutageRecord { ..old self, shortfall: @shortfall, stale: @stale })
  claim identical(@shortfall.afresh, old @shortfall.afresh)
  claim every at: Int {
    @stale.has(at) == ((old @stale).has(at) or place.span.has(at))
  }

  claim every from: Int {
    every at: Int {
      is_left_out(@shortfall.shares, from, at)
        == (is_left_out(old @shortfall.shares, from, at)
          or (from == place.column and place.span.has(at)))
    }
  }

  @shortfall.shares.grow_to(place.column + 1, SpanSet.new())
  @shortfall.shares[place.column].add(place.span)
  @stale.add(place.span)
}

// Keeps a deleted message's bytes, to take its share out of a parity column. That's only where the
// column has its share, so a message that was put and then deleted without it leaves no bytes here.
fn OutageRecord.fold_out(edit self, place: Place, factor: u8, message: [u8]) {
  proved require place.span.end <= @size() and message.size == place.span.size()
  claim identical(self, OutageRecord { ..old self, folds: @folds })
  claim every at: Int {
    @byte(at)
      == if place.span.has(at) and not @shortfall.lacks(place.column, at) {
        (old self).byte(at) ^ multiply(factor, message[at - place.span.start])
      } else {
        (old self).byte(at)
      }
  }

  nothing = SpanSet.new()
  add_folds(
    edit @folds,
    place.span,
    factor,
    message,
    @shortfall.shares.get(place.column) else nothing,
  )
}

// Adds folds for a multiple of a span's bytes, other than at some offsets.
fn add_folds(edit folds: List<Fold>, span: Span, factor: u8, bytes: [u8], skipped: SpanSet) {
  proved require bytes.size == span.size()
  claim (old folds).is_prefix_of(folds)
  claim every k in (old folds).size..folds.size { folds[k].span.end <= span.end }
  claim every byte: u8 {
    every at: Int {
      after_folds(byte, folds, at)
        == if span.has(at) and not skipped.has(at) {
          after_folds(byte, old folds, at) ^ multiply(factor, bytes[at - span.start])
        } else {
          after_folds(byte, old folds, at)
        }
    }
  }

  claim terminates

  var rest = span
  while skipped.first_gap(rest) is some(gap) {
    decreases Int(rest.end) - rest.start
    invariant every byte: u8 {
      every at: Int {
        after_folds(byte, folds, at)
          == if span.start <= at < rest.start and not skipped.has(at) {
            after_folds(byte, old folds, at) ^ multiply(factor, bytes[at - span.start])
          } else {
            after_folds(byte, old folds, at)
          }
      }
    }

    folds.push(Fold {
      span: gap,
      factor,
      bytes: bytes[gap.start - span.start..gap.end - span.start],
    })

    rest.start = gap.end
  }
}

// Brings it up to date, given its shortfall's bytes for each stale span, and returns what it holds.
// Each stale offset is written once, and is read first unless it's worked out afresh.
pub fn OutageRecord.plug_in(take self, patches: [List<u8>], edit meter: Transfer) -> List<u8> {
  proved require patches.size == @stale.spans.size
  proved require every k, span in @stale.spans { patches[k].size == span.size() }
  claim result.size == (old self).size()
  claim every at, byte in result { (old @stale).has(at) or byte == (old self).byte(at) }
  claim every k, span in (old @stale).spans {
    every at in Int(span.start)..span.end {
      result[at] == ((old self).byte(at) ^ patches[k][at - span.start])
    }
  }

  var bytes = if @blank_size is some(size) { List.filled(size, u8(0)) } else { take @stored }
  for fold in @folds {
    field.add_multiple(edit bytes[fold.span.start..fold.span.end], fold.factor, fold.bytes)
  }

  clear(edit bytes, @shortfall.afresh)
  prove every at, byte in bytes { byte == (old self).byte(at) }
  add_patches(edit bytes, @stale, patches)
  meter.bytes_read = plus(meter.bytes_read, @stale.size() - @shortfall.afresh.size())
  meter.bytes_written = plus(meter.bytes_written, @stale.size())
  bytes
}

fn clear(edit bytes: [u8], offsets: SpanSet) {
  proved require offsets.is_below(bytes.size)
  claim every at, byte in bytes {
    byte == if offsets.has(at) { 0 } else { (old bytes)[at] }
  }

  for span in offsets.spans { bytes[span.start..span.end].fill(0) }
}

fn add_patches(edit bytes: [u8], offsets: SpanSet, patches: [List<u8>]) {
  proved require offsets.is_below(bytes.size) and patches.size == offsets.spans.size
  proved require every k, span in offsets.spans { patches[k].size == span.size() }
  claim every at, byte in bytes { offsets.has(at) or byte == (old bytes)[at] }
  claim every k, span in offsets.spans {
    every at in Int(span.start)..span.end {
      bytes[at] == ((old bytes)[at] ^ patches[k][at - span.start])
    }
  }

  prove every byte: u8 { multiply(1, byte) == byte }
  for turn, span in offsets.spans {
    invariant every at, byte in bytes {
      byte == (old bytes)[at] or any k in 0..turn { offsets.spans[k].has(at) }
    }

    field.add_multiple(edit bytes[span.start..span.end], 1, patches[turn])
  }
}
