// What a drive holds for a stripe while it's unplugged, and what it has missed.
import ./count { plus }
import ./drives { Transfer }
import ./field { multiply }
import ./field
import ./layout { Span }
import ./spans { SpanSet }

// A multiple of some bytes, to be added to a span.
data Fold { span: Span, factor: u8, bytes: List<u8> } where bytes.size == span.size()

// `stored` is on the drive, so it's out of reach. The rest is in memory. If the stripe has been
// opened or released since, the region is to be cleared to `blank_size` zeros. The `folds` come
// after that. `stale` has the offsets of all other changes, whose bytes will have to be worked out.
pub type Region {
  stored: List<u8>,
  blank_size: u32? = none,
  folds: List<Fold> = [],
  pub readonly stale: SpanSet = SpanSet.new(),
}
  claim @stale.is_below(@blank_size else @stored.size)
  claim every fold in @folds { fold.span.end <= (@blank_size else @stored.size) }
  claim every pub method except [plug_in] { identical(@stored, old @stored) }

pub spec fn Region.on_drive(self) -> [u8] { @stored }

pub spec fn Region.size(self) -> Int { @blank_size else @stored.size }

// What it will hold at an offset once it's plugged in, unless that's stale.
pub spec fn Region.byte(self, at: Int) -> u8 {
  after_folds(if @blank_size is none { @stored.get(at) else 0 } else { 0 }, @folds, at)
}

spec fn after_folds(byte: u8, folds: [Fold], at: Int) -> u8 {
  last = folds.last() else return byte
  before = after_folds(byte, folds[..folds.size - 1], at)
  if last.span.has(at) {
    before ^ multiply(last.factor, last.bytes[at - last.span.start])
  } else {
    before
  }
}

// Whether it has recorded all that's needed to end up with these bytes.
pub spec fn Region.leads_to(self, right: [u8], was_damaged: Bool) -> Bool {
  @size() == right.size
    and (was_damaged or every at, byte in right { @stale.has(at) or @byte(at) == byte })
}

pub fn Region.new(take stored: List<u8>) -> Region {
  claim result.leads_to(stored, false) and result.stale.spans.is_empty()
  claim result.on_drive() == stored

  Region { stored }
}

pub fn Region.miss_reset(edit self, size: u32) {
  claim @leads_to(repeated_byte(0, size), false)

  @blank_size = size
  @folds = []
  @stale = SpanSet.new()
}

pub fn Region.miss_change(edit self, span: Span) {
  proved require span.end <= @size()
  claim @size() == (old self).size() and every at: Int { @byte(at) == (old self).byte(at) }
  claim every at: Int { @stale.has(at) == ((old @stale).has(at) or span.has(at)) }

  @stale.add(span)
}

pub fn Region.keep_fold(edit self, span: Span, factor: u8, bytes: [u8]) {
  proved require span.end <= @size() and bytes.size == span.size()
  claim @size() == (old self).size() and identical(@stale, old @stale)
  claim every at: Int {
    @byte(at)
      == if span.has(at) {
        (old self).byte(at) ^ multiply(factor, bytes[at - span.start])
      } else {
        (old self).byte(at)
      }
  }

  @folds.push(Fold { span, factor, bytes })
}

// Brings it up to date, given the bytes for each of its stale spans, and returns what it holds.
pub fn Region.plug_in(take self, patches: [List<u8>], edit meter: Transfer) -> List<u8> {
  proved require patches.size == @stale.spans.size
  proved require every k, span in @stale.spans { patches[k].size == span.size() }
  claim result.size == (old self).size()
  claim every at, byte in result { (old @stale).has(at) or byte == (old self).byte(at) }
  claim every k, span in (old @stale).spans {
    every at in Int(span.start)..span.end { result[at] == patches[k][at - span.start] }
  }

  var bytes = if @blank_size is some(size) { List.filled(size, u8(0)) } else { take @stored }
  for fold in @folds {
    field.add_multiple(edit bytes[fold.span.start..fold.span.end], fold.factor, fold.bytes)
    meter.bytes_read = plus(meter.bytes_read, fold.span.size())
    meter.bytes_written = plus(meter.bytes_written, fold.span.size())
  }

  for k, span in @stale.spans {
    bytes[span.start..span.end].copy_from(patches[k])
    meter.bytes_written = plus(meter.bytes_written, span.size())
  }

  bytes
}
