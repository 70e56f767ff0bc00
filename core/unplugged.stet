// What a drive holds for a stripe while it's unplugged, and what it has missed.
import ./count { plus }
import ./drives { Transfer }
import ./layout { Span }
import ./spans { SpanSet }

// `stored` is on the drive, so it's out of reach. The rest is in memory. If the stripe has been
// opened or released since, the region is to be cleared to `blank_size` zeros. `stale` has the
// offsets that have changed after that, whose bytes will have to be worked out.
pub type Region {
  stored: List<u8>,
  blank_size: u32? = none,
  pub readonly stale: SpanSet = SpanSet.new(),
}
  claim @stale.is_below(@blank_size else @stored.size)

// What it will hold once it's plugged in, other than at the stale offsets.
pub spec fn Region.bytes(self) -> [u8] {
  if @blank_size is some(size) { repeated_byte(0, size) } else { @stored }
}

// Whether it has recorded all that's needed to end up with these bytes.
pub spec fn Region.leads_to(self, right: [u8], was_damaged: Bool) -> Bool {
  @bytes().size == right.size
    and (was_damaged or every at, byte in right { @stale.has(at) or @bytes()[at] == byte })
}

pub fn Region.new(take stored: List<u8>) -> Region {
  claim result.bytes() == stored and result.stale.spans.is_empty()

  Region { stored }
}

pub fn Region.miss_reset(edit self, size: u32) {
  claim @bytes() == repeated_byte(0, size)

  @blank_size = size
  @stale = SpanSet.new()
}

pub fn Region.miss_change(edit self, span: Span) {
  proved require span.end <= @bytes().size
  claim @bytes() == (old self).bytes()
  claim every at: Int { @stale.has(at) == ((old @stale).has(at) or span.has(at)) }

  @stale.add(span)
}

// Brings it up to date, given the bytes for each of its stale spans, and returns what it holds.
pub fn Region.plug_in(take self, patches: [List<u8>], edit meter: Transfer) -> List<u8> {
  proved require patches.size == @stale.spans.size
  proved require every k, span in @stale.spans { patches[k].size == span.size() }
  claim result.size == (old self).bytes().size
  claim every at, byte in result { (old @stale).has(at) or byte == (old self).bytes()[at] }
  claim every k, span in (old @stale).spans {
    every at in Int(span.start)..span.end { result[at] == patches[k][at - span.start] }
  }

  var bytes = if @blank_size is some(size) { List.filled(size, u8(0)) } else { take @stored }
  for k, span in @stale.spans {
    bytes[span.start..span.end].copy_from(patches[k])
    meter.bytes_written = plus(meter.bytes_written, span.size())
  }

  bytes
}
