// A message is checked in chunks, counted from its start, so that part of one can be read alone.
//
// The checksums have 64 bits because a correction may try up to 257 guesses against one. With 32,
// a wrong guess would pass more often than a 32-bit checksum overlooks damage.
import crc
import ./layout { Span }

pub const chunk_size = 4096

pub fn of(bytes: [u8]) -> u64 {
  claim result == checksum_of(bytes)

  crc.crc64(0, bytes)
}

pub spec fn checksum_of(bytes: [u8]) -> u64 {
  opaque

  crc.crc64_of(0, bytes)
}

// The chunk of a message that has one of its column's offsets.
pub fn chunk_at(message: Span, offset: Size) -> Span {
  proved require message.has(offset)
  claim is_chunk_of(result, message) and result.has(offset)

  start = offset - (offset - message.start) % chunk_size
  Span { start: u32(start), end: u32(min(start + chunk_size, Int(message.end))) }
}

// The whole chunks of a message that a part of it touches.
pub fn chunks_around(message: Span, part: Span) -> Span {
  proved require part.size() > 0 and message.covers(part)
  claim message.covers(result) and result.covers(part)
  claim part.start - result.start < chunk_size and result.end - part.end < chunk_size

  Span { start: chunk_at(message, part.start).start, end: chunk_at(message, part.end - 1).end }
}

pub spec fn is_chunk_of(chunk: Span, message: Span) -> Bool {
  message.has(chunk.start)
    and (chunk.start - message.start) % chunk_size == 0
    and chunk.end == min(Int(chunk.start) + chunk_size, Int(message.end))
}

// The checksum of one of a message's chunks, which are numbered from 0.
pub spec fn of_chunk(message: [u8], number: Int) -> u64 {
  start = number * chunk_size
  if not 0 <= start < message.size { return 0 }
  checksum_of(message[start..min(start + chunk_size, message.size)])
}

// Whether checksums can't tell two messages apart.
pub spec fn are_alike(a: [u8], b: [u8]) -> Bool {
  a.size == b.size and every number: Int { of_chunk(a, number) == of_chunk(b, number) }
}
