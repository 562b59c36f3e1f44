// Hashes a stretch of an input, so that a later look can tell whether it has the same bytes.
import crc
import io

// `hash` is the CRC-64 of the bytes from offset `start` up to `end`, as they were read.
pub data Span { start: Size, end: Size, hash: u64 } where start <= end

pub fn Span.empty_at(offset: Size) -> Span { Span { start: offset, end: offset, hash: 0 } }

// Takes in the bytes that come next.
pub fn Span.add(edit self, bytes: [u8]) {
  @hash = crc.crc64(@hash, bytes)
  @end += bytes.size
}

// Reads the span again. A file that ends too soon may be in the middle of being copied, so that's a
// failure, and not an answer.
pub fn Span.is_in(self, file: io.File) -> Bool {
  var found = Span.empty_at(@start)
  file.read_with(at: @start, max_bytes: @end - @start, bytes => found.add(bytes))
  if found.end != @end { fail file.error(:changed) }
  found == self
}
