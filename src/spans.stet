// Hashes a stretch of an input, so that a later look can tell whether it has the same bytes.
import io
import xxh

// `hash` is of the bytes from offset `start` up to `end`, as they were when they were read.
pub data Span { start: Size, end: Size, hash: u64 } where start <= end

// A span that grows as its file is read.
pub type Hasher { pub readonly start: Size, pub readonly end: Size, state: xxh.Xxh64 }
  claim @start <= @end

pub fn Hasher.new(start: Size) -> Hasher { Hasher { start, end: start, state: xxh.Xxh64.new() } }

pub fn Hasher.add(edit self, bytes: [u8]) {
  @state.add(bytes)
  @end += bytes.size
}

pub fn Hasher.span(self) -> Span { Span { start: @start, end: @end, hash: @state.digest() } }

// Reads the span again. A file that ends too soon may be in the middle of being copied, so that's a
// failure, and not an answer.
pub fn Span.is_in(self, file: io.File) -> Bool {
  var hasher = Hasher(@start)
  file.read_with(at: @start, max_bytes: @end - @start, bytes => hasher.add(bytes))
  if hasher.end != @end { fail file.error(:changed) }
  hasher.span() == self
}
