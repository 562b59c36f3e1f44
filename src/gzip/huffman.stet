// DEFLATE's prefix codes, which are given by the length of each symbol's code. A length of 0 means
// that the symbol has none. A code's first bit is its lowest.

pub const max_length = 15

// Returns each symbol's code. There mustn't be more codes than their lengths allow.
pub fn codes(lengths: [u8]) -> List<u16> {
  var counts = [0; max_length + 1], next = [0; max_length + 1]
  for length in lengths { counts[length] += 1 }
  for length in 2..=max_length { next[length] = 2 * (next[length - 1] + counts[length - 1]) }

  var found = List.filled(lengths.size, u16(0))
  for symbol, length in lengths {
    if length == 0 { continue }
    found[symbol] = u16(next[length]).reverse_bits() >> (16 - length)
    next[length] += 1
  }

  found
}

// Whether every string of bits begins with exactly one code.
pub fn is_complete(lengths: [u8]) -> Bool {
  lengths.sum(length => if length == 0 { 0 } else { 1 << (max_length - length) }) == 1 << max_length
}

// The common codes are looked up by just this many bits, so that they stay in the cache.
const short_length = 10

// This is above every real symbol.
const no_symbol = 511

// An entry is 16 times a symbol, plus the length of its code.
pub type Table { entries: List<u16> } where entries.size >= 1 << short_length

// Returns none unless the code is complete, or has one symbol of one bit, or has no symbols.
pub fn Table.of(lengths: [u8]) -> Table? {
  if not (is_complete(lengths) or lengths.sum(length => Int(length)) <= 1) { return none }

  size = 1 << max(lengths.max() else 0, short_length)
  var entries = List.filled(size, u16(16 * no_symbol + max_length))
  for symbol, code in codes(lengths) {
    length = Int(lengths[symbol])
    if length == 0 { continue }
    end = if length <= short_length { 1 << short_length } else { size }
    for at in Int(code)..end by 1 << length { entries[at] = u16(16 * symbol + length) }
  }

  Table { entries }
}

// Returns the symbol whose code the bits begin with, and the length of that code.
pub inline fn Table.find(self, bits: u64) -> (Int, Int) {
  claim 0 <= result.0 and 0 <= result.1 <= max_length

  var entry = @entries[Int(bits % (1 << short_length))]
  if entry % 16 > short_length { entry = @entries[Int(bits & u64(@entries.size - 1))] }
  (Int(entry / 16), Int(entry % 16))
}
