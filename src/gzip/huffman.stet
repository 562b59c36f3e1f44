// DEFLATE's prefix codes, which are given by the length of each symbol's code. A length of 0 means
// that the symbol has none. A code's first bit is its lowest.

pub const max_length = 15

// Returns each symbol's code. There mustn't be more codes than their lengths allow.
pub fn codes(lengths: [u8]) -> List<u16> {
  var counts = [0; max_length + 1], next = [0; max_length + 1]
  for length in lengths { counts[length] += 1 }
  for length in 2..=max_length { next[length] = 2 * (next[length - 1] + counts[length - 1]) }

  var found = List.filled(lengths.size, u16(0))
  for symbol, length in lengths {
    if length == 0 { continue }
    found[symbol] = u16(next[length]).reverse_bits() >> (16 - length)
    next[length] += 1
  }

  found
}

// Whether every string of bits begins with exactly one code.
pub fn is_complete(lengths: [u8]) -> Bool {
  lengths.sum(length => if length == 0 { 0 } else { 1 << (max_length - length) }) == 1 << max_length
}

// The common codes are looked up by just this many bits, so that they stay in the cache.
const short_length = 10

// This is above every real symbol.
const no_symbol = 511

// An entry is 16 times a symbol, plus the length of its code.
pub type Table { entries: List<u16> } where entries.size >= 1 << short_length

// Returns none unless the code is complete, or has one symbol of one bit, or has no symbols.
pub fn Table.of(lengths: [u8]) -> Table? {
  if not (is_complete(lengths) or lengths.sum(length => Int(length)) <= 1) { return none }

  size = 1 << max(lengths.max() else 0, short_length)
  var entries = List.filled(size, u16(16 * no_symbol + max_length))
  for symbol, code in codes(lengths) {
    length = Int(lengths[symbol])
    if length == 0 { continue }
    end = if length <= short_length { 1 << short_length } else { size }
    for at in Int(code)..end by 1 << length { entries[at] = u16(16 * symbol + length) }
  }

  Table { entries }
}

// Returns the symbol whose code the bits begin with, and the length of that code.
pub inline fn Table.find(self, bits: u64) -> (Int, Int) {
  claim 0 <= result.0 and 0 <= result.1 <= max_length

  var entry = @entries[Int(bits % (1 << short_length))]
  if entry % 16 > short_length { entry = @entries[Int(bits & u64(@entries.size - 1))] }
  (Int(entry / 16), Int(entry % 16))
}

// Returns the lengths of a complete code that suits symbols with these counts, none above `limit`.
pub fn lengths_for(counts: [Int], limit: Int) -> List<u8> {
  require 1 <= limit <= max_length, 2 <= counts.size <= 1 << limit

  // A complete code has at least two symbols.
  var weights = copy counts
  while weights.count(weight => weight > 0) < 2 {
    weights[weights.find(0) else panic("it has two")] = 1
  }

  loop {
    lengths = depths(weights)
    if lengths.all(length => length <= limit) { return lengths.map(length => u8(length)) }
    for edit weight in weights { weight = weight.ceil_div(2) }  // This makes the tree flatter.
  }
}

data Node { weight: Int, parent: Size = 0, depth: Size = 0 }

// Returns each symbol's depth in Huffman's tree, or 0 if it has no weight.
fn depths(weights: [Int]) -> List<Size> {
  var leaves = List<Size>()
  for symbol, weight in weights {
    if weight > 0 { leaves.push(symbol) }
  }

  leaves.sort_by_int(symbol => weights[symbol])

  // The joined nodes are added after the leaves, and are in order of weight too.
  var nodes = leaves.map(symbol => Node { weight: weights[symbol] })
  var leaf = 0, joined: Int = leaves.size
  for _ in 1..leaves.size {
    var weight = 0
    for _ in 0..2 {
      is_leaf =
        leaf < leaves.size and (joined == nodes.size or nodes[leaf].weight <= nodes[joined].weight)
      edit lightest = if is_leaf { leaf } else { joined }
      weight += nodes[lightest].weight
      nodes[lightest].parent = nodes.size
      lightest += 1
    }

    nodes.push(Node { weight })
  }

  for at in reverse 0..nodes.size - 1 { nodes[at].depth = nodes[nodes[at].parent].depth + 1 }
  var found = List.filled(weights.size, Size(0))
  for at, symbol in leaves { found[symbol] = nodes[at].depth }
  found
}
