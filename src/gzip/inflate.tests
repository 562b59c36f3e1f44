import codec

// Returns the output, and how many bytes of the input the stream took.
fn inflate(input: [u8]) -> (List<u8>, Size) {
  var inflater = Inflater(), out = List<u8>(), at: Size = 0
  while not inflater.is_done() {
    at += inflater.step(input[at..].first_items(lookahead), edit out)
  }

  (out, at)
}

fn bytes(hex: Str) -> List<u8> { codec.from_hex(hex) else panic("it's hex") }

const record = "@a\nACGTACGTACGT\n+\nIIIIIIIIIIII\n"

// zlib made these: a stored block, one in the fixed codes, one in its own, and one that's longer
// than the window.
fn samples() -> List<(List<u8>, Text)> {
  own_codes = "1d8cc90d044108c412f2a3b921ffc4b676248438ec7a18c9618d17d1e4d1c91a8127398ce384d1ce89"
    + "08e6614e05275aae023427f558baf061974adc59a529aa30639b96b1846322b9608b39463dbefa561df5ea3f"
    + "24548234c93f"
  long = "edc8490180200000b04a880a120705affe01a8c1637b2e2c71ddf6948f52cfabf5fb79bf3f38"
  [
    (bytes("011f00e0ff") + record.bytes, record),
    (bytes("7348e47274760f81612e6d2e4f24c00500"), record),
    (bytes(own_codes), List.filled_by(60, n => "{n * n % 97},").join("")),
    (bytes("{long}{"e79c73ce39".repeat(48)}e7a6b801"), "0123456789abcdefghij".repeat(5000)),
  ]
}

test "each kind of block is decoded, and what follows the stream is left" {
  for (stream, text) in samples() {
    expect inflate(stream + each("", "more").bytes) == (copy text.bytes, stream.size)
  }
}

test "a stream that's cut anywhere is cut short, and not undecodable" {
  for (stream, _) in samples() {
    for size in 0..stream.size { expect inflate(stream[..size]) fails :cut_short }
  }
}

// Each field is a number and its width.
fn stream_of(fields: [(Int, Int)], take start: List<u8> = []) -> List<u8> {
  var bits = low_bits.Writer.append_to(start)
  for (value, width) in fields { bits.put(value, width) }
  bits.finish()
}

const last_fixed_block = (3, 3)

fn literal(symbol: Int) -> (Int, Int) {
  lengths = symbols.fixed_literal_lengths
  (Int(huffman.codes(lengths)[symbol]), Int(lengths[symbol]))
}

fn distance(symbol: Int) -> (Int, Int) {
  (Int(huffman.codes(symbols.fixed_distance_lengths)[symbol]), 5)
}

test "a copy reaches back 32 KiB, into an earlier block, wherever the window was moved" {
  size = each(32768, 65535)
  text = List.filled_by(size, at => u8(at % 251))
  stored = stream_of([(0, 8), (size, 16), (0xffff - size, 16)]) + text
  farthest = [literal(285), distance(29), (8191, 13)]
  stream = stream_of([last_fixed_block] + farthest + farthest + [literal(256)], stored)
  expect inflate(stream).0 == text + text[size - 32768..][..2 * 258]
}

test "what no encoder may write is undecodable" {
  own_codes = [(5, 3), (0, 5), (0, 5), (0, 4)]
  fields: List<List<(Int, Int)>> = [
    [(7, 3)],  // There's no such kind of block.
    [(1, 8), (1, 16), (1, 16)],  // A stored block's two sizes disagree.
    [last_fixed_block, literal('A'), literal(257), distance(1)],  // A copy begins before the start.
    [last_fixed_block, literal('A'), literal(257), distance(30)],
    [last_fixed_block, literal(286)],
    [(5, 3), (30, 5), (0, 5)],  // There are too many symbols.
    own_codes + [(1, 3), (1, 3), (1, 3), (0, 3)],  // Three codes have one bit.
    own_codes + [(2, 3), (2, 3), (2, 3), (0, 3)],  // Only three have two.
    own_codes + [(1, 3), (1, 3), (0, 3), (0, 3), (0, 1)],  // A run repeats no length.
    own_codes + [(0, 3), (1, 3), (1, 3), (0, 3), (255, 8), (255, 8)],  // A run is too long.
  ]
  expect inflate(stream_of(fields[each(0..fields.size)] + [(0, 32)])) fails :undecodable
}

test "no damage to a stream makes the inflater panic" (sample: u8, changes: List<(u8, u8)>) {
  var stream = copy samples()[sample % 4].0
  for (at, byte) in changes { stream[Int(at) % stream.size] = byte }
  _ = inflate(stream) catch _ {}
}
