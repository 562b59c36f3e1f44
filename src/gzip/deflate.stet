// Encodes a text as a DEFLATE stream (RFC 1951) of one block.
import cursor/low_bits { Writer }
import ./copies { Repeat }
import ./huffman
import ./symbols { Range, end_of_block, first_run, first_size, max_copy, max_distance }

// The position of the range that each number up to `last` is in.
fn range_of_each(ranges: [Range], last: Size) -> List<u8> {
  List.filled_by(
    last + 1,
    number => u8(ranges.find_last_where(range => range.base <= number) else 0),
  )
}

const size_symbols: List<u8> = range_of_each(symbols.sizes, max_copy)
const distance_symbols: List<u8> = range_of_each(symbols.distances, max_distance)

type Code { lengths: List<u8>, codes: List<u16> }

fn Code.new(take lengths: List<u8>) -> Code { Code { codes: huffman.codes(lengths), lengths } }

inline fn Code.put(self, edit bits: Writer, symbol: Int) {
  bits.put(@codes[symbol], @lengths[symbol])
}

inline fn put_extra(edit bits: Writer, range: Range, number: Int) {
  bits.put(number - range.base, range.extra_bits)
}

// How often a block has each symbol of its two codes.
data Counts { literals: [Int; 286] = [0; 286], distances: [Int; 30] = [0; 30] }

fn Counts.of(text: [u8], repeats: [Repeat]) -> Counts {
  var counts = Counts {}, at: Size = 0
  for repeat in repeats {
    for byte in text[at..repeat.at] { counts.literals[byte] += 1 }
    counts.literals[first_size + Int(size_symbols[repeat.size])] += 1
    counts.distances[distance_symbols[repeat.distance]] += 1
    at = repeat.at + repeat.size
  }

  for byte in text[at..] { counts.literals[byte] += 1 }
  counts.literals[end_of_block] = 1
  counts
}

// The bits that the symbols take in codes of these lengths.
fn Counts.cost(self, literal_lengths: [u8], distance_lengths: [u8]) -> Int {
  var cost = 0
  for symbol, count in @literals { cost += count * literal_lengths[symbol] }
  for symbol, count in @distances { cost += count * distance_lengths[symbol] }
  cost
}

// A block's first three bits say that it's the last, and which kind of codes it has.
const with_fixed_codes = 0b011
const with_own_codes = 0b101

pub fn deflate(text: [u8]) -> List<u8> {
  repeats = copies.find(text)
  (start, literals, distances) = begin_block(Counts.of(text, repeats))
  var bits = start, at: Size = 0
  for repeat in repeats {
    for byte in text[at..repeat.at] { literals.put(edit bits, byte) }
    (size, distance) = (size_symbols[repeat.size], distance_symbols[repeat.distance])
    literals.put(edit bits, first_size + Int(size))
    put_extra(edit bits, symbols.sizes[size], repeat.size)
    distances.put(edit bits, distance)
    put_extra(edit bits, symbols.distances[distance], repeat.distance)
    at = repeat.at + repeat.size
  }

  for byte in text[at..] { literals.put(edit bits, byte) }
  literals.put(edit bits, end_of_block)
  bits.finish()
}

// Returns the header and the two codes that make the block shortest.
fn begin_block(counts: Counts) -> (Writer, Code, Code) {
  literals = huffman.lengths_for(counts.literals, huffman.max_length)
  distances = huffman.lengths_for(counts.distances, huffman.max_length)
  own = header_for(literals, distances)
  if 8 * own.out.size + own.pending + counts.cost(literals, distances)
      < counts.cost(symbols.fixed_literal_lengths, symbols.fixed_distance_lengths) {
    return (own, Code(literals), Code(distances))
  }

  var fixed = Writer()
  fixed.put(with_fixed_codes, 3)
  (fixed, Code(symbols.fixed_literal_lengths), Code(symbols.fixed_distance_lengths))
}

const max_header_length = 7

fn header_for(literal_lengths: [u8], distance_lengths: [u8]) -> Writer {
  (literals, distances) = (trimmed(literal_lengths), trimmed(distance_lengths))
  entries = with_runs(literals + distances)
  var counts = List.filled(symbols.header_order.size, 0)
  for (symbol, _) in entries { counts[symbol] += 1 }
  code = Code(huffman.lengths_for(counts, max_header_length))
  reordered = symbols.header_order.map(symbol => code.lengths[symbol])
  listed = trimmed(reordered)  // It has a length from 1 to 15, so there are more than four.

  var bits = Writer()
  bits.put(with_own_codes, 3)
  bits.put(literals.size - first_size, 5)
  bits.put(distances.size - 1, 5)
  bits.put(listed.size - 4, 4)
  for length in listed { bits.put(length, 3) }
  for (symbol, size) in entries {
    code.put(edit bits, symbol)
    if symbol >= first_run { put_extra(edit bits, symbols.runs[symbol - first_run], size) }
  }

  bits
}

fn trimmed(lengths: [u8]) -> [u8] {
  lengths[..1 + (lengths.find_last_where(length => length > 0) else panic("a code has symbols"))]
}

// Returns the header's symbols for these lengths, each with how many lengths it stands for.
fn with_runs(lengths: [u8]) -> List<(Int, Int)> {
  var entries = List<(Int, Int)>(), at: Size = 0
  while at < lengths.size {
    length = lengths[at]
    same = lengths[at..].find_where(other => other != length) else lengths.size - at
    entry = if length == 0 and same >= 11 {
      (first_run + 2, min(same, 138))
    } else if length == 0 and same >= 3 {
      (first_run + 1, same)
    } else if at > 0 and lengths[at - 1] == length and same >= 3 {
      (first_run, min(same, 6))
    } else {
      (Int(length), 1)
    }

    entries.push(entry)
    at += entry.1
  }

  entries
}
