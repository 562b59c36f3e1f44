// Decodes a DEFLATE stream (RFC 1951), a piece at a time.
import cursor
import cursor/low_bits
import ./huffman { Table }
import ./symbols { end_of_block, first_run, first_size, max_copy, max_distance }

pub type Problem = cut_short | undecodable

// No block's header is longer than this.
pub const lookahead = 1024

// A step stops when the window has this many bytes. The last copy may go further, in whole strides.
const full_window = 2 * max_distance
const stride = 16

type Codes { literals: Table, distances: Table }
type Place = between_blocks | stored(Size) | coded(Codes)

// `window` has the latest output, up to `end`. `used_bits` of the next input byte have been used.
pub type Inflater {
  place: Place = :between_blocks,
  is_last_block: Bool = false,
  used_bits: Size = 0,
  window: List<u8> = List.filled(full_window + max_copy + stride, u8(0)),
  end: Size = 0,
}

pub fn Inflater.new() -> Inflater { Inflater {} }

pub fn Inflater.is_done(self) -> Bool { @is_last_block and @place is :between_blocks }

// Adds some output to `out`, and returns how many bytes of the input it has finished with. The
// input has to have at least `lookahead` bytes, or else all that are left.
pub fn Inflater.step(edit self, input: [u8], edit out: List<u8>) -> Size {
  if @end >= full_window {
    @window.copy_items(@end - max_distance, 0, max_distance)
    @end = max_distance
  }

  start = @end
  var at = @used_bits
  match @place {
    :between_blocks => at = @begin_block(input) catch cursor.Error(_) { fail Problem.cut_short }
    :stored(left) => {
      size = min(min(left, input.size), full_window - start)
      if size == 0 and left > 0 { fail Problem.cut_short }
      @window[start..start + size].copy_from(input[..size])
      @end += size
      at = 8 * size
      @place = if size == left { :between_blocks } else { :stored(left - size) }
    }
    :coded(codes) => {
      (stop, end, is_ended) = decode(codes, input, at, edit @window, start)
      if stop == at { fail Problem.cut_short }
      (at, @end) = (stop, end)
      if is_ended { @place = :between_blocks }
    }
  }

  out.extend(@window[start..@end])
  @used_bits = at % 8
  if @is_done() { at.ceil_div(8) } else { at / 8 }
}

// Reads a block's header, and returns the bit at which that ends.
fn Inflater.begin_block(edit self, input: [u8]) -> Size {
  var bits = low_bits.reader(input)
  bits.skip(@used_bits)
  @is_last_block = bits.unsigned(1) == 1
  @place = match bits.unsigned(2) {
    0 => {
      _ = bits.align()
      size = bits.unsigned(16)
      if bits.unsigned(16) != 0xffff - size { fail Problem.undecodable }
      :stored(size)
    }
    1 => :coded(Codes(symbols.fixed_literal_lengths, symbols.fixed_distance_lengths))
    2 => :coded(read_codes(edit bits))
    else => fail Problem.undecodable
  }

  bits.position
}

fn Codes.new(literal_lengths: [u8], distance_lengths: [u8]) -> Codes {
  Codes {
    literals: Table.of(literal_lengths) else fail Problem.undecodable,
    distances: Table.of(distance_lengths) else fail Problem.undecodable,
  }
}

fn read_codes(edit bits: low_bits.Reader) -> Codes {
  literal_count = first_size + bits.unsigned(5)
  distance_count = 1 + bits.unsigned(5)
  if literal_count > first_size + symbols.sizes.size or distance_count > symbols.distances.size {
    fail Problem.undecodable
  }

  var header_lengths = List.filled(symbols.header_order.size, u8(0))
  for symbol in symbols.header_order[..4 + bits.unsigned(4)] {
    header_lengths[symbol] = u8(bits.unsigned(3))
  }

  header_code = Table.of(header_lengths) else fail Problem.undecodable
  var lengths = List<u8>()
  while lengths.size < literal_count + distance_count {
    (symbol, length) = header_code.find(bits.peek())
    bits.skip(length)
    if symbol < first_run {
      lengths.push(u8(symbol))
    } else {
      run = symbols.runs.get(symbol - first_run) else fail Problem.undecodable
      repeated = if symbol == first_run { lengths.last() else fail Problem.undecodable } else { 0 }
      lengths.grow_by(run.base + bits.unsigned(run.extra_bits), repeated)
    }
  }

  if lengths.size > literal_count + distance_count { fail Problem.undecodable }
  Codes(lengths[..literal_count], lengths[literal_count..])
}

// Decodes symbols until the block ends, the window is full, or the next isn't all in the input.
// Returns the input's next bit, the window's next byte, and whether the block has ended.
fn decode(
  codes: Codes,
  input: [u8],
  first_bit: Size,
  edit window: [u8],
  first_byte: Size,
) -> (Size, Size, Bool) {
  require window.size == full_window + max_copy + stride

  var at = first_bit, end = first_byte
  while end < full_window {
    bits = low_bits.peek_at(input, at)
    (symbol, length) = codes.literals.find(bits)
    if at + length > 8 * input.size { break }
    if symbol < end_of_block {
      window[end] = u8(symbol)
      (at, end) = (at + length, end + 1)
      continue
    }

    if symbol == end_of_block { return (at + length, end, true) }
    sizes = symbols.sizes.get(symbol - first_size) else fail Problem.undecodable
    size = sizes.number(bits >> length)
    var used = length + sizes.extra_bits
    (distance_symbol, distance_length) = codes.distances.find(bits >> used)
    used += distance_length
    if at + used > 8 * input.size { break }
    distances = symbols.distances.get(distance_symbol) else fail Problem.undecodable
    distance = distances.number(bits >> used)
    used += distances.extra_bits
    if at + used > 8 * input.size { break }
    if distance > end { fail Problem.undecodable }
    repeat(edit window, end - distance, end, size)
    (at, end) = (at + used, end + size)
  }

  (at, end, false)
}

// Copies as if a byte at a time, so the copy may repeat itself. It may overwrite a stride beyond.
inline fn repeat(edit window: [u8], from: Int, to: Int, size: Int) {
  if to - from >= stride {
    for offset in 0..size by stride { window.copy16(from + offset, to + offset) }
  } else if to - from == 1 {
    window[to..to + size].fill(window[from])
  } else {
    for offset in 0..size { window[to + offset] = window[from + offset] }
  }
}
