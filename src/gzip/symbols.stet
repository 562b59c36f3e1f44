// What DEFLATE's symbols mean (RFC 1951, section 3.2.5 and on). A block has two codes. In the
// first, a symbol is a literal byte, the end of the block, or the size of a copy of earlier bytes.
// The second says how far back those are.

pub const end_of_block = 256
pub const first_size = 257
pub const max_copy = 258
pub const max_distance = 32768

// A symbol stands for `base` plus the number in the next `extra_bits` bits.
pub data Range { base: u16, extra_bits: u8 } where extra_bits <= 13

pub inline fn Range.number(self, bits: u64) -> Int { @base + Int(bits & ((1 << @extra_bits) - 1)) }

// Each range follows on from the one before. Their widths double after every `group` of them.
fn ranges(count: Size, first: u16, group: Size) -> List<Range> {
  var found = List<Range>(), base = Int(first)
  for index in 0..count {
    extra_bits = max(index / group - 1, 0)
    found.push(Range { base: u16(base), extra_bits: u8(extra_bits) })
    base += 1 << extra_bits
  }

  found
}

pub const sizes: List<Range> = ranges(28, 3, 4) + [Range { base: max_copy, extra_bits: 0 }]
pub const distances: List<Range> = ranges(30, 1, 2)

// A block's header may say to use the codes that have these lengths.
pub const fixed_literal_lengths: List<u8> = List.filled_by(288, symbol => match symbol {
  144..=255 => u8(9)
  256..=279 => 7
  else => 8
})

pub const fixed_distance_lengths: List<u8> = List.filled(32, u8(5))

// Or it lists the lengths, in a third code. That one's own lengths come first, in this order.
pub const header_order: List<u8> = [
  16, 17, 18, 0, 8, 7, 9, 6, 10, 5, 11, 4, 12, 3, 13, 2, 14, 1, 15,
]

// Its symbols from this one on are runs: of the last length, of a few zeros, and of many zeros.
pub const first_run = 16

pub const runs: List<Range> = [
  Range { base: 3, extra_bits: 2 },
  Range { base: 3, extra_bits: 3 },
  Range { base: 11, extra_bits: 7 },
]
